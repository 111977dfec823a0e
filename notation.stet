// What a list of tokens means, written for claims and never run. The parser is proved to give just
// these steps, so keep it plain, and don't have it call the code that it judges.

import ./fraction { Fraction }
import ./parser { Action, Step, Stroke }
import ./pitches { Tone }
import ./scanner { Token }
import ./signs { Meaning, Swara }
import ./span { Span }

// A swara, octave marks or both, with nothing between them.
pub spec data Cluster { swara: Text?, octave: Int, span: Span }

// `end` is the spelling that closes a group, and is none for a repeat. `first` is the position of
// the bracket's own step.
pub spec data Opening { end: Text?, span: Span, first: Int }

pub spec data Notation {
  steps: [Step] = [],
  // What the tokens end with, if the next one could join it.
  cluster: Cluster? = none,
  // The brackets that are open, outermost first.
  openings: [Opening] = [],
}

pub spec fn notation_of(tokens: [Token]) -> Notation {
  last = tokens.last() else return Notation {}
  notation_of(tokens[..tokens.size - 1]).after(last)
}

pub spec fn Notation.after(self, token: Token) -> Notation {
  (before, span) =
    (if @is_joined_by(token.meaning) { self } else { @without_cluster() }, token.span)
  match token.meaning {
    none | some(:ignored) => before
    some(:swara(swara)) => before.with_swara(swara, span)
    some(:octave_before(octaves)) => Notation { ..before, cluster: before.joined(octaves, span) }
    some(:octave_after(octaves)) => before.with_octave_after(octaves, span)
    some(:rest(units)) => before.with_step(:strike(Stroke { tone: none, units }), span)
    some(:hold(units)) => before.with_step(:hold(units), span)
    some(:section_mark) => before.with_step(:mark(:section), span)
    some(:cycle_mark) => before.with_step(:mark(:cycle), span)
    some(:group_start(group)) => before.opened(group.end, span).with_step(:open(group.speed), span)
    some(:repeat_start) =>
      before.opened(none, span).with_step(:open(Fraction { numerator: 1, denominator: 1 }), span)
    some(:group_end) => before.with_group_end(token)
    some(:repeat_end) => before.with_repeat_end(token)
  }
}

pub spec fn Notation.is_joined_by(self, meaning: Meaning?) -> Bool {
  if @cluster?.swara is none {
    meaning is some(:octave_before(_) | :swara(_))
  } else {
    meaning is some(:octave_after(_))
  }
}

pub spec fn Notation.without_cluster(self) -> Notation { Notation { ..self, cluster: none } }

spec fn Notation.with_step(self, action: Action, span: Span) -> Notation {
  Notation { ..self, steps: @steps + [Step { action, span }] }
}

spec fn Notation.joined(self, octaves: Int, span: Span) -> Cluster {
  cluster = @cluster else return Cluster { swara: none, octave: octaves, span }
  Cluster {
    ..cluster,
    octave: cluster.octave + octaves,
    span: Span { ..cluster.span, to: span.to },
  }
}

spec fn Notation.with_swara(self, swara: Swara, span: Span) -> Notation {
  cluster = Cluster { ..@joined(swara.octave, span), swara: swara.name }
  stroke = Stroke { tone: tone_of(swara.name, cluster.octave), units: swara.units }
  Notation { ..@with_step(:strike(stroke), cluster.span), cluster }
}

spec fn Notation.with_octave_after(self, octaves: Int, span: Span) -> Notation {
  swara = @cluster?.swara else return self
  cluster = @joined(octaves, span)
  Notation { ..@with_step(:retune(tone_of(swara, cluster.octave)), cluster.span), cluster }
}

// It would take 2^56 marks on one note to pass an Int, and then the parser would panic.
spec fn tone_of(swara: Text, octave: Int) -> Tone { Tone { swara, octave: Int.of(octave) else 0 } }

spec fn Notation.opened(self, end: Text?, span: Span) -> Notation {
  Notation { ..self, openings: @openings + [Opening { end, span, first: @steps.size }] }
}

pub spec fn Notation.with_group_end(self, token: Token) -> Notation {
  if @openings.last() is some(opening) and opening.end == token.spelling {
    Notation { ..@with_step(:close(none), token.span), openings: @openings[..@openings.size - 1] }
  } else {
    self
  }
}

pub spec fn Notation.with_repeat_end(self, token: Token) -> Notation {
  if @openings.last() is some(opening) and opening.end is none {
    count = token.digits.to_int() else 2
    steps = @with_step(:close(count), token.span).steps
    pass = steps[opening.first.clamp(0, steps.size)..]
    Notation {
      ..self,
      steps: steps + repeated(pass, count - 1),
      openings: @openings[..@openings.size - 1],
    }
  } else {
    self
  }
}

pub spec fn repeated(steps: [Step], times: Int) -> [Step] {
  if times <= 0 { [] } else { repeated(steps, times - 1) + steps }
}
