// What a list of tokens means, written for claims and never run. The parser is proved to give just
// these steps and problems, so keep it plain, and don't have it call the code that it judges.

import unicode

import ./parser { Action, Pickup, Step, Stroke }
import ./pitches { Pitch, Tone }
import ./problem { Problem, Slip }
import ./scanner { Token }
import ./signs { Meaning, Swara }
import ./span { Span }

// A swara, octave marks or both, with nothing between them.
pub spec data Cluster { swara: Swara?, octave: Int, span: Span }

// `end` is the spelling that closes a group, and is none for a repeat. `first` is the position of
// the bracket's own step.
pub spec data Opening { end: Text?, span: Span, first: Int }

pub spec data Notation {
  pitches: [Pitch],
  steps: [Step] = [],
  problems: [Problem] = [],
  // What the tokens end with, if the next one could join it.
  cluster: Cluster? = none,
  // The brackets that are open, outermost first.
  openings: [Opening] = [],
  pickup: Pickup = :possible,
}

pub spec fn notation_of(tokens: [Token], pitches: [Pitch]) -> Notation {
  last = tokens.last() else return Notation { pitches }
  notation_of(tokens[..tokens.size - 1], pitches).after(last)
}

// Its problems, with those that are only certain if the phrase ends here.
pub spec fn Notation.final_problems(self) -> [Problem] {
  @without_cluster().problems + @unfinished_pickup() + @unclosed_brackets()
}

spec fn Notation.unfinished_pickup(self) -> [Problem] {
  if @pickup is :open(span) { [Problem { slip: :unfinished_pickup, span }] } else { [] }
}

pub spec fn Notation.unclosed_brackets(self) -> [Problem] {
  @openings.map(opening => Problem { slip: :unclosed_bracket, span: opening.span })
}

pub spec fn Notation.after(self, token: Token) -> Notation {
  Notation { ..@with_token(token), pickup: @pickup_after(token) }
}

spec fn Notation.pickup_after(self, token: Token) -> Pickup {
  is_music = token.meaning is some(:swara(_) | :rest(_) | :hold(_) | :cycle_hold)
    or token.meaning is some(:group_start(_) | :repeat_start | :section_mark | :cycle_mark)
  match @pickup {
    :possible if token.meaning == :pickup => :open(token.span)
    :possible if is_music => :past
    :open(_) if token.meaning is some(:cycle_mark | :tala(_)) => :past
    else => @pickup
  }
}

pub spec fn Notation.with_token(self, token: Token) -> Notation {
  (before, span) =
    (if @is_joined_by(token.meaning) { self } else { @without_cluster() }, token.span)
  match token.meaning {
    some(:ignored) => before
    none => before.with_problem(:unknown_text(token.spelling), span)
    some(:swara(swara)) => before.with_swara(swara, span)
    some(:octave_before(octaves)) => Notation { ..before, cluster: before.joined(octaves, span) }
    some(:octave_after(octaves)) => before.with_octave_after(octaves, span)
    some(:rest(units)) => before.with_step(:strike(Stroke { tone: none, units }), span)
    some(:hold(units)) => before.with_step(:hold(units), span)
    some(:cycle_hold) if @pickup is :open(_) => before.with_problem(:cycle_hold_in_pickup, span)
    some(:cycle_hold) => before.with_step(:cycle_hold, span)
    some(:section_mark) if @pickup is :open(_) => before.with_problem(:section_mark_in_pickup, span)
    some(:section_mark) => before.with_step(:mark(:section), span)
    some(:cycle_mark) => before.with_step(:mark(:cycle), span)
    some(:group_start(group)) =>
      before.opened(group.end, span).with_step(:open(:speed_group(group.speed)), span)
    some(:repeat_start) => before.opened(none, span).with_step(:open(:repeat), span)
    some(:group_end) => before.with_group_end(token)
    some(:repeat_end) => before.with_repeat_end(token)
    some(:nadai(notes_per_beat)) => before.with_step(:nadai(notes_per_beat), span)
    some(:tala(sections)) => before.with_step(:tala(sections), span)
    some(:pickup) if @pickup == :possible => before.with_step(:pickup, span)
    some(:pickup) => before.with_problem(:stray_pickup, span)
    some(:words) => before.with_words(token)
  }
}

pub spec fn Notation.is_joined_by(self, meaning: Meaning?) -> Bool {
  if @cluster?.swara is none {
    meaning is some(:octave_before(_) | :swara(_))
  } else {
    meaning is some(:octave_after(_))
  }
}

pub spec fn Notation.without_cluster(self) -> Notation {
  cluster = @cluster else return self
  ended = Notation { ..self, cluster: none }
  swara = cluster.swara else return ended.with_problem(:stray_octave_mark, cluster.span)
  tone = tone_of(swara, cluster.octave)
  if @pitches.any(pitch => pitch.tone == tone) {
    ended
  } else {
    ended.with_problem(:no_pitch(tone), cluster.span)
  }
}

spec fn Notation.with_problem(self, slip: Slip, span: Span) -> Notation {
  Notation { ..self, problems: @problems + [Problem { slip, span }] }
}

spec fn Notation.with_step(self, action: Action, span: Span) -> Notation {
  Notation { ..self, steps: @steps + [Step { action, span }] }
}

// The words are placed where they first appear after their sign.
spec fn Notation.with_words(self, token: Token) -> Notation {
  line: Str = if token.suffix is :rest_of_line(text) { text } else { "" }
  words = unicode.trim(line)
  from = token.span.from + token.spelling.size + (line.find_bytes(words) else 0)
  span = Span { ..token.span, from: Int.of(from) else 0, to: Int.of(from + words.size) else 0 }
  @with_step(:words(words), span)
}

spec fn Notation.joined(self, octaves: Int, span: Span) -> Cluster {
  cluster = @cluster else return Cluster { swara: none, octave: octaves, span }
  Cluster {
    ..cluster,
    octave: cluster.octave + octaves,
    span: Span { ..cluster.span, to: span.to },
  }
}

spec fn Notation.with_swara(self, swara: Swara, span: Span) -> Notation {
  cluster = Cluster { ..@joined(swara.octave, span), swara }
  stroke = Stroke { tone: tone_of(swara, cluster.octave), units: swara.units }
  Notation { ..@with_step(:strike(stroke), cluster.span), cluster }
}

spec fn Notation.with_octave_after(self, octaves: Int, span: Span) -> Notation {
  swara = @cluster?.swara else return @with_problem(:stray_octave_mark, span)
  cluster = @joined(octaves, span)
  Notation { ..@with_step(:retune(tone_of(swara, cluster.octave)), cluster.span), cluster }
}

// It would take 2^56 marks on one note to pass an Int, and then the parser would panic.
spec fn tone_of(swara: Swara, octave: Int) -> Tone {
  Tone { swara: swara.name, octave: Int.of(octave) else 0 }
}

spec fn Notation.opened(self, end: Text?, span: Span) -> Notation {
  Notation { ..self, openings: @openings + [Opening { end, span, first: @steps.size }] }
}

pub spec fn Notation.with_group_end(self, token: Token) -> Notation {
  if @openings.last() is some(opening) and opening.end == token.spelling {
    Notation { ..@with_step(:close(1), token.span), openings: @openings[..@openings.size - 1] }
  } else {
    @with_problem(:stray_bracket, token.span)
  }
}

pub spec fn Notation.with_repeat_end(self, token: Token) -> Notation {
  if @openings.last() is some(opening) and opening.end is none {
    count = count_of(token)
    again = @next_pass(opening, Step { action: :go_back(count), span: token.span })
    Notation {
      ..if count == 0 { @with_problem(:zero_count, token.span) } else { self },
      steps: @steps
        + repeated(again, count - 1)
        + [Step { action: :close(count), span: token.span }],
      openings: @openings[..@openings.size - 1],
    }
  } else {
    @with_problem(:stray_bracket, token.span)
  }
}

// How many times the end of a repeat says to play it.
pub spec fn count_of(end: Token) -> Int {
  if end.suffix is :count(digits) { digits.to_int() else 2 } else { 2 }
}

// What a repeat adds for each pass after its first.
pub spec fn Notation.next_pass(self, opening: Opening, going_back: Step) -> [Step] {
  [going_back] + music_in(@steps[opening.first.clamp(0, @steps.size)..])
}

pub spec fn music_in(steps: [Step]) -> [Step] { steps.filter(step => step.action is not :words(_)) }

pub spec fn repeated(steps: [Step], times: Int) -> [Step] {
  if times <= 0 { [] } else { repeated(steps, times - 1) + steps }
}
