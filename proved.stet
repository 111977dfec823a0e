// Rules that follow from notation.stet and score.stet together. The reader is proved to give what
// those two say, so these hold for it, and they'd catch a mistake in either.

import ./notation { Notation, Opening, count_of, music_in, notation_of, repeated }
import ./parser { Step }
import ./pitches { Pitch }
import ./ratio { Ratio, grow_alike, reaches, rest_rounds_up, stays_after }
import ./scanner { Token }
import ./score { Score, score_of }
import ./span { Span }
import ./tala { Tala }

// Every pass of a repeat lasts exactly as long as its first. `tokens` are all that's written before
// its closing bracket, and `earlier` passes come between the first and this one.
pub proof fn passes_last_alike(
  tokens: [Token],
  pitches: [Pitch],
  tala: Tala,
  opening: Opening,
  going_back: Step,
  earlier: Int,
) {
  spec notation = notation_of(tokens, pitches)
  spec pass = notation.next_pass(opening, going_back)

  require notation.openings.last() == opening, going_back.action is :go_back(_), earlier >= 0

  claim 0 <= opening.first <= notation.steps.size
    and beats_of(pass, notation.steps + repeated(pass, earlier), tala)
      .is_same_as(beats_of(notation.steps[opening.first..], notation.steps[..opening.first], tala))

  always_nests(tokens, pitches, tala)
  passes_end_alike(notation, tala, opening, going_back, earlier)
  pass_is_like_first(notation, tala, opening, going_back, notation.steps + repeated(pass, earlier))
}

// Reading the words as white space changes no slip, and nothing in the score but its words.
pub proof fn words_change_nothing(tokens: [Token], pitches: [Pitch], tala: Tala) {
  spec (worded, blank) = (notation_of(tokens, pitches), notation_of(blanked(tokens), pitches))
  claim blank.final_problems() == worded.final_problems()
  claim score_of(blank.steps, tala) == Score { ..score_of(worded.steps, tala), words: [] }

  blanking_leaves_music(tokens, pitches)
  music_scores_alike(worded.steps, tala)
}

// A phrase that ends in its pickup gets no mismatch, but it never passes without a slip.
pub proof fn unfinished_pickup_is_reported(tokens: [Token], pitches: [Pitch], tala: Tala) {
  spec notation = notation_of(tokens, pitches)
  claim if score_of(notation.steps, tala).cycle == 0 {
    notation.final_problems().any(problem => problem.slip == :unfinished_pickup)
  }

  only_marked_pickups(tokens, pitches, tala)
}

// Without a hold to the end of the cycle, the notes are the same in any tala, so none was stretched
// or added to fill a cycle.
pub proof fn only_cycle_holds_fill(tokens: [Token], pitches: [Pitch], tala: Tala, other: Tala) {
  spec steps = notation_of(tokens, pitches).steps

  require every token in tokens { token.meaning != :cycle_hold }
  require other.notes_per_beat == tala.notes_per_beat

  claim sound_alike(score_of(steps, tala), score_of(steps, other))

  only_written_cycle_holds(tokens, pitches)
  talas_sound_alike(steps, tala, other)
}

// When a hold to the end of the cycle is first played, it takes some time but no more than a cycle,
// and the phrase could end there with nothing more to report.
pub proof fn cycle_hold_ends_cycle(steps: [Step], tala: Tala, sign: Span, end: Span) {
  spec before = score_of(steps, tala)
  spec held = before.after(Step { action: :cycle_hold, span: sign })
  spec beats = before.rest_of_cycle()

  require before.first_held(sign.from) is none

  claim held.length == before.length.plus(beats)
  claim 0 < beats.rounded_up() <= before.tala.sections.sum()
  claim held.marked(:phrase, end).wrong_marks == before.wrong_marks

  time_runs_forward(steps, tala)
  rest_is_within_cycle(before)
  rest_ends_cycle(before, held, end)
}

// How long these steps last, when they're played after those.
spec fn beats_of(steps: [Step], before: [Step], tala: Tala) -> Ratio {
  score_of(before + steps, tala).length.minus(score_of(before, tala).length)
}

// Whether the same notes, rests and plain holds would last as long after either score.
spec fn go_alike(a: Score, b: Score) -> Bool {
  a.tala == b.tala and a.speeds == b.speeds and a.opened_in == b.opened_in
}

// Whether they've also fixed the same lengths for holds to the end of the cycle.
spec fn end_alike(a: Score, b: Score) -> Bool { go_alike(a, b) and a.cycle_holds == b.cycle_holds }

// Whether closing each open bracket would bring the score back to how it went before that bracket.
spec fn nests(notation: Notation, tala: Tala) -> Bool {
  score = score_of(notation.steps, tala)
  score.speeds.size == notation.openings.size
    and score.opened_in.size == notation.openings.size
    and every depth, opening in notation.openings {
      0 <= opening.first <= notation.steps.size
        and is_inside(score, depth, score_of(notation.steps[..opening.first], tala))
    }
}

spec fn is_inside(score: Score, depth: Int, outside: Score) -> Bool {
  0 <= depth < min(score.speeds.size, score.opened_in.size)
    and outside.tala == score.opened_in[depth]
    and outside.speeds == score.speeds[..depth]
    and outside.opened_in == score.opened_in[..depth]
}

proof fn always_nests(tokens: [Token], pitches: [Pitch], tala: Tala) {
  claim nests(notation_of(tokens, pitches), tala)

  if tokens.last() is some(last) {
    always_nests(tokens[..tokens.size - 1], pitches, tala)
    token_keeps_nesting(notation_of(tokens[..tokens.size - 1], pitches), last, tala)
  }
}

proof fn token_keeps_nesting(notation: Notation, token: Token, tala: Tala) {
  require nests(notation, tala)
  claim nests(notation.after(token), tala)

  if token.meaning == :repeat_end and notation.openings.last() is some(opening) {
    spec count = count_of(token)
    passes_end_alike(
      notation,
      tala,
      opening,
      Step { action: :go_back(count), span: token.span },
      count - 1,
    )
  }
}

proof fn passes_end_alike(
  notation: Notation,
  tala: Tala,
  opening: Opening,
  going_back: Step,
  passes: Int,
) {
  require nests(notation, tala),
    notation.openings.last() == opening,
    going_back.action is :go_back(_)

  spec pass = notation.next_pass(opening, going_back)
  claim end_alike(
    score_of(notation.steps + repeated(pass, passes), tala),
    score_of(notation.steps, tala),
  )

  if passes > 0 {
    passes_end_alike(notation, tala, opening, going_back, passes - 1)
    pass_is_like_first(
      notation,
      tala,
      opening,
      going_back,
      notation.steps + repeated(pass, passes - 1),
    )
  }
}

proof fn pass_is_like_first(
  notation: Notation,
  tala: Tala,
  opening: Opening,
  going_back: Step,
  before: [Step],
) {
  require nests(notation, tala),
    notation.openings.last() == opening,
    going_back.action is :go_back(_)
  require end_alike(score_of(before, tala), score_of(notation.steps, tala))

  spec pass = notation.next_pass(opening, going_back)
  claim end_alike(score_of(before + pass, tala), score_of(notation.steps, tala))
  claim beats_of(pass, before, tala)
    .is_same_as(beats_of(notation.steps[opening.first..], notation.steps[..opening.first], tala))

  spec (outside, written) = (notation.steps[..opening.first], notation.steps[opening.first..])
  prove before + [going_back] + music_in(written) == before + pass
  prove score_of(before + [going_back], tala) == score_of(before, tala).after(going_back)
  steps_last_alike(written, before + [going_back], outside, tala)
}

proof fn steps_last_alike(steps: [Step], a: [Step], b: [Step], tala: Tala) {
  require go_alike(score_of(a, tala), score_of(b, tala))
  require score_of(b + steps, tala).cycle_holds.is_prefix_of(score_of(a, tala).cycle_holds)
  claim score_of(a + music_in(steps), tala).cycle_holds == score_of(a, tala).cycle_holds
  claim go_alike(score_of(a + music_in(steps), tala), score_of(b + steps, tala))
  claim beats_of(music_in(steps), a, tala).is_same_as(beats_of(steps, b, tala))

  if steps.last() is some(last) {
    spec rest = steps[..steps.size - 1]
    spec (x, y) = (score_of(a + music_in(rest), tala), score_of(b + rest, tala))
    prove score_of(b + steps, tala) == y.after(last)
    prove y.cycle_holds.is_prefix_of(y.after(last).cycle_holds)
    steps_last_alike(rest, a, b, tala)
    prove score_of(a + music_in(steps), tala)
      == if last.action is :words(_) { x } else { x.after(last) }
    step_lasts_alike(last, score_of(a, tala).length, x, score_of(b, tala).length, y)
  }
}

proof fn step_lasts_alike(step: Step, a_start: Ratio, a: Score, b_start: Ratio, b: Score) {
  require go_alike(a, b), a.length.minus(a_start).is_same_as(b.length.minus(b_start))
  require b.after(step).cycle_holds.is_prefix_of(a.cycle_holds)
  claim go_alike(a.after(step), b.after(step)) and a.after(step).cycle_holds == a.cycle_holds
  claim a.after(step).length.minus(a_start).is_same_as(b.after(step).length.minus(b_start))

  if step.action is :strike(stroke) {
    grow_alike(a_start, a.length, b_start, b.length, a.length_of(stroke.units))
  }

  if step.action is :hold(units) {
    grow_alike(a_start, a.length, b_start, b.length, a.length_of(units))
  }

  if step.action == :cycle_hold {
    spec beats = b.first_held(step.span.from) else b.rest_of_cycle()
    prove a.first_held(step.span.from) == beats
    grow_alike(a_start, a.length, b_start, b.length, beats)
  }
}

spec fn blanked(tokens: [Token]) -> [Token] {
  tokens.map(token => if token.meaning == :words {
    Token { ..token, meaning: :ignored }
  } else {
    token
  })
}

// Whether `blank` is what `worded` would be without its words.
spec fn is_music_of(blank: Notation, worded: Notation) -> Bool {
  blank == Notation { ..worded, steps: music_in(worded.steps), openings: blank.openings }
    and blank.openings.size == worded.openings.size
    and every depth, opening in worded.openings {
      0 <= opening.first <= worded.steps.size
        and blank.openings[depth]
          == Opening { ..opening, first: music_in(worded.steps[..opening.first]).size }
    }
}

proof fn blanking_leaves_music(tokens: [Token], pitches: [Pitch]) {
  claim is_music_of(notation_of(blanked(tokens), pitches), notation_of(tokens, pitches))

  if tokens.last() is some(last) {
    spec rest = tokens[..tokens.size - 1]
    blanking_leaves_music(rest, pitches)
    prove blanked(tokens) == blanked(rest) + blanked([last])
    token_leaves_music(notation_of(blanked(rest), pitches), notation_of(rest, pitches), last)
  }
}

proof fn token_leaves_music(blank: Notation, worded: Notation, token: Token) {
  require is_music_of(blank, worded)
  claim is_music_of(blank.after(blanked([token])[0]), worded.after(token))

  if token.meaning == :repeat_end {
    prove is_music_of(blank.without_cluster(), worded.without_cluster())
    repeat_leaves_music(blank.without_cluster(), worded.without_cluster(), token)
  }
}

proof fn repeat_leaves_music(blank: Notation, worded: Notation, token: Token) {
  require is_music_of(blank, worded)
  claim is_music_of(blank.with_repeat_end(token), worded.with_repeat_end(token))

  if worded.openings.last() is some(opening) and blank.openings.last() is some(blank_opening) {
    spec count = count_of(token)
    spec going_back = Step { action: :go_back(count), span: token.span }
    prove blank.next_pass(blank_opening, going_back) == worded.next_pass(opening, going_back)
    passes_are_music(worded.next_pass(opening, going_back), count - 1)
  }
}

proof fn passes_are_music(pass: [Step], passes: Int) {
  require music_in(pass) == pass
  claim music_in(repeated(pass, passes)) == repeated(pass, passes)

  if passes > 0 { passes_are_music(pass, passes - 1) }
}

proof fn music_scores_alike(steps: [Step], tala: Tala) {
  claim score_of(music_in(steps), tala) == Score { ..score_of(steps, tala), words: [] }

  if steps.last() is some(last) {
    spec rest = steps[..steps.size - 1]
    music_scores_alike(rest, tala)
    prove music_in(steps) == music_in(rest) + music_in([last])
  }
}

// Whether the score is only in a pickup while a marked one is open, and no repeat could begin
// another.
spec fn has_only_marked_pickup(notation: Notation, tala: Tala) -> Bool {
  cycle = score_of(notation.steps, tala).cycle
  (cycle > 0 or (cycle == 0 and notation.pickup is :open(_)))
    and (notation.pickup != :possible or notation.openings.size == 0)
    and every opening in notation.openings {
      0 <= opening.first <= notation.steps.size and has_no_pickup(notation.steps[opening.first..])
    }
}

spec fn has_no_pickup(steps: [Step]) -> Bool {
  every step in steps { step.action != :pickup }
}

proof fn only_marked_pickups(tokens: [Token], pitches: [Pitch], tala: Tala) {
  claim has_only_marked_pickup(notation_of(tokens, pitches), tala)

  if tokens.last() is some(last) {
    only_marked_pickups(tokens[..tokens.size - 1], pitches, tala)
    token_begins_no_other_pickup(notation_of(tokens[..tokens.size - 1], pitches), last, tala)
  }
}

proof fn token_begins_no_other_pickup(notation: Notation, token: Token, tala: Tala) {
  require has_only_marked_pickup(notation, tala)
  claim has_only_marked_pickup(notation.after(token), tala)

  if token.meaning == :repeat_end and notation.openings.last() is some(opening) {
    spec count = count_of(token)
    spec pass = notation.next_pass(opening, Step { action: :go_back(count), span: token.span })
    passes_have_no_pickup(pass, count - 1)
    cycles_count_up(notation.steps, repeated(pass, count - 1), tala)
  }
}

proof fn passes_have_no_pickup(pass: [Step], passes: Int) {
  require has_no_pickup(pass)
  claim has_no_pickup(repeated(pass, passes))

  if passes > 0 { passes_have_no_pickup(pass, passes - 1) }
}

proof fn cycles_count_up(before: [Step], steps: [Step], tala: Tala) {
  require has_no_pickup(steps)
  claim score_of(before + steps, tala).cycle >= score_of(before, tala).cycle

  if steps.size > 0 { cycles_count_up(before, steps[..steps.size - 1], tala) }
}

spec fn has_no_cycle_hold(steps: [Step]) -> Bool {
  every step in steps { step.action != :cycle_hold }
}

proof fn only_written_cycle_holds(tokens: [Token], pitches: [Pitch]) {
  require every token in tokens { token.meaning != :cycle_hold }
  claim has_no_cycle_hold(notation_of(tokens, pitches).steps)

  if tokens.last() is some(last) {
    only_written_cycle_holds(tokens[..tokens.size - 1], pitches)
    token_adds_no_cycle_hold(notation_of(tokens[..tokens.size - 1], pitches), last)
  }
}

proof fn token_adds_no_cycle_hold(notation: Notation, token: Token) {
  require has_no_cycle_hold(notation.steps), token.meaning != :cycle_hold
  claim has_no_cycle_hold(notation.after(token).steps)

  if token.meaning == :repeat_end and notation.openings.last() is some(opening) {
    spec count = count_of(token)
    spec pass = notation.next_pass(opening, Step { action: :go_back(count), span: token.span })
    passes_have_no_cycle_hold(pass, count - 1)
  }
}

proof fn passes_have_no_cycle_hold(pass: [Step], passes: Int) {
  require has_no_cycle_hold(pass)
  claim has_no_cycle_hold(repeated(pass, passes))

  if passes > 0 { passes_have_no_cycle_hold(pass, passes - 1) }
}

// Whether they have the same notes so far, and the same speeds and nadais to go on with.
spec fn sound_alike(a: Score, b: Score) -> Bool {
  a.notes == b.notes
    and a.length == b.length
    and a.speeds == b.speeds
    and a.tala.notes_per_beat == b.tala.notes_per_beat
    and a.opened_in.size == b.opened_in.size
    and every depth, tala in a.opened_in {
      tala.notes_per_beat == b.opened_in[depth].notes_per_beat
    }
}

proof fn talas_sound_alike(steps: [Step], tala: Tala, other: Tala) {
  require has_no_cycle_hold(steps), other.notes_per_beat == tala.notes_per_beat
  claim sound_alike(score_of(steps, tala), score_of(steps, other))

  if steps.last() is some(last) {
    spec rest = steps[..steps.size - 1]
    talas_sound_alike(rest, tala, other)
    step_sounds_alike(last, score_of(rest, tala), score_of(rest, other))
  }
}

proof fn step_sounds_alike(step: Step, a: Score, b: Score) {
  require sound_alike(a, b), step.action != :cycle_hold
  claim sound_alike(a.after(step), b.after(step))
}

// Whether the last mark isn't still to come, and no hold could go back before it.
spec fn runs_forward(score: Score) -> Bool {
  score.stretch().numerator >= 0 and every hold in score.cycle_holds { hold.beats.numerator > 0 }
}

proof fn time_runs_forward(steps: [Step], tala: Tala) {
  claim runs_forward(score_of(steps, tala))

  if steps.last() is some(last) {
    time_runs_forward(steps[..steps.size - 1], tala)
    step_runs_forward(last, score_of(steps[..steps.size - 1], tala))
  }
}

proof fn step_runs_forward(step: Step, score: Score) {
  require runs_forward(score)
  claim runs_forward(score.after(step))

  // A new hold to the end of the cycle takes some time, as every other note and hold does.
  rest_is_within_cycle(score)
  spec beats = match step.action {
    :strike(stroke) => score.length_of(stroke.units)
    :hold(units) => score.length_of(units)
    else => score.first_held(step.span.from) else score.rest_of_cycle()
  }

  stays_after(score.last_mark, score.length, beats)
}

proof fn rest_is_within_cycle(score: Score) {
  require score.stretch().numerator >= 0
  claim 0 < score.rest_of_cycle().rounded_up() <= score.tala.sections.sum()

  spec (due, cycle) = (score.tala.sections[score.section..].sum(), score.tala.sections.sum())
  spec end = due + score.cycle_ends_reached(due) * cycle

  // That's the first end of a cycle after the last whole beat.
  prove 0 < end - score.stretch().rounded_down() <= cycle
  rest_rounds_up(end, score.stretch())
}

proof fn rest_ends_cycle(before: Score, held: Score, end: Span) {
  require held.length == before.length.plus(before.rest_of_cycle())
  require held.last_mark == before.last_mark,
    held.section == before.section,
    held.tala == before.tala
  claim held.marked(:phrase, end).wrong_marks == held.wrong_marks

  spec sections = before.tala.sections
  spec due = sections[before.section..].sum()
  spec beats = due + before.cycle_ends_reached(due) * sections.sum()
  reaches(before.last_mark, before.length, beats)
  prove held.stretch().rounded_up() == beats
  prove held.cycles_run_on(:phrase, due) == before.cycle_ends_reached(due)
}
