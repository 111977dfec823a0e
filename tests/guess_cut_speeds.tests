// Checks the speed that's guessed for a group with a mark in it, by reading the text again with the
// group at each speed that he could write.

import random

import ../fraction { Fraction, Positive, whole }
import ../sargam { Reading, Setup }
import ../tala { Mismatch }
import ./helpers { group_sign, plain_setup, read_pieces }

// Each speed, with what lasts two beats at it.
const fillings: List<(Positive, List<Text>)> = [
  (Fraction { numerator: 1, denominator: 1 }, ["S R", "(S R) G", "[S R G]"]),
  (Fraction { numerator: 2, denominator: 1 }, ["S R G M", "<S> R G"]),
  (Fraction { numerator: 3, denominator: 2 }, ["S R G", "S (R G) M"]),
  (Fraction { numerator: 1, denominator: 2 }, ["S", "(S R)"]),
]

// Sections of four beats, which are nearly always right if the group that `%` opens is at one of
// those speeds. That's the only speed group with a mark in it. A sheet has a pickup and holds to
// the end of the cycle, and any other text has a repeat inside or around that group.
fn made_up_text(edit rng: random.Rng, is_sheet: Bool) -> Text? {
  var parts = List<Text>()
  if is_sheet { parts = List<Text>.filled(rng.below(5), "?") + ["||"] }
  for section in 0..2 + rng.below(4) {
    parts += ["?", if is_sheet and section % 2 == 1 and rng.below(2) == 0 { "S *" } else { "?" }]
    parts.push("|")
  }

  [a, b, c, d] = List.filled_by(4, _ => rng.below(parts.size + 1)).sorted() else never
  is_outer = is_sheet or rng.below(3) == 0
  (from, to) = if is_outer { (a, d) } else { (b, c) }
  if not parts[from..to].any(part => part.starts_with("|")) { return none }

  meant = rng.below(fillings.size)
  for at in 0..parts.size {
    choices = fillings[if from <= at < to { meant } else { 0 }].1
    if parts[at] == "?" { parts[at] = choices[rng.below(choices.size)] }
    if rng.below(20) == 0 { parts[at] += " P" }
  }

  group = ("%", ")")
  repeat = if is_sheet { ("", "") } else { (`{`, `}`) }
  (outer, inner) = if is_outer { (group, repeat) } else { (repeat, group) }
  for (at, bracket) in [(d, outer.1), (c, inner.1), (b, inner.0), (a, outer.0)] {
    parts.insert(at, bracket)
  }

  (if is_sheet { "~ " } else { "" }) + parts.join(" ") + " ||"
}

// A sheet has cycles of two sections, and any other text is all in one cycle.
fn read_at_speed(text: Str, speed: Positive, is_sheet: Bool = true) -> Reading {
  var setup = plain_setup([group_sign("%", speed)])
  setup.tala.sections = List.filled(if is_sheet { 2 } else { 20 }, 4)
  read_pieces([text], setup)
}

// The positions of the notes that begin in the stretch, which are the same at any speed.
fn notes_in(reading: Reading, mismatch: Mismatch) -> List<Int> {
  end = mismatch.start.plus(mismatch.written)
  List.filled_by(reading.notes.size, at => at).filter(at => {
    start = reading.notes[at].start
    not start.is_less_than(mismatch.start) and start.is_less_than(end)
  })
}

// Where the group that `%` opens is closed.
fn group_end(text: Str) -> Int {
  var end = (text.find('%') else panic("it has the group")) + 1
  while text[..end].count(")") <= text[..end].count("(") { end += 1 }
  end
}

test "a speed is guessed just where it mends every stretch of the group so far" (seed: Int) {
  var rng = random.new(seed)
  for _ in 0..20 {
    is_sheet = rng.below(2) == 0
    text = made_up_text(edit rng, is_sheet) else continue
    from = text.find('%') else panic("it has the group")
    typed = fillings[rng.below(fillings.size)].0
    speeds = fillings.map(((speed, _)) => speed) + fillings.map(((speed, _)) => speed.times(typed))
    reading = read_at_speed(text, typed, is_sheet)
    for mismatch in reading.mismatches {
      here = notes_in(reading, mismatch)
      so_far = List
        .filled_by((here.last() else -1) + 1, at => at)
        .filter(at => from < reading.notes[at].span.from < group_end(text))

      // A long pickup's guess aims at a whole cycle, and a stretch with a `*` has none.
      has_hold = text[..mismatch.mark.from].cut_last('|').1?.contains("*") == true
      if mismatch.cycle == 0 or has_hold or not so_far.any(at => here.has(at)) { continue }

      fitting = speeds.first_where(speed => {
        mended = read_at_speed(text, speed, is_sheet)
        mended.mismatches.all(left => not notes_in(mended, left).any(at => so_far.has(at)))
      })

      guess = if mismatch.suspect?.group.from == from { mismatch.suspect?.reason } else { none }
      if fitting is some(speed) and not here.has(so_far[0]) {
        expect guess == :wrong_speed(speed)
      } else if fitting is some(speed) and guess is some(:wrong_speed(guessed)) {
        expect guessed == speed
      } else if fitting is not none {
        expect mismatch.suspect?.reason is some(
          :missing_notes(1) | :extra_notes(1) | :wrong_speed(_) | :wrong_count(_) | :closes_late
        )
      } else {
        expect guess is not some(:wrong_speed(_))
      }
    }
  }
}

test "a repeat around whole cycles changes no guess at a speed" (seed: Int) {
  var rng = random.new(seed)
  for _ in 0..20 {
    cycles = (made_up_text(edit rng, is_sheet: true) else continue).replace("~", "")
    typed = fillings[rng.below(fillings.size)].0
    once = read_at_speed(" {cycles}", typed).mismatches.map(mismatch => mismatch.suspect)
    expect read_at_speed("\{{cycles}\}", typed).mismatches.map(mismatch => mismatch.suspect)
      == once + once
  }
}
