// Checks on made-up phrases that a guess stays the same through changes that shouldn't matter to
// it.

import random

import ../sargam { Reading }
import ../signs { standard_signs }
import ../suspects { Reason }
import ../tala { Count }
import ./helpers { plain_setup, read, read_pieces }
import ./made_up { made_up_phrase }

// The guess for each mark from this byte on, with where its group begins and ends from there.
fn guesses(reading: Reading, from: Int = 0) -> List<(Int, Int, Reason)?> {
  reading.mismatches
    .filter(mismatch => mismatch.mark.from >= from)
    .map(
      mismatch => mismatch.suspect.map(
        one => (one.group.from - from, one.group.to - from, one.reason)
      )
    )
}

test "earlier cycles make no difference to a guess" (seed: Int) {
  var rng = random.new(seed)
  earlier = made_up_phrase(edit rng, standard_signs(), has_marks: true) + "||\n"
  text = made_up_phrase(edit rng, standard_signs(), has_marks: true)
  expect guesses(read(earlier + text), from: earlier.size) == guesses(read(text))
}

test "a guess depends on the notes in a section, and not on how many make a beat" (seed: Int) {
  var rng = random.new(seed), halved = plain_setup()
  halved.tala.sections = [2, 1, 1]
  halved.tala.notes_per_beat = 2
  text = made_up_phrase(edit rng, standard_signs(), has_marks: true)
  expect guesses(read(text, halved)) == guesses(read(text))
}

// Another nadai is in force at every bracket and mark.
test "a guess is the same whether the nadai comes from signs or from the setup" (seed: Int) {
  var rng = random.new(seed), setup = plain_setup()
  setup.tala.notes_per_beat = Count(1 + rng.below(4))
  var signed = "", blank = ""
  for sign in made_up_phrase(edit rng, standard_signs(), has_marks: true).words() {
    nadai = if sign[0] is 'A'..='Z' | ',' | ';' | '_' { setup.tala.notes_per_beat } else { 7 }
    signed += "@{nadai} {sign} "
    blank += "-- {sign} "
  }

  expect read(signed) == read(blank, setup)
}

test "a repeat around whole cycles changes no guess" (seed: Int) {
  var rng = random.new(seed)
  for _ in 0..10 {
    text = made_up_phrase(edit rng, standard_signs(), has_marks: true, depth: 1)
    cycles = "@{1 + rng.below(3)} {text}||"
    once = guesses(read_pieces(["- {cycles}"], plain_setup()))
    expect guesses(read_pieces(["\{ {cycles} }3"], plain_setup())) == once + once + once
  }
}
