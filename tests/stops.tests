// What the editor gets when the reader can't go on. The helpers type each text and also paste it.

import random

import ../fraction { Fraction, whole }
import ../sargam { Reader, Setup }
import ../signs { Sign, Swara }
import ../tala { Count }
import ./helpers { group_sign, plain_setup, read_pieces, read_until_stopped, shown }

test "a stuck key in a count loses nothing that came before it" {
  reading = read_until_stopped("S R G | P D | N S ||\n" + `{S R G}3333333333 ` + each("", "P x ||"))
  expect shown(reading.notes) == "60:1 62:1 64:1 67:1 69:1 71:1 60:1 60:1 62:1"
  expect reading.mismatches.map(mismatch => "{mismatch}")
    == ["cycle 1 is short by 1, with 3 of 4 beats up to here"]
  expect reading.problems.is_empty() and reading.length == whole(10)
  expect reading.stopped is some(stopped)
    and "{stopped}" == "line 2: the repeats add more than max_repeated_signs"
}

test "a time that doesn't fit loses nothing that came before it" {
  setup = plain_setup([Sign { spelling: "^", meaning: :hold(Int.max_value()) }])
  reading = read_until_stopped("S x R | G ^ M x", setup)

  // G is kept back, since its hold couldn't be added.
  expect shown(reading.notes) == "60:1 62:1"
  expect reading.problems.size == 1 and reading.mismatches.size == 1
  expect reading.stopped is some(stopped)
    and "{stopped}" == "line 1: a time is too fine or too long to keep exactly"
}

const sizes = [1, 2, 3, 7, 1 << 31, 3_037_000_493, 1 << 62, Int.max_value() - 1, Int.max_value()]
const counts: List<Count> = [1, 2, 7, 4_294_967_291, 4_294_967_295]

const keys = `S X ^ ~ , ' x % # ( ) ) { {S} } 3 0 | || - @1 @7 $ =adi *`

// Lengths, speeds and a tala that may be as large or as fine as their types allow.
fn extreme_setup(edit rng: random.Rng) -> Setup {
  [held, sung, a, b, c, d] = List.filled_by(6, _ => sizes[rng.below(sizes.size)]) else never
  var setup = plain_setup([
    Sign { spelling: "^", meaning: :hold(held) },
    Sign { spelling: "X", meaning: :swara(Swara { name: "S", octave: 127, units: sung }) },
    group_sign("%", Fraction { numerator: a, denominator: b }),
    group_sign("#", Fraction { numerator: c, denominator: d }),
    Sign { spelling: "$", meaning: :nadai(counts[rng.below(counts.size)]) },
  ])

  setup.tala.sections = List.filled_by(1 + rng.below(3), _ => counts[rng.below(counts.size)])
  setup.tala.notes_per_beat = counts[rng.below(counts.size)]
  setup.max_repeated_signs = rng.below(20)
  setup
}

test "at the limits nothing panics, and any pieces give the same up to the same stop" (seed: Int) {
  var rng = random.new(seed)
  setup = extreme_setup(edit rng)
  choices = keys.words().list()
  pieces = List.filled_by(rng.below(8), _ => {
    List.filled_by(rng.below(6), _ => choices[rng.below(choices.size)]).join("")
  })

  reading = read_until_stopped(pieces.join(""), setup)
  expect read_pieces(pieces, setup) == reading

  // Each has its own expect, so that the summary says if no run reaches it.
  match reading.stopped {
    none => expect (reading.notes.last()?.end else whole(0)) == reading.length
    some(:overflow(span)) => expect span.to <= pieces.join("").size
    some(:too_many_repeats(span)) => expect pieces.join("")[span.from] == '}'
  }
}

test "words that touch a count bring its stop forward from finish to push" {
  var worded = Reader.new(plain_setup())
  stopped = worded.push(`{S R1}3333333333// x`)
  expect shown(stopped.notes) == "60:1" and stopped.mismatches.is_empty()
  expect stopped.problems.map(problem => "{problem.slip}")
    == ["the table has no pitch for R1 in octave 0"]
  expect stopped.stopped is some(:too_many_repeats(_))

  var bare = Reader.new(plain_setup())
  waiting = bare.push(`{S R1}3333333333`)
  expect shown(waiting.notes) == "60:1" and waiting.mismatches.is_empty()
  expect waiting.problems.is_empty() and waiting.stopped is none
  expect bare.finish() fails :too_many_repeats(_)
}
