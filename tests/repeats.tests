import random

import ../fraction { whole }
import ../sargam { Reader }
import ../signs { Sign, standard_signs }
import ./helpers { announced, mismatched, plain_setup, played, read, shown, slips }
import ./made_up { made_up_phrase }

expect played(`{S R'} G`) == "60:1 74:1 60:1 74:1 64:1"
expect played(`{S}3 {R}1 {}9`) == "60:1 60:1 60:1 62:1"
expect played(`{S {(R)}3}`) == "60:1 62:1/2 62:1/2 62:1/2 60:1 62:1/2 62:1/2 62:1/2"
expect played(`[{S}3] {P}`) == "60:2/3 60:2/3 60:2/3 67:1 67:1"
expect read(`{S}12`).notes.size == 12

expect played(`{S}x3`, plain_setup([Sign { spelling: `}x`, meaning: :repeat_end }]))
  == "60:1 60:1 60:1"

// A hold goes to the note that was played before it, which may be in the pass before.
expect played(`S {, R} ,`) == "60:2 62:2 62:2"

test "the first pass plays as it's typed, and the others once their count is whole" {
  var reader = Reader.new(plain_setup())
  expect shown(reader.push(`{S P`).notes) == "60:1"
  expect reader.push(`}1`).notes.is_empty()
  expect reader.push("0 ").notes.size == 18
  expect shown(reader.finish().notes) == "67:1"
}

test "a slip inside a repeat is reported once" {
  expect slips(`{x R1}3`)
    == ["x: x isn't one of the signs", "R1: the table has no pitch for R1 in octave 0"]
}

test "a repeat that's written wrongly plays once" {
  expect shown(read(`{S}0 R}3 {G`).notes) == "60:1 62:1 64:1"
  expect slips(`{S}0 R}3 {G`) == [
    `}0: a repeat's count has to be 1 or more`,
    `}3: this doesn't close the innermost open bracket`,
    `{: this bracket is never closed`,
  ]
}

test "repeats and groups can't overlap" {
  expect slips(`({S) R})`) == ["): this doesn't close the innermost open bracket"]
  expect slips(`{(S} R)}`) == [`}: this doesn't close the innermost open bracket`]
}

test "the editor limits how much a phrase's repeats may add" {
  var setup = plain_setup()
  setup.max_repeated_signs = 9
  expect read(`{S}3 {R}2`, setup).notes.size == 5
  expect read(`{S}3 {R}3`, setup) fails :too_many_repeats(_)
  expect read(`{{{}999}999}999`) fails :too_many_repeats(_)
  expect read(`{S}9223372036854775807`) fails :too_many_repeats(_)
  expect read(`{S}99999999999999999999`) fails :too_many_repeats(_)
}

test "each pass begins with the first one's nadai, and the last one's carries on" {
  text = `{S R @2 G M P D} || N`
  notes = read(text).notes.map(note => "{note.start}:{note.length}")
  expect notes[6] == "4:1" and notes[12] == "8:1/2" and slips(text).is_empty()
  expect mismatched(text) == [": cycle 2 is short by 15/2, with 1/2 of 8 beats up to here"]
}

expect played(`{S @2 {R @4 G} M} P`)
  == "60:1 62:1/2 64:1/4 62:1/2 64:1/4 65:1/4 ".repeat(2) + "67:1/4"

test "a closing bracket that goes back to other sections counts as a tala sign" {
  (right, short) =
    (`{S R G M | P D | N S' || =rupakam S | R G ||}`, `{S R G M | P D | N S' || =rupakam S | R}`)
  expect read(right).length == whole(22) and mismatched(right).is_empty()
  expect announced(right) == "[1, 2] at 8; [4, 2, 2] at 11; [1, 2] at 19"
  expect slips(right).is_empty() and slips(short).is_empty()
  expect mismatched(short) == [
    `}: cycle 2 is short by 1, with 1 of 2 beats up to here`,
    ": cycle 4 is short by 1, with 1 of 2 beats up to here",
  ]
}

test "a closing bracket that changes no sections ends no cycle" {
  expect announced(`{=adi S R G M}`) == "[4, 2, 2] at 0; [4, 2, 2] at 4"
  expect announced(`{=khanda S =adi R}`)
    == "[2, 3] at 0; [4, 2, 2] at 1; [2, 3] at 2; [4, 2, 2] at 3"
  expect announced(`{=khanda S` + each("", `}0`, `}1`)) == "[2, 3] at 0"
}

test "nadai and tala signs count towards the limit, and going back adds nothing" {
  var setup = plain_setup()
  setup.max_repeated_signs = 5
  expect read(`{S @2 =misra}`, setup).notes.size == 2
  expect read(`{S @2 @3 =misra}`, setup) fails :too_many_repeats(_)
}

// This needs no model, so it can't share a model's mistakes.
test "every pass lasts exactly as long as the first, wherever the repeat stands" (seed: Int) {
  var rng = random.new(seed)
  [before, inside] = List.filled_by(2, _ => {
    made_up_phrase(edit rng, standard_signs(), has_marks: true, depth: 1, is_sheet: true)
  }) else never

  opened = before + ["", "(", "[ <", `{`][rng.below(4)]
  start = read(opened).length
  first = read(opened + inside).length.minus(start)
  for count in 1..=4 {
    expect read(opened + "\{{inside}}{count}").length.minus(start) == first.times(whole(count))
  }
}

test "holds that begin a repeat are a rest in the first pass, and hold its last note in the next" {
  text = `{, , S R | G M | P D ||}`
  expect played(text) == "_:2 60:1 62:1 64:1 65:1 67:1 69:3 60:1 62:1 64:1 65:1 67:1 69:1"
  expect read(text).length == whole(16) and mismatched(text).is_empty()
}
