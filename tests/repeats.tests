import ../sargam { Reader }
import ../signs { Sign }
import ./helpers { plain_setup, played, read, shown, slips }

expect played(`{S R'} G`) == "60:1 74:1 60:1 74:1 64:1"
expect played(`{S}3 {R}1 {}9`) == "60:1 60:1 60:1 62:1"
expect played(`{S {(R)}3}`) == "60:1 62:1/2 62:1/2 62:1/2 60:1 62:1/2 62:1/2 62:1/2"
expect played(`[{S}3] {P}`) == "60:2/3 60:2/3 60:2/3 67:1 67:1"
expect read(`{S}12`).notes.size == 12

expect played(`{S}x3`, plain_setup([Sign { spelling: `}x`, meaning: :repeat_end }]))
  == "60:1 60:1 60:1"

// A hold goes to the note that was played before it, which may be in the pass before.
expect played(`S {, R} ,`) == "60:2 62:2 62:2"

test "the first pass plays as it's typed, and the others once their count is whole" {
  var reader = Reader.new(plain_setup())
  expect shown(reader.push(`{S P`).notes) == "60:1"
  expect reader.push(`}1`).notes.is_empty()
  expect reader.push("0 ").notes.size == 18
  expect shown(reader.finish().notes) == "67:1"
}

test "a slip inside a repeat is reported once" {
  expect slips(`{x R1}3`)
    == ["x: x isn't one of the signs", "R1: the table has no pitch for R1 in octave 0"]
}

test "a repeat that's written wrongly plays once" {
  expect shown(read(`{S}0 R}3 {G`).notes) == "60:1 62:1 64:1"
  expect slips(`{S}0 R}3 {G`) == [
    `}0: a repeat's count has to be 1 or more`,
    `}3: this doesn't close the innermost open bracket`,
    `{: this bracket is never closed`,
  ]
}

test "repeats and groups can't overlap" {
  expect slips(`({S) R})`) == ["): this doesn't close the innermost open bracket"]
  expect slips(`{(S} R)}`) == [`}: this doesn't close the innermost open bracket`]
}

test "the editor limits how much a phrase's repeats may add" {
  var setup = plain_setup()
  setup.max_repeated_signs = 9
  expect read(`{S}3 {R}2`, setup).notes.size == 5
  expect read(`{S}3 {R}3`, setup) fails :too_many_repeats(_)
  expect read(`{{{}999}999}999`) fails :too_many_repeats(_)
  expect read(`{S}9223372036854775807`) fails :too_many_repeats(_)
  expect read(`{S}99999999999999999999`) fails :too_many_repeats(_)
}
