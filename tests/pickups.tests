import ../fraction { whole }
import ../signs { Sign }
import ./helpers { announced, mismatched, plain_setup, played, read, shown, slips }

const stray = "~: a pickup can only be marked once, before the music begins"
const section_mark = "|: a pickup has no sections to mark"
const unfinished = "~: this pickup is never ended by a cycle mark or a tala sign"

test "a pickup is cycle 0, and the last cycle still has to be whole" {
  text = "~ P D || S' N D P | M G | R ||"
  reading = read(text)
  expect reading.notes[0].start == whole(0) and reading.problems.is_empty()
  expect announced(text) == "[4, 2, 2] at 2"
  expect mismatched(text) == ["||: cycle 1 is short by 1, with 1 of 2 beats up to here"]
  expect reading.mismatches[0].mark.to == text.size
  expect mismatched("~ (P) || S;;;") == [": cycle 1 is short by 1, with 7 of 8 beats up to here"]
}

test "it may last from nothing to a whole cycle" {
  text = "~" + "S".repeat(each(0..=8)) + each("||", "=adi") + " S;;;, ||"
  expect mismatched(text).is_empty() and slips(text).is_empty() and read(text).notices.size == 1
}

test "beyond that it's long, by the tala that it's in" {
  expect mismatched("~ S R G M P D N S' S' ||")
    == ["||: cycle 0 is long by 1, with 9 of 8 beats up to here"]
  expect mismatched("=rupakam ~ S R G (M) =adi")
    == ["=adi: cycle 0 is long by 1/2, with 7/2 of 3 beats up to here"]
}

test announced {
  "~ P D =misra"    => "[3, 2, 2] at 2"
  "~ P D || =misra" => "[4, 2, 2] at 2; [3, 2, 2] at 2"
  "=khanda ~ P ||"  => "[2, 3] at 0; [2, 3] at 1"
  "~ || ||"         => "[4, 2, 2] at 0"
  `~ {P || S}`      => "[4, 2, 2] at 1"
}

test "a section mark in it and a second pickup sign are slips" {
  text = "~ P | D || S R G M | P D | N ~ S' ||"
  reading = read(text)
  expect reading.length == whole(10) and reading.mismatches.is_empty()
  expect slips(text) == [section_mark, stray]
  expect reading.problems.map(problem => problem.span.from) == [4, 29]
}

test "that mark ends nothing in a later pass either" {
  text = `~ {P | D || S R G M | P D}`
  expect slips(text) == [section_mark]
  expect mismatched(text) == [": cycle 2 is short by 2, with 2 of 4 beats up to here"]
}

test "a phrase that ends in its pickup has one slip, and no mismatch" {
  reading = read(each("~", "~ P D", "~ S;;;;"))
  expect reading.problems.map(problem => problem.slip) == [:unfinished_pickup]
  expect reading.mismatches.is_empty() and reading.notices.is_empty()
  expect shown(read("~ P D").notes) == "67:1 69:1" and slips("~ P D") == [unfinished]
}

test "a pickup sign after the music has begun excuses no short cycle" {
  text = each("S", "_", ",", "()", `{}`, "|", "||", "~ ||", "~ =adi") + " ~ P D ||"
  expect slips(text) == [stray]
  expect read(text).mismatches.any(mismatch => mismatch.cycle == 1 and mismatch.gap is :short(_))
}

test "other signs and slips may come before it" {
  text = each("// Pallavi\n", "@2", "=misra", "-", "x", ")", "'") + " ~ P D ||"
  expect mismatched(text).is_empty() and not slips(text).has(stray)
}

expect slips("~ ~ P ||") == [stray]
expect shown(read("S ~ ,").notes) == "60:2"
expect played("^ , P ||", plain_setup([Sign { spelling: "^", meaning: :pickup }])) == "_:1 67:1"

test "a tala sign after the pickup sign ends the pickup, and one before it doesn't" {
  (after, before) = ("~ =misra P D ||", "=misra ~ P D || S *")
  expect announced(after) == "[3, 2, 2] at 0" and slips(after).is_empty()
  expect mismatched(after) == ["||: cycle 1 is short by 5, with 2 of 7 beats up to here"]
  expect announced(before) == "[3, 2, 2] at 0; [3, 2, 2] at 2"
  expect played(before) == "67:1 69:1 60:7" and mismatched(before).is_empty()
}
