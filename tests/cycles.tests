import ../sargam { Reader }
import ./helpers { mismatched, plain_setup, played, read }

test "whole cycles pass, however many of their marks are written" {
  expect mismatched(
    each(
      "",
      "S R G M | P D | N S ||",
      "S R G M | P D N S ||",
      "S R G M P D N S ||",
      "S R G M | P D | N S | S ; , | P , | S , |",
      "|| S R G M |\n| P D | N S | ||\n|| S ; ; ; , ||",
      "S R G M P D N S  S N D P M G R S",
      "(S R G M P D N S | S N D P | M G R S ||)",
      "[S R G] M , | ([D N S] R G) | <S> ||",
      `{S R G M | P D | N S ||}3`,
    )
  ).is_empty()
}

test mismatched {
  "S R G | P D | N S ||"     => ["|: cycle 1 is short by 1, with 3 of 4 beats up to here"]
  "S R G M | P (D) | N S ||" => ["|: cycle 1 is short by 1/2, with 3/2 of 2 beats up to here"]
  "S R G M | P D N S R ||"   => ["||: cycle 1 is long by 1, with 5 of 4 beats up to here"]
  "S R G M | ||"             => ["||: cycle 1 is short by 4, with 0 of 4 beats up to here"]
  "S;;;, S;;;, ||"           => ["||: cycle 1 is long by 8, with 16 of 8 beats up to here"]
}

test "the end of the phrase doesn't hide a short cycle" {
  expect mismatched("S R G M | P D | N\n\n")
    == [": cycle 1 is short by 1, with 1 of 2 beats up to here"]
  expect mismatched("S R G M |") == [": cycle 1 is short by 4, with 0 of 4 beats up to here"]
  expect mismatched("S;;;,\nS;;;") == [": cycle 2 is short by 1, with 15 of 16 beats up to here"]
  expect mismatched("S;;;, (S)") == [": cycle 2 is short by 15/2, with 17/2 of 16 beats up to here"]
}

test "a short last cycle is pointed out on the line where the music ends" {
  expect read("S R G M | P D | N\n\n").mismatches.map(mismatch => mismatch.mark.line) == [1]
  expect read("S;;;,\nS;;;").mismatches.map(mismatch => mismatch.mark.line) == [2]
}

test "a short cycle is reported once, and isn't padded" {
  text = "S ; ; ; , ||\nR ; ; ; ||\nG ; ; ; , ||"
  expect mismatched(text) == ["||: cycle 2 is short by 1, with 7 of 8 beats up to here"]
  expect played(text) == "60:8 62:7 64:8"
  expect read(text).mismatches.map(mismatch => (mismatch.mark.line, "{mismatch.start}"))
    == [(2, "8")]
}

test "a long cycle doesn't make up for a short one" {
  expect read("S;;; || S;;;; ||").mismatches.map(mismatch => "{mismatch.written}") == ["7", "9"]
}

test "each pass of a repeat is checked" {
  expect read(`{S;;; ||}3`).mismatches.map(mismatch => mismatch.cycle) == [1, 2, 3]
}

test "a mark is checked as it arrives, and doesn't finish the note before it" {
  var reader = Reader.new(plain_setup())
  reading = reader.push("S ; ||")
  expect reading.mismatches.size == 1 and reading.notes.is_empty()
}

test "the editor supplies the tala" {
  var misra_chapu = plain_setup()
  misra_chapu.tala.sections = [3, 4]
  misra_chapu.tala.notes_per_beat = 2
  expect read("S , R , G , | M ; , P ; , ||", misra_chapu).mismatches.is_empty()
  expect read("S , R , G | M ; , P ; , ||", misra_chapu).mismatches.map(mismatch => "{mismatch}")
    == ["cycle 1 is short by 1/2, with 5/2 of 3 beats up to here"]
}

test "a section mark can't be skipped for a later one" {
  text = "S R G M P D | N S ||"
  expect mismatched(text) == [
    "|: cycle 1 is long by 2, with 6 of 4 beats up to here",
    "||: cycle 1 is short by 2, with 2 of 4 beats up to here",
  ]
  expect read(text).mismatches.all(mismatch => mismatch.suspect is none)
  expect read(text).problems.is_empty()
}
