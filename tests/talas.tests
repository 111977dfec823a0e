import ../fraction { whole }
import ../sargam { Reader }
import ../signs { Sign }
import ./helpers { announced, mismatched, plain_setup, played, read, slips }

test "a tala sign is checked as a cycle mark, under the old tala" {
  mark = each("=misra", "||")
  text = "S R G M | P D | N {if mark == "||" { "||" } else { "" }} =misra S R G | M P | D N ||"
  expect read(text).length == whole(14) and slips(text).is_empty()
  expect announced(text) == "[3, 2, 2] at 7"
  expect mismatched(text) == ["{mark}: cycle 1 is short by 1, with 1 of 2 beats up to here"]
}

test announced {
  "S R G M | P D | N S ||"         => ""
  "=adi =rupakam =misra =khanda"   => "[4, 2, 2] at 0; [1, 2] at 0; [3, 2, 2] at 0; [2, 3] at 0"
  "(S) =khanda S ; ; || , =khanda" => "[2, 3] at 1/2; [2, 3] at 13/2"
}

test "the new tala begins at its first section, and cycle numbers carry on" {
  expect mismatched("=rupakam S | R G || =khanda || S R | G M ||")
    == ["||: cycle 2 is short by 1, with 2 of 3 beats up to here"]
  expect mismatched("S R G M | =rupakam S | R") == [
    "=rupakam: cycle 1 is short by 4, with 0 of 4 beats up to here",
    ": cycle 2 is short by 1, with 1 of 2 beats up to here",
  ]
}

// The nadai stays, and a hold reaches back.
expect played("@2 S =misra , R") == "60:1 62:1/2"

test "a short cycle is reported whatever tala follows it" {
  mark = each("", "|", "||")
  talas: List<(Text, Int)> = [("=adi", 8), ("=rupakam", 3), ("=misra", 7), ("=khanda", 5)]
  for (first, beats) in talas {
    for (next, next_beats) in talas {
      for written in 1..beats {
        text = first + "S".repeat(written) + mark + next + "S".repeat(next_beats)
        expect read(text).mismatches
          .any(mismatch => mismatch.cycle == 1 and mismatch.gap is :short(_))
      }
    }
  }
}

test "the editor spells its own talas" {
  setup = plain_setup([Sign { spelling: "ஏக", meaning: :tala([4]) }])
  expect announced("ஏக S R G M ||", setup) == "[4] at 0"
  expect read("ஏக S R G M ||", setup).mismatches.is_empty()
}

test "a notice comes as its sign is typed, and doesn't finish the note before it" {
  var reader = Reader.new(plain_setup())
  expect reader.push("S;;;, =misr").notices.is_empty()
  reading = reader.push("a")
  expect reading.notices.size == 1 and reading.notes.is_empty()
}
