import ../fraction { whole }
import ../signs { Sign }
import ./helpers { plain_setup, played, read, shown, slips }

test "a nadai lasts until the next, and a hold goes at the one where it's written" {
  reading = read("S R G M | @3 , D N S' N D | @2 P , (M G) R ||")
  expect reading.length == whole(8)
    and reading.mismatches.is_empty()
    and reading.problems.is_empty()
  expect reading.notes.map(note => "{note.start}:{note.length}").join(" ")
    == "0:1 1:1 2:1 3:4/3 13/3:1/3 14/3:1/3 5:1/3 16/3:1/3 17/3:1/3 6:1 7:1/4 29/4:1/4 15/2:1/2"
}

// Group speeds multiply it, and it lasts past their brackets.
expect played("[S (R @4 G) M] P") == "60:2/3 62:1/3 64:1/12 65:1/6 67:1/4"

test "the standard signs are @1 to @16" {
  nadai = each(1..=16)
  expect read("@3 @{nadai}" + "S".repeat(nadai)).length == whole(1)
}

expect slips("@0 @17")
  == ["@: @ isn't one of the signs", "0: 0 isn't one of the signs", "7: 7 isn't one of the signs"]

test "a phrase begins with the setup's nadai, and the editor spells the others" {
  var setup = plain_setup([Sign { spelling: "திஸ்ரம்", meaning: :nadai(3) }])
  setup.tala.notes_per_beat = 4
  expect played("S திஸ்ரம் R @1 G", setup) == "60:1/4 62:1/3 64:1"
}

test "a group that's too fine for a nadai only stops the reader if a note is played in it" {
  deep = "(".repeat(62)
  var one_beat = plain_setup()
  one_beat.tala.sections = [1]
  expect played(deep + "@4 @1 S @4" + ")".repeat(62), one_beat) == "60:1/{1 << 62}"
  expect shown(read(deep + "<<<< @4 S >>>>", one_beat).notes) == "60:1/{1 << 60}"
  expect read(deep + "@4 S", one_beat) fails :overflow(_)
}
