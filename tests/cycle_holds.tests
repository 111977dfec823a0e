import ../fraction { whole }
import ../sargam { Reader, Setup }
import ../signs { Sign }
import ./helpers { announced, mismatched, plain_setup, played, read, shown, slips, written_at }

const in_pickup = "*: a pickup can't be held to the end of a cycle"

// The notes of a phrase that has nothing to report. They run end to end from 0.
fn clean(text: Str, setup: Setup = plain_setup()) -> Text {
  expect read(text, setup).mismatches.is_empty()
  played(text, setup)
}

test clean {
  "S R G M | P * ||"                 => "60:1 62:1 64:1 65:1 67:4"
  "@4 G P D S' D P S' * ||"          => "64:1/4 67:1/4 69:1/4 72:1/4 69:1/4 67:1/4 72:13/2"
  "S (R [G *]) || , M * ||"          => "60:1 62:1/2 64:15/2 65:7"
  "S * || * || R * G *"              => "60:16 62:8 64:8"
  "* || S * ||"                      => "_:8 60:8"
  `=misra {_ * ||}3 S R G | M * ||`  => "_:7 _:7 _:7 60:1 62:1 64:1 65:4"
  "S;;;, R;;;, (G) **"               => "60:8 62:8 64:16"
  "S;, | ; | ; | *"                  => "60:16"
  "S;, | ; | R * |"                  => "60:6 62:2"
  "S * =rupakam R | @3 <G *> =adi *" => "60:8 62:1 64:10"
  "S // *\n* ||"                     => "60:8"
}

test "an earlier wrong stretch isn't made up for" {
  text = "S R G | P * ||"
  expect played(text) == "60:1 62:1 64:1 67:4" and read(text).length == whole(7)
  expect mismatched(text) == ["|: cycle 1 is short by 1, with 3 of 4 beats up to here"]
}

test "at the end of a cycle it holds for the whole of the next" {
  text = "S R G M | P D | N S' * ||"
  expect played(text) == "60:1 62:1 64:1 65:1 67:1 69:1 71:1 72:9"
  expect mismatched(text) == ["||: cycle 1 is long by 8, with 10 of 2 beats up to here"]
}

test "it isn't a mark, and more holds may follow it" {
  text = "S * | P D | N S' ||"
  expect mismatched(text) == ["|: cycle 1 is long by 4, with 8 of 4 beats up to here"]
  expect read(text).mismatches[0].mark.from == 4 and announced(text) == ""
  expect played("S * ,") == "60:9"
  expect mismatched("S * ,") == [": cycle 2 is short by 7, with 9 of 16 beats up to here"]
}

test "no group is blamed for its stretch" {
  text = "(S R G) * (M) ||"
  expect played(text) == "60:1/2 62:1/2 64:7 65:1/2"
  expect mismatched(text) == ["||: cycle 1 is long by 1/2, with 17/2 of 8 beats up to here"]
  reading = read(each(text, "* (M) ||", "(S R G *) |", `{* (M) ||}`, "(S * R"))
  expect reading.mismatches.size > 0 and reading.mismatches.all(one => one.suspect is none)
}

test "one may still be blamed for the stretch before or after" {
  text = each("S (R G M) P | * ||", "* || S (R G M) P | * ||")
  [mismatch] = read(text).mismatches else panic("one section is short")
  expect mismatch.suspect is some(suspect) and written_at(text, suspect.group) == "(R G M)"
}

test "in a pickup it's a slip, and takes no time" {
  text = "~ P * D || S * ||"
  reading = read(text)
  expect slips(text) == [in_pickup] and reading.problems[0].span.from == 4
  expect shown(reading.notes) == "67:1 69:1 60:8" and reading.mismatches.is_empty()
  expect announced(text) == "[4, 2, 2] at 2"
}

test "that one takes no time in a later pass either" {
  text = `~ {P * || S *}`
  expect slips(text) == [in_pickup] and shown(read(text).notes) == "67:1 60:8 67:1 60:8"
}

test "in a later pass it lasts as long as in the first, and what's left short is reported" {
  expect played(`S {R *}`) == "60:1 62:7 62:7"
  expect mismatched(`S {R *}`) == [": cycle 2 is short by 1, with 15 of 16 beats up to here"]
  expect mismatched(`S {R * ||}`) == ["||: cycle 2 is short by 1, with 7 of 8 beats up to here"]
  expect clean(`S {{R *} G} *`) == "60:1 62:7 62:7 64:1 62:7 62:7 64:2"
  expect played(`S S {R * | G *}`) == "60:1 60:1 62:6 64:4 62:6 64:4"
}

test "passes that last alike anyway are each held to the end of the cycle" {
  expect clean(`{S * R G *}`) == "60:8 62:1 64:7 60:8 62:1 64:7"
  expect clean(`S;;, {R * || G;;,}3 *`) == "60:6 62:2 64:6 62:2 64:6 62:2 64:8"
  expect clean(`{S * =khanda R *}`) == "60:8 62:5 60:8 62:5"
}

test "it begins the music, so no pickup can follow it" {
  expect read("* ~ P ||").problems.map(problem => problem.slip) == [:stray_pickup]
}

test "its note still waits for more holds" {
  var reader = Reader.new(plain_setup())
  held = reader.push("S *")
  expect held.notes.is_empty() and held.length == whole(8)
  expect shown(reader.push(" || , P").notes) == "60:9"
}

expect clean("S கார்வை ||", plain_setup([Sign { spelling: "கார்வை", meaning: :cycle_hold }]))
  == "60:8"

test "a pass that ends in mid-cycle isn't reported, and nor is a last cycle too many" {
  (repeated, stray) = (`S R G M | {P *}3`, "S R G M | P D | N S *")
  expect clean(repeated) == "60:1 62:1 64:1 65:1 67:4 67:4 67:4"
  expect clean(stray) == "60:1 62:1 64:1 65:1 67:1 69:1 71:1 60:9"
  expect read(repeated).length == whole(16) and read(stray).length == whole(16)
}
