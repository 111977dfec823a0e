import ../fraction { Fraction }
import ../sargam { Reader }
import ./helpers { group_sign, plain_setup, played, read, shown, slips }

expect played("S (R G) M") == "60:1 62:1/2 64:1/2 65:1"
expect played("[S R G] <M>") == "60:2/3 62:2/3 64:2/3 65:2"
expect played("(S [R (G M) P]) D") == "60:1/2 62:1/3 64:1/6 65:1/6 67:1/3 69:1"
expect played("S () R") == "60:1 62:1"

// A hold goes at the speed of the place where it's written, whichever note it holds.
expect played("S (, R) , [; _]") == "60:3/2 62:17/6 _:2/3"

const quintuplets = Fraction { numerator: 10, denominator: 8 }

expect played("5(S (R G))", plain_setup([group_sign("5(", quintuplets)])) == "60:4/5 62:2/5 64:2/5"
expect Reader.new(plain_setup([group_sign("5(", quintuplets, end: ",")])) fails :no_group_end("5(")

test "three thousand triplets end exactly on a beat" {
  expect "{read("[SRG]".repeat(1000)).length}" == "2000"
}

test "a bracket with no partner is reported" {
  expect slips("S ) (R ] G") == [
    "): this doesn't close the innermost open bracket",
    "]: this doesn't close the innermost open bracket",
    "(: this bracket is never closed",
  ]

  expect shown(read("S ) (R ] G").notes) == "60:1 62:1/2 64:1/2"
}

test "groups nest as deep as a time can be written, and are never rounded" {
  deep = "(".repeat(62) + "S" + ")".repeat(62)
  var one_beat = plain_setup()
  one_beat.tala.sections = [1]
  expect played(deep, one_beat) == "60:1/{1 << 62}"

  // What it lacks of 8 beats has a numerator of 65 bits.
  expect read(deep) fails :overflow(_)
  expect read("(".repeat(63)) fails :overflow(_)
}
