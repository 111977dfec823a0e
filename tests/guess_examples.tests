// Written examples of the guess at a group, for each of its rules.

import ../fraction { Fraction, whole }
import ../sargam { Setup }
import ./helpers { announced, group_sign, mismatched, plain_setup, played, read, slips, written_at }

// Each mismatch's beats, with the group that's blamed for it and why, and then any slips.
fn blamed(text: Str, setup: Setup = plain_setup()) -> List<Text> {
  mismatches = read(text, setup).mismatches.map(mismatch => {
    guess = mismatch.suspect.map(one => "{written_at(text, one.group)} {one.reason}")
    "{mismatch.written} of {mismatch.expected}: {guess else "no group"}"
  })

  mismatches + slips(text, setup)
}

// The text is the first section of a cycle whose others are right.
fn blamed_in_section(text: Str, setup: Setup = plain_setup()) -> List<Text> {
  blamed(text + " | S ; , ||", setup)
}

// A group that's a note out is blamed before an even one that could also take the note.
test blamed_in_section {
  "(S R) (G M P) D"     => ["7/2 of 4: (G M P) this group may lack 1 note"]
  "(S R) (G M P) D N"   => ["9/2 of 4: (G M P) this group may have 1 note too many"]
  "[S R] (G M) P"       => ["10/3 of 4: [S R] this group may lack 1 note"]
  "[S R G M] P ,"       => ["14/3 of 4: [S R G M] this group may have 1 note too many"]
  "((S R G) M P) D ,"   => ["15/4 of 4: (S R G) this group may lack 1 note"]
  "((SR) (GM) (PD)) S," => ["7/2 of 4: ((SR) (GM) (PD)) this group would fit at speed 3/2"]
  "((SR) (GM) P) S,"    => ["7/2 of 4: ((SR) (GM) P) this group may lack 1 note"]
  "(S R G) (M) (P) D"   => ["7/2 of 4: (S R G) this group may lack 1 note"]
}

test "a mistake in the brackets is simpler than several notes" {
  expect blamed_in_section("(S R G) M P D")
    == ["9/2 of 4: (S R G) this group may have 1 note too many"]
  expect blamed_in_section("(S R G) M") == ["5/2 of 4: (S R G) this group would fit at speed 1"]
  expect blamed_in_section("(S R G M P D)")
    == ["3 of 4: (S R G M P D) this group would fit at speed 3/2"]
  expect blamed_in_section("S R G (MPDN)") == ["5 of 4: (MPDN) this group would fit at speed 4"]
  expect blamed_in_section(`{S R}3`) == [`6 of 4: {S R}3 this repeat would fit with a count of 2`]
}

test "one mistake in a repeat counts once, however often it's played" {
  expect blamed_in_section(`{(S R G)}2`) == ["3 of 4: (S R G) this group may lack 1 note"]
  expect blamed_in_section(`{S R G}2`) == [`6 of 4: {S R G}2 this group may have 1 note too many`]
}

test "no count is suggested for a repeat whose mark would be played again" {
  // With a count of 2, there would be two short cycles.
  expect blamed_in_section(`{|| S R}1`) == ["2 of 4: no group"]
  expect blamed_in_section(`|| {S R}1`)
    == [`2 of 4: {S R}1 this repeat would fit with a count of 2`]
}

test "a group that's left open is blamed for each stretch that it spoils" {
  expect blamed_in_section("S (R G M P") == [
    "3 of 4: ( this group may need closing sooner",
    "2 of 4: ( this group may need closing sooner",
    "(: this bracket is never closed",
  ]
}

test "a group that's left open is blamed, and not a group that it swallows" {
  // He meant (S R G) (M P D) N.
  expect blamed_in_section("(S R G (M P D) N") == [
    "11/4 of 4: ( this group may need closing sooner",
    "2 of 4: ( this group may need closing sooner",
    "(: this bracket is never closed",
  ]
}

test "a group that was in an earlier stretch isn't blamed" {
  expect blamed_in_section("(S R G) (M) P D | N S ; || S R G") == ["3 of 4: no group"]
}

test "no group is blamed where a plain note is likelier" {
  expect blamed_in_section("S R G") == ["3 of 4: no group"]
  expect blamed_in_section("S (R G M P)") == ["3 of 4: no group"]
  expect blamed_in_section(`{S R}1 G`) == ["3 of 4: no group"]
}

test "an uneven group isn't blamed for what one plain note explains" {
  // He meant (S R G) (M P D) N.
  expect blamed_in_section("(S R G) (M P D)") == ["3 of 4: no group"]
  expect blamed_in_section("(S R G) (M P D) N N") == ["5 of 4: no group"]
}

test "three notes in a group aren't likelier than one plain note" {
  var setup = plain_setup()
  setup.tala.sections = [5, 2, 2]
  expect blamed_in_section("[(S R G M P) (D N S R G M P)]", setup) == ["4 of 5: no group"]
}

test "a line that's too long isn't put down to plain notes that it doesn't have" {
  expect blamed_in_section("(S R G M P D N S R G)")
    == ["5 of 4: (S R G M P D N S R G) this group may have 2 notes too many"]
  expect blamed_in_section("S ; ; ; , || (S R G M P D N S R G)")
    == ["5 of 4: (S R G M P D N S R G) this group may have 2 notes too many"]
}

test "a hold, or a note that a repeat plays just once, is a plain note that could be extra" {
  expect blamed_in_section("(S R G M P D N S) ; ,") == ["7 of 4: no group"]
  expect blamed_in_section(`{S R G M P`) == ["5 of 4: no group", `{: this bracket is never closed`]
}

test "of two uneven groups, the one that a note would make even is blamed" {
  expect blamed_in_section("(S [R]) (S [R G]) (S R G)")
    == ["7/2 of 4: (S R G) this group may lack 1 note"]
}

test "a speed is suggested however the editor writes it" {
  speed = Fraction { numerator: 10, denominator: 8 }
  setup = plain_setup([group_sign("5(", speed)])
  expect blamed_in_section("(S R G M P)", setup)
    == ["5/2 of 4: (S R G M P) this group would fit at speed 5/4"]
}

test "the guess goes by the stretch's nadai, and blames no group if it has two" {
  ending = " | S R G M | P D N S' ||"
  [one] = read("@2 S R (G M P) D N S' ," + ending).mismatches else panic("there's one mismatch")
  [two] = read("S R @2 (G M P) D N" + ending).mismatches else panic("there's one mismatch")
  expect one.gap == :short(Fraction { numerator: 1, denominator: 4 }) and two.gap == one.gap
  expect (one.mark.from, two.mark.from) == (24, 19)
  expect one.suspect is some(suspect)
    and (suspect.group.from, suspect.group.to, suspect.reason) == (7, 14, :missing_notes(1))
  expect two.suspect is none
}

test "only notes, rests and holds give a stretch its nadai" {
  expect blamed_in_section("(@2 S R G @3) @2 ; ; ; @1")
    == ["15/4 of 4: (@2 S R G @3) this group may lack 1 note"]
  expect blamed_in_section("(S R) (G M P) @2 " + each(";", "_ _") + " @1") == ["7/2 of 4: no group"]
  expect blamed_in_section("@2 S ; ; ; , @1 ; ; || (S R) (G M P) D")
    == ["7/2 of 4: (G M P) this group may lack 1 note"]
}

test "with two mistakes, the first uneven group is blamed" {
  expect blamed_in_section("(S R) [G M] (P D N)")
    == ["23/6 of 4: [G M] this group doesn't last a whole number of the notes around it"]
}

test "a note that's lost from one of four groups, or typed twice, is traced to it" {
  for place in 0..4 {
    for (right, wrong) in [
      ("(SRGM)", "(SRG)"),
      ("(SRGM)", "(SRGGM)"),
      ("[SRG]", "[SR]"),
      ("[SRG]", "[SRGG]"),
    ] {
      var groups: List<Text> = List.filled(4, right)
      groups[place] = wrong
      text = groups.join("")
      [mismatch] = read(text + "||").mismatches else panic("there's one mismatch")
      expect mismatch.suspect?.group.from == place * right.size
    }
  }
}

test "a group that's too fine to reckon with doesn't stop the notes" {
  blur = group_sign("%", whole(1 << 62))
  var setup = plain_setup([blur])
  setup.tala.sections = [1]
  reading = read("%S R G M P)", setup)
  expect reading.notes.size == 5 and reading.mismatches[0].suspect?.reason == :uneven
}

test "a repeat isn't blamed for the notes of a group inside it" {
  guess = "(S R G M P D N S R G) this group may have 2 notes too many"
  expect blamed(`{(S R G M P D N S R G)} ||`) == ["10 of 8: {guess}"]
  expect blamed(`{(S R G M P D N S R G) | P D | N S ||}3`) == List.filled(3, "5 of 4: {guess}")
}

test "in double brackets, the outer pair is only blamed for notes of its own" {
  expect blamed("S R ((S R G M P D N S R G)) | P D | N S ||")
    == ["9/2 of 4: (S R G M P D N S R G) this group may have 2 notes too many"]
  expect blamed("((S R G M P D N S R G M P D N)) | P D | N S ||")
    == ["7/2 of 4: (S R G M P D N S R G M P D N) this group may lack 2 notes"]
  expect blamed("S R (G M P (D N S R)) | P D | N S ||")
    == ["9/2 of 4: (G M P (D N S R)) this group may have 1 note too many"]
}

test "a last line that's a little long isn't told to add notes" {
  expect blamed("S R G M | P D | N (S R G)") == ["5/2 of 10: no group"]
  expect mismatched("S R G M | P D | N (S R G)")
    == [": cycle 2 is short by 15/2, with 5/2 of 10 beats up to here"]
  expect blamed("S R G M P D N S S R G M P D N (S)")
    == ["31/2 of 16: (S) this group may lack 1 note"]
}

test "the wrong kind of bracket is found though it has marks in it" {
  group = "[S R G M P D N S | S N D P | M G R S]"
  expect blamed("{group} ||") == [
    "16/3 of 4: [ this group would fit at speed 2",
    "8/3 of 2: [ this group would fit at speed 2",
    "8/3 of 2: {group} this group would fit at speed 2",
  ]
}

test "a speed that mends one stretch gives way to one mistake, and one that mends two comes first" {
  expect blamed("S R G M | [P D N S | R G M P] ||") == [
    "8/3 of 2: [ this group may have 1 note too many",
    "8/3 of 2: [P D N S | R G M P] this group would fit at speed 2",
  ]
  expect blamed("((S R G M) | (P D) | (N S)) ||") == [
    "1 of 4: (S R G M) this group would fit at speed 1/2",
    "1/2 of 2: ( this group would fit at speed 1/2",
    "1/2 of 2: ((S R G M) | (P D) | (N S)) this group would fit at speed 1/2",
  ]
}

test "no speed is suggested that would spoil an earlier stretch" {
  group = "[S R G M P D | S N D P | M G R]"
  expect blamed("{group} ||") == ["8/3 of 2: [ this group may have 1 note too many"]
}

test "a speed only has to keep a pickup within a cycle, and leave a * some time" {
  guess = "2 of 4: ( this group would fit at speed 1"
  expect blamed("~ (S R G M P D N S || S R G M | P D N S R G M P) ||") == [guess]
  expect blamed("(S R G M P D N * || S R G M | P D N S R G M P) ||") == [guess]

  late = "2 of 4: ( this group may need closing sooner"
  expect blamed("~ (S R G M P D N S R || S R G M | P D N S R G M P) ||") == [late]
  expect blamed("(S R G M P D N S * || S R G M | P D N S R G M P) ||") == [late]
}

test "a speed has to suit earlier passes in the same cycle, but not those in other cycles" {
  var setup = plain_setup()
  setup.tala.sections = [2, 2, 2, 2]
  expect blamed(`{[S R G M | P D N] |}`, setup) == [
    "8/3 of 2: [ this group may have 1 note too many",
    "8/3 of 2: [ this group may have 1 note too many",
  ]

  cycle = "[S R G M P D N S | S N D P | M G R " + each("] ||", "||]")
  once = ["16/3 of 4", "8/3 of 2"].map(beats => "{beats}: [ this group would fit at speed 2")
  expect blamed("\{{cycle}\}") == once + once
}

test "a group at speed 1 is given a speed across marks, but a repeat isn't" {
  plain = group_sign("%", whole(1))
  expect blamed("%S R G M P D N S | S N D P |) M G ||", plain_setup([plain]))
    == ["8 of 4: % this group would fit at speed 2", "4 of 2: % this group would fit at speed 2"]
  expect blamed(`{S R G M P D N S | S N D P |}1 M G ||`) == ["8 of 4: no group", "4 of 2: no group"]
}

test "the end of the phrase isn't a mark in a group that's left open" {
  expect read("[S R G M").mismatches[0].suspect?.reason == :missing_notes(8)
  expect read("[S R G M ||").mismatches[0].suspect?.reason
    == :wrong_speed(Fraction { numerator: 1, denominator: 2 })
}

test "a long line isn't put down to a plain note that a repeat plays again" {
  expect blamed(`@2 {S R G}4 (M P D N S R G M P D) ||`)
    == ["17/2 of 8: (M P D N S R G M P D) this group may have 2 notes too many"]
  expect blamed(`@2 {S R G}4 M P D N S ||`) == ["17/2 of 8: no group"]
}

test "a wrong count wins a tie with a group that closed after it" {
  expect blamed(`{S R}3 <G M> ||`) == [`10 of 8: {S R}3 this repeat would fit with a count of 2`]
  expect blamed(`{S}3 (G M) P D N ||`) == [`7 of 8: {S}3 this repeat would fit with a count of 4`]
}

test "in a repeat, a bracket is called late without regard to its other pass" {
  expect blamed(`{<S | (R)>} ||`) == [
    "2 of 4: < this group may lack 1 note",
    "3 of 2: < this group may need closing sooner",
    "1 of 2: (R) this group may lack 1 note",
  ]
}

test "a repeat inside a group takes over its notes" {
  notes = "S R G M P D N S R G M P D N S R G ||"
  expect blamed("({notes})") == ["17/2 of 8: ( this group may have 1 note too many"]
  expect blamed("(\{{notes}})")
    == List.filled(2, `17/2 of 8: { this group may have 1 note too many`)
}

test "the guess for a long pickup aims at a whole cycle" {
  text = "~ (S R G) <M P D N> || S *"
  expect blamed(text)
    == ["19/2 of 8: (S R G) this group doesn't last a whole number of the notes around it"]
  expect read(text).mismatches[0].cycle == 0 and announced(text) == "[4, 2, 2] at 19/2"
  expect played(text).ends_with(" 60:8")
}
