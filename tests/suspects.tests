import random

import ../fraction { Fraction, whole }
import ../sargam { Setup }
import ../signs { Group, Sign, standard_signs }
import ../suspects { Reason }
import ../tala { Count }
import ./helpers { announced, mismatched, plain_setup, played, read, written_at }
import ./made_up { made_up_phrase }

// The group that's blamed for each mismatch, and why. A section mark is due after four beats.
fn blamed(text: Str, setup: Setup = plain_setup()) -> Text {
  read(text + " | S ; , ||", setup).mismatches
    .map(mismatch => match mismatch.suspect {
      none => "no group"
      some(suspect) => "{written_at(text, suspect.group)} {suspect.reason}"
    })
    .join("; ")
}

// A group that's a note out is blamed before an even one that could also take the note.
test blamed {
  "(S R) (G M P) D"     => "(G M P) this group may lack 1 note"
  "(S R) (G M P) D N"   => "(G M P) this group may have 1 note too many"
  "[S R] (G M) P"       => "[S R] this group may lack 1 note"
  "[S R G M] P ,"       => "[S R G M] this group may have 1 note too many"
  "((S R G) M P) D ,"   => "(S R G) this group may lack 1 note"
  "((SR) (GM) (PD)) S," => "((SR) (GM) (PD)) this group would fit at speed 3/2"
  "((SR) (GM) P) S,"    => "((SR) (GM) P) this group may lack 1 note"
  "(S R G) (M) (P) D"   => "(S R G) this group may lack 1 note"
}

test "a slip in the brackets is simpler than several notes" {
  expect blamed("(S R G) M P D") == "(S R G) this group may have 1 note too many"
  expect blamed("(S R G) M") == "(S R G) this group would fit at speed 1"
  expect blamed("(S R G M P D)") == "(S R G M P D) this group would fit at speed 3/2"
  expect blamed("S R G (MPDN)") == "(MPDN) this group would fit at speed 4"
  expect blamed(`{S R}3`) == `{S R}3 this repeat would fit with a count of 2`
}

test "one slip in a repeat counts once, however often it's played" {
  expect blamed(`{(S R G)}2`) == "(S R G) this group may lack 1 note"
  expect blamed(`{S R G}2`) == `{S R G}2 this group may have 1 note too many`
}

test "no count is suggested for a repeat whose mark would be played again" {
  // With a count of 2, there would be two short cycles.
  expect blamed(`{|| S R}1`) == "no group"
  expect blamed(`|| {S R}1`) == `{S R}1 this repeat would fit with a count of 2`
}

test "a group that's left open is blamed for each stretch that it spoils" {
  expect blamed("S (R G M P")
    == "( this group may need closing sooner; ( this group may need closing sooner"
}

test "a group that's left open is blamed, and not a group that it swallows" {
  // He meant (S R G) (M P D) N.
  expect blamed("(S R G (M P D) N")
    == "( this group may need closing sooner; ( this group may need closing sooner"
}

test "a group that was in an earlier stretch isn't blamed" {
  expect blamed("(S R G) (M) P D | N S ; || S R G") == "no group"
}

test "no group is blamed where a plain note is likelier" {
  expect blamed("S R G") == "no group"
  expect blamed("S (R G M P)") == "no group"
  expect blamed(`{S R}1 G`) == "no group"
}

test "an uneven group isn't blamed for what one plain note explains" {
  // He meant (S R G) (M P D) N.
  expect blamed("(S R G) (M P D)") == "no group"
  expect blamed("(S R G) (M P D) N N") == "no group"
}

test "three notes in a group aren't likelier than one plain note" {
  var setup = plain_setup()
  setup.tala.sections = [5, 2, 2]
  expect blamed("[(S R G M P) (D N S R G M P)]", setup) == "no group"
}

test "a line that's too long isn't put down to plain notes that it doesn't have" {
  expect blamed("(S R G M P D N S R G)")
    == "(S R G M P D N S R G) this group may have 2 notes too many"
  expect blamed("S ; ; ; , || (S R G M P D N S R G)")
    == "(S R G M P D N S R G) this group may have 2 notes too many"
}

test "a hold, or a note in a repeat, is a plain note that could be extra" {
  expect blamed("(S R G M P D N S) ; ,") == "no group"
  expect blamed(`{S R G M P`) == "no group"
}

test "of two uneven groups, the one that a note would make even is blamed" {
  expect blamed("(S [R]) (S [R G]) (S R G)") == "(S R G) this group may lack 1 note"
}

test "a speed is suggested however the editor writes it" {
  speed = Fraction { numerator: 10, denominator: 8 }
  setup = plain_setup([Sign { spelling: "5(", meaning: :group_start(Group { speed, end: ")" }) }])
  expect blamed("(S R G M P)", setup) == "(S R G M P) this group would fit at speed 5/4"
}

// The guess for each mark from this byte on, with where its group is from there.
fn guesses(text: Str, setup: Setup, from: Int = 0) -> List<(Int, Int, Reason)?> {
  read(text, setup).mismatches
    .filter(mismatch => mismatch.mark.from >= from)
    .map(
      mismatch => mismatch.suspect.map(
        one => (one.group.from - from, one.group.to - from, one.reason)
      )
    )
}

test "earlier cycles make no difference to a guess" (seed: Int) {
  var rng = random.new(seed)
  earlier = made_up_phrase(edit rng, standard_signs(), has_marks: true) + "||\n"
  text = made_up_phrase(edit rng, standard_signs(), has_marks: true)
  expect guesses(earlier + text, plain_setup(), earlier.size) == guesses(text, plain_setup())
}

test "a guess depends on the notes in a section, and not on how many make a beat" (seed: Int) {
  var rng = random.new(seed), halved = plain_setup()
  halved.tala.sections = [2, 1, 1]
  halved.tala.notes_per_beat = 2
  text = made_up_phrase(edit rng, standard_signs(), has_marks: true)
  expect guesses(text, halved) == guesses(text, plain_setup())
}

test "the guess goes by the stretch's nadai, and blames no group if it has two" {
  ending = " | S R G M | P D N S' ||"
  [one] = read("@2 S R (G M P) D N S' ," + ending).mismatches else panic("there's one mismatch")
  [two] = read("S R @2 (G M P) D N" + ending).mismatches else panic("there's one mismatch")
  expect one.gap == :short(Fraction { numerator: 1, denominator: 4 }) and two.gap == one.gap
  expect (one.mark.from, two.mark.from) == (24, 19)
  expect one.suspect is some(suspect)
    and (suspect.group.from, suspect.group.to, suspect.reason) == (7, 14, :missing_notes(1))
  expect two.suspect is none
}

test "only notes, rests and holds give a stretch its nadai" {
  expect blamed("(@2 S R G @3) @2 ; ; ; @1") == "(@2 S R G @3) this group may lack 1 note"
  expect blamed("(S R) (G M P) @2 " + each(";", "_ _") + " @1") == "no group"
  expect blamed("@2 S ; ; ; , @1 ; ; || (S R) (G M P) D") == "(G M P) this group may lack 1 note"
}

// Another nadai is in force at every bracket and mark.
test "a guess is the same whether the nadai comes from signs or from the setup" (seed: Int) {
  var rng = random.new(seed), setup = plain_setup()
  setup.tala.notes_per_beat = Count(1 + rng.below(4))
  var signed = "", blank = ""
  for word in made_up_phrase(edit rng, standard_signs(), has_marks: true).words() {
    nadai = if word[0] is 'A'..='Z' | ',' | ';' | '_' { setup.tala.notes_per_beat } else { 7 }
    signed += "@{nadai} {word} "
    blank += "-- {word} "
  }

  expect read(signed) == read(blank, setup)
}

test "with two slips, the first uneven group is blamed" {
  expect blamed("(S R) [G M] (P D N)")
    == "[G M] this group doesn't last a whole number of the notes around it"
}

test "a note that's lost from one of four groups, or typed twice, is traced to it" {
  for place in 0..4 {
    for (right, wrong) in [
      ("(SRGM)", "(SRG)"),
      ("(SRGM)", "(SRGGM)"),
      ("[SRG]", "[SR]"),
      ("[SRG]", "[SRGG]"),
    ] {
      var groups: List<Text> = List.filled(4, right)
      groups[place] = wrong
      text = groups.join("")
      [mismatch] = read(text + "||").mismatches else panic("there's one mismatch")
      expect mismatch.suspect?.group.from == place * right.size
    }
  }
}

test "a group that's too fine to reckon with doesn't stop the notes" {
  blur = Sign { spelling: "@", meaning: :group_start(Group { speed: whole(1 << 62), end: ")" }) }
  var setup = plain_setup([blur])
  setup.tala.sections = [1]
  reading = read("@S R G M P)", setup)
  expect reading.notes.size == 5 and reading.mismatches[0].suspect?.reason == :uneven
}

// Each mismatch's beats, with the group that's blamed for it and why.
fn reported(text: Str, setup: Setup = plain_setup()) -> List<Text> {
  reading = read(text, setup)
  expect reading.problems.is_empty()
  reading.mismatches.map(mismatch => {
    guess = mismatch.suspect.map(one => "{written_at(text, one.group)} {one.reason}")
    "{mismatch.written} of {mismatch.expected}: {guess else "no group"}"
  })
}

test "a repeat isn't blamed for the notes of a group inside it" {
  guess = "(S R G M P D N S R G) this group may have 2 notes too many"
  expect reported(`{(S R G M P D N S R G)} ||`) == ["10 of 8: {guess}"]
  expect reported(`{(S R G M P D N S R G) | P D | N S ||}3`) == List.filled(3, "5 of 4: {guess}")
}

test "in double brackets, the outer pair is only blamed for notes of its own" {
  expect reported("S R ((S R G M P D N S R G)) | P D | N S ||")
    == ["9/2 of 4: (S R G M P D N S R G) this group may have 2 notes too many"]
  expect reported("((S R G M P D N S R G M P D N)) | P D | N S ||")
    == ["7/2 of 4: (S R G M P D N S R G M P D N) this group may lack 2 notes"]
  expect reported("S R (G M P (D N S R)) | P D | N S ||")
    == ["9/2 of 4: (G M P (D N S R)) this group may have 1 note too many"]
}

test "a last line that's a little long isn't told to add notes" {
  expect reported("S R G M | P D | N (S R G)") == ["5/2 of 10: no group"]
  expect mismatched("S R G M | P D | N (S R G)")
    == [": cycle 2 is short by 15/2, with 5/2 of 10 beats up to here"]
  expect reported("S R G M P D N S S R G M P D N (S)")
    == ["31/2 of 16: (S) this group may lack 1 note"]
}

test "the wrong kind of bracket is found though it has marks in it" {
  group = "[S R G M P D N S | S N D P | M G R S]"
  expect reported("{group} ||") == [
    "16/3 of 4: [ this group would fit at speed 2",
    "8/3 of 2: [ this group would fit at speed 2",
    "8/3 of 2: {group} this group would fit at speed 2",
  ]
}

test "a speed that mends one stretch gives way to one slip, and one that mends two comes first" {
  expect reported("S R G M | [P D N S | R G M P] ||") == [
    "8/3 of 2: [ this group may have 1 note too many",
    "8/3 of 2: [P D N S | R G M P] this group would fit at speed 2",
  ]
  expect reported("((S R G M) | (P D) | (N S)) ||") == [
    "1 of 4: (S R G M) this group would fit at speed 1/2",
    "1/2 of 2: ( this group would fit at speed 1/2",
    "1/2 of 2: ((S R G M) | (P D) | (N S)) this group would fit at speed 1/2",
  ]
}

test "no speed is suggested that would spoil an earlier stretch" {
  group = "[S R G M P D | S N D P | M G R]"
  expect reported("{group} ||") == ["8/3 of 2: [ this group may have 1 note too many"]
}

test "a speed only has to keep a pickup within a cycle, and leave a * some time" {
  guess = "2 of 4: ( this group would fit at speed 1"
  expect reported("~ (S R G M P D N S || S R G M | P D N S R G M P) ||") == [guess]
  expect reported("(S R G M P D N * || S R G M | P D N S R G M P) ||") == [guess]

  late = "2 of 4: ( this group may need closing sooner"
  expect reported("~ (S R G M P D N S R || S R G M | P D N S R G M P) ||") == [late]
  expect reported("(S R G M P D N S * || S R G M | P D N S R G M P) ||") == [late]
}

test "a speed has to suit earlier passes in the same cycle, but not those in other cycles" {
  var setup = plain_setup()
  setup.tala.sections = [2, 2, 2, 2]
  expect reported(`{[S R G M | P D N] |}`, setup) == [
    "8/3 of 2: [ this group may have 1 note too many",
    "8/3 of 2: [ this group may have 1 note too many",
  ]

  cycle = "[S R G M P D N S | S N D P | M G R " + each("] ||", "||]")
  once = ["16/3 of 4", "8/3 of 2"].map(beats => "{beats}: [ this group would fit at speed 2")
  expect reported("\{{cycle}\}") == once + once
}

test "a group at speed 1 is given a speed across marks, but a repeat isn't" {
  plain = Sign { spelling: "%", meaning: :group_start(Group { speed: whole(1), end: ")" }) }
  expect reported("%S R G M P D N S | S N D P |) M G ||", plain_setup([plain]))
    == ["8 of 4: % this group would fit at speed 2", "4 of 2: % this group would fit at speed 2"]
  expect reported(`{S R G M P D N S | S N D P |}1 M G ||`)
    == ["8 of 4: no group", "4 of 2: no group"]
}

test "the end of the phrase isn't a mark in a group that's left open" {
  expect read("[S R G M").mismatches[0].suspect?.reason == :missing_notes(8)
  expect read("[S R G M ||").mismatches[0].suspect?.reason
    == :wrong_speed(Fraction { numerator: 1, denominator: 2 })
}

test "a long line isn't put down to a plain note that a repeat plays again" {
  expect reported(`@2 {S R G}4 (M P D N S R G M P D) ||`)
    == ["17/2 of 8: (M P D N S R G M P D) this group may have 2 notes too many"]
  expect reported(`@2 {S R G}4 M P D N S ||`) == ["17/2 of 8: no group"]
}

test "a wrong count wins a tie with a group that closed after it" {
  expect reported(`{S R}3 <G M> ||`) == [`10 of 8: {S R}3 this repeat would fit with a count of 2`]
  expect reported(`{S}3 (G M) P D N ||`) == [`7 of 8: {S}3 this repeat would fit with a count of 4`]
}

test "in a repeat, a bracket is called late without regard to its other pass" {
  expect reported(`{<S | (R)>} ||`) == [
    "2 of 4: < this group may lack 1 note",
    "3 of 2: < this group may need closing sooner",
    "1 of 2: (R) this group may lack 1 note",
  ]
}

test "a repeat inside a group takes over its notes" {
  notes = "S R G M P D N S R G M P D N S R G ||"
  expect reported("({notes})") == ["17/2 of 8: ( this group may have 1 note too many"]
  expect reported("(\{{notes}})")
    == List.filled(2, `17/2 of 8: { this group may have 1 note too many`)
}

test "the guess for a long pickup aims at a whole cycle" {
  text = "~ (S R G) <M P D N> || S *"
  expect reported(text)
    == ["19/2 of 8: (S R G) this group doesn't last a whole number of the notes around it"]
  expect read(text).mismatches[0].cycle == 0 and announced(text) == "[4, 2, 2] at 19/2"
  expect played(text).ends_with(" 60:8")
}
