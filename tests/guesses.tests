// Checks the guess at a group against phrases whose slip is known, and by mending the text and
// reading it again. None of this knows how the guess is made.

import random

import ../fraction { whole }
import ../sargam { Reading, Setup }
import ../signs { Group, Sign, standard_signs }
import ../tala { Count, Mismatch }
import ./helpers { plain_setup, read, read_pieces }
import ./made_up { made_up_phrase }

// A phrase with no marks, as one word for each note or other sign.
fn made_up_words(edit rng: random.Rng) -> List<Text> {
  text = made_up_phrase(edit rng, standard_signs(), has_marks: false, depth: 1)
  text.words().map(word => "{word}")
}

fn read_words(words: [Text], setup: Setup = plain_setup()) -> Reading {
  read_pieces([words.join(" ")], setup)
}

// The setup whose cycle is as long as these words, unless they aren't a whole number of beats.
fn setup_to_fit(words: [Text]) -> Setup? {
  var setup = plain_setup()
  setup.tala.sections = [try Count.of(try read_words(words).length.to_int())]
  setup
}

// What's wrong with these words as one cycle.
fn mismatch_in(words: [Text], setup: Setup) -> Mismatch? {
  read_words(words + ["||"], setup).mismatches.first()
}

fn is_opener(word: Str) -> Bool { word is "(" | "[" | "<" | `{` }
fn is_closer(word: Str) -> Bool { word is ")" | "]" | ">" or word.starts_with(`}`) }

// Whether no bracket is open after these words.
fn is_balanced(words: [Text]) -> Bool {
  words.count(word => is_opener(word)) == words.count(word => is_closer(word))
}

const brackets: List<(Text, Text)> = [("(", ")"), ("[", "]"), ("<", ">")]

// How many slips a guess supposes, if it names a change that would mend the stretch.
fn slips_supposed(mismatch: Mismatch) -> Int? {
  match (try mismatch.suspect).reason {
    :missing_notes(count) | :extra_notes(count) => count
    :wrong_speed(_) | :wrong_count(_) | :closes_late => 1
    :uneven => none
  }
}

test "an open group is said to close late only if that's so, and is then one slip" (seed: Int) {
  var rng = random.new(seed)
  for _ in 0..10 {
    (opener, closer) = brackets[rng.below(brackets.size)]
    start = made_up_words(edit rng) + [opener]
    rest = made_up_words(edit rng) + made_up_words(edit rng)
    closed_sooner = List
      .filled_by(rest.size, at => at)
      .filter(at => is_balanced(rest[..at]))
      .map(at => start + rest[..at] + [closer] + rest[at..])

    // He meant one of those, or else something different.
    meant = rng.choice(closed_sooner) else continue
    setup = setup_to_fit(if rng.below(2) == 0 { meant } else { rest }) else continue
    mismatch = mismatch_in(start + rest, setup) else continue
    if closed_sooner.any(words => mismatch_in(words, setup) is none) {
      expect slips_supposed(mismatch) == 1
    } else {
      expect mismatch.suspect?.reason != :closes_late
    }
  }
}

test "a plain note that's left out or added is never taken for more than one slip" (seed: Int) {
  var rng = random.new(seed)
  for _ in 0..50 {
    (before, after) = (made_up_words(edit rng), made_up_words(edit rng))
    (with_note, without) = (before + ["S"] + after, before + after)
    (meant, typed) = if rng.below(2) == 0 { (with_note, without) } else { (without, with_note) }
    setup = setup_to_fit(meant) else continue
    mismatch = mismatch_in(typed, setup) else continue
    expect mismatch.suspect is none or slips_supposed(mismatch) == 1
  }
}

// How many notes, rests and holds are played at the plain speed.
fn plain_notes_in(words: [Text]) -> Int {
  struck = words.map(word => word.replace(";", ", ,").replace(",", "S"))
  read_words(struck).notes.count(note => note.length == whole(1))
}

test "notes that are added to a group are taken for no more slips, and real ones" (seed: Int) {
  var rng = random.new(seed)
  for _ in 0..50 {
    (opener, closer) = brackets[rng.below(brackets.size)]
    before = List<Text>.filled(rng.below(2), "S") + [opener] + made_up_words(edit rng) + ["S"]
    added = List<Text>.filled(1 + rng.below(6), "S")
    typed = before + added + [closer]
    setup = setup_to_fit(before + [closer]) else continue
    mismatch = mismatch_in(typed, setup) else panic("it's longer than the cycle")
    if mismatch.suspect is none {
      expect mismatch.gap is :long(beats)
        and beats.to_int() is some(plain)
        and plain <= min(added.size, plain_notes_in(typed))
    } else {
      expect slips_supposed(mismatch) is some(slips) and slips <= added.size
    }
  }
}

// If a change is suggested for the only mismatch, makes it, and expects none to be left.
fn expect_advice_mends(text: Str, take setup: Setup) {
  [mismatch] = read(text, setup).mismatches else return
  suspect = mismatch.suspect else return
  (from, to) = (suspect.group.from, suspect.group.to)
  closer = from + text[from..to].trim_end_chars(ascii_set("0123456789")).size - 1
  mended = match suspect.reason {
    :missing_notes(count) => text[..closer] + ",".repeat(count) + text[closer..]
    :wrong_count(count) => "{text[..=closer]}{count}{text[to..]}"
    :wrong_speed(speed) => {
      setup.signs.push(Sign { spelling: "@", meaning: :group_start(Group { speed, end: ")" }) })
      "{text[..from]}@{text[from + 1..closer]}){text[to..]}"
    }
    // These don't say just what to type.
    :extra_notes(_) | :closes_late | :uneven => return
  }

  expect read(mended, setup).mismatches.is_empty()
}

test "the change that's suggested for a group makes the cycle right" (seed: Int) {
  var rng = random.new(seed)
  text = made_up_phrase(edit rng, standard_signs(), has_marks: false) + "||"
  expect_advice_mends(text, plain_setup())
}

test "it does so too where the line's first mark is inside brackets" (seed: Int) {
  var rng = random.new(seed)
  pairs = brackets + [(`{`, `}1`)]
  for _ in 0..20 {
    var words: List<Text> = ["||"] + made_up_words(edit rng)
    for _ in 0..=rng.below(2) {
      (opener, closer) = pairs[rng.below(pairs.size)]
      words = [opener] + words + [closer] + List<Text>.filled(rng.below(2), "S")
    }

    expect_advice_mends(words.join(" ") + " ||", plain_setup())
  }
}
