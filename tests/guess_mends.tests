// Checks the guess at a group against made-up phrases whose mistake is known, and by mending the
// text and reading it again. None of this knows how the guess is made.

import random

import ../fraction { Fraction, whole }
import ../sargam { Reading, Setup }
import ../signs { standard_signs }
import ../suspects { Reason }
import ../tala { Count, Mismatch, Tala }
import ./helpers { group_sign, plain_setup, read, read_pieces }
import ./made_up { made_up_phrase }

// A phrase with no marks, as a list of its signs. A note and its octave marks are one.
fn made_up_signs(edit rng: random.Rng) -> List<Text> {
  text = made_up_phrase(edit rng, standard_signs(), has_marks: false, depth: 1)
  text.words().map(sign => "{sign}")
}

fn read_signs(signs: [Text], setup: Setup = plain_setup()) -> Reading {
  read_pieces([signs.join(" ")], setup)
}

// The setup whose cycle is as long as these signs, unless they aren't a whole number of beats.
fn setup_to_fit(signs: [Text]) -> Setup? {
  var setup = plain_setup()
  setup.tala.sections = [try Count.of(try read_signs(signs).length.to_int())]
  setup
}

// What's wrong with these signs as one cycle.
fn mismatch_in(signs: [Text], setup: Setup) -> Mismatch? {
  read_signs(signs + ["||"], setup).mismatches.first()
}

fn is_opener(sign: Str) -> Bool { sign is "(" | "[" | "<" | `{` }
fn is_closer(sign: Str) -> Bool { sign is ")" | "]" | ">" or sign.starts_with(`}`) }

// Whether no bracket is open after these signs.
fn is_balanced(signs: [Text]) -> Bool {
  signs.count(sign => is_opener(sign)) == signs.count(sign => is_closer(sign))
}

const brackets: List<(Text, Text)> = [("(", ")"), ("[", "]"), ("<", ">")]

// How many mistakes a guess supposes, if it names a change that would mend the stretch.
fn mistakes_supposed(mismatch: Mismatch) -> Int? {
  match (try mismatch.suspect).reason {
    :missing_notes(count) | :extra_notes(count) => count
    :wrong_speed(_) | :wrong_count(_) | :closes_late => 1
    :uneven => none
  }
}

test "an open group is said to close late only if that's so, and is then one mistake" (seed: Int) {
  var rng = random.new(seed)
  for _ in 0..10 {
    (opener, closer) = brackets[rng.below(brackets.size)]
    start = made_up_signs(edit rng) + [opener]
    rest = made_up_signs(edit rng) + made_up_signs(edit rng)
    closed_sooner = List
      .filled_by(rest.size, at => at)
      .filter(at => is_balanced(rest[..at]))
      .map(at => start + rest[..at] + [closer] + rest[at..])

    // He meant one of those, or else something different.
    meant = rng.choice(closed_sooner) else continue
    setup = setup_to_fit(if rng.below(2) == 0 { meant } else { rest }) else continue
    mismatch = mismatch_in(start + rest, setup) else continue
    if closed_sooner.any(signs => mismatch_in(signs, setup) is none) {
      expect mistakes_supposed(mismatch) == 1
    } else {
      expect mismatch.suspect?.reason != :closes_late
    }
  }
}

test "a plain note that's left out or added is never taken for more than one mistake" (seed: Int) {
  var rng = random.new(seed)
  for _ in 0..50 {
    (before, after) = (made_up_signs(edit rng), made_up_signs(edit rng))
    (with_note, without) = (before + ["S"] + after, before + after)
    (meant, typed) = if rng.below(2) == 0 { (with_note, without) } else { (without, with_note) }
    setup = setup_to_fit(meant) else continue
    mismatch = mismatch_in(typed, setup) else continue
    expect mismatch.suspect is none or mistakes_supposed(mismatch) == 1
  }
}

// How many notes, rests and holds are played at the plain speed.
fn plain_notes_in(signs: [Text]) -> Int {
  struck = signs.map(sign => sign.replace(";", ", ,").replace(",", "S"))
  read_signs(struck).notes.count(note => note.length == whole(1))
}

test "notes that are added to a group are taken for no more mistakes, and real ones" (seed: Int) {
  var rng = random.new(seed)
  for _ in 0..50 {
    (opener, closer) = brackets[rng.below(brackets.size)]
    before = List<Text>.filled(rng.below(2), "S") + [opener] + made_up_signs(edit rng) + ["S"]
    added = List<Text>.filled(1 + rng.below(6), "S")
    typed = before + added + [closer]
    setup = setup_to_fit(before + [closer]) else continue
    mismatch = mismatch_in(typed, setup) else panic("it's longer than the cycle")
    if mismatch.suspect is none {
      expect mismatch.gap is :long(beats)
        and beats.to_int() is some(plain)
        and plain <= min(added.size, plain_notes_in(typed))
    } else {
      expect mistakes_supposed(mismatch) is some(mistakes) and mistakes <= added.size
    }
  }
}

// If a change is suggested for the only mismatch, makes it, and expects none to be left.
fn expect_advice_mends(text: Str, take setup: Setup) {
  [mismatch] = read(text, setup).mismatches else return
  suspect = mismatch.suspect else return
  (from, to) = (suspect.group.from, suspect.group.to)
  closer = from + text[from..to].trim_end_chars(ascii_set("0123456789")).size - 1
  mended = match suspect.reason {
    :missing_notes(count) => text[..closer] + ",".repeat(count) + text[closer..]
    :wrong_count(count) => "{text[..=closer]}{count}{text[to..]}"
    :wrong_speed(speed) => {
      setup.signs.push(group_sign("%", speed))
      "{text[..from]}%{text[from + 1..closer]}){text[to..]}"
    }
    // These don't say just what to type.
    :extra_notes(_) | :closes_late | :uneven => return
  }

  expect read(mended, setup).mismatches.is_empty()
}

test "the change that's suggested for a group makes the cycle right" (seed: Int) {
  var rng = random.new(seed)
  text = made_up_phrase(edit rng, standard_signs(), has_marks: false) + "||"
  expect_advice_mends(text, plain_setup())
}

test "it does so too where the line's first mark is inside brackets" (seed: Int) {
  var rng = random.new(seed)
  pairs = brackets + [(`{`, `}1`)]
  for _ in 0..20 {
    var signs: List<Text> = ["||"] + made_up_signs(edit rng)
    for _ in 0..=rng.below(2) {
      (opener, closer) = pairs[rng.below(pairs.size)]
      signs = [opener] + signs + [closer] + List<Text>.filled(rng.below(2), "S")
    }

    expect_advice_mends(signs.join(" ") + " ||", plain_setup())
  }
}

// A phrase with marks, at a nadai of its own.
fn made_up_marked_signs(edit rng: random.Rng) -> List<Text> {
  text = made_up_phrase(edit rng, standard_signs(), has_marks: true, depth: 1)
  "@{1 + rng.below(3)} {text}".words().map(sign => "{sign}")
}

// The position of the sign that begins at this byte.
fn sign_at(signs: [Text], from: Int) -> Int { signs.join(" ")[..from].count(" ") }

// When each stretch begins, and when the last one ends. A tala sign gives a notice of its time.
fn stretch_times(signs: [Text]) -> List<Fraction> {
  reading = read_signs(signs.map(sign => if sign is "|" | "||" { "=adi" } else { sign }))
  [whole(0)] + reading.notices.map(notice => notice.time) + [reading.length]
}

// The position of each note, rest or hold that's played in the stretch. A `;` is there twice.
fn played_in(signs: [Text], mismatch: Mismatch) -> List<Int> {
  struck = signs.map(sign => sign.replace(";", "SS").replace(",", "S"))
  end = mismatch.start.plus(mismatch.written)
  read_signs(struck).notes
    .filter(note => not note.start.is_less_than(mismatch.start) and note.start.is_less_than(end))
    .map(note => note.span.from)
    .sorted()
    .chunks_by(from => from)
    .map(passes => sign_at(struck, passes[0]))
}

// The position of the bracket that closes the one at `opener`.
fn closer_of(signs: [Text], opener: Int) -> Int {
  var closer = opener
  while not is_balanced(signs[opener..=closer]) { closer += 1 }
  closer
}

fn replaced(take signs: List<Text>, at: Int, sign: Str) -> List<Text> {
  signs[at] = sign
  signs
}

fn without_notes(take signs: List<Text>, positions: [Int]) -> List<Text> {
  for at in positions {
    signs[at] = if signs[at] == ";" { "," } else { "" }
  }

  signs
}

// How long the mismatch's stretch lasts once `typed` is changed to `mended`.
fn length_after(typed: [Text], mended: [Text], mismatch: Mismatch) -> Fraction {
  at = stretch_times(typed).find_last_where(time => time == mismatch.start)
    else panic("it begins at a mark")
  times = stretch_times(mended)
  times[at + 1].minus(times[at])
}

fn mends(typed: [Text], mended: [Text], mismatch: Mismatch) -> Bool {
  length_after(typed, mended, mismatch) == whole(mismatch.expected)
}

test "a count of notes can be followed among the group's own notes in that stretch" (seed: Int) {
  var rng = random.new(seed)
  for _ in 0..5 {
    signs = made_up_marked_signs(edit rng)
    for mismatch in read_signs(signs).mismatches.first_items(8) {
      suspect = mismatch.suspect else continue
      opener = sign_at(signs, suspect.group.from)
      closer = closer_of(signs, opener)
      var own = played_in(signs, mismatch)
        .filter(at => opener < at < closer and is_balanced(signs[opener + 1..at]))
      rng.shuffle(edit own)
      if suspect.reason is :extra_notes(count) {
        expect own.size >= count and mends(signs, without_notes(signs, own[..count]), mismatch)
      }

      if suspect.reason is :missing_notes(count) {
        expect own.first() is some(at)
          and mends(signs, replaced(signs, at, signs[at] + ",".repeat(count)), mismatch)
      }
    }
  }
}

test "the end of a phrase gets a guess unless it's nearer to a cycle's end that it has run past" {
  var setup = plain_setup()
  sections: List<Count> = each([4, 2, 2], [1, 2], [3, 2, 2], [5])
  setup.tala = Tala { sections, notes_per_beat: each(1, 3) }

  // Counted in halves of a plain note, from the start of the phrase.
  beat = 2 * Int(setup.tala.notes_per_beat)
  cycle = beat * sections.sum(beats => Int(beats))
  marks = each(0..=sections.size)
  last_mark = beat * sections[..marks].sum(beats => Int(beats))
  before = sections[..marks].map(beats => "S".repeat(beats * beat / 2) + "|")
  for end in last_mark + 1..3 * cycle {
    [mismatch] =
      read_signs(before + ["(", "S".repeat(end - last_mark), ")"], setup).mismatches else continue
    (past, lacking) = (end % cycle, cycle - end % cycle)
    if end - past > last_mark and past < lacking {
      expect mismatch.suspect is none
    } else if lacking % 2 == 1 {
      expect mistakes_supposed(mismatch) is some(mistakes) and mistakes <= lacking
    }
  }
}

// The positions of the notes, rests and holds at the plain speed that each add just one plain note
// to the stretch, which is found by taking them out in turn.
fn plain_notes_to_spare(signs: [Text], mismatch: Mismatch) -> List<Int> {
  shorter = mismatch.written.minus(whole(1))
  played_in(signs, mismatch).filter(at => {
    is_plain = read_signs(signs[..at] + ["S"]).notes.last()?.length == whole(1)
    is_plain and length_after(signs, without_notes(signs, [at]), mismatch) == shorter
  })
}

test "notes that are added to a group are blamed unless plain ones could be taken out" (seed: Int) {
  var rng = random.new(seed)
  for _ in 0..20 {
    var before: List<Text> = [`{`] + made_up_signs(edit rng) + List<Text>.filled(rng.below(3), "S")
    before += List<Text>.filled(rng.below(2), "|") + made_up_signs(edit rng)
    before += ["\}{1 + rng.below(4)}"] + List<Text>.filled(rng.below(3), "S")
    added = 2 + 2 * rng.below(3)
    typed = before + ["(", "S"] + List<Text>.filled(added, "S") + [")", "||"]

    // Every section is as long as the last stretch was meant to be.
    [.., start, end, _] = stretch_times(typed) else never
    beats = end.minus(start).minus(whole(added / 2)).to_int() else continue
    var setup = plain_setup()
    setup.tala.sections = [Count(beats)]
    mismatch = read_signs(typed, setup).mismatches.last() else panic("the last stretch is long")
    if plain_notes_to_spare(typed, mismatch).size < added / 2 {
      expect mistakes_supposed(mismatch) is some(mistakes) and mistakes <= added
    } else {
      expect (mistakes_supposed(mismatch) else 0) <= added / 2
    }
  }
}

// Where a guess of one mistake stands among its equals, least first: whether its group wouldn't
// then be even, whether it's even now, and where it closes. A repeat is measured by one pass.
fn rank_of(signs: [Text], opener: Int, reason: Reason) -> (Bool, Bool, Int) {
  closer = closer_of(signs, opener)
  inside = read_signs(signs[opener + 1..closer]).length
  note = read_signs([signs[opener], "S"]).length
  mended = match reason {
    :missing_notes(count) => inside.plus(whole(count)).times(note)
    :extra_notes(count) => inside.minus(whole(count)).times(note)
    :wrong_speed(speed) => inside.over(speed)
    :wrong_count(_) => inside
    :closes_late | :uneven => panic("it isn't one mistake in a group that has closed")
  }

  (mended.to_int() is none, inside.times(note).to_int() is not none, closer)
}

// Each other count or pair of brackets that the group could have, with the signs that would make.
fn rebracketed(signs: [Text], opener: Int) -> List<(Reason, List<Text>)> {
  closer = closer_of(signs, opener)
  if signs[opener] == `{` {
    return List.filled_by(
      5,
      at => (Reason.wrong_count(at + 1), replaced(signs, closer, "\}{at + 1}")),
    )
  }

  (brackets + [("", "")]).map(((start, end)) => {
    speed = whole(1).over(read_signs([start, "S"]).length)
    (Reason.wrong_speed(speed), replaced(replaced(signs, opener, start), closer, end))
  })
}

test "no count or bracket that would mend the cycle outranks the guess" (seed: Int) {
  var rng = random.new(seed)
  pairs = brackets + [(`{`, `}2`), (`{`, `}3`)]
  for _ in 0..10 {
    var signs = List<Text>()
    for _ in 0..2 + rng.below(2) {
      (opener, closer) = pairs[rng.below(pairs.size)]
      inner = if rng.below(3) == 0 { made_up_signs(edit rng) } else { List<Text>() }
      signs += [opener] + inner + List<Text>.filled(1 + rng.below(4), "S") + [closer]
    }

    openers = List.filled_by(signs.size, at => at).filter(at => is_opener(signs[at]))
    changes = rebracketed(signs, openers[rng.below(openers.size)])
    setup = setup_to_fit(changes[rng.below(changes.size)].1) else continue
    mismatch = mismatch_in(signs, setup) else continue
    expect mistakes_supposed(mismatch) == 1
    guess = mismatch.suspect else panic("it has a mistake")
    rank = rank_of(signs, sign_at(signs, guess.group.from), guess.reason)
    for opener in openers {
      for (reason, mended) in rebracketed(signs, opener) {
        if mismatch_in(mended, setup) is none { expect rank <= rank_of(signs, opener, reason) }
      }
    }
  }
}
