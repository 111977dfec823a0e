// Makes up an arranger's conventions, and things that he might type.

import random

import ../fraction { Fraction }
import ../pitches { Pitch, Tone }
import ../sargam { Setup }
import ../signs { Group, Meaning, Sign, Swara }
import ../tala { Count, Sections, Tala }

// Many of these begin with another, or run together into one.
const spellings = `a ab abc b ba c R R2 2 ச சா ா Ṡ 𝄞 ( (( 5( ) )) [ ] { } }x | || ||| , ; ' . - _ / // @ @2 = =a ~ *`

const swara_names: List<Text> = ["S", "R2", "ப"]

// Some aren't in their lowest terms.
const speeds = [(2, 1), (3, 2), (1, 2), (5, 4), (7, 4), (10, 8), (3, 1), (2, 3), (4, 4), (11, 8)]

pub fn made_up_setup(edit rng: random.Rng) -> Setup {
  sections = made_up_sections(edit rng)
  tala = Tala { sections, notes_per_beat: Count(1 + rng.below(3) * rng.below(4)) }
  Setup { pitches: made_up_table(edit rng), tala, signs: made_up_signs(edit rng) }
}

fn made_up_sections(edit rng: random.Rng) -> Sections {
  List.filled_by(1 + rng.below(4), _ => Count(1 + rng.below(4)))
}

// It's in no order and has holes, and no pitch can be worked out from another.
fn made_up_table(edit rng: random.Rng) -> List<Pitch> {
  var pitches = List<Pitch>()
  for swara in swara_names {
    for octave in -3..=3 {
      pitch = Pitch { tone: Tone { swara, octave }, value: rng.below(1_000_000) - 1000 }
      if rng.below(5) > 0 { pitches.push(pitch) }
    }
  }

  rng.shuffle(edit pitches)
  pitches
}

fn made_up_signs(edit rng: random.Rng) -> List<Sign> {
  var unused: List<Text> = spellings.words().map(spelling => "{spelling}")
  rng.shuffle(edit unused)

  // The first two spellings are the ends of groups.
  var meanings: List<Meaning> = [:group_end, :group_end, :repeat_start, :repeat_end, :ignored]
  meanings += [
    :section_mark,
    :cycle_mark,
    :rest(1 + rng.below(3)),
    :hold(1),
    :hold(2 + rng.below(4)),
    :cycle_hold,
    :words,
    :pickup,
    :tala(made_up_sections(edit rng)),
    :tala(made_up_sections(edit rng)),
    :nadai(Count(1 + rng.below(4))),
    :nadai(Count(1 + rng.below(7))),
  ]
  for index in 0..3 {
    (numerator, denominator) = speeds[rng.below(speeds.size)]
    speed = Fraction { numerator, denominator }
    octaves = i8(rng.below(5) - 2)
    swara = Swara {
      name: swara_names[index],
      octave: i8(rng.below(3) - 1),
      units: 1 + rng.below(2),
    }

    meanings += [:swara(swara), :group_start(Group { speed, end: unused[index % 2] })]
    meanings.push(
      if index == rng.below(3) { :octave_before(octaves) } else { :octave_after(octaves) }
    )
  }

  meanings.push(:octave_before(-1))
  var signs =
    List.filled_by(meanings.size, at => Sign { spelling: unused[at], meaning: meanings[at] })
  rng.shuffle(edit signs)
  signs
}

const deepest = 4

// A phrase whose brackets all match, and whose octave marks all touch a note. With made-up signs,
// a note and its marks may still run together into some other sign. Only a sheet has words, holds
// to the end of the cycle, and nadai, tala and pickup signs.
pub fn made_up_phrase(
  edit rng: random.Rng,
  signs: [Sign],
  has_marks: Bool,
  depth: Int = 0,
  is_sheet: Bool = false,
) -> Text {
  var text = ""
  if is_sheet and depth == 0 and rng.below(2) == 0 {
    for _ in 0..rng.below(3) { text += made_up_sheet_sign(edit rng, signs) }
    text += pick(edit rng, signs, meaning => meaning is :pickup) + " "
  }

  for _ in 0..rng.below(if depth == 0 { 16 } else { 5 }) {
    if is_sheet and rng.below(3) == 0 { text += made_up_sheet_sign(edit rng, signs) }
    if is_sheet and rng.below(10) == 0 {
      text += pick(edit rng, signs, meaning => meaning is :cycle_hold) + " "
    }

    text += match rng.below(12) {
      0 => pick(edit rng, signs, meaning => meaning is :rest(_))
      1 | 2 => pick(edit rng, signs, meaning => meaning is :hold(_))
      3 | 4 if has_marks => pick(edit rng, signs, meaning => meaning is :section_mark | :cycle_mark)
      5 | 6 if depth < deepest => {
        start = pick(edit rng, signs, meaning => meaning is :group_start(_))
        some(:group_start(group)) = signs.first_where(sign => sign.spelling == start)?.meaning
          else panic("it was picked for its meaning")
        "{start} {made_up_phrase(edit rng, signs, has_marks, depth + 1, is_sheet)}{group.end}"
      }
      7 if depth < deepest => {
        start = pick(edit rng, signs, meaning => meaning is :repeat_start)
        end = pick(edit rng, signs, meaning => meaning is :repeat_end)
          + ["", "1", "3"][rng.below(3)]
        "{start} {made_up_phrase(edit rng, signs, has_marks, depth + 1, is_sheet)}{end}"
      }
      else => made_up_note(edit rng, signs)
    }

    text += if rng.below(6) == 0 { "\n" } else { " " }
  }

  text
}

fn made_up_note(edit rng: random.Rng, signs: [Sign]) -> Text {
  var note = pick(edit rng, signs, meaning => meaning is :swara(_))
  while rng.below(3) == 0 {
    note = if rng.below(2) == 0 {
      pick(edit rng, signs, meaning => meaning is :octave_before(_)) + note
    } else {
      note + pick(edit rng, signs, meaning => meaning is :octave_after(_))
    }
  }

  note
}

const lyrics: List<Text> = ["", " Pallavi", ` S (2) || } `, "\u{a0}நின்னு\tகோரி\u{2003}\r", " // x"]

fn made_up_sheet_sign(edit rng: random.Rng, signs: [Sign]) -> Text {
  match rng.below(3) {
    0 => pick(edit rng, signs, meaning => meaning is :nadai(_)) + " "
    1 => pick(edit rng, signs, meaning => meaning is :tala(_)) + " "
    else =>
      pick(edit rng, signs, meaning => meaning is :words) + lyrics[rng.below(lyrics.size)] + "\n"
  }
}

const strays: List<Text> = ["x", "é", "0", "3", " ", "\r\n", "\u{a0}", "\u{0}"]

// Signs in any order, with other characters among them and some stretches that make sense.
pub fn careless_text(edit rng: random.Rng, signs: [Sign]) -> Text {
  pieces = List.filled_by(rng.below(25), _ => match rng.below(10) {
    0 | 1 => strays[rng.below(strays.size)]
    2 => made_up_phrase(edit rng, signs, has_marks: true, depth: deepest - 1, is_sheet: true)
    3 => pick(edit rng, signs, meaning => meaning is :repeat_start | :repeat_end)
    else => signs[rng.below(signs.size)].spelling
  })

  start = if rng.below(3) == 0 { pick(edit rng, signs, meaning => meaning is :pickup) } else { "" }
  start + pieces.join("")
}

// The spelling of any sign that's wanted, or nothing if the arranger has none.
fn pick(edit rng: random.Rng, signs: [Sign], is_wanted: fn(Meaning) -> Bool) -> Text {
  wanted = signs.filter(sign => is_wanted(sign.meaning))
  if wanted.is_empty() { "" } else { wanted[rng.below(wanted.size)].spelling }
}
