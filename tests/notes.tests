import random

import ../pitches { ListedTwice, Pitch, Tone }
import ../sargam { Reader }
import ../signs { Sign, Swara }
import ./helpers { plain_setup, played, read, shown, slips, written_at }

expect played("") == ""
expect played("S R-G") == "60:1 62:1 64:1"
expect played("S , R ; ,\n, G") == "60:2 62:5 64:1"
expect played("S _ , _ R") == "60:1 _:2 _:1 62:1"
expect played(", ; S") == "_:3 60:1"
expect played("N. S' , S'.") == "59:1 72:2 60:1"

test "a note isn't finished until it's clear that no hold follows" {
  var reader = Reader.new(plain_setup())
  for piece in ["S", " ", "\n", ",", "?", " ;"] { expect reader.push(piece).notes.is_empty() }
  expect shown(reader.push("P").notes) == "60:4"
  expect shown(reader.push("'_").notes) == "79:1"
  expect shown(reader.finish().notes) == "_:1"
}

test "the tala says how many notes make a beat" {
  var setup = plain_setup()
  setup.tala.notes_per_beat = 3
  reading = read("S R , G", setup)
  expect reading.notes.map(note => "{note.start}..{note.end}") == ["0..1/3", "1/3..1", "1..4/3"]
  expect "{reading.length}" == "4/3"
}

test "a note that isn't in the table keeps its time, and gets no pitch" {
  expect shown(read("S'' , R1 G").notes) == "?:2 ?:1 64:1"
  expect slips("S'' , R1") == [
    "S'': the table has no pitch for S in octave 2",
    "R1: the table has no pitch for R1 in octave 0",
  ]
}

test "stray text is reported, and changes no note" {
  expect shown(read("S ' x ,'").notes) == "60:2"
  expect slips("S ' x _'") == [
    "': this octave mark doesn't touch a note",
    "x: x isn't one of the signs",
    "': this octave mark doesn't touch a note",
  ]
}

fn swara_sign(spelling: Str, name: Str, octave: i8, units: Int) -> Sign {
  Sign { spelling, meaning: :swara(Swara { name, octave, units }) }
}

test "the editor chooses the spellings" {
  setup = plain_setup([
    swara_sign("ச", "S", 0, 1),
    swara_sign("சா", "S", 0, 2),
    swara_sign("Ṡ", "S", 1, 1),
    Sign { spelling: "\u{307}", meaning: :octave_after(1) },
    Sign { spelling: "v", meaning: :octave_before(-1) },
  ])

  text = "சாச Ṡ P\u{307} vN vvṠ"
  expect played(text, setup) == "60:2 60:1 72:1 79:1 59:1 48:1"
  expect read(text, setup).notes.map(note => written_at(text, note.span))
    == ["சா", "ச", "Ṡ", "P\u{307}", "vN", "vvṠ"]
  expect slips("vv Sv", setup)
    == ["vv: this octave mark doesn't touch a note", "v: this octave mark doesn't touch a note"]
}

test "octave marks go past the highest octave that a sign can have" {
  expect slips("X'", plain_setup([swara_sign("X", "S", 127, 1)]))
    == ["X': the table has no pitch for S in octave 128"]
}

test "a table with two pitches for one tone is refused" {
  var setup = plain_setup()
  tone = Tone { swara: "P", octave: 0 }
  setup.pitches.push(Pitch { tone, value: 68 })
  expect Reader.new(setup) fails ListedTwice { tone }
}

test "a time that doesn't fit stops the reader for good" {
  var reader = Reader.new(plain_setup([Sign { spelling: "^", meaning: :hold(Int.max_value()) }]))
  expect reader.push("S ^").stopped is some(:overflow(_))
  expect reader.push("P") fails :overflow(_)
  expect reader.finish() fails :overflow(_)
}

// A mark has a hold before it, since one with no time since the last just restates it.
const any_keys = `S S R1 _ , ; ' . v ( ) [ ] < > { } }3 }0 ,| ,|| x ச ~`

// This needs no model, so it can't share a model's mistakes.
test "nothing that's typed is dropped: blank out any key, and the editor sees it" (seed: Int) {
  var rng = random.new(seed)
  var setup = plain_setup([Sign { spelling: "v", meaning: :octave_before(-1) }])

  // No stretch is this long, so even a mark has to show.
  setup.tala.sections = [1_000_003, 1_000_003]
  choices = any_keys.words().list()
  keys = List.filled_by(rng.below(16), _ => choices[rng.below(choices.size)])
  text = keys.join("")
  reading = read(text, setup)
  var end = 0
  for key in keys {
    end += key.size
    size = if key.ends_with("|") { key.size - 1 } else { key.size }
    expect read(text[..end - size] + "-".repeat(size) + text[end..], setup) != reading
  }
}
