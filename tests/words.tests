import random

import ../fraction { whole }
import ../sargam { Reader }
import ../signs { Sign }
import ../span { Span }
import ./helpers { plain_setup, played, read, read_until_stopped, written_at }
import ./made_up { made_up_phrase }

// Each line's words, with their time.
fn said(text: Str) -> Text {
  reading = read(text)
  expect reading.problems.is_empty()
  expect reading.words.all(words => written_at(text, words.span) == words.text)
  reading.words.map(words => "{words.time} <{words.text}>").join(" ")
}

test "headings and lyrics aren't played" {
  text = "// Pallavi\nS R G M | P D | N S' ||\n// Ninnu Kori (2) ||\n, R G M | P D | N S' ||\n"
  reading = read(text)
  expect reading.notes.size == 15 and reading.length == whole(16) and reading.mismatches.is_empty()
  expect (reading.notes[7].start, reading.notes[7].length) == (whole(7), whole(2))
  expect said(text) == "0 <Pallavi> 8 <Ninnu Kori (2) ||>"
  expect reading.words.map(words => words.span.line) == [1, 3]
}

test said {
  "S (R) //a // b"                    => "3/2 <a // b>"
  "//\t\u{a0}நின்னு  கோரி\u{2003}\r\n" => "0 <நின்னு  கோரி>"
  "S //\nR //  "                      => "1 <> 2 <>"
  "\{S // a\n\{R // b\n}}3// c"       => "1 <a> 2 <b> 9 <c>"
}

test "words have their own place, and a blank line's are just after the sign" {
  expect read("//\u{a0} a b\t\n//  \n").words.map(words => words.span)
    == [Span { line: 1, from: 5, to: 8 }, Span { line: 2, from: 12, to: 12 }]
}

expect played("S // ,\n, R") == "60:2 62:1"

test "the editor spells the sign" {
  reading = read("S #S R", plain_setup([Sign { spelling: "#", meaning: :words }]))
  expect reading.notes.size == 1 and reading.words.map(words => words.text) == ["S R"]
}

test "a longer sign that begins with the words sign is still read" {
  setup = plain_setup([Sign { spelling: "//,,", meaning: :hold(3) }])
  expect played("S //,, R //, G", setup) == "60:4 62:1"
}

test "words are given once their line or the phrase ends, and finish no note" {
  var reader = Reader.new(plain_setup())
  expect reader.push("S // Ninnu").words.is_empty() and reader.push(" Kori\r").words.is_empty()
  ended = reader.push("\n// Charanam")
  expect ended.words.map(words => words.text) == ["Ninnu Kori"] and ended.notes.is_empty()
  expect reader.finish().words.map(words => words.text) == ["Charanam"]
}

test "a short last cycle is pointed out where the music ends" {
  expect read("S R G // la\n// la").mismatches.map(mismatch => mismatch.mark)
    == [Span { line: 1, from: 5, to: 5 }]
}

test "words don't count towards the limit on repeats" {
  var setup = plain_setup()
  setup.max_repeated_signs = 3
  expect read("\{S // la\n}", setup).notes.size == 2
}

// Words are blanked and not cut out, so that every place in the text stays the same.
test "taking out the words changes no note, time or report" (seed: Int) {
  var rng = random.new(seed), setup = plain_setup()
  if rng.below(2) == 0 { setup.max_repeated_signs = rng.below(60) }
  var keys = made_up_phrase(edit rng, setup.signs, has_marks: true, is_sheet: true).char_list()

  // A key that's lost makes slips, and words that begin anywhere may swallow brackets.
  if keys.size > 0 { _ = keys.remove(rng.below(keys.size)) }
  for _ in 0..rng.below(3) {
    at = rng.below(keys.size + 1)
    for _ in 0..2 { keys.insert(at, '/') }
  }

  text = keys.map(key => "{key}").join("")
  blanked = text.split('\n').map(line => {
    music = line.cut_text("//").0
    music + " ".repeat(line.size - music.size)
  })

  var reading = read_until_stopped(text, setup)
  reading.words.clear()
  expect reading == read_until_stopped(blanked.join("\n"), setup)
}
