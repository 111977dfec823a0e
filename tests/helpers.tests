// What the tests in this folder share. They use only what the editor can.

import ../pitches { Pitch, Tone }
import ../sargam { Reader, Reading, Setup }
import ../signs { Sign, standard_signs }
import ../span { Span }
import ../tala { Tala }
import ../timeline { Note }

const middle_keys: List<(Text, Int)> = [
  ("S", 60),
  ("R", 62),
  ("G", 64),
  ("M", 65),
  ("P", 67),
  ("D", 69),
  ("N", 71),
]

// Sankarabharanam in three octaves, in Adi tala with one note to a beat.
pub fn plain_setup(more_signs: [Sign] = []) -> Setup {
  var pitches = List<Pitch>()
  for octave in -1..=1 {
    for (swara, key) in middle_keys {
      pitches.push(Pitch { tone: Tone { swara, octave }, value: key + 12 * octave })
    }
  }

  Setup {
    pitches,
    tala: Tala { sections: [4, 2, 2], notes_per_beat: 1 },
    signs: standard_signs() + more_signs,
  }
}

// Reads a whole phrase that arrives in these pieces.
pub fn read_pieces(pieces: [Text], setup: Setup) -> Reading {
  var reader = Reader.new(setup), readings = List<Reading>()
  for piece in pieces { readings.push(reader.push(piece)) }
  last = reader.finish()
  readings.push(last)
  Reading {
    notes: readings.flat_map(reading => reading.notes),
    mismatches: readings.flat_map(reading => reading.mismatches),
    problems: readings.flat_map(reading => reading.problems),
    length: last.length,
  }
}

// Reads a whole phrase, and checks that typing it gives the same as pasting it.
pub fn read(text: Str, setup: Setup = plain_setup()) -> Reading {
  pasted = read_pieces([text], setup)
  expect read_pieces(text.char_list().map(char => "{char}"), setup) == pasted
  pasted
}

// Writes each note as its pitch and its length, with _ for a rest and ? for an unpitched note.
pub fn shown(notes: [Note]) -> Text {
  notes
    .map(note => match note.sound {
      :rest => "_:{note.length}"
      :pitched(pitch) => "{pitch.value}:{note.length}"
      :unpitched(_) => "?:{note.length}"
    })
    .join(" ")
}

// The notes of a phrase that has no slips.
pub fn played(text: Str, setup: Setup = plain_setup()) -> Text {
  reading = read(text, setup)
  expect reading.problems.is_empty()
  shown(reading.notes)
}

pub fn written_at(text: Str, span: Span) -> Text { text[span.from..span.to] }

// Each problem, after the text that it points to.
pub fn slips(text: Str, setup: Setup = plain_setup()) -> List<Text> {
  read(text, setup).problems.map(problem => "{written_at(text, problem.span)}: {problem.slip}")
}
