// What the tests in this folder share. They use only what the editor can.

import ../fraction { Positive, whole }
import ../pitches { Pitch, Tone }
import ../sargam { Reader, Reading, Setup }
import ../signs { Group, Sign, standard_signs }
import ../span { Span }
import ../tala { Tala }
import ../timeline { Note }

const middle_keys: List<(Text, Int)> = [
  ("S", 60),
  ("R", 62),
  ("G", 64),
  ("M", 65),
  ("P", 67),
  ("D", 69),
  ("N", 71),
]

// Sankarabharanam in three octaves, in Adi tala with one note to a beat.
pub fn plain_setup(more_signs: [Sign] = []) -> Setup {
  var pitches = List<Pitch>()
  for octave in -1..=1 {
    for (swara, key) in middle_keys {
      pitches.push(Pitch { tone: Tone { swara, octave }, value: key + 12 * octave })
    }
  }

  Setup {
    pitches,
    tala: Tala { sections: [4, 2, 2], notes_per_beat: 1 },
    signs: standard_signs() + more_signs,
  }
}

// A sign that opens a group at this speed.
pub fn group_sign(spelling: Str, speed: Positive, end: Str = ")") -> Sign {
  Sign { spelling, meaning: :group_start(Group { speed, end }) }
}

// All that the editor gets for a phrase that arrives in these pieces, up to any stop.
pub fn read_pieces(pieces: [Text], setup: Setup) -> Reading {
  var reader = Reader.new(setup)
  var all = Reading {
    notes: [],
    words: [],
    notices: [],
    mismatches: [],
    problems: [],
    length: whole(0),
  }

  for piece in pieces {
    if all.stopped is some(stopped) {
      expect reader.push(piece) fails failure and failure == stopped
    } else {
      all = joined(all, reader.push(piece))
    }
  }

  last = reader.finish() catch stopped {
    expect all.stopped is none or all.stopped == stopped
    return Reading { ..all, stopped }
  }

  expect all.stopped is none
  joined(all, last)
}

fn joined(before: Reading, next: Reading) -> Reading {
  Reading {
    ..next,
    notes: before.notes + next.notes,
    words: before.words + next.words,
    notices: before.notices + next.notices,
    mismatches: before.mismatches + next.mismatches,
    problems: before.problems + next.problems,
  }
}

// Reads a phrase up to any stop, and checks that typing it gives the same as pasting it.
pub fn read_until_stopped(text: Str, setup: Setup = plain_setup()) -> Reading {
  pasted = read_pieces([text], setup)
  expect read_pieces(text.char_list().map(char => "{char}"), setup) == pasted
  pasted
}

// The same, but it fails if the reader stops.
pub fn read(text: Str, setup: Setup = plain_setup()) -> Reading {
  reading = read_until_stopped(text, setup)
  if reading.stopped is some(stopped) { fail stopped }
  reading
}

// Writes each note as its pitch and its length, with _ for a rest and ? for an unpitched note.
pub fn shown(notes: [Note]) -> Text {
  notes
    .map(note => match note.sound {
      :rest => "_:{note.length}"
      :pitched(pitch) => "{pitch.value}:{note.length}"
      :unpitched(_) => "?:{note.length}"
    })
    .join(" ")
}

// The notes of a phrase that has no slips.
pub fn played(text: Str, setup: Setup = plain_setup()) -> Text {
  reading = read(text, setup)
  expect reading.problems.is_empty()
  shown(reading.notes)
}

pub fn written_at(text: Str, span: Span) -> Text { text[span.from..span.to] }

// Each problem, after the text that it points to.
pub fn slips(text: Str, setup: Setup = plain_setup()) -> List<Text> {
  read(text, setup).problems.map(problem => "{written_at(text, problem.span)}: {problem.slip}")
}

// Each mismatch, after the sign that it points to, whose line has to be right too.
pub fn mismatched(text: Str) -> List<Text> {
  mismatches = read(text).mismatches
  expect mismatches.all(one => one.mark.line == 1 + text[..one.mark.from].count("\n"))
  mismatches.map(mismatch => "{written_at(text, mismatch.mark)}: {mismatch}")
}

// Each notice's sections and time.
pub fn announced(text: Str, setup: Setup = plain_setup()) -> Text {
  read(text, setup).notices.map(notice => "{notice.sections} at {notice.time}").join("; ")
}
