// The arranger's table of pitches, which is the only place that a pitch comes from.

// A scale degree in one octave. The middle octave is 0, the one above it is 1, and so on.
pub data Tone { swara: Text, octave: Int }

Tone is Shown {
  fn text(self) -> Text { "{@swara} in octave {@octave}" }
}

// A row of the table. The library passes `value` on untouched, so it can be a MIDI key, a number of
// cents or an index into the editor's own samples.
pub data Pitch { tone: Tone, value: Int }

pub type Sound =
  | rest
  // A row of the arranger's table.
  | pitched(Pitch)
  // The table has no row for this tone. It still takes its time, so later notes stay in place.
  | unpitched(Tone)

pub spec fn is_from_table(sound: Sound, pitches: [Pitch]) -> Bool {
  match sound {
    :rest => true
    :pitched(pitch) => pitches.has(pitch)
    :unpitched(tone) => every pitch in pitches { pitch.tone != tone }
  }
}

pub fn look_up(pitches: [Pitch], tone: Tone) -> Sound {
  claim is_from_table(result, pitches)
  claim result == :unpitched(tone) or (result is :pitched(found) and found.tone == tone)

  row = pitches.first_where(pitch => pitch.tone == tone) else return :unpitched(tone)
  :pitched(row)
}

// The table has two rows for this tone, so there's no telling which pitch is meant.
pub data ListedTwice { tone: Tone }

ListedTwice is Shown {
  fn text(self) -> Text { "the table has two pitches for {@tone}" }
}

pub fn check_table(pitches: [Pitch]) fails ListedTwice {
  var seen = Set<Tone>()
  for pitch in pitches {
    if seen.has(pitch.tone) { fail ListedTwice { tone: pitch.tone } }
    seen.add(pitch.tone)
  }
}
