// The arranger's table of pitches, which is the only place that a pitch comes from.

// A scale degree in one octave. The middle octave is 0, the one above it is 1, and so on.
pub data Tone { swara: Text, octave: Int }

Tone is Shown {
  fn text(self) -> Text { "{@swara} in octave {@octave}" }
}

// A row of the table. The library passes `value` on untouched, so it can be a MIDI key, a number of
// cents or an index into the editor's own samples.
pub data Pitch { tone: Tone, value: Int }

pub type Sound =
  | rest
  // A row of the arranger's table.
  | pitched(Pitch)
  // The table has no row for this tone. It still takes its time, so later notes stay in place.
  | unpitched(Tone)

pub spec fn is_from_table(sound: Sound, pitches: [Pitch]) -> Bool {
  match sound {
    :rest => true
    :pitched(pitch) => pitches.has(pitch)
    :unpitched(tone) => every pitch in pitches { pitch.tone != tone }
  }
}

// Whether this is the sound of the tone that was written, or of a rest if there's none.
pub spec fn is_sound_of(sound: Sound, written: Tone?, pitches: [Pitch]) -> Bool {
  is_from_table(sound, pitches) and match sound {
    :rest => written is none
    :pitched(pitch) => written == pitch.tone
    :unpitched(tone) => written == tone
  }
}

pub fn look_up(pitches: [Pitch], tone: Tone) -> Sound {
  claim is_sound_of(result, tone, pitches)

  row = pitches.first_where(pitch => pitch.tone == tone) else return :unpitched(tone)
  :pitched(row)
}

// The table has two rows for this tone, so there's no telling which pitch is meant.
pub data ListedTwice { tone: Tone }

ListedTwice is Shown {
  fn text(self) -> Text { "the table has two pitches for {@tone}" }
}

pub spec fn lists_each_once(pitches: [Pitch]) -> Bool {
  every later in 0..pitches.size {
    every earlier in 0..later { pitches[earlier].tone != pitches[later].tone }
  }
}

pub fn check_table(pitches: [Pitch]) fails ListedTwice {
  claim succeeds == lists_each_once(pitches)

  var seen = Set<Tone>()
  for at, pitch in pitches {
    invariant every tone: Tone {
      seen.has(tone) == any row in pitches[..at] { row.tone == tone }
    }

    if seen.has(pitch.tone) { fail ListedTwice { tone: pitch.tone } }
    seen.add(pitch.tone)
  }
}
