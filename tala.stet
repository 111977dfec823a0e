// The rhythmic cycle.

pub type Count = u32 where it >= 1

pub data Tala {
  // How many plain notes make a beat: 1 in the first speed, 4 in most songs, 3 in tisra nadai.
  notes_per_beat: Count,
}
