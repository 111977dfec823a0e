// What the guess at a group is made from.

import ./fits { Fit }
import ./fraction { Fraction, whole }
import ./groups { Pace }
import ./span { Span }

// The part of one written group that was played since the last mark.
pub data Tally {
  // From bracket to bracket, or just the first one if the group is still open.
  span: Span,
  kind: TallyKind,
  pace: Pace,
  // How many times it was played, and for how many beats in all.
  passes: Int = 1,
  length: Fraction,
  // How many notes, rests and holds are written directly in the group and played in this stretch.
  // Each counts once, however often it's played.
  own_notes: i128,
}

// A group is whole if it has closed with no mark in it. Otherwise it's cut, even by a mark that
// comes before its first note or after its last.
pub type TallyKind =
  | whole_speed_group
  // Holds its count.
  | whole_repeat(Int)
  | cut_speed_group(Cut)
  | cut_repeat

// What else it takes to judge a speed group that's cut.
pub data Cut {
  // What earlier stretches ask of its speed.
  fit: Fit,
  // When this part ends, and the times at which it could have been closed instead. There are none
  // if all of its notes are in this stretch and it has closed, since it can't then be late.
  end: Fraction,
  closings: List<Fraction>,
  // The beats of the group's other part, if the stretch has both the end of one pass and the start
  // of the next.
  other_length: Fraction = whole(0),
}

// Counts in the group's other part in this stretch, which has these beats and notes of its own.
pub fn Tally.add_other_part(edit self, length: Fraction, own_notes: i128) {
  @own_notes += own_notes
  if edit @kind is :cut_speed_group(cut) { cut.other_length = length }
}
