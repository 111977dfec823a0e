// What the guess at a group is made from.

import ./fits { Fit, no_speed }
import ./fraction { Fraction, whole }
import ./groups { Pace }
import ./span { Span }

// The part of one written group that was played since the last mark.
pub data Tally {
  // From bracket to bracket, or just the first one if the group is still open.
  span: Span,
  pace: Pace,
  // Whether it began before the last mark, or is still open at this one.
  is_cut: Bool,
  // Whether it has a mark in it, even one that comes before its first note or after its last.
  has_mark: Bool = false,
  // Its count, if it's a repeat that has closed.
  count: Int? = none,
  // How many times it was played, and for how many beats in all.
  passes: Int = 1,
  length: Fraction,
  // How many notes, rests and holds are written directly in the group and played in this stretch.
  // Each counts once, however often it's played.
  own_notes: i128,
  // The beats of the group's other part, if the stretch has both the end of one pass and the start
  // of the next.
  other_length: Fraction = whole(0),
  // What earlier stretches ask of its speed.
  fit: Fit = no_speed,
  // When this part ends, and the times at which it could have been closed instead.
  end: Fraction,
  closings: List<Fraction>,
}
