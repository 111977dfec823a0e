// Guesses which group explains a mismatch, by looking for the smallest change to one group that
// would make the stretch exactly right.

import ./fraction { Fraction, Overflow, Positive, whole }
import ./span { Span }
import ./tally { Cut, Tally }

// Each of these but `uneven` accounts for the whole mismatch. Notes are those that are written
// directly in the group, and may as well be holds or rests.
pub type Reason =
  | missing_notes(Int)
  | extra_notes(Int)
  // Holds the speed that would fit. If that's 1, the brackets shouldn't be there.
  | wrong_speed(Fraction)
  // Holds the count that would fit.
  | wrong_count(Int)
  // The group runs across a mark, and should have closed sooner.
  | closes_late
  // Neither plain notes nor a change to one group would explain it all, but this group, or its part
  // between these marks, doesn't last a whole number of the notes around it.
  | uneven

// `group` goes from bracket to bracket, or is just the first one if the group is still open.
pub data Suspect { group: Span, reason: Reason }

Reason is Shown {
  fn text(self) -> Text {
    match self {
      :missing_notes(count) => "this group may lack {count.with_noun("note", "notes")}"
      :extra_notes(count) => "this group may have {count.with_noun("note", "notes")} too many"
      :wrong_speed(speed) => "this group would fit at speed {speed}"
      :wrong_count(count) => "this repeat would fit with a count of {count}"
      :closes_late => "this group may need closing sooner"
      :uneven => "this group doesn't last a whole number of the notes around it"
    }
  }
}

// One way to mend the stretch. `slips` is how many mistakes it supposes.
data Candidate {
  suspect: Suspect,
  slips: Int,
  was_even: Bool,
  becomes_even: Bool,
  // How many stretches it mends, if it's a speed for a group with a mark in it.
  stretches: Int = 0,
}

// `excess` is how many beats too long the stretch is, and is negative if it's short. `plain_played`
// is how many plain notes it plays just once, and `speeds` are those that the arranger has signs
// for. Returns none if no group is likelier than the plain notes.
pub fn likeliest(
  tallies: [Tally],
  excess: Fraction,
  plain_unit: Positive,
  plain_played: i128,
  speeds: [Positive],
) -> Suspect? {
  // How many plain notes would explain it, if any number would. Extra ones have to be there.
  var plain_notes = note_count(excess, plain_unit)
  if excess.numerator > 0 and plain_notes is some(extra) and extra > plain_played {
    plain_notes = none
  }

  // A guess is only a hint, so a group that's too fine to reckon with mustn't stop the notes.
  var candidates = tallies.flat_map(tally => {
    candidates_in(tally, excess, plain_notes, speeds) catch Overflow(_) { List<Candidate>() }
  })

  candidates += tallies.filter_map(tally => {
    speed_across_marks(tally, excess, speeds) catch Overflow(_) { none }
  })

  // A speed across marks comes first if it mends several stretches, and otherwise last among single
  // slips. The first of equals wins, which is the innermost, and then the earliest.
  best = candidates.min_by(one => {
    (one.stretches < 2, one.slips, one.stretches == 1, not one.becomes_even, one.was_even)
  })

  if best is some(candidate) { return candidate.suspect }
  if plain_notes is not none { return none }

  uneven = try tallies.first_where(tally => not (is_even(tally, tally.length) catch _ { true }))
  Suspect { group: uneven.span, reason: :uneven }
}

fn candidates_in(
  tally: Tally,
  excess: Fraction,
  plain_notes: Int?,
  speeds: [Positive],
) -> List<Candidate> fails Overflow {
  mended_length = tally.length.minus(excess)
  if mended_length.numerator <= 0 { return [] }
  was_even = is_even(tally, tally.length)
  becomes_even = is_even(tally, mended_length)
  var explanations = List<(Reason, Int)>()

  // Any group can be a few notes out, so blame it only if it would take more plain notes to do the
  // same, or as many where these make it even. Extra notes have to be its own, and so does one that
  // the missing ones would go beside.
  if note_count(excess, tally.pace.unit.times(whole(tally.passes))) is some(notes)
      and tally.own_notes >= if excess.numerator > 0 { notes } else { 1 } {
    is_simpler = plain_notes is none or (plain_notes is some(plain) and notes < plain)
    reason: Reason = if excess.numerator > 0 { :extra_notes(notes) } else { :missing_notes(notes) }
    wins_tie = plain_notes == notes and becomes_even and not was_even
    if is_simpler or wins_tie { explanations.push((reason, notes)) }
  }

  if bracket_slip(tally, excess, speeds) is some(reason) { explanations.push((reason, 1)) }
  explanations.map(((reason, slips)) => {
    Candidate {
      suspect: Suspect { group: tally.span, reason },
      slips,
      was_even,
      // Another count leaves each pass as long as it was.
      becomes_even: if reason is :wrong_count(_) { was_even } else { becomes_even },
    }
  })
}

// A group with a mark in it has one speed on both sides, so that has to suit earlier stretches too.
fn speed_across_marks(tally: Tally, excess: Fraction, speeds: [Positive]) -> Candidate?
    fails Overflow {
  :cut_speed_group(cut) = tally.kind else return none
  if cut.fit.is_ruled_out { return none }
  length = tally.length.plus(cut.other_length)
  mended_length = length.minus(excess)
  scale = mended_length.over(length)
  if scale.numerator <= 0 or not cut.fit.allows(scale) { return none }
  Candidate {
    suspect: Suspect { group: tally.span, reason: try wrong_speed(tally, scale, speeds) },
    slips: 1,
    was_even: is_even(tally, length),
    becomes_even: is_even(tally, mended_length),
    stretches: cut.fit.stretches + 1,
  }
}

// Whether each pass of the group would last a whole number of the notes around it.
fn is_even(tally: Tally, length: Fraction) -> Bool fails Overflow {
  note_count(length, tally.pace.unit.times(tally.pace.speed).times(whole(tally.passes))) is not none
}

// How many notes of this length make up `beats`, whatever its sign, or none if that isn't a whole
// number.
fn note_count(beats: Fraction, unit: Fraction) -> Int? {
  numerator = i128(beats.numerator) * unit.denominator
  denominator = i128(beats.denominator) * unit.numerator
  if numerator % denominator == 0 { Int.of((numerator / denominator).abs()) } else { none }
}

// Returns one mistake in the group's brackets that would explain the excess.
fn bracket_slip(tally: Tally, excess: Fraction, speeds: [Positive]) -> Reason? fails Overflow {
  if tally.kind is :cut_speed_group(cut) { return late_close(tally, cut, excess) }

  // A change of count would also change what's on the other side of a mark.
  if tally.kind is :cut_repeat { return none }
  scale = tally.length.minus(excess).over(tally.length)
  :whole_repeat(count) = tally.kind else return wrong_speed(tally, scale, speeds)
  if count == 0 { none } else { :wrong_count(try scale.times(whole(count)).to_int()) }
}

// The brackets may be of the wrong kind, or one pair too many or too few.
fn wrong_speed(tally: Tally, scale: Fraction, speeds: [Positive]) -> Reason? fails Overflow {
  speed = tally.pace.speed.over(scale)
  is_writable = speed == whole(1)
    or speeds.any(known => known.is_same_as(speed) or known.times(tally.pace.speed) == speed)
  if is_writable { :wrong_speed(speed) } else { none }
}

// The last few things in the group may have been meant for outside it.
fn late_close(tally: Tally, cut: Cut, excess: Fraction) -> Reason? fails Overflow {
  if cut.closings.is_empty() or tally.pace.speed.is_same_as(whole(1)) { return none }
  tail = excess.over(whole(1).minus(tally.pace.speed))
  if cut.closings.has(cut.end.minus(tail)) { :closes_late } else { none }
}
