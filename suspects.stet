// Guesses which group explains a mismatch, by looking for the smallest change to one group that
// would make the stretch exactly right.

import ./fits { any_speed }
import ./fraction { Fraction, Overflow, Positive, whole }
import ./span { Span }
import ./tally { Cut, Tally }

// Each of these but `uneven` accounts for the whole mismatch. Notes are those that are written
// directly in the group, and may as well be holds or rests.
pub type Reason =
  | missing_notes(Int)
  | extra_notes(Int)
  // Holds the speed that would fit. If that's 1, the brackets shouldn't be there.
  | wrong_speed(Fraction)
  // Holds the count that would fit.
  | wrong_count(Int)
  // The group runs across a mark, and should have closed sooner.
  | closes_late
  // Neither plain notes nor a change to one group would explain it all, but this group, or its part
  // between these marks, doesn't last a whole number of the notes around it.
  | uneven

// `group` goes from bracket to bracket, or is just the first one if the group is still open.
pub data Suspect { group: Span, reason: Reason }

Reason is Shown {
  fn text(self) -> Text {
    match self {
      :missing_notes(count) => "this group may lack {count.with_noun("note", "notes")}"
      :extra_notes(count) => "this group may have {count.with_noun("note", "notes")} too many"
      :wrong_speed(speed) => "this group would fit at speed {speed}"
      :wrong_count(count) => "this repeat would fit with a count of {count}"
      :closes_late => "this group may need closing sooner"
      :uneven => "this group doesn't last a whole number of the notes around it"
    }
  }
}

// One way to mend the stretch, and how many mistakes it supposes.
data Candidate { suspect: Suspect, rank: Rank, mistakes: Int = 1, evenness: Evenness }

// Likeliest first.
type Rank =
  // Another speed for a cut group, which would mend its earlier stretches too.
  | mends_several_stretches
  | one_mistake
  // Another speed for a cut group that has only played in this stretch, and may yet spoil the next.
  | mends_first_stretch
  | several_mistakes

// What a change does to its group, which settles a tie. Likeliest first.
type Evenness = becomes_even | stays_even | stays_uneven | becomes_uneven

// The least is the likeliest.
fn Candidate.order(self) -> (Int, Int, Int) { (Int(@rank), @mistakes, Int(@evenness)) }

// `excess` is how many beats too long the stretch is, and is negative if it's short. `plain_played`
// is how many plain notes it plays just once, and `speeds` are those that the arranger has signs
// for. Returns none if no group is likelier than the plain notes.
pub fn likeliest(
  tallies: [Tally],
  excess: Fraction,
  plain_unit: Positive,
  plain_played: i128,
  speeds: [Positive],
) -> Suspect? {
  // How many plain notes would explain it, if any number would. Extra ones have to be there.
  var plain_notes = note_count(excess, plain_unit)
  if excess.numerator > 0 and plain_notes is some(extra) and extra > plain_played {
    plain_notes = none
  }

  // The first of equals wins, which is the innermost, and then the earliest.
  var best: Candidate? = none
  for tally in tallies {
    // A guess is only a hint, so a group that's too fine to reckon with mustn't stop the notes.
    candidate = best_change(tally, excess, plain_notes, speeds) catch Overflow(_) { continue }
    best = likelier(best, candidate)
  }

  if best is some(candidate) { return candidate.suspect }
  if plain_notes is not none { return none }

  uneven = try tallies.first_where(tally => not (is_even(tally, tally.length) catch _ { true }))
  Suspect { group: uneven.span, reason: :uneven }
}

// Returns the first unless the second is likelier.
fn likelier(first: Candidate?, second: Candidate?) -> Candidate? {
  (some(a), some(b)) = (first, second) else return first else second
  if b.order() < a.order() { b } else { a }
}

// The likeliest of the changes that suit this kind of group.
fn best_change(tally: Tally, excess: Fraction, plain_notes: Int?, speeds: [Positive]) -> Candidate?
    fails Overflow {
  match tally.kind {
    :whole_speed_group =>
      likelier(other_notes(tally, excess, plain_notes), other_speed(tally, excess, speeds))
    :whole_repeat(count) =>
      likelier(other_notes(tally, excess, plain_notes), other_count(tally, count, excess))
    // Another count would also change what's on the other side of its mark.
    :cut_repeat => other_notes(tally, excess, plain_notes)
    // Its speed is judged by more than this part, so either may be too fine without the other.
    :cut_speed_group(cut) => {
      in_part = likelier(
        other_notes(tally, excess, plain_notes),
        sooner_close(tally, cut, excess),
      ) catch Overflow(_) {
        none
      }

      likelier(in_part, other_speed(tally, excess, speeds) catch Overflow(_) { none })
    }
  }
}

// The group may be a few notes out. Extra notes have to be its own, and so does one that the
// missing ones would go beside.
fn other_notes(tally: Tally, excess: Fraction, plain_notes: Int?) -> Candidate? fails Overflow {
  notes = try note_count(excess, tally.pace.unit.times(whole(tally.passes)))
  is_long = excess.numerator > 0
  if tally.own_notes < if is_long { notes } else { 1 } { return none }
  evenness = evenness_of(tally, tally.length, try shortened(tally.length, excess))

  // That could be said of any group, so blame it only if it would take more plain notes to do the
  // same, or as many where these make it even.
  if plain_notes is some(plain)
      and (plain < notes or (plain == notes and evenness != :becomes_even)) {
    return none
  }

  reason: Reason = if is_long { :extra_notes(notes) } else { :missing_notes(notes) }
  rank: Rank = if notes == 1 { :one_mistake } else { :several_mistakes }
  Candidate { suspect: Suspect { group: tally.span, reason }, rank, mistakes: notes, evenness }
}

// The brackets may be of the wrong kind, or one pair too many or too few. A cut group has one speed
// on both sides of a mark, so that has to suit its other part and its earlier stretches too.
fn other_speed(tally: Tally, excess: Fraction, speeds: [Positive]) -> Candidate? fails Overflow {
  var fit = any_speed, length = tally.length, rank = Rank.one_mistake
  if tally.kind is :cut_speed_group(cut) {
    if cut.fit.is_ruled_out { return none }
    (fit, length) = (cut.fit, length.plus(cut.other_length))
    rank = if fit.has_played { :mends_several_stretches } else { :mends_first_stretch }
  }

  mended = try shortened(length, excess)
  scale = mended.over(length)
  if not fit.allows(scale) { return none }
  speed = tally.pace.speed.over(scale)
  is_writable = speed == whole(1)
    or speeds.any(known => known.is_same_as(speed) or known.times(tally.pace.speed) == speed)
  if not is_writable { return none }
  suspect = Suspect { group: tally.span, reason: :wrong_speed(speed) }
  Candidate { suspect, rank, evenness: evenness_of(tally, length, mended) }
}

// The repeat may be played too often, or too seldom.
fn other_count(tally: Tally, count: Int, excess: Fraction) -> Candidate? fails Overflow {
  scale = (try shortened(tally.length, excess)).over(tally.length)
  if count == 0 { return none }
  suspect = Suspect {
    group: tally.span,
    reason: :wrong_count(try scale.times(whole(count)).to_int()),
  }

  // Each pass stays as long as it was.
  Candidate {
    suspect,
    rank: :one_mistake,
    evenness: evenness_of(tally, tally.length, tally.length),
  }
}

// The last few things in the group may have been meant for outside it.
fn sooner_close(tally: Tally, cut: Cut, excess: Fraction) -> Candidate? fails Overflow {
  if cut.closings.is_empty() or tally.pace.speed.is_same_as(whole(1)) { return none }
  given_up = excess.over(whole(1).minus(tally.pace.speed))
  if not cut.closings.has(cut.end.minus(given_up)) { return none }
  evenness = evenness_of(tally, tally.length, try shortened(tally.length, excess))
  suspect = Suspect { group: tally.span, reason: :closes_late }
  Candidate { suspect, rank: :one_mistake, evenness }
}

// Returns none if that would leave the group no time.
fn shortened(length: Fraction, excess: Fraction) -> Positive? fails Overflow {
  Positive.of(length.minus(excess))
}

fn evenness_of(tally: Tally, length: Fraction, mended: Fraction) -> Evenness fails Overflow {
  match (is_even(tally, length), is_even(tally, mended)) {
    (false, true) => :becomes_even
    (true, true) => :stays_even
    (false, false) => :stays_uneven
    (true, false) => :becomes_uneven
  }
}

// Whether each pass of the group would last a whole number of the notes around it.
fn is_even(tally: Tally, length: Fraction) -> Bool fails Overflow {
  note_count(length, tally.pace.unit.times(tally.pace.speed).times(whole(tally.passes))) is not none
}

// How many notes of this length make up `beats`, whatever its sign, or none if that isn't a whole
// number.
fn note_count(beats: Fraction, unit: Fraction) -> Int? {
  numerator = i128(beats.numerator) * unit.denominator
  denominator = i128(beats.denominator) * unit.numerator
  if numerator % denominator == 0 { Int.of((numerator / denominator).abs()) } else { none }
}
