// Keeps track of the nadai and the groups that are open, which decide how long a note lasts, and of
// the time that each group has taken since the last mark.

import ./fits { Fit, Gain, any_speed, no_speed }
import ./fraction { Fraction, Overflow, Positive, has_value, whole }
import ./ratio { Ratio, is_exactly }
import ./score { in_plain_notes, note_length }
import ./signs { Units }
import ./span { Span }
import ./tala { Count }

// The part of one written group that was played since the last mark.
pub data Tally {
  // From bracket to bracket, or just the first one if the group is still open.
  span: Span,
  speed: Positive,
  // The length of one of its notes, in beats, at this nadai.
  unit: Positive,
  notes_per_beat: Count,
  // Whether it began before the last mark, or is still open at this one.
  is_cut: Bool,
  // Whether it has a mark in it, even one that comes before its first note or after its last.
  has_mark: Bool = false,
  // Its count, if it's a repeat that has closed.
  count: Int? = none,
  // How many times it was played, and for how many beats in all.
  passes: Int = 1,
  length: Fraction,
  // How many notes, rests and holds are written directly in the group and played in this stretch.
  // Each counts once, however often it's played.
  own_notes: i128,
  // The beats of the group's other part, if the stretch has both the end of one pass and the start
  // of the next.
  other_length: Fraction = whole(0),
  // What earlier stretches ask of its speed.
  fit: Fit = no_speed,
  // When this part ends, and the times at which it could have been closed instead.
  end: Fraction,
  closings: List<Fraction>,
}

// Where a note, a rest, a hold or an inner group is written, when it began, and how many notes it
// counts as, which for a group is 0.
data Member { from: Int, start: Fraction, notes: Int }

data OpenGroup {
  span: Span,
  speed: Positive,
  // The length of one of its notes at the nadai that it opened in. Keeping that, and not the length
  // now, saves a nadai sign from visiting every open group.
  unit: Positive,
  notes_per_beat: Count,
  start: Fraction,
  // What `marks_played` and `plain_played` were as it opened.
  marks_before: Int,
  plain_before: i128,
  fit: Fit,
  // What's written directly inside it, in order.
  members: List<Member> = [],
}

// The nadai of the notes, rests and holds since the last mark. A hold to the end of the cycle is at
// no nadai, so a stretch that has one is mixed.
pub type StretchNadai = empty | all_at(Count) | mixed

// A hold to the end of the cycle, as it was played.
pub data CycleHold { length: Positive, end: Fraction }

pub type Groups {
  pub readonly notes_per_beat: Count,
  pub readonly stretch_nadai: StretchNadai = :empty,
  // How many notes of the plain length were played just once since the last mark, counting rests
  // and holds.
  pub readonly plain_played: i128 = 0,
  // The first hold to the end of the cycle since the last mark.
  pub readonly cycle_hold: CycleHold? = none,
  marks_played: Int = 0,
  cycle_start: Fraction = whole(0),
  // Outermost first.
  open_groups: List<OpenGroup> = [],
  // The depths of those that another speed could still fit, so that a mark needn't visit the rest.
  fitting: List<Size> = [],
  // In the order that they closed, by their place in the text and whether they have a mark in them.
  closed: Map<(Int, Bool), Tally> = Map(),
  // The fit of each speed group with a mark in it that has closed in this cycle, by its place in
  // the text. A repeat's next pass goes on from it.
  closed_fits: Map<Int, Fit> = Map(),
}
  claim every depth, group in @open_groups {
    is_exactly(group.unit, note_length(speeds_in(@open_groups[..=depth]), group.notes_per_beat))
  }
  claim every method except [set_nadai] { @notes_per_beat == old @notes_per_beat }

spec fn speeds_in(groups: [OpenGroup]) -> [Positive] { groups.map(group => group.speed) }

pub spec fn Groups.speeds(self) -> [Positive] { speeds_in(@open_groups) }

pub fn Groups.new(notes_per_beat: Count) -> Groups {
  claim result.notes_per_beat == notes_per_beat and result.speeds() == []

  Groups { notes_per_beat }
}

// The length of a note that's in no group, in beats.
pub fn plain_unit(notes_per_beat: Count) -> Positive {
  Fraction { numerator: 1, denominator: notes_per_beat }
}

// The length at one nadai of a note that lasts `unit` at another.
fn rescaled(unit: Positive, from: Count, to: Count) -> Positive fails Overflow {
  claim if succeeds {
    has_value(result, unit.numerator * from, unit.denominator * to)
  }

  if from == to { unit } else { unit.times(Fraction { numerator: from, denominator: to }) }
}

pub fn Groups.set_nadai(edit self, notes_per_beat: Count) {
  claim @notes_per_beat == notes_per_beat and @speeds() == (old self).speeds()

  @notes_per_beat = notes_per_beat
}

// The length of one note at the current speed, in beats.
pub fn Groups.unit(self) -> Positive fails Overflow {
  claim if succeeds { is_exactly(result, note_length(@speeds(), @notes_per_beat)) }

  group = @open_groups.last() else return plain_unit(@notes_per_beat)
  unit = rescaled(group.unit, from: group.notes_per_beat, to: @notes_per_beat)
  proof rescaling_is_exact(
    unit,
    group.unit,
    in_plain_notes(@speeds()),
    group.notes_per_beat,
    @notes_per_beat,
  )
  unit
}

// The length of that many notes at the current speed, in beats.
pub fn Groups.length_of(self, units: Units) -> Positive fails Overflow {
  claim if succeeds {
    is_exactly(result, note_length(@speeds(), @notes_per_beat).times(units))
  }

  @unit().times(whole(units))
}

// Call this as each note, rest or hold begins.
pub fn Groups.add_notes(edit self, units: Units, span: Span, now: Fraction) fails Overflow {
  claim @speeds() == (old self).speeds()

  if @unit() == plain_unit(@notes_per_beat) { @plain_played += units }
  same = StretchNadai.all_at(@notes_per_beat)
  @stretch_nadai = if @stretch_nadai == :empty or @stretch_nadai == same { same } else { :mixed }
  @add_member(Member { from: span.from, start: now, notes: units })
}

// Call this for a hold to the end of the cycle, so that no group is blamed for its stretch.
pub fn Groups.add_cycle_hold(edit self, length: Positive, end: Fraction) {
  @stretch_nadai = :mixed
  if @cycle_hold is none { @cycle_hold = CycleHold { length, end } }
}

fn Groups.add_member(edit self, member: Member) {
  claim @speeds() == (old self).speeds()

  edit group = @open_groups.last() else return

  // A repeat opens again for each pass, but is only written once.
  if group.members.last()?.from != member.from { group.members.push(member) }
}

pub fn Groups.open(edit self, speed: Positive, span: Span, now: Fraction, is_repeat: Bool = false)
    fails Overflow {
  claim if succeeds { @speeds() == (old self).speeds() + [speed] }

  @add_member(Member { from: span.from, start: now, notes: 0 })
  outside = @unit()
  unit = outside.over(speed)
  proof speeding_is_exact(unit, outside, @speeds(), speed, @notes_per_beat)
  fit = if is_repeat { no_speed } else { @closed_fits.get(span.from) else any_speed }
  if not fit.is_ruled_out { @fitting.push(@open_groups.size) }
  @open_groups.push(OpenGroup {
    span,
    speed,
    unit,
    notes_per_beat: @notes_per_beat,
    start: now,
    marks_before: @marks_played,
    plain_before: @plain_played,
    fit,
  })
}

pub fn Groups.close(edit self, count: Int?, span: Span, last_mark: Fraction, now: Fraction)
    fails Overflow {
  claim @speeds() == (old self).speeds()[..max((old self).speeds().size - 1, 0)]

  group = @open_groups.pop() else panic("the parser only closes a group that it opened")
  if @fitting.last() == @open_groups.size { _ = @fitting.pop() }
  has_mark = @marks_played > group.marks_before

  // A bracket just after a cycle's last mark belongs to that cycle.
  if has_mark and count is none and now != @cycle_start {
    @closed_fits[group.span.from] = group.fit
  }

  // Unless a mark parts a repeat's passes, this stretch has each of its notes more than once.
  if not has_mark and (count else 1) > 1 { @plain_played = group.plain_before }

  pass = Tally { ..group.tally(last_mark, now), span: group.span.through(span), has_mark, count }
  key = (pass.span.from, has_mark)
  if edit @closed.get(key) is some(tally) {
    tally.length = tally.length.plus(pass.length)
    tally.passes += 1
  } else {
    @closed[key] = pass
  }
}

// The groups that were played between the last mark and `now`, with the length of their notes at
// this nadai. Each comes before any that it's inside. The end of the phrase isn't at a mark.
pub fn Groups.tallies(
  self,
  last_mark: Fraction,
  now: Fraction,
  nadai: Count,
  is_at_mark: Bool = true,
) -> List<Tally> fails Overflow {
  var tallies = @closed.values()
  for group in reverse @open_groups {
    has_mark = is_at_mark or @marks_played > group.marks_before
    var tally = Tally { ..group.tally(last_mark, now), is_cut: true, has_mark }

    // In a repeat, the stretch may also have the end of this group's pass before.
    if @closed.position((group.span.from, true)) is some(at) {
      edit before = tallies[at]
      tally.own_notes += before.own_notes
      before.own_notes = tally.own_notes
      (tally.other_length, before.other_length) = (before.length, tally.length)
    }

    tallies.push(tally)
  }

  tallies.filter_map(tally => if tally.length.numerator > 0 { tally.at_nadai(nadai) } else { none })
}

// Adds the stretch that ends at `now` to the fit of each speed group with a mark in it.
pub fn Groups.fit_stretch(
  edit self,
  last_mark: Fraction,
  now: Fraction,
  gain: Gain,
  ends_cycle: Bool,
) {
  claim @speeds() == (old self).speeds()

  for depth in @fitting {
    group = @open_groups[depth]
    fit = group.fit.after(@note_beats(group, last_mark, now), gain) catch Overflow(_) { no_speed }
    @open_groups[depth].fit = fit
  }

  @fitting.retain(depth => not @open_groups[depth].fit.is_ruled_out)

  // Passes in different cycles are judged apart, so that a repeat around cycles changes no guess.
  if ends_cycle {
    @closed_fits.clear()
    @cycle_start = now
    return
  }

  // In mid-cycle, a stretch with a `*` can't be right, so these lengths needn't leave one out.
  for _, tally in @closed {
    edit fit = @closed_fits.get(tally.span.from) else continue
    fit = tally.fit.after(tally.length, gain) catch Overflow(_) { no_speed }
  }
}

// How long the notes of an open group have lasted in this stretch, in this pass and the one before.
// That leaves out a hold to the end of the cycle, which no speed changes.
fn Groups.note_beats(self, group: OpenGroup, last_mark: Fraction, now: Fraction) -> Fraction
    fails Overflow {
  var beats = whole(0)
  for part in [@closed.get((group.span.from, true)), group.tally(last_mark, now)] {
    tally = part else continue
    beats = beats.plus(tally.length)
    if @cycle_hold is some(hold) and hold.end == tally.end and tally.length.numerator > 0 {
      beats = beats.minus(hold.length)
    }
  }

  beats
}

// Call this after each mark.
pub fn Groups.clear_tallies(edit self) {
  @closed.clear()
  @stretch_nadai = :empty
  @plain_played = 0
  @cycle_hold = none
  @marks_played += 1
}

fn OpenGroup.tally(self, last_mark: Fraction, now: Fraction) -> Tally fails Overflow {
  is_cut = @start.is_less_than(last_mark)
  start = if is_cut { last_mark } else { @start }
  later = @members.partition_point(member => not start.is_less_than(member.start))
  closings = [start] + @members[later..].map(member => member.start)
  length = now.minus(start)
  first = @members.partition_point(member => member.start.is_less_than(start))
  Tally {
    span: @span,
    speed: @speed,
    unit: @unit,
    notes_per_beat: @notes_per_beat,
    is_cut,
    length,
    own_notes: @members[first..].sum(member => i128(member.notes)),
    fit: @fit,
    end: now,
    closings,
  }
}

// The same tally for notes that were played at this nadai, which needn't be the one that the group
// opened in. Returns none if they'd be too fine to reckon with, since a guess mustn't stop the
// notes.
fn Tally.at_nadai(take self, notes_per_beat: Count) -> Tally? {
  unit = rescaled(@unit, from: @notes_per_beat, to: notes_per_beat) catch Overflow(_) {
    return none
  }

  Tally { ..self, unit, notes_per_beat }
}

proof fn rescaling_is_exact(
  unit: Fraction,
  before: Fraction,
  plain: Ratio,
  from: Count,
  to: Count,
) {
  require has_value(before, plain.numerator, plain.denominator * from)
  require has_value(unit, before.numerator * from, before.denominator * to)
  claim has_value(unit, plain.numerator, plain.denominator * to)
}

proof fn speeding_is_exact(
  unit: Fraction,
  outside: Fraction,
  speeds: [Positive],
  speed: Positive,
  nadai: Count,
) {
  require is_exactly(outside, note_length(speeds, nadai))
  require has_value(
    unit,
    outside.numerator * speed.denominator,
    outside.denominator * speed.numerator,
  )
  claim is_exactly(unit, note_length(speeds + [speed], nadai))
}
