// Follows the groups as they're played, so as to guess which one explains a mismatch. No note or
// time depends on it.

import ./fits { Fit, Gain, any_speed, no_speed }
import ./fraction { Fraction, Overflow, Positive, whole }
import ./groups { Groups, Pace, plain_unit }
import ./parser { GroupKind }
import ./signs { Units }
import ./span { Span }
import ./suspects { Suspect, likeliest }
import ./tala { Count, Stretch }
import ./tally { Cut, Tally, TallyKind }

// Where a note, a rest, a hold or an inner group is written, when it began, and how many notes it
// counts as, which for a group is 0.
data Member { from: Int, start: Fraction, notes: Int }

// The pass of an open group that's being played.
data Pass {
  kind: GroupKind,
  span: Span,
  start: Fraction,
  // What `marks_played` and `plain_played` were as it opened.
  marks_before: Int,
  plain_before: i128,
  fit: Fit,
  // What's written directly inside it, in order.
  members: List<Member> = [],
}

// A hold to the end of the cycle, as it was played.
data CycleHold { length: Positive, end: Fraction }

// The notes, rests and holds since the last mark.
type Contents =
  | empty
  | at_one_nadai(Count)
  | at_several_nadais
  // Holds the first one.
  | with_cycle_hold(CycleHold)

pub type Guesser {
  // The speeds that the arranger has signs for.
  speeds: List<Positive>,
  marks_played: Int = 0,
  cycle_start: Fraction = whole(0),
  // One for each of the open groups in Groups, which has their paces. Outermost first.
  passes: List<Pass> = [],
  // The depths of those that another speed could still fit, so that a mark needn't visit the rest.
  fitting: List<Size> = [],
  // The fit of each speed group with a mark in it that has closed in this cycle, by its place in
  // the text. A repeat's next pass goes on from it.
  closed_fits: Map<Int, Fit> = Map(),

  // The rest are about the stretch since the last mark.
  contents: Contents = :empty,
  // How many notes of the plain length it has played just once, counting rests and holds.
  plain_played: i128 = 0,
  // In the order that they closed, by their place in the text and whether they have a mark in them.
  closed: Map<(Int, Bool), Tally> = Map(),
}

pub fn Guesser.new(speeds: [Positive]) -> Guesser { Guesser { speeds } }

// Call this as each note, rest or hold begins.
pub fn Guesser.add_notes(edit self, units: Units, span: Span, now: Fraction, groups: Groups)
    fails Overflow {
  nadai = groups.notes_per_beat
  if groups.unit() == plain_unit(nadai) { @plain_played += units }
  if @contents is :empty { @contents = :at_one_nadai(nadai) }
  if @contents is :at_one_nadai(first) and first != nadai { @contents = :at_several_nadais }
  @add_member(Member { from: span.from, start: now, notes: units })
}

pub fn Guesser.add_cycle_hold(edit self, length: Positive, end: Fraction) {
  if @contents is not :with_cycle_hold(_) {
    @contents = :with_cycle_hold(CycleHold { length, end })
  }
}

fn Guesser.add_member(edit self, member: Member) {
  edit pass = @passes.last() else return

  // A repeat opens again for each pass, but is only written once.
  if pass.members.last()?.from != member.from { pass.members.push(member) }
}

pub fn Guesser.open(edit self, kind: GroupKind, span: Span, now: Fraction) {
  @add_member(Member { from: span.from, start: now, notes: 0 })
  fit = if kind is :repeat { no_speed } else { @closed_fits.get(span.from) else any_speed }
  if not fit.is_ruled_out { @fitting.push(@passes.size) }
  @passes.push(Pass {
    kind,
    span,
    start: now,
    marks_before: @marks_played,
    plain_before: @plain_played,
    fit,
  })
}

pub fn Guesser.close(
  edit self,
  pace: Pace,
  count: Int,
  span: Span,
  last_mark: Fraction,
  now: Fraction,
) fails Overflow {
  pass = @passes.pop() else panic("the parser only closes a group that it opened")
  if @fitting.last() == @passes.size { _ = @fitting.pop() }
  has_mark = @marks_played > pass.marks_before
  kind: TallyKind = match (pass.kind, has_mark) {
    (:speed_group(_), false) => :whole_speed_group
    (:repeat, false) => :whole_repeat(count)
    (:speed_group(_), true) => {
      closings = if pass.start.is_less_than(last_mark) {
        pass.closings(last_mark)
      } else {
        List<Fraction>()
      }

      :cut_speed_group(Cut { fit: pass.fit, end: now, closings })
    }
    (:repeat, true) => :cut_repeat
  }

  // A bracket just after a cycle's last mark belongs to that cycle.
  if kind is :cut_speed_group(_) and now != @cycle_start { @closed_fits[pass.span.from] = pass.fit }

  // The stretch has each of this repeat's notes more than once.
  if kind is :whole_repeat(2..) { @plain_played = pass.plain_before }

  part = Tally { ..pass.tally(kind, pace, last_mark, now), span: pass.span.through(span) }
  key = (part.span.from, has_mark)
  if edit @closed.get(key) is some(tally) {
    tally.length = tally.length.plus(part.length)
    tally.passes += 1
  } else {
    @closed[key] = part
  }
}

// Call this at each mark, with the stretch that it ends, if any. If that's wrong, returns the group
// that's likeliest to explain it.
pub fn Guesser.pass_mark(edit self, ended: Stretch?, groups: Groups) -> Suspect? fails Overflow {
  var suspect: Suspect? = none
  if ended is some(stretch) {
    suspect = @suspect_for(stretch, groups)
    @fit_stretch(stretch)
  }

  // The guess and the fits have both read these, so the next stretch can begin.
  @closed.clear()
  @contents = :empty
  @plain_played = 0
  @marks_played += 1
  suspect
}

fn Guesser.suspect_for(self, stretch: Stretch, groups: Groups) -> Suspect? fails Overflow {
  :at_one_nadai(nadai) = @contents else return none
  if stretch.gap is none or has_just_overrun(stretch) { return none }
  is_at_mark = stretch.ending != :phrase
  tallies = @tallies(groups, stretch.start, stretch.end, nadai, is_at_mark)
  excess = stretch.written.minus(whole(stretch.due.beats))
  likeliest(tallies, excess, plain_unit(nadai), @plain_played, @speeds)
}

// Whether the stretch has run past an end of a cycle, and stops nearer to that than to the next, so
// that it may really be long. Only the end of the phrase is ever measured against a later cycle.
fn has_just_overrun(stretch: Stretch) -> Bool {
  stretch.due.beats > stretch.cycle_beats
    and stretch.gap is some(:short(beats))
    and Fraction { numerator: stretch.cycle_beats, denominator: 2 }.is_less_than(beats)
}

// The groups that were played between the last mark and `now`, with their paces at this nadai. Each
// comes before any that it's inside. The end of the phrase isn't at a mark.
fn Guesser.tallies(
  self,
  groups: Groups,
  last_mark: Fraction,
  now: Fraction,
  nadai: Count,
  is_at_mark: Bool = true,
) -> List<Tally> fails Overflow {
  var tallies = @closed.values()
  for depth, pass in reverse @passes {
    kind: TallyKind = match pass.kind {
      :speed_group(_) => {
        // One that's just left open at the end of the phrase isn't given a speed.
        has_mark = is_at_mark or @marks_played > pass.marks_before
        fit = if has_mark { pass.fit } else { no_speed }
        :cut_speed_group(Cut { fit, end: now, closings: pass.closings(last_mark) })
      }
      :repeat => :cut_repeat
    }

    var tally = pass.tally(kind, groups.open_groups[depth].pace, last_mark, now)

    // In a repeat, the stretch may also have the end of this group's pass before.
    if @closed.position((pass.span.from, true)) is some(at) {
      (length, own_notes) = (tallies[at].length, tallies[at].own_notes)
      tallies[at].add_other_part(tally.length, tally.own_notes)
      tally.add_other_part(length, own_notes)
    }

    tallies.push(tally)
  }

  // A group whose notes would be too fine to reckon with is left out, and doesn't stop the notes.
  tallies.filter_map(tally => {
    if tally.length.numerator <= 0 { return none }
    pace = tally.pace.at_nadai(nadai) catch Overflow(_) { return none }
    Tally { ..tally, pace }
  })
}

// What would make the stretch right.
fn Guesser.gain_needed(self, stretch: Stretch) -> Gain fails Overflow {
  lack = whole(stretch.due.beats).minus(stretch.written)
  if stretch.due.may_be_short { return :at_most(lack) }
  :with_cycle_hold(hold) = @contents else return :exactly(lack)

  // A hold to the end of the cycle gives up whatever the notes gain, so long as it keeps some time.
  // That only helps if it comes last, and the mark is for the end of a cycle too.
  is_at_cycle_end = lack.to_int() is some(beats) and beats % stretch.cycle_beats == 0
  if hold.end == stretch.end and is_at_cycle_end and stretch.ends_cycle {
    :under(lack.plus(hold.length))
  } else {
    :impossible
  }
}

// Adds the stretch to the fit of each speed group with a mark in it.
fn Guesser.fit_stretch(edit self, stretch: Stretch) {
  if stretch.ends_cycle { @cycle_start = stretch.end }

  // Most marks are in no group that another speed could fit.
  if @fitting.is_empty() and @closed_fits.is_empty() { return }

  // A guess is only a hint, so a stretch that's too fine to reckon with mustn't stop the notes.
  gain = @gain_needed(stretch) catch Overflow(_) { :impossible }
  for depth in @fitting {
    pass = @passes[depth]
    fit = pass.fit.after(@note_beats(pass, stretch), gain) catch Overflow(_) { no_speed }
    @passes[depth].fit = fit
  }

  @fitting.retain(depth => not @passes[depth].fit.is_ruled_out)

  // Passes in different cycles are judged apart, so that a repeat around cycles changes no guess.
  if stretch.ends_cycle { return @closed_fits.clear() }

  // In mid-cycle, a stretch with a `*` can't be right, so these lengths needn't leave one out.
  for _, tally in @closed {
    :cut_speed_group(cut) = tally.kind else continue
    edit fit = @closed_fits.get(tally.span.from) else continue
    fit = cut.fit.after(tally.length, gain) catch Overflow(_) { no_speed }
  }
}

// How long the notes of an open group have lasted in this stretch, in this pass and the one before.
fn Guesser.note_beats(self, pass: Pass, stretch: Stretch) -> Fraction fails Overflow {
  var beats = whole(0)
  if @closed.get((pass.span.from, true)) is some(before) and before.kind is :cut_speed_group(cut) {
    beats = @plus_notes(beats, before.length, cut.end)
  }

  @plus_notes(beats, stretch.end.minus(pass.start_since(stretch.start)), stretch.end)
}

// Adds a part of a group, less any hold to the end of the cycle at its end, which no speed changes.
fn Guesser.plus_notes(self, beats: Fraction, length: Fraction, end: Fraction) -> Fraction
    fails Overflow {
  total = beats.plus(length)
  if @contents is :with_cycle_hold(hold) and hold.end == end and length.numerator > 0 {
    total.minus(hold.length)
  } else {
    total
  }
}

// When its part in this stretch began.
fn Pass.start_since(self, last_mark: Fraction) -> Fraction {
  if @start.is_less_than(last_mark) { last_mark } else { @start }
}

// The times in this stretch at which it could have been closed.
fn Pass.closings(self, last_mark: Fraction) -> List<Fraction> {
  start = @start_since(last_mark)
  later = @members.partition_point(member => not start.is_less_than(member.start))
  [start] + @members[later..].map(member => member.start)
}

fn Pass.tally(self, take kind: TallyKind, pace: Pace, last_mark: Fraction, now: Fraction) -> Tally
    fails Overflow {
  start = @start_since(last_mark)
  first = @members.partition_point(member => member.start.is_less_than(start))
  own_notes = @members[first..].sum(member => i128(member.notes))
  Tally { span: @span, kind, pace, length: now.minus(start), own_notes }
}
