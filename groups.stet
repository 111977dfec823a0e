// Keeps track of the groups that are open, which decide how long a note lasts, and of the time that
// each group has taken since the last mark.

import ./fraction { Fraction, Overflow, Positive, whole }
import ./ratio { is_exactly }
import ./score { note_length }
import ./signs { Units }
import ./span { Span }
import ./tala { Count }

// The part of one written group that was played since the last mark.
pub data Tally {
  // From bracket to bracket, or just the first one if the group is still open.
  span: Span,
  speed: Positive,
  // The length of one of its notes, in beats.
  unit: Positive,
  // Whether it began before the last mark, or is still open at this one.
  is_cut: Bool,
  // Whether it has closed with a mark in it, even one that comes before its first note.
  has_mark: Bool = false,
  // Its count, if it's a repeat that has closed.
  count: Int? = none,
  // How many times it was played, and for how many beats in all.
  passes: Int = 1,
  length: Fraction,
  // When this part ends, and the times at which it could have been closed instead.
  end: Fraction,
  closings: List<Fraction>,
}

// Where a note, a rest, a hold or an inner group is written, and when it began.
data Member { from: Int, start: Fraction }

data OpenGroup {
  span: Span,
  speed: Positive,
  unit: Positive,
  start: Fraction,
  marks_before: Int,
  // What's written directly inside it, in order.
  members: List<Member> = [],
}

pub type Groups {
  pub readonly notes_per_beat: Count,
  pub readonly plain_unit: Positive,
  // How many notes of that length were played since the last mark, counting rests and holds.
  pub readonly plain_played: i128 = 0,
  marks_played: Int = 0,
  // Outermost first.
  open_groups: List<OpenGroup> = [],
  // In the order that they closed, by their place in the text and whether they're cut.
  closed: Map<(Int, Bool), Tally> = Map(),
}
  claim is_exactly(@plain_unit, note_length([], @notes_per_beat))
  claim every depth, group in @open_groups {
    is_exactly(group.unit, note_length(speeds_in(@open_groups[..=depth]), @notes_per_beat))
  }
  claim every method { @notes_per_beat == old @notes_per_beat }

spec fn speeds_in(groups: [OpenGroup]) -> [Positive] { groups.map(group => group.speed) }

pub spec fn Groups.speeds(self) -> [Positive] { speeds_in(@open_groups) }

pub fn Groups.new(notes_per_beat: Count) -> Groups {
  claim result.notes_per_beat == notes_per_beat and result.speeds() == []

  Groups { notes_per_beat, plain_unit: Fraction { numerator: 1, denominator: notes_per_beat } }
}

// The length of one note at the current speed, in beats.
pub fn Groups.unit(self) -> Positive {
  claim is_exactly(result, note_length(@speeds(), @notes_per_beat))

  @open_groups.last()?.unit else @plain_unit
}

// The length of that many notes at the current speed, in beats.
pub fn Groups.length_of(self, units: Units) -> Positive fails Overflow {
  claim if succeeds {
    is_exactly(result, note_length(@speeds(), @notes_per_beat).times(units))
  }

  @unit().times(whole(units))
}

// Call this as each note, rest or hold begins.
pub fn Groups.add_notes(edit self, units: Units, span: Span, now: Fraction) {
  claim @speeds() == (old self).speeds()

  if @unit() == @plain_unit { @plain_played += units }
  @add_member(span, now)
}

fn Groups.add_member(edit self, span: Span, now: Fraction) {
  claim @speeds() == (old self).speeds()

  edit group = @open_groups.last() else return

  // A repeat opens again for each pass, but is only written once.
  if group.members.last()?.from != span.from {
    group.members.push(Member { from: span.from, start: now })
  }
}

pub fn Groups.open(edit self, speed: Positive, span: Span, now: Fraction) fails Overflow {
  claim if succeeds { @speeds() == (old self).speeds() + [speed] }

  @add_member(span, now)
  unit = @unit().over(speed)
  @open_groups.push(OpenGroup { span, speed, unit, start: now, marks_before: @marks_played })
}

pub fn Groups.close(edit self, count: Int?, span: Span, last_mark: Fraction, now: Fraction)
    fails Overflow {
  claim @speeds() == (old self).speeds()[..max((old self).speeds().size - 1, 0)]

  group = @open_groups.pop() else panic("the parser only closes a group that it opened")
  has_mark = @marks_played > group.marks_before
  pass = Tally { ..group.tally(last_mark, now), span: group.span.through(span), has_mark, count }
  key = (pass.span.from, pass.is_cut)
  if edit @closed.get(key) is some(tally) {
    tally.length = tally.length.plus(pass.length)
    tally.passes += 1
  } else {
    @closed[key] = pass
  }
}

// The groups that were played between the last mark and one at `now`. Each comes before any that
// it's inside.
pub fn Groups.tallies(self, last_mark: Fraction, now: Fraction) -> List<Tally> fails Overflow {
  var tallies = @closed.values()
  for group in reverse @open_groups {
    tallies.push(Tally { ..group.tally(last_mark, now), is_cut: true })
  }

  tallies.filter(tally => tally.length.numerator > 0)
}

// Call this after each mark.
pub fn Groups.clear_tallies(edit self) {
  @closed.clear()
  @plain_played = 0
  @marks_played += 1
}

fn OpenGroup.tally(self, last_mark: Fraction, now: Fraction) -> Tally fails Overflow {
  is_cut = @start.is_less_than(last_mark)
  start = if is_cut { last_mark } else { @start }
  later = @members.partition_point(member => not start.is_less_than(member.start))
  closings = [start] + @members[later..].map(member => member.start)
  length = now.minus(start)
  Tally { span: @span, speed: @speed, unit: @unit, is_cut, length, end: now, closings }
}
