// Keeps track of the nadai and the groups that are open, which decide how long a note lasts.

import ./fraction { Fraction, Overflow, Positive, has_value, whole }
import ./ratio { Ratio, is_exactly }
import ./score { in_plain_notes, note_length }
import ./signs { Units }
import ./tala { Count, Sections, Tala }

// A group's speed, and the length of one of its notes, in beats, at this nadai.
pub data Pace { speed: Positive, unit: Positive, notes_per_beat: Count }

// The pace is at the nadai that the group opened in. Keeping that, and not the pace now, saves a
// nadai sign from visiting every open group. The sections too are those that it opened in.
pub data OpenGroup { pace: Pace, sections: Sections }

pub type Groups {
  pub readonly notes_per_beat: Count,
  // Outermost first.
  pub readonly open_groups: List<OpenGroup> = [],
}
  claim every depth, group in @open_groups {
    is_exactly(
      group.pace.unit,
      note_length(speeds_in(@open_groups[..=depth]), group.pace.notes_per_beat),
    )
  }
  claim every method except [set_nadai] { @notes_per_beat == old @notes_per_beat }

spec fn speeds_in(groups: [OpenGroup]) -> [Positive] { groups.map(group => group.pace.speed) }

pub spec fn Groups.speeds(self) -> [Positive] { speeds_in(@open_groups) }

pub spec fn Groups.opened_in(self) -> [Tala] { @open_groups.map(group => group.opened_in()) }

// What was in force as the group began, which is what a repeat goes back to.
pub fn OpenGroup.opened_in(take self) -> Tala {
  Tala { sections: @sections, notes_per_beat: @pace.notes_per_beat }
}

pub fn Groups.new(notes_per_beat: Count) -> Groups {
  claim result.notes_per_beat == notes_per_beat and result.speeds() == []

  Groups { notes_per_beat }
}

// The length of a note that's in no group, in beats.
pub fn plain_unit(notes_per_beat: Count) -> Positive {
  Fraction { numerator: 1, denominator: notes_per_beat }
}

// The same pace at another nadai.
pub fn Pace.at_nadai(self, notes_per_beat: Count) -> Pace fails Overflow {
  claim if succeeds {
    has_value(result.unit, @unit.numerator * @notes_per_beat, @unit.denominator * notes_per_beat)
  }

  if notes_per_beat == @notes_per_beat { return self }
  unit = @unit.times(Fraction { numerator: @notes_per_beat, denominator: notes_per_beat })
  Pace { speed: @speed, unit, notes_per_beat }
}

pub fn Groups.set_nadai(edit self, notes_per_beat: Count) {
  claim @notes_per_beat == notes_per_beat and @speeds() == (old self).speeds()

  @notes_per_beat = notes_per_beat
}

// The length of one note at the current speed, in beats.
pub fn Groups.unit(self) -> Positive fails Overflow {
  claim if succeeds { is_exactly(result, note_length(@speeds(), @notes_per_beat)) }

  pace = @open_groups.last()?.pace else return plain_unit(@notes_per_beat)
  unit = pace.at_nadai(@notes_per_beat).unit
  proof rescaling_is_exact(
    unit,
    pace.unit,
    in_plain_notes(@speeds()),
    pace.notes_per_beat,
    @notes_per_beat,
  )
  unit
}

// The length of that many notes at the current speed, in beats.
pub fn Groups.length_of(self, units: Units) -> Positive fails Overflow {
  claim if succeeds {
    is_exactly(result, note_length(@speeds(), @notes_per_beat).times(units))
  }

  @unit().times(whole(units))
}

// `sections` are those of the tala that's in force.
pub fn Groups.open(edit self, speed: Positive, take sections: Sections) fails Overflow {
  claim if succeeds { @speeds() == (old self).speeds() + [speed] }

  outside = @unit()
  unit = outside.over(speed)
  proof speeding_is_exact(unit, outside, @speeds(), speed, @notes_per_beat)
  pace = Pace { speed, unit, notes_per_beat: @notes_per_beat }
  @open_groups.push(OpenGroup { pace, sections })
}

// Ends the innermost group, and returns it.
pub fn Groups.close(edit self) -> OpenGroup {
  claim @speeds() == (old self).speeds()[..max((old self).speeds().size - 1, 0)]

  @open_groups.pop() else panic("the parser only closes a group that it opened")
}

proof fn rescaling_is_exact(
  unit: Fraction,
  before: Fraction,
  plain: Ratio,
  from: Count,
  to: Count,
) {
  require has_value(before, plain.numerator, plain.denominator * from)
  require has_value(unit, before.numerator * from, before.denominator * to)
  claim has_value(unit, plain.numerator, plain.denominator * to)
}

proof fn speeding_is_exact(
  unit: Fraction,
  outside: Fraction,
  speeds: [Positive],
  speed: Positive,
  nadai: Count,
) {
  require is_exactly(outside, note_length(speeds, nadai))
  require has_value(
    unit,
    outside.numerator * speed.denominator,
    outside.denominator * speed.numerator,
  )
  claim is_exactly(unit, note_length(speeds + [speed], nadai))
}
