// Keeps track of the groups that are open, which decide how long a note lasts.

import ./fraction { Fraction, Overflow, Positive, has_value, whole }
import ./signs { Units }

pub type Groups {
  // The length of one note, in beats, at the current speed.
  pub readonly unit: Positive,
  // What `unit` was before each group that's still open, outermost first.
  outer_units: List<Positive> = [],
}

pub fn Groups.new(plain_unit: Positive) -> Groups { Groups { unit: plain_unit } }

// The length of that many notes at the current speed, in beats.
pub fn Groups.length_of(self, units: Units) -> Positive fails Overflow {
  claim if succeeds {
    has_value(result, @unit.numerator * units, @unit.denominator)
  }

  @unit.times(whole(units))
}

pub fn Groups.open(edit self, speed: Positive) fails Overflow {
  unit = @unit.over(speed)
  @outer_units.push(@unit)
  @unit = unit
}

pub fn Groups.close(edit self) {
  @unit = @outer_units.pop() else panic("the parser only closes a group that it opened")
}
