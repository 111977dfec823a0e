// Keeps what's needed to tell whether another speed would have made a group right in every stretch
// that it has played in. A speed is judged by its scale, which is how many times as long the
// group's notes would be.

import ./fraction { Fraction, Overflow, whole }

// How many beats a stretch's notes would have to gain for it to be right. It's negative if they'd
// have to lose some.
pub type Gain = exactly(Fraction) | at_most(Fraction) | under(Fraction) | impossible

// What the stretches so far ask of a scale.
pub type Fit {
  pub readonly is_ruled_out: Bool = false,
  pub readonly has_played: Bool = false,
  exactly: Fraction? = none,
  at_most: Fraction? = none,
  under: Fraction? = none,
}

// For a group that hasn't played yet.
pub const any_speed = Fit {}

// For a group that could only keep the speed that it has.
pub const no_speed = Fit { is_ruled_out: true }

pub fn Fit.allows(self, scale: Fraction) -> Bool {
  not @is_ruled_out
    and (@exactly is none or @exactly == scale)
    and not (@at_most is some(limit) and limit.is_less_than(scale))
    and not (@under is some(bound) and not scale.is_less_than(bound))
}

// Adds a stretch in which the group's notes lasted that many beats.
pub fn Fit.after(self, beats: Fraction, gain: Gain) -> Fit fails Overflow {
  if beats.numerator == 0 { return self }
  next = Fit { ..self, has_played: true }
  match gain {
    :exactly(more) => {
      scale = beats.plus(more).over(beats)

      // A scale of 1 says that the stretch is right as it is, so any other speed would spoil it.
      // Ruling the group out now saves later marks from visiting it.
      if scale != whole(1) and @allows(scale) { Fit { ..next, exactly: scale } } else { no_speed }
    }
    // Only a pickup asks this, so there's no earlier limit to keep.
    :at_most(more) => Fit { ..next, at_most: beats.plus(more).over(beats) }
    :under(more) => {
      bound = beats.plus(more).over(beats)
      if @under?.is_less_than(bound) == true { next } else { Fit { ..next, under: bound } }
    }
    :impossible => no_speed
  }
}
