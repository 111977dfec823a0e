// What a list of steps means, written for claims and never run. The reader is proved to give just
// this, so keep it plain, and don't have it call the code that it judges.

import ./fraction { Positive }
import ./parser { Step }
import ./ratio { Ratio, ratio_of }
import ./tala { Count, Tala }

pub spec data Score {
  // Of the groups that are open, outermost first.
  speeds: [Positive],
  length: Ratio,
}

pub spec fn score_of(steps: [Step], tala: Tala) -> Score {
  last = steps.last() else return Score { speeds: [], length: ratio_of(0) }
  score_of(steps[..steps.size - 1], tala).after(last, tala)
}

// Only notes, rests and holds take any time.
pub spec fn Score.after(self, step: Step, tala: Tala) -> Score {
  unit = note_length(@speeds, tala.notes_per_beat)
  match step.action {
    :strike(stroke) => Score { ..self, length: @length.plus(unit.times(stroke.units)) }
    :hold(units) => Score { ..self, length: @length.plus(unit.times(units)) }
    :open(speed) => Score { ..self, speeds: @speeds + [speed] }
    :close(_) => Score { ..self, speeds: @speeds[..max(@speeds.size - 1, 0)] }
    :retune(_) | :mark(_) => self
  }
}

// How many beats one note lasts, inside groups with these speeds.
pub spec fn note_length(speeds: [Positive], notes_per_beat: Count) -> Ratio {
  speed = speeds.last() else return Ratio { numerator: 1, denominator: notes_per_beat }
  outside = note_length(speeds[..speeds.size - 1], notes_per_beat)
  Ratio {
    numerator: outside.numerator * speed.denominator,
    denominator: outside.denominator * speed.numerator,
  }
}
