// What a list of steps means, written for claims and never run. The reader is proved to give just
// this, so keep it plain, and don't have it call the code that it judges.

import ./fraction { Positive }
import ./parser { Step }
import ./pitches { Tone }
import ./ratio { Ratio, ratio_of }
import ./span { Span }
import ./tala { Count, Tala }

// A note with all of its holds so far. A rest has no tone.
pub spec data WrittenNote { tone: Tone?, start: Ratio, end: Ratio, span: Span }

pub spec data Score {
  // Of the groups that are open, outermost first.
  speeds: [Positive],
  length: Ratio,
  notes: [WrittenNote],
}

pub spec fn score_of(steps: [Step], tala: Tala) -> Score {
  last = steps.last() else return Score { speeds: [], length: ratio_of(0), notes: [] }
  score_of(steps[..steps.size - 1], tala).after(last, tala)
}

// Only notes, rests and holds take any time.
pub spec fn Score.after(self, step: Step, tala: Tala) -> Score {
  unit = note_length(@speeds, tala.notes_per_beat)
  match step.action {
    :strike(stroke) => @struck(stroke.tone, unit.times(stroke.units), step.span)
    :hold(units) => @held(unit.times(units), step.span)
    :retune(tone) => @retuned(tone, step.span)
    :open(speed) => Score { ..self, speeds: @speeds + [speed] }
    :close(_) => Score { ..self, speeds: @speeds[..max(@speeds.size - 1, 0)] }
    :mark(_) => self
  }
}

// All but the newest, which a hold could still make longer.
pub spec fn Score.finished_notes(self) -> [WrittenNote] { @notes[..max(@notes.size - 1, 0)] }

spec fn Score.struck(self, tone: Tone?, beats: Ratio, span: Span) -> Score {
  end = @length.plus(beats)
  Score { ..self, length: end, notes: @notes + [WrittenNote { tone, start: @length, end, span }] }
}

// A hold with nothing before it is a rest.
spec fn Score.held(self, beats: Ratio, span: Span) -> Score {
  last = @notes.last() else return @struck(none, beats, span)
  end = @length.plus(beats)
  Score {
    ..self,
    length: end,
    notes: @notes.with_item_at(@notes.size - 1, WrittenNote { ..last, end }),
  }
}

spec fn Score.retuned(self, tone: Tone, span: Span) -> Score {
  last = @notes.last() else return self
  Score { ..self, notes: @notes.with_item_at(@notes.size - 1, WrittenNote { ..last, tone, span }) }
}

// How many beats one note lasts, inside groups with these speeds.
pub spec fn note_length(speeds: [Positive], notes_per_beat: Count) -> Ratio {
  speed = speeds.last() else return Ratio { numerator: 1, denominator: notes_per_beat }
  outside = note_length(speeds[..speeds.size - 1], notes_per_beat)
  Ratio {
    numerator: outside.numerator * speed.denominator,
    denominator: outside.denominator * speed.numerator,
  }
}
