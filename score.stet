// What a list of steps means, written for claims and never run. The reader is proved to give just
// this, so keep it plain, and don't have it call the code that it judges.

import ./fraction { Fraction, Positive }
import ./parser { Step }
import ./pitches { Tone }
import ./ratio { Ratio, ratio_of }
import ./span { Span }
import ./tala { Count, Ending, Sections, Tala }

// A note with all of its holds so far. A rest has no tone.
pub spec data WrittenNote { tone: Tone?, start: Ratio, end: Ratio, span: Span }

// A hold to the end of the cycle, as it was first played. `from` is where its sign begins.
pub spec data WrittenCycleHold { from: Int, beats: Ratio }

// A mark that ends a stretch of the wrong length.
pub spec data WrongMark { mark: Span, cycle: Int, start: Ratio, expected: Int, written: Ratio }

pub spec data WrittenWords { text: Text, time: Ratio, span: Span }

// A tala that begins, at its sign or at the end of a pickup.
pub spec data WrittenNotice { time: Ratio, sections: Sections }

pub spec data Score {
  // The tala and the nadai that are in force.
  tala: Tala,
  // Of the groups that are open, outermost first.
  speeds: [Positive] = [],
  // What was in force as each of them opened.
  opened_in: [Tala] = [],
  length: Ratio = ratio_of(0),
  notes: [WrittenNote] = [],
  cycle_holds: [WrittenCycleHold] = [],
  // When the last mark was, and the cycle and the section that it began. A pickup is cycle 0.
  last_mark: Ratio = ratio_of(0),
  cycle: Int = 1,
  section: Int = 0,
  wrong_marks: [WrongMark] = [],
  words: [WrittenWords] = [],
  notices: [WrittenNotice] = [],
} where 0 <= section < tala.sections.size

pub spec fn score_of(steps: [Step], tala: Tala) -> Score {
  last = steps.last() else return Score { tala }
  score_of(steps[..steps.size - 1], tala).after(last)
}

// Only notes, rests and holds take any time.
pub spec fn Score.after(self, step: Step) -> Score {
  match step.action {
    :strike(stroke) => @struck(stroke.tone, @length_of(stroke.units), step.span)
    :hold(units) => @held(@length_of(units), step.span)
    :cycle_hold => @held_to_cycle_end(step.span)
    :retune(tone) => @retuned(tone, step.span)
    :open(:speed_group(speed)) => @opened(speed)
    :open(:repeat) => @opened(Fraction { numerator: 1, denominator: 1 })
    :close(_) => @closed()
    :go_back(_) => @closed().back_in(@opened_in.last() else @tala, step.span)
    :pickup => Score { ..self, cycle: 0 }
    :mark(:cycle) if @cycle == 0 => @in_new_tala(@tala.sections, step.span)
    :mark(ending) => @marked(ending, step.span)
    :nadai(notes_per_beat) => @in_nadai(notes_per_beat)
    :tala(sections) => @in_new_tala(sections, step.span)
    :words(text) => Score {
      ..self,
      words: @words + [WrittenWords { text, time: @length, span: step.span }],
    }
  }
}

// How many beats that many notes would last here.
pub spec fn Score.length_of(self, units: Int) -> Ratio {
  note_length(@speeds, @tala.notes_per_beat).times(units)
}

// All but the newest, which a hold could still make longer.
pub spec fn Score.finished_notes(self) -> [WrittenNote] { @notes[..max(@notes.size - 1, 0)] }

pub spec fn Score.struck(self, tone: Tone?, beats: Ratio, span: Span) -> Score {
  end = @length.plus(beats)
  Score { ..self, length: end, notes: @notes + [WrittenNote { tone, start: @length, end, span }] }
}

// A hold with nothing before it is a rest.
pub spec fn Score.held(self, beats: Ratio, span: Span) -> Score {
  last = @notes.last() else return @struck(none, beats, span)
  end = @length.plus(beats)
  Score {
    ..self,
    length: end,
    notes: @notes.with_item_at(@notes.size - 1, WrittenNote { ..last, end }),
  }
}

// Its length is worked out when it's first played, so that the passes of a repeat last alike.
pub spec fn Score.held_to_cycle_end(self, span: Span) -> Score {
  if @first_held(span.from) is some(beats) { return @held(beats, span) }
  hold = WrittenCycleHold { from: span.from, beats: @rest_of_cycle() }
  Score { ..@held(hold.beats, span), cycle_holds: @cycle_holds + [hold] }
}

// How long the sign that begins there held for, if it has been played.
pub spec fn Score.first_held(self, from: Int) -> Ratio? {
  @cycle_holds.first_where(hold => hold.from == from)?.beats
}

spec fn Score.retuned(self, tone: Tone, span: Span) -> Score {
  last = @notes.last() else return self
  Score { ..self, notes: @notes.with_item_at(@notes.size - 1, WrittenNote { ..last, tone, span }) }
}

pub spec fn Score.opened(self, speed: Positive) -> Score {
  Score { ..self, speeds: @speeds + [speed], opened_in: @opened_in + [@tala] }
}

pub spec fn Score.closed(self) -> Score {
  Score {
    ..self,
    speeds: @speeds[..max(@speeds.size - 1, 0)],
    opened_in: @opened_in[..max(@opened_in.size - 1, 0)],
  }
}

pub spec fn Score.in_nadai(self, notes_per_beat: Count) -> Score {
  Score { ..self, tala: Tala { ..@tala, notes_per_beat } }
}

// A repeat's closing bracket counts as a tala sign if going back changes the sections.
pub spec fn Score.back_in(self, tala: Tala, bracket: Span) -> Score {
  back = @in_nadai(tala.notes_per_beat)
  if tala.sections == @tala.sections { back } else { back.in_new_tala(tala.sections, bracket) }
}

// The time since the last mark.
pub spec fn Score.stretch(self) -> Ratio { @length.minus(@last_mark) }

// The time until the first end of a cycle that's still to come, counting from the last mark.
pub spec fn Score.rest_of_cycle(self) -> Ratio {
  due = @tala.sections[@section..].sum()
  ratio_of(due + @cycle_ends_reached(due) * @tala.sections.sum()).minus(@stretch())
}

// How many ends of cycles the stretch has reached, if the first was due after this many beats.
pub spec fn Score.cycle_ends_reached(self, due: Int) -> Int {
  overrun = @stretch().rounded_down() - due
  if overrun >= 0 { overrun / max(@tala.sections.sum(), 1) + 1 } else { 0 }
}

pub spec fn Score.marked(self, ending: Ending, mark: Span) -> Score {
  if @cycle == 0 {
    return if ending == :cycle { @after_pickup(mark) } else { self }
  }

  (sections, written) = (@tala.sections, @stretch())
  is_restated = written.numerator == 0 and (ending == :section or @section == 0)
  if is_restated { return self }

  next = if ending == :section { @section + 1 } else { sections.size }
  due = sections[@section..next].sum()

  more_cycles = @cycles_run_on(ending, due)
  expected = due + more_cycles * sections.sum()
  wrong = WrongMark { mark, cycle: @cycle + more_cycles, start: @last_mark, expected, written }
  Score {
    ..self,
    last_mark: @length,
    cycle: if next == sections.size { @cycle + 1 } else { @cycle },
    section: if next == sections.size { 0 } else { next },
    wrong_marks: if written.is_same_as(ratio_of(expected)) {
      @wrong_marks
    } else {
      @wrong_marks + [wrong]
    },
  }
}

// A pickup may last from nothing to a whole cycle.
pub spec fn Score.after_pickup(self, mark: Span) -> Score {
  (expected, written) = (@tala.sections.sum(), @stretch())
  wrong = WrongMark { mark, cycle: 0, start: @last_mark, expected, written }
  Score {
    ..self,
    last_mark: @length,
    cycle: 1,
    wrong_marks: if written.rounded_up() > expected {
      @wrong_marks + [wrong]
    } else {
      @wrong_marks
    },
  }
}

// The cycle before it is checked under the old tala.
pub spec fn Score.in_new_tala(self, sections: Sections, sign: Span) -> Score {
  Score {
    ..@marked(:cycle, sign),
    tala: Tala { ..@tala, sections },
    last_mark: @length,
    section: 0,
    notices: @notices + [WrittenNotice { time: @length, sections }],
  }
}

// The end of the phrase is measured against the first end of a cycle that it hasn't passed.
pub spec fn Score.cycles_run_on(self, ending: Ending, due: Int) -> Int {
  overrun = if ending == :phrase { @stretch().rounded_up() - due } else { 0 }
  if overrun > 0 { overrun.ceil_div(max(@tala.sections.sum(), 1)) } else { 0 }
}

// How many beats one note lasts, inside groups with these speeds.
pub spec fn note_length(speeds: [Positive], notes_per_beat: Count) -> Ratio {
  plain = in_plain_notes(speeds)
  Ratio { numerator: plain.numerator, denominator: plain.denominator * notes_per_beat }
}

// The same, counted in plain notes.
pub spec fn in_plain_notes(speeds: [Positive]) -> Ratio {
  claim result.numerator > 0

  speed = speeds.last() else return ratio_of(1)
  outside = in_plain_notes(speeds[..speeds.size - 1])
  Ratio {
    numerator: outside.numerator * speed.denominator,
    denominator: outside.denominator * speed.numerator,
  }
}
