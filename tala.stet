// The rhythmic cycle, and the check of the marks that are written for it. The check only reads the
// time, so it can't pad or move a note.

import ./fraction { Fraction, Overflow, Positive, has_value, is_sum, whole }
import ./ratio {
  compares_alike, difference_is_exact, is_exactly, ratio_of, rounds_alike, rounds_down_alike,
}
import ./score { Score, WrittenNotice, WrongMark }
import ./span { Span }
import ./suspects { Suspect }

pub type Count = u32 where it >= 1
pub type Sections = List<Count> where it.size >= 1, "a tala needs a section"

pub data Tala {
  // The beats in each section that he ends with a mark. Adi tala has 4, 2 and 2.
  sections: Sections,
  // How many plain notes make a beat: 1 in the first speed, 4 in most songs, 3 in tisra nadai.
  notes_per_beat: Count,
}

// What a mark says has just ended.
pub type Ending = section | cycle | phrase

// In beats.
pub type Gap = short(Positive) | long(Positive)

// The stretch from one mark to the next doesn't last as long as the tala says.
pub data Mismatch {
  // The mark that ends the stretch, or an empty span at the end of the phrase.
  mark: Span,
  // The cycle that this mark is in, counting from 1. A pickup is cycle 0.
  cycle: Int,
  // When the stretch begins.
  start: Fraction,
  // How many beats it should have, and how many it has.
  expected: Int,
  written: Fraction,
  gap: Gap,
  // The group that most likely explains it, unless the plain notes are likelier.
  suspect: Suspect? = none,
}

Mismatch is Shown {
  fn text(self) -> Text {
    gap = match @gap {
      :short(beats) => "short by {beats}"
      :long(beats) => "long by {beats}"
    }

    "cycle {@cycle} is {gap}, with {@written} of {@expected.with_noun("beat", "beats")} up to here"
  }
}

// Whether the mismatch has the right mark and figures. This says nothing of its suspect.
pub spec fn Mismatch.reports(self, wrong: WrongMark) -> Bool {
  @mark == wrong.mark
    and @cycle == wrong.cycle
    and @expected == wrong.expected
    and is_exactly(@start, wrong.start)
    and is_exactly(@written, wrong.written)
    and is_gap(@gap, @written, whole(@expected))
}

spec fn is_gap(gap: Gap, written: Fraction, expected: Fraction) -> Bool {
  match gap {
    :short(beats) => is_sum(expected, written, beats)
    :long(beats) => is_sum(written, expected, beats)
  }
}

// Whether there's one mismatch for each wrong mark, in order, and no other.
pub spec fn report_all(mismatches: [Mismatch], wrong_marks: [WrongMark]) -> Bool {
  mismatches.size == wrong_marks.size
    and every at, mismatch in mismatches { mismatch.reports(wrong_marks[at]) }
}

// A cycle with these sections begins at this time, so a metronome should start again there.
pub data Notice { time: Fraction, sections: Sections }

// Whether a metronome that follows this notice begins a cycle at that time.
pub spec fn Notice.has_cycle_at(self, time: Fraction) -> Bool {
  is_at_beat(time, 0, @time, @sections)
}

// Whether there's one notice for each tala that began, in order, and no other.
pub spec fn announce_all(notices: [Notice], written: [WrittenNotice]) -> Bool {
  notices.size == written.size and every at, notice in notices {
    is_exactly(notice.time, written[at].time) and notice.sections == written[at].sections
  }
}

// Where the last mark was, in the tala and in time.
pub type Position {
  pub readonly sections: Sections,
  // When this tala began.
  pub readonly began: ProofOnly<Fraction> = proof_only(whole(0)),
  cycle: Int = 1,
  // The section that's being written.
  section: Size = 0,
  pub readonly last_mark: Fraction = whole(0),
} where section < sections.size

pub fn Position.new(sections: Sections) -> Position {
  claim result.sections == sections and result.is_in_time()

  Position { sections }
}

pub fn Position.begin_pickup(edit self) { @cycle = 0 }

pub fn Position.is_in_pickup(self) -> Bool { @cycle == 0 }

pub fn Position.is_in_first_section(self) -> Bool { @section == 0 }

pub fn Position.cycle_beats(self) -> Int { beats_in(@sections) }

// Begins a tala at its first section. Call this once the cycle before it has been checked.
pub fn Position.begin_tala(edit self, take sections: Sections, now: Fraction) {
  claim @is_in_time()

  self = Position { sections, began: proof_only(now), cycle: @cycle, last_mark: now }
}

// Whether `time` is this many beats after the start of some cycle, in a tala that began at `began`.
spec fn is_at_beat(time: Fraction, beat: Int, began: Fraction, sections: [Count]) -> Bool {
  beats = beats_between(began, time)
  is_later_by(time, began, beats) and sections.sum() > 0 and (beats - beat) % sections.sum() == 0
}

// Leaves out any part of a beat.
spec fn beats_between(start: Fraction, end: Fraction) -> Int {
  (end.numerator * start.denominator - start.numerator * end.denominator)
    / (end.denominator * start.denominator)
}

// Whether `time` is exactly this many beats after `start`.
spec fn is_later_by(time: Fraction, start: Fraction, beats: Int) -> Bool {
  has_value(time, start.numerator + beats * start.denominator, start.denominator)
}

// Whether the last mark fell just where a metronome would put it.
pub spec fn Position.is_in_time(self) -> Bool {
  is_at_beat(@last_mark, @sections[..@section].sum(), @began, @sections)
}

pub spec fn Position.follows(self, score: Score) -> Bool {
  @sections == score.tala.sections
    and @cycle == score.cycle
    and @section == score.section
    and is_exactly(@last_mark, score.last_mark)
}

// Measures the stretch from the last mark to a mark at `now`. A section mark ends one section, and
// the others end all that are left in the cycle.
pub fn Position.check(
  edit self,
  ending: Ending,
  now: Fraction,
  mark: Span,
  score: ProofOnly<Score>,
) -> Mismatch? fails Overflow {
  proved require @follows(score) and is_exactly(now, score.length) and not @is_in_pickup()

  spec marked = score.marked(ending, mark)
  spec beats_due = if ending == :section {
    old @sections[@section..=@section].sum()
  } else {
    old @sections[@section..].sum()
  }

  spec is_restated =
    is_later_by(now, old @last_mark, 0) and (ending == :section or old @section == 0)

  claim @sections == old @sections and @began == old @began

  // It finds just what the score does.
  claim if succeeds { @follows(marked) and reports_change(result, score, marked) }

  // A written mark is reported exactly when its stretch isn't as long as the tala says.
  claim if succeeds and ending != :phrase and not is_restated {
    (result is none) == is_later_by(now, old @last_mark, beats_due)
  }

  // Right or wrong, the next stretch is measured from here.
  claim if succeeds and not is_restated {
    @last_mark == now
      and @section == if ending == :section { (old @section + 1) % @sections.size } else { 0 }
  }

  // Whatever that rule says, a phrase can't drift from the tala without a report.
  claim if succeeds and result is none and (old self).is_in_time() {
    @is_in_time() and (ending == :section or is_at_beat(now, 0, @began, @sections))
  }

  start = @last_mark
  written = now.minus(start)
  proof difference_is_exact(now, start, written, score.length, score.last_mark)
  proof compares_alike(written, score.stretch(), 0)
  proof rounds_alike(written, score.stretch())
  spec beat = @sections[..@section].sum()
  proof moves_on(now, start, 0, beat, @began, @sections)

  // Lines often begin with the mark that the line before ended with.
  if written.numerator == 0 and (ending == :section or @section == 0) { return none }

  next_section = if ending == :section { @section + 1 } else { @sections.size }
  due = beats_in(@sections[@section..next_section])

  // No mark says that the phrase ends in this cycle, so it may run on through whole ones.
  cycle_beats = beats_in(@sections)
  beats_begun = written.numerator.ceil_div(written.denominator)
  more_cycles = if ending == :phrase and beats_begun > due {
    (beats_begun - due).ceil_div(cycle_beats)
  } else {
    0
  }

  expected = Int.of(due + i128(more_cycles) * cycle_beats) else fail Overflow {}
  cycle = @cycle.checked_add(more_cycles) else fail Overflow {}
  gap = gap_between(written, expected)

  // The score expects as many beats.
  prove more_cycles == score.cycles_run_on(ending, due)
  prove expected == due + score.cycles_run_on(ending, due) * score.tala.sections.sum()
  proof compares_alike(written, score.stretch(), expected)
  proof measures(now, start, written, expected)
  proof moves_on(now, start, expected, beat, @began, @sections)

  // The stretch should end some whole cycles after the start of the next section.
  spec next_beat = @sections[..next_section % @sections.size].sum()
  spec cycles_ended = more_cycles + if next_section == @sections.size { 1 } else { 0 }
  proof comes_round(now, beat + expected, next_beat, cycles_ended, @began, @sections)

  @last_mark = now
  @section = next_section % @sections.size
  if @section == 0 { @cycle += 1 }
  Mismatch { mark, cycle, start, expected, written, gap: try gap }
}

// Whether the stretch has run past an end of a cycle, and stops nearer to that than to the next, so
// that it may really be long. Only the end of the phrase is ever measured against a later cycle.
pub fn Position.has_just_overrun(self, mismatch: Mismatch) -> Bool {
  mismatch.expected > @cycle_beats()
    and mismatch.gap is :short(beats)
    and Fraction { numerator: @cycle_beats(), denominator: 2 }.is_less_than(beats)
}

// The time from `now` to the next end of a cycle, counting from the last mark. At the very end of
// one, that's the whole of the next.
pub fn Position.rest_of_cycle(self, now: Fraction, score: ProofOnly<Score>) -> Positive
    fails Overflow {
  proved require @follows(score) and is_exactly(now, score.length)
  claim if succeeds { is_exactly(result, score.rest_of_cycle()) }

  written = now.minus(@last_mark)
  proof rounds_down_alike(written, score.stretch())
  (due, cycle_beats) = (beats_in(@sections[@section..]), beats_in(@sections))
  beats_done = written.numerator.floor_div(written.denominator)
  more_cycles = if beats_done >= due { (beats_done - due) / cycle_beats + 1 } else { 0 }
  end = Int.of(due + i128(more_cycles) * cycle_beats) else fail Overflow {}
  rest = whole(end).minus(written)
  proof difference_is_exact(whole(end), written, rest, ratio_of(end), score.stretch())
  rest
}

// Ends the pickup at `now`. It's only wrong if it's longer than a whole cycle.
pub fn Position.end_pickup(
  edit self,
  now: Fraction,
  mark: Span,
  score: ProofOnly<Score>,
) -> Mismatch? fails Overflow {
  proved require @follows(score) and is_exactly(now, score.length)
  spec ended = score.after_pickup(mark)
  claim if succeeds {
    @follows(ended) and @last_mark == now and reports_change(result, score, ended)
  }

  (start, expected) = (@last_mark, beats_in(@sections))
  written = now.minus(start)
  proof difference_is_exact(now, start, written, score.length, score.last_mark)
  proof rounds_alike(written, score.stretch())

  @last_mark = now
  @cycle = 1
  if not whole(expected).is_less_than(written) { return none }
  gap = Gap.long(written.minus(whole(expected)))
  Mismatch { mark, cycle: 0, start, expected, written, gap }
}

// Whether this reports the one wrong mark that was added to the score, or is none if none was.
spec fn reports_change(found: Mismatch?, before: Score, after: Score) -> Bool {
  mismatch = found else return after.wrong_marks == before.wrong_marks
  after.wrong_marks.last() is some(wrong)
    and after.wrong_marks == before.wrong_marks + [wrong]
    and mismatch.reports(wrong)
}

fn beats_in(sections: [Count]) -> Int {
  claim result == sections.sum() and result >= sections.size

  sections.sum(beats => Int(beats))
}

fn gap_between(written: Fraction, expected: Int) -> Gap? fails Overflow {
  claim if succeeds { (result is none) == has_value(written, expected, 1) }
  claim if succeeds and result is some(gap) { is_gap(gap, written, whole(expected)) }

  excess = written.minus(whole(expected))
  if excess.numerator == 0 { return none }
  if excess.numerator > 0 { :long(excess) } else { :short(whole(expected).minus(written)) }
}

// Measuring the stretch is the same as comparing its two ends.
proof fn measures(now: Fraction, start: Fraction, written: Fraction, beats: Int) {
  require is_sum(now, start, written)
  claim has_value(written, beats, 1) == is_later_by(now, start, beats)
}

// A whole number of beats in time is the same number of beats in the tala.
proof fn moves_on(
  now: Fraction,
  start: Fraction,
  beats: Int,
  beat: Int,
  began: Fraction,
  sections: [Count],
) {
  claim if is_at_beat(start, beat, began, sections) and is_later_by(now, start, beats) {
    is_at_beat(now, beat + beats, began, sections)
  }
}

proof fn comes_round(
  time: Fraction,
  beat: Int,
  earlier: Int,
  cycles: Int,
  began: Fraction,
  sections: [Count],
) {
  require beat == earlier + cycles * sections.sum()
  claim if is_at_beat(time, beat, began, sections) { is_at_beat(time, earlier, began, sections) }
}
