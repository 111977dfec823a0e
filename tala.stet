// The rhythmic cycle, and the check of the marks that are written for it. The check only reads the
// time, so it can't pad or move a note.

import ./fraction { Fraction, Overflow, Positive, has_value, is_sum, whole }
import ./ratio {
  compares_alike, difference_is_exact, is_exactly, ratio_of, rounds_alike, rounds_down_alike,
}
import ./score { Score, WrittenNotice, WrongMark }
import ./span { Span }
import ./suspects { Suspect }

pub type Count = u32 where it >= 1
pub type Sections = List<Count> where it.size >= 1, "a tala needs a section"

pub data Tala {
  // The beats in each section that he ends with a mark. Adi tala has 4, 2 and 2.
  sections: Sections,
  // How many plain notes make a beat: 1 in the first speed, 4 in most songs, 3 in tisra nadai.
  notes_per_beat: Count,
}

// What a mark says has just ended.
pub type Ending = section | cycle | phrase

// In beats.
pub type Gap = short(Positive) | long(Positive)

// The stretch from one mark to the next doesn't last as long as the tala says.
pub data Mismatch {
  // The mark that ends the stretch, or an empty span at the end of the phrase.
  mark: Span,
  // The cycle that this mark is in, counting from 1. A pickup is cycle 0.
  cycle: Int,
  // When the stretch begins.
  start: Fraction,
  // How many beats it should have, and how many it has.
  expected: Int,
  written: Fraction,
  gap: Gap,
  // The group that most likely explains it, unless the plain notes are likelier.
  suspect: Suspect? = none,
}

Mismatch is Shown {
  fn text(self) -> Text {
    gap = match @gap {
      :short(beats) => "short by {beats}"
      :long(beats) => "long by {beats}"
    }

    "cycle {@cycle} is {gap}, with {@written} of {@expected.with_noun("beat", "beats")} up to here"
  }
}

// Whether the mismatch has the right mark and figures. This says nothing of its suspect.
pub spec fn Mismatch.reports(self, wrong: WrongMark) -> Bool {
  @mark == wrong.mark
    and @cycle == wrong.cycle
    and @expected == wrong.expected
    and is_exactly(@start, wrong.start)
    and is_exactly(@written, wrong.written)
    and is_gap(@gap, @written, whole(@expected))
}

spec fn is_gap(gap: Gap, written: Fraction, expected: Fraction) -> Bool {
  match gap {
    :short(beats) => is_sum(expected, written, beats)
    :long(beats) => is_sum(written, expected, beats)
  }
}

// Whether there's one mismatch for each wrong mark, in order, and no other.
pub spec fn report_all(mismatches: [Mismatch], wrong_marks: [WrongMark]) -> Bool {
  mismatches.size == wrong_marks.size
    and every at, mismatch in mismatches { mismatch.reports(wrong_marks[at]) }
}

// What the tala asks of a stretch, and the cycle that a mismatch would give for it.
pub data Due { cycle: Int, beats: Int, may_be_short: Bool = false }

// The time from one mark to the next, measured against the tala.
pub data Stretch {
  // The mark that ends it, what that says has ended, and whether a cycle has.
  mark: Span,
  ending: Ending,
  ends_cycle: Bool,
  start: Fraction,
  end: Fraction,
  written: Fraction,
  due: Due,
  // It's none if the stretch is right.
  gap: Gap?,
  // How long a whole cycle is.
  cycle_beats: Int,
}

// Returns none if the stretch is right.
pub fn Stretch.mismatch(self) -> Mismatch? {
  Mismatch {
    mark: @mark,
    cycle: @due.cycle,
    start: @start,
    expected: @due.beats,
    written: @written,
    gap: try @gap,
  }
}

// A cycle with these sections begins at this time, so a metronome should start again there.
pub data Notice { time: Fraction, sections: Sections }

// Whether a metronome that follows this notice begins a cycle at that time.
pub spec fn Notice.has_cycle_at(self, time: Fraction) -> Bool {
  is_at_beat(time, 0, @time, @sections)
}

// Whether there's one notice for each tala that began, in order, and no other.
pub spec fn announce_all(notices: [Notice], written: [WrittenNotice]) -> Bool {
  notices.size == written.size and every at, notice in notices {
    is_exactly(notice.time, written[at].time) and notice.sections == written[at].sections
  }
}

type CycleNumber = Int where it >= 1
type Cycle = pickup | numbered(CycleNumber)

// The end of a cycle, as the beats to it from the last mark, and the whole cycles that they run on
// through after the one that's being written.
data CycleEnd { beats: Int, cycles_run_on: Int }

// Where the last mark was, in the tala and in time.
pub type Position {
  pub readonly sections: Sections,
  // When this tala began.
  pub readonly began: ProofOnly<Fraction> = proof_only(whole(0)),
  cycle: Cycle = :numbered(1),
  // The section that's being written.
  section: Size = 0,
  pub readonly last_mark: Fraction = whole(0),
} where section < sections.size

pub fn Position.new(sections: Sections) -> Position {
  claim result.sections == sections and result.is_in_time()

  Position { sections }
}

pub fn Position.begin_pickup(edit self) { @cycle = :pickup }

pub spec fn Position.is_in_pickup(self) -> Bool { @cycle is :pickup }

// The tala that such a mark begins, as a tala sign would. A metronome has to start again at the end
// of a pickup, though the sections stay the same.
pub fn Position.tala_begun_by(self, ending: Ending) -> Sections? {
  if @cycle is :pickup and ending == :cycle { @sections } else { none }
}

// Begins a tala at its first section. Call this once the cycle before it has been checked.
pub fn Position.begin_tala(edit self, take sections: Sections, now: Fraction) {
  claim @is_in_time()

  self = Position { sections, began: proof_only(now), cycle: @cycle, last_mark: now }
}

// Whether `time` is this many beats after the start of some cycle, in a tala that began at `began`.
spec fn is_at_beat(time: Fraction, beat: Int, began: Fraction, sections: [Count]) -> Bool {
  beats = beats_between(began, time)
  is_later_by(time, began, beats) and sections.sum() > 0 and (beats - beat) % sections.sum() == 0
}

// Leaves out any part of a beat.
spec fn beats_between(start: Fraction, end: Fraction) -> Int {
  (end.numerator * start.denominator - start.numerator * end.denominator)
    / (end.denominator * start.denominator)
}

// Whether `time` is exactly this many beats after `start`.
spec fn is_later_by(time: Fraction, start: Fraction, beats: Int) -> Bool {
  has_value(time, start.numerator + beats * start.denominator, start.denominator)
}

// Whether the last mark fell just where a metronome would put it.
pub spec fn Position.is_in_time(self) -> Bool {
  is_at_beat(@last_mark, @sections[..@section].sum(), @began, @sections)
}

pub spec fn Position.follows(self, score: Score) -> Bool {
  @sections == score.tala.sections
    and score.cycle == if @cycle is :numbered(number) { number } else { 0 }
    and @section == score.section
    and is_exactly(@last_mark, score.last_mark)
}

// Measures the stretch from the last mark to a mark at `now`, and moves on past it. Returns none if
// the mark ends no stretch.
pub fn Position.check(
  edit self,
  ending: Ending,
  now: Fraction,
  mark: Span,
  score: ProofOnly<Score>,
) -> Stretch? fails Overflow {
  proved require @follows(score) and is_exactly(now, score.length)

  spec marked = score.marked(ending, mark)
  spec is_in_cycle = not (old self).is_in_pickup()
  spec beats_due = if ending == :section {
    old @sections[@section..=@section].sum()
  } else {
    old @sections[@section..].sum()
  }

  spec is_restated =
    is_later_by(now, old @last_mark, 0) and (ending == :section or old @section == 0)

  claim @sections == old @sections and @began == old @began

  // It finds just what the score does.
  claim if succeeds {
    @follows(marked) and reports_change(result?.mismatch(), score, marked)
  }

  // A written mark is reported exactly when its stretch isn't as long as the tala says.
  claim if succeeds and is_in_cycle and ending != :phrase and not is_restated {
    (result?.mismatch() is none) == is_later_by(now, old @last_mark, beats_due)
  }

  // Right or wrong, the next stretch is measured from here.
  claim if succeeds and is_in_cycle and not is_restated {
    @last_mark == now
      and @section == if ending == :section { (old @section + 1) % @sections.size } else { 0 }
  }

  claim if succeeds and not is_in_cycle and ending == :cycle { @last_mark == now }

  // Whatever that rule says, a phrase can't drift from the tala without a report.
  claim if succeeds and is_in_cycle and result?.mismatch() is none and (old self).is_in_time() {
    @is_in_time() and (ending == :section or is_at_beat(now, 0, @began, @sections))
  }

  stretch = try @measure(ending, now, mark, score)
  proof stays_in_time(self, ending, now, stretch.due.beats, stretch.due.cycle - score.cycle)
  @move_on(ending, now)
  stretch
}

fn Position.measure(
  self,
  ending: Ending,
  now: Fraction,
  mark: Span,
  score: ProofOnly<Score>,
) -> Stretch? fails Overflow {
  proved require @follows(score) and is_exactly(now, score.length)
  claim if succeeds {
    reports_change(result?.mismatch(), score, score.marked(ending, mark))
  }

  claim if succeeds {
    (result is none) == @ends_no_stretch(ending, is_later_by(now, @last_mark, 0))
  }

  claim if succeeds and result is some(stretch) and not @is_in_pickup() {
    @has_due(ending, stretch.due)
      and (stretch.gap is none) == is_later_by(now, @last_mark, stretch.due.beats)
  }

  written = now.minus(@last_mark)
  proof measures_alike(now, @last_mark, written, score, 0)
  due = try @due_at(ending, written, score)
  proof measures_alike(now, @last_mark, written, score, due.beats)
  Stretch {
    mark,
    ending,
    ends_cycle: @section_after(ending) == 0,
    start: @last_mark,
    end: now,
    written,
    due,
    gap: due.gap_to(written),
    cycle_beats: beats_in(@sections),
  }
}

// A section mark ends one section, and the others end all that are left in the cycle. Returns none
// if the mark ends no stretch.
fn Position.due_at(self, ending: Ending, written: Fraction, score: ProofOnly<Score>) -> Due?
    fails Overflow {
  proved require @follows(score)
  proved require written.numerator.ceil_div(written.denominator) == score.stretch().rounded_up()
  claim if succeeds {
    (result is none) == @ends_no_stretch(ending, written.numerator == 0)
  }

  claim if succeeds and result is some(due) {
    if @is_in_pickup() {
      due.cycle == 0 and due.beats == @sections.sum() and due.may_be_short
    } else {
      @has_due(ending, due)
        and due.cycle == score.cycle + score.cycles_run_on(ending, @beats_to(ending))
    }
  }

  // Only a cycle mark ends a pickup. The parser reports a phrase that ends in one.
  :numbered(cycle) = @cycle else {
    if ending != :cycle { return none }
    return Due { cycle: 0, beats: beats_in(@sections), may_be_short: true }
  }

  // Lines often begin with the mark that the line before ended with.
  if written.numerator == 0 and (ending == :section or @section == 0) { return none }

  match ending {
    :section => Due { cycle, beats: @sections[@section] }
    :cycle => Due { cycle, beats: beats_in(@sections[@section..]) }
    // No mark says that the phrase ends in this cycle, so it may run on through whole ones.
    :phrase => {
      end = @cycle_end_after(written.numerator.ceil_div(written.denominator) - 1)
      Due {
        cycle: Int(cycle).checked_add(end.cycles_run_on) else fail Overflow {},
        beats: end.beats,
      }
    }
  }
}

fn Position.section_after(self, ending: Ending) -> Size {
  if ending == :section { (@section + 1) % @sections.size } else { 0 }
}

fn Position.move_on(edit self, ending: Ending, now: Fraction) {
  @last_mark = now
  match @cycle {
    :pickup => @cycle = :numbered(1)
    :numbered(cycle) => {
      @section = @section_after(ending)
      if @section == 0 { @cycle = :numbered(cycle + 1) }
    }
  }
}

// The time from `now` to the next end of a cycle, counting from the last mark. At the very end of
// one, that's the whole of the next.
pub fn Position.rest_of_cycle(self, now: Fraction, score: ProofOnly<Score>) -> Positive
    fails Overflow {
  proved require @follows(score) and is_exactly(now, score.length)
  claim if succeeds { is_exactly(result, score.rest_of_cycle()) }

  written = now.minus(@last_mark)
  proof rounds_down_alike(written, score.stretch())
  end = @cycle_end_after(written.numerator.floor_div(written.denominator)).beats
  rest = whole(end).minus(written)
  proof difference_is_exact(whole(end), written, rest, ratio_of(end), score.stretch())
  rest
}

// The first end of a cycle that's more than this many beats after the last mark.
fn Position.cycle_end_after(self, beats: Int) -> CycleEnd fails Overflow {
  (left, cycle_beats) = (beats_in(@sections[@section..]), beats_in(@sections))
  cycles_run_on = if beats >= left { (beats - left) / cycle_beats + 1 } else { 0 }
  end = Int.of(left + i128(cycles_run_on) * cycle_beats) else fail Overflow {}
  CycleEnd { beats: end, cycles_run_on }
}

spec fn Position.ends_no_stretch(self, ending: Ending, is_at_last_mark: Bool) -> Bool {
  if @is_in_pickup() {
    ending != :cycle
  } else {
    is_at_last_mark and (ending == :section or @section == 0)
  }
}

// The beats in the sections that such a mark ends.
spec fn Position.beats_to(self, ending: Ending) -> Int {
  @sections[@section..if ending == :section { @section + 1 } else { @sections.size }].sum()
}

// Whether just those beats are due, and any whole cycles that the end of the phrase runs on
// through.
spec fn Position.has_due(self, ending: Ending, due: Due) -> Bool {
  @cycle is :numbered(cycle)
    and not due.may_be_short
    and due.beats == @beats_to(ending) + (due.cycle - cycle) * @sections.sum()
    and (ending == :phrase or due.cycle == cycle)
}

// Whether this reports the one wrong mark that was added to the score, or is none if none was.
spec fn reports_change(found: Mismatch?, before: Score, after: Score) -> Bool {
  mismatch = found else return after.wrong_marks == before.wrong_marks
  after.wrong_marks.last() is some(wrong)
    and after.wrong_marks == before.wrong_marks + [wrong]
    and mismatch.reports(wrong)
}

fn beats_in(sections: [Count]) -> Int {
  claim result == sections.sum() and result >= sections.size

  sections.sum(beats => Int(beats))
}

// Returns none if a stretch of that length is right.
fn Due.gap_to(self, written: Fraction) -> Gap? fails Overflow {
  claim if succeeds and not @may_be_short { (result is none) == has_value(written, @beats, 1) }
  claim if succeeds and result is some(gap) { is_gap(gap, written, whole(@beats)) }

  expected = whole(@beats)
  if @may_be_short and not expected.is_less_than(written) { return none }
  excess = written.minus(expected)
  if excess.numerator == 0 { return none }
  if excess.numerator > 0 { :long(excess) } else { :short(expected.minus(written)) }
}

// The time that's written is the score's, and measuring it is the same as comparing its two ends.
proof fn measures_alike(
  now: Fraction,
  start: Fraction,
  written: Fraction,
  score: Score,
  beats: Int,
) {
  require is_sum(now, start, written)
  require is_exactly(now, score.length), is_exactly(start, score.last_mark)
  claim is_exactly(written, score.stretch())
  claim written.numerator.ceil_div(written.denominator) == score.stretch().rounded_up()
  claim has_value(written, beats, 1) == score.stretch().is_same_as(ratio_of(beats))
  claim has_value(written, beats, 1) == is_later_by(now, start, beats)

  difference_is_exact(now, start, written, score.length, score.last_mark)

  // The two are equal, so they round alike.
  rounds_alike(written, score.stretch())

  // They also agree on whether the stretch is right.
  compares_alike(written, score.stretch(), beats)
}

// A stretch that lasts for its sections and some whole cycles ends where the next section begins.
proof fn stays_in_time(position: Position, ending: Ending, now: Fraction, beats: Int, cycles: Int) {
  spec (sections, began, start) = (position.sections, position.began, position.last_mark)
  spec next = if ending == :section { position.section + 1 } else { sections.size }
  spec beat = sections[..position.section].sum()
  spec next_beat = sections[..next % sections.size].sum()
  spec is_due = beats == sections[position.section..next].sum() + cycles * sections.sum()
  claim if position.is_in_time() and is_due and is_later_by(now, start, beats) {
    is_at_beat(now, next_beat, began, sections)
  }

  if is_due {
    spec cycles_ended = cycles + if next == sections.size { 1 } else { 0 }
    moves_on(now, start, beats, beat, began, sections)
    comes_round(now, beat + beats, next_beat, cycles_ended, began, sections)
  }
}

// A whole number of beats in time is the same number of beats in the tala.
proof fn moves_on(
  now: Fraction,
  start: Fraction,
  beats: Int,
  beat: Int,
  began: Fraction,
  sections: [Count],
) {
  claim if is_at_beat(start, beat, began, sections) and is_later_by(now, start, beats) {
    is_at_beat(now, beat + beats, began, sections)
  }
}

proof fn comes_round(
  time: Fraction,
  beat: Int,
  earlier: Int,
  cycles: Int,
  began: Fraction,
  sections: [Count],
) {
  require beat == earlier + cycles * sections.sum()
  claim if is_at_beat(time, beat, began, sections) { is_at_beat(time, earlier, began, sections) }
}
