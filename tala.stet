// The rhythmic cycle, and the check of the marks that are written for it. The check only reads the
// time, so it can't pad or move a note.

import ./fraction { Fraction, Overflow, Positive, is_sum, whole }
import ./span { Span }
import ./suspects { Suspect }

pub type Count = u32 where it >= 1
pub type Sections = List<Count> where it.size >= 1, "a tala needs a section"

pub data Tala {
  // The beats in each section that he ends with a mark. Adi tala has 4, 2 and 2.
  sections: Sections,
  // How many plain notes make a beat: 1 in the first speed, 4 in most songs, 3 in tisra nadai.
  notes_per_beat: Count,
}

// What a mark says has just ended.
pub type Ending = section | cycle | phrase

// In beats.
pub type Gap = short(Positive) | long(Positive)

// The stretch from one mark to the next doesn't last as long as the tala says.
pub data Mismatch {
  // The mark that ends the stretch, or an empty span at the end of the phrase.
  mark: Span,
  // The cycle that this mark is in, counting from 1.
  cycle: Int,
  // When the stretch begins.
  start: Fraction,
  // How many beats it should have, and how many it has.
  expected: Int,
  written: Fraction,
  gap: Gap,
  // The group that most likely explains it, unless the plain notes are likelier.
  suspect: Suspect? = none,
}

Mismatch is Shown {
  fn text(self) -> Text {
    gap = match @gap {
      :short(beats) => "short by {beats}"
      :long(beats) => "long by {beats}"
    }

    "cycle {@cycle} is {gap}, with {@written} of {@expected.with_noun("beat", "beats")} up to here"
  }
}

// Where the last mark was, in the tala and in time.
pub type Position {
  pub readonly sections: Sections,
  cycle: Int = 1,
  // The section that's being written.
  section: Size = 0,
  pub readonly last_mark: Fraction = whole(0),
} where section < sections.size

pub fn Position.new(sections: Sections) -> Position { Position { sections } }

// Measures the stretch from the last mark to a mark at `now`. A section mark ends one section, and
// the others end all that are left in the cycle.
pub fn Position.check(edit self, ending: Ending, now: Fraction, mark: Span) -> Mismatch?
    fails Overflow {
  start = @last_mark
  written = now.minus(start)

  // Lines often begin with the mark that the line before ended with.
  if written.numerator == 0 and (ending == :section or @section == 0) { return none }

  next_section = if ending == :section { @section + 1 } else { @sections.size }
  due = beats_in(@sections[@section..next_section])

  // No mark says that the phrase ends in this cycle, so it may run on through whole ones.
  cycle_beats = beats_in(@sections)
  beats_begun = written.numerator.ceil_div(written.denominator)
  more_cycles = if ending == :phrase and beats_begun > due {
    (beats_begun - due).ceil_div(cycle_beats)
  } else {
    0
  }

  expected = Int.of(due + i128(more_cycles) * cycle_beats) else fail Overflow {}
  cycle = @cycle.checked_add(more_cycles) else fail Overflow {}
  gap = gap_between(written, expected)

  @last_mark = now
  @section = next_section % @sections.size
  if @section == 0 { @cycle += 1 }
  Mismatch { mark, cycle, start, expected, written, gap: try gap }
}

fn beats_in(sections: [Count]) -> Int { sections.sum(beats => Int(beats)) }

fn gap_between(written: Fraction, expected: Int) -> Gap? fails Overflow {
  excess = written.minus(whole(expected))
  if excess.numerator == 0 { return none }
  if excess.numerator > 0 { :long(excess) } else { :short(whole(expected).minus(written)) }
}
