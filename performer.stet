// Plays the parser's steps onto a timeline, and checks each mark against the tala.

import ./fraction { Fraction, Overflow, Positive, whole }
import ./groups { Groups }
import ./parser { Step }
import ./pitches { Pitch }
import ./span { Span }
import ./suspects
import ./tala { Ending, Mismatch, Position, Tala }
import ./timeline { Note, Timeline }

pub type Performer {
  pub readonly timeline: Timeline,
  groups: Groups,
  // The speeds that the arranger has signs for.
  speeds: List<Positive>,
  pub readonly position: Position,
  mismatches: List<Mismatch> = [],
}

// Whether every mark so far fell just where a metronome would put it, or a report is on its way.
pub spec fn Performer.is_in_time(self) -> Bool { @position.is_in_time() or @mismatches.size > 0 }

pub fn Performer.new(pitches: [Pitch], tala: Tala, speeds: [Positive]) -> Performer {
  Performer {
    timeline: Timeline.new(pitches),
    groups: Groups.new(Fraction { numerator: 1, denominator: tala.notes_per_beat }),
    speeds,
    position: Position.new(tala.sections),
  }
}

pub fn Performer.play(edit self, step: Step) fails Overflow {
  claim @timeline.pitches == old @timeline.pitches
  claim @timeline.taken_until == old @timeline.taken_until
  claim @position.sections == old @position.sections
  claim if succeeds and (old self).is_in_time() { @is_in_time() }
  claim if (old @timeline).awaits_holds() { @timeline.awaits_holds() }

  // Only another note or a rest finishes a note, and only those and holds take any time.
  claim if step.action is not :strike(_) { @timeline.finished == old @timeline.finished }
  claim if step.action is not :strike(_) | :hold(_) { @timeline.now == old @timeline.now }

  match step.action {
    :strike(stroke) => @timeline.strike(stroke.tone, @groups.length_of(stroke.units), step.span)
    :hold(units) => @timeline.hold(@groups.length_of(units), step.span)
    :retune(tone) => @timeline.retune(tone, step.span)
    :open(speed) => @groups.open(speed, step.span, @timeline.now)
    :close(count) => @groups.close(count, step.span, @position.last_mark, @timeline.now)
    :mark(ending) => @check_mark(ending, step.span)
  }
}

// Checks the last cycle, and finishes the last note. `end` is the empty span where the text ends.
pub fn Performer.finish(edit self, end: Span) fails Overflow {
  @check_mark(:phrase, end)
  @timeline.finish_note()
}

// Returns the notes that were finished since the last call.
pub fn Performer.take_notes(edit self) -> List<Note> { @timeline.take_finished() }

// Returns the mismatches that were found since the last call.
pub fn Performer.take_mismatches(edit self) -> List<Mismatch> { replace(edit @mismatches, []) }

fn Performer.check_mark(edit self, ending: Ending, mark: Span) fails Overflow {
  // Nothing is ever added to fill a cycle.
  claim identical(@timeline, old @timeline)

  if @position.check(ending, @timeline.now, mark) is some(mismatch) {
    tallies = @groups.tallies(mismatch.start, @timeline.now)
    excess = mismatch.written.minus(whole(mismatch.expected))
    suspect = suspects.likeliest(tallies, excess, @groups.plain_unit, @speeds)
    @mismatches.push(Mismatch { ..mismatch, suspect })
  }

  @groups.clear_tallies()
}
