// Reads sargam notation as it's typed, and gives out notes with exact times.
//
// Text goes through the scanner, which finds its signs, and the parser, which turns those into
// steps. A Reader plays the steps onto a timeline.

import ./fraction { Fraction, Overflow, Positive, whole }
import ./groups { Groups }
import ./parser { Parser, Step }
import ./pitches { ListedTwice, Pitch, check_table, is_from_table }
import ./problem { Problem, Stopped }
import ./scanner { Scanner }
import ./signs { BadSigns, Sign, speeds_of }
import ./span { Span }
import ./suspects
import ./tala { Ending, Mismatch, Position, Tala, is_at_beat }
import ./timeline { Note, Timeline, fills }

// What the editor supplies.
pub data Setup {
  pitches: List<Pitch>,
  tala: Tala,
  signs: List<Sign>,
  // How many signs a phrase's repeats may add to what's written, counting their brackets. Without
  // a limit, a key that sticks in a repeat's count would use up the editor's memory.
  max_repeated_signs: Size = 1_000_000,
}

// What became certain during one call. Nothing in it is given again or taken back.
pub data Reading {
  notes: List<Note>,
  mismatches: List<Mismatch>,
  problems: List<Problem>,
  // The length of the phrase so far, in beats, including a note that isn't finished.
  length: Fraction,
  // Why the rest of this call's text couldn't be read. If it's set, every later call fails with it.
  stopped: Stopped? = none,
}

// Reads one phrase, from its start to its end.
pub type Reader {
  scanner: Scanner,
  parser: Parser,
  timeline: Timeline,
  groups: Groups,
  // The speeds that the arranger has signs for.
  speeds: List<Positive>,
  position: Position,
  mismatches: List<Mismatch> = [],
  stopped: Stopped? = none,
}

// Whether every mark so far fell just where a metronome would put it, or a report is on its way.
spec fn Reader.is_in_time(self) -> Bool {
  @position.is_in_time() or @mismatches.size > 0 or @stopped is not none
}

export fn Reader.new(setup: Setup) -> Reader fails BadSigns | ListedTwice {
  claim if succeeds {
    result.timeline.pitches == setup.pitches and result.timeline.taken_until == whole(0)
  }

  claim if succeeds {
    result.position.sections == setup.tala.sections and result.is_in_time()
  }

  claim if succeeds { result.timeline.awaits_holds() }

  check_table(setup.pitches)
  Reader {
    scanner: Scanner.new(setup.signs),
    parser: Parser.new(setup.pitches, setup.max_repeated_signs),
    timeline: Timeline.new(setup.pitches),
    groups: Groups.new(Fraction { numerator: 1, denominator: setup.tala.notes_per_beat }),
    speeds: speeds_of(setup.signs),
    position: Position.new(setup.tala.sections),
  }
}

// Reads the next piece of text, which may end anywhere. The last note stays unfinished until
// another note, a rest or `finish` shows that no hold follows. If the reader stops in this piece,
// the result still has all that came before, and says why it stopped.
export fn Reader.push(edit self, text: Str) -> Reading fails Stopped {
  // A stop is never hidden, and is the only reason to refuse text.
  claim fails == (old @stopped is not none)
  claim if succeeds { result.stopped == @stopped } else { @stopped == old @stopped }

  // These notes carry on exactly where the last call's ended.
  claim if succeeds {
    fills(result.notes, old @timeline.taken_until, @timeline.taken_until)
  }

  claim if succeeds {
    result.notes.all(note => is_from_table(note.sound, @timeline.pitches))
  }

  // The newest note is always kept back, since the next piece may begin with a hold.
  claim if succeeds and (old @timeline).awaits_holds() {
    @timeline.awaits_holds()
      and (result.length == whole(0) or @timeline.taken_until.is_less_than(result.length))
  }

  claim @timeline.pitches == old @timeline.pitches
  claim @position.sections == old @position.sections
  claim if succeeds and (old self).is_in_time() and result.mismatches.is_empty() { @is_in_time() }

  if @stopped is some(stopped) { fail stopped }

  // Failing here would lose what the same text gives when it's typed a key at a time.
  @read(text, is_end: false) catch stopped { @stopped = stopped }
  @take_reading()
}

// Ends the phrase, and returns all that's left of it.
export fn Reader.finish(take self) -> Reading fails Stopped {
  claim if old @stopped is not none { fails } else if succeeds { result.stopped is none }

  // These notes reach exactly to the end of the phrase.
  claim if succeeds {
    fills(result.notes, old @timeline.taken_until, result.length)
  }

  claim if succeeds {
    result.notes.all(note => is_from_table(note.sound, old @timeline.pitches))
  }

  // If no call reported a mismatch, the phrase is a whole number of cycles.
  claim if succeeds and (old self).is_in_time() and result.mismatches.is_empty() {
    is_at_beat(result.length, 0, old @position.sections)
  }

  if @stopped is some(stopped) { fail stopped }
  @read("", is_end: true)
  @parser.finish()
  end = @scanner.end
  @check_mark(:phrase, end) catch Overflow(_) { fail Stopped.overflow(end) }
  @timeline.finish_note() catch Overflow(_) { fail Stopped.overflow(end) }
  @take_reading()
}

fn Reader.read(edit self, text: Str, is_end: Bool) fails Stopped {
  claim @timeline.pitches == old @timeline.pitches
  claim @timeline.taken_until == old @timeline.taken_until
  claim @position.sections == old @position.sections
  claim @stopped == old @stopped
  claim if succeeds and (old self).is_in_time() { @is_in_time() }
  claim if (old @timeline).awaits_holds() { @timeline.awaits_holds() }

  for token in @scanner.scan(text, is_end) {
    for step in @parser.parse(token) {
      @play(step) catch Overflow(_) { fail Stopped.overflow(step.span) }
    }
  }
}

fn Reader.play(edit self, step: Step) fails Overflow {
  claim @timeline.pitches == old @timeline.pitches
  claim @timeline.taken_until == old @timeline.taken_until
  claim @position.sections == old @position.sections
  claim @stopped == old @stopped
  claim if succeeds and (old self).is_in_time() { @is_in_time() }
  claim if (old @timeline).awaits_holds() { @timeline.awaits_holds() }

  // Only another note or a rest finishes a note, and only those and holds take any time.
  claim if step.action is not :strike(_) { @timeline.finished == old @timeline.finished }
  claim if step.action is not :strike(_) | :hold(_) { @timeline.now == old @timeline.now }

  match step.action {
    :strike(stroke) => @timeline.strike(stroke.tone, @groups.length_of(stroke.units), step.span)
    :hold(units) => @timeline.hold(@groups.length_of(units), step.span)
    :retune(tone) => @timeline.retune(tone, step.span)
    :open(speed) => @groups.open(speed, step.span, @timeline.now)
    :close(count) => @groups.close(count, step.span, @position.last_mark, @timeline.now)
    :mark(ending) => @check_mark(ending, step.span)
  }
}

fn Reader.check_mark(edit self, ending: Ending, mark: Span) fails Overflow {
  // Nothing is ever added to fill a cycle.
  claim identical(@timeline, old @timeline)

  if @position.check(ending, @timeline.now, mark) is some(mismatch) {
    tallies = @groups.tallies(mismatch.start, @timeline.now)
    excess = mismatch.written.minus(whole(mismatch.expected))
    suspect = suspects.likeliest(tallies, excess, @groups.plain_unit, @speeds)
    @mismatches.push(Mismatch { ..mismatch, suspect })
  }

  @groups.clear_tallies()
}

fn Reader.take_reading(edit self) -> Reading {
  Reading {
    notes: @timeline.take_finished(),
    mismatches: replace(edit @mismatches, []),
    problems: @parser.take_problems(),
    length: @timeline.now,
    stopped: @stopped,
  }
}
