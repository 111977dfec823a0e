// Reads sargam notation as it's typed, and gives out notes with exact times.
//
// Text goes through the scanner, which finds its signs, and the parser, which turns those into
// steps. A Performer plays the steps.

import ./fraction { Fraction, Overflow, whole }
import ./parser { Parser }
import ./performer { Performer }
import ./pitches { ListedTwice, Pitch, check_table, is_from_table }
import ./problem { Problem, Stopped }
import ./scanner { Scanner }
import ./signs { BadSigns, Sign, speeds_of }
import ./tala { Mismatch, Tala, is_at_beat }
import ./timeline { Note, fills }

// What the editor supplies.
pub data Setup {
  pitches: List<Pitch>,
  tala: Tala,
  signs: List<Sign>,
  // How many signs a phrase's repeats may add to what's written, counting their brackets. Without
  // a limit, a key that sticks in a repeat's count would use up the editor's memory.
  max_repeated_signs: Size = 1_000_000,
}

// What became certain during one call. Nothing in it is given again or taken back.
pub data Reading {
  notes: List<Note>,
  mismatches: List<Mismatch>,
  problems: List<Problem>,
  // The length of the phrase so far, in beats, including a note that isn't finished.
  length: Fraction,
  // Why the rest of this call's text couldn't be read. If it's set, every later call fails with it.
  stopped: Stopped? = none,
}

// Reads one phrase, from its start to its end.
pub type Reader { scanner: Scanner, parser: Parser, performer: Performer, stopped: Stopped? = none }

spec fn Reader.is_in_time(self) -> Bool { @performer.is_in_time() or @stopped is not none }

export fn Reader.new(setup: Setup) -> Reader fails BadSigns | ListedTwice {
  claim if succeeds {
    result.performer.timeline.pitches == setup.pitches
      and result.performer.timeline.taken_until == whole(0)
  }

  claim if succeeds {
    result.performer.position.sections == setup.tala.sections and result.is_in_time()
  }

  claim if succeeds { result.performer.timeline.awaits_holds() }

  check_table(setup.pitches)
  Reader {
    scanner: Scanner.new(setup.signs),
    parser: Parser.new(setup.pitches, setup.max_repeated_signs),
    performer: Performer.new(setup.pitches, setup.tala, speeds_of(setup.signs)),
  }
}

// Reads the next piece of text, which may end anywhere. The last note stays unfinished until
// another note, a rest or `finish` shows that no hold follows. If the reader stops in this piece,
// the result still has all that came before, and says why it stopped.
export fn Reader.push(edit self, text: Str) -> Reading fails Stopped {
  // A stop is never hidden, and is the only reason to refuse text.
  claim fails == (old @stopped is not none)
  claim if succeeds { result.stopped == @stopped } else { @stopped == old @stopped }

  // These notes carry on exactly where the last call's ended.
  claim if succeeds {
    fills(result.notes, old @performer.timeline.taken_until, @performer.timeline.taken_until)
  }

  claim if succeeds {
    result.notes.all(note => is_from_table(note.sound, @performer.timeline.pitches))
  }

  // The newest note is always kept back, since the next piece may begin with a hold.
  claim if succeeds and (old @performer.timeline).awaits_holds() {
    @performer.timeline.awaits_holds()
      and (result.length == whole(0) or @performer.timeline.taken_until.is_less_than(result.length))
  }

  claim @performer.timeline.pitches == old @performer.timeline.pitches
  claim @performer.position.sections == old @performer.position.sections
  claim if succeeds and (old self).is_in_time() and result.mismatches.is_empty() { @is_in_time() }

  if @stopped is some(stopped) { fail stopped }

  // Failing here would lose what the same text gives when it's typed a key at a time.
  @read(text, is_end: false) catch stopped { @stopped = stopped }
  @take_reading()
}

// Ends the phrase, and returns all that's left of it.
export fn Reader.finish(take self) -> Reading fails Stopped {
  claim if old @stopped is not none { fails } else if succeeds { result.stopped is none }

  // These notes reach exactly to the end of the phrase.
  claim if succeeds {
    fills(result.notes, old @performer.timeline.taken_until, result.length)
  }

  claim if succeeds {
    result.notes.all(note => is_from_table(note.sound, old @performer.timeline.pitches))
  }

  // If no call reported a mismatch, the phrase is a whole number of cycles.
  claim if succeeds and (old self).is_in_time() and result.mismatches.is_empty() {
    is_at_beat(result.length, 0, old @performer.position.sections)
  }

  if @stopped is some(stopped) { fail stopped }
  @read("", is_end: true)
  @parser.finish()
  end = @scanner.end
  @performer.finish(end) catch Overflow(_) { fail Stopped.overflow(end) }
  @take_reading()
}

fn Reader.read(edit self, text: Str, is_end: Bool) fails Stopped {
  claim @performer.timeline.pitches == old @performer.timeline.pitches
  claim @performer.timeline.taken_until == old @performer.timeline.taken_until
  claim @performer.position.sections == old @performer.position.sections
  claim @stopped == old @stopped
  claim if succeeds and (old self).is_in_time() { @is_in_time() }
  claim if (old @performer.timeline).awaits_holds() { @performer.timeline.awaits_holds() }

  for token in @scanner.scan(text, is_end) {
    for step in @parser.parse(token) {
      @performer.play(step) catch Overflow(_) { fail Stopped.overflow(step.span) }
    }
  }
}

fn Reader.take_reading(edit self) -> Reading {
  Reading {
    notes: @performer.take_notes(),
    mismatches: @performer.take_mismatches(),
    problems: @parser.take_problems(),
    length: @performer.timeline.now,
    stopped: @stopped,
  }
}
