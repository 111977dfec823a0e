// Reads sargam notation as it's typed, and gives out notes with exact times.
//
// Text goes through the scanner, which finds its signs, and the parser, which turns those into
// steps. A Performer plays the steps.

import ./fraction { Fraction, Overflow, whole }
import ./notation { Notation, notation_of }
import ./parser { Parser }
import ./performer { Performer }
import ./pitches { ListedTwice, Pitch, check_table, lists_each_once }
import ./problem { Problem, Stopped }
import ./ratio { is_exactly }
import ./remarks { RemarkLog, Remarks }
import ./scanner { Scanner, could_grow, text_of }
import ./score { Score, score_of }
import ./signs { BadSigns, Sign, speeds_of }
import ./tala { Mismatch, Notice, Tala }
import ./timeline { Note, are_as_written, fills }
import ./words { Words }

// What the editor supplies.
pub data Setup {
  pitches: List<Pitch>,
  // The tala and the nadai that a phrase begins with.
  tala: Tala,
  signs: List<Sign>,
  // How many signs a phrase's repeats may add to what's written, counting their brackets. Without
  // a limit, a key that sticks in a repeat's count would use up the editor's memory.
  max_repeated_signs: Size = 1_000_000,
}

// What became certain during one call. Nothing in it is given again or taken back.
pub data Reading {
  notes: List<Note>,
  words: List<Words>,
  notices: List<Notice>,
  mismatches: List<Mismatch>,
  problems: List<Problem>,
  // The length of the phrase so far, in beats, including a note that isn't finished, but not a sign
  // that the next key could still change.
  length: Fraction,
  // Why the rest of this call's text couldn't be read. If it's set, every later call fails with it.
  stopped: Stopped? = none,
}

spec fn Reading.remarks(self) -> Remarks {
  Remarks { words: @words, notices: @notices, mismatches: @mismatches }
}

// Reads one phrase, from its start to its end.
pub type Reader { scanner: Scanner, parser: Parser, performer: Performer, stopped: Stopped? = none }
  // Every token is parsed and every step is played, and no others. A stop leaves out the last ones.
  claim @parser.tokens.is_prefix_of(@scanner.given) and @parser.given == @parser.notation().steps
  claim @parser.pitches == @pitches()
  claim @performer.played.is_prefix_of(@parser.given) and @performer.gives(@score())
  claim if @stopped is none {
    @parser.tokens == @scanner.given
      and @performer.played == @parser.given
      and @parser.follows(@parser.notation())
      and @performer.follows(@score())
  }
  claim every method { @has_setup_of(old self) }

spec fn Reader.pitches(self) -> [Pitch] { @performer.timeline.pitches }

// What all the tokens so far mean.
spec fn Reader.notation(self) -> Notation { notation_of(@scanner.given, @pitches()) }

// What all the steps that were played mean.
spec fn Reader.score(self) -> Score { @performer.score() }

// All that `push` has returned so far.
spec fn Reader.notes_given(self) -> [Note] { @performer.timeline.taken }
spec fn Reader.remarks_given(self) -> RemarkLog { @performer.taken_remarks }
spec fn Reader.problems_given(self) -> [Problem] { @parser.taken_problems }

spec fn Reader.has_setup_of(self, other: Reader) -> Bool {
  @pitches() == other.pitches()
    and @performer.first_tala == other.performer.first_tala
    and @scanner.signs == other.scanner.signs
}

spec fn Reader.is_in_time(self) -> Bool { @performer.is_in_time() or @stopped is not none }

export fn Reader.new(setup: Setup) -> Reader fails BadSigns | ListedTwice {
  // It reads by this setup, whose table has only one pitch for a tone.
  claim if succeeds {
    result.pitches() == setup.pitches
      and result.performer.first_tala == setup.tala
      and result.scanner.signs == setup.signs
      and lists_each_once(setup.pitches)
  }

  // It has read nothing, and given nothing.
  claim if succeeds {
    result.scanner.text() == [] and result.scanner.given == [] and result.stopped is none
  }

  claim if succeeds {
    result.notes_given() == []
      and result.remarks_given() == RemarkLog {}
      and result.problems_given() == []
  }

  claim if succeeds {
    result.performer.timeline.taken_until == whole(0)
      and result.performer.timeline.awaits_holds()
      and result.is_in_time()
  }

  check_table(setup.pitches)
  Reader {
    scanner: Scanner.new(setup.signs),
    parser: Parser.new(setup.pitches, setup.max_repeated_signs),
    performer: Performer.new(setup.pitches, setup.tala, speeds_of(setup.signs)),
  }
}

// Reads the next piece of text, which may end anywhere. The last note stays unfinished until
// another note, a rest or `finish` shows that no hold follows. If the reader stops in this piece,
// the result still has all that came before, and says why it stopped.
export fn Reader.push(edit self, text: Str) -> Reading fails Stopped {
  // A stop is never hidden, and is the only reason to refuse text.
  claim fails == (old @stopped is not none)
  claim if succeeds { result.stopped == @stopped } else { @stopped == old @stopped }

  // The score is of just the text that was pushed, less an end that the next key could change.
  claim if succeeds { @scanner.text() == (old @scanner).text() + text.bytes }
  claim @scanner.waiting == "" or could_grow(@scanner.waiting, @scanner.signs)
  claim if succeeds and result.stopped is none {
    @score() == score_of(@notation().steps, @performer.first_tala)
  }

  // Nothing is padded: the phrase is as long as its written notes, rests and holds.
  claim if succeeds { is_exactly(result.length, @score().length) }

  // The editor now has every written note but the newest, with its own pitch and all of its holds.
  claim if succeeds {
    @notes_given() == (old self).notes_given() + result.notes
      and are_as_written(@notes_given(), @score().finished_notes(), @pitches())
  }

  // It has the words of every line that has ended, a notice for every tala sign that was played and
  // for the end of a pickup, and a mismatch for every wrong mark so far, and no others.
  claim if succeeds {
    @remarks_given() == (old self).remarks_given().plus(result.remarks())
      and @remarks_given().is_all_of(@score())
  }

  // It has every slip that's certain so far, and no other.
  claim if succeeds {
    @problems_given() == (old self).problems_given() + result.problems
  }

  claim if succeeds and result.stopped is none { @problems_given() == @notation().problems }

  // These notes carry on exactly where the last call's ended.
  claim if succeeds {
    fills(result.notes, old @performer.timeline.taken_until, @performer.timeline.taken_until)
  }

  // The newest note is always kept back, since the next piece may begin with a hold.
  claim if succeeds and (old @performer.timeline).awaits_holds() {
    @performer.timeline.awaits_holds()
      and (result.length == whole(0) or @performer.timeline.taken_until.is_less_than(result.length))
  }

  claim if succeeds and (old self).is_in_time() and result.mismatches.is_empty() { @is_in_time() }

  if @stopped is some(stopped) { fail stopped }

  // Failing on a new stop would lose what the same text gives when it's typed a key at a time.
  @read(text, is_end: false)
  take_reading(edit @parser, edit @performer, @stopped)
}

// Ends the phrase, and returns all that's left of it.
export fn Reader.finish(take self) -> Reading fails Stopped {
  claim if old @stopped is not none { fails } else if succeeds { result.stopped is none }

  // The score is of all the text that was pushed, with none left waiting.
  spec last = (old self).read_to_end()
  spec score =
    score_of(last.notation().steps, (old @performer).first_tala).marked(:phrase, last.scanner.end)
  claim if succeeds {
    text_of(last.scanner.given) == (old @scanner).text() and last.has_setup_of(old self)
  }

  // Nothing is padded at the end either.
  claim if succeeds { is_exactly(result.length, score.length) }

  // The editor now has every written note.
  claim if succeeds {
    are_as_written((old self).notes_given() + result.notes, score.notes, (old self).pitches())
  }

  // It has all of the words and the notices, and a mismatch for every wrong mark and for a last
  // cycle that's short, and no others.
  claim if succeeds {
    (old self).remarks_given().plus(result.remarks()).is_all_of(score)
  }

  // It has every slip, and no other.
  claim if succeeds {
    (old self).problems_given() + result.problems == last.notation().final_problems()
  }

  // These notes reach exactly to the end of the phrase.
  claim if succeeds {
    fills(result.notes, old @performer.timeline.taken_until, result.length)
  }

  // If no call reported a mismatch, the phrase ends a whole number of cycles after its last notice,
  // unless it's all pickup.
  claim if succeeds and (old self).is_in_time() and result.mismatches.is_empty() {
    last.performer.metronome().has_cycle_at(result.length) or last.performer.position.is_in_pickup()
  }

  var ended = @read_to_end()
  if ended.stopped is some(stopped) { fail stopped }
  ended.parser.finish()
  end = ended.scanner.end
  ended.performer.finish(end) catch Overflow(_) { fail Stopped.overflow(end) }
  take_reading(edit ended.parser, edit ended.performer, none)
}

// Reads the text that was waiting in case more would follow. It returns the reader, so that
// finish's claims can speak of the whole phrase.
fn Reader.read_to_end(take self) -> Reader {
  if @stopped is none { @read("", is_end: true) }
  self
}

// Plays as much of the text as is certain, or up to a stop.
fn Reader.read(edit self, text: Str, is_end: Bool) {
  proved require @stopped is none
  claim @scanner.text() == (old @scanner).text() + text.bytes
  claim if is_end { text_of(@scanner.given) == @scanner.text() }
  claim @performer.timeline.taken_until == old @performer.timeline.taken_until
  claim @notes_given() == (old self).notes_given()
  claim @remarks_given() == (old self).remarks_given()
  claim @problems_given() == (old self).problems_given()
  claim if (old self).is_in_time() { @is_in_time() }
  claim if (old @performer.timeline).awaits_holds() { @performer.timeline.awaits_holds() }

  tokens = @scanner.scan(text, is_end)
  for done, token in tokens {
    invariant @parser.tokens + tokens[done..] == @scanner.given

    steps = @parser.parse(token) catch stopped {
      @stopped = stopped
      return
    }

    for at, step in steps {
      invariant @performer.played + steps[at..] == @parser.given

      @performer.play(step) catch Overflow(_) {
        @stopped = :overflow(step.span)
        return
      }
    }
  }
}

fn take_reading(edit parser: Parser, edit performer: Performer, stopped: Stopped?) -> Reading {
  Remarks { words, notices, mismatches } = performer.take_remarks()
  Reading {
    notes: performer.take_notes(),
    words,
    notices,
    mismatches,
    problems: parser.take_problems(),
    length: performer.timeline.now,
    stopped,
  }
}
