// Lays notes and rests end to end. The newest one stays unfinished, since a hold may still follow.

import ./fraction { Fraction, Overflow, Positive, is_sum, whole }
import ./pitches { Pitch, Sound, Tone, is_from_table, is_sound_of, look_up }
import ./ratio { is_exactly }
import ./score { WrittenNote }
import ./span { Span }

// A note or a rest, with all of its holds. Times are in beats, from the start of the phrase.
pub data Note {
  sound: Sound,
  start: Fraction,
  length: Fraction,
  end: Fraction,
  // Where it's written, with its octave marks but not its holds.
  span: Span,
}

// A rest has no tone.
data Unfinished { tone: Tone?, start: Fraction, span: Span }

// Whether the notes fill the time from `start` to `end`, with no gap and no overlap.
pub spec fn fills(notes: [Note], start: Fraction, end: Fraction) -> Bool {
  if notes.size == 0 { return start == end }

  notes[0].start == start
    and notes[notes.size - 1].end == end
    and every i in 1..notes.size { notes[i - 1].end == notes[i].start }
    and every note in notes {
      note.length.numerator > 0 and is_sum(note.end, note.start, note.length)
    }
}

// Whether these are the notes that were written, one for one, with their own pitches and times.
pub spec fn are_as_written(notes: [Note], written: [WrittenNote], pitches: [Pitch]) -> Bool {
  notes.size == written.size and every at, note in notes {
    is_sound_of(note.sound, written[at].tone, pitches)
      and is_exactly(note.start, written[at].start)
      and is_exactly(note.end, written[at].end)
      and note.span == written[at].span
  }
}

pub type Timeline {
  pub readonly pitches: List<Pitch>,
  // Where the notes that were already taken end.
  pub readonly taken_until: Fraction = whole(0),
  pub readonly taken: ProofOnly<List<Note>> = proof_only([]),
  pub readonly finished: List<Note> = [],
  unfinished: Unfinished? = none,
  pub readonly now: Fraction = whole(0),
}
  claim fills(@finished, @taken_until, if @unfinished is some(note) { note.start } else { @now })
  claim if @unfinished is some(note) { note.start.is_less_than(@now) }
  claim every note in @finished { is_from_table(note.sound, @pitches) }
  claim every method { @pitches == old @pitches }
  claim every method except [take_finished] {
    @taken_until == old @taken_until and @taken == old @taken
  }

// Whether the newest note, if there is one, is still open to holds.
pub spec fn Timeline.awaits_holds(self) -> Bool { @unfinished is not none or @now == whole(0) }

// Whether it has just these notes, of which only the newest is unfinished.
pub spec fn Timeline.has_notes(self, written: [WrittenNote]) -> Bool {
  newest = written.last() else return @taken + @finished == [] and @unfinished is none
  are_as_written(@taken + @finished, written[..written.size - 1], @pitches)
    and @unfinished is some(note)
    and note.tone == newest.tone
    and note.span == newest.span
    and is_exactly(note.start, newest.start)
    and is_exactly(@now, newest.end)
}

pub fn Timeline.new(pitches: [Pitch]) -> Timeline {
  claim result.pitches == pitches and result.taken_until == whole(0) and result.awaits_holds()

  Timeline { pitches }
}

// Begins a note, or a rest if there's no tone. That finishes the one before it.
pub fn Timeline.strike(edit self, tone: Tone?, length: Positive, span: Span) fails Overflow {
  claim if succeeds { is_sum(@now, old @now, length) }

  end = @now.plus(length)
  @finish_note()
  @unfinished = Unfinished { tone, start: @now, span }
  @now = end
}

// Makes the unfinished note longer. If there's none, the hold is a rest.
pub fn Timeline.hold(edit self, length: Positive, span: Span) fails Overflow {
  claim @finished == old @finished
  claim if old @unfinished is not none { @unfinished == old @unfinished }
  claim if succeeds { is_sum(@now, old @now, length) }

  end = @now.plus(length)
  if @unfinished is none { @unfinished = Unfinished { tone: none, start: @now, span } }
  @now = end
}

// Changes the unfinished note's tone, for an octave mark that's written after it.
pub fn Timeline.retune(edit self, tone: Tone, span: Span) {
  claim @finished == old @finished and @now == old @now

  note = @unfinished else panic("an octave mark is only passed on after its note")
  @unfinished = Unfinished { tone, start: note.start, span }
}

// Call this only when no hold can follow.
pub fn Timeline.finish_note(edit self) fails Overflow {
  claim @now == old @now
  claim if succeeds { @unfinished is none and fills(@finished, @taken_until, @now) }

  Unfinished { tone, start, span } = @unfinished else return
  sound: Sound = if tone is some(written) { look_up(@pitches, written) } else { :rest }
  @finished.push(Note { sound, start, length: @now.minus(start), end: @now, span })
  @unfinished = none
}

// Returns the notes that were finished since the last call.
pub fn Timeline.take_finished(edit self) -> List<Note> {
  claim result == old @finished and fills(result, old @taken_until, @taken_until)
  claim @now == old @now and @taken == old @taken + result

  @taken = proof_only(@taken + @finished)
  if @finished.last() is some(note) { @taken_until = note.end }
  replace(edit @finished, [])
}
