// Plays the parser's steps onto a timeline, and checks each mark against the tala.

import ./fraction { Overflow, Positive, whole }
import ./groups { Groups }
import ./guesser { Guesser }
import ./parser { GroupKind, Step, Stroke }
import ./pitches { Pitch }
import ./ratio { is_exactly, sum_is_exact }
import ./remarks { RemarkLog, Remarks }
import ./score { Score, score_of }
import ./signs { Units }
import ./span { Span }
import ./tala { Ending, Mismatch, Notice, Position, Sections, Tala }
import ./timeline { Note, Timeline, are_as_written }
import ./words { Words }

pub type Performer {
  // What the phrase begins with.
  pub readonly first_tala: ProofOnly<Tala>,
  pub readonly timeline: Timeline,
  groups: Groups,
  guesser: Guesser,
  // How long each hold to the end of the cycle lasted when it was first played, by where its sign
  // begins.
  cycle_holds: Map<Int, Positive> = Map(),
  pub readonly position: Position,
  remarks: Remarks = Remarks {},
  pub readonly taken_remarks: ProofOnly<RemarkLog> = proof_only(RemarkLog {}),
  pub readonly played: ProofOnly<List<Step>> = proof_only([]),
}

// The tala and the nadai that are in force.
fn Performer.tala(self) -> Tala {
  Tala { sections: @position.sections, notes_per_beat: @groups.notes_per_beat }
}

pub spec fn Performer.score(self) -> Score { score_of(@played, @first_tala) }

pub spec fn Performer.all_remarks(self) -> RemarkLog { @taken_remarks.plus(@remarks) }

// The last notice, or else how the phrase began.
pub spec fn Performer.metronome(self) -> Notice {
  @all_remarks().notices.last() else Notice { time: whole(0), sections: @first_tala.sections }
}

// Whether all that it has for the editor is as the score says. A step that fails leaves this true.
pub spec fn Performer.gives(self, score: Score) -> Bool {
  is_exactly(@timeline.now, score.length)
    and @timeline.has_notes(score.notes)
    and @all_remarks().is_all_of(score)
}

// Whether it can also go on from the end of the score.
pub spec fn Performer.follows(self, score: Score) -> Bool {
  @gives(score)
    and @tala() == score.tala
    and @groups.speeds() == score.speeds
    and @groups.opened_in() == score.opened_in
    and @position.follows(score)
    and @has_cycle_holds(score)
}

spec fn Performer.has_cycle_holds(self, score: Score) -> Bool {
  every from: Int {
    if @cycle_holds.get(from) is some(length) {
      score.first_held(from) is some(beats) and is_exactly(length, beats)
    } else {
      score.first_held(from) is none
    }
  }
}

// Whether every mark so far fell just where a metronome would put it, or a report is on its way.
pub spec fn Performer.is_in_time(self) -> Bool {
  @metronome() == Notice { time: @position.began, sections: @position.sections }
    and (@position.is_in_time() or @remarks.mismatches.size > 0)
}

pub fn Performer.new(pitches: [Pitch], tala: Tala, speeds: [Positive]) -> Performer {
  claim result.played == [] and result.first_tala == tala and result.follows(result.score())

  Performer {
    first_tala: proof_only(tala),
    timeline: Timeline.new(pitches),
    groups: Groups.new(tala.notes_per_beat),
    guesser: Guesser.new(speeds),
    position: Position.new(tala.sections),
  }
}

pub fn Performer.play(edit self, step: Step) fails Overflow {
  proved require @follows(@score())
  claim @played == if succeeds { old @played + [step] } else { old @played }
  claim if succeeds { @follows(@score()) } else { @gives(@score()) }
  claim @first_tala == old @first_tala and @taken_remarks == old @taken_remarks

  claim @timeline.pitches == old @timeline.pitches
  claim @timeline.taken_until == old @timeline.taken_until
    and @timeline.taken == old @timeline.taken
  claim if succeeds and (old self).is_in_time() { @is_in_time() }
  claim if (old @timeline).awaits_holds() { @timeline.awaits_holds() }

  // Whatever tala follows, a short cycle doesn't pass without a report. Only a pickup may.
  claim if succeeds and (old self).is_in_time() and @remarks.mismatches.is_empty() {
    (old self).metronome().has_cycle_at(@metronome().time) or (old @position).is_in_pickup()
  }

  // Only another note or a rest finishes a note, and only those and holds take any time.
  claim if step.action is not :strike(_) { @timeline.finished == old @timeline.finished }
  claim if step.action is not :strike(_) | :hold(_) | :cycle_hold {
    @timeline.now == old @timeline.now
  }

  spec score = @score()
  match step.action {
    :strike(stroke) => @strike(stroke, step.span, proof_only(score))
    :hold(units) => @hold(units, step.span, proof_only(score))
    :cycle_hold => @hold_to_cycle_end(step.span, proof_only(score))
    :retune(tone) => @timeline.retune(tone, step.span)
    :open(kind) => @open(kind, step.span, proof_only(score))
    :close(count) => _ = @close(count, step.span, proof_only(score))
    :go_back(count) => @go_back(count, step.span, proof_only(score))
    :pickup => @position.begin_pickup()
    :mark(ending) if @position.tala_begun_by(ending) is some(sections) =>
      @begin_tala(sections, step.span, proof_only(score))
    :mark(ending) => @check_mark(ending, step.span, proof_only(score))
    :nadai(notes_per_beat) => @groups.set_nadai(notes_per_beat)
    :tala(sections) => @begin_tala(sections, step.span, proof_only(score))
    :words(text) => @remarks.words.push(Words { text, time: @timeline.now, span: step.span })
  }

  // The proof is found without this, but only by a long search.
  prove @follows(score.after(step))
  @played = proof_only(@played + [step])
}

// Checks the last cycle, and finishes the last note. `end` is the empty span where the text ends.
pub fn Performer.finish(edit self, end: Span) fails Overflow {
  proved require @follows(@score())
  spec score = (old self).score()
  claim if succeeds { is_exactly(@timeline.now, score.length) }
  claim if succeeds {
    are_as_written(@timeline.taken + @timeline.finished, score.notes, @timeline.pitches)
  }

  claim if succeeds { @all_remarks().is_all_of(score.marked(:phrase, end)) }
  claim if succeeds and (old self).is_in_time() and @remarks.mismatches.is_empty() {
    (old self).metronome().has_cycle_at(@timeline.now) or (old @position).is_in_pickup()
  }

  @check_mark(:phrase, end, proof_only(score))
  @timeline.finish_note()
}

// Returns the notes that were finished since the last call.
pub fn Performer.take_notes(edit self) -> List<Note> { @timeline.take_finished() }

// Returns the remarks that were made since the last call.
pub fn Performer.take_remarks(edit self) -> Remarks {
  @taken_remarks = proof_only(@all_remarks())
  replace(edit @remarks, Remarks {})
}

fn Performer.strike(edit self, stroke: Stroke, span: Span, score: ProofOnly<Score>) fails Overflow {
  proved require @follows(score)
  spec beats = score.length_of(stroke.units)
  claim if succeeds { @follows(score.struck(stroke.tone, beats, span)) } else { @gives(score) }

  length = @groups.length_of(stroke.units)
  @guesser.add_notes(stroke.units, span, @timeline.now, @groups)
  @timeline.strike(stroke.tone, length, span)
  proof sum_is_exact(@timeline.now, old @timeline.now, length, score.length, beats)
}

fn Performer.hold(edit self, units: Units, span: Span, score: ProofOnly<Score>) fails Overflow {
  proved require @follows(score)
  spec beats = score.length_of(units)
  claim if succeeds { @follows(score.held(beats, span)) } else { @gives(score) }

  length = @groups.length_of(units)
  @guesser.add_notes(units, span, @timeline.now, @groups)
  @timeline.hold(length, span)
  proof sum_is_exact(@timeline.now, old @timeline.now, length, score.length, beats)
}

// A later pass of a repeat may begin elsewhere in the cycle, but has to last as long as the first.
// So each sign's length is only worked out once.
fn Performer.hold_to_cycle_end(edit self, sign: Span, score: ProofOnly<Score>) fails Overflow {
  proved require @follows(score)
  claim if succeeds { @follows(score.held_to_cycle_end(sign)) } else { @gives(score) }

  length = @cycle_holds.get(sign.from) else @position.rest_of_cycle(@timeline.now, score)
  spec beats = score.first_held(sign.from) else score.rest_of_cycle()
  @timeline.hold(length, sign)
  proof sum_is_exact(@timeline.now, old @timeline.now, length, score.length, beats)
  @cycle_holds[sign.from] = length
  @guesser.add_cycle_hold(length, @timeline.now)
}

fn Performer.open(edit self, kind: GroupKind, bracket: Span, score: ProofOnly<Score>)
    fails Overflow {
  proved require @follows(score)
  claim if succeeds { @follows(score.opened(kind.speed())) } else { @gives(score) }

  @groups.open(kind.speed(), @position.sections)
  @guesser.open(kind, bracket, @timeline.now)
}

// Ends the innermost group, and returns what was in force as it began.
fn Performer.close(edit self, count: Int, bracket: Span, score: ProofOnly<Score>) -> Tala
    fails Overflow {
  proved require @follows(score)
  claim if succeeds {
    @follows(score.closed()) and score.opened_in.last() == result
  } else {
    @gives(score)
  }

  group = @groups.close()
  @guesser.close(group.pace, count, bracket, @position.last_mark, @timeline.now)
  group.opened_in()
}

// Ends a pass of a repeat, and goes back to the nadai and the tala that it began in.
fn Performer.go_back(edit self, count: Int, bracket: Span, score: ProofOnly<Score>) fails Overflow {
  proved require @follows(score)
  spec back = score.closed().back_in(score.opened_in.last() else score.tala, bracket)
  claim if succeeds { @follows(back) } else { @gives(score) }
  claim if succeeds and (old self).is_in_time() { @is_in_time() }

  Tala { sections, notes_per_beat } = @close(count, bracket, score)
  @groups.set_nadai(notes_per_beat)
  if sections != @position.sections {
    @begin_tala(sections, bracket, proof_only(score.closed().in_nadai(notes_per_beat)))
  }
}

fn Performer.begin_tala(edit self, sections: Sections, sign: Span, score: ProofOnly<Score>)
    fails Overflow {
  proved require @follows(score)
  claim if succeeds { @follows(score.in_new_tala(sections, sign)) } else { @gives(score) }
  claim if succeeds { @is_in_time() and @metronome().time == @timeline.now }
  claim if succeeds and (old self).is_in_time() and @remarks.mismatches.is_empty() {
    (old self).metronome().has_cycle_at(@timeline.now) or (old @position).is_in_pickup()
  }

  @check_mark(:cycle, sign, score)
  @position.begin_tala(sections, @timeline.now)
  @remarks.notices.push(Notice { time: @timeline.now, sections })
}

fn Performer.check_mark(edit self, ending: Ending, mark: Span, score: ProofOnly<Score>)
    fails Overflow {
  proved require @follows(score)
  spec marked = score.marked(ending, mark)
  claim if succeeds {
    @all_remarks().is_all_of(marked) and @position.follows(marked)
  } else {
    @remarks == old @remarks
  }

  claim if succeeds and (old self).is_in_time() and (old @position).tala_begun_by(ending) is none {
    @is_in_time()
  }

  // Nothing is ever added to fill a cycle.
  claim identical(@timeline, old @timeline)

  stretch = @position.check(ending, @timeline.now, mark, score)
  suspect = @guesser.pass_mark(stretch, @groups)
  if stretch?.mismatch() is some(mismatch) {
    @remarks.mismatches.push(Mismatch { ..mismatch, suspect })
  }
}
