// Turns tokens into steps to play, and reports slips in the typing. It knows nothing about time.

import ./fraction { Positive }
import ./pitches { Pitch, Tone, look_up }
import ./problem { Problem, Slip }
import ./scanner { Token }
import ./signs { Group, Octaves, Swara, Units }
import ./span { Span }

// A rest has no tone.
pub data Stroke { tone: Tone?, units: Units }

pub type Action =
  | strike(Stroke)
  | hold(Units)
  // A note is struck as soon as it's typed, and an octave mark after it then corrects its tone.
  | retune(Tone)
  // Begins a group at this speed.
  | open(Positive)
  // Ends the innermost group. There always is one.
  | close

pub data Step { action: Action, span: Span }

// The note that was just typed, which more octave marks may follow.
data OpenNote { tone: Tone, span: Span }

// Octave marks that are waiting for their note.
data Prefix { octaves: Int, span: Span }

data OpenBracket { group: Group, span: Span }

pub type Parser {
  pitches: List<Pitch>,
  note: OpenNote? = none,
  prefix: Prefix? = none,
  brackets: List<OpenBracket> = [],
  steps: List<Step> = [],
  problems: List<Problem> = [],
}

pub fn Parser.new(pitches: [Pitch]) -> Parser { Parser { pitches } }

// Returns the steps that this token adds.
pub fn Parser.parse(edit self, token: Token) -> List<Step> {
  span = token.span
  if token.meaning is not some(:octave_after(_)) { @end_note() }
  if token.meaning is not some(:octave_before(_) | :swara(_)) { @end_prefix() }

  match token.meaning {
    none => @report(:unknown_text(token.spelling), span)
    some(:swara(swara)) => @begin_note(swara, span)
    some(:rest(units)) => @add(:strike(Stroke { tone: none, units }), span)
    some(:hold(units)) => @add(:hold(units), span)
    some(:octave_after(octaves)) => @shift_last_note(octaves, span)
    some(:octave_before(octaves)) => @shift_next_note(octaves, span)
    some(:group_start(group)) => @open_group(group, span)
    some(:group_end) => @close_group(token)
    some(:ignored) => {}
  }

  replace(edit @steps, [])
}

// Reports whatever the end of the phrase leaves incomplete.
pub fn Parser.finish(edit self) {
  @end_note()
  @end_prefix()
  for bracket in replace(edit @brackets, []) { @report(:unclosed_bracket, bracket.span) }
}

// Returns the problems that were found since the last call.
pub fn Parser.take_problems(edit self) -> List<Problem> { replace(edit @problems, []) }

fn Parser.add(edit self, take action: Action, span: Span) { @steps.push(Step { action, span }) }

fn Parser.report(edit self, take slip: Slip, span: Span) { @problems.push(Problem { slip, span }) }

fn Parser.begin_note(edit self, swara: Swara, span: Span) {
  var note = OpenNote { tone: swara.tone, span }
  if @prefix.take() is some(prefix) {
    note.tone.octave += prefix.octaves
    note.span = prefix.span.through(span)
  }

  @add(:strike(Stroke { tone: note.tone, units: swara.units }), note.span)
  @note = note
}

fn Parser.shift_last_note(edit self, octaves: Octaves, span: Span) {
  var note = @note.take() else return @report(:stray_octave_mark, span)
  note.tone.octave += octaves
  note.span = note.span.through(span)
  @add(:retune(note.tone), note.span)
  @note = note
}

fn Parser.shift_next_note(edit self, octaves: Octaves, span: Span) {
  before = @prefix else Prefix { octaves: 0, span }
  @prefix = Prefix { octaves: before.octaves + octaves, span: before.span.through(span) }
}

fn Parser.end_note(edit self) {
  note = @note.take() else return
  if look_up(@pitches, note.tone) is :unpitched(_) { @report(:no_pitch(note.tone), note.span) }
}

fn Parser.end_prefix(edit self) {
  if @prefix.take() is some(prefix) { @report(:stray_octave_mark, prefix.span) }
}

fn Parser.open_group(edit self, group: Group, span: Span) {
  @brackets.push(OpenBracket { group, span })
  @add(:open(group.speed), span)
}

fn Parser.close_group(edit self, token: Token) {
  if @brackets.last()?.group.end != token.spelling { return @report(:stray_bracket, token.span) }
  _ = @brackets.pop()
  @add(:close, token.span)
}
