// Turns tokens into steps to play, and reports slips in the typing. It knows nothing about time.

import unicode

import ./fraction { Positive, whole }
import ./notation { Notation, Opening, music_in, notation_of, repeated }
import ./pitches { Pitch, Tone, look_up }
import ./problem { Problem, Slip, Stopped }
import ./scanner { Token }
import ./signs { Group, Meaning, Octaves, Swara, Units }
import ./span { Span }
import ./tala { Count, Ending, Sections }

// A rest has no tone.
pub data Stroke { tone: Tone?, units: Units }

// Each pass of a repeat is played as a group of its own.
pub type GroupKind = speed_group(Positive) | repeat

// How many times as fast it goes as what's around it.
pub fn GroupKind.speed(self) -> Positive {
  match self {
    :speed_group(speed) => speed
    :repeat => whole(1)
  }
}

pub type Action =
  | strike(Stroke)
  | hold(Units)
  | cycle_hold
  // A note is struck as soon as it's typed, and an octave mark after it then corrects its tone.
  | retune(Tone)
  | open(GroupKind)
  // Ends the innermost group, and holds its count, which is 1 for a speed group. There always is
  // one to end.
  | close(Int)
  // Closes a pass of a repeat with this count, and goes back to the nadai and the tala that it
  // opened in, since another pass follows.
  | go_back(Int)
  | mark(Ending)
  | words(Text)
  | nadai(Count)
  | tala(Sections)
  | pickup

pub data Step { action: Action, span: Span }

// The note that was just typed, which more octave marks may follow.
data OpenNote { tone: Tone, span: Span }

// Octave marks that are waiting for their note.
data Prefix { octaves: Int, span: Span }

type BracketKind =
  // Holds the spelling of its end.
  | group(Text)
  // Holds the position in `recorded` of its first step.
  | repeat(Size)

data OpenBracket { kind: BracketKind, span: Span }

pub type Pickup =
  // The music hasn't begun, so a pickup sign would count.
  | possible
  // Holds the place of its sign.
  | open(Span)
  | past

pub type Parser {
  pub readonly pitches: List<Pitch>,
  note: OpenNote? = none,
  prefix: Prefix? = none,
  brackets: List<OpenBracket> = [],
  pickup: Pickup = :possible,
  // Every step since the outermost open repeat began, with the repeats inside it written out.
  recorded: List<Step>? = none,
  // How many more steps repeats may add to this phrase.
  repeat_allowance: Size,
  steps: List<Step> = [],
  problems: List<Problem> = [],
  // Every token that `parse` has read, and every step that it has returned.
  pub readonly tokens: ProofOnly<List<Token>> = proof_only([]),
  pub readonly given: ProofOnly<List<Step>> = proof_only([]),
  pub readonly taken_problems: ProofOnly<List<Problem>> = proof_only([]),
}
  claim every method except [parse] { @tokens == old @tokens and @given == old @given }
  claim every method except [take_problems] { @taken_problems == old @taken_problems }
  claim every method { @pitches == old @pitches }

pub spec fn Parser.all_problems(self) -> [Problem] { @taken_problems + @problems }

pub spec fn Parser.notation(self) -> Notation { notation_of(@tokens, @pitches) }

// Whether it has made just this notation's steps and problems, and can go on from its end.
pub spec fn Parser.follows(self, notation: Notation) -> Bool {
  @given + @steps == notation.steps
    and @all_problems() == notation.problems
    and @pitches == notation.pitches
    and @pickup == notation.pickup
    and @has_cluster_of(notation)
    and @has_brackets_of(notation)
}

spec fn Parser.has_cluster_of(self, notation: Notation) -> Bool {
  cluster = notation.cluster else return @note is none and @prefix is none
  if cluster.swara is some(swara) {
    @prefix is none
      and @note is some(note)
      and note.span == cluster.span
      and note.tone.swara == swara.name
      and note.tone.octave == cluster.octave
  } else {
    @note is none
      and @prefix is some(prefix)
      and prefix.span == cluster.span
      and prefix.octaves == cluster.octave
  }
}

spec fn Parser.has_brackets_of(self, notation: Notation) -> Bool {
  recorded = @recorded else []
  unrecorded = notation.steps.size - recorded.size
  unrecorded >= 0
    and recorded == notation.steps[unrecorded..]
    and @brackets.size == notation.openings.size
    and every depth, bracket in @brackets {
      bracket.is_opening(notation.openings[depth], unrecorded, recorded.size)
    }
    and every inner in 0..@brackets.size {
      every outer in 0..inner {
        @brackets[inner].kind != :repeat(0) or @brackets[outer].kind is :group(_)
      }
    }
}

spec fn OpenBracket.is_opening(self, opening: Opening, unrecorded: Int, recorded: Int) -> Bool {
  @span == opening.span and match @kind {
    :group(end) => opening.end == end
    :repeat(first) =>
      opening.end is none and first < recorded and opening.first == unrecorded + first
  }
}

pub fn Parser.new(pitches: [Pitch], repeat_allowance: Size) -> Parser {
  claim result.tokens == [] and result.given == [] and result.follows(result.notation())

  Parser { pitches, repeat_allowance }
}

// Returns the steps that this token adds.
pub fn Parser.parse(edit self, token: Token) -> List<Step> fails Stopped {
  proved require @follows(@notation()) and @given == @notation().steps
  claim if succeeds { @follows(@notation()) and @given == @notation().steps }
  claim @tokens == if succeeds { old @tokens + [token] } else { old @tokens }
  claim @given == if succeeds { old @given + result } else { old @given }

  // Whatever the notation says, a sign is never just dropped. It's played, it's reported, or it's
  // an octave mark that waits for its note.
  claim if succeeds and token.meaning != :ignored {
    result.any(step => step.span.to == token.span.to)
      or (token.meaning == :words and result.any(step => step.action is :words(_)))
      or (@problems.size > old @problems.size and @problems.last()?.span == token.span)
      or (token.meaning is some(:octave_before(_)) and @prefix?.span.to == token.span.to)
  }

  span = token.span
  if token.meaning is not some(:octave_after(_)) { @end_note() }
  if token.meaning is not some(:octave_before(_) | :swara(_)) { @end_prefix() }

  spec notation = @notation()
  spec before = if notation.is_joined_by(token.meaning) {
    notation
  } else {
    notation.without_cluster()
  }

  prove @follows(before)
  match token.meaning {
    none => @report(:unknown_text(token.spelling), span)
    some(:swara(swara)) => @begin_note(swara, span)
    some(:rest(units)) => @add(:strike(Stroke { tone: none, units }), span)
    some(:hold(units)) => @add(:hold(units), span)
    some(:cycle_hold) if @pickup is :open(_) => @report(:cycle_hold_in_pickup, span)
    some(:cycle_hold) => @add(:cycle_hold, span)
    some(:octave_after(octaves)) => @shift_last_note(octaves, span)
    some(:octave_before(octaves)) => @shift_next_note(octaves, span)
    some(:group_start(group)) => @open_group(group, span)
    some(:group_end) => @close_group(token)
    some(:repeat_start) => @open_repeat(span)
    some(:repeat_end) => @close_repeat(token, proof_only(before))
    some(:section_mark) if @pickup is :open(_) => @report(:section_mark_in_pickup, span)
    some(:section_mark) => @add(:mark(:section), span)
    some(:cycle_mark) => @add(:mark(:cycle), span)
    some(:words) => @add_words(token)
    some(:nadai(notes_per_beat)) => @add(:nadai(notes_per_beat), span)
    some(:tala(sections)) => @add(:tala(sections), span)
    some(:pickup) if @pickup == :possible => @add(:pickup, span)
    some(:pickup) => @report(:stray_pickup, span)
    some(:ignored) => {}
  }

  // The proof is found without this, but only by a long search.
  prove @follows(notation.with_token(token))
  if token.meaning is some(meaning) { @pickup = pickup_after(@pickup, meaning, span) }
  prove @follows(notation.after(token))
  @tokens = proof_only(@tokens + [token])
  @given = proof_only(@given + @steps)
  replace(edit @steps, [])
}

fn pickup_after(pickup: Pickup, meaning: Meaning, span: Span) -> Pickup {
  match meaning {
    :pickup => if pickup == :possible { :open(span) } else { pickup }
    :cycle_mark => :past
    :tala(_) => if pickup is :open(_) { :past } else { pickup }
    :swara(_)
      | :rest(_)
      | :hold(_)
      | :cycle_hold
      | :group_start(_)
      | :repeat_start
      | :section_mark => if pickup == :possible { :past } else { pickup }
    :octave_after(_)
      | :octave_before(_)
      | :group_end
      | :repeat_end
      | :nadai(_)
      | :words
      | :ignored => pickup
  }
}

// Reports whatever the end of the phrase leaves incomplete.
pub fn Parser.finish(edit self) {
  proved require @follows(@notation())
  claim @all_problems() == (old self).notation().final_problems()

  @end_note()
  @end_prefix()
  if @pickup is :open(sign) { @report(:unfinished_pickup, sign) }
  spec (ended, unclosed) = (@all_problems(), @notation().unclosed_brackets())
  for depth, bracket in @brackets {
    // The proof is found without this, but only by a long search.
    invariant @all_problems() == ended + unclosed[..depth]

    @problems.push(Problem { slip: :unclosed_bracket, span: bracket.span })
  }

  @brackets.clear()
}

// Returns the problems that were found since the last call.
pub fn Parser.take_problems(edit self) -> List<Problem> {
  @taken_problems = proof_only(@taken_problems + @problems)
  replace(edit @problems, [])
}

fn Parser.add(edit self, take action: Action, span: Span) {
  step = Step { action, span }
  if edit @recorded is some(recorded) { recorded.push(step) }
  @steps.push(step)
}

fn Parser.report(edit self, take slip: Slip, span: Span) { @problems.push(Problem { slip, span }) }

// Leaves out the white space around the words. If there are none, their place is just after the
// sign.
fn Parser.add_words(edit self, token: Token) {
  line = token.rest_of_line()
  words = unicode.trim(line)
  indent = line.find_bytes(words) else panic("the words are part of their line")
  from = token.span.from + token.spelling.size + indent
  @add(:words(words), Span { ..token.span, from, to: from + words.size })
}

fn Parser.begin_note(edit self, swara: Swara, span: Span) {
  var note = OpenNote { tone: Tone { swara: swara.name, octave: swara.octave }, span }
  if @prefix.take() is some(prefix) {
    note.tone.octave += prefix.octaves
    note.span = prefix.span.through(span)
  }

  @add(:strike(Stroke { tone: note.tone, units: swara.units }), note.span)
  @note = note
}

fn Parser.shift_last_note(edit self, octaves: Octaves, span: Span) {
  var note = @note.take() else return @report(:stray_octave_mark, span)
  note.tone.octave += octaves
  note.span = note.span.through(span)
  @add(:retune(note.tone), note.span)
  @note = note
}

fn Parser.shift_next_note(edit self, octaves: Octaves, span: Span) {
  before = @prefix else Prefix { octaves: 0, span }
  @prefix = Prefix { octaves: before.octaves + octaves, span: before.span.through(span) }
}

fn Parser.end_note(edit self) {
  note = @note.take() else return
  if look_up(@pitches, note.tone) is :unpitched(_) { @report(:no_pitch(note.tone), note.span) }
}

fn Parser.end_prefix(edit self) {
  if @prefix.take() is some(prefix) { @report(:stray_octave_mark, prefix.span) }
}

fn Parser.open_group(edit self, group: Group, span: Span) {
  @brackets.push(OpenBracket { kind: :group(group.end), span })
  @add(:open(:speed_group(group.speed)), span)
}

fn Parser.close_group(edit self, token: Token) {
  if @brackets.last()?.kind != :group(token.spelling) { return @report(:stray_bracket, token.span) }
  _ = @brackets.pop()
  @add(:close(1), token.span)
}

// The first pass is played as it's typed, before anyone knows how many will follow.
fn Parser.open_repeat(edit self, span: Span) {
  recorded = @recorded.take() else []
  @brackets.push(OpenBracket { kind: :repeat(recorded.size), span })
  @recorded = recorded
  @add(:open(:repeat), span)
}

fn Parser.close_repeat(edit self, token: Token, notation: ProofOnly<Notation>) fails Stopped {
  proved require @follows(notation)
  claim if succeeds { @follows(notation.with_repeat_end(token)) }

  span = token.span
  some(:repeat(first)) = @brackets.last()?.kind else return @report(:stray_bracket, span)
  _ = @brackets.pop()

  count = if token.count().is_empty() {
    2
  } else {
    token.count().to_int() else fail :too_many_repeats(span)
  }

  if count == 0 { @report(:zero_count, span) }

  // Only the outermost repeat starts at 0, and nothing will play its steps again.
  recorded = @recorded.take() else panic("an open repeat is being recorded")
  var pass = List<Step>()
  if count > 1 {
    pass = [Step { action: :go_back(count), span }] + without_words(recorded[first..])
  }

  if first > 0 { @recorded = recorded }

  spec first_pass = @steps
  spec first_recording = @recorded
  for passes in 1..count {
    // Each pass so far has been played, and recorded for any repeat around this one.
    invariant @steps == first_pass + repeated(pass, passes - 1)
    invariant (@recorded is none) == (first_recording is none)
    invariant if first_recording is some(kept) {
      @recorded is some(now) and now == kept + repeated(pass, passes - 1)
    }

    @repeat_allowance = Size.of(@repeat_allowance - pass.size) else fail :too_many_repeats(span)
    for at, step in pass {
      invariant @steps == first_pass + repeated(pass, passes - 1) + pass[..at]
      invariant if first_recording is some(kept) {
        @recorded is some(now) and now == kept + repeated(pass, passes - 1) + pass[..at]
      }

      @add(step.action, step.span)
    }
  }

  @add(:close(count), span)
}

// Words are only given for the first pass, so they never use up the allowance for repeats.
fn without_words(steps: [Step]) -> List<Step> {
  claim result == music_in(steps)

  steps.filter(step => step.action is not :words(_))
}
