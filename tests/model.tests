// Compares the reader with a plain model on made-up phrases. The model reads the whole text at
// once, walks a tree and counts whole ticks, so it shares no parsing and no arithmetic with the
// library.

import random

import ../fraction { Fraction, whole }
import ../pitches { Sound, Tone }
import ../problem { Problem, Slip }
import ../sargam { Setup }
import ../signs { Group, Meaning, Sign, standard_signs }
import ../span { Span }
import ../tala { Gap, Mismatch, Notice, Sections }
import ../timeline { Note }
import ../words { Words }
import ./helpers { plain_setup, read, read_pieces, read_until_stopped }
import ./made_up { careless_text, made_up_phrase, made_up_setup }

// A sign as it was typed, or a character that isn't one. A repeat's end may have a count, and a
// words sign has the rest of its line.
data Typed { meaning: Meaning?, spelling: Text, count: Text, line: Text, span: Span }

fn signs_typed(text: Str, known: [Sign]) -> List<Typed> {
  var signs = List<Typed>(), from = 0
  while from < text.size {
    first = text[from..].char_list()[0]
    sign =
      known.filter(one => text[from..].starts_with(one.spelling)).max_by(one => one.spelling.size)
    meaning: Meaning? = if first.is_space() { :ignored } else { sign?.meaning }
    spelling = sign?.spelling else "{first}"
    sign_end = from + spelling.size
    var to = sign_end
    while meaning == :repeat_end and to < text.size and text[to].is_digit() { to += 1 }
    count_end = to
    while meaning == :words and to < text.size and text[to] != '\n' { to += 1 }
    span = Span { line: 1 + text[..from].count("\n"), from, to }
    (count, line) = (text[sign_end..count_end], text[count_end..to])
    signs.push(Typed { meaning, spelling, count, line, span })
    from = to
  }

  signs
}

data Sounded { sound: Sound, units: Int, span: Span }

type Node =
  | note(Sounded)
  // Its sound is what it is if there's nothing to hold.
  | hold(Sounded)
  | cycle_hold(Span)
  | section_mark(Span)
  | cycle_mark(Span)
  | words((Text, Span))
  | nadai(Int)
  | pickup
  | tala((Sections, Span))
  | group((Fraction, List<Node>))
  // Holds its closing bracket too, which has no effect if there's just one pass.
  | repeat((Int, List<Node>, Span))

// The positions of the pickup sign that counts, and of what ends its pickup, if anything does.
fn pickup_in(signs: [Typed]) -> (Int, Int?)? {
  sign = try signs.find_where(typed => typed.meaning == :pickup)
  is_late = signs[..sign].any(typed => {
    typed.meaning is some(
      :swara(_)
        | :rest(_)
        | :hold(_)
        | :cycle_hold
        | :group_start(_)
        | :repeat_start
        | :section_mark
        | :cycle_mark
    )
  })

  if is_late { return none }
  size = signs[sign..].find_where(typed => typed.meaning is some(:cycle_mark | :tala(_)))
  (sign, size.map(count => sign + count))
}

type Tree {
  setup: Setup,
  signs: List<Typed>,
  at: Int = 0,
  problems: List<Problem> = [],
  // How many signs have been played, and how many of those were added by repeats.
  played: Int = 0,
  repeated: Int = 0,
}

// Returns none, since a slip has no node.
fn Tree.report(edit self, slip: Slip, span: Span) -> Node? {
  @problems.push(Problem { slip, span })
  none
}

// Reads up to the sign that closes `opener`, and leaves that to be read.
fn Tree.nodes(edit self, opener: Typed?) -> List<Node> {
  var nodes = List<Node>()
  while @at < @signs.size and not closes(@signs[@at], opener) {
    if @next_node() is some(node) { nodes.push(node) }
  }

  nodes
}

fn closes(typed: Typed, opener: Typed?) -> Bool {
  match opener?.meaning {
    some(:group_start(group)) => typed.spelling == group.end
    some(:repeat_start) => typed.meaning == :repeat_end
    else => false
  }
}

// Whether the sign that was just read is written in the pickup.
fn Tree.is_in_pickup(self) -> Bool {
  pickup_in(@signs) is some((sign, end)) and sign < @at <= (end else @at)
}

fn Tree.next_node(edit self) -> Node? {
  typed = @signs[@at]
  if typed.meaning is some(:octave_before(_) | :swara(_)) { return @next_note() }
  @at += 1
  node: Node = match typed.meaning {
    none => return @report(:unknown_text(typed.spelling), typed.span)
    some(:octave_after(_)) => return @report(:stray_octave_mark, typed.span)
    some(:group_end | :repeat_end) => return @report(:stray_bracket, typed.span)
    some(:rest(units)) => :note(Sounded { sound: :rest, units, span: typed.span })
    some(:hold(units)) => :hold(Sounded { sound: :rest, units, span: typed.span })
    some(:cycle_hold) if @is_in_pickup() => return @report(:cycle_hold_in_pickup, typed.span)
    some(:cycle_hold) => :cycle_hold(typed.span)
    some(:section_mark) if @is_in_pickup() => return @report(:section_mark_in_pickup, typed.span)
    some(:pickup) => {
      some((sign, end)) = pickup_in(@signs) else return @report(:stray_pickup, typed.span)
      if sign != @at - 1 { return @report(:stray_pickup, typed.span) }
      if end is none { _ = @report(:unfinished_pickup, typed.span) }
      :pickup
    }
    some(:section_mark) => :section_mark(typed.span)
    some(:cycle_mark) => :cycle_mark(typed.span)
    some(:group_start(group)) => :group((group.speed, @enclosed(typed).0))
    some(:repeat_start) => @next_repeat(typed)
    some(:nadai(notes_per_beat)) => :nadai(notes_per_beat)
    some(:tala(sections)) => :tala((sections, typed.span))
    some(:words) => return :words(trimmed(typed))
    else => return none
  }

  @played += 1
  node
}

// The words that follow a words sign, and their place.
fn trimmed(typed: Typed) -> (Text, Span) {
  var chars = typed.line.char_list()
  var span = Span { ..typed.span, from: typed.span.to - typed.line.size }
  while chars.last() is some(last) and last.is_space() {
    span.to -= last.utf8_size()
    _ = chars.pop()
  }

  while chars.first() is some(first) and first.is_space() {
    span.from += chars.remove(0).utf8_size()
  }

  (chars.map(char => "{char}").join(""), span)
}

// Reads what follows an opening bracket, and the bracket that closes it, if any does.
fn Tree.enclosed(edit self, opener: Typed) -> (List<Node>, Typed?) {
  inner = @nodes(opener)
  if @at == @signs.size {
    _ = @report(:unclosed_bracket, opener.span)
    return (inner, none)
  }

  @at += 1
  @played += 1
  (inner, @signs[@at - 1])
}

fn Tree.next_repeat(edit self, opener: Typed) -> Node {
  before = @played
  (inner, closing) = @enclosed(opener)
  closer = closing else return :repeat((1, inner, opener.span))
  count = closer.count.to_int() else 2
  if count == 0 { _ = @report(:zero_count, closer.span) }
  added = max(count - 1, 0) * (@played - before + 1)
  @played += added
  @repeated += added
  :repeat((max(count, 1), inner, closer.span))
}

// Reads a swara with the octave marks on each side of it.
fn Tree.next_note(edit self) -> Node? {
  var span = @signs[@at].span, octave = 0
  while @signs.get(@at)?.meaning is some(:octave_before(octaves)) {
    octave += octaves
    span.to = @signs[@at].span.to
    @at += 1
  }

  some(:swara(swara)) = @signs.get(@at)?.meaning else return @report(:stray_octave_mark, span)
  first = @at
  @at += 1
  while @signs.get(@at)?.meaning is some(:octave_after(octaves)) {
    octave += octaves
    @at += 1
  }

  @played += @at - first
  span.to = @signs[@at - 1].span.to
  tone = Tone { swara: swara.name, octave: octave + swara.octave }
  row = @setup.pitches.last_where(pitch => pitch.tone == tone)
  if row is none { _ = @report(:no_pitch(tone), span) }
  sound: Sound = if row is some(pitch) { :pitched(pitch) } else { :unpitched(tone) }
  :note(Sounded { sound, units: swara.units, span })
}

// A number of ticks for a plain note, such that every note in any group has a whole number.
fn ticks_for(nodes: [Node]) -> Int {
  var ticks = 1
  for node in nodes {
    needed = match node {
      :group((speed, inner)) => speed.numerator * ticks_for(inner)
      :repeat((_, inner, _)) => ticks_for(inner)
      else => 1
    }

    ticks *= needed / needed.gcd(ticks)
  }

  ticks
}

// A number that each nadai in the text divides, and so does the setup's.
fn common_nadai(signs: [Typed], setup: Setup) -> Int {
  var common = Int(setup.tala.notes_per_beat)
  for typed in signs {
    if typed.meaning is some(:nadai(nadai)) { common *= nadai / common.gcd(nadai) }
  }

  common
}

type Model {
  ticks_per_beat: Int,
  nadai: Int,
  sections: Sections,
  // How many cycles ended before this tala began.
  cycles_before: Int = 0,
  is_in_pickup: Bool = false,
  now: Int = 0,
  note_start: Int = 0,
  // When the last mark was, and which beat it stood for, counting from the start of this tala.
  last_mark: Int = 0,
  beat: Int = 0,
  notes: List<Note> = [],
  // Each hold to the end of the cycle that has been played, and its ticks.
  cycle_holds: List<(Span, Int)> = [],
  words: List<Words> = [],
  notices: List<Notice> = [],
  mismatches: List<Mismatch> = [],
}

// `ticks` is how long a note would last here at one note to a beat.
fn Model.play(edit self, nodes: [Node], ticks: Int) {
  for node in nodes {
    match node {
      :note(note) => @add(note, ticks / @nadai)
      :hold(hold) if @notes.is_empty() => @add(hold, ticks / @nadai)
      :hold(hold) => @hold(hold.units * ticks / @nadai)
      :cycle_hold(span) => @hold_to_cycle_end(span)
      :nadai(nadai) => @nadai = nadai
      :section_mark(span) => if @now > @last_mark {
        var beat = @beat + 1
        while not @section_ends().has((beat - 1) % @cycle_beats() + 1) { beat += 1 }
        @mark(beat, span)
      }
      :pickup => @is_in_pickup = true
      :cycle_mark(span) if @is_in_pickup => @change_tala(@sections, span)
      :cycle_mark(span) => @end_cycle(span)
      :tala((sections, span)) => @change_tala(sections, span)
      :words((text, span)) => if @words.all(given => given.span != span) {
        @words.push(Words { text, time: @beats(@now), span })
      }
      :group((speed, inner)) => @play(inner, ticks / speed.numerator * speed.denominator)
      :repeat((count, inner, closer)) => {
        (nadai, sections) = (@nadai, copy @sections)
        for _ in 0..count {
          @nadai = nadai
          if @sections != sections { @change_tala(sections, closer) }
          @play(inner, ticks)
        }
      }
    }
  }
}

fn Model.hold_to_cycle_end(edit self, span: Span) {
  var end = @last_mark - (@beat % @cycle_beats()) * @ticks_per_beat
  while end <= @now { end += @cycle_beats() * @ticks_per_beat }
  @cycle_holds.push((span, end - @now))
  (_, ticks) = @cycle_holds.first_where(played => played.0 == span) else panic("it was just added")
  if @notes.is_empty() {
    @add(Sounded { sound: :rest, units: 1, span }, ticks)
  } else {
    @hold(ticks)
  }
}

fn Model.end_cycle(edit self, span: Span) {
  if @now > @last_mark or @beat % @cycle_beats() > 0 {
    @mark((@beat + 1).round_up(@cycle_beats()), span)
  }
}

fn Model.change_tala(edit self, sections: Sections, span: Span) {
  if @is_in_pickup {
    @cycles_before = -1
    if @now > @cycle_beats() * @ticks_per_beat { @mark(@cycle_beats(), span) }
    (@is_in_pickup, @last_mark, @cycles_before) = (false, @now, 0)
  } else {
    @end_cycle(span)
    @cycles_before += @beat / @cycle_beats()
  }

  (@sections, @beat) = (sections, 0)
  @notices.push(Notice { time: @beats(@now), sections })
}

// The beats of the cycle at which its sections end.
fn Model.section_ends(self) -> List<Int> {
  List.filled_by(@sections.size, at => @sections[..=at].sum(beats => Int(beats)))
}

fn Model.cycle_beats(self) -> Int { @sections.sum(beats => Int(beats)) }

fn Model.beats(self, ticks: Int) -> Fraction {
  factor = ticks.gcd(@ticks_per_beat)
  Fraction { numerator: ticks / factor, denominator: @ticks_per_beat / factor }
}

fn Model.add(edit self, note: Sounded, ticks: Int) {
  start = @beats(@now)
  @notes.push(Note { sound: note.sound, start, length: whole(0), end: start, span: note.span })
  @note_start = @now
  @hold(note.units * ticks)
}

fn Model.hold(edit self, ticks: Int) {
  @now += ticks
  @notes[@notes.size - 1].length = @beats(@now - @note_start)
  @notes[@notes.size - 1].end = @beats(@now)
}

fn Model.mark(edit self, beat: Int, mark: Span) {
  excess = @now - @last_mark - (beat - @beat) * @ticks_per_beat
  if excess != 0 {
    gap: Gap = if excess > 0 { :long(@beats(excess)) } else { :short(@beats(-excess)) }
    @mismatches.push(Mismatch {
      mark,
      cycle: @cycles_before + beat.ceil_div(@cycle_beats()),
      start: @beats(@last_mark),
      expected: beat - @beat,
      written: @beats(@now - @last_mark),
      gap,
    })
  }

  (@last_mark, @beat) = (@now, beat)
}

fn Model.finish(edit self, end: Span) {
  if @is_in_pickup { return }
  var beat = @beat.round_up(@cycle_beats())
  while (beat - @beat) * @ticks_per_beat < @now - @last_mark { beat += @cycle_beats() }
  @mark(beat, end)
}

// Compares all that the reader gives but its guesses at groups.
fn expect_as_model(text: Str, setup: Setup) {
  var tree = Tree { setup, signs: signs_typed(text, setup.signs) }
  nodes = tree.nodes(none)
  reading = read_until_stopped(text, setup)
  if tree.repeated > setup.max_repeated_signs {
    expect reading.stopped is some(:too_many_repeats(_))
    return
  }

  ticks = ticks_for(nodes) * common_nadai(tree.signs, setup)
  var model = Model {
    ticks_per_beat: ticks,
    nadai: setup.tala.notes_per_beat,
    sections: setup.tala.sections,
  }

  model.play(nodes, ticks)
  last = tree.signs.last_where(typed => typed.meaning is not some(:ignored | :words))?.span
  model.finish(
    if last is some(span) {
      Span { ..span, from: span.to }
    } else {
      Span { line: 1, from: 0, to: 0 }
    }
  )

  expect reading.stopped is none
  expect reading.problems.sorted_by(problem => problem.span.from)
    == tree.problems.sorted_by(problem => problem.span.from)
  expect reading.notes == model.notes and reading.length == model.beats(model.now)
  expect reading.words == model.words and reading.notices == model.notices
  expect reading.mismatches.map(mismatch => Mismatch { ..mismatch, suspect: none })
    == model.mismatches
}

test "the notes and the mismatches agree with the model" (seed: Int) {
  var rng = random.new(seed)
  text = made_up_phrase(edit rng, standard_signs(), has_marks: true)
  expect_as_model(text, plain_setup())
  expect read(text).problems.all(problem => problem.slip is :no_pitch(_))
}

test "they agree on a whole sheet" (seed: Int) {
  var rng = random.new(seed)
  text = made_up_phrase(edit rng, standard_signs(), has_marks: true, is_sheet: true)
  expect_as_model(text, plain_setup())
}

test "they agree for any signs, speeds, table and tala" (seed: Int) {
  var rng = random.new(seed)
  for _ in 0..5 {
    setup = made_up_setup(edit rng)
    expect_as_model(made_up_phrase(edit rng, setup.signs, has_marks: true), setup)
    expect_as_model(made_up_phrase(edit rng, setup.signs, has_marks: true, is_sheet: true), setup)
  }
}

test "they agree on careless typing, and on each slip in it" (seed: Int) {
  var rng = random.new(seed)
  for _ in 0..5 {
    var setup = made_up_setup(edit rng)
    setup.max_repeated_signs = rng.below(40)
    expect_as_model(careless_text(edit rng, setup.signs), setup)
  }
}

test "they agree on every text of four keys" {
  setup = plain_setup([Sign { spelling: "v", meaning: :octave_before(-1) }])
  keys = `S,'v(){}|0`.char_list()
  for a in keys {
    for b in keys {
      for c in keys {
        for d in keys { expect_as_model("{a}{b}{c}{d}", setup) }
      }
    }
  }
}

test "they agree on every short run of the signs that begin and end a pickup" {
  signs = `~ S | || { } =rupakam @2 *`.words().list()
  start = each("", "~")
  for a in signs {
    for b in signs {
      for c in signs {
        for d in signs { expect_as_model("{start} {a} {b} {c} {d}", plain_setup()) }
      }
    }
  }
}

const keyboard: [u8] = `SR1P_,;'.()[]<>{{}}039|| x@@/~*` + "\n"

test "careless typing still fills the phrase, however it's cut into pieces" (seed: Int) {
  var rng = random.new(seed), pieces = List<Text>()
  for _ in 0..rng.below(12) {
    pieces.push(
      List.filled_by(rng.below(5), _ => "{Char(keyboard[rng.below(keyboard.size)])}").join("")
    )
  }

  // A large count is refused, and that too has to be the same for any pieces.
  var setup = plain_setup()
  setup.max_repeated_signs = 10
  reading = read_until_stopped(pieces.join(""), setup)
  expect read_pieces(pieces, setup) == reading
  expect reading.stopped is none | some(:too_many_repeats(_))
  var total = whole(0)
  for note in reading.notes {
    expect note.start == total and note.length.numerator > 0
    total = total.plus(note.length)
  }

  expect total == reading.length or reading.stopped is not none
}
