// Compares the reader with a plain model on made-up phrases. The model walks a tree and counts
// whole ticks, so it shares no parsing and no fractions with the library.

import random

import ../fraction { Fraction, whole }
import ../signs { Group, Sign }
import ./helpers { plain_setup, read, read_pieces, read_until_stopped }

table Speed | open: Str | close: Str | notes: Int | in_time_of: Int {
  double    | "("       | ")"        | 2          | 1
  triplet   | "["       | "]"        | 3          | 2
  half      | "<"       | ">"        | 1          | 2
}

type Node =
  | swara(Written)
  | rest
  | hold
  | section_mark
  | cycle_mark
  | group((Speed, List<Node>))
  | repeat((Int, List<Node>))

data Written { degree: Int, octave: Int }

const deepest = 4
const ticks_per_beat = 6 * 6 * 6 * 6
const letters: List<Text> = ["S", "R", "G", "M", "P", "D", "N"]
const keys = [60, 62, 64, 65, 67, 69, 71]

fn made_up(edit rng: random.Rng, depth: Int, has_marks: Bool) -> List<Node> {
  var nodes = List<Node>()
  for _ in 0..rng.below(if depth == 0 { 12 } else { 5 }) {
    nodes.push(match rng.below(12) {
      0 => :rest
      1 | 2 => :hold
      3 if has_marks => :section_mark
      4 if has_marks => :cycle_mark
      5 | 6 if depth < deepest =>
        :group((Speed.all[rng.below(3)], made_up(edit rng, depth + 1, has_marks)))
      7 if depth < deepest => :repeat((1 + rng.below(3), made_up(edit rng, depth + 1, has_marks)))
      else => :swara(Written { degree: rng.below(7), octave: rng.below(3) - 1 })
    })
  }

  nodes
}

fn typed(nodes: [Node]) -> Text {
  nodes
    .map(node => match node {
      :swara(swara) => letters[swara.degree] + [".", "", "'"][swara.octave + 1]
      :rest => "_"
      :hold => ","
      :section_mark => "| "
      :cycle_mark => "||\n"
      :group((speed, inner)) => "{speed.open}{typed(inner)}{speed.close}"
      :repeat((count, inner)) => "\{{typed(inner)}}{count}"
    })
    .join("")
}

data ModelNote { key: Int?, start: Int, length: Int }

type Model {
  now: Int = 0,
  notes: List<ModelNote> = [],
  // When the last mark was, and which beat of Adi tala it stood for.
  last_mark: Int = 0,
  beat: Int = 0,
  // The start, the expected length and the written length of each stretch that's wrong.
  wrong: List<(Int, Int, Int)> = [],
}

fn Model.play(edit self, nodes: [Node], ticks: Int) {
  for node in nodes {
    match node {
      :swara(swara) => @add(keys[swara.degree] + 12 * swara.octave, ticks)
      :rest => @add(none, ticks)
      :hold if @notes.is_empty() => @add(none, ticks)
      :hold => {
        @notes[@notes.size - 1].length += ticks
        @now += ticks
      }
      :section_mark => if @now > @last_mark {
        @mark(if @beat == 0 { 4 } else { @beat + 2 })
      }
      :cycle_mark => if @now > @last_mark or @beat > 0 { @mark(8) }
      :group((speed, inner)) => @play(inner, ticks * speed.in_time_of / speed.notes)
      :repeat((count, inner)) => for _ in 0..count { @play(inner, ticks) }
    }
  }
}

fn Model.add(edit self, key: Int?, length: Int) {
  @notes.push(ModelNote { key, start: @now, length })
  @now += length
}

fn Model.mark(edit self, beat: Int) {
  (expected, written) = ((beat - @beat) * ticks_per_beat, @now - @last_mark)
  if written != expected { @wrong.push((@last_mark, expected, written)) }
  (@last_mark, @beat) = (@now, beat % 8)
}

fn Model.finish(edit self) {
  if @now == @last_mark and @beat == 0 { return }
  var beat = 8
  while (beat - @beat) * ticks_per_beat < @now - @last_mark { beat += 8 }
  @mark(beat)
}

fn ticks(time: Fraction) -> Int {
  expect ticks_per_beat % time.denominator == 0
  time.numerator * (ticks_per_beat / time.denominator)
}

test "the notes and the mismatches agree with the model" (seed: Int) {
  var rng = random.new(seed), model = Model {}
  nodes = made_up(edit rng, 0, has_marks: true)
  model.play(nodes, ticks_per_beat)
  model.finish()

  reading = read(typed(nodes))
  expect reading.problems.is_empty() and ticks(reading.length) == model.now
  expect model.notes == reading.notes.map(note => ModelNote {
    key: if note.sound is :pitched(pitch) { pitch.value } else { none },
    start: ticks(note.start),
    length: ticks(note.length),
  })

  expect model.wrong == reading.mismatches.map(mismatch => {
    (ticks(mismatch.start), mismatch.expected * ticks_per_beat, ticks(mismatch.written))
  })
}

test "the change that's suggested for a group makes the cycle right" (seed: Int) {
  var rng = random.new(seed)
  text = typed(made_up(edit rng, 0, has_marks: false)) + "||"
  suspect = read(text).mismatches.first()?.suspect else return
  (from, to) = (suspect.group.from, suspect.group.to)
  closer = from + text[from..to].trim_end_chars(ascii_set("0123456789")).size - 1
  var setup = plain_setup()
  mended = match suspect.reason {
    :missing_notes(count) => text[..closer] + ",".repeat(count) + text[closer..]
    :wrong_count(count) => "{text[..=closer]}{count}{text[to..]}"
    :wrong_speed(speed) => {
      setup.signs.push(Sign { spelling: "@", meaning: :group_start(Group { speed, end: ")" }) })
      "{text[..from]}@{text[from + 1..closer]}){text[to..]}"
    }
    // These don't say just what to type.
    :extra_notes(_) | :closes_late | :uneven => return
  }

  expect read(mended, setup).mismatches.is_empty()
}

const keyboard: [u8] = `SR1P_,;'.()[]<>{{}}039|| x` + "\n"

test "careless typing still fills the phrase, however it's cut into pieces" (seed: Int) {
  var rng = random.new(seed), pieces = List<Text>()
  for _ in 0..rng.below(12) {
    pieces.push(
      List.filled_by(rng.below(5), _ => "{Char(keyboard[rng.below(keyboard.size)])}").join("")
    )
  }

  // A large count is refused, and that too has to be the same for any pieces.
  var setup = plain_setup()
  setup.max_repeated_signs = 10
  reading = read_until_stopped(pieces.join(""), setup)
  expect read_pieces(pieces, setup) == reading
  expect reading.stopped is none | some(:too_many_repeats(_))
  var total = whole(0)
  for note in reading.notes {
    expect note.start == total and note.length.numerator > 0
    total = total.plus(note.length)
  }

  expect total == reading.length or reading.stopped is not none
}
