fn at(from: Int) -> Span { Span { line: 1, from, to: from + 1 } }

const double = GroupKind.speed_group(whole(2))
const plain_pace = Pace { speed: whole(1), unit: whole(1), notes_per_beat: 1 }

// Groups at one note to a beat, with this many open at double speed.
fn in_double_speed(depth: Int) -> Groups {
  var groups = Groups.new(1)
  for _ in 0..depth { groups.open(whole(2), [4]) }
  groups
}

fn tallies_of(guesser: Guesser, last_mark: Int, now: Int) -> List<Tally> {
  guesser.tallies(in_double_speed(guesser.passes.size), whole(last_mark), whole(now), nadai: 1)
}

// Writes each tally as where it opens, and its passes and beats, with a star if a mark cuts it.
fn tallied(guesser: Guesser, last_mark: Int, now: Int) -> Text {
  tallies_of(guesser, last_mark, now)
    .map(
      tally => "{tally.span.from}{if tally.kind is :cut_speed_group(_) | :cut_repeat { "*" } else { "" }}:{tally.passes}x{tally.length}"
    )
    .join(" ")
}

test "open groups are tallied innermost first, from the last mark" {
  var guesser = Guesser.new([])
  guesser.open(double, at(0), whole(0))
  guesser.open(double, at(5), whole(3))
  expect tallied(guesser, 2, 6) == "5*:1x3 0*:1x4"
}

test "a pass that a mark cuts is tallied apart from the whole ones" {
  var guesser = Guesser.new([])
  for start in [0, 3, 6] {
    guesser.open(:repeat, at(0), whole(start))
    if start == 0 { guesser.marks_played += 1 }
    guesser.close(plain_pace, 3, at(5), whole(2), whole(start + 3))
  }

  expect tallied(guesser, 2, 9) == "0*:1x1 0:2x6"
}

test "a group could close at the last mark, or before anything in it since, but not mid-repeat" {
  var guesser = Guesser.new([])
  guesser.open(double, at(0), whole(0))
  for beat in 0..4 {
    guesser.add_notes(1, at(1 + beat), whole(beat), in_double_speed(1))
  }

  for start in [4, 5] {
    guesser.open(:repeat, at(5), whole(start))
    guesser.add_notes(1, at(6), whole(start), in_double_speed(1))
    guesser.close(plain_pace, 2, at(7), whole(2), whole(start + 1))
  }

  expect tallies_of(guesser, 2, 6).last()?.kind is some(:cut_speed_group(cut))
    and cut.closings == [whole(2), whole(3), whole(4)]
}
