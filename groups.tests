fn at(from: Int) -> Span { Span { line: 1, from, to: from + 1 } }

// Writes each tally as where it opens, and its passes and beats, with a star if a mark cuts it.
fn tallied(groups: Groups, last_mark: Int, now: Int) -> Text {
  groups.tallies(whole(last_mark), whole(now), nadai: 1)
    .map(
      tally => "{tally.span.from}{if tally.is_cut { "*" } else { "" }}:{tally.passes}x{tally.length}"
    )
    .join(" ")
}

test "open groups are tallied innermost first, from the last mark" {
  var groups = Groups.new(1)
  groups.open(whole(2), at(0), whole(0))
  groups.open(whole(2), at(5), whole(3))
  expect tallied(groups, 2, 6) == "5*:1x3 0*:1x4"
}

test "a pass that a mark cuts is tallied apart from the whole ones" {
  var groups = Groups.new(1)
  for start in [0, 3, 6] {
    groups.open(whole(1), at(0), whole(start))
    if start == 0 { groups.clear_tallies() }
    groups.close(3, at(5), whole(2), whole(start + 3))
  }

  expect tallied(groups, 2, 9) == "0*:1x1 0:2x6"
}

test "a group could close at the last mark, or before anything in it since, but not mid-repeat" {
  var groups = Groups.new(1)
  groups.open(whole(2), at(0), whole(0))
  for beat in 0..4 { groups.add_notes(1, at(1 + beat), whole(beat)) }
  for start in [4, 5] {
    groups.open(whole(1), at(5), whole(start))
    groups.add_notes(1, at(6), whole(start))
    groups.close(2, at(7), whole(2), whole(start + 1))
  }

  expect groups.tallies(whole(2), whole(6), nadai: 1).last()?.closings
    == [whole(2), whole(3), whole(4)]
}
