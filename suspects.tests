import ./fits { no_speed }
import ./groups { Pace }

const here = Span { line: 1, from: 0, to: 1 }

fn beats(numerator: Int, denominator: Int = 1) -> Fraction { Fraction { numerator, denominator } }

// The reason to blame this group for a stretch that's short by `lack`, with one note to a beat.
fn reason_for(tally: Tally, lack: Fraction) -> Reason? {
  likeliest([tally], whole(0).minus(lack), whole(1), 0, [])?.reason
}

test "a group only closes late if it could have been closed at the right time" {
  closings: List<Fraction> = [beats(0), beats(1, 2), beats(1), beats(3, 2)]
  cut = Tally {
    span: here,
    pace: Pace { speed: beats(2), unit: beats(1, 2), notes_per_beat: 1 },
    kind: :cut_speed_group(Cut { fit: no_speed, end: beats(2), closings }),
    length: beats(2),
    own_notes: 4,
  }

  expect reason_for(cut, beats(2)) == :closes_late
  expect reason_for(cut, beats(5, 2)) == :missing_notes(5)
  expect reason_for(cut, beats(2, 3)) is none
}

test "a count is only blamed if all of its passes are in the stretch" {
  both = Tally {
    span: here,
    pace: Pace { speed: beats(1), unit: beats(1), notes_per_beat: 1 },
    kind: :whole_repeat(2),
    passes: 2,
    length: beats(2),
    own_notes: 1,
  }

  expect reason_for(both, beats(1)) == :wrong_count(3)
  expect reason_for(Tally { ..both, kind: :cut_repeat, passes: 1 }, beats(1)) is none
}
