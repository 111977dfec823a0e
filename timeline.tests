const here = Span { line: 1, from: 0, to: 1 }
const third = Fraction { numerator: 1, denominator: 3 }
const sa = Tone { swara: "S", octave: 0 }
const high_sa = Tone { swara: "S", octave: 1 }
const sa_pitch = Pitch { tone: sa, value: 60 }

test "a note is finished by the next one, with all of its holds" {
  var timeline = Timeline.new([sa_pitch])
  timeline.strike(sa, third, here)
  timeline.hold(third, here)
  expect timeline.take_finished().is_empty()

  timeline.hold(third, here)
  timeline.strike(none, third, here)
  [note] = timeline.take_finished() else panic("one note is finished")
  expect note.sound == :pitched(sa_pitch)
  expect (note.start, note.length, note.end) == (whole(0), whole(1), whole(1))
}

test "a hold with nothing before it is a rest" {
  var timeline = Timeline.new([sa_pitch])
  timeline.hold(third, here)
  timeline.hold(third, here)
  timeline.finish_note()
  expect timeline.take_finished().map(note => (note.sound, "{note.length}")) == [(:rest, "2/3")]
}

test "an octave that the table lacks isn't worked out from another" {
  var timeline = Timeline.new([sa_pitch])
  timeline.strike(sa, third, here)
  timeline.retune(high_sa, here)
  timeline.finish_note()
  expect timeline.take_finished().map(note => note.sound) == [:unpitched(high_sa)]
}
