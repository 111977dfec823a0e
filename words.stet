// Headings and lyrics, which the editor gets with their times.

import ./fraction { Fraction }
import ./ratio { is_exactly }
import ./score { WrittenWords }
import ./span { Span }

// What follows a words sign on its line. The text and the span leave out the sign, and the white
// space around the words.
pub data Words { text: Text, time: Fraction, span: Span }

// Whether these are the words that were written, one for one, with their own times and places.
pub spec fn say_all(given: [Words], written: [WrittenWords]) -> Bool {
  given.size == written.size and every at, words in given {
    words.text == written[at].text
      and is_exactly(words.time, written[at].time)
      and words.span == written[at].span
  }
}
