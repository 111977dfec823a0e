// What can go wrong with the text.

import ./pitches { Tone }
import ./span { Span }

pub type Slip =
  // A character that's no part of any sign. It takes no time.
  | unknown_text(Text)
  // An octave mark that doesn't touch a note. It changes nothing.
  | stray_octave_mark
  // The note is given out as `unpitched`.
  | no_pitch(Tone)
  // A closing bracket that doesn't match the innermost open one. It closes nothing.
  | stray_bracket
  // The bracket was still open at the end of the phrase. If it's a repeat, it played once.
  | unclosed_bracket
  // A repeat's count is 0. It played once, as it was typed.
  | zero_count
  // A second pickup sign, or one after a note, a rest, a hold, an opening bracket or a mark. It
  // changes nothing.
  | stray_pickup
  // A section mark that's written in a pickup. It ends nothing, in any pass of a repeat.
  | section_mark_in_pickup
  // The phrase ended before its pickup did, so no cycle was checked.
  | unfinished_pickup
  // A hold to the end of the cycle that's written in a pickup. It takes no time, in any pass.
  | cycle_hold_in_pickup

// A slip in the typing. It's reported once, where it's written, and the reading goes on.
pub data Problem { slip: Slip, span: Span }

Slip is Shown {
  fn text(self) -> Text {
    match self {
      :unknown_text(text) => "{text} isn't one of the signs"
      :stray_octave_mark => "this octave mark doesn't touch a note"
      :no_pitch(tone) => "the table has no pitch for {tone}"
      :stray_bracket => "this doesn't close the innermost open bracket"
      :unclosed_bracket => "this bracket is never closed"
      :zero_count => "a repeat's count has to be 1 or more"
      :stray_pickup => "a pickup can only be marked once, before the music begins"
      :section_mark_in_pickup => "a pickup has no sections to mark"
      :unfinished_pickup => "this pickup is never ended by a cycle mark or a tala sign"
      :cycle_hold_in_pickup => "a pickup can't be held to the end of a cycle"
    }
  }
}

// Why a phrase can't be read any further. A `push` that stops still gives what came before, and
// every later call on that reader fails with this.
pub type Stopped =
  // A time here can't be written exactly as a fraction of two 64-bit numbers.
  | overflow(Span)
  // This repeat would pass the setup's `max_repeated_signs`.
  | too_many_repeats(Span)

Stopped is Shown {
  fn text(self) -> Text {
    match self {
      :overflow(span) => "line {span.line}: a time is too fine or too long to keep exactly"
      :too_many_repeats(span) => "line {span.line}: the repeats add more than max_repeated_signs"
    }
  }
}
