// A place in the text. `from` and `to` count UTF-8 bytes from the start of the whole phrase, and
// `to` is just past its end. `line` is the line that it starts on, counting from 1.
pub data Span { line: Int, from: Int, to: Int }

// Returns the span from the start of this one to the end of `last`.
pub fn Span.through(self, last: Span) -> Span { Span { ..self, to: last.to } }
