// Cuts arriving text into signs. Text that could still grow into a longer sign waits for more, so
// it doesn't matter where one piece ends and the next begins.

import ./signs { BadSigns, Meaning, Sign, meaning_in, meanings_of }
import ./span { Span }

// What's read along with a sign.
pub type Suffix =
  | nothing
  // The digits after the end of a repeat.
  | count(Text)
  // All that follows a words sign, up to the line feed.
  | rest_of_line(Text)

pub data Token {
  // A character that's no part of a sign has no meaning. White space is `ignored`.
  meaning: Meaning?,
  spelling: Text,
  suffix: Suffix = :nothing,
  // It includes the suffix.
  span: Span,
}

// It's empty unless the token ends a repeat with a count.
pub fn Token.count(self) -> Str {
  if @suffix is :count(digits) { digits } else { "" }
}

// It's empty unless the token is a words sign.
pub fn Token.rest_of_line(self) -> Str {
  if @suffix is :rest_of_line(line) { line } else { "" }
}

fn Suffix.size(self) -> Int {
  match self {
    :nothing => 0
    :count(text) | :rest_of_line(text) => text.size
  }
}

// Whether the token means what the arranger's signs say. That it's the longest is only tested.
pub spec fn Token.is_read_by(self, signs: [Sign]) -> Bool {
  (@meaning == meaning_in(signs, @spelling) or (@meaning == :ignored and is_white(@spelling)))
    and match @suffix {
      :nothing => true
      :count(_) => @meaning == :repeat_end
      :rest_of_line(line) => @meaning == :words and not line.has('\n')
    }
}

spec fn is_white(text: Str) -> Bool {
  every char in text.chars { char.is_space() }
}

// Whether more text could still make this into a longer sign, or add to a repeat's count or to a
// line's words.
pub spec fn could_grow(text: Str, signs: [Sign]) -> Bool {
  begins_longer_sign(text, signs)
    or any size in 0..=text.size { is_repeat_end(text, size, signs) }
    or is_unfinished_words(text, signs)
}

spec fn begins_longer_sign(text: Str, signs: [Sign]) -> Bool {
  any sign in signs {
    text.size < sign.spelling.size and text.bytes.is_prefix_of(sign.spelling.bytes)
  }
}

// Whether the text is a repeat's end of this many bytes, and then nothing but digits.
spec fn is_repeat_end(text: Str, size: Int, signs: [Sign]) -> Bool {
  0 <= size <= text.size
    and any sign in signs {
      sign.meaning == :repeat_end and sign.spelling.bytes == text.bytes[..size]
    }
    and every at in size..text.size { text.bytes[at].is_digit() }
}

// Whether the text is a words sign, and then a line that hasn't ended.
spec fn is_unfinished_words(text: Str, signs: [Sign]) -> Bool {
  any sign in signs {
    sign.meaning == :words
      and sign.spelling.bytes.is_prefix_of(text.bytes)
      and every at in sign.spelling.size..text.size { text.bytes[at] != '\n' }
  }
}

pub spec fn text_of(tokens: [Token]) -> [u8] {
  tokens.flat_map(
    token => token.spelling.bytes + match token.suffix {
      :nothing => []
      :count(text) | :rest_of_line(text) => text.bytes
    }
  )
}

const digit_set = ascii_set("0123456789")

pub type Scanner {
  meanings: Map<Text, Meaning>,
  // Every text that a longer sign begins with.
  beginnings: Set<Text>,
  pub readonly waiting: Text = "",
  // Whether the waiting text is words, which only the end of their line can finish.
  is_in_words: Bool = false,
  // Where the waiting text begins in the phrase.
  line: Int = 1,
  offset: Int = 0,
  // The empty span just after the last token of the music, which words are no part of.
  pub readonly end: Span = Span { line: 1, from: 0, to: 0 },
  pub readonly signs: ProofOnly<List<Sign>>,
  // Every token that `scan` has returned.
  pub readonly given: ProofOnly<List<Token>> = proof_only([]),
}
  claim every spelling: Text { @meanings.get(spelling) == meaning_in(@signs, spelling) }
  claim every token in @given { token.is_read_by(@signs) }
  claim every text: Text {
    if @beginnings.has(text) { begins_longer_sign(text, @signs) }
  }
  // Text only waits for a reason.
  claim @waiting == "" or could_grow(@waiting, @signs)
  claim if @is_in_words { is_unfinished_words(@waiting, @signs) }
  claim every method { @signs == old @signs }

// All of the text that has arrived.
pub spec fn Scanner.text(self) -> [u8] { text_of(@given) + @waiting.bytes }

pub fn Scanner.new(signs: [Sign]) -> Scanner fails BadSigns {
  claim if succeeds {
    result.signs == signs and result.given == [] and result.text() == []
  }

  var beginnings = Set<Text>()
  for sign in signs {
    var beginning = ""
    for char in sign.spelling.chars {
      invariant beginning.bytes + _rest.bytes == sign.spelling.bytes

      beginnings.add(beginning)
      beginning.push_char(char)
    }
  }

  Scanner { meanings: meanings_of(signs), beginnings, signs: proof_only(signs) }
}

// Returns the tokens that are now certain. At the end of the phrase, they all are.
pub fn Scanner.scan(edit self, text: Str, is_end: Bool = false) -> List<Token> {
  // No text is lost or made up, and none is left waiting at the end.
  claim @given == old @given + result and @text() == (old self).text() + text.bytes
  claim if is_end { text_of(@given) == @text() }

  // Otherwise each key would copy and search the whole line again.
  if @is_in_words and not is_end and not text.has('\n') {
    @waiting += text
    return []
  }

  all = @waiting + text
  var rest: Str = all, tokens = List<Token>()
  while not rest.is_empty() {
    token = @first_token(rest, is_end) else break
    rest = rest[token.spelling.size + token.suffix.size()..]
    @offset = token.span.to
    if token.meaning is not some(:ignored | :words) { @end = Span { ..token.span, from: @offset } }
    if token.spelling == "\n" { @line += 1 }
    tokens.push(token)
  }

  @is_in_words = @longest_sign(rest, is_end)?.meaning == :words and not rest.has('\n')
  @waiting = rest
  @given = proof_only(@given + tokens)
  tokens
}

// Returns none if more text could change the answer.
fn Scanner.first_token(self, text: Str, is_end: Bool) -> Token? {
  claim if result is some(token) {
    token.is_read_by(@signs) and text_of([token]).is_prefix_of(text.bytes)
  }

  claim if is_end and text != "" { result is not none }
  claim if result is none and text != "" { could_grow(text, @signs) }

  token = try @longest_sign(text, is_end)
  start = token.spelling.size
  match token.meaning {
    some(:repeat_end) => {
      end = text.skip(start, digit_set)
      prove end < text.size or is_repeat_end(text, start, @signs)
      if end == text.size and not is_end { return none }
      token.with_suffix(:count(text[start..end]))
    }
    some(:words) => {
      (line, next_lines) = text[start..].cut('\n')
      if next_lines is none and not is_end { return none }
      token.with_suffix(:rest_of_line(line))
    }
    else => token
  }
}

fn Token.with_suffix(take self, take suffix: Suffix) -> Token {
  span = Span { ..@span, to: @span.to + suffix.size() }
  Token { ..self, suffix, span }
}

// Returns the first character if no sign fits, and none if a longer sign still might.
fn Scanner.longest_sign(self, text: Str, is_end: Bool) -> Token? {
  claim if result is some(token) {
    token.is_read_by(@signs)
      and token.suffix == :nothing
      and token.spelling.bytes.is_prefix_of(text.bytes)
  }

  claim if is_end and text != "" { result is not none }
  claim if result is none and text != "" { begins_longer_sign(text, @signs) }

  var longest: Token? = none, size = 0
  for char in text.chars {
    invariant size + _rest.size == text.size
      and _rest.bytes == text.bytes[size..]
      and (longest is none) == (size == 0)

    invariant size == 0 or begins_longer_sign(text[..size], @signs)

    size += char.utf8_size()
    spelling = text[..size]
    meaning: Meaning? = if char.is_space() and longest is none {
      :ignored
    } else {
      @meanings.get(spelling)
    }

    if meaning is not none or longest is none {
      span = Span { line: @line, from: @offset, to: @offset + size }
      longest = Token { meaning, spelling, span }
    }

    // No sign has white space in it, so that needn't be looked up.
    if char.is_space() or not @beginnings.has(spelling) { return longest }
  }

  if is_end { longest } else { none }
}
