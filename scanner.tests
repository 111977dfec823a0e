// Each of a, ab, abcd, ச and சா is a sign.
fn new_scanner() -> Scanner {
  spellings: [Str] = ["a", "ab", "abcd", "ச", "சா"]
  Scanner.new(spellings.map(spelling => Sign { spelling, meaning: :hold(1) }))
}

// Writes a question mark after each token that isn't a sign.
fn shown(tokens: [Token]) -> Text {
  tokens.map(token => token.spelling + if token.meaning is none { "?" } else { "" }).join("/")
}

fn scanned(text: Str) -> Text {
  var scanner = new_scanner()
  shown(scanner.scan(text, is_end: true))
}

test scanned {
  "aab abcd" => "a/ab/ /abcd"
  "abca"     => "ab/c?/a"
  "abc"      => "ab/c?"
  "சாசé"     => "சா/ச/é?"
}

test "only text that could grow into a longer sign waits" {
  var scanner = new_scanner()
  expect shown(scanner.scan("aab")) == "a"
  expect shown(scanner.scan("c")) == ""
  expect shown(scanner.scan("d")) == "abcd"
}

test "spans count lines and bytes from the start of the phrase" {
  var scanner = new_scanner()
  _ = scanner.scan("ச\r\na")
  expect scanner.scan("b", is_end: true).map(token => token.span)
    == [Span { line: 2, from: 5, to: 7 }]
}

type Key = Int where 0 <= it < 8
const keys: List<Text> = ["a", "b", "c", "d", "ச", "ா", " ", "\n"]

test "typing gives the same tokens as pasting, and they hold all of the text" (typed: List<Key>) {
  var typist = new_scanner(), paster = new_scanner(), tokens = List<Token>()
  for key in typed { tokens.append(typist.scan(keys[key])) }
  tokens.append(typist.scan("", is_end: true))

  text = typed.map(key => keys[key]).join("")
  expect tokens == paster.scan(text, is_end: true)
  expect tokens.map(token => token.spelling).join("") == text
}
