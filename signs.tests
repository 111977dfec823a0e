fn spelled(spellings: [Str]) -> List<Sign> {
  spellings.map(spelling => Sign { spelling, meaning: :ignored })
}

expect meanings_of(standard_signs()).get(";") == :hold(2)
expect meanings_of(spelled(["a", ""])) fails :empty_spelling
expect meanings_of(spelled(["a b"])) fails :space_in_spelling("a b")
expect meanings_of(spelled(["a", "b", "a"])) fails :spelled_twice("a")

test "each swara in README.md is a plain note of its own name" {
  names = "S R R1 R2 R3 G G1 G2 G3 M M1 M2 P D D1 D2 D3 N N1 N2 N3".words().list()
  expect standard_signs().filter(sign => sign.meaning is :swara(_)) == names.map(name => Sign {
    spelling: name,
    meaning: :swara(Swara { name, octave: 0, units: 1 }),
  })
}
