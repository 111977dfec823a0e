fn spelled(spellings: [Str]) -> List<Sign> {
  spellings.map(spelling => Sign { spelling, meaning: :ignored })
}

expect meanings_of(standard_signs()).get(";") == :hold(2)
expect meanings_of(spelled(["a", ""])) fails :empty_spelling
expect meanings_of(spelled(["a b"])) fails :space_in_spelling("a b")
expect meanings_of(spelled(["a", "b", "a"])) fails :spelled_twice("a")
