// The arranger's typing conventions: what he types, and what each sign means.

import ./fraction { Fraction, Positive }
import ./tala { Count, Sections }

// A length in plain notes. The nadai says how many of those make a beat.
pub type Units = Int where it >= 1

// A number of octaves, where up is positive.
pub type Octaves = i8

// `name` is its swara in the table of pitches. A spelling may carry its own octave, as Ṡ does, and
// its own length, as "saa" does.
pub data Swara { name: Text, octave: Octaves, units: Units }

// A speed of 2 plays two notes in the time of one, and 3/2 plays three in the time of two. Nested
// speeds multiply. `end` is the spelling of the `group_end` that closes it.
pub data Group { speed: Positive, end: Text }

pub type Meaning =
  | swara(Swara)
  | rest(Units)
  // Makes the note or rest before it longer, even across brackets, marks and lines.
  | hold(Units)
  // An octave mark that comes straight after its note.
  | octave_after(Octaves)
  // An octave mark that comes straight before its note.
  | octave_before(Octaves)
  | group_start(Group)
  | group_end
  | repeat_start
  // Digits straight after it say how many times to play in all. With none, that's twice. Each pass
  // begins with the nadai and the tala that held at the repeat's start.
  | repeat_end
  // Ends the next section of the cycle. It needn't be written, but then nor may any later one in
  // that cycle, since they're counted from its start.
  | section_mark
  // Ends the cycle.
  | cycle_mark
  // Takes no time, like a space.
  | ignored
  // The rest of its line is words, such as a heading or lyrics, and nothing in it is a sign.
  | words
  // How many plain notes make a beat, from here until the next such sign, even past closing
  // brackets.
  | nadai(Count)
  // Ends the cycle as a cycle mark would, and begins a tala with these sections.
  | tala(Sections)
  // Begins a pickup, which runs to the first cycle mark or tala sign, and may be short of a cycle.
  | pickup
  // A hold that lasts until the next end of a cycle, at any speed and nadai. In a later pass of a
  // repeat, it lasts as long as it did in the first.
  | cycle_hold

// A spelling may have several characters, in any script, but no white space. Where two fit the
// text, as `R` and `R2` do, the longer one is read.
pub data Sign { spelling: Text, meaning: Meaning }

pub type BadSigns =
  | empty_spelling
  | space_in_spelling(Text)
  | spelled_twice(Text)
  // Nothing could close the group that's spelled this way.
  | no_group_end(Text)

BadSigns is Shown {
  fn text(self) -> Text {
    match self {
      :empty_spelling => "a sign has no spelling"
      :space_in_spelling(spelling) => "the sign \"{spelling}\" has white space in it"
      :spelled_twice(spelling) => "two signs are spelled {spelling}"
      :no_group_end(spelling) => "the end of the group {spelling} isn't a group_end sign"
    }
  }
}

pub spec fn meaning_in(signs: [Sign], spelling: Str) -> Meaning? {
  signs.first_where(sign => sign.spelling == spelling)?.meaning
}

// Returns each spelling's meaning, or fails if the signs couldn't be read in just one way.
pub fn meanings_of(signs: [Sign]) -> Map<Text, Meaning> fails BadSigns {
  claim if succeeds {
    every spelling: Text { result.get(spelling) == meaning_in(signs, spelling) }
  }

  var meanings = Map<Text, Meaning>()
  for sign in signs {
    spelling = sign.spelling
    if spelling.is_empty() { fail :empty_spelling }
    if spelling.char_list().any(char => char.is_space()) { fail :space_in_spelling(spelling) }
    if meanings.has(spelling) { fail :spelled_twice(spelling) }
    meanings[spelling] = sign.meaning
  }

  for sign in signs {
    if sign.meaning is :group_start(group) and meanings.get(group.end) != :group_end {
      fail :no_group_end(sign.spelling)
    }
  }

  meanings
}

pub fn speeds_of(signs: [Sign]) -> List<Positive> {
  signs.filter_map(sign => if sign.meaning is :group_start(group) { group.speed } else { none })
}

const swara_names: List<Text> = [
  "S", "R", "R1", "R2", "R3", "G", "G1", "G2", "G3", "M", "M1", "M2", "P",
  "D", "D1", "D2", "D3", "N", "N1", "N2", "N3",
]

// Returns the conventions that README.md describes, for an editor to use or to change.
export fn standard_signs() -> List<Sign> {
  swaras = swara_names.map(name => Sign {
    spelling: name,
    meaning: :swara(Swara { name, octave: 0, units: 1 }),
  })

  nadais = List.filled_by(16, at => Sign { spelling: "@{at + 1}", meaning: :nadai(Count(at + 1)) })
  others: List<Sign> = [
    Sign { spelling: "_", meaning: :rest(1) },
    Sign { spelling: ",", meaning: :hold(1) },
    Sign { spelling: ";", meaning: :hold(2) },
    Sign { spelling: "'", meaning: :octave_after(1) },
    Sign { spelling: ".", meaning: :octave_after(-1) },
    group_start("(", ")", Fraction { numerator: 2, denominator: 1 }),
    group_start("[", "]", Fraction { numerator: 3, denominator: 2 }),
    group_start("<", ">", Fraction { numerator: 1, denominator: 2 }),
    Sign { spelling: ")", meaning: :group_end },
    Sign { spelling: "]", meaning: :group_end },
    Sign { spelling: ">", meaning: :group_end },
    Sign { spelling: `{`, meaning: :repeat_start },
    Sign { spelling: `}`, meaning: :repeat_end },
    Sign { spelling: "|", meaning: :section_mark },
    Sign { spelling: "||", meaning: :cycle_mark },
    Sign { spelling: "-", meaning: :ignored },
    Sign { spelling: "//", meaning: :words },
    Sign { spelling: "=adi", meaning: :tala([4, 2, 2]) },
    Sign { spelling: "=rupakam", meaning: :tala([1, 2]) },
    Sign { spelling: "=misra", meaning: :tala([3, 2, 2]) },
    Sign { spelling: "=khanda", meaning: :tala([2, 3]) },
    Sign { spelling: "~", meaning: :pickup },
    Sign { spelling: "*", meaning: :cycle_hold },
  ]

  swaras + others + nadais
}

fn group_start(spelling: Str, end: Str, speed: Positive) -> Sign {
  Sign { spelling, meaning: :group_start(Group { speed, end }) }
}
