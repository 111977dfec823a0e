# sargam

This library turns a typed melody into notes with exact times. The melody is written in sargam, the
Indian notation whose letters S, R, G, M, P, D and N stand for the seven degrees of the scale.

It's made for an arranger's editor, written in Rust. The editor supplies the pitches, the rhythm and
the signs that he types, and passes the text on as it arrives. The library gives back each note with
its start and its length in beats. It also says where a line is too short or too long, and guesses
which pair of brackets is at fault. Playing the sound is left to the editor.

## Try it
Build the library as a Rust crate, and give a line to the small caller in hosts/rust. The caller
counts in cycles of eight beats, which are divided 4, 2 and 2. A `|` ends one of those parts and
`||` ends the cycle. Notes in `( )` go at double speed, `'` is an octave up, and `,` holds the note
before it.

```sh
stet release sargam.stet --lib rust -o dist/rust
echo "S (R G M) P | D N | S' , ||" | cargo run -q --manifest-path hosts/rust/Cargo.toml
```
```text
at 0 for 1: key 60
at 1 for 1/2: key 62
at 3/2 for 1/2: key 64
at 2 for 1/2: key 65
at 5/2 for 1: key 67
at 7/2 for 1: key 69
at 9/2 for 1: key 71
line 1: cycle 1 is short by 1/2, with 7/2 of 4 beats up to here
  S (R G M) P | D N | S' , ||
              ^
line 1: this group may lack 1 note
  S (R G M) P | D N | S' , ||
    ^^^^^^^
at 11/2 for 2: key 72
length 15/2
```

The first part has three and a half beats where it should have four. The library reports that, and
leaves the notes as they were typed.

## Terms
- A **phrase** is all the text that one reader is given, from a line to a whole song sheet.
- A **swara** is a degree of the scale, and a **sign** is anything typed that has a meaning.
- A **tala** is a rhythmic cycle, made of **sections** of so many beats. Adi tala has 4, 2 and 2.
- The **nadai** is how many plain notes make a beat.
- A **group** is a pair of brackets and what's in it. It either changes the speed or is a repeat,
  and each time that a repeat is played is a **pass**.
- A **mark** is a `|` or a `||`, and a **stretch** is the music from one mark to the next.
- A **pickup** is a few notes that lead into the first whole cycle.
- **Words** are headings and lyrics, which aren't played.

Besides the notes and the words, the editor gets three kinds of report.

- A **mismatch** says that a stretch isn't as long as the tala says it should be.
- A **slip** is a mistake in the typing, such as a bracket with no partner. The reading goes on.
- A **notice** says that a metronome should start again, at this time and with these sections.

This sheet has a heading, a pickup at two notes to a beat, and a change of tala. Given to the same
caller, it prints the words and two notices among the notes. A note only comes once the next one
shows that no hold follows, so it may be printed after something later.

```text
// Pallavi
~ @2 P D ||
@1 S' ; , | N , | P , =rupakam
G | R S ||
```
```text
at 0: words "Pallavi"
at 0 for 1/2: key 67
at 1: tala 4, 2, 2
at 1/2 for 1/2: key 69
at 1 for 4: key 72
at 5 for 2: key 71
at 9: tala 1, 2
at 7 for 2: key 67
at 9 for 1: key 64
at 10 for 1: key 62
at 11 for 1: key 60
length 12
```

## Call it from Rust
Add `stet_sargam = { path = "dist/rust" }` to your dependencies. Make a `Reader` from a `Setup`,
`push` the text to it in pieces of any size, and then call `finish`. The phrase begins in the
setup's tala and nadai. `cargo doc` describes each type.

```rust
use stet_sargam::{standard_signs, Pitch, Reader, Setup, Tala, Tone};

fn main() -> Result<(), Box<dyn std::error::Error>> {
    let pitch = |swara: &str, octave, value| Pitch { tone: Tone { swara: swara.into(), octave }, value };
    let pitches = vec![pitch("S", 0, 60), pitch("P", 0, 67), pitch("S", 1, 72)];
    let rupakam = Tala { sections: vec![1, 2], notes_per_beat: 2 };
    let mut reader = Reader::new(&Setup::with_defaults(pitches, rupakam, standard_signs()?))?;

    let mut readings = Vec::new();
    for piece in ["S , | (P", " S') ,", " P ||"] {
        readings.push(reader.push(piece)?);
    }
    readings.push(reader.finish()?); // The last note only comes now.

    for reading in readings {
        for note in reading.notes {
            println!("{:?} at {} for {}", note.sound, note.start, note.length);
        }
        for words in reading.words {
            println!("{} at {}", words.text, words.time);
        }
        for notice in reading.notices {
            println!("a cycle of {:?} begins at {}", notice.sections, notice.time);
        }
        for mismatch in reading.mismatches {
            println!("line {}: {mismatch}", mismatch.mark.line);
        }
        for problem in reading.problems {
            println!("line {}: {}", problem.span.line, problem.slip);
        }
        if let Some(stopped) = reading.stopped {
            println!("{stopped}");
        }
    }
    Ok(())
}
```

- **Compare times with `is_less_than`.** Rust's `<` compares a `Fraction`'s fields, and not its
  value, and so do `max` and `sort`, which put 3 before 5/2.
- **A reader only goes forward.** After a backspace or an edit, read the phrase again with a new
  one. The caller reads and prints 100,000 lines in about a second. Each mismatch looks at every
  bracket that's open, and a `*` may too, so thousands of unclosed brackets make it much slower.
- **A reader can stop.** It only does so if a time won't fit in a fraction of two 64-bit numbers, or
  if repeats add more than `max_repeated_signs`, which is a million unless you change it. A `push`
  that stops still gives all that came before, with the reason in `stopped`. Every later call fails
  with that reason. A `finish` that stops just fails.

## The standard signs
`standard_signs()` returns these as a list, which the editor can change or replace. A sign can be in
any script, a swara's sign can carry its own octave or length, and an octave mark can come before
its note. A group can have any speed, a nadai sign any number, and a tala sign any sections.
NOTES.md has the finer rules.

| Type | For |
|-|-|
| `S R G M P D N`, or `R1`…`R3`, `G1`…`G3`, `M1`, `M2`, `D1`…`D3`, `N1`…`N3` | A note, whose pitch is looked up by that name |
| `S'`, `N.`, `S''` | An octave up, an octave down, two up |
| `,` and `;` | Holding the note or rest before for one more note, or for two |
| `*` | Holding it until the next end of a cycle, at any speed and nadai. In a later pass of a repeat, it lasts as long as in the first |
| `_` | A rest |
| `(S R)`, `[S R G]`, `<S>` | Double speed, three in the time of two, half speed. They nest |
| `{S R}`, `{S R}3` | Playing twice, or that many times in all. They nest, and each pass begins in the first one's nadai and tala |
| `\|` and `\|\|` | The end of the next section, and of the cycle |
| `@1`…`@16` | The nadai: that many plain notes to a beat, until the next such sign |
| `=adi`, `=rupakam`, `=misra`, `=khanda` | The end of the cycle, and then a tala of 4, 2, 2, of 1, 2, of 3, 2, 2, or of 2, 3 |
| `~` | A pickup, which may be short. It comes before the music, and runs to the first `\|\|` or tala sign |
| `// Pallavi` | Words, to the end of the line |
| `-` and white space | Nothing |

## What isn't reported
- **The end of the phrase is only checked for being short,** against the next end of a cycle. With
  no closing mark, a whole cycle too many isn't reported. In Adi tala, half a beat too many is
  reported as a next cycle that's 15/2 short. Type a closing `||` to have both called long.
- **A repeated `*` may end in mid-cycle,** since every pass has to last as long as the first. That
  isn't itself reported. In `S {R *}`, R lasts 7 both times, and the last cycle is reported as 1
  short.
- **A mark straight after another just restates it,** unless it's a `||` in mid-cycle.

## The guess at a group
A mismatch may come with a group, and with what would mend its stretch: a count of the group's own
notes, another speed, another count for a repeat, or closing it sooner. NOTES.md says how it's
chosen. It's only a guess, and has these limits:

- **It may name the wrong group,** since a change to any of several could mend the same stretch.
- **It knows only the text up to its mark.** In `S R G M | [P D N S | R G M P] ||` the group first
  "may have 1 note too many", and only at the next mark "would fit at speed 2". No guess is taken
  back.
- **In a repeat, it may call a bracket late where closing it sooner wouldn't help,** as it does for
  the `<` in `{<S | (R)>} ||`.

## What's proved
Stet's compiler proves these rules for every setup and every text, unless the reader stops or a call
panics. They start from the signs that the reader finds in the text. Finding the right ones is only
tested.

**The notes are the ones that were written.**
- They come in order, with their octave marks, holds, speeds, nadais and repeats.
- Each has the table's pitch for its own swara and octave, or no pitch if the table has no such row.
  A table with two pitches for one note is refused.
- `push` keeps back just the newest note that it has read, which a hold could still make longer. It
  also waits to read an ending that the next key could change, such as an `R` that may become `R2`,
  a `|`, a repeat's count or an unfinished line of words. So `S R` gives its `S` one key later.

**The times are exact.**
- The notes and rests fill the phrase from 0 to its end, with no gap, overlap or rounding, and each
  takes some time. The phrase is exactly as long as its written notes, rests and holds.
- Every pass of a repeat lasts exactly as long as its first.
- Only a `*` fills out a cycle. Without one, the notes would be the same in any tala at that nadai.
- When it's first played, a `*` reaches the next end of a cycle, counting from the last mark. It
  takes some time, but no more than a cycle.

**Every mark is checked.**
- Each stretch of the wrong length gets a mismatch, with the right mark, cycle number and gap. So
  does a pickup that's longer than a cycle, and a last cycle that's short. There are no other
  mismatches.
- If there's no mismatch, then apart from a marked pickup, each tala lasts a whole number of its
  cycles. A phrase that ends in its pickup always has a slip.
- There's one notice each time a tala sign is played or a pickup ends, and no other. A repeat that
  goes back to another tala counts as a tala sign.

**Nothing that's typed is lost.**
- Each sign is played, is reported as a slip, or is one that's meant to be ignored, like white
  space. Every slip reaches the editor once, and nothing else is called a slip.
- Words are given once, with their time and without the white space around them, and never run past
  their line. Reading them as white space would change no note, notice or slip, and no mismatch's
  figures.
- The `push` that stops says so, and every later call fails. The notes, words, notices and
  mismatches that were given are still right for the part that was played.

The proofs show that `push` and `finish` follow two plain definitions of what a phrase means, which
are notation.stet for its signs and score.stet for its times and marks. Those could be wrong
themselves. So proved.stet proves several of the rules above from them, and tests/model.tests
compares the reader with a separate model, on careful and careless text under made-up setups.

## What's only tested
- **Cutting the text into signs is only tested.** That covers reading the longest sign, all of a
  count's digits and all of a line of words. It also covers the lines and bytes of each place in the
  text, by which the proofs tell one `*` from another.
- **So is that typing gives the same as pasting,** up to and including a stop.
- **The guess at a group is only tested,** on written examples, by planting mistakes, and by
  following its advice and reading the text again.
- **The proofs don't say when the reader stops.** A reader that always stopped would meet them, and
  so would one that refused every setup. Tests check that it stops where it should, and gives all
  that came before. They also check that taking out words changes no guess and no stop, apart from
  the one case under "Stops" in NOTES.md.
- **The proofs don't rule out a panic.** Some indexes and sums are checked at run time, as are a few
  assumptions, such as that only an open bracket is closed. Tests try lengths and speeds at the
  limits of their types.
- The standard signs, the wording of reports, and that times are in their lowest terms are only
  tested.

Run `stet prove` for the proofs, and `stet test --scripts` for the tests, including the Rust
caller's.
