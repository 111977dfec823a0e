# sargam

A library for a Rust editor, which turns sargam notation into timed notes as it's typed. The editor
supplies the pitches, the tala and the typing conventions, and keeps playback. The library gives
exact times in beats, checks the cycle marks, and names the group that's likeliest to be at fault.

## Try it
Build the crate, and give the small caller in hosts/rust a line of Adi tala:

```sh
stet release sargam.stet --lib rust -o dist/rust
echo "S (R G M) P | D N | S' , ||" | cargo run -q --manifest-path hosts/rust/Cargo.toml
```
```text
at 0 for 1: key 60
at 1 for 1/2: key 62
at 3/2 for 1/2: key 64
at 2 for 1/2: key 65
at 5/2 for 1: key 67
at 7/2 for 1: key 69
at 9/2 for 1: key 71
line 1: cycle 1 is short by 1/2, with 7/2 of 4 beats up to here
  S (R G M) P | D N | S' , ||
              ^
line 1: this group may lack 1 note
  S (R G M) P | D N | S' , ||
    ^^^^^^^
at 11/2 for 2: key 72
length 15/2
```

## Call it
Add `stet_sargam = { path = "dist/rust" }` to your dependencies. `cargo doc` describes each type.

```rust
use stet_sargam::{standard_signs, Pitch, Reader, Setup, Tala, Tone};

fn main() -> Result<(), Box<dyn std::error::Error>> {
    let pitch = |swara: &str, octave, value| Pitch { tone: Tone { swara: swara.into(), octave }, value };
    let pitches = vec![pitch("S", 0, 60), pitch("P", 0, 67), pitch("S", 1, 72)];
    let rupakam = Tala { sections: vec![1, 2], notes_per_beat: 2 };
    let mut reader = Reader::new(&Setup::with_defaults(pitches, rupakam, standard_signs()?))?;

    let mut readings = Vec::new();
    for piece in ["S , | (P", " S') ,", " P ||"] {
        readings.push(reader.push(piece)?);
    }
    readings.push(reader.finish()?); // The last note only comes now.

    for reading in readings {
        for note in reading.notes {
            println!("{:?} at {} for {}", note.sound, note.start, note.length);
        }
        for mismatch in reading.mismatches {
            println!("line {}: {mismatch}", mismatch.mark.line);
        }
        for problem in reading.problems {
            println!("line {}: {}", problem.span.line, problem.slip);
        }
        if let Some(stopped) = reading.stopped {
            println!("{stopped}");
        }
    }
    Ok(())
}
```

- A reader only goes forward. After a backspace or an edit, read the phrase again with a new one.
  The caller reads and prints 100,000 lines in about a second. Each mismatch looks at every bracket
  that's open, so 4,000 short lines that each leave a repeat open take as long.
- Compare times with `is_less_than`. Rust's `<` compares a `Fraction`'s fields, and not its value,
  and so do `max` and `sort`, which put 3 before 5/2.
- A slip in the typing is a `Problem`, and the reading goes on. A reader only stops if a time won't
  fit in a fraction of two 64-bit numbers, or if repeats add more than `max_repeated_signs`, which is
  a million unless you change it. A `push` that stops still gives all that came before, with the
  reason in `stopped`. Every later call fails with that reason. A `finish` that stops just fails.

## The standard signs
`standard_signs()` returns these as a list, which the editor can change or replace. A sign can be in
any script, a swara's sign can carry its own octave or length, an octave mark can come before its
note, and a group can have any speed.

| Type | For |
|-|-|
| `S R G M P D N`, or `R1`…`R3`, `G1`…`G3`, `M1`, `M2`, `D1`…`D3`, `N1`…`N3` | A note, whose pitch is looked up by that name |
| `S'`, `N.`, `S''` | An octave up, an octave down, two up |
| `,` and `;` | Holding the note or rest before for one more note, or for two |
| `_` | A rest |
| `(S R)`, `[S R G]`, `<S>` | Double speed, three in the time of two, half speed. They nest |
| `{S R}`, `{S R}3` | Playing twice, or that many times in all. They nest |
| `\|` and `\|\|` | The end of the next section, and of the cycle |
| `@1`…`@16` | The nadai: that many plain notes to a beat, until the next such sign |
| `=adi`, `=rupakam`, `=misra`, `=khanda` | The end of the cycle, and then a tala of 4, 2, 2, of 1, 2, of 3, 2, 2, or of 2, 3 |
| `~` | A pickup, which may be short. It comes before the music, and runs to the first `\|\|` or tala sign |
| `// Pallavi` | Words, to the end of the line. They come in `reading.words`, with their time |
| `-` and white space | Nothing |

## What's proved
Two plain definitions, which never run, say what a phrase means: notation.stet for its signs, and
score.stet for its times and marks. `push` and `finish` are proved to give just what those say, for
every setup and text, however it's cut into pieces, unless the reader stops or a call panics.

- **Nothing that's typed is dropped.** The signs that are found spell out the whole text, each with
  the arranger's meaning. Each one is played, is reported, or is one that he has said to ignore, like
  white space. Every slip reaches the editor once, and nothing else is called a slip.
- **The notes are the ones that were written,** in order, with their octave marks, holds, speeds and
  repeats.
- **Each has the table's pitch for its own swara and octave.** It's only unpitched if the table has
  no such row, and a table with two is refused.
- **Nothing is padded.** The phrase is exactly as long as its written notes, rests and holds.
- **The notes and rests fill the phrase exactly.** The first starts at 0, each has a length above 0
  and starts where the one before ends, and the last ends at the phrase's length. Nothing is rounded.
- **`push` keeps back just the newest note that it has read,** which a hold could still make longer.
  It reads all of the text but an end that the next key could change, such as `R`, which may become
  `R2`, or a repeat's count. So `S R` gives its `S` one key later.
- **Every written mark is checked.** The editor gets a mismatch for each stretch that isn't as long
  as the tala says and for a short last cycle, with the right mark, cycle number and gap, and gets no
  other. If it gets none, the phrase is a whole number of cycles.
- **A stop is never hidden.** The `push` that stops says so, and every later call fails. The notes
  and mismatches that were given are still right for the part that was played.

## What's only tested
- **Where the text is cut into signs:** that the longest is read, that a count is all of its digits,
  and the lines and bytes in a span. The proofs take the scanner's word for those.
- **That typing gives the same as pasting,** which rests on that. The tests of the whole reader
  compare the two, up to and including a stop.
- **When the reader stops,** and that it gives all that came before. A reader that always stopped
  would meet the proofs. So would one that refused every setup.
- **That no call panics.** Some indexes and sums are checked at run time, as is that the parser only
  closes a bracket that's open and only retunes a note that's there.
- The guess at the group, that times are in their lowest terms, the standard signs, and the wording
  of reports.

The two definitions could be wrong themselves, so tests/model.tests compares the reader with a
separate model, on well-formed and careless text under made-up signs, speeds, tables and talas.
tests/guesses.tests checks the guess against slips that it planted, and by following its advice.
tests/stops.tests tries lengths and speeds at the limits of their types, and test/hosts.sh runs the
Rust caller's tests.
