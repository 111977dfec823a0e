# sargam

A library for a Rust editor, which turns sargam notation into timed notes as it's typed. The editor
supplies the pitches, the tala and the typing conventions, and keeps playback. The library gives
exact times in beats, checks the cycle marks, and names the group that's likeliest to be at fault.

## Try it
Build the crate, and give the small caller in hosts/rust a line of Adi tala:

```sh
stet release sargam.stet --lib rust -o dist/rust
echo "S (R G M) P | D N | S' , ||" | cargo run -q --manifest-path hosts/rust/Cargo.toml
```
```text
at 0 for 1: key 60
at 1 for 1/2: key 62
at 3/2 for 1/2: key 64
at 2 for 1/2: key 65
at 5/2 for 1: key 67
at 7/2 for 1: key 69
at 9/2 for 1: key 71
line 1: cycle 1 is short by 1/2, with 7/2 of 4 beats up to here
  S (R G M) P | D N | S' , ||
              ^
line 1: this group may lack 1 note
  S (R G M) P | D N | S' , ||
    ^^^^^^^
at 11/2 for 2: key 72
length 15/2
```

## Call it
Add `stet_sargam = { path = "dist/rust" }` to your dependencies. `cargo doc` describes each type.

```rust
use stet_sargam::{standard_signs, Pitch, Reader, Setup, Tala, Tone};

fn main() -> Result<(), Box<dyn std::error::Error>> {
    let pitch = |swara: &str, octave, value| Pitch { tone: Tone { swara: swara.into(), octave }, value };
    let pitches = vec![pitch("S", 0, 60), pitch("P", 0, 67), pitch("S", 1, 72)];
    let rupakam = Tala { sections: vec![1, 2], notes_per_beat: 2 };
    let mut reader = Reader::new(&Setup::with_defaults(pitches, rupakam, standard_signs()?))?;

    let mut readings = Vec::new();
    for piece in ["S , | (P", " S') ,", " P ||"] {
        readings.push(reader.push(piece)?);
    }
    readings.push(reader.finish()?); // The last note only comes now.

    for reading in readings {
        for note in reading.notes {
            println!("{:?} at {} for {}", note.sound, note.start, note.length);
        }
        for mismatch in reading.mismatches {
            println!("line {}: {mismatch}", mismatch.mark.line);
        }
        for problem in reading.problems {
            println!("line {}: {}", problem.span.line, problem.slip);
        }
        if let Some(stopped) = reading.stopped {
            println!("{stopped}");
        }
    }
    Ok(())
}
```

- A reader only goes forward. After a backspace or an edit, read the phrase again with a new one.
  The caller reads and prints 100,000 lines in about a second.
- Compare times with `is_less_than`. Rust's `<` compares a `Fraction`'s fields, and not its value.
- A slip in the typing is a `Problem`, and the reading goes on. A reader only stops if a time won't
  fit in a fraction of two 64-bit numbers, or if repeats add more than `max_repeated_signs`, which is
  a million unless you change it. A `push` that stops still gives all that came before, with the
  reason in `stopped`. Every later call fails with that reason.

## The standard signs
`standard_signs()` returns these as a list, which the editor can change or replace. A sign can be in
any script, a swara's sign can carry its own octave or length, an octave mark can come before its
note, and a group can have any speed.

| Type | For |
|-|-|
| `S R G M P D N`, or `R1`…`R3`, `G1`…`G3`, `M1`, `M2`, `D1`…`D3`, `N1`…`N3` | A note, whose pitch is looked up by that name |
| `S'`, `N.`, `S''` | An octave up, an octave down, two up |
| `,` and `;` | Holding the note or rest before for one more note, or for two |
| `_` | A rest |
| `(S R)`, `[S R G]`, `<S>` | Double speed, three in the time of two, half speed. They nest |
| `{S R}`, `{S R}3` | Playing twice, or that many times in all. They nest |
| `\|` and `\|\|` | The end of the next section, and of the cycle |
| `-` and white space | Nothing |

## What's proved
For every setup and text, unless the reader stops or a call panics:

- **The scanner loses no text,** and each sign that it finds has the arranger's meaning.
- **The parser finds just the notes, holds, brackets and marks that those signs stand for,** with
  their octave marks added up and their repeats written out.
- **Nothing is dropped without a report.** Every slip reaches the editor once, and no other does.
- **The notes and rests fill the phrase exactly.** The first starts at 0, each has a length above 0
  and starts where the one before ends, and the last ends at the phrase's length. Nothing is rounded.
- **Only a note, a rest or the end of the phrase finishes a note.** A hold, a bracket or a mark never
  does, and `push` always keeps the newest note back.
- **Nothing is padded.** The phrase is exactly as long as the notes, rests and holds that the parser
  found, each at the speed of the groups around it.
- **A wrong cycle is reported.** The editor gets a mismatch for just those marks whose stretch isn't
  as long as the tala says, and for a short last cycle, each with the right mark, cycle and gap.
  If the editor gets no mismatch, the phrase is a whole number of
  cycles.
- **Every note that the parser found is given once, in order, with the table's pitch for its tone.**
  It's only unpitched if the table has no row for that tone, and a table with two is refused.

These are only tested: that the longest sign is read, the guess at the
group, that typing gives the same as pasting, and that ordinary text doesn't
stop the reader. Made-up phrases are compared with a plain model in tests/model.tests, and
test/hosts.sh runs the Rust caller's tests. Indexes and overflow that aren't proved safe are checked
at run time.
