# sargam

A library for a Rust editor, which turns sargam notation into timed notes as it's typed. The editor
supplies the pitches, the tala and the typing conventions, and keeps playback. The library gives
exact times in beats, checks the cycle marks, and names the group that's likeliest to be at fault.
It reads a whole song sheet, with its headings and lyrics, a pickup, and changes of nadai and tala.

## Try it
Build the crate, and give the small caller in hosts/rust a line of Adi tala:

```sh
stet release sargam.stet --lib rust -o dist/rust
echo "S (R G M) P | D N | S' , ||" | cargo run -q --manifest-path hosts/rust/Cargo.toml
```
```text
at 0 for 1: key 60
at 1 for 1/2: key 62
at 3/2 for 1/2: key 64
at 2 for 1/2: key 65
at 5/2 for 1: key 67
at 7/2 for 1: key 69
at 9/2 for 1: key 71
line 1: cycle 1 is short by 1/2, with 7/2 of 4 beats up to here
  S (R G M) P | D N | S' , ||
              ^
line 1: this group may lack 1 note
  S (R G M) P | D N | S' , ||
    ^^^^^^^
at 11/2 for 2: key 72
length 15/2
```

Give it this sheet, and it also prints the words, and a notice wherever a metronome should start again.
A note comes once the next one shows that no hold follows, so it may be printed after those.

```text
// Pallavi
~ @2 P D ||
@1 S' ; , | N , | P , =rupakam
G | R S ||
```
```text
at 0: words "Pallavi"
at 0 for 1/2: key 67
at 1: tala 4, 2, 2
at 1/2 for 1/2: key 69
at 1 for 4: key 72
at 5 for 2: key 71
at 9: tala 1, 2
at 7 for 2: key 67
at 9 for 1: key 64
at 10 for 1: key 62
at 11 for 1: key 60
length 12
```

## Call it
Add `stet_sargam = { path = "dist/rust" }` to your dependencies. `cargo doc` describes each type.

```rust
use stet_sargam::{standard_signs, Pitch, Reader, Setup, Tala, Tone};

fn main() -> Result<(), Box<dyn std::error::Error>> {
    let pitch = |swara: &str, octave, value| Pitch { tone: Tone { swara: swara.into(), octave }, value };
    let pitches = vec![pitch("S", 0, 60), pitch("P", 0, 67), pitch("S", 1, 72)];
    let rupakam = Tala { sections: vec![1, 2], notes_per_beat: 2 };
    let mut reader = Reader::new(&Setup::with_defaults(pitches, rupakam, standard_signs()?))?;

    let mut readings = Vec::new();
    for piece in ["S , | (P", " S') ,", " P ||"] {
        readings.push(reader.push(piece)?);
    }
    readings.push(reader.finish()?); // The last note only comes now.

    for reading in readings {
        for note in reading.notes {
            println!("{:?} at {} for {}", note.sound, note.start, note.length);
        }
        for words in reading.words {
            println!("{} at {}", words.text, words.time);
        }
        for notice in reading.notices {
            println!("a cycle of {:?} begins at {}", notice.sections, notice.time);
        }
        for mismatch in reading.mismatches {
            println!("line {}: {mismatch}", mismatch.mark.line);
        }
        for problem in reading.problems {
            println!("line {}: {}", problem.span.line, problem.slip);
        }
        if let Some(stopped) = reading.stopped {
            println!("{stopped}");
        }
    }
    Ok(())
}
```

- A reader only goes forward. After a backspace or an edit, read the phrase again with a new one.
  The caller reads and prints 100,000 lines in about a second. Each mismatch looks at every bracket
  that's open, so 4,000 short lines that each leave a repeat open take as long. A `*` may look at
  every speed group that's open.
- Compare times with `is_less_than`. Rust's `<` compares a `Fraction`'s fields, and not its value,
  and so do `max` and `sort`, which put 3 before 5/2.
- A slip in the typing is a `Problem`, and the reading goes on. A reader only stops if a time won't
  fit in a fraction of two 64-bit numbers, or if repeats add more than `max_repeated_signs`, which is
  a million unless you change it. A `push` that stops still gives all that came before, with the
  reason in `stopped`. Every later call fails with that reason. A `finish` that stops just fails.

## The standard signs
`standard_signs()` returns these as a list, which the editor can change or replace. A sign can be in
any script, a swara's sign can carry its own octave or length, an octave mark can come before its
note, a group can have any speed, a nadai sign any number, and a tala sign any sections. NOTES.md has
the rules for each.

| Type | For |
|-|-|
| `S R G M P D N`, or `R1`…`R3`, `G1`…`G3`, `M1`, `M2`, `D1`…`D3`, `N1`…`N3` | A note, whose pitch is looked up by that name |
| `S'`, `N.`, `S''` | An octave up, an octave down, two up |
| `,` and `;` | Holding the note or rest before for one more note, or for two |
| `*` | Holding it until the next end of a cycle, at any speed and nadai. In a later pass of a repeat, it lasts as long as in the first |
| `_` | A rest |
| `(S R)`, `[S R G]`, `<S>` | Double speed, three in the time of two, half speed. They nest |
| `{S R}`, `{S R}3` | Playing twice, or that many times in all. They nest, and each pass begins in the first one's nadai and tala |
| `\|` and `\|\|` | The end of the next section, and of the cycle |
| `@1`…`@16` | The nadai: that many plain notes to a beat, until the next such sign |
| `=adi`, `=rupakam`, `=misra`, `=khanda` | The end of the cycle, and then a tala of 4, 2, 2, of 1, 2, of 3, 2, 2, or of 2, 3 |
| `~` | A pickup, which may be short. It comes before the music, and runs to the first `\|\|` or tala sign |
| `// Pallavi` | Words, to the end of the line |
| `-` and white space | Nothing |

## The guess at a group
A mismatch may come with a group, and with what would mend its stretch: a count of the group's own
notes, another speed, another count for a repeat, or closing it sooner. NOTES.md says how it's chosen.
It's only a guess, and has these limits:

- **It may name the wrong group,** since a change to any of several could mend the same stretch.
- **It knows only the text up to its mark.** In `S R G M | [P D N S | R G M P] ||` the group first "may
  have 1 note too many", and only at the next mark "would fit at speed 2". No guess is taken back.
- **In a repeat, it may call a bracket late where closing it sooner wouldn't help,** as it does for the
  `<` in `{<S | (R)>} ||`.

## What's proved
These rules hold for every setup and text, unless the reader stops or a call panics. They start from
the signs that the reader finds. That it cuts the text into the right signs is only tested, and so is
that typing gives the same as pasting.

- **Nothing that's typed is dropped.** The signs that are found spell out the whole text, each with
  the arranger's meaning. Each one is played, is reported, or is one that he has said to ignore, like
  white space. Every slip reaches the editor once, and nothing else is called a slip.
- **The notes are the ones that were written,** in order, with their octave marks, holds, speeds,
  nadais and repeats.
- **Each note has the table's pitch for its own swara and octave.** It's only unpitched if the table
  has no such row, and a table with two is refused.
- **Every pass of a repeat lasts exactly as long as its first,** whatever signs are in it.
- **The notes and rests fill the phrase exactly.** The first starts at 0, each has a length above 0
  and starts where the one before ends, and the last ends at the phrase's length. Nothing is rounded.
- **Nothing is padded.** The phrase is exactly as long as its written notes, rests and holds.
- **Only a `*` fills out a cycle.** Without one, the notes and their times would be the same if the
  phrase began in another tala, at the same nadai.
- **A `*` reaches the next end of a cycle when it's first played,** counting from the last mark. It
  takes some time, but no more than a cycle. In a later pass of a repeat it lasts as long again, so
  it may end in mid-cycle, which isn't itself reported. Written in a pickup, it's only a slip.
- **`push` keeps back just the newest note that it has read,** which a hold could still make longer.
  It also waits to read an ending that the next key could change: an `R` that may become `R2`, a
  repeat's count, or words whose line hasn't ended. So `S R` gives its `S` one key later.
- **Words are given once,** with their time and without the white space around them, and never run
  past the end of their line. Reading them as white space would change no note, time, notice or slip,
  and no mismatch's figures.
- **There's one notice each time a tala sign is played or a pickup ends,** with its time and sections,
  and no other. A repeat that goes back to another tala counts as a tala sign.
- **Every written mark is checked.** The editor gets a mismatch, with the right mark, cycle number and
  gap, wherever the time since the last mark isn't what the tala says. A mark straight after another
  just restates it, unless it ends the cycle early. The only other mismatches are for a pickup that's
  longer than a cycle, and for a short last cycle.
- **The end of the phrase is only checked for being short.** With no closing mark, a whole cycle too
  many isn't reported, and a little too much is reported as a next cycle that's short.
- **Only a marked pickup may be short.** If there's no mismatch, then apart from the pickup, each tala
  lasts a whole number of its cycles. A phrase that ends in its pickup always has a slip.
- **A stop is never hidden.** The `push` that stops says so, and every later call fails. The notes,
  words, notices and mismatches that were given are still right for the part that was played.

## What's only tested
- **Where the text is cut into signs:** that the longest is read, that a count is all of its digits,
  that words take all of their line, and the lines and bytes in a span, including where a short last
  cycle is pointed out. The proofs take the scanner's word for those, and tell one `*` from another
  by its span.
- **That typing gives the same as pasting,** which rests on that. The tests of the whole reader
  compare the two, up to and including a stop.
- **When the reader stops,** and that it gives all that came before. A reader that always stopped
  would meet the proofs. So would one that refused every setup.
- **That no call panics.** Some indexes and sums are checked at run time, as is that the parser only
  closes a bracket that's open and only retunes a note that's there.
- **That taking out words changes no guess at a group, and no stop.** NOTES.md has one exception.
- **The guess at the group,** including that there's none for a stretch with a `*`.
- That times are in their lowest terms, the standard signs, and the wording of reports.

The proofs show that `push` and `finish` follow two plain definitions of what a phrase means:
notation.stet for its signs, and score.stet for its times and marks. Those could be wrong themselves.
So proved.stet proves from them the rules above on passes, on `*`, on reading words as white space
and on an unfinished pickup. And tests/model.tests compares the reader with a separate model, on
well-formed and careless text under made-up signs, speeds, tables and talas.
tests/guess_mends.tests checks the guess against slips that it planted, and by following its advice.
tests/guess_cut_speeds.tests reads a group with a mark in it again at every speed.
tests/stops.tests tries lengths and speeds at the limits of their types, and test/hosts.sh runs the
Rust caller's tests.
