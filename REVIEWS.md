# Reviews

## 2027-01-09, at 4d9d1e2
There are two bugs, both in the guess at a group. I saw no wrong note, time, pitch or mismatch, and no
panic. Each input here goes to the caller in hosts/rust: Adi tala, at one note to a beat.

### Bugs
**1. An outer group is blamed for a note that it doesn't have, in place of the group that's wrong.**

Input: `{(S R G M P D N S R G)} ||`, which is the right line `{(S R G M P D N S)} ||` with two notes
added to the `( )`.

- Right: `(S R G M P D N S R G)` may have 2 notes too many, as the same group gets when it isn't
  repeated. NOTES.md blames the group that the fewest slips would explain, and those two notes are
  the fewest that would mend it.
- Seen: the whole repeat is underlined, and "may have 1 note too many". It has no note of its own,
  and whichever one note is taken out, the cycle is still long by 1.

It's the same in double brackets. `S R ((S R G M P D N S R G)) | P D | N S ||` has 2 notes too many in
the inner pair, but the outer pair "may have 1 note too many". Missing notes can go the same way: the
second section of `((SRGMPDNS SRGMPDNS | SRGMPD | SRGMPDNS)) ||` lacks 2 notes of the inner pair, but
the outer pair "may lack 1 note", though all of that section is inside the inner one. On random nested
phrases, about a third of the "too many" guesses named a count that no choice of notes could mend.

**2. A bracket in a repeat is called late where closing it sooner mends nothing.** This one is rare.

Input: `{<S | (R)>} ||`. The second mismatch has 3 of 2 beats.

- Right: any guess but a late bracket. NOTES.md calls one late "only if moving it back past whole
  notes, holds and inner groups would mend the stretch". Here `{<S |> (R)} ||` and `{<S> | (R)} ||`
  give that stretch 5/2 beats, and `{<> S | (R)} ||` gives it 3/2.
- Seen: the `<` group "may need closing sooner".

### For the owner to decide
README.md or NOTES.md names each of these, so I don't count them as bugs. Each could hurt a user.

- **A repeated `*` can stop in mid-cycle, with no report.** `S R G M | {P *}3` gives three P of 4 beats
  and a length of 16. By the ticket alone they'd last 4, 8 and 8, but passes have to last alike. And
  `S {*}9` holds for 8 cycles, not 9. It's the first open question in NOTES.md, whose example does get
  a report. These don't, since the total happens to be whole cycles. Should there be one?
- **A whole cycle too many at the end isn't reported,** and a stray `*` now adds just that. In
  `S R G M | P D | N S *` the last S lasts 9 beats. Only a closing `||` would show it.
- **A last line that's a little long is called short, with advice that makes it worse.**
  `S R G M | P D | N (S R G)` is short by 15/2, and `(S R G)` "may lack 15 notes". With a closing `||`
  it "may have 1 note too many".
- **If lines end in a bare carriage return, a heading takes the rest of the sheet as its words.**
  `// Pallavi\rS R G | P D | N S ||\r` gives no notes and no report.
- **A `finish` that stops loses slips.** `{S R1}3333333333` with no line end gives only the stop, and
  never says that R1 has no pitch.
- **Rust's `<` on times gives wrong answers without warning.** It says that 3 is less than 5/2, so an
  editor that sorts notes by `start` plays them out of order.
- **Unclosed repeats are slow on a very long sheet.** 4,000 short lines that each leave a `{` open took
  2 s, and 8,000 took 9 s.

### What I tried
- `*` at marks, in repeats and at the end of the phrase, and text that looks like signs, such as `@32`,
  `} 3` and a `}` among words.
- 300,000 random texts under made-up signs that overlap, in ASCII, Tamil and emoji. Each gave the same
  pasted, typed and in random pieces, and its unknown text, words, lines and spans agreed with a plain
  scanner. I also put each kind of white space around words.
- About 200,000 guesses on random nested phrases, by following the advice and measuring the stretch
  with a separate model. Every count that was suggested for a repeat mended it. On lines with no inner
  mark, no single slip in a group was passed over for a bigger one.
- Setups from Rust with no sections, with zeros, and with negative or unreduced speeds. The bad ones
  are refused with a plain error.
- 100,000 lines, right and wrong, on one line and inside an open bracket, 500,000 lines with a `*`, and
  40,000 lines typed a key at a time. Each took about 2 s or less.

## 2027-01-09, at c738749
This second look went where the first didn't: ties between guesses, groups that run across marks,
pickups, and the crate's memory and threads. There are three more bugs, all in the guess at a group,
so none changes a note, a time or a mismatch's figures. The two above are still open. The inputs go to
the same caller.

### Bugs
**3. The wrong kind of bracket is never found if the group has a mark in it.**

Input: `[S R G M P D N S | S N D P | M G R S] ||`, which is right with `( )` in place of `[ ]`.

- Right: the group "would fit at speed 2". That one slip explains all three mismatches, and it's what
  `[S R G M P D N S] | S N | M G ||` gets. NOTES.md counts a wrong speed among the slips, and rules out
  only a repeat's count where there's a mark inside.
- Seen: the group "may have 2 notes too many", and then "1 note too many" twice. That's four right
  notes to delete.

No speed was suggested for the group in any of 6,000 cycles that were typed in the wrong brackets. It
was nearly always still the one that's underlined, but not in `((S R G M) | (P D) | (N S)) ||`, whose
outer pair should be `< >`. There each of the three right groups "would fit at speed 1/2".

**4. A wrong repeat count loses a tie that it should win, and a right group is blamed.**

Input: `{S R}3 <G M> ||`, which is right with a count of 2.

- Right: the repeat "would fit with a count of 2". Either change is one slip, both groups are even
  before and after it, and NOTES.md then blames the one that closed first. `{S R}1 <G M> ||` does get
  that answer.
- Seen: `<G M>` "may have 1 note too many".

Likewise `{S}3 (G M) P D N ||` blames `(G M)`, and not the count. A count lost such a tie in about 1
of 100 random wrong lines.

**5. A long line is put down to a plain note in a repeat, though taking one out can't mend it.**

Input: `@2 {S R G}4 (M P D N S R G M P D) ||`, which is a right line with two notes added to the `( )`.

- Right: `(M P D N S R G M P D)` may have 2 notes too many, as it does with `<S R G S R G>` in place of
  the repeat. Those are the fewest slips that explain it, and NOTES.md blames a count of notes on a
  group if plain notes would need more. The line is long by 1/2, but each of its plain notes is played
  four times, so taking one out leaves it 3/2 short.
- Seen: no group is blamed.

**Bug 1 also reaches a repeat around whole cycles,** which is how a section of a song is written. I put
`{ }3` around 20,000 random wrong cycles, and in about a quarter of them a guess became that the repeat
has notes too many.

### For the owner to decide
- **The guess for a long pickup aims at exactly one cycle,** though any shorter length would do. In
  `~ (S R G) <M P D N> || S *`, one note out of the `< >` mends it, but `(S R G)` is blamed for being
  uneven, which a pickup may be.
- **Whole cycles of `*` each need their own mark.** `_ * * || S R G ||` is reported as 8 long, and the
  short cycle after it is called cycle 2, though a metronome is then in its third.
- **A tala sign makes an unmarked passage wrong.** `S R G M P D N S S R G M P D N S =misra S *` has two
  whole cycles of Adi and no `|` or `||`, and is reported as 8 long.
- **`~ =misra P D ||` has an empty pickup,** so `P D` is called 5 short, and the metronome isn't started
  again after it. Only `=misra ~ P D ||` works, and no report points to the order.

### What I tried
- 60,000 random wrong lines, against a model that makes each real edit to the notes, speeds and counts,
  measures it, and ranks the edits as NOTES.md says.
- 20,000 cycles after a pickup, a tala sign and a `*` in a group, at another nadai, and in each pass of
  a repeat that changes tala. The guesses were the same as for the cycle alone, apart from bug 1.
- Two pickups in one sheet, tala and nadai signs at a repeat's brackets, a byte order mark, a NUL, and
  a combining dot on a note. The dot is rightly a slip, but the caller then draws that line's carets
  one place too far right.
- 200,000 readers that were finished, stopped or dropped, with no growth in memory. 16 threads at once,
  and 20,000 readers passed between threads, all gave the same. A thread with 64 KiB of stack gets a
  plain error, and 128 KiB is enough. A `max_repeated_signs` of `usize::MAX` is refused.
- 13 kinds of long text, each typed and pasted, such as 80,000 repeats inside an open one, a huge
  pickup, Tamil lyrics with no `//`, and a table of 3,000 pitches. Each took under 2 s.
