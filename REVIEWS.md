# Reviews

## 2027-01-09, at 4d9d1e2
There are two bugs, both in the guess at a group. I saw no wrong note, time, pitch or mismatch, and no
panic. Each input here goes to the caller in hosts/rust: Adi tala, at one note to a beat.

### Bugs
**1. An outer group is blamed for a note that it doesn't have, in place of the group that's wrong.**

Input: `{(S R G M P D N S R G)} ||`, which is the right line `{(S R G M P D N S)} ||` with two notes
added to the `( )`.

- Right: `(S R G M P D N S R G)` may have 2 notes too many, as the same group gets when it isn't
  repeated. NOTES.md blames the group that the fewest slips would explain, and those two notes are
  the fewest that would mend it.
- Seen: the whole repeat is underlined, and "may have 1 note too many". It has no note of its own,
  and whichever one note is taken out, the cycle is still long by 1.

It's the same in double brackets. `S R ((S R G M P D N S R G)) | P D | N S ||` has 2 notes too many in
the inner pair, but the outer pair "may have 1 note too many". Missing notes can go the same way: the
second section of `((SRGMPDNS SRGMPDNS | SRGMPD | SRGMPDNS)) ||` lacks 2 notes of the inner pair, but
the outer pair "may lack 1 note", though all of that section is inside the inner one. On random nested
phrases, about a third of the "too many" guesses named a count that no choice of notes could mend.

**2. A bracket in a repeat is called late where closing it sooner mends nothing.** This one is rare.

Input: `{<S | (R)>} ||`. The second mismatch has 3 of 2 beats.

- Right: any guess but a late bracket. NOTES.md calls one late "only if moving it back past whole
  notes, holds and inner groups would mend the stretch". Here `{<S |> (R)} ||` and `{<S> | (R)} ||`
  give that stretch 5/2 beats, and `{<> S | (R)} ||` gives it 3/2.
- Seen: the `<` group "may need closing sooner".

### For the owner to decide
README.md or NOTES.md names each of these, so I don't count them as bugs. Each could hurt a user.

- **A repeated `*` can stop in mid-cycle, with no report.** `S R G M | {P *}3` gives three P of 4 beats
  and a length of 16. By the ticket alone they'd last 4, 8 and 8, but passes have to last alike. And
  `S {*}9` holds for 8 cycles, not 9. It's the first open question in NOTES.md, whose example does get
  a report. These don't, since the total happens to be whole cycles. Should there be one?
- **A whole cycle too many at the end isn't reported,** and a stray `*` now adds just that. In
  `S R G M | P D | N S *` the last S lasts 9 beats. Only a closing `||` would show it.
- **A last line that's a little long is called short, with advice that makes it worse.**
  `S R G M | P D | N (S R G)` is short by 15/2, and `(S R G)` "may lack 15 notes". With a closing `||`
  it "may have 1 note too many".
- **If lines end in a bare carriage return, a heading takes the rest of the sheet as its words.**
  `// Pallavi\rS R G | P D | N S ||\r` gives no notes and no report.
- **A `finish` that stops loses slips.** `{S R1}3333333333` with no line end gives only the stop, and
  never says that R1 has no pitch.
- **Rust's `<` on times gives wrong answers without warning.** It says that 3 is less than 5/2, so an
  editor that sorts notes by `start` plays them out of order.
- **Unclosed repeats are slow on a very long sheet.** 4,000 short lines that each leave a `{` open took
  2 s, and 8,000 took 9 s.

### What I tried
- `*` at marks, in repeats and at the end of the phrase, and text that looks like signs, such as `@32`,
  `} 3` and a `}` among words.
- 300,000 random texts under made-up signs that overlap, in ASCII, Tamil and emoji. Each gave the same
  pasted, typed and in random pieces, and its unknown text, words, lines and spans agreed with a plain
  scanner. I also put each kind of white space around words.
- About 200,000 guesses on random nested phrases, by following the advice and measuring the stretch
  with a separate model. Every count that was suggested for a repeat mended it. On lines with no inner
  mark, no single slip in a group was passed over for a bigger one.
- Setups from Rust with no sections, with zeros, and with negative or unreduced speeds. The bad ones
  are refused with a plain error.
- 100,000 lines, right and wrong, on one line and inside an open bracket, 500,000 lines with a `*`, and
  40,000 lines typed a key at a time. Each took about 2 s or less.
