# Notes

## Open questions
SPEC.md is a brief, so these were decided without the arranger.

- **Does every cycle get its mark?** We assume so, once he writes marks at all. Two cycles with one
  mark at the end are reported as one long cycle, because a line that lost its double-speed brackets
  looks just the same.
- **Where is the next cycle measured from, after a short one?** From the written mark, so that one
  slip gives one report. The notes aren't moved, so they then run ahead of a metronome.
- **What's a hold at the very start?** A rest, as in `, , S R` for a song that starts after the beat.
- **Does a pitch repeat at the octave by itself?** No. The table has a row for each octave that he
  uses, since the library doesn't know whether its numbers are keys, cents or hertz.
- **May he skip a section mark, and write a later one?** We assume not. In Adi tala,
  `S R G M P D | N S ||` is reported as 2 long and then 2 short. If a mark could end any section, a
  section that's really 2 beats too long would pass until the cycle's end.
- **Can a last line with no closing mark be too long?** We assume not, since he may write no marks.
  Half a beat too many is reported as a next cycle that's 15/2 short, and the guess goes by that. A
  whole cycle too many isn't reported. If he does write marks, it could go by the nearer cycle's end.
- **Which is likelier, one plain note or one bracket?** We assume the bracket. `S (R G) M |` is a beat
  short, and `(R G)` is blamed. A bracket that's never closed also gets no more weight than any other
  slip, since that's only known at the end.
- **Should a `finish` that stops give what it had?** It only fails, so that an editor can't miss the
  stop. That loses the last note and the slips that weren't yet reported, such as unclosed brackets.
  It takes a phrase that ends in a huge count, or dozens of nested groups.

## Rules that must always hold
1. My notes and rests add up exactly to the phrase's length, with no gap, overlap or rounding.
2. A note isn't given to the editor while a hold could still make it longer.
3. A short cycle is always reported, and nothing is ever added to fill it.
4. Every pitch comes from my table. A note that isn't in it is never guessed.
5. I get the same notes and reports whether I type the text a key at a time or paste it.
6. Nothing that I type is dropped without a report.

## Other rules
- Where two signs fit, the longer is read. So `R` waits for the next key, which may make it `R2`,
  and `|` waits in case it's `||`. Digits straight after a repeat are always its count.
- A hold goes at the speed of the place where it's written, and extends whatever was played last,
  across brackets, marks, lines and the passes of a repeat.
- An octave mark has to touch its note. Several add up.
- A note that isn't in the table keeps its time. Text that isn't a sign takes none.
- A closing bracket has to match the innermost open one, or it's reported and closes nothing. A group
  that's never closed runs to the end. A repeat that's never closed, or has a count of 0, plays once.
- A slip inside a repeat is reported once, but a wrong cycle is reported in each pass.
- Section marks are counted from the start of the cycle, and one after the last section ends it. A
  cycle mark ends all the sections that are left.
- A mark with no time since the last one just restates it, unless it's a cycle mark in mid-cycle.
- The end of the phrase is checked against the next end of a cycle, so it's only ever short.
- The group that's blamed is the one that the fewest slips would explain: notes missing or extra, the
  wrong speed or count, or a late bracket. Among equals, one that would then be even comes first,
  then one that's uneven now, and then the one that closed first. A group is even if it lasts a whole
  number of the notes around it.
- A count of notes is only blamed on a group if plain notes would need more, or as many where it
  makes an uneven group even. If neither plain notes nor one group would explain a mismatch, the
  first uneven group is blamed, or none. Plain notes only explain a long stretch if it has that many
  notes, rests or holds at the plain speed.
- A group with nothing in it is never blamed, and no count is suggested for a repeat with a mark in it.
- A bracket is only called late in a group that runs across a mark, and only if moving it back past
  whole notes, holds and inner groups would mend the stretch.
- A setup is refused if it has two pitches for a tone, two signs with one spelling, a spelling that's
  empty or has white space, or a group that nothing can close.
- When the reader stops, the note that was still open to holds is never given, and the text after the
  stop isn't read. If it's `finish` that stops, it gives only the stop.
