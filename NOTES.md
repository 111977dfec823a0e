# Notes

## Open questions
SPEC.md is a brief, so these were decided without the arranger.

- **Does every cycle get its mark?** We assume so, once he writes marks at all. Two cycles with one
  mark at the end are reported as one long cycle, because a line that lost its double-speed brackets
  looks just the same.
- **Where is the next cycle measured from, after a short one?** From the written mark, so that one
  slip gives one report. The notes aren't moved, so they then run ahead of a metronome.
- **What's a hold at the very start?** A rest, as in `, , S R` for a song that starts after the beat.
- **Does a pitch repeat at the octave by itself?** No. The table has a row for each octave that he
  uses, since the library doesn't know whether its numbers are keys, cents or hertz.

## Rules that must always hold
1. My notes and rests add up exactly to the phrase's length, with no gap, overlap or rounding.
2. A note isn't given to the editor while a hold could still make it longer.
3. A short cycle is always reported, and nothing is ever added to fill it.
4. Every pitch comes from my table. A note that isn't in it is never guessed.
5. I get the same notes and reports whether I type the text a key at a time or paste it.
6. Nothing that I type is dropped without a report.
