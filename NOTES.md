# Notes

## Open questions
- **Do a group's earlier passes count among its earlier stretches?** A speed has to mend every earlier
  stretch of its group, but a repeat around a cycle mustn't change a guess. We count earlier passes
  unless a cycle has ended since the group last played.
- **Does a speed mend a stretch that's right either way?** We assume so. It only has to keep a pickup
  within a cycle, or leave a `*` some time, and that stretch counts towards the two.

## Rules that must always hold
1. My notes and rests add up exactly to the phrase's length, with no gap, overlap or rounding.
2. A note isn't given to the editor while a hold could still make it longer.
3. A short cycle is reported whatever tala follows it, and only a `*` that I've typed fills one out.
   Only a pickup that I've marked may be short.
4. Every pitch comes from my table. A note that isn't in it is never guessed.
5. I get the same notes, words, notices and reports whether I type the text a key at a time or paste
   it.
6. Nothing that I type is dropped without a report.
7. Taking out my words changes no note, time or report, apart from places in the text.
8. Every pass of a repeat lasts exactly as long as its first.
9. A count of notes is always one that I could follow, in that group itself, to make that stretch
   right.

## Other rules
- Where two signs fit, the longer is read. So `R` waits for the next key, which may make it `R2`,
  and `|` waits in case it's `||`. Digits straight after a repeat are always its count.
- A hold other than `*` goes at the speed and nadai of the place where it's written. Any hold extends
  whatever was played last, across brackets, marks, lines, the passes of a repeat, words, and nadai,
  tala and pickup signs. None of those takes time.
- A hold at the very start is a rest, as in `, , S R` for a song that starts after the beat.
- A pitch doesn't repeat at the octave by itself. The table has a row for each octave that's used.
- An octave mark has to touch its note. Several add up.
- A note that isn't in the table keeps its time. Text that isn't a sign takes none.
- A closing bracket has to match the innermost open one, or it's reported and closes nothing. A group
  that's never closed runs to the end. A repeat that's never closed, or has a count of 0, plays once.
- A slip inside a repeat is reported once, but a wrong cycle is reported in each pass.
- Section marks are counted from the start of the cycle, and one after the last section ends it. A
  cycle mark ends all the sections that are left.
- A section mark can't be skipped for a later one. In Adi tala, `S R G M P D | N S ||` is reported as
  2 long and then 2 short.
- Every cycle gets its mark, once marks are written at all. Two cycles with one mark at the end are
  reported as one long cycle.
- After a wrong stretch, the next is measured from the written mark. The notes aren't moved.
- A mark with no time since the last one just restates it, unless it's a cycle mark in mid-cycle.
- The end of the phrase is checked against the next end of a cycle, so it's only ever short. Half a
  beat too many is a next cycle that's 15/2 short, and a whole cycle too many isn't reported.
- If the phrase's last stretch has run past an end of a cycle, and stops nearer to that end than to
  the next, no group is blamed. Exactly halfway, it's guessed at as a short one.
- The group that's blamed is the one that the fewest slips would explain: notes missing or extra, the
  wrong speed or count, or a late bracket. Among equals, one that would then be even comes first,
  then one that's uneven now, and then the one that closed first. A group is even if it lasts a whole
  number of the notes around it. A repeat goes by one pass, so its count makes no difference.
- A count of notes is only blamed on a group if plain notes would need more, or as many where it
  makes an uneven group even. If neither plain notes nor one group would explain a mismatch, the
  first uneven group is blamed, or none. Plain notes only explain a long stretch if it has that many
  notes, rests or holds at the plain speed, leaving out any that a repeat plays more than once in it.
- A group's own notes are the notes, rests and holds that are written directly in it and played in
  that stretch, with `;` as two. It needs at least one to lack any, and enough to lose the extra ones.
- A repeat around whole cycles and their `||` changes no guess. But if it's inside another group, its
  notes are its own, and no longer that group's.
- A bracket is likelier than one plain note: `S (R G) M |` is a beat short, and `(R G)` is blamed. A
  bracket that's never closed gets no more weight than any other slip.
- The guess goes by its stretch's nadai. If the stretch's notes, rests and holds aren't all at one
  nadai, no group is blamed.
- A speed group with a mark in it may be given a speed, from the same choice as any other, if that
  would mend this stretch and every earlier one in which the group has played. If that makes two
  stretches or more, this guess comes first. If it's only one, it's one slip, and gives way to any
  other guess of one slip. The end of the phrase isn't a mark.
- In an earlier stretch, a `*` that ends its cycle is taken to make up for a change of speed, even in
  a later pass of a repeat.
- A group with nothing in it is never blamed, and no count is suggested for a repeat with a mark in it.
- A bracket is only called late in a group that runs across a mark, and only if moving it back past
  whole notes, holds and inner groups would mend the stretch. In a repeat, that leaves out what the
  move would do to the group's other pass. Whether the group would then be even counts what it gives
  up.
- A setup is refused if it has two pitches for a tone, two signs with one spelling, a spelling that's
  empty or has white space, or a group that nothing can close.
- When the reader stops, the note that was still open to holds is never given, and the text after the
  stop isn't read. If it's `finish` that stops, it gives only the stop, and loses the last note and any
  words and slips that weren't yet given.

### Holding to the end of the cycle
- A `*` is a hold that lasts until the next end of a cycle, whatever the group speeds and the nadai.
- That end is counted from the last written mark, under the tala in force, and on through whole
  cycles if need be. An earlier wrong stretch isn't made up for.
- It always takes some time. Exactly at the end of a cycle, it holds for the whole of the next one.
- In a later pass of a repeat it lasts as long as it did in the first, wherever that ends. So in
  `S {R *}`, R lasts 7 both times, and the last cycle is reported as 1 short.
- Two in one pass never trade time. The notes of `S S {R * | G *}` last 6 and 4 in both passes.
- It isn't a mark. Marks after it are checked as ever, and more holds may follow it.
- No group is blamed for a stretch in which it's played.
- Written in a pickup, it's a slip, and takes no time in any pass.

### Words
- The rest of the line after a words sign is words, and nothing in it is read as a sign. Only a line
  feed ends a line.
- Once the line or phrase ends, the editor gets the words without the sign or surrounding white
  space, their place and their time. In a repeat they're given once, for the first pass, and don't
  count towards `max_repeated_signs`.
- Their place is just the words, without their sign or the white space around them. A sign with no
  words gives empty ones, placed just after it.
- Words that touch a stop may change what's given, as a space there would. `{S R1}3333333333// x`
  stops in `push`, which reports R1. Without the words, and with no line end, it's `finish` that
  stops, and that gives only the stop.
- A short last cycle is pointed out where the music ends, and not after any words that follow.

### Nadai and tala
- A phrase begins with the setup's tala and notes per beat.
- A nadai sign may stand anywhere, and lasts until the next, past closing brackets too. Group speeds
  multiply it.
- `@17` is `@1` and a slip at the `7`, since the longest sign is read. The editor can add signs for
  other numbers.
- A tala sign is first checked as `||` would be, under the old tala. Then the new tala begins at its
  first section. Cycle numbers carry on, and the nadai stays.
- Each pass of a repeat begins with the nadai and tala that held at its opening bracket. If going
  back changes the sections, the closing bracket counts there as a tala sign, just after the pass has
  closed. It's still one sign towards `max_repeated_signs`. After the last pass, whatever is in force
  carries on.
- Whenever a pickup ends or a tala sign is played, in every pass, the editor gets one notice with the
  time and the sections now in force. A tala sign that ends a pickup gives just one, and one that
  changes nothing still gives one.

### Pickup
- A pickup sign counts only once, and only before any note, rest, hold, opening bracket, `|` or `||`.
  Anywhere else it's a slip that changes nothing.
- The pickup runs to the first `||` or tala sign after it, and is cycle 0. It may last from nothing
  to a whole cycle, and beyond that is reported as long.
- A `|` that's written in it is a slip, and ends nothing in any pass.
- If the phrase ends first, that's one slip at the pickup sign, with no mismatch and no notice.
- Times still start at 0, and the last cycle still has to be whole.
