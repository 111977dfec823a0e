# Notes
README.md explains the terms. The rules that it gives aren't repeated here.

## Rules that must always hold
1. My notes and rests add up exactly to the phrase's length, with no gap, overlap or rounding.
2. A note isn't given to the editor while a hold could still make it longer.
3. A short cycle is reported whatever tala follows it, and only a `*` that I've typed fills one out.
   Only a pickup that I've marked may be short.
4. Every pitch comes from my table. A note that isn't in it is never guessed.
5. I get the same notes, words, notices and reports whether I type the text a key at a time or paste
   it.
6. Nothing that I type is dropped without a report.
7. Taking out my words changes no note, time or report, apart from places in the text.
8. Every pass of a repeat lasts exactly as long as its first.
9. A count of notes is always one that I could follow, in that group itself, to make that stretch
   right.

## Other rules

### The setup
- A setup is refused if it has two signs with one spelling, a spelling that's empty or has white
  space, or a group that nothing can close.
- A pitch doesn't repeat at the octave by itself. The table has a row for each octave that's used.

### Signs and notes
- Where two signs fit, the longer is read, so `@17` is `@1` and a slip at the `7`. Digits straight
  after a repeat are always its count.
- An octave mark has to touch its note. Several add up.
- Only notes, rests and holds take time. A note that isn't in the table keeps its time.
- A hold extends whatever was played last, across any other signs, lines and the passes of a repeat.
  At the very start it's a rest, as in `, , S R` for a song that starts after the beat.
- A hold other than `*` goes at the speed and nadai of the place where it's written.
- A nadai sign may stand anywhere, and lasts past closing brackets and tala signs. Group speeds
  multiply it.

### Brackets and repeats
- A closing bracket has to match the innermost open one, or it's a slip that closes nothing. A group
  that's never closed runs to the end. A repeat that's never closed, or has a count of 0, plays
  once.
- A slip inside a repeat is reported once, and its words are given once, for the first pass. A
  mismatch or a notice is given in each pass.
- If going back for another pass changes the sections, the closing bracket counts there as a tala
  sign, just after the pass has closed. After the last pass, whatever is in force carries on.
- Such a bracket is still one sign towards `max_repeated_signs`, and words don't count towards it.

### Marks
- Section marks are counted from the start of the cycle, so one can't be skipped for a later one. In
  Adi tala, `S R G M P D | N S ||` is reported as 2 long and then 2 short.
- A section mark after the last section ends the cycle. A cycle mark ends all the sections that are
  left, and no more, so two cycles with one mark at the end are reported as one long cycle.
- A tala sign is first checked as `||` would be, under the old tala. Then the new tala begins at its
  first section, with a notice even if it's the same tala. Cycle numbers carry on.
- After a wrong stretch, the next is measured from the written mark. The notes aren't moved.
- A short last cycle is pointed out where the music ends, and not after any words that follow.

### Holding to the end of the cycle
- A `*` counts from the last written mark, under the tala in force, and on through whole cycles if
  need be. Exactly at the end of a cycle, it holds for the whole of the next one.
- Each `*` in a repeat keeps its own first length, so two never trade time. The notes of
  `S S {R * | G *}` last 6 and 4 in both passes.
- It isn't a mark, and more holds may follow it.

### Pickup
- A pickup sign counts only once, and only before any note, rest, hold, opening bracket, `|` or
  `||`. Anywhere else it's a slip that changes nothing.
- The pickup is cycle 0, and times still start at 0. It may last from nothing to a whole cycle.
- A `|` or a `*` that's written in it is a slip, and does nothing in any pass.
- A tala sign that ends it gives just one notice. If the phrase ends first, that's one slip at the
  pickup sign, with no mismatch and no notice.

### Words
- Nothing in the words is read as a sign, and only a line feed ends their line.
- Their place is just the words, without their sign or the white space around them. A sign with no
  words gives empty ones, placed just after it.

### Stops
- When the reader stops, the note that was still open to holds is never given, and the text after
  the stop isn't read. If it's `finish` that stops, any words and slips that weren't yet given are
  lost.
- So words that touch a stop may change what's given, as a space there would. `{S R1}3333333333// x`
  stops in `push`, which reports R1. Without the words, and with no line end, it's `finish` that
  stops, and R1 is never reported.

## The guess at a group

### Where there's none
- The guess goes by its stretch's nadai. No group is blamed if the stretch's notes, rests and holds
  aren't all at one nadai, or if a `*` is played in it.
- If the phrase's last stretch has run past an end of a cycle, and stops nearer to that end than to
  the next, no group is blamed. Exactly halfway, it's guessed at as a short one.
- A group with nothing in it is never blamed.

### What may be guessed
- **A count of notes,** which are the group's own: the notes, rests and holds that are written
  directly in it and played in that stretch, with `;` as two. It needs at least one to lack any, and
  enough to lose the extra ones. A repeat's notes are its own, and not those of a group around it.
- **Another count** for a repeat, unless it has a mark in it.
- **Another speed** for a speed group. If the group has a mark in it, the speed has to mend every
  earlier stretch in which it has played too. The end of the phrase isn't a mark.
  - Its earlier passes count, unless a cycle has ended since it last played. So a repeat around
    whole cycles and their `||` changes no guess, except by taking notes from a group around it.
  - A speed mends an earlier pickup if it keeps that within a cycle. It mends a stretch with a `*`
    that ends its cycle if it leaves the `*` some time, even in a later pass of a repeat.
- **A late bracket,** only in a group that runs across a mark, and only if moving it back past whole
  notes, holds and inner groups would mend the stretch. In a repeat, that leaves out what the move
  would do to the group's other pass.

### Which guess is chosen
- The guess that supposes the fewest mistakes wins. Each note that's missing or extra is one, and so
  is a wrong speed, a wrong count or a late bracket, even one that's never closed.
- A speed for a group with a mark in it comes before all others if it mends two stretches or more,
  counting a pickup or a stretch with a `*`. If it mends only one, it gives way to any other guess
  of one mistake.
- Among equals, a group that would then be even comes first, then one that's uneven now, and then
  the one that closed first. A group is even if it lasts a whole number of the notes around it. A
  repeat goes by one pass, and a late bracket counts the notes that its group would give up.
- A bracket is likelier than one plain note: `S (R G) M |` is a beat short, and `(R G)` is blamed. A
  count of notes is only blamed on a group if plain notes would need more, or as many where it makes
  an uneven group even.
- Plain notes only explain a long stretch if it has that many notes, rests or holds at the plain
  speed, leaving out any that a repeat plays more than once in it.
- If neither plain notes nor one group would explain a mismatch, the first uneven group is blamed,
  or none.
