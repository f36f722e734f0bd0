# Notes

## Open questions about the spec

None.

## Rules that must always hold

A *bulletin* is either a full bulletin or an update, unless a rule says which. An *ending* is the
`, but …` that an open row may have.

1. A run is shown open only on the word of an unexpired bulletin that arrived whole, and that is
   newer than every closure of that run that we've received.
2. One good part is enough to close a run, until it expires, or a newer full bulletin or a newer
   update that names the run arrives whole.
3. A run never opens just because time has passed.
4. A run is never shown open without an ending while a number above the one in its row is missing,
   or an incomplete bulletin, numbered as high or higher, has yet to say that it's open. K is missing
   if update K+1 has a valid part, expired or not, and no valid part is numbered K.
5. An update never changes the status of a run that it doesn't name.
6. An intact part is always received, whatever is around it, and nothing else is. So a damaged part
   changes no run's status, and never stops the other parts from being read.
7. Neither the order in which parts arrive nor their repeats change the board, endings included.
8. Every run in a bulletin goes out once, whole, in one part, and no part is longer than 160
   characters.
9. `prune` prints only valid parts that were in its input, none of them twice, and never loses one
   that hasn't expired at its TIME.
10. Whatever TIME is typed, pruning changes nothing that `status` says of runs or bulletins, at any
    time and whatever arrives later, except in rows that say `is superseded`. Only a later part that
    contradicts a complete full bulletin, making it incomplete, is exempt.
11. `prune` never exits 0 with empty output, unless its input was empty or blank.

## Other rules

### Sending

- The encoder keeps no record and doesn't look at the clock. So it doesn't check an update's number,
  and it accepts an expiry time that has passed.
- A list that's cut short on its way to the encoder is sent as it stands.
- The encoder refuses a bulletin that has no runs, since a full one would wipe out every closure.
- It refuses a bulletin that lists a run twice, even with the same status.
- It refuses an update's mistakes in the same words as a full bulletin's.
- It ignores the same white space around a line of the list as the reader does around a part. Between
  words, it takes only spaces and tabs, and in a name hyphens too.

### Reading parts

- A CR alone doesn't begin a new line.
- A line of an unknown version is rejected as not `in the PS1 format`, which covers `PU1` parts too.
- The reader accepts leading zeros in a part's numbers, though the encoder writes none. `prune` drops
  them, so parts that differ only in those are repeats.
- The reader takes a name as it's spelled in the part. The encoder never writes `north--face`, but
  from another sender that would be a different run from `north-face`. `prune` leaves a part's names,
  and the order of its entries, as they are.
- Parts don't say when they were sent, so every part in the input counts, whatever time is asked
  about. The time only decides what has expired.

### Rows

- An update counts even if no full bulletin has arrived.
- A bulletin that's both superseded and expired is called superseded.
- When bulletins share a number, a row names a closure before an opening, then the one that expires
  last, and then a full bulletin before an update.
- A row, an ending or a warning says `update 43` of an update that has a valid part. A missing number
  is always `bulletin 43`, since its kind isn't known.

### Warnings

- A warning names a bulletin's missing parts even if two versions of another part differ.
- Two versions of one part belong to one bulletin, so they don't make its number a shared one.
- Of several numbers that are lost in a row, just the last is called missing.
- If several complete full bulletins share the highest number, an update's name is warned of only if
  none of them lists it. One valid part of the update is enough for that warning.

### Options

- An option that's given twice takes its last value.
