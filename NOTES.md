# Notes

## Open questions about the spec

None.

## Rules that must always hold

A *bulletin* is either a full bulletin or an update, unless a rule says which.

1. A run is shown open only on the word of an unexpired bulletin that arrived whole, and that is
   newer than every closure of that run that we've received.
2. One good part is enough to close a run, until it expires, or a newer full bulletin or a newer
   update that names the run arrives whole.
3. A run never opens just because time has passed.
4. A damaged part changes no run's status, and never stops the other parts from being read.
5. Neither the order in which parts arrive nor their repeats change the board, endings included.
6. No part is longer than 160 characters.
7. Every run in a bulletin goes out once, whole, in one part.
8. An intact part is always received, whatever shares its line, and no part is received that wasn't
   in the input intact.
9. A run is never shown open without an ending while an incomplete bulletin, numbered as high or
   higher, has yet to say that it's open.
10. A run is never shown open without an ending while a number higher than the one that it cites is
    missing. K is missing if update K+1 has a valid part, and no valid part is numbered K.
11. An update never changes the status of a run that it doesn't name.
12. With no update in the input, and no `--update`, every answer is as it was before updates were
    added, but for the warning that more than one bulletin has a number.
13. `prune` never loses a valid part that hasn't expired at its TIME.
14. Every line that `prune` prints is a valid part that was in its input, and none is printed twice.
15. Whatever TIME is typed, pruning changes nothing that `status` says of runs or bulletins, at any
    time and whatever arrives later, except in rows that say `is superseded`. Only a later part that
    contradicts a complete full bulletin, making it incomplete, is exempt.
16. `prune` never exits 0 with empty output, unless its input was empty or blank.

## Other rules

- A full bulletin describes the whole mountain, so once it's complete, a run that it leaves out
  becomes unknown, whether an older bulletin or update had it open or closed.
- A complete update supersedes what's numbered lower only for the runs that it names. It counts even
  if no full bulletin has arrived.
- Both kinds share one series of numbers, and an update has to be numbered exactly one above whatever
  was sent last. The encoder keeps no record, so it doesn't check that.
- A complete bulletin goes on superseding after it has expired, so old news never comes back. The
  reader doesn't guess whether a high number was mistyped.
- An expired closure still counts as what last closed a run. The run becomes unknown, and only a
  newer bulletin can open it.
- An incomplete bulletin doesn't suspend older openings. The run stays open, and its row gets the
  ending of rule 9, even if that bulletin has expired.
- A row has one ending at most, which names the highest bulletin that rules 9 and 10 call for.
- Only the number just below an update can be missing, so of several that are lost in a row, just
  the last is named. An update that has expired still shows the hole below it.
- A row, an ending or a warning says `update 43` of an update that has a valid part. A missing number
  is always `bulletin 43`, since its kind isn't known.
- A valid part counts wherever it stands in a line. Any other text there but white space gets the
  line reported once as partly rejected. A CR alone doesn't begin a new line.
- Names aren't checked against a list of the mountain's runs. So `closed Northface` closes a new
  run, and `north-face` stays open until a full bulletin that leaves it out is complete, when it
  becomes unknown. After a misspelled update it stays open, and `status` warns of the new name.
- That warning is for each run that a valid part of an update above N names, and no complete full
  bulletin numbered N lists, where N is the highest number of a complete full bulletin. Expiry plays
  no part. These warnings come last, once for each run, in order of name.
- A list that's cut short on its way to the encoder is sent as it stands.
- Parts don't say when they were sent, so every part in the input counts, whatever time is asked
  about. The time only decides what has expired.
- The encoder doesn't look at the clock, so it accepts an expiry time that has passed.
- The encoder refuses a bulletin that has no runs, since a full one would wipe out every closure. It
  refuses an update's mistakes in the same words as a full bulletin's.
- The encoder ignores the same white space around a line of the list as the reader does around a
  part. Between words, it takes only spaces and tabs, and in a name hyphens too.
- The encoder refuses a bulletin that lists a run twice, even with the same status.
- When bulletins share a number, a row cites a closure before an opening, then the one that expires
  last, and then a full bulletin before an update. An ending names a full bulletin before an update.
- A bulletin that's both superseded and expired is called superseded.
- A warning names a bulletin's missing parts even if it has expired, or two versions of another part
  differ. Only a higher, complete, full bulletin stops that warning, or the one about a missing
  number.
- `status` warns once of each number that valid parts of two or more bulletins carry, of either kind,
  complete or not and expired or not, unless a higher full bulletin is complete. Two versions of one
  part belong to one bulletin, so they don't get that warning.
- The warnings about missing numbers come after those about missing parts, and then those about
  shared numbers, each lowest first.
- A line of an unknown version is rejected as not `in the PS1 format`, which covers `PU1` parts too.
- The reader accepts leading zeros in a part's numbers, though the encoder writes none.
- The reader takes a name as it's spelled in the part. The encoder never writes `north--face`, but
  from another sender that would be a different run from `north-face`.
- `prune` prints the parts that it keeps in the order in which they first arrived. It drops leading
  zeros, so parts that differ only in those are repeats. It leaves a part's names, and the order of
  its entries, as they are.
