# Notes

## Open questions about the spec

1. **Does a newer complete bulletin supersede what it doesn't mention?** Taken as yes: a bulletin
   describes the whole mountain, so a run that the newest complete one leaves out becomes unknown,
   whether it was open or closed.
2. **Does a complete bulletin go on superseding after it has expired?** Taken as yes, so that old
   news never comes back. Its runs become unknown. The cost is that a bulletin sent with far too
   high a number overrides all later ones, closures too, until the patrol numbers above it. Until it
   expires, its runs are shown open, and nothing warns of the closures that it hides.
3. **Does an expired closure still count as "whatever last closed" a run?** Taken as yes. The run
   becomes unknown, and only a newer bulletin can open it.
4. **Should an incomplete bulletin suspend older openings?** Taken as no, since the spec lets only a
   complete one supersede. So if the very part that closes a run is lost, the run stays open until
   the older bulletin expires. The reader warns that parts are missing.
5. **If a line break is lost, are the parts on each side of it damaged?** Taken as yes. The line is
   rejected whole and reported, so closures in both parts wait until they're sent again. A CR
   alone isn't a line break, and anything but white space beside a part is damage too.
6. **Should names be checked against a list of the mountain's runs?** Taken as no, since the spec
   gives none. So `closed Northface` or `closed North Face until noon` closes a new run, and
   `north-face` stays open until that bulletin is complete, when it becomes unknown.

## Rules that must always hold

1. A run is shown open only on the word of an unexpired bulletin that arrived whole, and that is
   newer than every closure of that run that we've received.
2. One good part is enough to close a run, until it expires or a newer bulletin arrives whole.
3. A run never opens just because time has passed.
4. A damaged part changes no run's status, and never stops the other parts from being read.
5. Neither the order in which parts arrive nor their repeats change what is shown.
6. No part is longer than 160 characters.
7. Every run in a bulletin goes out once, whole, in one part.

## Other rules

- Parts don't say when they were sent, so every part in the input counts, whatever time is asked
  about. The time only decides what has expired.
- The encoder doesn't look at the clock, so it accepts an expiry time that has passed.
- The encoder refuses a bulletin that has no runs, since it would wipe out every closure.
- The encoder ignores the same white space around a line of the list as the reader does around a
  part. Between words, it takes only spaces and tabs, and in a name hyphens too.
- The encoder refuses a bulletin that lists a run twice, even with the same status.
- When bulletins share a number, a row cites a closure before an opening, and then the one that
  expires last. A bulletin that's both superseded and expired is called superseded.
- A warning names a bulletin's missing parts even if it has expired, or two versions of another part
  differ. There's no warning about a bulletin that's superseded.
- The reader accepts leading zeros in a part's numbers, though the encoder writes none.
- The reader takes a name as it's spelled in the part. The encoder never writes `north--face`, but
  from another sender that would be a different run from `north-face`.
