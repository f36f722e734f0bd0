# Notes

## Open questions about the spec

None.

## Rules that must always hold

1. A run is shown open only on the word of an unexpired bulletin that arrived whole, and that is
   newer than every closure of that run that we've received.
2. One good part is enough to close a run, until it expires or a newer bulletin arrives whole.
3. A run never opens just because time has passed.
4. A damaged part changes no run's status, and never stops the other parts from being read.
5. Neither the order in which parts arrive nor their repeats change the board, endings included.
6. No part is longer than 160 characters.
7. Every run in a bulletin goes out once, whole, in one part.
8. An intact part is always received, whatever shares its line, and no part is received that wasn't
   in the input intact.
9. A run is never shown open without the ending `, but bulletin M is incomplete` while an incomplete
   bulletin, numbered as high or higher, has yet to say that it's open.

## Other rules

- A bulletin describes the whole mountain, so a run that the newest complete one leaves out becomes
  unknown, whether it was open or closed.
- A complete bulletin goes on superseding after it has expired, so old news never comes back. The
  reader doesn't guess whether a high number was mistyped.
- An expired closure still counts as what last closed a run. The run becomes unknown, and only a
  newer bulletin can open it.
- An incomplete bulletin doesn't suspend older openings. The run stays open, and its row gets the
  ending of rule 9, which names the highest such bulletin, even one that has expired.
- A valid part counts wherever it stands in a line. Any other text there but white space gets the
  line reported once as partly rejected. A CR alone doesn't begin a new line.
- Names aren't checked against a list of the mountain's runs. So `closed Northface` closes a new
  run, and `north-face` stays open until that bulletin is complete, when it becomes unknown.
- A list that's cut short on its way to the encoder is sent as it stands.
- Parts don't say when they were sent, so every part in the input counts, whatever time is asked
  about. The time only decides what has expired.
- The encoder doesn't look at the clock, so it accepts an expiry time that has passed.
- The encoder refuses a bulletin that has no runs, since it would wipe out every closure.
- The encoder ignores the same white space around a line of the list as the reader does around a
  part. Between words, it takes only spaces and tabs, and in a name hyphens too.
- The encoder refuses a bulletin that lists a run twice, even with the same status.
- When bulletins share a number, a row cites a closure before an opening, and then the one that
  expires last. A bulletin that's both superseded and expired is called superseded.
- A warning names a bulletin's missing parts even if it has expired, or two versions of another part
  differ. There's no warning about a bulletin that's superseded.
- The reader accepts leading zeros in a part's numbers, though the encoder writes none.
- The reader takes a name as it's spelled in the part. The encoder never writes `north--face`, but
  from another sender that would be a different run from `north-face`.
