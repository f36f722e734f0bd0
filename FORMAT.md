# The PS1 format

A *bulletin* says which runs are open and which are closed. A *full* bulletin speaks for the whole
mountain, and an *update* only for the runs that it names. What's said here of a bulletin holds for
both kinds. A bulletin is sent as one or more *parts*. A part is written as one line of at most 160
characters, and can be read alone.

## A part

    KIND SEQUENCE NUMBER/COUNT EXPIRES TAG ENTRY... CHECKSUM
    PS1 42 2/3 2027-01-06T16:00:00Z 00c0ffee -north-face +bunny-hill 61605f01
    PU1 43 1/1 2027-01-06T12:00:00Z 7465f067 -ridge 3386cc4a

One space separates the fields. Every character is ASCII, and takes one place in an SMS.

| Field | What it holds |
|-|-|
| KIND | `PS1` for a full bulletin or `PU1` for an update, where 1 is the format's version. |
| SEQUENCE | The bulletin's sequence number, in decimal, from 0 to 2^63 - 1. Higher is newer, and numbers never wrap around. |
| NUMBER/COUNT | The part's number and the bulletin's count of parts, in decimal, with 1 ≤ NUMBER ≤ COUNT < 2^63. |
| EXPIRES | The first instant at which the bulletin is expired, in UTC, exactly as in `2027-01-06T16:00:00Z`. |
| TAG | Eight lower-case hex digits that tell apart bulletins sent under one sequence number by mistake. The encoder uses the CRC-32 of all of the bulletin's entries in the order sent, each with the space before it. A reader only compares tags. |
| ENTRY | `-NAME` closes a run and `+NAME` opens one. A part has one or more. A name is 1 to 40 lower-case letters, digits and hyphens. |
| CHECKSUM | The CRC-32 (as in gzip) of all that comes before the last space, as eight lower-case hex digits. |

A part is *valid* if it has this form and its checksum matches. A reader takes each valid part
wherever it stands in a line, however long the line is and whatever bytes are around it, and repairs
nothing. Valid parts can't overlap, since `P` is only ever a part's first character.

- A line of nothing but valid parts and white space is accepted, and so is a blank one.
- A line with a valid part and any other text is *partly rejected*. Its valid parts count.
- Any other line is *rejected*.

A line ends at LF, and not at a CR alone. White space is Unicode's, in UTF-8, along with the
byte-order mark and the zero-width characters U+200B to U+200D and U+2060.

The checksum catches accidents. It doesn't stop forgery.

## Writing a bulletin

Closures come first, so that they are sent first. Each run has one entry, which is never split
between parts.

Both kinds share one series of numbers. An update has to be numbered exactly one above whatever was
sent last. A full bulletin may skip numbers.

## Reading parts

Parts belong to the same bulletin if their KIND, SEQUENCE, COUNT, EXPIRES and TAG are all the same.
Their order and their repeats don't matter.

- A bulletin is *complete* if there is a valid part for each number from 1 to COUNT, and no two
  valid parts with the same number differ.
- A bulletin is *superseded* for a run if one with a higher sequence number is complete, even if that
  one has expired, and is either a full bulletin or an update that names the run.
- A bulletin and its parts are *current* for a run if it is neither expired nor superseded for it.
- A number K, from 0 up, is *missing* if update K+1 has a valid part, expired or not, and no valid
  part of either kind is numbered K.

Each run that a valid part names has one of three statuses:

- **closed** if a current part closes it.
- **open** if a current, complete bulletin opens it, and has a higher sequence number than every
  valid part that closes it, current or not.
- **unknown** otherwise.

An open run rests on the latest bulletin that opens it so. Newer news of it may have been lost if a
higher number is missing, or if there's a bulletin, expired or not, of which all these are true:

- It has a valid part, and isn't complete.
- Its sequence number is the same as that of the bulletin which the run rests on, or higher.
- None of its valid parts opens the run.

The run is still open, but its row has one ending, which names the highest of those numbers and
bulletins: `, but bulletin K is missing`, `, but bulletin M is incomplete` or
`, but update M is incomplete`. Where a full bulletin and an update tie, a row or an ending names the
full one.

A reader warns of each incomplete bulletin, each missing number, and each number that valid parts of
two or more bulletins carry, unless a higher full bulletin is complete. Then it warns of each run that
a valid part of an update above N names, and no complete full bulletin numbered N lists, where N is
the highest number of a complete full bulletin.
