# The PS1 format

A *bulletin* says which runs on the mountain are open and which are closed. It is sent as one or
more *parts*. A part is written as one line of at most 160 characters, and can be read alone.

## A part

    PS1 SEQUENCE NUMBER/COUNT EXPIRES TAG ENTRY... CHECKSUM
    PS1 42 2/3 2027-01-06T16:00:00Z 00c0ffee -north-face +bunny-hill 61605f01

One space separates the fields. Every character is ASCII, and takes one place in an SMS.

| Field | What it holds |
|-|-|
| `PS1` | The format and its version. |
| SEQUENCE | The bulletin's sequence number, in decimal, from 0 to 2^63 - 1. Higher is newer, and numbers never wrap around. |
| NUMBER/COUNT | The part's number and the bulletin's count of parts, in decimal, with 1 ≤ NUMBER ≤ COUNT < 2^63. |
| EXPIRES | The first instant at which the bulletin is expired, in UTC, exactly as in `2027-01-06T16:00:00Z`. |
| TAG | Eight lower-case hex digits that tell apart bulletins sent under one sequence number by mistake. The encoder uses the CRC-32 of all of the bulletin's entries in the order sent, each with the space before it. A reader only compares tags. |
| ENTRY | `-NAME` closes a run and `+NAME` opens one. A part has one or more. A name is 1 to 40 lower-case letters, digits and hyphens. |
| CHECKSUM | The CRC-32 (as in gzip) of all that comes before the last space, as eight lower-case hex digits. |

A part is *valid* if it has this form and its checksum matches. A reader takes each valid part
wherever it stands in a line, however long the line is and whatever bytes are around it, and repairs
nothing. Valid parts can't overlap, since `P` is only ever a part's first character.

- A line of nothing but valid parts and white space is accepted, and so is a blank one.
- A line with a valid part and any other text is *partly rejected*. Its valid parts count.
- Any other line is *rejected*.

A line ends at LF, and not at a CR alone. White space is Unicode's, in UTF-8, along with the
byte-order mark and the zero-width characters U+200B to U+200D and U+2060.

The checksum catches accidents. It doesn't stop forgery.

## Writing a bulletin

Closures come first, so that they are sent first. Each run has one entry, which is never split
between parts.

## Reading parts

Parts belong to the same bulletin if their SEQUENCE, COUNT, EXPIRES and TAG are all the same. Their
order and their repeats don't matter.

- A bulletin is *complete* if there is a valid part for each number from 1 to COUNT, and no two
  valid parts with the same number differ.
- A bulletin is *superseded* if one with a higher sequence number is complete, even if that one has
  expired.
- A bulletin and its parts are *current* if it is neither expired nor superseded.

Each run that a valid part names has one of three statuses:

- **closed** if a current part closes it.
- **open** if a current, complete bulletin opens it, and has a higher sequence number than every
  valid part that closes it, current or not.
- **unknown** otherwise.

An open run rests on the latest bulletin that opens it so. Newer news of it may be missing if there's
a bulletin, expired or not, of which all these are true:

- It has a valid part, and isn't complete.
- Its sequence number is the same as that of the bulletin which the run rests on, or higher.
- None of its valid parts opens the run.

The run is still open, but its row ends with `, but bulletin M is incomplete`, where M is the
highest sequence number among such bulletins.
