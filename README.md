# piste

A command that sends ski run bulletins over a link that carries 160 characters at a time. `encode`
turns a list of runs into numbered parts. `status` reads the parts that arrived, even if they're
shuffled, repeated or damaged, and prints each run's status as of a given time.

One good part is enough to close a run. Opening one takes a whole, unexpired bulletin that's newer
than whatever last closed it. [FORMAT.md](FORMAT.md) has the format and the exact rules.

Build it with `stet release -o out/piste`, and put out/ on your PATH.

## Sending

Write `open NAME` or `closed NAME` on a line for **every** run, since a complete bulletin replaces
all older ones. Give each bulletin a higher sequence number than the last. A name has up to 40
letters (A to Z), digits, spaces and hyphens, and `North Face` is the same run as `north-face`.

    $ printf 'open Bunny Hill\nclosed North Face\n' > runs.txt
    $ piste encode --sequence 42 --expires 2027-01-06T16:00:00Z runs.txt | tee inbox.txt
    PS1 42 1/1 2027-01-06T16:00:00Z a5854089 -north-face +bunny-hill 77f4eb00

## Receiving

Put each part on a line of its own. Here Bunny Hill is closed until noon. After that it's unknown,
and not open again, because no newer bulletin has opened it.

    $ printf 'closed Bunny Hill\nclosed North Face\n' > runs.txt
    $ piste encode --sequence 43 --expires 2027-01-06T12:00:00Z runs.txt >> inbox.txt
    $ piste status --at 2027-01-06T09:30:00Z inbox.txt
    bunny-hill  closed  bulletin 43 expires 2027-01-06T12:00:00Z
    north-face  closed  bulletin 43 expires 2027-01-06T12:00:00Z
    $ piste status --at 2027-01-06T12:00:00Z inbox.txt
    bunny-hill  unknown  bulletin 43 expired 2027-01-06T12:00:00Z
    north-face  unknown  bulletin 43 expired 2027-01-06T12:00:00Z

A run is `open`, `closed` or `unknown`. An unknown run's line says whether the last bulletin to name
it has expired, is superseded or is incomplete. A run that no valid part names isn't listed.
Standard error reports each rejected line, and which parts of a bulletin are still missing.

Both commands read standard input if there's no file, or it's `-`.

| Exit code | Meaning |
|-|-|
| 0 | All is well, though parts may be missing. |
| 1 | `encode` found a mistake and printed no parts, or `status` rejected a line and printed the statuses from the rest. |
| 2 | The command line is wrong, or the input can't be read. |
| 3 | The output couldn't be written. |

## What's proved

- Given the valid parts, a run is closed exactly when a current part closes it. It's open exactly
  when a current, complete bulletin opens it that is newer than all its closures. Every run that a
  part names gets a status. src/rules.stet states these rules.
- A run is never open if the last word on it was a closure, and never opens just because time has
  passed. The order and the repeats of parts don't change whether it's open, closed or unknown.
- A line is accepted only if it has at most 160 characters and its checksum is right, and no line
  can crash the parser.
- No part that the encoder makes is longer than 160 characters. Each entry that it's given goes into
  exactly one part, and the parts are numbered from 1 and carry the true count.

## What's only tested

- That a part's line follows FORMAT.md, including how its checksum is written in hex, and reads back
  as the same part.
- That damage gets a line rejected. The tests change, add and drop every single byte of a sample.
- Reading the list of runs, and sending closures first.
- The commands themselves: splitting the input into lines, printing the statuses with their
  bulletins and reasons, the warnings and the exit codes. A script sends a bulletin of 200,000 runs.
