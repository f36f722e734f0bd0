# piste

`piste` lets a ski patrol say which runs are open and which are closed, over a text link that carries
160 characters at a time. The patrol turns its list of runs into a numbered *bulletin*, which is sent
as one or more short lines called *parts*. A reader gives `piste` the parts that arrived, even if
they're shuffled, repeated or damaged, and sees each run's status.

One good part is enough to close a run. Opening one takes a whole, unexpired bulletin that's newer
than whatever last closed it.

## A first example

Build the program with `stet release -o out/piste`, and put out/ on your PATH. Then, in an empty
folder, list the runs, encode the list, and ask for the status at half past nine.

    $ printf 'open Bunny Hill\nclosed North Face\n' > runs.txt
    $ piste encode --sequence 42 --expires 2027-01-06T16:00:00Z runs.txt > inbox.txt
    $ cat inbox.txt
    PS1 42 1/1 2027-01-06T16:00:00Z a5854089 -north-face +bunny-hill 77f4eb00
    $ piste status --at 2027-01-06T09:30:00Z inbox.txt
    bunny-hill  open    bulletin 42 expires 2027-01-06T16:00:00Z
    north-face  closed  bulletin 42 expires 2027-01-06T16:00:00Z

In real use, the patrol sends each line that `encode` prints as one message, and the reader adds each
message that arrives to a file, the *inbox*. The examples below carry on from this one.

## Sending a bulletin

Write `open NAME` or `closed NAME` on a line for **every** run. This makes a *full* bulletin, which
speaks for the whole mountain. A name has up to 40 letters (A to Z), digits, spaces and hyphens, and
`North Face` is the same run as `north-face`.

Give each bulletin a higher sequence number than the last, and check it before you send. A mistyped
number is among the slips that the program can't catch, which are listed under [Limits](#limits).

## Reading the status

Give `status` all that has arrived. It prints a row for each run that a valid part names. A part is
*valid* if it's laid out as [FORMAT.md](FORMAT.md) says and its checksum is right. The row says
whether the run is `open`, `closed` or `unknown`, and which bulletin that answer rests on.

A bulletin is *complete* when all of its parts have arrived, and no two versions of one part differ.
A complete full bulletin *supersedes* everything with a lower number, even after it has expired, so a
run that it leaves out becomes unknown. An unknown run's row says whether the last bulletin to name
it has expired, is superseded or is incomplete.

Here Bunny Hill is closed until noon. After that it's unknown, and not open again, because no newer
bulletin has opened it.

    $ printf 'closed Bunny Hill\nclosed North Face\n' > runs.txt
    $ piste encode --sequence 43 --expires 2027-01-06T12:00:00Z runs.txt >> inbox.txt
    $ piste status --at 2027-01-06T09:30:00Z inbox.txt
    bunny-hill  closed  bulletin 43 expires 2027-01-06T12:00:00Z
    north-face  closed  bulletin 43 expires 2027-01-06T12:00:00Z
    $ piste status --at 2027-01-06T12:00:00Z inbox.txt
    bunny-hill  unknown  bulletin 43 expired 2027-01-06T12:00:00Z
    north-face  unknown  bulletin 43 expired 2027-01-06T12:00:00Z

A valid part counts wherever it stands in a line, so parts may run together, or follow a phone's
`09:12 Patrol: `. Standard error reports a line as `partly rejected` if it has valid parts and other
text that isn't white space, and as `rejected` if it has only such text.

## Sending an update

An *update* is a bulletin that speaks only for the runs that it names. Its parts begin `PU1`, where a
full bulletin's begin `PS1`. On this page, "bulletin" by itself means either kind.

To close or reopen a few runs, list just those, and add `--update`. Number an update **exactly one
above** whatever was sent last, of either kind. Only full bulletins may skip numbers.

    $ printf 'open Bunny Hill\nopen North Face\n' > runs.txt
    $ piste encode --sequence 44 --expires 2027-01-06T16:00:00Z runs.txt >> inbox.txt
    $ echo 'closed North Face' > change.txt
    $ piste encode --update --sequence 45 --expires 2027-01-06T16:00:00Z change.txt | tee -a inbox.txt
    PU1 45 1/1 2027-01-06T16:00:00Z 6dec05dd -north-face 73195cff
    $ piste status --at 2027-01-06T13:00:00Z inbox.txt
    bunny-hill  open    bulletin 44 expires 2027-01-06T16:00:00Z
    north-face  closed  update 45 expires 2027-01-06T16:00:00Z
    $ echo 'open North Face' > change.txt
    $ piste encode --update --sequence 46 --expires 2027-01-06T16:00:00Z change.txt >> inbox.txt
    $ piste status --at 2027-01-06T14:00:00Z inbox.txt
    bunny-hill  open  bulletin 44 expires 2027-01-06T16:00:00Z
    north-face  open  update 46 expires 2027-01-06T16:00:00Z

A complete update supersedes lower numbers for just its own runs. When it expires, those runs become
unknown, and the older word on them doesn't come back.

## When news may be missing

A number is *missing* if nothing has arrived under it, though a part of an update numbered one higher
has. This is what the reader would see if update 45 had been lost.

    $ grep -v '^PU1 45 ' inbox.txt | piste status --at 2027-01-06T14:00:00Z
    piste: bulletin 45 is missing
    bunny-hill  open  bulletin 44 expires 2027-01-06T16:00:00Z, but bulletin 45 is missing
    north-face  open  update 46 expires 2027-01-06T16:00:00Z

Bunny Hill is still shown open, but 45 might have closed it, so its row ends with a *"but" note*. An
open row gets such a note in two cases:

- A number above the row's own is missing.
- An incomplete bulletin, numbered as high as the row's own or higher, has yet to open the run. It
  counts even if it has expired, and the note is like `, but bulletin 47 is incomplete`.

A row has one note at most, which names the highest of those.

`status` also gives four kinds of warning on standard error, in the order below, whether or not the
bulletins have expired. The first three kinds come lowest number first, and each warning lasts until a
higher full bulletin is complete. The last kind comes in order of name.

| Warning | Meaning |
|-|-|
| `bulletin 47 is incomplete: missing 2 of 3` | Those parts have yet to arrive. It also says if two versions of one part differ. |
| `bulletin 45 is missing` | That number is missing, as above. |
| `more than one bulletin is numbered 42` | The number was used twice, as when 42 is sent again with an earlier expiry. Both count. A plain repeat isn't a second bulletin. |
| `northface isn't in bulletin 44` | An update above the last complete full bulletin names a run that the bulletin doesn't list, so the name may be misspelled. |

## Pruning the inbox

`prune` prints a clean inbox to use from then on, and never changes the file. **It leaves a valid
part out just when it has expired and a full bulletin with a higher number is complete,** expired or
not. So with no complete full bulletin, all stay. It also leaves out repeats, and all text that isn't
a valid part. The rest come one to a line, in the order in which they first arrived. It reports
rejected lines as `status` does, but exits 0.

Stop whatever writes to the inbox first. Here 43 has expired and is below 44, so it goes.

    $ echo 'see you at the hut' >> inbox.txt
    $ piste prune --at 2027-01-06T14:00:00Z inbox.txt > new.txt && mv new.txt inbox.txt
    piste: line 6 is rejected: its checksum is wrong or missing
    $ cut -d ' ' -f 1-4 inbox.txt
    PS1 42 1/1 2027-01-06T16:00:00Z
    PS1 44 1/1 2027-01-06T16:00:00Z
    PU1 45 1/1 2027-01-06T16:00:00Z
    PU1 46 1/1 2027-01-06T16:00:00Z

Even with a mistyped time, pruning changes nothing that `status` says of runs or bulletins, at any
time and whatever arrives later, but for the two exceptions under [Limits](#limits).

If the input has a rejected line and no valid part, as when it was saved as UTF-16, `prune` prints no
parts, says `no valid parts, so nothing is pruned` and exits 1, so that `&& mv` leaves the inbox
alone. Empty or blank input exits 0.

## Input and exit codes

All three commands read standard input if there's no file, or it's `-`.

| Exit code | Meaning |
|-|-|
| 0 | All is well, though parts or whole bulletins may be missing, and `prune` may have cleared rejected lines. |
| 1 | `encode` found a mistake and printed no parts, `status` rejected all or some of a line and printed the statuses from the rest, or `prune` found a rejected line and no valid part. |
| 2 | The command line is wrong, or the input can't be read. |
| 3 | The output couldn't be written. |

## Limits

The program and its proofs take the patrol's names and numbers as typed, and know only what's in the
inbox.

**In these cases, a run that the patrol closed can be shown open, with no "but" note.**

- **A number is typed too high.** A closure doesn't count if it's numbered below a complete bulletin
  that opens the run. A reader can't tell a mistyped 420 from a true one, so once full bulletin 420 is
  complete it hides 43, 44 and so on, with no warning, even after it has expired. An update that's
  mistyped as 450 hides lower numbers for its own runs, and makes 449 missing. The way out is to send
  a full bulletin numbered above the mistake, such as 421, and to count on from there.
- **The numbers start again.** They have to carry on between seasons. If the patrol starts again at 1,
  last season's bulletins hide the new ones. Every reader then needs an empty inbox, which `prune`
  won't give them.
- **A whole bulletin is lost, and no update shows that it's missing.** If the very last update is
  lost, no reader can tell until a later one arrives.
- **Two bulletins share a number.** If either is wholly lost, no reader can tell, and if both arrive,
  no reader can tell which came last. So only one sender may give out numbers.
- **A closure is misspelled.** Names aren't checked against a list of the mountain's runs, so it
  closes another run. The real one is left open until a full bulletin that leaves it out is complete.
  `status` warns only of the new names in updates.
- **Two lists are joined without a line break.** `closed Bowl` and `closed Ridge` become a closure of
  `bowlclosed-ridge`, and neither run is closed.
- **A reader has an older copy of the program.** It rejects updates, and so goes on showing open a run
  that one has closed. Give readers the new copy first.
- **A complete full bulletin is contradicted after pruning.** A second version of one of its parts
  makes it incomplete. What's below that bulletin then counts again, but not what was pruned, so an
  older opening can show.

**There are other limits too.**

- A forgotten `--update` sends a full bulletin, which makes the unlisted runs unknown.
- After pruning, a row that says `is superseded` may name another bulletin, or go, which can narrow
  the columns. This and the contradicted bulletin above are the two ways in which pruning can change
  what `status` says of runs or bulletins.
- `mv` replaces the inbox with the pruned one, so parts that are still being written to the old file
  are lost with no warning.
- A part's checksum is a CRC-32, which lets about one in four billion random changes through.

## What's proved

The compiler proves the statements below for every input. They are judged by rules that are written
apart from the code, in src/wording.stet (the list of runs), src/layout.stet (a part's line) and
src/rules.stet (reading parts).

Each statement is about one step of the program. No proof covers src/main.stet, which joins the steps,
or src/report.stet, which lists the warnings and puts the answers into words.

### Sending

- Each line of the list that isn't blank becomes one entry, with that line's state and the one
  spelling of its name. No run gets two entries. A line is blamed only for a mistake that it has.
- Each entry goes into exactly one part, closures first, and no part is longer than 160 characters.
  The parts are numbered from 1, and carry the true kind, sequence number, expiry, count of parts and
  tag, which is a checksum of the whole list.
- Parts are written as FORMAT.md lays them out.

### Receiving

- The parser accepts just the text that FORMAT.md lays out, and reads it as the part that it spells.
  So every part that the encoder makes reads back the same.
- Every valid part in a line is received, whatever bytes are around it. No other part is received,
  and none is removed. No line can crash the parser, or the search for parts.
- A line is accepted just when it has only valid parts and white space. Otherwise it's partly rejected
  if it holds a valid part, and rejected if it doesn't.
- Nothing is received from a line that has only a part whose start or end is lost.
- With any one byte changed, a part is no longer valid as a whole. That no shorter stretch of it
  becomes valid is only tested.

### Statuses and rows

From here on, the proofs start from the valid parts that were received. A bulletin is *current* for a
run if it hasn't expired and isn't superseded for that run.

- A run is closed exactly when a part of a current bulletin closes it. It's open exactly when a
  current, complete bulletin opens it, and that bulletin is newer than all of the run's closures.
- A run is never open if the highest-numbered part that names it closes it, and it never opens just
  because time has passed.
- If just one bulletin arrives, whole and unexpired, each of its runs has the status that was listed.
- Each run that a part names gets one row, in order of name, and there are no other rows.
- An open or closed row rests on the latest bulletin that makes it so. An unknown row rests on the
  last bulletin to name the run, and gives a reason that's true of it. If all else is equal, a full
  bulletin is chosen before an update.
- The order and the repeats of parts change nothing that a row shows.
- If an update doesn't name a run, it changes neither that run's status nor the bulletin that its row
  rests on. If it does name the run, and is complete, the row never rests on a lower number, at any
  time.

### Missing news

- An open row gets a "but" note in exactly the two cases under
  [When news may be missing](#when-news-may-be-missing), and no other row gets one. The note names the
  highest number that it can, and a full bulletin before an update.
- If any part arrives of a bulletin that closes a run, only a newer bulletin can show that run open
  without a note. This assumes that the bulletin's parts don't contradict that closure.
- If a whole bulletin is lost, and one or more updates arrive above it but no full bulletin does, only
  a bulletin newer than the lost one can show any run open without a note. This assumes that nothing
  else arrived under the lost number, so it doesn't cover two bulletins that share one.
- The search for things to warn of finds each incomplete bulletin, each missing number and each number
  that two bulletins share, once, unless a higher full bulletin is complete. It finds no others. The
  parts that it says a bulletin lacks are just those that haven't arrived.
- The names that it finds are just those that the last complete full bulletin lacks and a later update
  has, each once and in order.

### Pruning

- A valid part goes just when it has expired and a higher full bulletin is complete. None is added or
  repeated, and if there are any, at least one stays. Each that stays is written out as a valid part
  that reads back the same.
- Whatever time is given to `prune`, and whatever arrives later, the rows at any time are the same as
  without pruning, notes included, but for the rows that say `is superseded`. The same things are
  found to warn of. Both of these assume that no later part makes a complete full bulletin incomplete.

## What's only tested

- The commands themselves are only tested. That covers the options, splitting the input into lines,
  handing each step's answer to the next, the words of rows and warnings, and the exit codes.
- Random bulletins go through `encode`, a link that loses, repeats, shuffles, damages and joins lines,
  and `status`, whose output is compared with a plain model's, with updates and without. They go
  through `prune` too, whose output is compared with the model's, and on to `status` with the parts
  that came later.
- A script sends a bulletin of 200,000 runs, also as one line, and an update of 100,000.
- Tests show that `prune` prints parts in the order in which they first arrived, and that it refuses
  an inbox with a rejected line and no valid part.
- Tests show that an update is packed into parts just as a full bulletin is.
- Tests show that nothing is received from a part with bytes changed, added or lost inside it, from one
  hit by a burst of noise, or from the start of one part spliced to the end of another. No checksum
  can make this hold for all damage.
- Tests check which reason a rejected line is given, the order of the four kinds of warning, and the
  order of warnings about bulletins with one number.
- Tests check that the names and years which a line may carry are those in FORMAT.md. The proofs about
  lines take them from the program's own types.

## Working on the program

[FORMAT.md](FORMAT.md) has the format and the exact rules for reading it, and [NOTES.md](NOTES.md) has
the rules that must always hold. Both of them, and the code, call a "but" note an *ending*.

The commands are in src/main.stet, and their tests are in src/commands/. src/board.stet decides each
run's row, and src/board_promises.stet says what that means for a skier. Check a change with
`stet prove --thorough`, and then `stet test --thorough --scripts`.
