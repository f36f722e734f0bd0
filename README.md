# piste

A command that sends ski run bulletins over a link that carries 160 characters at a time. `encode`
turns a list of runs into numbered parts. `status` reads the parts that arrived, even if they're
shuffled, repeated or damaged, and prints each run's status as of a given time. `prune` clears out
the expired parts that a full bulletin has replaced.

One good part is enough to close a run. Opening one takes a whole, unexpired bulletin that's newer
than whatever last closed it. A *full* bulletin, whose parts begin `PS1`, speaks for the whole
mountain. An *update*, whose parts begin `PU1`, is a bulletin that speaks only for the runs that it
names. [FORMAT.md](FORMAT.md) has the format and the exact rules.

Build it with `stet release -o out/piste`, and put out/ on your PATH.

## Sending

Write `open NAME` or `closed NAME` on a line for **every** run, since a complete full bulletin
replaces all older ones, updates too. Give each a higher sequence number than the last. A name has up
to 40 letters (A to Z), digits, spaces and hyphens, and `North Face` is the same run as `north-face`.

    $ printf 'open Bunny Hill\nclosed North Face\n' > runs.txt
    $ piste encode --sequence 42 --expires 2027-01-06T16:00:00Z runs.txt | tee inbox.txt
    PS1 42 1/1 2027-01-06T16:00:00Z a5854089 -north-face +bunny-hill 77f4eb00

Check the sequence number before you send. A reader can't tell a mistyped 420 from a true one, so
once 420 has arrived whole it hides 43, 44 and so on, closures too, with no warning, even after it
has expired. The way out is to send the right bulletin again, numbered above the mistake, as 421, and
to count on from there.

The program can't catch these slips either:

- **Only one sender may give out numbers.** If two bulletins share one and either is wholly lost, no
  reader can tell.
- **Numbers carry on between seasons.** If the patrol starts again at 1, last season's bulletins hide
  the new ones. Every reader then needs an empty inbox, which `prune` won't give them.
- Lists that are joined without a line break make one wrong name. `closed Bowl` and `closed Ridge`
  become a closure of `bowlclosed-ridge`, and neither run is closed.
- A forgotten `--update` sends a full bulletin, which makes the unlisted runs unknown.

## Receiving

Give `status` all that has arrived. Here Bunny Hill is closed until noon. After that it's unknown,
and not open again, because no newer bulletin has opened it.

    $ printf 'closed Bunny Hill\nclosed North Face\n' > runs.txt
    $ piste encode --sequence 43 --expires 2027-01-06T12:00:00Z runs.txt >> inbox.txt
    $ piste status --at 2027-01-06T09:30:00Z inbox.txt
    bunny-hill  closed  bulletin 43 expires 2027-01-06T12:00:00Z
    north-face  closed  bulletin 43 expires 2027-01-06T12:00:00Z
    $ piste status --at 2027-01-06T12:00:00Z inbox.txt
    bunny-hill  unknown  bulletin 43 expired 2027-01-06T12:00:00Z
    north-face  unknown  bulletin 43 expired 2027-01-06T12:00:00Z

A run is `open`, `closed` or `unknown`. An unknown run's line says whether the last bulletin to name
it has expired, is superseded or is incomplete. A run that no valid part names isn't listed.

An open run may have been closed by a part that's missing. So if a bulletin numbered as high or
higher has partly arrived, even one that has expired, and has yet to open the run, the row says so.
It names the highest such bulletin.

    ridge  open  bulletin 41 expires 2027-01-06T16:00:00Z, but bulletin 42 is incomplete

A valid part counts wherever it stands in a line, so parts may run together, or follow a phone's
`09:12 Patrol: `. Standard error reports a line as `partly rejected` if it has valid parts and other
text that isn't white space, and as `rejected` if it has only such text. It also says which parts of
a bulletin are still missing.

If two bulletins carry one number, as when 42 is sent again with an earlier expiry, no reader can tell
which came last. Both count, and standard error says so until a higher full bulletin is complete. A
repeat of a bulletin isn't a second one.

    piste: more than one bulletin is numbered 42

All three commands read standard input if there's no file, or it's `-`.

| Exit code | Meaning |
|-|-|
| 0 | All is well, though parts or whole bulletins may be missing, and `prune` may have cleared rejected lines. |
| 1 | `encode` found a mistake and printed no parts, `status` rejected all or some of a line and printed the statuses from the rest, or `prune` found a rejected line and no valid part. |
| 2 | The command line is wrong, or the input can't be read. |
| 3 | The output couldn't be written. |

## Updates

To close or reopen a few runs, list just those, and add `--update`. Number an update **exactly one
above** whatever was sent last, of either kind. Only full bulletins may skip numbers.

    $ printf 'open Bunny Hill\nopen North Face\n' > runs.txt
    $ piste encode --sequence 44 --expires 2027-01-06T16:00:00Z runs.txt >> inbox.txt
    $ echo 'closed North Face' > change.txt
    $ piste encode --update --sequence 45 --expires 2027-01-06T16:00:00Z change.txt | tee -a inbox.txt
    PU1 45 1/1 2027-01-06T16:00:00Z 6dec05dd -north-face 73195cff
    $ piste status --at 2027-01-06T13:00:00Z inbox.txt
    bunny-hill  open    bulletin 44 expires 2027-01-06T16:00:00Z
    north-face  closed  update 45 expires 2027-01-06T16:00:00Z
    $ echo 'open North Face' > change.txt
    $ piste encode --update --sequence 46 --expires 2027-01-06T16:00:00Z change.txt >> inbox.txt
    $ piste status --at 2027-01-06T14:00:00Z inbox.txt
    bunny-hill  open  bulletin 44 expires 2027-01-06T16:00:00Z
    north-face  open  update 46 expires 2027-01-06T16:00:00Z

When a complete update expires, its runs become unknown. The older word on them doesn't come back.

Had 45 been lost altogether, 46 would show the hole. Standard error reports it until a higher full
bulletin is complete, and so does each open row that cites a lower number. A row has one ending at
most, which names the highest bulletin that's missing or incomplete.

    piste: bulletin 45 is missing
    bunny-hill  open  bulletin 44 expires 2027-01-06T16:00:00Z, but bulletin 45 is missing
    north-face  open  update 46 expires 2027-01-06T16:00:00Z

A misspelled closure closes another run, and leaves the real one open. So if an update above the last
complete full bulletin names a run that the bulletin doesn't list, standard error says so.

    piste: northface isn't in bulletin 44

There are two limits:

- If the very last update is lost, no reader can tell until a later one arrives.
- An older copy of the program rejects updates, and so goes on showing open a run that one has
  closed. Give readers the new copy first.

An update that's mistyped as 450 hides lower numbers for its own runs, and makes 449 missing. The way
out is a full bulletin numbered above it.

## Pruning

`prune` prints a clean inbox to use from then on, and never changes the file. **It leaves a valid
part out just when it has expired and a full bulletin with a higher number is complete,** expired or
not. So with no complete full bulletin, all stay. It also leaves out repeats, and all text that isn't
a valid part. The rest come one to a line, in the order in which they first arrived. It reports
rejected lines as `status` does, but exits 0. Here 43 has expired and is below 44, so it goes.

    $ echo 'see you at the hut' >> inbox.txt
    $ piste prune --at 2027-01-06T14:00:00Z inbox.txt > new.txt && mv new.txt inbox.txt
    piste: line 6 is rejected: its checksum is wrong or missing
    $ cut -d ' ' -f 1-4 inbox.txt
    PS1 42 1/1 2027-01-06T16:00:00Z
    PS1 44 1/1 2027-01-06T16:00:00Z
    PU1 45 1/1 2027-01-06T16:00:00Z
    PU1 46 1/1 2027-01-06T16:00:00Z

If the input has a rejected line and no valid part, as when it was saved as UTF-16, `prune` prints
nothing and exits 1, so that `&& mv` leaves the inbox alone. Empty or blank input exits 0.

    piste: no valid parts, so nothing is pruned

Stop whatever writes to the inbox first. `mv` replaces the file, so parts that go to the old one are
lost with no warning.

Even with a mistyped time, pruning changes nothing that `status` says of runs or bulletins, at any
time and whatever arrives later. There are two exceptions:

- A row that says `is superseded` may cite another bulletin, or go, which can narrow the columns.
- A later part may contradict a complete full bulletin, and so make it incomplete. What's below that
  bulletin then counts again, but not what was pruned, so an older opening can show.

## What's proved

The rules are stated apart from the code, in src/wording.stet (the list of runs), src/layout.stet (a
part's line) and src/rules.stet (reading parts). A bulletin here is of either kind. It's *current*
for a run if it hasn't expired, and no newer, complete bulletin has replaced its word on that run.

- **The list.** Each line that isn't blank becomes one entry, with its own state and the one spelling
  of its name, and no run gets two. A line is blamed only for a mistake that it has.
- **Encoding.** Each entry goes into exactly one part, closures first. No part is longer than 160
  characters. The parts are numbered from 1, and carry the true kind, sequence number, expiry, count
  and tag.
- **Parts.** Parts are written as FORMAT.md lays them out. The parser accepts just the text that is
  laid out so, and reads it as the part that it spells. So every part that the encoder makes reads
  back the same. No line can crash the parser, or the search for parts.
- **Lines.** Every valid part in a line is received, whatever bytes are around it. No other part is
  received, and none is removed. A line is accepted just when it has only valid parts and white
  space. Otherwise it's partly rejected if it holds a valid part, and rejected if it doesn't.
- **Damage.** Nothing is received from a line that has only a part whose start or end is lost. With
  any one byte changed, a part is no longer valid as a whole. That no shorter stretch of it becomes
  valid is only tested.
- **Statuses.** Given the valid parts, a run is closed exactly when a current part closes it. It's
  open exactly when a current, complete bulletin opens it that is newer than all its closures. A run
  is never open if the highest-numbered part that names it closes it, and never opens just because
  time has passed. If just one bulletin arrives, whole and unexpired, each of its runs has the
  status that was listed.
- **Updates.** An update changes neither the status of a run that it doesn't name, nor what its row
  cites. Once an update is complete, no row of a run that it names cites a lower number, at any time.
- **Rows.** Each run that a part names gets one row, in order of name, and there are no others. An
  open or closed row cites the latest bulletin that makes it so. An unknown row cites the last one to
  name the run, with a reason that's true of it. If all else is equal, it cites a full bulletin
  before an update. The order and the repeats of parts change nothing that a row shows.
- **Endings.** An open row gets an ending exactly when a higher number is missing, or an incomplete
  bulletin, numbered as high or higher, has yet to open the run. It names the highest, and a full
  bulletin before an update. No other row gets one.
- **Lost closures.** If any part arrives of a bulletin that closes a run, only a newer bulletin can
  show the run open with no ending. This assumes that the bulletin's parts don't contradict that
  closure. If a whole bulletin is lost, and one or more updates arrive above it but no full bulletin,
  only a newer one can show any run open with no ending. This assumes that nothing else arrived under
  the lost number, so it doesn't cover two bulletins that share one.
- **Warnings.** Each incomplete bulletin, each missing number and each number that two bulletins carry
  is picked for one warning, unless a higher full bulletin is complete. No others are. The parts found
  missing are just those that haven't arrived. The names picked are just those that a later update has
  and the last complete full bulletin lacks, each once and in order.
- **Pruning.** Given the valid parts, one goes just when it has expired and a higher full bulletin is
  complete. None is added or repeated, and if there are any, at least one stays. Each is written out
  as a valid part that reads back the same.
- **The board after pruning.** Whatever time is typed, at any time and whatever arrives later, the
  rows are the same as without pruning, endings included, but for those that say `is superseded`. The
  same warnings are picked. This assumes that no later part makes a complete full bulletin incomplete.

The proofs stop at those steps. None covers src/main.stet, which joins them, or src/report.stet,
which puts their answers into words.

They also take the patrol's names and numbers as typed. So a run that the patrol closed can still be
shown open with no ending if:

- all of the bulletin that closes it was lost, and no update shows the hole, or another bulletin
  arrived under its number
- its closure was pruned, and a later part contradicts the full bulletin that had replaced it
- its closure is numbered below a complete bulletin that opens it
- its closure is misspelled, and so closes another run

[NOTES.md](NOTES.md) has the rules for those cases.

## What's only tested

- The commands themselves: the options, splitting the received input into lines, handing each step's
  answer to the next, the words of rows and warnings, and the exit codes. Drawn bulletins go through
  `encode`, a link that loses, repeats, shuffles, damages and joins lines, and `status`, whose output
  is compared with a plain model's, on days with updates and on days without. A script sends a
  bulletin of 200,000 runs, also as one line, and an update of 100,000.
- Drawn days go through `prune` too, whose output is compared with the model's, and on to `status`
  with the parts that came later. That parts are printed in the order in which they first arrived is
  only tested, and so is that an inbox with a rejected line and no valid part is refused.
- That an update is packed just as a full bulletin is, and that without updates every answer is as
  it was before they were added, but for the warning about a shared number.
- That nothing is received from a part with other damage: bytes changed, added or lost inside it,
  bursts of noise, and the start of one part spliced to the end of another. A CRC-32 lets about one
  in four billion random changes through, so this can't hold for all damage.
- Which reason a rejected line is given, and the order of warnings about bulletins with one number.
- That the names and years which a line may carry are those in FORMAT.md. The proofs about lines take
  them from the program's own types.
