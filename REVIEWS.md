# Reviews

## Independent review, 2027-01-06

Tried through the built command:

- 3,000 sets of clashing parts against a model written from the spec, and 500 round trips with
  checksums from zlib, at the longest names and numbers. No difference.
- Odd times and numbers, the instant of expiry, a part that both opens and closes a run, and counts
  of 2^63 - 1.
- Floods of 400,000 bulletins, tags, conflicts and gaps. Each took under 4 s, and time grew in step.
- Links, pipes, folders, UTF-16, files cut short, the command's own output as its input, and full or
  closed streams.
- Every claim, for the worst answer that it permits, and three minutes of `stet test --for`.

### Bug, now fixed

**An invisible blank beside an intact closure left the run open.** Bulletin 1 opens `ridge`, and
bulletin 2 closes it. With a no-break space after part 2, or with a byte-order mark before it, as
`cat` leaves from a file that starts with one, `status` rejected it and showed `ridge` open. With the
files in the other order it showed `ridge` closed. It should be closed each time, since FORMAT.md
ignores white space around a part, and order mustn't matter. `encode` refused lists joined that way.

### For the owner to decide

Each was tried, and follows the spec or falls where it's silent. The worst is first, and the numbers
are those of the questions that NOTES.md had then. The owner has since settled them all, and NOTES.md
has today's rules.

| Case | What happens | The alternative |
|-|-|-|
| 420 is typed for 42 and opens a run, and then 43 closes it (2) | **Open, with no warning** and exit 0, until 420 expires, and then unknown | Warn of closures that arrive after a higher number, though order would then matter |
| The part that closes a run is lost, and others of its bulletin arrive (4) | **Open**, with a warning on standard error only, and exit 0 | Show older openings as unknown while a newer bulletin is incomplete |
| Two intact parts share a line, as after `cat` of files with no last line break, or with only a CR between them (5) | Both are rejected, with exit 1, so the run stays **open** | Pick valid parts out of a damaged line |
| A closure is misspelled, has a remark after its name, or comes from another sender as `north--face` (6) | It closes another run, and the real one stays **open** until that bulletin is complete | Check names against a list of runs |
| A list is cut short on its way to `encode`, so that `open Ridge 2` becomes `open Ridge` | It's sent as a whole bulletin, and opens `ridge` | The same, and require every run |
| A complete bulletin leaves out a closed run, or has expired before it's sent (1, 2) | The closure becomes unknown, and `encode` doesn't warn | Keep closures until they expire, or have `encode` read the clock |

Also tried, and harmless: an expired closure holds back an older opening (3), and leading zeros
don't change a number.

## Second review, after updates and `prune`, 2027-01-06

**No bug found.** Tried through the built command:

- 60,000 drawn inboxes of both kinds, with lost, repeated, joined and padded parts, and in half of
  them conflicting ones, against a model written from FORMAT.md. Rows, endings, the warnings of holes
  and names, and exit codes all agreed. `prune` lost no unexpired part, kept the order, and changed
  nothing when run twice. The model then judged each pruned inbox with the lost parts arriving late,
  which gave the first and fourth cases below.
- Every Unicode character around a part, odd times, zones and numbers, and the instant of expiry.
- Nine floods of 400,000 parts, made to strain `prune` and the warnings. Each took under 2 s, and time
  grew in step.
- Links, folders, UTF-16, files cut short or replaced, the command's own output as its input, and
  full or closed streams.
- Each thing that README.md calls proved, against its claims.

### For the owner to decide

Each was seen, and the worst is first. All but the last follow from doing what the ticket asks.
Bulletins expire at 16:00 unless it says noon, and `prune` and `status` are run at 13:00.

| Case | What happens | The alternative |
|-|-|-|
| 42 closes `ridge`, update 43 opens it but is lost, and update 44 closes it until noon. `status` says that 43 is missing. The reader prunes, and 43 is sent again | **Open, with no ending or warning**, though the patrol's last word closed it. Unpruned, it's unknown. This is NOTES.md's third question, but here the hole foretold 43 | Keep expired bulletins above a missing number, as above one that's still arriving |
| 42 opens `ridge`. A receiver holds inbox.txt open, or writes to the file that it links to. After `prune … > new.txt && mv new.txt inbox.txt`, update 43 closes `ridge` | **Open, with no warning.** `mv` replaced the file, so 43 and all after it go to the old one. A part that's half written at the time is lost too, but its line is reported | Say that the receiver has to be stopped, or keep arrivals in a file of their own |
| The inbox was saved as UTF-16, or `--at` has next year by mistake | `prune` prints nothing and exits 0, so `mv` **empties the inbox**, unexpired closures too. The wrong year gets no message | Exit 1 if no line has a valid part, and say how many parts went |
| 42 opens only `ridge`. 43 expires at noon, and just its part 2 of 2, which opens `ridge`, has come. The reader prunes, and part 1 arrives | **Open**, `but bulletin 43 is incomplete`. Unpruned, it's unknown. Rule 15 in NOTES.md reads as if it forbade this, and no open question names it | Keep an expired bulletin that could yet be completed, or say in rule 15 that it holds until more parts arrive |
| 42 expires at noon, update 43 opens `north-face`, and after pruning, update 44 closes `Northface` | `north-face` is open, and the warning about the name is gone | Always keep the last complete full bulletin |
| 42 opens `bowl`, update 43 closes another run until noon, and update 44 follows. The reader prunes | `bowl` gets `but bulletin 43 is missing`, though nothing was lost, so readers may learn to ignore endings | Keep an expired bulletin that's just below an update which stays |
| 42 closes `ridge`, and update 43 opens it until noon. The reader prunes | It goes from unknown to closed | Keep what supersedes an unexpired closure |
| 42 opens `ridge`, and update 43 closes it until noon. The reader prunes | 43 stays, though the ticket and `--help` say that expired parts go | Follow the ticket, which would show `ridge` open against SPEC.md. Keeping it seems right |

## Third review, of sending, streams and repeated pruning, 2027-01-06

**No bug found.** This one looked where the second didn't. Tried through the release build:

- 1,000 drawn series of 30 bulletins from `encode`, pruned after each one, beside an inbox that was
  never pruned. Parts were lost, and the rest of unexpired bulletins came late. Pruning lost no
  unexpired part, opened no run, and removed no closure or ending.
- 5,000 drawn lists, with mixed case, padding, CRLF, repeated runs and names such as `closed 3`,
  against the entries, tags and checksums that they should give. `stet build` and `stet release`
  agreed. Lists with other line breaks, control bytes or accents were refused.
- Options that were repeated, shortened or misplaced, two files at once, and README.md's examples. A
  repeated option takes its last value.
- Signals while reading and writing, a read error or a file size limit partway, and a terminal that
  hangs up. None gave exit 0, so `&& mv` wouldn't replace an inbox with half of one. Slow,
  non-blocking pipes lost nothing, nor did a part across each power of two from 4 KB to 1 MB.
- Lines of 40 MB that resemble parts, and a list of a million runs. Each took a second at most.

### For the owner to decide

Each was seen, and the worst is first. Each begins with a user's slip, and exits 0. Unless it says
otherwise, 42 opens `bowl` and `ridge` and closes `chute`, bulletins expire at 16:00, and it's 13:00.

| Case | What happens | The alternative |
|-|-|-|
| Two patrollers each send an update 43. The one that closes `ridge` is lost, and the other arrives, as does update 44 | **Open, with no ending or warning.** README.md's "Lost closures" reads as if it forbade this, but its claim assumes that nothing arrived under the lost number | Say so there, and that only one sender may give out numbers |
| Until noon, update 43 closes `bowl` and opens `chute`, and update 44 closes `chute`. At 11:00 UTC the reader prunes with `12:00:00Z`, the local time, and then asks for the status at 11:00 UTC | `chute` is **open, with no warning**, since 43 stays and 44 goes. Unpruned, it's closed. The proof starts at the time given to `prune` | Have `prune` refuse a time that's ahead of the clock |
| Lists `closed Bowl` and `closed Ridge` are joined by `cat` for an update, and the first has no last line break | It closes `bowlclosed-ridge`, and **both runs stay open** with no ending. The reader is warned of the name, but the sender isn't | Have `encode` warn of a name with `open` or `closed` inside it, or take several files |
| The patrol starts a new season at 1, which opens `bowl` and closes `ridge`. The inbox still has last April's 300 | **The closure is hidden**: both are unknown, citing 300. `prune` keeps 300, though it clears it if run before 1 arrives | Say that numbers carry on between seasons, or warn when an expired bulletin hides one that expires much later |
| `--update` is forgotten on 43, which lists only `closed Ridge` | It's a full bulletin, so `chute` goes from closed to unknown, and `bowl` from open, with no warning | Warn when a full bulletin leaves out runs that the one before it lists |
| 42 is sent again, to shorten its expiry to noon | Its runs stay open until 16:00, with no warning | Warn when two complete bulletins share a number |

Also seen, and harmless: README.md says that names aren't checked once the last full bulletin has
been pruned. If an older, unexpired one stays, they're checked against that, so a run that was new in
42 gets `meadow isn't in bulletin 41`.
