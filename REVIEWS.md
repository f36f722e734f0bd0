# Reviews

## Independent review, 2027-01-06

Tried through the built command:

- 3,000 sets of clashing parts against a model written from the spec, and 500 round trips with
  checksums from zlib, at the longest names and numbers. No difference.
- Odd times and numbers, the instant of expiry, a part that both opens and closes a run, and counts
  of 2^63 - 1.
- Floods of 400,000 bulletins, tags, conflicts and gaps. Each took under 4 s, and time grew in step.
- Links, pipes, folders, UTF-16, files cut short, the command's own output as its input, and full or
  closed streams.
- Every claim, for the worst answer that it permits, and three minutes of `stet test --for`.

### Bug, now fixed

**An invisible blank beside an intact closure left the run open.** Bulletin 1 opens `ridge`, and
bulletin 2 closes it. With a no-break space after part 2, or with a byte-order mark before it, as
`cat` leaves from a file that starts with one, `status` rejected it and showed `ridge` open. With the
files in the other order it showed `ridge` closed. It should be closed each time, since FORMAT.md
ignores white space around a part, and order mustn't matter. `encode` refused lists joined that way.

### For the owner to decide

Each was tried, and follows the spec or falls where it's silent. The worst is first, and the numbers
are those of the questions that NOTES.md had then. The owner has since settled them all, and NOTES.md
has today's rules.

| Case | What happens | The alternative |
|-|-|-|
| 420 is typed for 42 and opens a run, and then 43 closes it (2) | **Open, with no warning** and exit 0, until 420 expires, and then unknown | Warn of closures that arrive after a higher number, though order would then matter |
| The part that closes a run is lost, and others of its bulletin arrive (4) | **Open**, with a warning on standard error only, and exit 0 | Show older openings as unknown while a newer bulletin is incomplete |
| Two intact parts share a line, as after `cat` of files with no last line break, or with only a CR between them (5) | Both are rejected, with exit 1, so the run stays **open** | Pick valid parts out of a damaged line |
| A closure is misspelled, has a remark after its name, or comes from another sender as `north--face` (6) | It closes another run, and the real one stays **open** until that bulletin is complete | Check names against a list of runs |
| A list is cut short on its way to `encode`, so that `open Ridge 2` becomes `open Ridge` | It's sent as a whole bulletin, and opens `ridge` | The same, and require every run |
| A complete bulletin leaves out a closed run, or has expired before it's sent (1, 2) | The closure becomes unknown, and `encode` doesn't warn | Keep closures until they expire, or have `encode` read the clock |

Also tried, and harmless: an expired closure holds back an older opening (3), and leading zeros
don't change a number.
