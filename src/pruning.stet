// Decides which parts stay in an inbox. An expired bulletin goes, unless the board would then show
// a run open that it mustn't, or take the ending off an open row.
import ./assembly { Arrivals }
import ./board { Row, is_expired }
import ./runs { RunName }
import ./wire { Header, Part, Sequence }

// The rows that would be open if every expired part went.
type Openings { oldest_first: List<Row>, cited: Map<RunName, Sequence> }

fn Openings.of(rows: [Row]) -> Openings {
  oldest_first = rows.filter(row => row.status == :open).sorted_by(row => row.bulletin.sequence)
  cited = Map.of(oldest_first, row => (row.run, row.bulletin.sequence))
  Openings { oldest_first, cited }
}

fn Openings.any_below(self, sequence: Int) -> Bool {
  @oldest_first.first() is some(oldest) and oldest.bulletin.sequence < sequence
}

// Whether the part closes or supersedes an opening.
fn Openings.any_held_back(self, received: Part, is_complete: Bool) -> Bool {
  Header { sequence, kind, .. } = received.header
  if is_complete and kind == :full and @any_below(sequence) { return true }

  received.entries.any(entry => {
    cited = @cited.get(entry.run) else return false
    (entry.state == :closed and cited <= sequence) or (is_complete and cited < sequence)
  })
}

// Whether an incomplete bulletin, of which these parts have arrived, has yet to confirm an opening.
fn Openings.any_unconfirmed(self, sequence: Sequence, own: [Part]) -> Bool {
  // With a Set, the search costs no more than the bulletin's own entries, however many are open.
  entries = own.flat_map(received => received.entries)
  confirmed = Set.of(entries.filter(entry => entry.state == :open).map(entry => entry.run))
  @oldest_first.first_where(row => not confirmed.has(row.run)) is some(oldest)
    and oldest.bulletin.sequence <= sequence
}

// `own` is all that has arrived of the bulletin.
fn is_needed(bulletin: Header, own: [Part], arrivals: Arrivals, openings: Openings) -> Bool {
  is_complete = arrivals.is_complete(bulletin)
  own.any(received => openings.any_held_back(received, is_complete))
    or (not is_complete and openings.any_unconfirmed(bulletin.sequence, own))
    or (arrivals.shows_hole(bulletin) and openings.any_below(bulletin.sequence - 1))
}

// Returns the lowest number of a bulletin that may yet be completed. Its missing parts could open
// any run.
fn oldest_pending(unexpired: [Part]) -> Sequence? {
  Arrivals.of(unexpired)
    .awaited()
    .filter(((_, arrived)) => not arrived.has_conflict)
    .map(((bulletin, _)) => bulletin.sequence)
    .min()
}

// Returns the parts that stay, in the order given.
pub fn kept_parts(parts: [Part], now: Moment) -> List<Part> {
  unexpired = parts.filter(received => not is_expired(received.header, now))
  openings = Openings.of(board.rows(unexpired, now))
  pending = oldest_pending(unexpired)
  arrivals = Arrivals.of(parts)

  // The newest complete full bulletin holds back all that those below it would.
  candidates =
    parts.filter(it => is_expired(it.header, now) and not arrivals.is_superseded(it.header))

  // A bulletin stays with all of its parts, since it only supersedes while it's complete.
  var needed = Set<Header>()
  for bulletin, own in candidates.group_by(received => received.header) {
    may_be_needed = pending is some(oldest) and oldest <= bulletin.sequence
    if may_be_needed or is_needed(bulletin, own, arrivals, openings) { needed.add(bulletin) }
  }

  parts.filter(received => not is_expired(received.header, now) or needed.has(received.header))
}
