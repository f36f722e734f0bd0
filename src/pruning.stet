// Decides which parts stay in an inbox. An expired bulletin goes, unless the board would then show
// a run open that it mustn't, or take the ending off an open row.
part proofs/pruning

import ./assembly { Arrivals, covers }
import ./board { Row, is_expired }
import ./misspelling { Unlisted, unlisted_runs }
import ./rules {
  arrived_whole, bears_on, is_missing, is_opened_by, is_pending, must_stay, says, unexpired_at,
}
import ./runs { RunName }
import ./wire { Header, Part, Positive, Sequence }

// The rows that would be open if every expired part went.
type Openings { oldest_first: List<Row>, cited: Map<RunName, Sequence> }
  claim every at in 1..@oldest_first.size {
    @oldest_first[at - 1].bulletin.sequence <= @oldest_first[at].bulletin.sequence
  }
  claim every row in @oldest_first { @cited.get(row.run) == some(row.bulletin.sequence) }
  claim every run, _ in @cited {
    any row in @oldest_first { row.run == run }
  }

fn Openings.of(unexpired: [Part], now: Moment) -> Openings {
  claim every row in result.oldest_first {
    is_opened_by(unexpired, row.run, row.bulletin.sequence, now)
  }

  claim every run: RunName {
    every cited: Sequence {
      if is_opened_by(unexpired, run, cited, now) {
        any row in result.oldest_first { row.run == run and row.bulletin.sequence == cited }
      }
    }
  }

  rows = board.rows(unexpired, now)
  oldest_first = rows.filter(row => row.status == :open).sorted_by(row => row.bulletin.sequence)
  cited = Map.of(oldest_first, row => (row.run, row.bulletin.sequence))
  Openings { oldest_first, cited }
}

fn Openings.any_below(self, sequence: Int) -> Bool {
  claim result == any row in @oldest_first { row.bulletin.sequence < sequence }

  @oldest_first.first() is some(oldest) and oldest.bulletin.sequence < sequence
}

// Whether the part closes or supersedes an opening.
fn Openings.any_held_back(self, received: Part, is_complete: Bool) -> Bool {
  claim result == any row in @oldest_first {
    (says(received, :closed, row.run) and row.bulletin.sequence <= received.header.sequence)
      or (is_complete
        and row.bulletin.sequence < received.header.sequence
        and (received.header.kind == :full or says(received, :open, row.run)))
  }

  Header { sequence, kind, .. } = received.header
  if is_complete and kind == :full and @any_below(sequence) { return true }

  received.entries.any(entry => {
    cited = @cited.get(entry.run) else return false
    (entry.state == :closed and cited <= sequence) or (is_complete and cited < sequence)
  })
}

// Whether an incomplete bulletin, of which these parts have arrived, has yet to confirm an opening.
fn Openings.any_unconfirmed(self, sequence: Sequence, own: [Part]) -> Bool {
  claim result == any row in @oldest_first {
    row.bulletin.sequence <= sequence and not any received in own { says(received, :open, row.run) }
  }

  // With a Set, the search costs no more than the bulletin's own entries, however many are open.
  entries = own.flat_map(received => received.entries)
  confirmed = Set.of(entries.filter(entry => entry.state == :open).map(entry => entry.run))
  prove every run: RunName {
    confirmed.has(run) == any entry in entries { entry.state == :open and entry.run == run }
  }

  prove every run: RunName {
    confirmed.has(run) == any received in own { says(received, :open, run) }
  }

  @oldest_first.first_where(row => not confirmed.has(row.run)) is some(oldest)
    and oldest.bulletin.sequence <= sequence
}

// `own` is all that has arrived of the bulletin.
fn is_needed(bulletin: Header, own: [Part], arrivals: Arrivals, openings: Openings) -> Bool {
  is_complete = arrivals.is_complete(bulletin)
  own.any(received => openings.any_held_back(received, is_complete))
    or (not is_complete and openings.any_unconfirmed(bulletin.sequence, own))
    or (arrivals.shows_hole(bulletin) and openings.any_below(bulletin.sequence - 1))
}

// Returns the lowest number of a bulletin that may yet be completed. Its missing parts could open
// any run.
fn oldest_pending(unexpired: [Part]) -> Sequence? {
  claim every older: Header {
    if is_pending(unexpired, older) { result is some(oldest) and oldest <= older.sequence }
  }

  claim if result is some(oldest) {
    any older: Header { is_pending(unexpired, older) and older.sequence == oldest }
  }

  awaited = Arrivals.of(unexpired).awaited()
  prove every pair in awaited { is_pending(unexpired, pair.0) == not pair.1.has_conflict }
  prove every older: Header {
    if is_pending(unexpired, older) {
      any pair in awaited { pair.0 == older }
    }
  }

  awaited
    .filter(((_, arrived)) => not arrived.has_conflict)
    .map(((bulletin, _)) => bulletin.sequence)
    .min()
}

// Returns the expired bulletins that have to stay.
fn needed_bulletins(parts: [Part], now: Moment) -> Set<Header> {
  claim every received in parts {
    result.has(received.header)
      == (now >= received.header.expires and must_stay(parts, received.header, now))
  }

  unexpired = parts.filter(received => not is_expired(received.header, now))
  prove unexpired == unexpired_at(parts, now)
  openings = Openings.of(unexpired, now)
  pending = oldest_pending(unexpired)
  arrivals = Arrivals.of(parts)

  var needed = Set<Header>()
  groups = parts.group_by(received => received.header)
  for bulletin, own in groups {
    invariant every it: Header {
      needed.has(it)
        == (groups.has(it)
          and not _rest.has(it)
          and now >= it.expires
          and must_stay(parts, it, now))
    }

    prove every received in own { received.header == bulletin and parts.has(received) }
    prove every received in parts { received.header != bulletin or own.has(received) }
    proof needed_by_own_parts(parts, bulletin, own, arrivals, openings)

    // The newest complete full bulletin holds back all that those below it would.
    if not is_expired(bulletin, now) or arrivals.is_superseded(bulletin) { continue }

    may_be_needed = pending is some(oldest) and oldest <= bulletin.sequence
    stays = may_be_needed or is_needed(bulletin, own, arrivals, openings)
    prove stays == must_stay(parts, bulletin, now)
    if stays { needed.add(bulletin) }
  }

  needed
}

// Returns the parts that stay, in the order given. A bulletin stays with all of its parts, since it
// only supersedes while it's complete.
pub fn kept_parts(parts: [Part], now: Moment) -> List<Part> {
  claim result == parts.filter(it => now < it.header.expires or must_stay(parts, it.header, now))

  needed = needed_bulletins(parts, now)
  parts.filter(received => not is_expired(received.header, now) or needed.has(received.header))
}

// Whatever the rules say, these must never happen to a reader who prunes.

// No part is lost before it expires, none is made up, and none is repeated.
pub proof fn only_expired_parts_go(parts: [Part], now: Moment) {
  claim every received in parts {
    if now < received.header.expires { kept_parts(parts, now).has(received) }
  }

  claim every kept in kept_parts(parts, now) { parts.has(kept) }
  claim if parts.all_distinct(it => it) { kept_parts(parts, now).all_distinct(it => it) }
}

// From then on, a run is only open if it would have been, under the same number, and no row loses
// its ending.
pub proof fn pruning_opens_nothing(parts: [Part], now: Moment, later: Moment) {
  require now <= later

  spec before = board.rows(parts, later)
  spec after = board.rows(kept_parts(parts, now), later)
  claim every a in after {
    if a.status == :open {
      any b in before {
        b.run == a.run
          and b.status == :open
          and b.bulletin.sequence == a.bulletin.sequence
          and (b.ending is none or a.ending is not none)
      }
    }
  } by {
    kept = kept_parts(parts, now)
    if a.status == :open {
      opening_survives(parts, kept, a.run, a.bulletin.sequence, now, later)
      prove any b in before {
        b.run == a.run and b.status == :open and b.bulletin.sequence == a.bulletin.sequence
      }

      prove every b in before {
        if b.run == a.run
            and b.status == :open
            and b.bulletin.sequence == a.bulletin.sequence
            and b.ending is not none {
          a.ending is not none
        }
      }
    }
  }
}

// From then on, a run that would have been closed or open still is.
pub proof fn pruning_forgets_no_status(parts: [Part], now: Moment, later: Moment) {
  require now <= later
  claim every b in board.rows(parts, later) {
    if b.status is :open | :closed {
      any a in board.rows(kept_parts(parts, now), later) { a.run == b.run and a.status == b.status }
    }
  } by {
    status_survives(parts, kept_parts(parts, now), b.run, now, later)
  }
}

// The inbox has just these parts and the late ones, in any order.
spec fn is_joined(inbox: [Part], early: [Part], late: [Part]) -> Bool {
  every it: Part { inbox.has(it) == (early.has(it) or late.has(it)) }
}

// No full bulletin that was complete has since been contradicted.
spec fn full_ones_stay_whole(early: [Part], inbox: [Part]) -> Bool {
  every it in early {
    if it.header.kind == :full and arrived_whole(early, it.header) {
      arrived_whole(inbox, it.header)
    }
  }
}

// Each row of `shown` is among the others too, unless it says that it's superseded.
spec fn are_among(shown: [Row], others: [Row]) -> Bool {
  every a in shown {
    a.status == :unknown(:superseded) or any b in others { board.look_alike(a, b) }
  }
}

// Whatever time is typed and whatever arrives later, the board is the same at any time.
pub proof fn pruning_changes_no_row(
  early: [Part],
  typed: Moment,
  late: [Part],
  unpruned: [Part],
  pruned: [Part],
  now: Moment,
) {
  require is_joined(unpruned, early, late), is_joined(pruned, kept_parts(early, typed), late)
  require full_ones_stay_whole(early, unpruned)
  claim are_among(board.rows(unpruned, now), board.rows(pruned, now))
  claim are_among(board.rows(pruned, now), board.rows(unpruned, now))
}

// Nor is any warning lost or made up.
pub proof fn pruning_changes_no_warning(
  early: [Part],
  typed: Moment,
  late: [Part],
  unpruned: [Part],
  pruned: [Part],
) {
  require is_joined(unpruned, early, late), is_joined(pruned, kept_parts(early, typed), late)
  require full_ones_stay_whole(early, unpruned)

  spec before = Arrivals.of(unpruned)
  spec after = Arrivals.of(pruned)
  claim every bulletin: Header {
    (any a in after.awaited() { a.0 == bulletin }) == any b in before.awaited() { b.0 == bulletin }
  }

  claim every a in after.awaited() {
    every b in before.awaited() {
      if a.0 == b.0 {
        a.1.has_conflict == b.1.has_conflict
          and every number: Positive { covers(a.1.gaps(), number) == covers(b.1.gaps(), number) }
      }
    }
  }

  claim every it: Sequence { after.holes().has(it) == before.holes().has(it) }
  claim every it: Unlisted {
    unlisted_runs(pruned, after).has(it) == unlisted_runs(unpruned, before).has(it)
  }
}

// No time empties an inbox.
pub proof fn some_part_stays(parts: [Part], typed: Moment) {
  claim kept_parts(parts, typed).is_empty() == parts.is_empty()
}
