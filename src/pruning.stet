// Decides which parts stay in an inbox.
part proofs/pruning

import ./assembly { Arrivals, Unlisted, covers }
import ./board { are_among_unless_superseded, is_expired }
import ./rules { agree_from_last_full, arrived_whole, newer_full_arrived_whole }
import ./wire { Header, Part, Positive, Sequence }

// Returns the parts that stay, in the order given. Until a higher full bulletin is complete, even
// an expired part may hold back an opening, or show that its number isn't missing.
pub fn kept_parts(parts: [Part], now: Moment) -> List<Part> {
  claim result == parts.filter(it => {
    now < it.header.expires or not newer_full_arrived_whole(parts, it.header.sequence)
  })

  arrivals = Arrivals.of(parts)
  parts.filter(
    it => not (is_expired(it.header, now) and arrivals.is_below_last_full(it.header.sequence))
  )
}

// Whatever the rules say, these must never happen to a reader who prunes.

// No part is lost before it expires, none is made up, and none is repeated.
pub proof fn only_expired_parts_go(parts: [Part], now: Moment) {
  claim every received in parts {
    if now < received.header.expires { kept_parts(parts, now).has(received) }
  }

  claim every kept in kept_parts(parts, now) { parts.has(kept) }
  claim if parts.all_distinct(it => it) { kept_parts(parts, now).all_distinct(it => it) }
}

// The inbox has just these parts and the late ones, in any order.
spec fn is_joined(inbox: [Part], early: [Part], late: [Part]) -> Bool {
  every it: Part { inbox.has(it) == (early.has(it) or late.has(it)) }
}

// No full bulletin that was complete has since been contradicted.
spec fn full_ones_stay_whole(early: [Part], inbox: [Part]) -> Bool {
  every it in early {
    if it.header.kind == :full and arrived_whole(early, it.header) {
      arrived_whole(inbox, it.header)
    }
  }
}

// Whatever time is typed and whatever arrives later, the board is the same at any time, but for the
// rows that say that they're superseded.
pub proof fn pruning_changes_only_superseded_rows(
  early: [Part],
  typed: Moment,
  late: [Part],
  unpruned: [Part],
  pruned: [Part],
  now: Moment,
) {
  require is_joined(unpruned, early, late), is_joined(pruned, kept_parts(early, typed), late)
  require full_ones_stay_whole(early, unpruned)
  claim are_among_unless_superseded(board.rows(unpruned, now), board.rows(pruned, now))
  claim are_among_unless_superseded(board.rows(pruned, now), board.rows(unpruned, now))

  what_went_stays_below_last_full(early, typed, late, unpruned, pruned)
  last_full_survives(pruned, unpruned)

  // No other row is lost, and none is made up.
  board.parts_below_last_full_are_ignored(unpruned, pruned, now)
  board.parts_below_last_full_are_ignored(pruned, unpruned, now)
}

// No warning is lost or made up.
pub proof fn pruning_changes_no_warning(
  early: [Part],
  typed: Moment,
  late: [Part],
  unpruned: [Part],
  pruned: [Part],
) {
  require is_joined(unpruned, early, late), is_joined(pruned, kept_parts(early, typed), late)
  require full_ones_stay_whole(early, unpruned)

  spec before = Arrivals.of(unpruned)
  spec after = Arrivals.of(pruned)
  claim every bulletin: Header {
    (any a in after.awaited() { a.0 == bulletin }) == any b in before.awaited() { b.0 == bulletin }
  }

  claim every a in after.awaited() {
    every b in before.awaited() {
      if a.0 == b.0 {
        a.1.has_conflict == b.1.has_conflict
          and every number: Positive { covers(a.1.gaps(), number) == covers(b.1.gaps(), number) }
      }
    }
  }

  claim every it: Sequence {
    after.missing_numbers().has(it) == before.missing_numbers().has(it)
  }

  claim every it: Sequence {
    after.shared_numbers().has(it) == before.shared_numbers().has(it)
  }

  claim every it: Unlisted {
    after.unlisted_runs().has(it) == before.unlisted_runs().has(it)
  }

  what_went_stays_below_last_full(early, typed, late, unpruned, pruned)
  last_full_survives(pruned, unpruned)
  assembly.judged_alike_from_last_full(unpruned, pruned)

  // An awaited bulletin has lost no part, so both inboxes are judged by the unpruned parts.
  prove every (bulletin, arrived) in before.awaited() { arrived.matches(unpruned, bulletin) }
  prove every (bulletin, arrived) in after.awaited() { arrived.matches(unpruned, bulletin) }
}

// No time empties an inbox.
pub proof fn some_part_stays(parts: [Part], typed: Moment) {
  claim kept_parts(parts, typed).is_empty() == parts.is_empty()

  // Nothing is above the highest number.
  if parts.max_by(it => it.header.sequence) is some(newest) {
    prove kept_parts(parts, typed).has(newest)
  }
}
