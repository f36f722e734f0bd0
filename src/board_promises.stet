// What the board promises to a skier. None of this runs.
part of board

// Whatever the rules say, these must never happen to a skier.

// No run is shown open if the patrol's last word was to close it, however long ago that was.
pub proof fn last_closure_holds(parts: [Part], closure: Part, run: RunName, now: Moment) {
  require parts.has(closure), says(closure, :closed, run)
  require every other in parts {
    not says(other, :open, run) or other.header.sequence <= closure.header.sequence
  }

  claim every row in rows(parts, now) { row.run != run or row.status != :open }
}

// Once any part arrives of a bulletin that closes a run, only a newer bulletin shows it plainly
// open, even if the part with the closure is lost.
pub proof fn lost_closure_is_flagged(parts: [Part], closure: Part, run: RunName, now: Moment) {
  require says(closure, :closed, run), any received in parts { received.header == closure.header }

  // What has arrived of that bulletin doesn't contradict the closure.
  require every received in parts {
    if received.header == closure.header {
      not says(received, :open, run) and (received.number != closure.number or received == closure)
    }
  }

  claim every row in rows(parts, now) {
    if row.run == run and row.status == :open and row.ending is none {
      row.bulletin.sequence > closure.header.sequence
    }
  }

  if arrived_whole(parts, closure.header) {
    prove rules.has_part(parts, closure.header, closure.number) and parts.has(closure)
  } else {
    prove rules.has_yet_to_open(parts, closure.header, run, closure.header.sequence)
  }
}

// Once an update arrives after a bulletin that was lost altogether, it takes a newer one than that
// to show a run plainly open, however many more were lost between them.
pub proof fn lost_bulletin_is_flagged(parts: [Part], lost: Sequence, now: Moment) {
  require every received in parts { received.header.sequence != lost }
  require any received in parts { received.header.sequence > lost }

  // Full bulletins may skip numbers, so one that came next wouldn't show that any is missing.
  require every received in parts {
    received.header.sequence < lost or received.header.kind == :update
  }

  claim every row in rows(parts, now) {
    if row.status == :open and row.ending is none { row.bulletin.sequence > lost }
  }

  later = parts.filter(received => received.header.sequence > lost)
  if later.min_by(received => received.header.sequence) is some(next) {
    prove rules.is_missing(parts, next.header.sequence - 1)
  }
}

// Once an update has arrived whole, no older word on its runs is shown again, at any time.
pub proof fn older_word_never_returns(parts: [Part], update: Part, now: Moment) {
  require parts.has(update), arrived_whole(parts, update.header)
  claim every row in rows(parts, now) {
    if rules.names(update, row.run) { row.bulletin.sequence >= update.header.sequence }
  }
}

// No run opens just because time has passed.
pub proof fn waiting_opens_nothing(parts: [Part], earlier: Moment, later: Moment) {
  require earlier <= later
  claim every after in rows(parts, later) {
    every before in rows(parts, earlier) {
      if before.run == after.run and after.status == :open { before.status == :open }
    }
  }
}

// `without` is what arrived but for one update, which doesn't name the run.
spec fn differ_by_update(parts: [Part], without: [Part], update: Header, run: Str) -> Bool {
  update.kind == :update
    and (every received in without { parts.has(received) and received.header != update })
    and every received in parts {
      if received.header == update { not rules.names(received, run) } else { without.has(received) }
    }
}

// An update changes no run that it doesn't name, but for the ending of its row.
pub proof fn update_leaves_others_alone(
  parts: [Part],
  without: [Part],
  update: Header,
  run: RunName,
  now: Moment,
) {
  require differ_by_update(parts, without, update, run)
  claim (any a in rows(parts, now) { a.run == run }) == any b in rows(without, now) { b.run == run }
  claim every a in rows(parts, now) {
    every b in rows(without, now) {
      if a.run == run and b.run == run { have_one_status(a, b) }
    }
  } by {
    if a.run == run and b.run == run {
      has_right_status_with_update(b, parts, without, update, now)
      one_status_is_right(a, b, parts, now)
    }
  }
}

// Nothing that a row shows depends on the order of the parts, or on how often each arrived.
pub proof fn order_is_ignored(parts: [Part], jumbled: [Part], now: Moment) {
  require every received in parts { jumbled.has(received) }
  require every received in jumbled { parts.has(received) }
  claim every a in rows(parts, now) {
    any b in rows(jumbled, now) { a.run == b.run }
  }

  claim every a in rows(parts, now) {
    every b in rows(jumbled, now) {
      if a.run == b.run { look_alike(a, b) }
    }
  }

  prove every b in rows(jumbled, now) { is_right(b, parts, now) } by {
    is_right_in_any_order(b, parts, jumbled, now)
  }

  prove every a in rows(parts, now) {
    every b in rows(jumbled, now) {
      if a.run == b.run { look_alike(a, b) }
    }
  } by {
    one_row_is_right(a, b, parts, now)
  }
}

// Each row of `shown` is among the others too, unless it says that it's superseded.
pub spec fn are_among_unless_superseded(shown: [Row], others: [Row]) -> Bool {
  every a in shown {
    a.status == :unknown(:superseded) or any b in others { look_alike(a, b) }
  }
}

// What's below a complete full bulletin shows only in rows that say that it's superseded.
pub proof fn parts_below_last_full_are_ignored(parts: [Part], others: [Part], now: Moment) {
  require rules.agree_from_last_full(parts, others)
  claim are_among_unless_superseded(rows(parts, now), rows(others, now))

  prove every a in rows(parts, now) {
    a.status == :unknown(:superseded) or any b in rows(others, now) { look_alike(a, b) }
  } by {
    if a.status != :unknown(:superseded) {
      is_right_from_last_full(a, parts, others, now)
      prove every b in rows(others, now) {
        if a.run == b.run { look_alike(a, b) }
      } by {
        one_row_is_right(a, b, others, now)
      }
    }
  }
}

// When two rows count as the same.

spec fn have_one_status(a: Row, b: Row) -> Bool {
  a.run == b.run
    and a.status == b.status
    and a.bulletin.sequence == b.bulletin.sequence
    and a.bulletin.kind == b.bulletin.kind
    and a.bulletin.expires == b.bulletin.expires
}

spec fn look_alike(a: Row, b: Row) -> Bool { have_one_status(a, b) and a.ending == b.ending }

// What `rows` claims of each row, in the terms of rules.stet.

spec fn follows_rules(row: Row, parts: [Part], now: Moment) -> Bool {
  (row.status == :closed) == must_be_closed(parts, row.run, now)
    and (row.status == :open) == may_be_open(parts, row.run, now)
}

spec fn cites_right_bulletin(row: Row, parts: [Part], now: Moment) -> Bool {
  match row.status {
    :closed => rules.is_latest_closure(parts, row.bulletin, row.run, now)
    :open => rules.is_latest_opening(parts, row.bulletin, row.run, now)
    :unknown(_) => rules.is_last_word(parts, row.bulletin, :closed, row.run)
      or rules.is_last_word(parts, row.bulletin, :open, row.run)
  }
}

spec fn gives_true_reason(row: Row, parts: [Part], now: Moment) -> Bool {
  is_superseded = is_superseded_for(parts, row.bulletin.sequence, row.run)
  match row.status {
    :open | :closed => true
    :unknown(:superseded) => is_superseded
    :unknown(:expired) => now >= row.bulletin.expires and not is_superseded
    :unknown(:incomplete) =>
      rules.in_force(parts, row.bulletin, row.run, now) and not arrived_whole(parts, row.bulletin)
  }
}

spec fn has_right_ending(row: Row, parts: [Part]) -> Bool {
  if row.status == :open {
    rules.is_highest_ending(parts, row.ending, row.run, row.bulletin.sequence)
  } else {
    row.ending is none
  }
}
