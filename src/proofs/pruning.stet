part of pruning

// One bulletin's parts are enough to tell whether it bears on an opening.
proof fn needed_by_own_parts(
  parts: [Part],
  bulletin: Header,
  own: [Part],
  arrivals: Arrivals,
  openings: Openings,
) {
  require arrivals.is_complete(bulletin) == arrived_whole(parts, bulletin)
  require arrivals.shows_hole(bulletin)
    == (bulletin.kind == :update and is_missing(parts, bulletin.sequence - 1))
  require own.size > 0
  require every received in own { received.header == bulletin and parts.has(received) }
  require every received in parts { received.header != bulletin or own.has(received) }
  claim is_needed(bulletin, own, arrivals, openings) == any row in openings.oldest_first {
    bears_on(parts, bulletin, row.run, row.bulletin.sequence)
  }
}

spec fn is_pruned(kept: [Part], parts: [Part], now: Moment) -> Bool {
  (every it in kept {
    parts.has(it) and (now < it.header.expires or must_stay(parts, it.header, now))
  })
    and every it in parts {
      if now < it.header.expires or must_stay(parts, it.header, now) { kept.has(it) }
    }
}

// A bulletin is judged the same among any parts that have all of its own.
proof fn whole_among_fewer(fewer: [Part], parts: [Part]) {
  require every it in fewer { parts.has(it) }
  require every it in fewer {
    every other in parts { other.header != it.header or fewer.has(other) }
  }

  claim every it in fewer {
    arrived_whole(fewer, it.header) == arrived_whole(parts, it.header)
  }
}

proof fn status_survives(parts: [Part], kept: [Part], run: RunName, now: Moment, later: Moment) {
  require now <= later, is_pruned(kept, parts, now)
  claim if rules.must_be_closed(parts, run, later) { rules.must_be_closed(kept, run, later) }
  claim if rules.may_be_open(parts, run, later) { rules.may_be_open(kept, run, later) }

  whole_among_fewer(kept, parts)
}

// What's open after pruning would be open on the unexpired parts alone, so all that bears on it
// stays.
proof fn opening_is_unexpired(
  parts: [Part],
  kept: [Part],
  run: RunName,
  cited: Sequence,
  now: Moment,
  later: Moment,
) {
  require now <= later, is_pruned(kept, parts, now), is_opened_by(kept, run, cited, later)
  claim is_opened_by(unexpired_at(parts, now), run, cited, now)

  unexpired = unexpired_at(parts, now)
  prove every it in kept { now >= it.header.expires or unexpired.has(it) }
  whole_among_fewer(unexpired, kept)
}

proof fn one_full_is_newest(parts: [Part], floor: Sequence) {
  decreases Int.max_value() - floor
  claim if rules.newer_full_arrived_whole(parts, floor) {
    any newest in parts {
      newest.header.kind == :full
        and newest.header.sequence > floor
        and arrived_whole(parts, newest.header)
        and not rules.newer_full_arrived_whole(parts, newest.header.sequence)
    }
  }

  if floor < Int.max_value() { one_full_is_newest(parts, floor + 1) }
}

proof fn opening_survives(
  parts: [Part],
  kept: [Part],
  run: RunName,
  cited: Sequence,
  now: Moment,
  later: Moment,
) {
  require now <= later, is_pruned(kept, parts, now), is_opened_by(kept, run, cited, later)
  claim is_opened_by(parts, run, cited, later)
  claim every it in parts {
    if rules.has_yet_to_open(parts, it.header, run, cited) {
      kept.has(it) and rules.has_yet_to_open(kept, it.header, run, cited)
    }
  }

  claim every sequence: Sequence {
    if sequence > cited and is_missing(parts, sequence) { is_missing(kept, sequence) }
  }

  opening_is_unexpired(parts, kept, run, cited, now, later)
  whole_among_fewer(kept, parts)
  prove every it in parts {
    if not rules.newer_full_arrived_whole(parts, it.header.sequence)
        and bears_on(parts, it.header, run, cited) {
      kept.has(it)
    }
  }

  // The newest complete full bulletin would have stayed, had it been above the opening.
  one_full_is_newest(parts, cited)
  prove not rules.newer_full_arrived_whole(parts, cited)

  prove every it in parts {
    if bears_on(parts, it.header, run, cited) { kept.has(it) }
  }
}
