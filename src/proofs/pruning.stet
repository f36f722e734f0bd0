part of pruning

// All that `fewer` lacks is below a complete full bulletin.
spec fn lacks_only_below_last_full(fewer: [Part], parts: [Part]) -> Bool {
  (every it in fewer { parts.has(it) }) and every it in parts {
    fewer.has(it) or newer_full_arrived_whole(parts, it.header.sequence)
  }
}

proof fn what_went_stays_below_last_full(
  early: [Part],
  typed: Moment,
  late: [Part],
  unpruned: [Part],
  pruned: [Part],
) {
  require is_joined(unpruned, early, late), is_joined(pruned, kept_parts(early, typed), late)
  require full_ones_stay_whole(early, unpruned)
  claim lacks_only_below_last_full(pruned, unpruned)
}

proof fn one_full_is_newest(parts: [Part], floor: Sequence) {
  decreases Int.max_value() - floor
  claim if newer_full_arrived_whole(parts, floor) {
    any newest in parts {
      newest.header.kind == :full
        and newest.header.sequence > floor
        and arrived_whole(parts, newest.header)
        and not newer_full_arrived_whole(parts, newest.header.sequence)
    }
  }

  if floor < Int.max_value() { one_full_is_newest(parts, floor + 1) }
}

// The last complete full bulletin has lost nothing, so the same numbers are below it.
proof fn last_full_survives(fewer: [Part], parts: [Part]) {
  require lacks_only_below_last_full(fewer, parts)
  claim agree_from_last_full(fewer, parts)

  prove every bulletin: Header {
    newer_full_arrived_whole(parts, bulletin.sequence)
      or arrived_whole(fewer, bulletin) == arrived_whole(parts, bulletin)
  }

  prove every sequence: Sequence {
    newer_full_arrived_whole(fewer, sequence) == newer_full_arrived_whole(parts, sequence)
  } by {
    one_full_is_newest(parts, sequence)
  }
}
