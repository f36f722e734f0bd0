// Gathers the parts of each bulletin, to tell which bulletins have arrived whole.
part warnings

import ./rules {
  arrived_partly, arrived_whole, has_part, is_last_full, is_missing, is_shared, is_unlisted,
  is_whole_full, names, newer_full_arrived_whole, parts_agree,
}
import ./runs { Entry, RunName }
import ./wire { Header, Part, Positive, Sequence }

proof fn judged_by_own_parts(parts: [Part], bulletin: Header, own: [Part]) {
  require every received in own { received.header == bulletin and parts.has(received) }
  require every received in parts { received.header != bulletin or own.has(received) }
  claim every number: Positive {
    has_part(parts, bulletin, number) == any received in own { received.number == number }
  }

  claim parts_agree(parts, bulletin) == not any a in own {
    any b in own { a.number == b.number and a.entries != b.entries }
  }
}

pub proof fn judged_alike_from_last_full(parts: [Part], others: [Part]) {
  require rules.agree_from_last_full(parts, others)
  claim every bulletin: Header {
    if not newer_full_arrived_whole(parts, bulletin.sequence) {
      (every number: Positive {
        has_part(parts, bulletin, number) == has_part(others, bulletin, number)
      })
        and parts_agree(parts, bulletin) == parts_agree(others, bulletin)
        and arrived_whole(parts, bulletin) == arrived_whole(others, bulletin)
        and arrived_partly(parts, bulletin) == arrived_partly(others, bulletin)
    }
  }

  claim every sequence: Sequence {
    if not newer_full_arrived_whole(parts, sequence) {
      is_missing(parts, sequence) == is_missing(others, sequence)
    }
  }
}

// What has arrived of one bulletin.
pub type Assembly {
  part_count: Positive,
  entries_by_number: Map<Positive, List<Entry>> = Map(),

  // Two valid parts with one number differ. They can't both be intact, and nothing says which is.
  pub readonly has_conflict: Bool = false,
}
  claim every number, _ in @entries_by_number { number <= @part_count }

// Part numbers that haven't arrived, including both ends.
pub data Gap { first: Int, last: Int }

pub spec fn covers(gaps: [Gap], number: Int) -> Bool {
  any gap in gaps { gap.first <= number <= gap.last }
}

fn Assembly.of(part_count: Positive, parts: [Part]) -> Assembly {
  proved require every received in parts { received.number <= part_count }
  claim result.part_count == part_count
  claim every number: Positive {
    result.entries_by_number.has(number) == any received in parts { received.number == number }
  }

  claim result.has_conflict == any a in parts {
    any b in parts { a.number == b.number and a.entries != b.entries }
  }

  var entries_by_number = Map<Positive, List<Entry>>(), has_conflict = false
  for at, received in parts {
    invariant every number: Positive {
      entries_by_number.has(number) == any a in parts[..at] { a.number == number }
    }

    invariant has_conflict == any a in parts[..at] { entries_by_number.get(a.number) != a.entries }

    if entries_by_number.get(received.number) is some(earlier) {
      if earlier != received.entries { has_conflict = true }
    } else {
      entries_by_number[received.number] = received.entries
    }
  }

  Assembly { part_count, entries_by_number, has_conflict }
}

fn Assembly.is_complete(self) -> Bool {
  claim result
    == (not @has_conflict and every number in 1..=@part_count { @entries_by_number.has(number) })

  // This stops at the first gap, so a huge count costs nothing.
  for number in 1..=@part_count {
    if not @entries_by_number.has(number) { return false }
  }

  not @has_conflict
}

pub fn Assembly.gaps(self) -> List<Gap> {
  claim every number: Positive {
    covers(result, number) == (number <= @part_count and not @entries_by_number.has(number))
  }

  // The gaps are in order, and no two touch.
  claim every gap in result { 1 <= gap.first <= gap.last <= @part_count }
  claim every at in 1..result.size { result[at - 1].last + 1 < result[at].first }

  var gaps = List<Gap>(), previous = 0
  numbers = @entries_by_number.keys().sorted()
  for at, number in numbers {
    invariant previous == if at == 0 { 0 } else { numbers[at - 1] }
    invariant every gap in gaps { 1 <= gap.first <= gap.last < previous }
    invariant every other: Positive {
      covers(gaps, other) == (other <= previous and not numbers.has(other))
    }

    if previous < number - 1 { gaps.push(Gap { first: previous + 1, last: number - 1 }) }
    previous = number
  }

  if previous < @part_count { gaps.push(Gap { first: previous + 1, last: @part_count }) }
  gaps
}

// What has arrived of every bulletin. It keeps the parts that it was made from, so a function that
// takes one needs no promise that the two belong together.
pub type Arrivals {
  pub readonly parts: [Part],
  complete: Set<Header>,
  incomplete: Map<Header, Assembly>,

  // The highest number of a complete full bulletin, expired or not.
  pub readonly last_full: Sequence?,
}
  claim every bulletin: Header { @complete.has(bulletin) == arrived_whole(@parts, bulletin) }
  claim every bulletin: Header {
    @incomplete.has(bulletin) == arrived_partly(@parts, bulletin)
  }
  claim every bulletin, arrived in @incomplete { arrived.matches(@parts, bulletin) }
  claim every sequence: Sequence {
    (@last_full == some(sequence)) == is_last_full(@parts, sequence)
  }
  claim every sequence: Sequence {
    (@last_full is some(last) and sequence < last) == newer_full_arrived_whole(@parts, sequence)
  }

// The assembly holds just what has arrived of this bulletin.
pub spec fn Assembly.matches(self, parts: [Part], bulletin: Header) -> Bool {
  @part_count == bulletin.part_count
    and @has_conflict == not parts_agree(parts, bulletin)
    and every number: Positive {
      @entries_by_number.has(number) == has_part(parts, bulletin, number)
    }
}

pub fn Arrivals.of(parts: [Part]) -> Arrivals {
  claim identical(result.parts, parts)

  var complete = Set<Header>(), incomplete = Map<Header, Assembly>()
  groups = parts.group_by(received => received.header)
  prove every bulletin: Header {
    if arrived_whole(parts, bulletin) { has_part(parts, bulletin, 1) and groups.has(bulletin) }
  }

  for header, group in groups {
    invariant every bulletin: Header {
      complete.has(bulletin) == (not _rest.has(bulletin) and arrived_whole(parts, bulletin))
    }

    invariant every bulletin: Header {
      incomplete.has(bulletin) == (not _rest.has(bulletin) and arrived_partly(parts, bulletin))
    }

    invariant every bulletin, earlier in incomplete { earlier.matches(parts, bulletin) }

    arrived = Assembly.of(header.part_count, group)
    prove every received in group { received.header == header and parts.has(received) }
    prove every received in parts { received.header != header or group.has(received) }
    proof judged_by_own_parts(parts, header, group)
    prove arrived.is_complete() == arrived_whole(parts, header)
    prove arrived.matches(parts, header)
    if arrived.is_complete() { complete.add(header) } else { incomplete[header] = arrived }
  }

  full = complete.keys().filter(header => header.kind == :full)
  last_full = full.map(header => header.sequence).max()
  prove every bulletin in complete { has_part(parts, bulletin, 1) }
  prove every bulletin in complete {
    bulletin.kind == :update or (last_full is some(last) and bulletin.sequence <= last)
  }

  prove last_full is not some(last)
    or any bulletin in complete { bulletin.kind == :full and bulletin.sequence == last }

  Arrivals { parts, complete, incomplete, last_full }
}

pub fn Arrivals.is_complete(self, bulletin: Header) -> Bool { @complete.has(bulletin) }

pub fn Arrivals.is_below_last_full(self, sequence: Sequence) -> Bool {
  @last_full is some(last) and sequence < last
}
