// Finds what `status` warns of, in the order of its warnings. report.stet puts them into words.
part of assembly

// Under one number, the updates come before the full bulletins.
pub spec fn is_in_order(a: Header, b: Header) -> Bool {
  a.sequence < b.sequence or (a.sequence == b.sequence and (a.kind == :update or b.kind == :full))
}

// Returns the incomplete bulletins that still matter, oldest first. One that has expired is among
// them, since a closure in its missing parts would hold back an older opening.
pub fn Arrivals.awaited(self) -> List<(Header, Assembly)> {
  claim every pair in result {
    @incomplete.has(pair.0)
      and identical(pair.1, @incomplete[pair.0])
      and not @is_below_last_full(pair.0.sequence)
  }

  claim every header, _ in @incomplete {
    @is_below_last_full(header.sequence) or any pair in result { pair.0 == header }
  }

  claim result.all_distinct(pair => pair.0)
  claim every at in 1..result.size { is_in_order(result[at - 1].0, result[at].0) }

  @incomplete
    .filter((header, _) => not @is_below_last_full(header.sequence))
    .into_list()
    .sorted_by(
      ((header, _)) => (
        header.sequence,
        header.kind == :full,
        header.part_count,
        header.expires,
        header.tag,
      )
    )
}

// Returns the missing numbers, from the last full bulletin up.
pub fn Arrivals.missing_numbers(self) -> List<Sequence> {
  claim every sequence: Sequence {
    result.has(sequence) == (is_missing(@parts, sequence) and not @is_below_last_full(sequence))
  }

  claim every at in 1..result.size { result[at - 1] < result[at] }

  all_missing(@parts).keys().filter(sequence => not @is_below_last_full(sequence)).sorted()
}

// Returns the numbers that were lost altogether. An update is numbered one above whatever was sent
// last, so the number below it was used.
fn all_missing(parts: [Part]) -> Set<Sequence> {
  claim every sequence: Sequence { result.has(sequence) == is_missing(parts, sequence) }

  var missing = Set<Sequence>()
  for at, Part { header, .. } in parts {
    invariant every sequence: Sequence {
      missing.has(sequence) == any next in parts[..at] {
        next.header.kind == :update and next.header.sequence == sequence + 1
      }
    }

    if header.kind == :update and header.sequence > 0 { missing.add(header.sequence - 1) }
  }

  spec expected = missing
  for at, Part { header, .. } in parts {
    invariant every sequence: Sequence {
      missing.has(sequence)
        == (expected.has(sequence)
          and every received in parts[..at] { received.header.sequence != sequence })
    }

    missing.swap_remove(header.sequence)
  }

  missing
}

// Returns the numbers that more than one bulletin carries, from the last full bulletin up.
pub fn Arrivals.shared_numbers(self) -> List<Sequence> {
  claim every sequence: Sequence {
    result.has(sequence)
      == (is_shared(@parts, sequence) and not newer_full_arrived_whole(@parts, sequence))
  }

  claim every at in 1..result.size { result[at - 1] < result[at] }

  var first_seen = Map<Sequence, Header>(), numbers = Set<Sequence>()
  for at, Part { header, .. } in @parts {
    invariant every it in @parts[..at] { first_seen.has(it.header.sequence) }
    invariant every sequence, first in first_seen {
      first.sequence == sequence and any it in @parts { it.header == first }
    }

    invariant every sequence: Sequence {
      numbers.has(sequence) == any it in @parts[..at] {
        it.header.sequence == sequence and first_seen.get(sequence) != some(it.header)
      }
    }

    if first_seen.get_or_insert(header.sequence, header) != header { numbers.add(header.sequence) }
  }

  numbers.keys().filter(sequence => not @is_below_last_full(sequence)).sorted()
}

// A run that an update names, and that the full bulletin with this number doesn't list. Its name
// may be misspelled.
pub data Unlisted { run: RunName, sequence: Sequence }

// Returns each such run once, in order of name.
pub fn Arrivals.unlisted_runs(self) -> List<Unlisted> {
  claim every it: Unlisted {
    result.has(it)
      == (is_last_full(@parts, it.sequence) and is_unlisted(@parts, it.run, it.sequence))
  }

  claim every at in 1..result.size { result[at - 1].run < result[at].run }

  sequence = @last_full else return []
  var unlisted = Set<RunName>()
  for at, Part { header, entries, .. } in @parts {
    invariant every run: RunName {
      unlisted.has(run) == any update in @parts[..at] {
        update.header.kind == :update and update.header.sequence > sequence and names(update, run)
      }
    }

    if header.kind == :update and header.sequence > sequence {
      spec before = unlisted
      for done, entry in entries {
        invariant every run: RunName {
          unlisted.has(run) == (before.has(run) or any it in entries[..done] { it.run == run })
        }

        unlisted.add(entry.run)
      }
    }
  }

  spec named = unlisted
  for at, Part { header, entries, .. } in @parts {
    invariant every run: RunName {
      unlisted.has(run)
        == (named.has(run) and not any full in @parts[..at] {
          is_whole_full(@parts, full.header, sequence) and names(full, run)
        })
    }

    if header.kind == :full and header.sequence == sequence and @is_complete(header) {
      spec before = unlisted
      for done, entry in entries {
        invariant every run: RunName {
          unlisted.has(run) == (before.has(run) and not any it in entries[..done] { it.run == run })
        }

        unlisted.swap_remove(entry.run)
      }
    }
  }

  prove every run: RunName { unlisted.has(run) == is_unlisted(@parts, run, sequence) }
  unlisted.into_list().sorted().map(run => Unlisted { run, sequence })
}

// The receiver is told of every missing number, unless a higher full bulletin is complete, and of
// no other.
pub proof fn right_numbers_are_missing(parts: [Part]) {
  claim every sequence: Sequence {
    Arrivals.of(parts).missing_numbers().has(sequence)
      == (is_missing(parts, sequence) and not newer_full_arrived_whole(parts, sequence))
  }
}

// The receiver is told of every bulletin that has partly arrived, unless a higher full one is
// complete, and of no other.
pub proof fn right_bulletins_are_awaited(parts: [Part], bulletin: Header) {
  claim (any pair in Arrivals.of(parts).awaited() { pair.0 == bulletin })
    == (arrived_partly(parts, bulletin) and not newer_full_arrived_whole(parts, bulletin.sequence))
}

// The receiver asks for every part of those that's missing, and for none that has arrived.
pub proof fn right_parts_are_asked_for(parts: [Part], number: Positive) {
  claim every (bulletin, arrived) in Arrivals.of(parts).awaited() {
    covers(arrived.gaps(), number)
        == (number <= bulletin.part_count and not has_part(parts, bulletin, number))
      and arrived.has_conflict == not parts_agree(parts, bulletin)
  }
}

// No warning lacks a reason.
pub proof fn awaited_for_a_reason(parts: [Part]) {
  claim every (_, arrived) in Arrivals.of(parts).awaited() {
    arrived.has_conflict or arrived.gaps().size > 0
  }
}
