// Splits a bulletin into parts that fit the link.
import ./runs { Entry }
import ./wire { Expiry, Header, Part, Sequence }

// Closures are sent first, so that they've gone out if the link drops partway through.
fn closures_first(entries: [Entry]) -> List<Entry> {
  claim is_permutation(result, entries)

  entries.filter(entry => entry.state == :closed) + entries.filter(entry => entry.state == :open)
}

// Divides the entries, in order, into groups of at most `room` characters.
fn pack(entries: [Entry], room: Int) -> List<List<Entry>> {
  require not entries.is_empty(), room >= runs.max_name_size + 2
  claim result.flat_map(group => group) == entries
  claim 1 <= result.size <= entries.size
  claim every group in result { group.size > 0 and wire.total_size(group) <= room }

  var groups = List<List<Entry>>(), group = List<Entry>(), used = 0
  for entry in entries {
    if used + wire.entry_size(entry) > room {
      groups.push(group)
      group = []
      used = 0
    }

    group.push(entry)
    used += wire.entry_size(entry)
  }

  groups.push(group)
  groups
}

pub fn split(sequence: Sequence, expires: Expiry, entries: [Entry]) -> List<Part> {
  require not entries.is_empty()
  claim every sent in result { sent.line().size <= 160 }

  // Every entry goes out once, whole, in one part.
  claim is_permutation(result.flat_map(sent => sent.entries), entries)

  // The parts are numbered from 1, and all carry the same, true header.
  claim every index, sent in result {
    sent.number == index + 1
      and sent.entries.size > 0
      and sent.header
        == Header { sequence, part_count: result.size, expires, tag: result[0].header.tag }
  }

  ordered = closures_first(entries)

  // The count of parts isn't known until they're packed, but it's at most the count of entries.
  groups = pack(ordered, wire.room_for_entries(sequence, entries.size))
  header = Header { sequence, part_count: groups.size, expires, tag: wire.tag_of(ordered) }
  parts =
    List.filled_by(groups.size, index => Part { header, number: index + 1, entries: groups[index] })
  proof flat_map_same(parts, sent => sent.entries, groups, group => group)
  parts
}
