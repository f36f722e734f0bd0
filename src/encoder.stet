// Splits a bulletin into parts that fit the link.
import ./runs { Entry }
import ./wire { Expiry, Header, Part, Sequence }

// Closures are sent first, so that they've gone out if the link drops partway through.
fn closures_first(entries: [Entry]) -> List<Entry> {
  entries.filter(entry => entry.state == :closed) + entries.filter(entry => entry.state == :open)
}

// Divides the entries, in order, into groups of at most `room` characters.
fn pack(entries: [Entry], room: Int) -> List<List<Entry>> {
  var groups = List<List<Entry>>(), group = List<Entry>(), used = 0
  for entry in entries {
    if used + wire.entry_size(entry) > room {
      groups.push(group)
      group = []
      used = 0
    }

    group.push(entry)
    used += wire.entry_size(entry)
  }

  groups.push(group)
  groups
}

pub fn split(sequence: Sequence, expires: Expiry, entries: [Entry]) -> List<Part> {
  require not entries.is_empty()

  ordered = closures_first(entries)

  // The count of parts isn't known until they're packed, but it's at most the count of entries.
  groups = pack(ordered, wire.room_for_entries(sequence, entries.size))
  header = Header { sequence, part_count: groups.size, expires, tag: wire.tag_of(ordered) }
  List.filled_by(groups.size, index => Part { header, number: index + 1, entries: groups[index] })
}
