// Splits a bulletin into parts that fit the link.
import ./board
import ./layout
import ./rules
import ./runs { Entry }
import ./wire { Expiry, Header, Kind, Part, Sequence }

spec fn has_closures_first(entries: [Entry]) -> Bool {
  every at in 1..entries.size {
    entries[at - 1].state == :closed or entries[at].state == :open
  }
}

// Closures are sent first, so that they've gone out if the link drops partway through.
fn closures_first(entries: [Entry]) -> List<Entry> {
  claim is_permutation(result, entries)
  claim has_closures_first(result)

  entries.filter(entry => entry.state == :closed) + entries.filter(entry => entry.state == :open)
}

// Divides the entries, in order, into groups of at most `room` characters.
fn pack(entries: [Entry], room: Int) -> List<List<Entry>> {
  require not entries.is_empty(), room >= runs.max_name_size + 2
  claim result.flat_map(group => group) == entries
  claim 1 <= result.size <= entries.size
  claim every group in result { group.size > 0 and wire.total_size(group) <= room }

  var groups = List<List<Entry>>(), group = List<Entry>(), used = 0
  for entry in entries {
    if used + wire.entry_size(entry) > room {
      groups.push(group)
      group = []
      used = 0
    }

    group.push(entry)
    used += wire.entry_size(entry)
  }

  groups.push(group)
  groups
}

pub fn split(kind: Kind, sequence: Sequence, expires: Expiry, entries: [Entry]) -> List<Part> {
  require not entries.is_empty()
  claim every sent in result { sent.line().size <= 160 }

  // Every entry goes out once, whole, in one part.
  claim is_permutation(result.flat_map(sent => sent.entries), entries)
  claim has_closures_first(result.flat_map(sent => sent.entries))

  // The parts are numbered from 1, and all carry the same, true header.
  claim every index, sent in result {
    sent.number == index + 1
      and sent.entries.size > 0
      and sent.header
        == Header { sequence, kind, part_count: result.size, expires, tag: result[0].header.tag }
  }

  claim result[0].header.tag == layout.tag_for(result.flat_map(sent => sent.entries))

  ordered = closures_first(entries)

  // The count of parts isn't known until they're packed, but it's at most the count of entries.
  groups = pack(ordered, wire.room_for_entries(sequence, entries.size))
  header = Header { sequence, kind, part_count: groups.size, expires, tag: wire.tag_of(ordered) }
  parts =
    List.filled_by(groups.size, index => Part { header, number: index + 1, entries: groups[index] })
  proof flat_map_same(parts, sent => sent.entries, groups, group => group)
  parts
}

// The reader accepts every line that the encoder makes, and gets the same part.
pub proof fn parts_read_back(kind: Kind, sequence: Sequence, expires: Expiry, entries: [Entry]) {
  require not entries.is_empty()
  claim every sent in split(kind, sequence, expires, entries) { Part.parse(sent.line()) == sent }
}

proof fn parts_carry_just_the_entries(parts: [Part], entries: [Entry]) {
  require is_permutation(parts.flat_map(sent => sent.entries), entries)
  claim every sent in parts {
    every entry in sent.entries { entries.has(entry) }
  }

  claim every entry in entries {
    any sent in parts { sent.entries.has(entry) }
  }
}

// If all of a bulletin arrives and nothing else does, each run is shown as the patrol listed it.
pub proof fn whole_bulletin_is_shown(
  kind: Kind,
  sequence: Sequence,
  expires: Expiry,
  entries: [Entry],
  entry: Entry,
  now: Moment,
) {
  require entries.has(entry), entries.all_distinct(it => it.run), now < expires

  spec parts = split(kind, sequence, expires, entries)
  claim any row in board.rows(parts, now) {
    row.run == entry.run
      and row.status == if entry.state == :open { board.Status.open } else { :closed }
  }

  header = parts[0].header
  prove every number in 1..=parts.size {
    parts[number - 1].number == number and rules.has_part(parts, header, number)
  }

  prove rules.arrived_whole(parts, header) and rules.in_force(parts, header, entry.run, now)
  parts_carry_just_the_entries(parts, entries)
  prove rules.bulletin_says(parts, header, entry.state, entry.run)
  prove if entry.state == :open {
    rules.may_be_open(parts, entry.run, now)
  } else {
    rules.must_be_closed(parts, entry.run, now)
  }
}
