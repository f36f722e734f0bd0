import ./runs { State }
import ./samples { DrawnEntries }

const expires = Moment.from_seconds(1_799_251_200)

type NameSize = Int where 1 <= it <= 40

fn entry_of_size(state: State, size: NameSize) -> Entry { Entry { state, run: "x".repeat(size) } }

// Checks the lines as a receiver would see them.
fn check_round_trip(kind: Kind, sequence: Sequence, entries: [Entry]) {
  parts = split(kind, sequence, expires, entries)
  var received = List<Entry>()
  for index, sent in parts {
    line = sent.line()
    expect line.size <= 160

    arrived = Part.parse(line)
    expect arrived.header
      == Header { ..parts[0].header, kind, sequence, expires, part_count: parts.size }
    expect arrived.number == index + 1
    received.extend(arrived.entries)
  }

  expect received == entries.sorted_by(entry => entry.state == :open)
}

test "every entry arrives whole, closures first" (sequence: Sequence, sizes: [(State, NameSize)]) {
  if sizes.is_empty() { return }
  check_round_trip(
    each(Kind.all),
    sequence,
    sizes.map(((state, size)) => entry_of_size(state, size)),
  )
}

test "entries with any names arrive whole" (sequence: Sequence, drawn: DrawnEntries) {
  check_round_trip(each(Kind.all), sequence, drawn.map(entry => entry.build()))
}

test "parts still fit when their numbers gain a digit" {
  sequence = each(0, Int.max_value())
  count = each(9, 10, 19, 99, 100, 199, 300)
  for size in 1..=40 {
    check_round_trip(:full, sequence, List.filled(count, entry_of_size(:open, size)))
  }
}

test "a part is filled to exactly 160 characters, and one more starts another" {
  two = [entry_of_size(:closed, 40), entry_of_size(:open, 40)]
  expect split(:full, 1, expires, two + [entry_of_size(:open, 26)]).map(it => it.line().size)
    == [160]
  expect split(:full, 1, expires, two + [entry_of_size(:open, 27)]).map(it => it.entries.size)
    == [2, 1]
}

test "different bulletins get different tags" {
  opening = split(:full, 1, expires, [entry_of_size(:open, 5)])
  closure = split(:full, 1, expires, [entry_of_size(:closed, 5)])
  expect opening[0].header.tag != closure[0].header.tag
}

test "an update is packed as a full bulletin is" (sequence: Sequence, drawn: DrawnEntries) {
  entries = drawn.map(entry => entry.build())
  expect split(:update, sequence, expires, entries)
    == split(:full, sequence, expires, entries)
      .map(sent => Part { ..sent, header: Header { ..sent.header, kind: :update } })
}
