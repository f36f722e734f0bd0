const header = Header { sequence: 7, kind: :full, part_count: 2, expires: Moment.epoch(), tag: 0 }

fn numbered(of: Header, numbers: [Positive]) -> List<Part> {
  numbers.map(number => Part { header: of, number, entries: [Entry { state: :open, run: "a" }] })
}

test "a bulletin is complete once each part has arrived, in any order" {
  expect Arrivals.of(numbered(header, [2, 1, 2])).is_complete(header)
}

test "a repeat doesn't stand in for a missing part" {
  number: Positive = each(1, 2)
  expect not Arrivals.of(numbered(header, [number, number])).is_complete(header)
}

test "parts of different bulletins don't complete each other" {
  other = each(
    Header { ..header, sequence: 8 },
    Header { ..header, kind: :update },
    Header { ..header, part_count: 3 },
    Header { ..header, expires: Moment.from_seconds(1) },
    Header { ..header, tag: 1 },
  )
  arrivals = Arrivals.of(numbered(header, [1]) + numbered(other, [2]))
  expect arrivals.incomplete.size == 2 and arrivals.complete.is_empty()
}

test "two versions of a part keep the bulletin from being complete" {
  rival = Part { header, number: 2, entries: [Entry { state: :open, run: "b" }] }
  arrivals = Arrivals.of(numbered(header, [1, 2]) + [rival] + numbered(header, [2]))
  expect arrivals.incomplete[header].has_conflict and not arrivals.is_complete(header)
}

test "gaps list the missing parts, even of the largest count" {
  most = Int.max_value()
  huge = Header { ..header, part_count: most }
  expect Assembly.of(2, numbered(header, [1, 2])).gaps() == []
  expect Assembly.of(2, numbered(header, [1])).gaps() == [Gap { first: 2, last: 2 }]

  arrivals = Arrivals.of(numbered(huge, [most, 3, 2]))
  expect not arrivals.is_complete(huge)
  expect arrivals.incomplete[huge].gaps()
    == [Gap { first: 1, last: 1 }, Gap { first: 4, last: most - 1 }]
}

test "an incomplete bulletin is awaited until a newer one is complete" {
  parts = [9, 6, 8].flat_map(sequence => numbered(Header { ..header, sequence }, [1]))
  awaited = Arrivals.of(parts + numbered(header, [1, 2])).awaited()
  expect awaited.map(((bulletin, _)) => bulletin.sequence) == [8, 9]
}

test "only a higher full bulletin stops either kind from being awaited" {
  partial = numbered(Header { ..header, kind: each(:full, :update) }, [1])
  update = numbered(Header { ..header, sequence: 8, kind: :update }, [1, 2])
  full = numbered(Header { ..header, sequence: 8 }, [1, 2])
  expect Arrivals.of(partial + update).awaited().size == 1
  expect Arrivals.of(partial + full).awaited().is_empty()
}

fn update_parts(sequence: Sequence, numbers: [Positive]) -> List<Part> {
  numbered(Header { ..header, sequence, kind: :update }, numbers)
}

test "the number below an update is missing, once, and nothing below 0 is" {
  most = Int.max_value()
  expect Arrivals.of(update_parts(most, [2]) + update_parts(9, [1, 2]) + update_parts(1, [1]))
      .missing_numbers()
    == [0, 8, most - 1]
  expect Arrivals.of(update_parts(0, [1])).missing_numbers() == []
  expect Arrivals.of(numbered(header, [1])).missing_numbers() == []
}

test "one part of either kind keeps its number from being missing" {
  below = numbered(Header { ..header, sequence: 0, kind: each(:full, :update) }, [2])
  expect Arrivals.of(below + update_parts(1, [1, 2])).missing_numbers() == []
}

test "only a higher, complete, full bulletin makes good a missing number" {
  expect Arrivals.of(update_parts(7, [1]) + numbered(header, [1, 2])).missing_numbers() == []
  expect Arrivals.of(update_parts(7, [1]) + numbered(header, [1])).missing_numbers() == [6]
  expect Arrivals.of(update_parts(7, [1]) + update_parts(8, [1, 2])).missing_numbers() == [6]
  expect Arrivals.of(update_parts(9, [1]) + numbered(header, [1, 2])).missing_numbers() == [8]
}
