const header = Header { sequence: 7, part_count: 2, expires: Moment.epoch(), tag: 0 }

fn numbered(of: Header, numbers: [Positive]) -> List<Part> {
  numbers.map(number => Part { header: of, number, entries: [Entry { state: :open, run: "a" }] })
}

test "a bulletin is complete once each part has arrived, in any order" {
  expect assemble(numbered(header, [2, 1, 2]))[header].is_complete()
}

test "a repeat doesn't stand in for a missing part" {
  number: Positive = each(1, 2)
  expect not assemble(numbered(header, [number, number]))[header].is_complete()
}

test "parts of different bulletins don't complete each other" {
  other = each(
    Header { ..header, sequence: 8 },
    Header { ..header, part_count: 3 },
    Header { ..header, expires: Moment.from_seconds(1) },
    Header { ..header, tag: 1 },
  )
  bulletins = assemble(numbered(header, [1]) + numbered(other, [2]))
  expect bulletins.size == 2 and not bulletins.any((_, bulletin) => bulletin.is_complete())
}

test "two versions of a part keep the bulletin from being complete" {
  rival = Part { header, number: 2, entries: [Entry { state: :open, run: "b" }] }
  bulletins = assemble(numbered(header, [1, 2]) + [rival] + numbered(header, [2]))
  expect bulletins[header].has_conflict and not bulletins[header].is_complete()
}

test "gaps list the missing parts, even of the largest count" {
  most = Int.max_value()
  huge = Header { ..header, part_count: most }
  expect assemble(numbered(header, [1, 2]))[header].gaps() == []
  expect assemble(numbered(header, [1]))[header].gaps() == [Gap { first: 2, last: 2 }]

  bulletins = assemble(numbered(huge, [most, 3, 2]))
  expect not bulletins[huge].is_complete()
  expect bulletins[huge].gaps() == [Gap { first: 1, last: 1 }, Gap { first: 4, last: most - 1 }]
}
