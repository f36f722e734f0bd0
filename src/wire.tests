import ./samples { DrawnPart, Seconds, sample }

fn sample_part() -> Part {
  expires = time.parse("2027-01-06T16:00:00Z") else panic("a valid time")
  Part {
    header: Header { sequence: 42, kind: :full, part_count: 3, expires, tag: 0xc0ffee },
    number: 2,
    entries: [
      Entry { state: :closed, run: "north-face" },
      Entry { state: :open, run: "bunny-hill" },
    ],
  }
}

fn with_checksum(body: Str) -> Text { "{body} {checksum(body)}" }

fn is_rejected(line: [u8]) -> Bool {
  _ = Part.parse(line) catch _ { return true }
  false
}

test "a part is written and read as FORMAT.md says" {
  expect sample_part().line() == sample
  expect Part.parse(sample) == sample_part()
}

test "an update's part begins PU1, which its checksum covers" {
  line = "PU1 42 2/3 2027-01-06T16:00:00Z 00c0ffee -north-face +bunny-hill 59ba2788"
  update = Part { ..sample_part(), header: Header { ..sample_part().header, kind: :update } }
  expect update.line() == line
  expect Part.parse(line) == update
  expect Part.parse(
    each(line.replace("PU1", "PS1"), sample.replace("PS1", "PU1"))
  ) fails :bad_checksum
}

test "any header reads back" (sequence: Sequence, a: Positive, b: Positive, at: Seconds, tag: u32) {
  (kind, expires) = (each(Kind.all), Moment.from_seconds(at))
  header = Header { sequence, kind, part_count: max(a, b), expires, tag }
  sent = Part { ..sample_part(), header, number: min(a, b) }
  expect Part.parse(sent.line()) == sent
}

test "leading zeros don't change a number" {
  padded = sample.cut_last(' ').0.replace("42 2/3", "042 02/003")
  expect Part.parse(with_checksum(padded)) == sample_part()
}

test "any part reads back" (drawn: DrawnPart) {
  expect Part.parse(drawn.build().line()) == drawn.build()
}

test "a name that looks like a sign or another field reads back" {
  run: RunName = each("-", "--", "-a", "a-", "0", "ps1", "00c0ffee", "2027-01-06", "-".repeat(40))
  sent = Part { ..sample_part(), entries: [Entry { state: each(:closed, :open), run }] }
  expect Part.parse(sent.line()) == sent
}

test "two parts that run together are rejected" (first: DrawnPart, second: DrawnPart) {
  for between in ["", " ", "\r", " +", " -"] {
    expect is_rejected(first.build().line() + between + second.build().line())
    expect is_rejected(first.build().line() + between + first.build().line())
  }
}

// A splice can put one of the two lines together again, and then it isn't damaged.
fn check_splices(first: Str, second: Str) {
  for end in 0..=first.size {
    for start in 0..=second.size {
      spliced = first[..end] + second[start..]
      expect is_rejected(spliced) == (spliced != first and spliced != second)
    }
  }
}

test "no start of one part joins the end of another" (first: DrawnPart, second: DrawnPart) {
  check_splices(first.build().line(), second.build().line())
}

test "no splice of two parts that are nearly the same makes a third" {
  first = sample_part()
  reopened = first.entries.map(entry => Entry { ..entry, state: :open })
  second = each(
    first,
    Part { ..first, number: 3, entries: reopened },
    Part { ..first, header: Header { ..first.header, sequence: 43 }, entries: reopened },
  )
  check_splices(first.line(), second.line())
  check_splices(second.line(), first.line())
}

test "changing, adding or losing any one byte gets a part rejected" {
  for at in 0..sample.size {
    (before, after) = (sample.bytes[..at], sample.bytes[at + 1..])
    expect is_rejected(concat([before, after]))
    for value in 0..256 {
      byte = u8(value)
      expect is_rejected(concat([before, [byte], sample.bytes[at..]]))
      expect is_rejected(concat([before, [byte], after])) == (byte != sample[at])
    }
  }
}

test "a part that's cut short at either end is rejected" {
  for at in 1..sample.size {
    expect is_rejected(sample.bytes[..at]) and is_rejected(sample.bytes[at..])
  }
}

test "160 characters are accepted, and 161 aren't" {
  body = "PS1 1 1/1 2027-01-06T16:00:00Z 00000000{" +abcdefgh".repeat(11)}"
  expect with_checksum(body + "ij").size == 160
  expect Part.parse(with_checksum(body + "ij")).entries.size == 11
  expect Part.parse(with_checksum(body + "ijk")) fails :too_long
}

test "another version is rejected, even with a good checksum" {
  version = each("PS2", "PU2", "pu1", "")
  expect Part.parse(
    with_checksum("{version} 1 1/1 2027-01-06T16:00:00Z 00000000 +a")
  ) fails :unknown_format
}

test "a malformed header is rejected, even with a good checksum" {
  header = each(
    "-1 1/1 2027-01-06T16:00:00Z 00000000",
    "9223372036854775808 1/1 2027-01-06T16:00:00Z 00000000",
    "1 0/1 2027-01-06T16:00:00Z 00000000",
    "1 2/1 2027-01-06T16:00:00Z 00000000",
    "1 0/0 2027-01-06T16:00:00Z 00000000",
    "1 1 2027-01-06T16:00:00Z 00000000",
    "1 1/1 2027-02-30T16:00:00Z 00000000",
    "1 1/1 2027-01-06T16:00:00.5Z 00000000",
    "1 1/1 2027-01-06T16:00:00+01:00 00000000",
    "1 1/1 2027-01-06T16:00:00Z 00C0FFEE",
    "1 1/1 2027-01-06T16:00:00Z 100000000",
    "1 1/1 2027-01-06T16:00:00Z",
    "1",
  )
  expect Part.parse(with_checksum("PS1 {header} +a")) fails :bad_header
}

test "one malformed entry rejects the whole part, and so does having none" {
  entries = each("", " -a ?b", " -a b", " -a +", " -a +B", " -a  +b", " +{"a".repeat(41)}")
  expect Part.parse(
    with_checksum("PS1 1 1/1 2027-01-06T16:00:00Z 00000000{entries}")
  ) fails :bad_entry
}
