import ./runs { Entry }
import ./samples { DrawnPart, sample }

fn received_from(line: [u8]) -> (Verdict, List<Part>) {
  var received = Inbox.new()
  verdict = received.add(line)
  (verdict, received.into_parts())
}

test "any part is received from among any bytes" (drawn: DrawnPart, a: List<u8>, b: List<u8>) {
  sent = drawn.build()
  expect received_from(concat([a, sent.line(), b])).1 == [sent]
}

test "a part of 160 characters is found in a longer line, and one of 161 isn't" {
  head = Part.parse(sample)
  longest = Part {
    ..head,
    entries: head.entries.repeat(4) + [Entry { state: :open, run: "a".repeat(13) }],
  }

  too_long = Part {
    ..head,
    entries: head.entries.repeat(4) + [Entry { state: :open, run: "a".repeat(14) }],
  }

  expect longest.line().size == 160
  expect received_from("x{longest.line()}0") == (:partly_rejected, [longest])
  expect received_from("x{too_long.line()}0") == (:rejected(:too_long), [])
}

test "nothing is received from a part with a byte changed, lost or added inside it" {
  for at in 0..sample.size {
    (before, after) = (sample.bytes[..at], sample.bytes[at + 1..])
    expect received_from(concat([before, after])).1 == []
    for value in 0..256 {
      byte = u8(value)
      for damaged in [
        concat([before, [byte], after]),
        concat([before, [byte, sample[at]], after]),
      ] {
        // A byte that's added at an edge leaves the part intact.
        expect received_from(damaged).1.is_empty() == not damaged.contains(sample)
      }
    }
  }
}

test "a line with no part is given the reason that fits it without its padding" {
  (line, reason) = each(
    (sample.replace("face", "race"), Rejection.bad_checksum),
    ("x".repeat(160), Rejection.bad_checksum),
    ("x".repeat(161), Rejection.too_long),
    ("hello 3610a686", Rejection.unknown_format),
  )
  expect received_from("\u{a0} {line} \r") == (:rejected(reason), [])
}
