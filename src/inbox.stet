// Collects the valid parts from the lines that were received.
import ./layout { holds, is_clean, is_padding }
import ./padding
import ./search
import ./wire { Part, Rejection }

// A line is partly rejected if it has a valid part, and other text that isn't white space.
pub type Verdict = accepted | partly_rejected | rejected(Rejection)

pub type Inbox { parts: Set<Part> }

pub fn Inbox.new() -> Inbox {
  claim result.parts.size == 0

  Inbox { parts: Set() }
}

fn is_blank(bytes: [u8]) -> Bool {
  claim result == is_padding(bytes)

  bytes.utf8() is some(text) and text.is_blank()
}

// Says what's wrong with a line that holds no part, taking it for one that was damaged.
fn rejection_of(line: [u8]) -> Rejection {
  proved require every meant: Part { not holds(line, meant) }

  unpadded = if line.utf8() is some(text) { padding.strip(text).bytes } else { line }
  _ = Part.parse(unpadded) catch rejection { return rejection }
  never
}

pub fn Inbox.add(edit self, line: [u8]) -> Verdict {
  // An intact part is added, whatever shares its line. No line adds any other, or removes one.
  claim every received: Part {
    @parts.has(received) == ((old @parts).has(received) or holds(line, received))
  }

  claim (result == :accepted) == is_clean(line)
  claim (result == :partly_rejected)
    == (not is_clean(line) and any meant: Part { holds(line, meant) })

  var rest = line, has_part = false, has_other_text = false
  while search.first_part(rest) is some(found) {
    invariant every received: Part {
      (@parts.has(received) or holds(rest, received))
        == ((old @parts).has(received) or holds(line, received))
    }

    invariant if has_part {
      any meant: Part { holds(line, meant) }
    } else {
      rest == line
    }

    invariant is_clean(line) == (not has_other_text and is_clean(rest))

    prove every other: Part {
      holds(rest, other) == (other == found.part or holds(rest[found.end..], other))
    } by {
      search.others_follow_first(rest, found, other)
    }

    proof search.clean_around_first(rest, found)
    has_part = true
    if not is_blank(rest[..found.start]) { has_other_text = true }
    rest = rest[found.end..]
    @parts.put(found.part)
  }

  if not has_other_text and is_blank(rest) { return :accepted }
  if has_part { :partly_rejected } else { :rejected(rejection_of(line)) }
}

pub fn Inbox.into_parts(take self) -> List<Part> {
  claim every received: Part { result.has(received) == (old @parts).has(received) }
  claim result.all_distinct(received => received)

  @parts.into_list()
}
