// Collects the valid parts from the lines that were received.
import ./layout { is_valid_line_for }
import ./wire { Part }

pub type Inbox { parts: Set<Part> }

pub fn Inbox.new() -> Inbox {
  claim result.parts.size == 0

  Inbox { parts: Set() }
}

// Fails with a wire.Rejection if the line is neither blank nor a valid part.
pub fn Inbox.add(edit self, line: [u8]) {
  // A valid line adds its own part. No line adds any other, or removes one.
  claim every received: Part {
    @parts.has(received) == ((old @parts).has(received) or is_valid_line_for(line.trim(), received))
  }

  claim succeeds
    == (line.trim().size == 0 or any meant: Part { is_valid_line_for(line.trim(), meant) })

  if line.trim().is_empty() { return }
  @parts.put(Part.parse(line.trim()))
}

pub fn Inbox.into_parts(take self) -> List<Part> {
  claim every received: Part { result.has(received) == (old @parts).has(received) }

  @parts.into_list()
}
