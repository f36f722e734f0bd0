// Collects the valid parts from the lines that were received.
import ./layout { carries, is_padding }
import ./wire { Part }

pub type Inbox { parts: Set<Part> }

pub fn Inbox.new() -> Inbox {
  claim result.parts.size == 0

  Inbox { parts: Set() }
}

// Fails with a wire.Rejection if the line is neither blank nor a valid part.
pub fn Inbox.add(edit self, line: [u8]) {
  // An intact part is added, however it's padded. No line adds any other, or removes one.
  claim every received: Part {
    @parts.has(received) == ((old @parts).has(received) or carries(line, received))
  }

  claim succeeds == (is_padding(line) or any meant: Part { carries(line, meant) })

  if line.trim().is_empty() { return }
  @parts.put(Part.parse(line.trim()))
}

pub fn Inbox.into_parts(take self) -> List<Part> {
  claim every received: Part { result.has(received) == (old @parts).has(received) }

  @parts.into_list()
}
