// Collects the valid parts from the lines that were received.
part proofs/inbox

import ./layout { carries, holds, is_clean, is_padding, is_valid_line_for }
import ./padding
import ./wire { Part }

pub type Inbox { parts: Set<Part> }

pub fn Inbox.new() -> Inbox {
  claim result.parts.size == 0

  Inbox { parts: Set() }
}

// A line that isn't UTF-8 holds no part, and is left for the parser to reject.
fn unpadded(line: [u8]) -> [u8] {
  claim every meant: Part { is_valid_line_for(result, meant) == carries(line, meant) }

  proof any_part_stands_out(line)
  proof wire.any_part_is_utf8(line)
  if line.utf8() is some(text) { padding.strip(text).bytes } else { line }
}

// Fails with a wire.Rejection if the line is neither blank nor a valid part.
pub fn Inbox.add(edit self, line: [u8]) {
  // An intact part is added, whatever shares its line. No line adds any other, or removes one.
  claim every received: Part {
    @parts.has(received) == ((old @parts).has(received) or holds(line, received))
  }

  claim succeeds == is_clean(line)

  proof any_part_stands_out(line)
  if line.utf8() is some(text) and text.is_blank() { return }
  @parts.put(Part.parse(unpadded(line)))
}

pub fn Inbox.into_parts(take self) -> List<Part> {
  claim every received: Part { result.has(received) == (old @parts).has(received) }

  @parts.into_list()
}
