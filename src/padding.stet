// The blanks that an editor, a paste or joining files can leave at the edges of a line.
part proofs/padding

import ./layout { is_padding }

fn is_visible(byte: u8) -> Bool { ' ' < byte < 127 }

// Between `start` and `end` is text that begins and ends in visible ASCII, and the rest is padding.
spec fn has_content_at(line: [u8], start: Int, end: Int) -> Bool {
  0 <= start < end <= line.size
    and ' ' < line[start] < 127
    and ' ' < line[end - 1] < 127
    and is_padding(line[..start])
    and is_padding(line[end..])
}

// Returns the line without the padding around its visible ASCII. An edge that holds anything else
// is kept, for the caller to refuse.
pub fn strip(line: Str) -> Str {
  // Only padding is dropped.
  claim any start in 0..=line.size {
    any end in start..=line.size {
      result == line.bytes[start..end]
        and is_padding(line.bytes[..start])
        and is_padding(line.bytes[end..])
    }
  }

  // All of it is dropped, if what's left has visible ASCII at both ends.
  claim every start in 0..=line.size {
    every end in start..=line.size {
      if has_content_at(line, start, end) { result == line.bytes[start..end] }
    }
  } by {
    content_is_found(line, start, end)
  }

  first = line.bytes.find_where(is_visible) else return line
  last = line.bytes.find_last_where(is_visible) else never
  from = if line[..first].is_blank() { first } else { 0 }
  to = if line[last + 1..].is_blank() { last + 1 } else { line.size }
  line[from..to]
}
