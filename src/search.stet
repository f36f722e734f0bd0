// Finds a valid part among whatever else was received.
part proofs/search

import ./layout { holds, is_clean, is_padding, is_valid_line_for }
import ./padding
import ./wire { Part }

// A valid part, and where it stands in the bytes that were searched.
pub data Found { part: Part, start: Size, end: Size }

pub spec fn has_part_at(bytes: [u8], start: Int) -> Bool {
  0 <= start and any end in start..=bytes.size { layout.is_valid_part(bytes[start..end]) }
}

spec fn stands_in(bytes: [u8], found: Found) -> Bool {
  found.start < found.end <= bytes.size
    and is_valid_line_for(bytes[found.start..found.end], found.part)
}

pub spec fn is_first(bytes: [u8], found: Found) -> Bool {
  stands_in(bytes, found) and every start in 0..found.start { not has_part_at(bytes, start) }
}

fn is_hex_digit(byte: u8) -> Bool { byte is '0'..='9' | 'a'..='f' }

// This is far quicker than parsing, and rules out most places where a part might end.
fn ends_like_part(bytes: [u8]) -> Bool {
  claim if layout.has_right_checksum(bytes) { result }

  space = bytes.size - " 00000000".size
  space >= 0 and bytes[space] == ' ' and bytes[space + 1..].all(is_hex_digit)
}

fn parsed(bytes: [u8]) -> Part? {
  claim every meant: Part { (result == some(meant)) == is_valid_line_for(bytes, meant) }

  if not ends_like_part(bytes) { return none }
  Part.parse(bytes) catch _ { return none }
}

// Returns the valid part that begins at `start`, if there is one.
fn part_at(bytes: [u8], start: Size) -> Found? {
  require start < bytes.size
  claim if result is some(found) { found.start == start and stands_in(bytes, found) }
  claim if result is none { not has_part_at(bytes, start) }

  // A part has no second P. Stopping before the next keeps a line full of them quick to search.
  room = bytes[start + 1..].first_items(wire.max_line_size - 1).find_or_end('P')
  for end in reverse start + 1..=start + 1 + room {
    invariant every later in end + 1..=start + 1 + room {
      not layout.is_valid_part(bytes[start..later])
    }

    if parsed(bytes[start..end]) is some(part) { return Found { part, start, end } }
  }

  proof any_part_has_one_p(bytes, start)
  none
}

pub fn first_part(bytes: [u8]) -> Found? {
  claim never panics
  claim if result is some(found) { is_first(bytes, found) }
  claim if result is none {
    every start in 0..bytes.size { not has_part_at(bytes, start) }
  }

  for start, byte in bytes {
    if byte == 'P' and part_at(bytes, start) is some(found) { return found }
  }

  none
}

// Searching finds nothing in a part that has lost its start or its end.
pub proof fn scrap_holds_no_part(line: [u8], start: Size, end: Size) {
  require layout.is_valid_part(line), start <= end <= line.size, end - start < line.size
  claim first_part(line[start..end]) is none

  if first_part(line[start..end]) is some(found) {
    inner = line[start + found.start..start + found.end]
    wire.only_start_is_p(line)

    // The inner part begins with a P too, so it starts where the line does.
    wire.only_start_is_p(inner)
    wire.no_part_starts_another(inner, line)
  }
}
