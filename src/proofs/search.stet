part of search

proof fn any_part_has_one_p(bytes: [u8], start: Int) {
  require 0 <= start < bytes.size
  claim every end in start..=bytes.size {
    if layout.is_valid_part(bytes[start..end]) {
      start < end <= start + 160
        and bytes[start] == 'P'
        and every at in start + 1..end { bytes[at] != 'P' }
    }
  } by {
    wire.only_start_is_p(bytes[start..end])
  }
}

// Valid parts don't overlap, so skipping past the first loses no other.
pub proof fn others_follow_first(bytes: [u8], found: Found, other: Part) {
  require is_first(bytes, found)
  claim holds(bytes, other) == (other == found.part or holds(bytes[found.end..], other))

  rest = bytes[found.end..]
  prove every start in 0..=bytes.size {
    every end in start..=bytes.size {
      if is_valid_line_for(bytes[start..end], other) { other == found.part or holds(rest, other) }
    }
  } by {
    is_first_or_after(bytes, found, start, end)
    if start < found.end {
      wire.line_has_one_reading(bytes[start..end], other, found.part)
    }
  }
}

proof fn is_first_or_after(bytes: [u8], found: Found, start: Int, end: Int) {
  require is_first(bytes, found), 0 <= start <= end <= bytes.size
  require layout.is_valid_part(bytes[start..end])
  claim start >= found.end or (start == found.start and end == found.end)

  any_part_has_one_p(bytes, found.start)
  if start == found.start and end != found.end {
    wire.no_part_starts_another(
      bytes[start..min(end, found.end)],
      bytes[start..max(end, found.end)],
    )
  }
}

proof fn padding_starts_no_part(bytes: [u8], size: Int) {
  require 0 <= size <= bytes.size, is_padding(bytes[..size])
  claim every start in 0..size { not has_part_at(bytes, start) } by {
    padding.padding_is_invisible(bytes[..size])
  }
}

pub proof fn clean_around_first(bytes: [u8], found: Found) {
  require is_first(bytes, found)
  claim not is_padding(bytes)
  claim is_clean(bytes) == (is_padding(bytes[..found.start]) and is_clean(bytes[found.end..]))

  if is_padding(bytes) { padding_starts_no_part(bytes, bytes.size) }
  prove every start in 0..bytes.size {
    every end in start + 1..=bytes.size {
      if is_padding(bytes[..start]) and layout.is_valid_part(bytes[start..end]) {
        start == found.start and end == found.end
      }
    }
  } by {
    padding_starts_no_part(bytes, start)
    is_first_or_after(bytes, found, start, end)
  }
}
