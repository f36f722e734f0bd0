// FORMAT.md's layout of a part. None of this runs. The writer and the reader in wire.stet are
// proved to match it, so it mustn't share their helpers.
import codec
import crc
import time
import ./runs { Entry }
import ./wire { Expiry, Header, Kind, Part }

pub spec fn version_field(kind: Kind) -> [u8] {
  if kind == :update { "PU1".bytes } else { "PS1".bytes }
}

pub spec fn hex_field(value: u32) -> [u8] {
  claim result.size == 8 and every c in result { c is '0'..='9' | 'a'..='f' }

  proof codec.hex_digits_match_bytes(big_endian_bytes(Int(value), 4))

  codec.hex_of(big_endian_bytes(Int(value), 4)).bytes
}

pub spec fn expiry_field(expires: Expiry) -> [u8] {
  claim time.has_only_timestamp_bytes(result)

  time.timestamp_text(time.seconds_and_nanos(expires).0, [], 0)
}

pub spec fn entry_field(entry: Entry) -> [u8] {
  claim every c in result { ' ' < c < 128 }

  match entry.state {
    :closed => ['-'] + entry.run.bytes
    :open => ['+'] + entry.run.bytes
  }
}

// The entries, each with the space before it.
pub spec fn spaced(entries: [Entry]) -> [u8] {
  last = entries.last() else return []
  spaced(entries[..entries.size - 1]) + [' '] + entry_field(last)
}

pub spec fn tag_for(entries: [Entry]) -> u32 { crc.crc32_of(0, spaced(entries)) }

// The fields are SEQUENCE, NUMBER/COUNT, EXPIRES and TAG.
pub spec fn spell_header(fields: [[u8]], header: Header, number: Int) -> Bool {
  fields.size == 4
    and fields[0].parse_digits(10) == some(header.sequence)
    and fields[1].cut('/').0.parse_digits(10) == some(number)
    and (fields[1].cut('/').1 is some(count) and count.parse_digits(10) == some(header.part_count))
    and fields[2] == expiry_field(header.expires)
    and fields[3] == hex_field(header.tag)
}

// The fields are all those before the checksum.
pub spec fn spell_part(fields: [[u8]], meant: Part) -> Bool {
  fields.size == 5 + meant.entries.size
    and fields[0] == version_field(meant.header.kind)
    and spell_header(fields[1..5], meant.header, meant.number)
    and every at, entry in meant.entries { fields[5 + at] == entry_field(entry) }
}

pub spec fn has_right_checksum(line: [u8]) -> Bool {
  line.size >= 9
    and line[line.size - 9] == ' '
    and line[line.size - 8..] == hex_field(crc.crc32_of(0, line[..line.size - 9]))
}

pub spec fn spells(line: [u8], meant: Part) -> Bool {
  has_right_checksum(line) and spell_part(line[..line.size - 9].parts(' '), meant)
}

pub spec fn is_valid_line_for(line: [u8], meant: Part) -> Bool {
  line.size <= 160 and meant.entries.size > 0 and spells(line, meant)
}

// White space in any script, and the characters of no width, such as a byte-order mark.
pub spec fn is_padding(bytes: [u8]) -> Bool {
  is_utf8(bytes) and every code in utf8_chars(bytes) { is_blank_char(code) }
}

// The part stands intact somewhere in the line that was received.
pub spec fn holds(line: [u8], meant: Part) -> Bool {
  any start in 0..=line.size {
    any end in start..=line.size { is_valid_line_for(line[start..end], meant) }
  }
}

pub spec fn is_valid_part(bytes: [u8]) -> Bool {
  any meant: Part { is_valid_line_for(bytes, meant) }
}

// The line has nothing but valid parts and padding.
pub spec fn is_clean(line: [u8]) -> Bool {
  decreases line.size

  is_padding(line) or any start in 0..line.size {
    any end in start + 1..=line.size {
      is_padding(line[..start]) and is_valid_part(line[start..end]) and is_clean(line[end..])
    }
  }
}
