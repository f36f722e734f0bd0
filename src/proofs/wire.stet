part of wire

import codec

// The line that the writer joins together splits into the right fields.

proof fn each_entry_is_a_field(head: [u8], entries: [Entry]) {
  claim (head + spaced(entries)).parts(' ').size == head.parts(' ').size + entries.size
  claim every at, field in head.parts(' ') { (head + spaced(entries)).parts(' ')[at] == field }
  claim every at, entry in entries {
    (head + spaced(entries)).parts(' ')[head.parts(' ').size + at] == entry_field(entry)
  }

  if entries.last() is some(last) {
    before = entries[..entries.size - 1]
    each_entry_is_a_field(head, before)
    parts_join(head + spaced(before), ' ', entry_field(last))
  }
}

spec fn head_of(header: Header, number: Positive) -> [u8] {
  layout.version_field(header.kind)
    + [' ']
    + decimal(header.sequence)
    + [' ']
    + (decimal(number) + ['/'] + decimal(header.part_count))
    + [' ']
    + expiry_field(header.expires)
    + [' ']
    + hex_field(header.tag)
}

proof fn head_has_five_fields(header: Header, number: Positive) {
  spec fields = head_of(header, number).parts(' ')
  claim fields.size == 5
    and fields[0] == layout.version_field(header.kind)
    and layout.spell_header(fields[1..5], header, number)

  version = layout.version_field(header.kind)
  sequence = decimal(header.sequence)
  position = decimal(number) + ['/'] + decimal(header.part_count)
  five_fields(version, sequence, position, expiry_field(header.expires), hex_field(header.tag))

  // Each of the three numbers reads back from its digits.
  number_reads_back(header.sequence, 0)
  number_reads_back(number, 0)
  number_reads_back(header.part_count, 0)
  cut_join(decimal(number), '/', decimal(header.part_count))
}

proof fn five_fields(a: [u8], b: [u8], c: [u8], d: [u8], e: [u8]) {
  require not (a.has(' ') or b.has(' ') or c.has(' ') or d.has(' ') or e.has(' '))
  claim (a + [' '] + b + [' '] + c + [' '] + d + [' '] + e).parts(' ') == [a, b, c, d, e]
}

proof fn body_spells_part(sent: Part) {
  claim layout.spell_part(
    (head_of(sent.header, sent.number) + spaced(sent.entries)).parts(' '),
    sent,
  )

  head = head_of(sent.header, sent.number)
  head_has_five_fields(sent.header, sent.number)
  each_entry_is_a_field(head, sent.entries)
}

// The writer spells a part as briefly as any sender can.

proof fn no_digits_are_shorter(digits: [u8], number: Int) {
  require digits.parse_digits(10) == some(number)
  decreases digits.size
  claim decimal(number).size <= digits.size

  if digits.size > 1 {
    no_digits_are_shorter(digits[..digits.size - 1], number / 10)
  }
}

proof fn size_by_entries(fields: [[u8]], entries: [Entry]) {
  require fields.size == 5 + entries.size
  require every at, entry in entries { fields[5 + at] == entry_field(entry) }
  decreases entries.size
  claim fields.join([' ']).size == fields[..5].join([' ']).size + total_size(entries)

  if entries.size > 0 {
    size_by_entries(fields[..fields.size - 1], entries[..entries.size - 1])
  }
}

proof fn no_line_is_shorter(line: [u8], meant: Part) {
  require layout.spells(line, meant)
  claim frame_size(meant.header.sequence, meant.number, meant.header.part_count)
      + total_size(meant.entries)
    <= line.size

  body = line[..line.size - 9]
  fields = body.parts(' ')
  parts_rejoin(body, fields, [' '])
  size_by_entries(fields, meant.entries)
  prove fields[..5] == [fields[0], fields[1], fields[2], fields[3], fields[4]]
  prove fields[..5].join([' ']).size
    == fields[0].size + fields[1].size + fields[2].size + fields[3].size + fields[4].size + 4
  no_digits_are_shorter(fields[1], meant.header.sequence)
  no_digits_are_shorter(fields[2].cut('/').0, meant.number)
  if fields[2].cut('/').1 is some(count) { no_digits_are_shorter(count, meant.header.part_count) }
}

// The reader's tests of the time and of UTF-8 turn away no valid line.

proof fn expiry_reads_back(expires: Expiry) {
  claim time.is_valid_timestamp(expiry_field(expires))
  claim time.parsed_timestamp(expiry_field(expires)) is some((seconds, 0, _))
    and seconds * 1_000_000 == expires.micros()

  time.timestamp_round_trip(time.seconds_and_nanos(expires).0, [], 0)
}

proof fn ascii_by_fields(text: [u8], separator: u8) {
  require separator < 128
  require every field in text.parts(separator) {
    every c in field { c < 128 }
  }

  decreases text.size
  claim every c in text { c < 128 }

  end = text.find_or_end(separator)
  if end < text.size { ascii_by_fields(text[end + 1..], separator) }
}

proof fn line_is_ascii(line: [u8], meant: Part) {
  require layout.spells(line, meant)
  claim every c in line { c < 128 }
  claim is_utf8(line)

  ascii_by_fields(line[..line.size - 9], ' ')
}

proof fn any_expiry_reads_back(field: [u8]) {
  claim every meant: Expiry {
    if field == expiry_field(meant) {
      time.is_valid_timestamp(field)
        and time.parsed_timestamp(field) is some((seconds, 0, _))
        and seconds * 1_000_000 == meant.micros()
    }
  } by {
    expiry_reads_back(meant)
  }
}

proof fn any_part_is_utf8(line: [u8]) {
  claim every meant: Part {
    if layout.spells(line, meant) { is_utf8(line) }
  } by {
    line_is_ascii(line, meant)
  }
}

// Some damage is always caught.

proof fn hex_fields_differ(a: u32, b: u32) {
  claim (hex_field(a) == hex_field(b)) == (a == b)

  // Each field decodes to its own number.
  codec.hex_round_trip(big_endian_bytes(Int(a), 4))
  codec.hex_round_trip(big_endian_bytes(Int(b), 4))
}

// The shorter line's checksum would stand where the longer has an entry, and it has no sign.
proof fn no_line_starts_another(line: [u8], a: Part, longer: [u8], b: Part) {
  require longer.size > line.size, longer[..line.size] == line
  claim not (is_valid_line_for(line, a) and is_valid_line_for(longer, b))

  if is_valid_line_for(line, a) and is_valid_line_for(longer, b) {
    body = line[..line.size - 9]
    rest = longer[line.size - 8..longer.size - 9]
    parts_join(body, ' ', rest)
  }
}

// Valid parts can be told apart in a line.

pub proof fn no_part_starts_another(line: [u8], longer: [u8]) {
  require longer.size > line.size, longer[..line.size] == line
  claim not (layout.is_valid_part(line) and layout.is_valid_part(longer))

  prove every a: Part {
    every b: Part {
      not (is_valid_line_for(line, a) and is_valid_line_for(longer, b))
    }
  } by {
    no_line_starts_another(line, a, longer, b)
  }
}

pub proof fn line_has_one_reading(line: [u8], a: Part, b: Part) {
  require is_valid_line_for(line, a), is_valid_line_for(line, b)
  claim a == b

  expiry_reads_back(a.header.expires)
  expiry_reads_back(b.header.expires)
  hex_fields_differ(a.header.tag, b.header.tag)
}

proof fn lacks_by_fields(text: [u8], separator: u8, byte: u8) {
  require separator != byte
  require every field in text.parts(separator) { not field.has(byte) }
  decreases text.size
  claim not text.has(byte)

  end = text.find_or_end(separator)
  if end < text.size { lacks_by_fields(text[end + 1..], separator, byte) }
}

proof fn line_has_one_p(line: [u8], meant: Part) {
  require layout.spells(line, meant)
  claim line[0] == 'P' and every at in 1..line.size { line[at] != 'P' }

  body = line[..line.size - 9]
  fields = body.parts(' ')
  prove every entry in meant.entries { not entry_field(entry).has('P') }

  // Only the first field, which is the kind, has a P.
  prove every at in 1..fields.size { not fields[at].has('P') } by {
    if at >= 5 {
      prove fields[at] == entry_field(meant.entries[at - 5])
    } else {
      prove fields[at] == fields[1..5][at - 1]
    }
  }

  lacks_by_fields(body[4..], ' ', 'P')
}

pub proof fn only_start_is_p(line: [u8]) {
  require layout.is_valid_part(line)
  claim line[0] == 'P' and every at in 1..line.size { line[at] != 'P' }

  prove every meant: Part {
    if is_valid_line_for(line, meant) {
      line[0] == 'P' and every at in 1..line.size { line[at] != 'P' }
    }
  } by {
    line_has_one_p(line, meant)
  }
}
