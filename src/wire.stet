// A part, and the line that it travels as. FORMAT.md specifies both.
part proofs/wire

import crc
import time
import ./layout {
  entry_field, expiry_field, has_right_checksum, hex_field, is_valid_line_for, spaced,
}
import ./runs { Entry, RunName }

pub const max_line_size = 160

// A full bulletin speaks for the whole mountain, and an update only for the runs that it names.
pub type Kind = full | update

pub type Sequence = Int where it >= 0, "can't be negative"
pub type Positive = Int where it >= 1

pub type Expiry = Moment where is_writable(it), "has to be a whole second, in the years 0 to 9999"

// What every part says about its bulletin. Parts with equal headers belong together.
pub data Header { sequence: Sequence, kind: Kind, part_count: Positive, expires: Expiry, tag: u32 }

pub data Part { header: Header, number: Positive, entries: List<Entry> }
  where number <= header.part_count

fn is_writable(moment: Moment) -> Bool {
  moment.micros() % 1_000_000 == 0 and time.min_millis <= moment.ms() <= time.max_millis
}

fn version_text(kind: Kind) -> Str {
  claim result == layout.version_field(kind)

  match kind {
    :full => "PS1"
    :update => "PU1"
  }
}

pub fn expiry_text(expires: Expiry) -> Text {
  claim result == expiry_field(expires)

  time.Timestamp.of(expires).format_fixed(0)
}

fn hex_text(value: u32) -> Text {
  claim result.size == 8
  claim result == hex_field(value)

  value.hex(8)
}

fn checksum(text: Str) -> Text { hex_text(crc.crc32(0, text)) }

// Each entry brings the space that goes before it.
fn entries_text(entries: [Entry]) -> Text {
  claim result.size == total_size(entries)
  claim result == spaced(entries)

  var text = ""
  for entry in entries {
    text.add(match entry.state {
      :closed => " -"
      :open => " +"
    })

    text.add(entry.run)
  }

  text
}

// Returns the tag for a bulletin with these entries.
pub fn tag_of(entries: [Entry]) -> u32 {
  claim result == layout.tag_for(entries)

  crc.crc32(0, entries_text(entries))
}

// How many characters an entry takes in a line, with its space and its sign.
pub fn entry_size(entry: Entry) -> Int { entry.run.size + 2 }

pub spec fn total_size(entries: [Entry]) -> Int { entries.sum(entry => entry.run.size + 2) }

// The characters that every line spends on its version, expiry, tag, checksum and separators.
const fixed_size = "PS1  / 2027-01-06T16:00:00Z 00000000 00000000".size

// How long a line is without its entries.
pub spec fn frame_size(sequence: Sequence, number: Positive, part_count: Positive) -> Int {
  fixed_size + decimal(sequence).size + decimal(number).size + decimal(part_count).size
}

proof fn digits_grow(small: Int, large: Int) {
  require 0 <= small <= large
  claim decimal(small).size <= decimal(large).size

  if small >= 10 { digits_grow(small / 10, large / 10) }
}

// Returns how many characters any part has for entries, in a bulletin of at most `max_parts`.
pub fn room_for_entries(sequence: Sequence, max_parts: Positive) -> Int {
  // There's always room for the longest entry.
  claim result >= runs.max_name_size + 2
  claim every number in 1..=max_parts {
    every part_count in 1..=max_parts {
      frame_size(sequence, number, part_count) + result <= max_line_size
    }
  }

  prove every number in 1..=max_parts { decimal(number).size <= decimal(max_parts).size } by {
    digits_grow(number, max_parts)
  }

  max_line_size - fixed_size - "{sequence}".size - 2 * "{max_parts}".size
}

pub fn Part.line(self) -> Text {
  claim result.size
    == frame_size(@header.sequence, @number, @header.part_count) + total_size(@entries)
  claim layout.spells(result, self)

  Header { sequence, kind, part_count, expires, tag } = @header
  version = version_text(kind)
  head = "{version} {sequence} {@number}/{part_count} {expiry_text(expires)} {hex_text(tag)}"
  body = head + entries_text(@entries)
  prove head == head_of(@header, @number)
  proof body_spells_part(self)
  "{body} {checksum(body)}"
}

pub table Rejection | message: LogLine {
  too_long          | "it's longer than 160 characters"
  bad_checksum      | "its checksum is wrong or missing"
  unknown_format    | "it isn't in the PS1 format"
  bad_header        | "its header is malformed"
  bad_entry         | "an entry is malformed or missing"
}

// Returns the text that the line's checksum covers, if the checksum is right.
fn verified_body(line: [u8]) -> Str? {
  claim (result is not none) == (is_utf8(line) and has_right_checksum(line))
  claim if result is some(text) { text == line[..line.size - 9] }

  (body, stated) = (try line.utf8()).cut_last(' ')
  if try stated == checksum(body) { body } else { none }
}

table parse_version(field: Str) -> Kind? {
  "PS1" => :full
  "PU1" => :update
  else  => none
}

fn parse_expiry(field: Str) -> Expiry? {
  claim every meant: Expiry { (result == some(meant)) == (field == expiry_field(meant)) }

  proof any_expiry_reads_back(field)
  expires = try Expiry.of(try time.parse(field))
  if expiry_text(expires) == field { expires } else { none }
}

fn parse_tag(field: Str) -> u32? {
  claim every meant: u32 { (result == some(meant)) == (field == hex_field(meant)) }

  tag = try u32.of(try field.parse_digits(16))
  if hex_text(tag) == field { tag } else { none }
}

fn parse_positive(field: Str) -> Positive? { Positive.of(try field.parse_digits(10)) }

// Returns the header, and the part's number.
fn parse_header(kind: Kind, fields: [Str]) -> (Header, Positive)? {
  claim every meant: (Header, Positive) {
    (result == some(meant))
      == (meant.0.kind == kind and layout.spell_header(fields, meant.0, meant.1))
  }

  [sequence, position, expires, tag] = fields else return none
  (number, part_count) = position.cut('/')
  header = Header {
    sequence: try Sequence.of(try sequence.parse_digits(10)),
    kind,
    part_count: try parse_positive(try part_count),
    expires: try parse_expiry(expires),
    tag: try parse_tag(tag),
  }

  (header, try parse_positive(number))
}

fn parse_entry(field: Str) -> Entry? {
  claim every meant: Entry { (result == some(meant)) == (field == entry_field(meant)) }

  if field.strip_prefix("-") is some(name) {
    return Entry { state: :closed, run: try RunName.of(name) }
  }

  Entry { state: :open, run: try RunName.of(try field.strip_prefix("+")) }
}

pub fn Part.parse(line: [u8]) -> Part {
  // No line can crash the reader, and so keep it from the parts that follow.
  claim never panics

  // Just the valid lines are accepted, and each is read as the part that it spells.
  claim if succeeds { is_valid_line_for(line, result) }
  claim every meant: Part {
    if is_valid_line_for(line, meant) { succeeds and result == meant }
  }

  proof any_part_is_utf8(line)
  if line.size > max_line_size { fail Rejection.too_long }
  body = verified_body(line) else fail Rejection.bad_checksum
  fields = body.split(' ').list()
  kind = parse_version(fields[0]) else fail Rejection.unknown_format

  if fields.size < 5 { fail Rejection.bad_header }
  (header, number) = parse_header(kind, fields[1..5]) else fail Rejection.bad_header
  if number > header.part_count { fail Rejection.bad_header }

  entries = fields[5..].map(field => parse_entry(field) else fail Rejection.bad_entry)
  if entries.is_empty() { fail Rejection.bad_entry }
  Part { header, number, entries }
}

// No closure is read as an opening, and no entry is dropped, added or renamed on the way.
pub proof fn line_reads_back(sent: Part) {
  require sent.entries.size > 0
  claim if sent.line().size <= 160 { Part.parse(sent.line()) == sent }
}

// A part that was received is still valid when it's written out again, and reads as no other.
pub proof fn respelled_line_is_valid(line: [u8], meant: Part) {
  require is_valid_line_for(line, meant)
  claim is_valid_line_for(meant.line(), meant)
  claim every other: Part { other == meant or not is_valid_line_for(meant.line(), other) } by {
    if is_valid_line_for(meant.line(), other) { line_has_one_reading(meant.line(), meant, other) }
  }

  no_line_is_shorter(line, meant)
}

// Changing any one byte of a valid line gets it rejected.
pub proof fn changed_byte_is_caught(line: [u8], damaged: [u8], at: Size, byte: u8) {
  require at < line.size, byte != line[at], damaged == line.with_item_at(at, byte)
  claim if Part.parse(line) succeeds { Part.parse(damaged) fails _ }

  if at < line.size - 9 {
    crc.crc32_shows_change(0, line[..line.size - 9], at, byte)
    hex_fields_differ(
      crc.crc32_of(0, line[..line.size - 9]),
      crc.crc32_of(0, damaged[..line.size - 9]),
    )
  }
}

// A valid line with anything run on to its end is rejected, even if a checksum happens to match.
pub proof fn run_on_line_is_caught(line: [u8], longer: [u8]) {
  require longer.size > line.size, longer[..line.size] == line
  claim if Part.parse(line) succeeds { Part.parse(longer) fails _ }

  no_part_starts_another(line, longer)
}

// So is one whose end is lost.
pub proof fn lost_end_is_caught(line: [u8], size: Size) {
  require size < line.size
  claim if Part.parse(line) succeeds { Part.parse(line[..size]) fails _ }

  run_on_line_is_caught(line[..size], line)
}
