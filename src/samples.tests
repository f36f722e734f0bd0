// Values that the tests of several modules use or draw.
import random { Rng }
import time
import ./runs { Entry, State }
import ./wire { Header, Kind, Part, Positive, Sequence }

// This checksum was worked out with zlib.
pub const sample = "PS1 42 2/3 2027-01-06T16:00:00Z 00c0ffee -north-face +bunny-hill 61605f01"

pub fn hour(count: Int) -> Moment { Moment.from_seconds(count * 3600) }

// Random text is rarely a valid name, so names are built from letters.
const alphabet = "a-0bcdefghijklmnopqrstuvwxy123456789z"

pub type Letter = Int where 0 <= it < alphabet.size
pub type Letters = List<Letter> where 1 <= it.size <= 40
pub data DrawnEntry { state: State, letters: Letters }

pub fn DrawnEntry.build(self) -> Entry {
  Entry { state: @state, run: @letters.map(letter => alphabet[letter..letter + 1]).join("") }
}

pub type DrawnEntries = List<DrawnEntry> where it.size > 0
pub type Seconds = Int where time.min_millis / 1000 <= it <= time.max_millis / 1000

pub data DrawnPart {
  sequence: Sequence,
  kind: Kind,
  position: (Positive, Positive),
  expires: Seconds,
  tag: u32,
  entries: DrawnEntries,
}

// Returns a part with as many of the entries as fit the link, which is at least one.
pub fn DrawnPart.build(self) -> Part {
  (a, b) = @position
  expires = Moment.from_seconds(@expires)
  header = Header { sequence: @sequence, kind: @kind, part_count: max(a, b), expires, tag: @tag }
  var built = Part { header, number: min(a, b), entries: @entries.map(entry => entry.build()) }
  while built.line().size > 160 { _ = built.entries.pop() }
  built
}

// Unicode's white space but for the line feed, and then the characters of no width.
const blanks = " \t\r\u{b}\u{c}\u{85}\u{a0}\u{1680}\u{2000}\u{2001}\u{2002}\u{2003}\u{2004}"
  + "\u{2005}\u{2006}\u{2007}\u{2008}\u{2009}\u{200a}\u{2028}\u{2029}\u{202f}\u{205f}\u{3000}"
  + "\u{200b}\u{200c}\u{200d}\u{2060}\u{feff}"

// Returns what an editor or a paste might leave at the edge of a line, which may be nothing.
pub fn draw_padding(edit rng: Rng) -> Text {
  choices = blanks.char_list()
  var padding = ""
  for _ in 0..rng.below(4) { padding.push_char(choices[rng.below(choices.size)]) }
  padding
}
