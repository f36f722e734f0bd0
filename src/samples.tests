// Values for tests to draw. Random text is rarely a valid name, so names are built from letters.
import time
import ./runs { Entry, State }
import ./wire { Header, Part, Positive, Sequence }

const alphabet = "a-0bcdefghijklmnopqrstuvwxy123456789z"

pub type Letter = Int where 0 <= it < alphabet.size
pub type Letters = List<Letter> where 1 <= it.size <= 40
pub data DrawnEntry { state: State, letters: Letters }

pub fn DrawnEntry.build(self) -> Entry {
  Entry { state: @state, run: @letters.map(letter => alphabet[letter..letter + 1]).join("") }
}

pub type DrawnEntries = List<DrawnEntry> where it.size > 0
pub type Seconds = Int where time.min_millis / 1000 <= it <= time.max_millis / 1000

pub data DrawnPart {
  sequence: Sequence,
  position: (Positive, Positive),
  expires: Seconds,
  tag: u32,
  entries: DrawnEntries,
}

// Returns a part with as many of the entries as fit the link, which is at least one.
pub fn DrawnPart.build(self) -> Part {
  (a, b) = @position
  expires = Moment.from_seconds(@expires)
  header = Header { sequence: @sequence, part_count: max(a, b), expires, tag: @tag }
  var built = Part { header, number: min(a, b), entries: @entries.map(entry => entry.build()) }
  while built.line().size > 160 { _ = built.entries.pop() }
  built
}
