// Gathers the parts of each bulletin, to tell which bulletins have arrived whole.
import ./runs { Entry }
import ./wire { Header, Part, Positive, Sequence }

// What has arrived of one bulletin.
pub type Assembly {
  part_count: Positive,
  entries_by_number: Map<Int, List<Entry>> = Map(),

  // Two valid parts with one number differ. They can't both be intact, and nothing says which is.
  pub readonly has_conflict: Bool = false,
}

// Part numbers that haven't arrived, including both ends.
pub data Gap { first: Int, last: Int }

fn Assembly.of(part_count: Positive, parts: [Part]) -> Assembly {
  var entries_by_number = Map<Int, List<Entry>>(), has_conflict = false
  for received in parts {
    if entries_by_number.get(received.number) is some(earlier) {
      if earlier != received.entries { has_conflict = true }
    } else {
      entries_by_number[received.number] = received.entries
    }
  }

  Assembly { part_count, entries_by_number, has_conflict }
}

fn Assembly.is_complete(self) -> Bool {
  // This stops at the first gap, so a huge count costs nothing.
  for number in 1..=@part_count {
    if not @entries_by_number.has(number) { return false }
  }

  not @has_conflict
}

pub fn Assembly.gaps(self) -> List<Gap> {
  var gaps = List<Gap>(), previous = 0
  for number in @entries_by_number.keys().sorted() {
    if previous < number - 1 { gaps.push(Gap { first: previous + 1, last: number - 1 }) }
    previous = number
  }

  if previous < @part_count { gaps.push(Gap { first: previous + 1, last: @part_count }) }
  gaps
}

// What has arrived of every bulletin.
pub type Arrivals {
  complete: Set<Header>,
  incomplete: Map<Header, Assembly>,
  newest_complete: Sequence?,
}

pub fn Arrivals.of(parts: [Part]) -> Arrivals {
  var complete = Set<Header>(), incomplete = Map<Header, Assembly>()
  for header, group in parts.group_by(received => received.header) {
    arrived = Assembly.of(header.part_count, group)
    if arrived.is_complete() { complete.add(header) } else { incomplete[header] = arrived }
  }

  newest_complete = complete.keys().map(header => header.sequence).max()
  Arrivals { complete, incomplete, newest_complete }
}

pub fn Arrivals.is_complete(self, bulletin: Header) -> Bool { @complete.has(bulletin) }

pub fn Arrivals.is_superseded(self, bulletin: Header) -> Bool {
  @newest_complete is some(newest) and newest > bulletin.sequence
}

// Returns the incomplete bulletins that still matter, oldest first. One that has expired is among
// them, since a closure in its missing parts would hold back an older opening.
pub fn Arrivals.awaited(self) -> List<(Header, Assembly)> {
  @incomplete
    .filter((header, _) => not @is_superseded(header))
    .into_list()
    .sorted_by(((header, _)) => header)
}
