// A plain model of what `status` and `prune` should print. It works from what the patrol meant and
// which lines got through, so it reads no part, and it mustn't import any of the program's modules.

pub data Bulletin {
  is_update: Bool,
  sequence: Int,
  until: Int,
  open: List<Text>,
  closed: List<Text>,
}

// A bulletin, with the lines that it was sent as.
pub data Sent { bulletin: Bulletin, lines: List<Text> }

// What got through of a bulletin. It keeps just the runs that those lines name.
data Heard { bulletin: Bulletin, arrived: List<Bool> }

// `rejections` has the start of each message about a line, without its reason.
pub data Expected { board: List<Text>, rejections: List<Text>, warnings: List<Text> }

pub fn time_at(hour: Int) -> Text { "2027-01-06T{hour.zero_pad(2)}:00:00Z" }

fn Sent.heard(self, input: [u8]) -> Heard {
  arrived = @lines.map(line => input.contains(line))
  text = @lines.filter(line => input.contains(line)).join("\n")
  open = @bulletin.open.filter(run => text.contains(" +{run} "))
  closed = @bulletin.closed.filter(run => text.contains(" -{run} "))
  Heard { bulletin: Bulletin { ..@bulletin, open, closed }, arrived }
}

fn Heard.is_whole(self) -> Bool { not @arrived.has(false) }

fn Bulletin.title(self) -> Text {
  "{if @is_update { "update" } else { "bulletin" }} {@sequence}"
}

fn Bulletin.names(self, run: Str) -> Bool { @open.has(run) or @closed.has(run) }

fn whole_above(sequence: Int, all_heard: [Heard]) -> List<Bulletin> {
  all_heard.filter(it => it.is_whole() and it.bulletin.sequence > sequence).map(it => it.bulletin)
}

fn Heard.is_superseded(self, run: Str, all_heard: [Heard]) -> Bool {
  whole_above(@bulletin.sequence, all_heard).any(newer => not newer.is_update or newer.names(run))
}

fn is_made_good(sequence: Int, all_heard: [Heard]) -> Bool {
  whole_above(sequence, all_heard).any(newer => not newer.is_update)
}

fn missing_numbers(all_heard: [Heard]) -> List<Int> {
  var missing = List<Int>()
  for number in 0..(all_heard.map(it => it.bulletin.sequence).max() else 0) {
    is_followed = all_heard.any(it => it.bulletin.is_update and it.bulletin.sequence == number + 1)
    if is_followed and all_heard.all(it => it.bulletin.sequence != number) { missing.push(number) }
  }

  missing
}

fn ending(run: Str, cited: Int, all_heard: [Heard]) -> Text {
  incomplete = all_heard
    .filter(
      it => not it.is_whole() and it.bulletin.sequence >= cited and not it.bulletin.open.has(run)
    )
    .sorted_by(it => it.bulletin.is_update)
    .map(it => (it.bulletin.sequence, "{it.bulletin.title()} is incomplete"))
  missing = missing_numbers(all_heard)
    .filter(number => number > cited)
    .map(number => (number, "bulletin {number} is missing"))
  highest_first = (incomplete + missing).sorted_by(it => -it.0)
  (_, words) = highest_first.first() else return ""
  ", but {words}"
}

// Returns the run's line with single spaces, or none if nothing was heard of it.
fn board_line(run: Str, all_heard: [Heard], hour: Int) -> Text? {
  newest_first = all_heard
    .filter(it => it.bulletin.names(run))
    .sorted_by(
      it => (
        -it.bulletin.sequence,
        it.bulletin.open.has(run),
        -it.bulletin.until,
        it.bulletin.is_update,
      )
    )
  current =
    newest_first.filter(it => hour < it.bulletin.until and not it.is_superseded(run, all_heard))
  closures = newest_first.filter(it => it.bulletin.closed.has(run))

  if current.first_where(it => it.bulletin.closed.has(run)) is some(Heard { bulletin, .. }) {
    return "{run} closed {bulletin.title()} expires {time_at(bulletin.until)}"
  }

  for heard in current {
    bulletin = heard.bulletin
    if heard.is_whole() and closures.all(it => it.bulletin.sequence < bulletin.sequence) {
      return "{run} open {bulletin.title()} expires {time_at(bulletin.until)}"
        + ending(run, bulletin.sequence, all_heard)
    }
  }

  last = try newest_first.first()
  reason = if last.is_superseded(run, all_heard) {
    "is superseded"
  } else if hour >= last.bulletin.until {
    "expired {time_at(last.bulletin.until)}"
  } else {
    "is incomplete"
  }

  "{run} unknown {last.bulletin.title()} {reason}"
}

fn Heard.warning(self) -> Text {
  var ranges = List<Text>(), done = 0
  for stretch in @arrived.chunks_by(it => it) {
    (first, last) = (done + 1, done + stretch.size)
    if not stretch[0] {
      ranges.push(if first == last { "{first}" } else { "{first}-{last}" })
    }

    done = last
  }

  "piste: {@bulletin.title()} is incomplete: missing {ranges.join(", ")} of {done}"
}

fn name_warnings(sorted_runs: [Text], all_heard: [Heard]) -> List<Text> {
  full = whole_above(-1, all_heard).filter(it => not it.is_update)
  last = full.map(it => it.sequence).max() else return []
  updates = all_heard.map(it => it.bulletin).filter(it => it.is_update and it.sequence > last)
  sorted_runs
    .filter(run => updates.any(it => it.names(run)))
    .filter(run => not full.any(it => it.sequence == last and it.names(run)))
    .map(run => "piste: {run} isn't in bulletin {last}")
}

fn rejection(line: [u8], sent_lines: [Text]) -> Text? {
  var rest = copy line
  for sent in sent_lines { rest = rest.replace(sent, " ") }
  if rest.utf8() is some(text) and text.is_blank() { return none }
  if rest == line { "rejected" } else { "partly rejected" }
}

// `all_sent` has each bulletin once.
pub fn expected(all_sent: [Sent], input: [u8], hour: Int) -> Expected {
  sent_lines = all_sent.flat_map(sent => sent.lines)
  var rejections = List<Text>()
  for index, line in input.split('\n').list() {
    if rejection(line, sent_lines) is some(words) {
      rejections.push("piste: line {index + 1} is {words}: ")
    }
  }

  all_heard = all_sent.map(sent => sent.heard(input)).filter(heard => heard.arrived.has(true))
  var warnings = all_heard
    .filter(heard => not heard.is_whole() and not is_made_good(heard.bulletin.sequence, all_heard))
    .map(heard => heard.warning())
  for number in missing_numbers(all_heard) {
    if not is_made_good(number, all_heard) { warnings.push("piste: bulletin {number} is missing") }
  }

  for number in Set.of(all_heard.map(it => it.bulletin.sequence)).keys().sorted() {
    is_shared = all_heard.count(it => it.bulletin.sequence == number) > 1
    if is_shared and not is_made_good(number, all_heard) {
      warnings.push("piste: more than one bulletin is numbered {number}")
    }
  }

  if all_heard.is_empty() {
    warnings.push("piste: no valid parts, so no run's status is known")
  }

  runs = Set.of(all_sent.flat_map(sent => sent.bulletin.open + sent.bulletin.closed)).keys()
  board = runs.sorted().filter_map(run => board_line(run, all_heard, hour))
  warnings += name_warnings(runs.sorted(), all_heard)
  Expected { board, rejections, warnings }
}

// Returns the lines that `prune` keeps, in the order in which they first arrived.
pub fn kept_lines(all_sent: [Sent], input: [u8], hour: Int) -> List<Text> {
  all_heard = all_sent.map(sent => sent.heard(input))
  all_sent
    .filter(it => hour < it.bulletin.until or not is_made_good(it.bulletin.sequence, all_heard))
    .flat_map(sent => sent.lines)
    .filter(line => input.contains(line))
    .sorted_by(line => input.find_bytes(line) else panic("it arrived"))
}
