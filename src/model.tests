// A plain model of what `status` should print. It works from what the patrol meant and which lines
// got through, so it reads no part, and it mustn't import any of the program's modules.
import unicode

pub data Bulletin { sequence: Int, until: Int, open: List<Text>, closed: List<Text> }

// A bulletin, with the lines that it was sent as.
pub data Sent { bulletin: Bulletin, lines: List<Text> }

// What got through of a bulletin. It keeps just the runs that those lines name.
data Heard { bulletin: Bulletin, arrived: List<Bool> }

pub data Expected { board: List<Text>, rejected_lines: List<Int>, warnings: List<Text> }

pub fn time_at(hour: Int) -> Text { "2027-01-06T{hour.zero_pad(2)}:00:00Z" }

fn Sent.heard(self, inbox: [[u8]]) -> Heard {
  arrived = @lines.map(line => inbox.has(line.bytes))
  text = @lines.filter(line => inbox.has(line.bytes)).join("\n")
  open = @bulletin.open.filter(run => text.contains(" +{run} "))
  closed = @bulletin.closed.filter(run => text.contains(" -{run} "))
  Heard { bulletin: Bulletin { ..@bulletin, open, closed }, arrived }
}

fn Heard.is_whole(self) -> Bool { not @arrived.has(false) }

fn Heard.is_superseded(self, all_heard: [Heard]) -> Bool {
  all_heard.any(other => other.is_whole() and other.bulletin.sequence > @bulletin.sequence)
}

// Returns the run's line with single spaces, or none if nothing was heard of it.
fn board_line(run: Str, all_heard: [Heard], hour: Int) -> Text? {
  newest_first = all_heard
    .filter(it => it.bulletin.open.has(run) or it.bulletin.closed.has(run))
    .sorted_by(it => (-it.bulletin.sequence, it.bulletin.open.has(run), -it.bulletin.until))
  current = newest_first.filter(it => hour < it.bulletin.until and not it.is_superseded(all_heard))
  closures = newest_first.filter(it => it.bulletin.closed.has(run))

  if current.first_where(it => it.bulletin.closed.has(run)) is some(Heard { bulletin, .. }) {
    return "{run} closed bulletin {bulletin.sequence} expires {time_at(bulletin.until)}"
  }

  for heard in current {
    bulletin = heard.bulletin
    if heard.is_whole() and closures.all(it => it.bulletin.sequence < bulletin.sequence) {
      return "{run} open bulletin {bulletin.sequence} expires {time_at(bulletin.until)}"
    }
  }

  last = try newest_first.first()
  reason = if last.is_superseded(all_heard) {
    "is superseded"
  } else if hour >= last.bulletin.until {
    "expired {time_at(last.bulletin.until)}"
  } else {
    "is incomplete"
  }

  "{run} unknown bulletin {last.bulletin.sequence} {reason}"
}

fn Heard.warning(self) -> Text {
  var ranges = List<Text>(), done = 0
  for stretch in @arrived.chunks_by(it => it) {
    (first, last) = (done + 1, done + stretch.size)
    if not stretch[0] {
      ranges.push(if first == last { "{first}" } else { "{first}-{last}" })
    }

    done = last
  }

  "piste: bulletin {@bulletin.sequence} is incomplete: missing {ranges.join(", ")} of {done}"
}

fn unpadded(line: [u8]) -> [u8] {
  text = line.utf8() else return line
  unicode.trim_where(text, c => "{c}".is_blank()).bytes
}

// `all_sent` has each bulletin once.
pub fn expected(all_sent: [Sent], input: [u8], hour: Int) -> Expected {
  inbox = input.split('\n').map(unpadded)
  var rejected_lines = List<Int>()
  for index, line in inbox {
    was_sent = all_sent.any(sent => sent.lines.any(it => it.bytes == line))
    if not was_sent and not line.is_empty() { rejected_lines.push(index + 1) }
  }

  all_heard = all_sent.map(sent => sent.heard(inbox)).filter(heard => heard.arrived.has(true))
  var warnings = all_heard
    .filter(heard => not heard.is_whole() and not heard.is_superseded(all_heard))
    .map(heard => heard.warning())
  if all_heard.is_empty() {
    warnings.push("piste: no valid parts, so no run's status is known")
  }

  runs = Set.of(all_sent.flat_map(sent => sent.bulletin.open + sent.bulletin.closed)).keys()
  board = runs.sorted().filter_map(run => board_line(run, all_heard, hour))
  Expected { board, rejected_lines, warnings }
}
