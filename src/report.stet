// Words the board, and the warnings that go with it.
import unicode
import ./assembly { Arrivals, Assembly, Gap, Unlisted }
import ./board { Ending, Row }
import ./wire { Header, Kind, Part, Sequence }

fn title(kind: Kind, sequence: Sequence) -> Text {
  match kind {
    :full => "bulletin {sequence}"
    :update => "update {sequence}"
  }
}

fn ending_text(ending: Ending) -> Text {
  match ending.lack {
    :incomplete(kind) => ", but {title(kind, ending.sequence)} is incomplete"
    :missing => ", but {missing_warning(ending.sequence)}"
  }
}

fn cells(row: Row) -> List<Text> {
  bulletin = title(row.bulletin.kind, row.bulletin.sequence)
  expires = wire.expiry_text(row.bulletin.expires)
  ending = row.ending.map(ending_text) else ""
  match row.status {
    :open => [row.run, "open", "{bulletin} expires {expires}{ending}"]
    :closed => [row.run, "closed", "{bulletin} expires {expires}"]
    :unknown(:expired) => [row.run, "unknown", "{bulletin} expired {expires}"]
    :unknown(:superseded) => [row.run, "unknown", "{bulletin} is superseded"]
    :unknown(:incomplete) => [row.run, "unknown", "{bulletin} is incomplete"]
  }
}

pub fn board_text(rows: [Row]) -> Text { unicode.format_table(rows.map(cells), []) }

// Returns all of the warnings about these parts, in the order in which `status` gives them.
pub fn warnings(parts: [Part]) -> List<Text> {
  if parts.is_empty() { return ["no valid parts, so no run's status is known"] }

  arrivals = Arrivals.of(parts)
  arrivals.awaited().map(((bulletin, arrived)) => incomplete_warning(bulletin, arrived))
    + arrivals.missing_numbers().map(missing_warning)
    + arrivals.shared_numbers().map(shared_warning)
    + arrivals.unlisted_runs().map(unlisted_warning)
}

fn gap_text(gap: Gap) -> Text {
  if gap.first == gap.last { "{gap.first}" } else { "{gap.first}-{gap.last}" }
}

fn incomplete_warning(bulletin: Header, arrived: Assembly) -> Text {
  var reasons = List<Text>()
  gaps = arrived.gaps()
  if not gaps.is_empty() {
    reasons.push("missing {gaps.map(gap_text).join(", ")} of {bulletin.part_count}")
  }

  if arrived.has_conflict { reasons.push("two versions of one part differ") }
  "{title(bulletin.kind, bulletin.sequence)} is incomplete: {reasons.join(", and ")}"
}

fn missing_warning(sequence: Sequence) -> Text { "bulletin {sequence} is missing" }

fn shared_warning(sequence: Sequence) -> Text { "more than one bulletin is numbered {sequence}" }

fn unlisted_warning(unlisted: Unlisted) -> Text {
  "{unlisted.run} isn't in {title(:full, unlisted.sequence)}"
}
