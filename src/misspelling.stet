// Finds the names in updates that the last full bulletin lacks, since they may be misspelled.
import ./assembly { Arrivals }
import ./runs { RunName }
import ./wire { Part, Sequence }

// Returns the highest number of a complete full bulletin, expired or not.
fn last_full(parts: [Part], arrivals: Arrivals) -> Sequence? {
  parts
    .filter_map(Part { header, .. } => {
      if header.kind == :full and arrivals.is_complete(header) { header.sequence } else { none }
    })
    .max()
}

// A run that an update names, and that the full bulletin with this number doesn't list.
pub data Unlisted { run: RunName, sequence: Sequence }

// Returns each such run once, in order of name.
pub fn unlisted_runs(parts: [Part], arrivals: Arrivals) -> List<Unlisted> {
  sequence = last_full(parts, arrivals) else return []
  var unlisted = Set<RunName>()
  for Part { header, entries, .. } in parts {
    if header.kind == :update and header.sequence > sequence {
      for entry in entries { unlisted.add(entry.run) }
    }
  }

  for Part { header, entries, .. } in parts {
    if header.kind == :full and header.sequence == sequence and arrivals.is_complete(header) {
      for entry in entries { unlisted.swap_remove(entry.run) }
    }
  }

  unlisted.into_list().sorted().map(run => Unlisted { run, sequence })
}
