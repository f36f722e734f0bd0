// Finds the names in updates that the last full bulletin lacks, since they may be misspelled.
part of assembly

// A run that an update names, and that the full bulletin with this number doesn't list.
pub data Unlisted { run: RunName, sequence: Sequence }

// Returns each such run once, in order of name.
pub fn Arrivals.unlisted_runs(self) -> List<Unlisted> {
  claim every it: Unlisted {
    result.has(it)
      == (is_last_full(@parts, it.sequence) and is_unlisted(@parts, it.run, it.sequence))
  }

  claim every at in 1..result.size { result[at - 1].run < result[at].run }

  sequence = @last_full else return []
  var unlisted = Set<RunName>()
  for at, Part { header, entries, .. } in @parts {
    invariant every run: RunName {
      unlisted.has(run) == any update in @parts[..at] {
        update.header.kind == :update and update.header.sequence > sequence and names(update, run)
      }
    }

    if header.kind == :update and header.sequence > sequence {
      spec before = unlisted
      for done, entry in entries {
        invariant every run: RunName {
          unlisted.has(run) == (before.has(run) or any it in entries[..done] { it.run == run })
        }

        unlisted.add(entry.run)
      }
    }
  }

  spec named = unlisted
  for at, Part { header, entries, .. } in @parts {
    invariant every run: RunName {
      unlisted.has(run)
        == (named.has(run) and not any full in @parts[..at] {
          is_whole_full(@parts, full.header, sequence) and names(full, run)
        })
    }

    if header.kind == :full and header.sequence == sequence and @is_complete(header) {
      spec before = unlisted
      for done, entry in entries {
        invariant every run: RunName {
          unlisted.has(run) == (before.has(run) and not any it in entries[..done] { it.run == run })
        }

        unlisted.swap_remove(entry.run)
      }
    }
  }

  prove every run: RunName { unlisted.has(run) == is_unlisted(@parts, run, sequence) }
  unlisted.into_list().sorted().map(run => Unlisted { run, sequence })
}
