// Reads a bulletin as a patroller writes it, with a line such as "closed North Face" for each run.
part proofs/listing

import ./padding
import ./runs { Entry, RunName, State }
import ./wording { gives_state, is_valid_name, means, run_named }

pub table Mistake | message: LogLine {
  bad_state       | "expected open or closed, and then a run's name"
  bad_name        | "a run's name needs 1 to 40 characters: A to Z, digits, spaces and hyphens"
  repeated_run    | "this run is already listed"
}

pub data BadLine { line_number: Int, mistake: Mistake }

spec fn has_state(line: [u8]) -> Bool { gives_state(line, :open) or gives_state(line, :closed) }

fn parse_entry(line: Str) -> Entry {
  claim if succeeds { means(line, result) }
  claim (fails :bad_state) == not has_state(line)
  claim (fails :bad_name) == (has_state(line) and not is_valid_name(run_named(line)))
  claim never fails :repeated_run

  proof first_word_starts_line(line)
  word = line.words().first() else fail Mistake.bad_state
  state = State.from_name(word.lower_ascii()) else fail Mistake.bad_state
  run = runs.normalize_name(line.trim().trim_prefix(word)) else fail Mistake.bad_name
  Entry { state, run }
}

// The line that's blamed really has that mistake.
spec fn is_fair(blamed: BadLine, lines: [Str]) -> Bool {
  line = lines.get(blamed.line_number - 1) else return false
  not line.is_blank() and match blamed.mistake {
    :bad_state => not has_state(line)
    :bad_name => not is_valid_name(run_named(line))
    :repeated_run => any earlier in lines[..blamed.line_number - 1] {
      not earlier.is_blank() and run_named(earlier) == run_named(line)
    }
  }
}

spec fn has_entry_for_each(entries: [Entry], lines: [Str]) -> Bool {
  written = lines.filter(line => not line.is_blank())
  entries.size == written.size and every at, entry in entries { means(written[at], entry) }
}

fn unpadded_lines(text: Str) -> List<Str> {
  // The claims on `parse` rest on this, so it mustn't drop or move a line.
  claim result.size == text.lines().size
  claim every at, line in text.lines() { result[at] == padding.strip(line) }

  text.lines().map(line => padding.strip(line))
}

pub fn parse(text: Str) -> List<Entry> {
  claim if succeeds { has_entry_for_each(result, unpadded_lines(text)) }
  claim if succeeds { result.all_distinct(entry => entry.run) }
  claim if fails blamed { is_fair(blamed, unpadded_lines(text)) }

  var entries = List<Entry>(), listed = Set<RunName>()
  lines = unpadded_lines(text)
  for index, line in lines {
    // Each line so far has become one entry, and `listed` has just their runs.
    invariant has_entry_for_each(entries, lines[..index])
    invariant every it in entries { listed.has(it.run) }
    invariant every run in listed {
      any earlier in lines[..index] { not earlier.is_blank() and run == run_named(earlier) }
    }

    if line.is_blank() { continue }
    line_number = index + 1
    entry = parse_entry(line) catch mistake { fail BadLine { line_number, mistake } }
    if not listed.add(entry.run) { fail BadLine { line_number, mistake: :repeated_run } }
    entries.push(entry)
  }

  entries
}
