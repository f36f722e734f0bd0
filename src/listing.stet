// Reads a bulletin as a patroller writes it, with a line such as "closed North Face" for each run.
import ./runs { Entry, RunName, State }

pub table Mistake | message: LogLine {
  bad_state       | "expected open or closed, and then a run's name"
  bad_name        | "a run's name needs 1 to 40 characters: A to Z, digits, spaces and hyphens"
  repeated_run    | "this run is already listed"
}

pub data BadLine { line_number: Int, mistake: Mistake }

fn parse_entry(line: Str) -> Entry {
  word = line.words().first() else fail Mistake.bad_state
  state = State.from_name(word.lower_ascii()) else fail Mistake.bad_state
  run = runs.normalize_name(line.trim().trim_prefix(word)) else fail Mistake.bad_name
  Entry { state, run }
}

pub fn parse(text: Str) -> List<Entry> {
  var entries = List<Entry>(), listed = Set<RunName>()
  for index, line in text.lines() {
    if line.is_blank() { continue }
    line_number = index + 1
    entry = parse_entry(line) catch mistake { fail BadLine { line_number, mistake } }
    if not listed.add(entry.run) { fail BadLine { line_number, mistake: :repeated_run } }
    entries.push(entry)
  }

  entries
}
