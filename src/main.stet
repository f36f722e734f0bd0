must only panic explicitly

import cli
import io
import system
import ./board
import ./encoder
import ./inbox { Inbox }
import ./listing
import ./pruning
import ./report
import ./wire { Part }

// Sends ski run bulletins over a link that carries 160 characters at a time.
type Command =
  // turn "open NAME" and "closed NAME" lines into parts
  | encode(file: cli.FileOrDash?, EncodeOptions)
  // print each run's status from the parts that were received
  | status(file: cli.FileOrDash?, StatusOptions)
  // print the parts that were received, without repeats, other text, or
  // expired parts that are numbered below a complete full bulletin
  | prune(file: cli.FileOrDash?, PruneOptions)

data EncodeOptions {
  sequence: wire.Sequence,  // the bulletin's number, higher than any sent before
  expires: wire.Expiry,     // when it expires, such as 2027-01-06T16:00:00Z
  update: Bool,             // speak only for the listed runs; N has to be one above the last sent
}

data StatusOptions {
  at: Moment,  // the time to report on, such as 2027-01-06T09:30:00Z
}

data PruneOptions {
  at: Moment,  // the time that decides what has expired, such as 2027-01-06T09:30:00Z
}

Command is cli.Cli
EncodeOptions is cli.Cli { sequence as "--sequence N", expires as "--expires TIME" }
StatusOptions is cli.Cli { at as "--at TIME" }
PruneOptions is cli.Cli { at as "--at TIME" }

const exit_bad_input: u8 = 1
const exit_unreadable: u8 = 2
const exit_output_lost: u8 = 3

fn print(text: Str) -> u8 {
  io.with_stdout(add => add(text)) catch e {
    return io.report(exit_output_lost, "piste: the output is incomplete: {e}")
  }

  0
}

fn print_parts(parts: [Part]) -> u8 {
  print(parts.map(each_part => "{each_part.line()}\n").join(""))
}

fn encode(input: Path?, options: EncodeOptions) -> u8 {
  bytes = io.reader_or_stdin(input).read_all()
  entries = listing.parse(bytes.utf8_lossy()) catch e {
    return io.report(exit_bad_input, "piste: line {e.line_number}: {e.mistake.message}")
  }

  if entries.is_empty() {
    return io.report(exit_bad_input, "piste: the bulletin lists no runs")
  }

  kind: wire.Kind = if options.update { :update } else { :full }
  print_parts(encoder.split(kind, options.sequence, options.expires, entries))
}

// The valid parts in the input, each once, in the order in which they first arrived.
data Received { parts: List<Part>, has_rejects: Bool }

fn receive(input: Path?) -> Received {
  var received = Inbox.new(), has_rejects = false, line_number = 0

  // Lines have no limit here, since an overlong one mustn't hide the closures in it or after it.
  io.reader_or_stdin(input).each_line(line => {
    line_number += 1
    verdict = received.add(line)
    if verdict != :accepted { has_rejects = true }
    match verdict {
      :accepted => {}
      :partly_rejected =>
        Log.line("piste: line {line_number} is partly rejected: some of it isn't a valid part")
      :rejected(reason) => Log.line("piste: line {line_number} is rejected: {reason.message}")
    }
  })

  Received { parts: received.into_parts(), has_rejects }
}

fn show_status(input: Path?, options: StatusOptions) -> u8 {
  received = receive(input)
  for warning in report.warnings(received.parts) {
    Log.line("piste: {system.unquoted_line(warning)}")
  }

  exit_code = print(report.board_text(board.rows(received.parts, options.at)))
  if exit_code == 0 and received.has_rejects { exit_bad_input } else { exit_code }
}

// Clearing rejected lines is the job. But if that's all there is, the inbox may only be unreadable,
// and an empty one mustn't take its place.
fn prune(input: Path?, options: PruneOptions) -> u8 {
  received = receive(input)
  if received.parts.is_empty() and received.has_rejects {
    return io.report(exit_bad_input, "piste: no valid parts, so nothing is pruned")
  }

  print_parts(pruning.kept_parts(received.parts, options.at))
}

fn main() -> u8 {
  command = cli.read<Command>("piste") catch e { return cli.report(e) }
  match command {
    :encode(file, options) => encode(file?.path(), options)
    :status(file, options) => show_status(file?.path(), options)
    :prune(file, options) => prune(file?.path(), options)
  } catch e {
    io.report(exit_unreadable, "piste: {e}")
  }
}
