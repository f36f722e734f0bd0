import cli
import io
import ./encoder
import ./listing
import ./wire

// Sends ski run bulletins over a link that carries 160 characters at a time.
type Command =
  // turn "open NAME" and "closed NAME" lines into parts
  | encode(file: cli.FileOrDash?, EncodeOptions)

data EncodeOptions {
  sequence: wire.Sequence,  // the bulletin's number, higher than any sent before
  expires: wire.Expiry,     // when it expires, such as 2027-01-06T16:00:00Z
}

Command is cli.Cli
EncodeOptions is cli.Cli { sequence as "--sequence N", expires as "--expires TIME" }

const exit_bad_input: u8 = 1
const exit_unreadable: u8 = 2
const exit_output_lost: u8 = 3

fn print(text: Str) -> u8 {
  io.with_stdout(add => add(text)) catch e {
    return io.report(exit_output_lost, "piste: the output is incomplete: {e}")
  }

  0
}

fn encode(input: Path?, options: EncodeOptions) -> u8 {
  bytes = io.reader_or_stdin(input).read_all()
  entries = listing.parse(bytes.utf8_lossy()) catch e {
    return io.report(exit_bad_input, "piste: line {e.line_number}: {e.mistake.message}")
  }

  if entries.is_empty() {
    return io.report(exit_bad_input, "piste: the bulletin lists no runs")
  }

  parts = encoder.split(options.sequence, options.expires, entries)
  print(parts.map(each_part => "{each_part.line()}\n").join(""))
}

fn main() -> u8 {
  command = cli.read<Command>("piste") catch e { return cli.report(e) }
  match command {
    :encode(file, options) => encode(file?.path(), options)
  } catch e {
    io.report(exit_unreadable, "piste: {e}")
  }
}
