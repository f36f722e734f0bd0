// Runs the real main on a simulated machine. Each command's tests are in commands/.
// Every helper, here and there, takes a time as an hour of 2027-01-06, in UTC.
import server/scenarios { CommandResult, run_command, start_command }
import ./commands/bulletins { encode_morning, morning_runs }
import ./model { time_at }

pub fn with_tool(scene: fn()) {
  scenarios.run(main, autostart: false, files: [("runs.txt", morning_runs)], scene)
}

pub fn encoded(sequence: Int, until: Int, runs: Str) -> Text {
  run_command("encode --sequence {sequence} --expires {time_at(until)}", input: runs).stdout
}

pub fn status_at(hour: Int, input: [u8]) -> CommandResult {
  run_command("status --at {time_at(hour)}", input)
}

pub fn prune_at(hour: Int, input: [u8]) -> CommandResult {
  run_command("prune --at {time_at(hour)}", input)
}

// The command succeeded, with these lines on standard output and no message.
pub fn printed(lines: Str) -> CommandResult { CommandResult { stdout: "{lines}\n" } }

pub fn message_only(exit_code: u8, message: Str) -> CommandResult {
  CommandResult { exit_code, stderr: "piste: {message}\n" }
}

pub fn partly_rejected(line_number: Int) -> Text {
  "piste: line {line_number} is partly rejected: some of it isn't a valid part\n"
}

pub const nothing_pruned = "piste: no valid parts, so nothing is pruned\n"

test "a reader that goes away ends the tool with 141" with scenarios {
  with_tool(() => {
    process = start_command("{encode_morning} runs.txt")
    process.close_output()
    expect process.wait_for_exit(1m) == 141
  })
}
