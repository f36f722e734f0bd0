// These tests run the real main on a simulated machine.
import server/scenarios { CommandResult, run_command, start_command }

const morning_runs = """
  open Bunny Hill
  closed North Face
  open Lower Meadow
  open Sunrise Bowl
  closed Devils Elbow
  open Timberline Traverse
  open Home Run
  open Ridge
  open Powder Keg
  """

// These were worked out from FORMAT.md, with zlib for the tag and the checksums.
const morning_1 = "PS1 42 1/2 2027-01-06T16:00:00Z 98e516f4 -north-face -devils-elbow +bunny-hill +lower-meadow +sunrise-bowl +timberline-traverse +home-run +ridge 27484467\n"
const morning_2 = "PS1 42 2/2 2027-01-06T16:00:00Z 98e516f4 +powder-keg e8c4e653\n"

const encode_morning = "encode --sequence 42 --expires 2027-01-06T16:00:00Z"

fn with_tool(scene: fn()) {
  scenarios.run(main, autostart: false, files: [("runs.txt", morning_runs)], scene)
}

fn refusal(exit_code: u8, message: Str) -> CommandResult {
  CommandResult { exit_code, stderr: "piste: {message}\n" }
}

test "encode reads a file or standard input, and prints a part on each line" with scenarios {
  with_tool(() => {
    expected = CommandResult { stdout: morning_1 + morning_2 }
    expect run_command("{encode_morning} runs.txt") == expected
    expect run_command(encode_morning, input: morning_runs) == expected
    expect run_command("{encode_morning} -", input: morning_runs) == expected
    expect run_command("encode --sequence 42 --expires 2027-01-06T17:00:00+01:00 runs.txt")
      == expected
  })
}

test "encode prints no parts for a bulletin with a mistake" with scenarios {
  with_tool(() => {
    expect run_command(encode_morning, input: "open a\nshut b\n")
      == refusal(1, "line 2: expected open or closed, and then a run's name")
    expect run_command(encode_morning, input: concat(["open a", [u8(0xff)]])) == refusal(
      1,
      "line 1: a run's name needs 1 to 40 characters: A to Z, digits, spaces and hyphens",
    )
    expect run_command(encode_morning, input: "open a\nclosed A\n")
      == refusal(1, "line 2: this run is already listed")
    expect run_command(encode_morning, input: "\n") == refusal(1, "the bulletin lists no runs")
    expect run_command("{encode_morning} x") == refusal(2, "\"x\": no such file or folder")
  })
}

test "encode refuses options that a part can't carry" with scenarios {
  with_tool(() => {
    options = each(
      "--sequence -1 --expires 2027-01-06T16:00:00Z",
      "--sequence 9223372036854775808 --expires 2027-01-06T16:00:00Z",
      "--sequence 1 --expires 2027-01-06T16:00:00.5Z",
      "--sequence 1 --expires +010000-01-01T00:00:00Z",
      "--sequence 1 --expires 2027-01-06T16:00:00",
      "--sequence 1",
    )
    outcome = run_command("encode {options} runs.txt")
    expect outcome.exit_code == 2 and outcome.stdout == ""
  })
}

test "a reader that goes away ends the tool with 141" with scenarios {
  with_tool(() => {
    process = start_command("{encode_morning} runs.txt")
    process.close_output()
    expect process.wait_for_exit(1m) == 141
  })
}
