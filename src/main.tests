// These tests run the real main on a simulated machine.
import crc
import random { Rng }
import server/scenarios { CommandResult, run_command, start_command }
import ./link
import ./model { Bulletin, Sent, time_at }
import ./samples { DrawnPart, draw_padding }

const morning_runs = """
  open Bunny Hill
  closed North Face
  open Lower Meadow
  open Sunrise Bowl
  closed Devils Elbow
  open Timberline Traverse
  open Home Run
  open Ridge
  open Powder Keg
  """

// These were worked out from FORMAT.md, with zlib for the tag and the checksums.
const morning_1 = "PS1 42 1/2 2027-01-06T16:00:00Z 98e516f4 -north-face -devils-elbow +bunny-hill +lower-meadow +sunrise-bowl +timberline-traverse +home-run +ridge 27484467\n"
const morning_2 = "PS1 42 2/2 2027-01-06T16:00:00Z 98e516f4 +powder-keg e8c4e653\n"

const encode_morning = "encode --sequence 42 --expires 2027-01-06T16:00:00Z"

fn with_tool(scene: fn()) {
  scenarios.run(main, autostart: false, files: [("runs.txt", morning_runs)], scene)
}

fn message_only(exit_code: u8, message: Str) -> CommandResult {
  CommandResult { exit_code, stderr: "piste: {message}\n" }
}

test "encode reads a file or standard input, and prints a part on each line" with scenarios {
  with_tool(() => {
    expected = CommandResult { stdout: morning_1 + morning_2 }
    expect run_command("{encode_morning} runs.txt") == expected
    expect run_command(encode_morning, input: morning_runs) == expected
    expect run_command("{encode_morning} -", input: morning_runs) == expected
    expect run_command("encode --sequence 42 --expires 2027-01-06T17:00:00+01:00 runs.txt")
      == expected
  })
}

test "encode --update prints parts that begin PU1" with scenarios {
  with_tool(() => {
    command = "encode --update --sequence 43 --expires 2027-01-06T12:00:00Z"
    expect run_command(command, input: "open Bunny Hill\nclosed North Face\n")
      == printed("PU1 43 1/1 2027-01-06T12:00:00Z a5854089 -north-face +bunny-hill 30ded87e")
  })
}

test "encode reads lists that were joined, each with its byte-order mark" with scenarios {
  with_tool(() => {
    joined = "\u{feff}" + morning_runs.replace("closed Devils", "\u{feff}closed Devils")
    expect run_command(encode_morning, input: joined)
      == CommandResult { stdout: morning_1 + morning_2 }
  })
}

test "encode prints no parts for a bulletin with a mistake" with scenarios {
  with_tool(() => {
    command = each("{encode_morning}", "{encode_morning} --update")
    expect run_command(command, input: "open a\nshut b\n")
      == message_only(1, "line 2: expected open or closed, and then a run's name")
    expect run_command(command, input: concat(["open a", [u8(0xff)]])) == message_only(
      1,
      "line 1: a run's name needs 1 to 40 characters: A to Z, digits, spaces and hyphens",
    )
    expect run_command(command, input: "open a\nclosed A\n")
      == message_only(1, "line 2: this run is already listed")
    expect run_command(command, input: "\n") == message_only(1, "the bulletin lists no runs")
    expect run_command("{command} x") == message_only(2, "\"x\": no such file or folder")
  })
}

test "encode refuses options that a part can't carry" with scenarios {
  with_tool(() => {
    options = each(
      "--sequence -1 --expires 2027-01-06T16:00:00Z",
      "--sequence 9223372036854775808 --expires 2027-01-06T16:00:00Z",
      "--sequence 1 --expires 2027-01-06T16:00:00.5Z",
      "--sequence 1 --expires +010000-01-01T00:00:00Z",
      "--sequence 1 --expires 2027-01-06T16:00:00",
      "--sequence 1",
    )
    outcome = run_command("{each("encode", "encode --update")} {options} runs.txt")
    expect outcome.exit_code == 2 and outcome.stdout == ""
  })
}

const morning_board = """
  bunny-hill           open    bulletin 42 expires 2027-01-06T16:00:00Z
  devils-elbow         closed  bulletin 42 expires 2027-01-06T16:00:00Z
  home-run             open    bulletin 42 expires 2027-01-06T16:00:00Z
  lower-meadow         open    bulletin 42 expires 2027-01-06T16:00:00Z
  north-face           closed  bulletin 42 expires 2027-01-06T16:00:00Z
  powder-keg           open    bulletin 42 expires 2027-01-06T16:00:00Z
  ridge                open    bulletin 42 expires 2027-01-06T16:00:00Z
  sunrise-bowl         open    bulletin 42 expires 2027-01-06T16:00:00Z
  timberline-traverse  open    bulletin 42 expires 2027-01-06T16:00:00Z

  """

fn status_at(hour: Str, input: [u8]) -> CommandResult {
  run_command("status --at 2027-01-06T{hour}:00Z", input)
}

fn encoded(sequence: Int, until: Str, runs: Str) -> Text {
  run_command("encode --sequence {sequence} --expires 2027-01-06T{until}:00Z", input: runs).stdout
}

test "status reads parts that are shuffled, repeated and padded" with scenarios {
  with_tool(() => {
    input = "{morning_2}\n  {morning_1.trim()} \r\n{morning_2.trim()}"
    expect status_at("09:00", input) == CommandResult { stdout: morning_board }

    scenarios.write_file("inbox.txt", input)
    expect run_command("status --at 2027-01-06T16:59:59+01:00 inbox.txt").stdout == morning_board
  })
}

test "a closure counts wherever its file comes, though it starts with a byte-order mark"
    with scenarios {
  with_tool(() => {
    opening = "\u{feff}" + encoded(1, "16:00", "open ridge")
    closure = "\u{feff}" + encoded(2, "16:00", "closed ridge")
    expect status_at("09:00", each(closure + opening, opening + closure))
      == CommandResult { stdout: "ridge  closed  bulletin 2 expires 2027-01-06T16:00:00Z\n" }
  })
}

test "a closure counts when it's pasted with no-break spaces around it" with scenarios {
  with_tool(() => {
    closure = encoded(2, "16:00", "closed ridge").replace("\n", "\u{a0}\n\u{a0}\n")
    expect status_at("09:00", encoded(1, "16:00", "open ridge") + closure)
      == CommandResult { stdout: "ridge  closed  bulletin 2 expires 2027-01-06T16:00:00Z\n" }
  })
}

test "only blanks are passed over in silence around a part" with scenarios {
  with_tool(() => {
    stray = each("x".bytes, "\u{0}".bytes, "\u{7f}".bytes, "é".bytes, [u8(0xa0)][..])
    (before, after) = each((stray, "".bytes), ("".bytes, stray))
    outcome = status_at("09:00", concat([before, "\u{a0}", morning_2.trim(), "\u{a0}", after]))
    expect outcome == CommandResult {
      exit_code: 1,
      stdout: "powder-keg  unknown  bulletin 42 is incomplete\n",
      stderr: partly_rejected(1) + "piste: bulletin 42 is incomplete: missing 1 of 2\n",
    }
  })
}

// Bulletin 41 opens Ridge and Bowl. Bulletin 42 closes Ridge, and is sent in one part or in two.
const all_of_41 = "PS1 41 1/1 2027-01-06T16:00:00Z 1b59c6b5 +ridge +bowl 0aa507a9"
const all_of_42 = "PS1 42 1/1 2027-01-06T16:00:00Z f4646355 -ridge +bowl a530b7f7"
const first_of_42 = "PS1 42 1/2 2027-01-06T16:00:00Z f4646355 -ridge 2973a79d"
const second_of_42 = "PS1 42 2/2 2027-01-06T16:00:00Z f4646355 +bowl 5b762f56"

const board_of_42 = """
  bowl   open    bulletin 42 expires 2027-01-06T16:00:00Z
  ridge  closed  bulletin 42 expires 2027-01-06T16:00:00Z

  """

fn partly_rejected(line_number: Int) -> Text {
  "piste: line {line_number} is partly rejected: some of it isn't a valid part\n"
}

test "parts that share a line with only white space all count, with no warning" with scenarios {
  with_tool(() => {
    input = each(
      "{all_of_41}\n{all_of_42}{all_of_42}",
      "{all_of_41}\r{second_of_42}\r{first_of_42}\r",
      " {first_of_42}\u{feff}{all_of_41}\u{a0}\t{second_of_42} ",
    )
    expect status_at("10:00", input) == CommandResult { stdout: board_of_42 }
  })
}

test "a part counts among other text, and its line is reported once" with scenarios {
  with_tool(() => {
    line = each(
      concat(["09:12 Patrol: {all_of_42}0 sent from my phone"]),
      concat(["PS1 42 2/2 2027-01-06T16:00:00", all_of_42]),
      concat([[u8(0xff)], first_of_42, [u8(0xc2)], second_of_42, [u8(0xa0)]]),
      concat(["PS1 ".repeat(500), all_of_42, " +ridge".repeat(500)]),
    )
    expect status_at("10:00", concat([all_of_41, "\r\r\n", line, "\n"]))
      == CommandResult { exit_code: 1, stdout: board_of_42, stderr: partly_rejected(2) }
  })
}

test "two damaged copies of a part on one line don't repair each other" with scenarios {
  with_tool(() => {
    line = all_of_42.replace("ridge", "ridgf") + all_of_42.trim_suffix("7")
    outcome = status_at("10:00", "{all_of_41}\n{line}\n")
    expect outcome.exit_code == 1
    expect outcome.stderr == "piste: line 2 is rejected: its checksum is wrong or missing\n"
    expect outcome.stdout.lines() == [
      "bowl   open  bulletin 41 expires 2027-01-06T16:00:00Z",
      "ridge  open  bulletin 41 expires 2027-01-06T16:00:00Z",
    ]
  })
}

test "a part that's cut off leaves its mark on the open rows" with scenarios {
  with_tool(() => {
    outcome = status_at("10:00", "{all_of_41}\nPS1 42 2/2 2027-01-06T16:00:00{first_of_42}\n")
    expect outcome.exit_code == 1 and outcome.stderr.starts_with(partly_rejected(2))
    expect outcome.stdout.lines() == [
      "bowl   open    bulletin 41 expires 2027-01-06T16:00:00Z, but bulletin 42 is incomplete",
      "ridge  closed  bulletin 42 expires 2027-01-06T16:00:00Z",
    ]
  })
}

test "an open row says that a newer bulletin is incomplete, unless that opens it" with scenarios {
  with_tool(() => {
    input = """
      PS1 41 1/1 2027-01-06T16:00:00Z a97290bc -chute +ridge +bowl b7e7783b
      PS1 42 2/2 2027-01-06T16:00:00Z 464f355c +bowl e4900114
      """
    outcome = status_at("10:00", input)
    expect outcome.exit_code == 0
    expect outcome.stderr == "piste: bulletin 42 is incomplete: missing 1 of 2\n"
    expect outcome.stdout.lines() == [
      "bowl   open    bulletin 41 expires 2027-01-06T16:00:00Z",
      "chute  closed  bulletin 41 expires 2027-01-06T16:00:00Z",
      "ridge  open    bulletin 41 expires 2027-01-06T16:00:00Z, but bulletin 42 is incomplete",
    ]
  })
}

test "an open row names the highest bulletin yet to open it, even if expired" with scenarios {
  with_tool(() => {
    input = """
      PS1 44 2/2 2027-01-06T09:00:00Z d47d5e10 +bowl 8fc90fb8
      PS1 41 1/1 2027-01-06T16:00:00Z 3ceca272 +ridge +bowl +chute e7cfb5a0
      PS1 43 2/2 2027-01-06T16:00:00Z 4e0d0c81 +chute c9b97e5b
      """
    outcome = status_at("10:00", input)
    expect outcome.exit_code == 0
    expect outcome.stdout.lines() == [
      "bowl   open  bulletin 41 expires 2027-01-06T16:00:00Z, but bulletin 43 is incomplete",
      "chute  open  bulletin 41 expires 2027-01-06T16:00:00Z, but bulletin 44 is incomplete",
      "ridge  open  bulletin 41 expires 2027-01-06T16:00:00Z, but bulletin 44 is incomplete",
    ]
  })
}

test "an open row names an incomplete bulletin of its own number, but no lower" with scenarios {
  with_tool(() => {
    input = """
      PS1 40 2/2 2027-01-06T16:00:00Z 3e167089 +ridge 569f85db
      {all_of_41}
      PS1 41 2/2 2027-01-06T16:00:00Z f4646355 +bowl b83f98f4
      """
    outcome = status_at("10:00", input)
    expect outcome.exit_code == 0
    expect outcome.stdout.lines() == [
      "bowl   open  bulletin 41 expires 2027-01-06T16:00:00Z",
      "ridge  open  bulletin 41 expires 2027-01-06T16:00:00Z, but bulletin 41 is incomplete",
    ]
  })
}

// Bulletin 42 closes Chute and Gully, and opens the rest. Updates follow it.
const full_42 =
  "PS1 42 1/1 2027-01-06T16:00:00Z 8313a1ad -chute -gully +bowl +glade +ridge a9fc3240"

const ridge_closed_43 = "PU1 43 1/1 2027-01-06T12:00:00Z 7465f067 -ridge 3386cc4a"
const meadow_opened_45 = "PU1 45 1/1 2027-01-06T16:00:00Z 5416548d +meadow 52a7c477"

fn printed(rows: Str) -> CommandResult { CommandResult { stdout: "{rows}\n" } }

test "an update closes one run, and leaves the others as they were" with scenarios {
  with_tool(() => {
    expect status_at("10:00", "{full_42}\n{ridge_closed_43}\n") == printed("""
      bowl   open    bulletin 42 expires 2027-01-06T16:00:00Z
      chute  closed  bulletin 42 expires 2027-01-06T16:00:00Z
      glade  open    bulletin 42 expires 2027-01-06T16:00:00Z
      gully  closed  bulletin 42 expires 2027-01-06T16:00:00Z
      ridge  closed  update 43 expires 2027-01-06T12:00:00Z
      """)
  })
}

test "an update reopens runs that a bulletin or an update closed" with scenarios {
  with_tool(() => {
    reopening = "PU1 44 1/1 2027-01-06T16:00:00Z e7c78212 +chute +ridge 59e1b55c"
    expect status_at("10:00", "{reopening}\n{ridge_closed_43}\n{full_42}\n") == printed("""
      bowl   open    bulletin 42 expires 2027-01-06T16:00:00Z
      chute  open    update 44 expires 2027-01-06T16:00:00Z
      glade  open    bulletin 42 expires 2027-01-06T16:00:00Z
      gully  closed  bulletin 42 expires 2027-01-06T16:00:00Z
      ridge  open    update 44 expires 2027-01-06T16:00:00Z
      """)
  })
}

test "the older word on a run doesn't come back when its update expires" with scenarios {
  with_tool(() => {
    update = "PU1 43 1/1 2027-01-06T12:00:00Z 587bbde9 -ridge +chute +glade 180d45cf"
    expect status_at("12:00", "{full_42}\n{update}\n") == printed("""
      bowl   open     bulletin 42 expires 2027-01-06T16:00:00Z
      chute  unknown  update 43 expired 2027-01-06T12:00:00Z
      glade  unknown  update 43 expired 2027-01-06T12:00:00Z
      gully  closed   bulletin 42 expires 2027-01-06T16:00:00Z
      ridge  unknown  update 43 expired 2027-01-06T12:00:00Z
      """)
  })
}

test "a complete full bulletin supersedes the updates below it" with scenarios {
  with_tool(() => {
    input = """
      {full_42}
      PU1 43 1/1 2027-01-06T16:00:00Z 10a8624e -gully -ridge 1da62cd0
      {meadow_opened_45}
      PS1 50 1/1 2027-01-06T16:00:00Z a275a02b -chute +bowl +glade +ridge 17be3c73
      """
    expect status_at("10:00", input) == printed("""
      bowl    open     bulletin 50 expires 2027-01-06T16:00:00Z
      chute   closed   bulletin 50 expires 2027-01-06T16:00:00Z
      glade   open     bulletin 50 expires 2027-01-06T16:00:00Z
      gully   unknown  update 43 is superseded
      meadow  unknown  update 45 is superseded
      ridge   open     bulletin 50 expires 2027-01-06T16:00:00Z
      """)
  })
}

test "an update and a full bulletin with one header don't complete each other" with scenarios {
  with_tool(() => {
    second = "PU1 43 2/2 2027-01-06T16:00:00Z a16ae0e8 +gully bc0413ce"
    input = """
      {full_42}
      {second} PS1 43 1/2 2027-01-06T16:00:00Z a16ae0e8 -ridge +chute cc42d2e1
      {second}
      PU1 43 1/1 2027-01-06T16:00:00Z a02195cc -glade -ridge abf55530
      """
    outcome = status_at("10:00", input)
    expect outcome.exit_code == 0
    expect outcome.stderr.lines() == [
      "piste: update 43 is incomplete: missing 1 of 2",
      "piste: bulletin 43 is incomplete: missing 2 of 2",
      "piste: more than one bulletin is numbered 43",
    ]
    expect outcome.stdout.lines() == [
      "bowl   open    bulletin 42 expires 2027-01-06T16:00:00Z, but bulletin 43 is incomplete",
      "chute  closed  bulletin 42 expires 2027-01-06T16:00:00Z",
      "glade  closed  update 43 expires 2027-01-06T16:00:00Z",
      "gully  closed  bulletin 42 expires 2027-01-06T16:00:00Z",
      "ridge  closed  bulletin 43 expires 2027-01-06T16:00:00Z",
    ]
  })
}

test "an update that's lost altogether leaves its mark on the older open rows" with scenarios {
  with_tool(() => {
    update = "PU1 44 1/1 2027-01-06T16:00:00Z 3b0b42f8 +chute f6461c96"
    outcome = status_at("10:00", "{full_42}\n{update}\n")
    expect outcome.exit_code == 0 and outcome.stderr == "piste: bulletin 43 is missing\n"
    expect outcome.stdout.lines() == [
      "bowl   open    bulletin 42 expires 2027-01-06T16:00:00Z, but bulletin 43 is missing",
      "chute  open    update 44 expires 2027-01-06T16:00:00Z",
      "glade  open    bulletin 42 expires 2027-01-06T16:00:00Z, but bulletin 43 is missing",
      "gully  closed  bulletin 42 expires 2027-01-06T16:00:00Z",
      "ridge  open    bulletin 42 expires 2027-01-06T16:00:00Z, but bulletin 43 is missing",
    ]
  })
}

test "a row has one ending, though one update is missing and another incomplete" with scenarios {
  with_tool(() => {
    half = "PU1 44 1/2 2027-01-06T16:00:00Z 59c2226f -ridge +chute +glade 9c66d13d"
    outcome = status_at("10:00", "{full_42}\n{half}\n{meadow_opened_45}\n")
    expect outcome.exit_code == 0
    expect outcome.stderr.lines() == [
      "piste: update 44 is incomplete: missing 2 of 2",
      "piste: bulletin 43 is missing",
      "piste: meadow isn't in bulletin 42",
    ]
    expect outcome.stdout.lines() == [
      "bowl    open    bulletin 42 expires 2027-01-06T16:00:00Z, but update 44 is incomplete",
      "chute   closed  bulletin 42 expires 2027-01-06T16:00:00Z",
      "glade   open    bulletin 42 expires 2027-01-06T16:00:00Z, but bulletin 43 is missing",
      "gully   closed  bulletin 42 expires 2027-01-06T16:00:00Z",
      "meadow  open    update 45 expires 2027-01-06T16:00:00Z",
      "ridge   closed  update 44 expires 2027-01-06T16:00:00Z",
    ]
  })
}

const short_42 = "PS1 42 1/1 2027-01-06T16:00:00Z edd95be2 -chute +bowl +north-face dfda93dd"

test "status warns of a misspelled update, and the rows stay as they were" with scenarios {
  with_tool(() => {
    update = "PU1 43 1/1 2027-01-06T16:00:00Z ac844858 -northface cb538827"
    outcome = status_at("10:00", "{short_42}\n{update}\n")
    expect outcome.exit_code == 0 and outcome.stderr == "piste: northface isn't in bulletin 42\n"
    expect outcome.stdout.lines() == [
      "bowl        open    bulletin 42 expires 2027-01-06T16:00:00Z",
      "chute       closed  bulletin 42 expires 2027-01-06T16:00:00Z",
      "north-face  open    bulletin 42 expires 2027-01-06T16:00:00Z",
      "northface   closed  update 43 expires 2027-01-06T16:00:00Z",
    ]
  })
}

// Makes a line from a part's first fields and its entries, as in "PU1 43 1/2" and "-ridge +bowl".
fn line_of(head: Str, until: Str, entries: Str) -> Text {
  body = "{head} 2027-01-06T{until}:00Z 00c0ffee {entries}"
  "{body} {crc.crc32(0, body).hex(8)}\n"
}

test "each unlisted run is warned of once, last and by name, expired or not" with scenarios {
  with_tool(() => {
    input = line_of("PS1 0 1/1", "09:00", "-chute +bowl")
      + line_of("PU1 1 1/1", "09:00", "-zigzag +chute +glade")
      + line_of("PU1 3 1/2", "16:00", "-glade -bowl +alley")
    outcome = status_at("10:00", input)
    expect outcome.exit_code == 0
    expect outcome.stderr.lines() == [
      "piste: update 3 is incomplete: missing 2 of 2",
      "piste: bulletin 2 is missing",
      "piste: alley isn't in bulletin 0",
      "piste: glade isn't in bulletin 0",
      "piste: zigzag isn't in bulletin 0",
    ]
  })
}

test "only the complete full bulletins with the highest number list a run" with scenarios {
  with_tool(() => {
    input = line_of("PS1 6 1/1", "16:00", "+older")
      + line_of("PS1 7 1/1", "16:00", "+first")
      + line_of("PS1 7 1/1", "15:00", "-rival")
      + line_of("PS1 7 1/2", "16:00", "+partial")
      + line_of("PU1 7 1/1", "16:00", "+level +unchecked")
      + line_of("PU1 8 1/1", "16:00", "-older -first -rival -partial -level -newer")
      + line_of("PS1 9 1/2", "16:00", "+newer +unchecked")
    expect status_at("10:00", input).stderr.lines() == [
      "piste: bulletin 7 is incomplete: missing 2 of 2",
      "piste: bulletin 9 is incomplete: missing 2 of 2",
      "piste: more than one bulletin is numbered 7",
      "piste: level isn't in bulletin 7",
      "piste: newer isn't in bulletin 7",
      "piste: older isn't in bulletin 7",
      "piste: partial isn't in bulletin 7",
    ]
  })
}

test "no name is warned of without a complete full bulletin" with scenarios {
  with_tool(() => {
    update = line_of("PU1 1 1/1", "16:00", "-ridge")
    expect status_at("10:00", update).stderr == "piste: bulletin 0 is missing\n"
    expect status_at("10:00", line_of("PS1 0 1/2", "16:00", "+bowl") + update).stderr
      == "piste: bulletin 0 is incomplete: missing 2 of 2\n"
  })
}

const bowl_open_42 = "PS1 42 1/1 2027-01-06T16:00:00Z 63008360 -chute +bowl +ridge 32441d05"

test "status warns of a number that's used twice, and the rows stay as they were" with scenarios {
  with_tool(() => {
    shortened = "PS1 42 1/1 2027-01-06T12:00:00Z 63008360 -chute +bowl +ridge 5c174bba"
    outcome = status_at("13:00", "{bowl_open_42}\n{shortened}\n")
    expect outcome.exit_code == 0
    expect outcome.stderr == "piste: more than one bulletin is numbered 42\n"
    expect outcome.stdout.lines() == [
      "bowl   open    bulletin 42 expires 2027-01-06T16:00:00Z",
      "chute  closed  bulletin 42 expires 2027-01-06T16:00:00Z",
      "ridge  open    bulletin 42 expires 2027-01-06T16:00:00Z",
    ]
  })
}

test "any field of the header makes a second bulletin, but a repeat doesn't" with scenarios {
  with_tool(() => {
    first = line_of("PS1 42 1/1", "16:00", "+bowl")
    (second, count) = each(
      (line_of("PU1 42 1/1", "16:00", "+bowl"), 1),
      (line_of("PS1 42 1/2", "16:00", "+bowl"), 1),
      (line_of("PS1 42 1/1", "09:00", "+bowl"), 1),
      ("{bowl_open_42}\n", 1),
      (first, 0),
      (line_of("PS1 042 01/01", "16:00", "+bowl"), 0),
      (line_of("PS1 42 1/1", "16:00", "-bowl"), 0),
    )
    expect status_at("10:00", first + second).stderr.count("is numbered 42\n") == count
  })
}

test "each shared number is warned of once, lowest first, between holes and names" with scenarios {
  with_tool(() => {
    input = line_of("PU1 10 1/1", "16:00", "-bowel")
      + line_of("PU1 10 1/1", "09:00", "-bowl")
      + line_of("PS1 10 1/2", "09:00", "-bowl")
      + line_of("PS1 7 1/1", "16:00", "-bowl")
      + line_of("PU1 7 1/1", "16:00", "-bowl")
      + line_of("PS1 8 1/1", "09:00", "+bowl")
      + line_of("PU1 8 1/1", "09:00", "+bowl")
    outcome = status_at("10:00", input)
    expect outcome.exit_code == 0
    expect outcome.stderr.lines() == [
      "piste: bulletin 10 is incomplete: missing 2 of 2",
      "piste: bulletin 9 is missing",
      "piste: more than one bulletin is numbered 8",
      "piste: more than one bulletin is numbered 10",
      "piste: bowel isn't in bulletin 8",
    ]
    expect prune_at("10:00", input) == CommandResult { stdout: input }
  })
}

test "a damaged part is reported, and the bulletin then only closes runs" with scenarios {
  with_tool(() => {
    outcome = status_at("09:00", morning_2.replace("keg", "kog") + morning_1)
    expect outcome.exit_code == 1
    expect outcome.stderr.lines() == [
      "piste: line 1 is rejected: its checksum is wrong or missing",
      "piste: bulletin 42 is incomplete: missing 2 of 2",
    ]
    expect outcome.stdout.lines() == [
      "bunny-hill           unknown  bulletin 42 is incomplete",
      "devils-elbow         closed   bulletin 42 expires 2027-01-06T16:00:00Z",
      "home-run             unknown  bulletin 42 is incomplete",
      "lower-meadow         unknown  bulletin 42 is incomplete",
      "north-face           closed   bulletin 42 expires 2027-01-06T16:00:00Z",
      "ridge                unknown  bulletin 42 is incomplete",
      "sunrise-bowl         unknown  bulletin 42 is incomplete",
      "timberline-traverse  unknown  bulletin 42 is incomplete",
    ]
  })
}

test "no noise changes the board" (before: List<u8>, between: List<u8>) with scenarios {
  with_tool(() => {
    input = concat([before, "\n", morning_1, "x".repeat(161), between, "\n", morning_2])
    outcome = status_at("09:00", input)
    expect outcome.exit_code == 1 and outcome.stdout == morning_board
  })
}

test "status says why a run is unknown" with scenarios {
  with_tool(() => {
    input = encoded(1, "16:00", "open a\nopen b") + encoded(2, "12:00", "open b")
    expect status_at("12:00", input).stdout.lines() == [
      "a  unknown  bulletin 1 is superseded",
      "b  unknown  bulletin 2 expired 2027-01-06T12:00:00Z",
    ]
  })
}

test "a mistyped high number hides later bulletins, until one is numbered above it" with scenarios {
  with_tool(() => {
    input = encoded(420, "16:00", "open ridge") + encoded(43, "16:00", "closed ridge")
    expect status_at("09:00", input)
      == CommandResult { stdout: "ridge  open  bulletin 420 expires 2027-01-06T16:00:00Z\n" }
    expect status_at("09:00", input + encoded(421, "16:00", "closed ridge"))
      == CommandResult { stdout: "ridge  closed  bulletin 421 expires 2027-01-06T16:00:00Z\n" }
  })
}

test "a bulletin holds until the instant that it expires" with scenarios {
  with_tool(() => {
    input = morning_1 + morning_2
    expect run_command("status --at 2027-01-06T15:59:59.999999Z", input).stdout == morning_board
    for at in ["2027-01-06T16:00:00Z", "2027-01-06T09:00:00-07:00", "9999-12-31T23:59:59Z"] {
      expect run_command("status --at {at}", input).stdout.count(" unknown  bulletin 42 expired ")
        == 9
    }
  })
}

test "two bulletins sent under one number don't complete each other" with scenarios {
  with_tool(() => {
    rival = encoded(42, "16:00", morning_runs.replace("Ridge", "Gully")).lines()[1].trim()
    outcome = status_at("09:00", morning_1 + rival)
    expect outcome.exit_code == 0 and outcome.stdout.count(" unknown ") == 7
    expect status_at("09:00", "{rival}\n{morning_1}") == outcome
  })
}

test "status says which parts to ask for again" with scenarios {
  with_tool(() => {
    sent = encoded(7, "16:00", List.filled_by(12, n => "open {"x".repeat(38)}{n}").join("\n"))
    expect status_at("09:00", "{sent.lines()[1]}\n{sent.lines()[5]}").stderr
      == "piste: bulletin 7 is incomplete: missing 1, 3-5 of 6\n"

    first = Part.parse(morning_1.trim())
    rival = Part { ..first, entries: first.entries[1..] }
    expect status_at("09:00", morning_1 + morning_2 + rival.line()).stderr
      == "piste: bulletin 42 is incomplete: two versions of one part differ\n"
  })
}

test "two versions of one part don't hide that another is missing" with scenarios {
  with_tool(() => {
    first = Part.parse(morning_1.trim())
    rival = Part { ..first, entries: first.entries[1..] }
    expect status_at("09:00", morning_1 + rival.line()).stderr
      == "piste: bulletin 42 is incomplete: missing 2 of 2, and two versions of one part differ\n"
  })
}

test "status with no parts, no file or no time" with scenarios {
  with_tool(() => {
    expect status_at("09:00", "") == message_only(0, "no valid parts, so no run's status is known")
    expect run_command("status --at 2027-01-06T09:00:00Z x")
      == message_only(2, "\"x\": no such file or folder")
    expect run_command("status", input: morning_1) == message_only(2, "--at is needed (see --help)")
  })
}

fn prune_at(hour: Str, input: [u8]) -> CommandResult {
  run_command("prune --at 2027-01-06T{hour}:00Z", input)
}

const north_face_closed_43 = "PU1 43 1/1 2027-01-06T16:00:00Z 6dec05dd -north-face df7e61e0"
const stale_half_of_40 = "PS1 40 1/2 2027-01-05T16:00:00Z 73e5085f -bowl +chute dd293a2b"

test "prune leaves out yesterday's parts, and doesn't change the file" with scenarios {
  with_tool(() => {
    input = """
      {stale_half_of_40}
      PS1 40 2/2 2027-01-05T16:00:00Z 73e5085f +meadow +north-face a76ffedd
      PU1 41 1/1 2027-01-05T16:00:00Z 37c661b7 -meadow 933e32ea
      {short_42}

      """
    scenarios.write_file("inbox.txt", input)
    expect run_command("prune --at 2027-01-06T10:00:00Z inbox.txt") == printed(short_42)
    expect scenarios.read_file("inbox.txt") == input
    expect run_command("prune --at 2027-01-06T10:00:00Z -", input) == printed(short_42)
    expect prune_at("16:00", input) == printed(short_42)
  })
}

test "prune prints each part once, where it first arrived" with scenarios {
  with_tool(() => {
    first = "PS1 42 1/2 2027-01-06T16:00:00Z 156f92c4 -chute -gully 3dbe6276"
    second = "PS1 42 2/2 2027-01-06T16:00:00Z 156f92c4 +bowl +north-face 777a7791"
    update = north_face_closed_43
    input = "{update}\n{second}\n{stale_half_of_40}\n{update}\n{first}\n{second}\n"
    expect prune_at("10:00", input) == printed("{update}\n{second}\n{first}")
  })
}

test "prune clears other text and reports it, but exits 0" with scenarios {
  with_tool(() => {
    input = """
      09:12 Patrol: {short_42}{north_face_closed_43}
      {north_face_closed_43.replace("north", "nort")}

      see you at the hut

      """
    expect prune_at("10:00", input) == CommandResult {
      stdout: "{short_42}\n{north_face_closed_43}\n",
      stderr: partly_rejected(1)
        + "piste: line 2 is rejected: its checksum is wrong or missing\n"
        + "piste: line 4 is rejected: its checksum is wrong or missing\n",
    }
  })
}

test "prune keeps a superseded part until the instant that it expires" with scenarios {
  with_tool(() => {
    expired = "PS1 40 1/1 2027-01-06T10:00:00Z a721210b -bowl +chute 4a611ccc"
    superseded = "PS1 41 1/1 2027-01-06T10:00:01Z 481c84eb +bowl +chute 90b6016a"
    expect prune_at("10:00", "{expired}\n{superseded}\n{short_42}\n")
      == printed("{superseded}\n{short_42}")
  })
}

test "prune drops leading zeros, and gives no warning of what's missing" with scenarios {
  with_tool(() => {
    padded = "PU1 044 02/2 2027-01-06T16:00:00Z a721210b +chute c37b39e3"
    plain = "PU1 44 2/2 2027-01-06T16:00:00Z a721210b +chute f930c72f"
    input = each("{short_42}\n{padded}\n{plain}\n", "{short_42}\n{padded}\n")
    expect prune_at("10:00", input) == printed("{short_42}\n{plain}")
  })
}

test "prune keeps both versions of a part, with their entries as they came" with scenarios {
  with_tool(() => {
    input = line_of("PS1 42 1/1", "16:00", "+bowl -north--face")
      + line_of("PS1 42 1/1", "16:00", "-north--face +bowl")
    expect prune_at("10:00", input) == CommandResult { stdout: input }
  })
}

test "prune with no parts, no file or no time" with scenarios {
  with_tool(() => {
    expect prune_at("10:00", "") == CommandResult {}
    expect run_command("prune --at 2027-01-06T10:00:00Z nowhere.txt")
      == message_only(2, "\"nowhere.txt\": no such file or folder")
    expect run_command("prune", input: morning_1) == message_only(2, "--at is needed (see --help)")
  })
}

const nothing_pruned = "piste: no valid parts, so nothing is pruned\n"

fn as_utf16(ascii: [u8]) -> List<u8> { ascii.flat_map(byte => [byte, 0]) }

test "prune refuses an inbox that was saved as UTF-16" with scenarios {
  with_tool(() => {
    mark = each("".bytes, [u8(0xff), 0xfe][..])
    expect prune_at("13:00", concat([mark, as_utf16("{bowl_open_42}\n")])) == CommandResult {
      exit_code: 1,
      stderr: "piste: line 1 is rejected: its checksum is wrong or missing\n"
        + "piste: line 2 is rejected: its checksum is wrong or missing\n"
        + nothing_pruned,
    }
  })
}

test "prune only empties an inbox that's blank" (noise: List<u8>, drawn: DrawnPart, seed: u64)
    with scenarios {
  with_tool(() => {
    var rng = random.new(seed)
    line = drawn.build().line()
    blanks = "{draw_padding(edit rng)}\n{draw_padding(edit rng)}".into_bytes()
    for input in [blanks, noise, as_utf16(line), concat([blanks, line[1..], blanks])] {
      outcome = prune_at("13:00", input)
      if input.utf8() is some(text) and text.is_blank() {
        expect outcome == CommandResult {}
      } else {
        rejections = status_at("13:00", input).stderr.cut_text("piste: no valid parts").0
        expect outcome == CommandResult { exit_code: 1, stderr: "{rejections}{nothing_pruned}" }
      }

      // One valid part is enough, whenever it expires.
      saved = prune_at("13:00", concat([input, line]))
      expect saved.exit_code == 0 and saved.stdout == "{line}\n"
    }
  })
}

// `spare` has expired by noon, and all of it by 16:00.
fn check_pruned(kept: Str, spare: Str = "") {
  expect prune_at(each("12:00", "16:00"), "{spare}{kept}") == CommandResult { stdout: kept }
}

test "pruning an expired closure doesn't reopen its run" with scenarios {
  with_tool(() => {
    input = "{full_42}\n{ridge_closed_43}\n"
    expect prune_at("12:00", input) == CommandResult { stdout: input }
    expect status_at("12:00", input).stdout.contains("ridge  unknown  update 43 expired")
  })
}

test "prune keeps an expired bulletin that no complete full one is above" with scenarios {
  with_tool(() => {
    expired = each(
      line_of("PS1 42 1/1", "12:00", each("-ridge", "-chute +ridge")),
      line_of("PS1 43 1/2", "12:00", "-chute") + line_of("PS1 43 2/2", "12:00", "+gully"),
      line_of("PU1 43 1/2", "12:00", "-chute") + line_of("PU1 43 2/2", "12:00", "+ridge"),
      line_of("PU1 43 1/1", "12:00", "-chute +gully -meadow"),
      line_of("PU1 44 1/1", "12:00", "-chute"),
      line_of("PU1 43 1/1", "12:00", "-gully") + line_of("PU1 44 1/1", "12:00", "-chute"),
    )
    expect prune_at("12:00", "{expired}{full_42}") == printed("{expired}{full_42}")
  })
}

test "prune keeps an expired, incomplete bulletin, whatever it has opened" with scenarios {
  with_tool(() => {
    head = each("PS1 42 2/2", "PS1 43 2/2", "PU1 43 2/2")
    entries = each("+bowl +glade", "+bowl +glade +ridge")
    check_pruned(line_of(head, "12:00", entries) + "{full_42}\n")
  })
}

test "prune keeps an expired bulletin that only an update is above" with scenarios {
  with_tool(() => {
    newer = line_of("PU1 44 1/1", "16:00", each("+ridge", "-ridge"))
    check_pruned("{ridge_closed_43}\n{full_42}\n{newer}")
    check_pruned(line_of("PU1 44 1/1", "12:00", "-chute") + line_of("PU1 45 1/1", "16:00", "+bowl"))
  })
}

test "prune keeps nothing expired below a complete full bulletin" with scenarios {
  with_tool(() => {
    check_pruned("{full_42}\n", spare: line_of("PU1 41 1/1", "12:00", "-ridge"))
    check_pruned("{full_42}\n", spare: line_of("PS1 41 2/2", "12:00", "+bowl"))

    spare = "{ridge_closed_43}\n" + line_of("PS1 44 1/1", "12:00", "-ridge")
    newest = line_of("PS1 45 1/1", "12:00", "+ridge")
    expect prune_at("12:00", "{newest}{spare}{full_42}") == printed("{newest}{full_42}")
    expect prune_at("16:00", "{newest}{spare}{full_42}") == CommandResult { stdout: newest }
  })
}

test "prune keeps an expired closure for an older bulletin that's still arriving" with scenarios {
  with_tool(() => {
    (first, last) =
      (line_of("PS1 42 1/2", "16:00", "-chute"), line_of("PS1 42 2/2", "16:00", "+ridge"))
    closures = "{ridge_closed_43}\n" + line_of("PU1 41 1/1", "12:00", "-ridge")
    check_pruned(closures + first)
    expect status_at("13:00", prune_at("12:00", first + closures).stdout + last).stdout
      .contains("ridge  unknown  update 43 expired")

    // With two versions of a part, it's never complete, so even what's below it stays.
    check_pruned(closures + first + last + line_of("PS1 42 1/2", "16:00", "-gully"))
  })
}

test "an opening that's sent again after pruning doesn't undo a newer closure" with scenarios {
  with_tool(() => {
    stale = "PS1 41 1/1 2027-01-05T16:00:00Z a23c137a +ridge d9c36652"
    rest = """
      PS1 42 1/1 2027-01-06T16:00:00Z 7465f067 -ridge 207d89d0
      PU1 44 1/1 2027-01-06T12:00:00Z 7465f067 -ridge e2c85e42
      """
    pruned = prune_at("13:00", "{stale}\n{rest}\n")
    expect status_at("13:00", pruned.stdout + line_of("PU1 43 1/1", "16:00", "+ridge"))
      == printed("ridge  unknown  update 44 expired 2027-01-06T12:00:00Z")
    expect pruned == printed(rest)
  })
}

test "pruning an hour ahead loses no live closure" with scenarios {
  with_tool(() => {
    input = """
      {bowl_open_42}
      PU1 43 1/1 2027-01-06T12:00:00Z a721210b -bowl +chute dba9e1d7
      PU1 44 1/1 2027-01-06T12:00:00Z ed52a1e5 -chute 7cba10cc
      """
    pruned = prune_at("12:00", input)
    expect status_at("11:00", pruned.stdout) == printed("""
      bowl   closed  update 43 expires 2027-01-06T12:00:00Z
      chute  closed  update 44 expires 2027-01-06T12:00:00Z
      ridge  open    bulletin 42 expires 2027-01-06T16:00:00Z
      """)
    expect pruned == printed(input)
  })
}

test "pruning a year ahead keeps the last full bulletin, and all that's as high" with scenarios {
  with_tool(() => {
    above = "PU1 43 1/1 2027-01-06T16:00:00Z 7465f067 -ridge 5a805215"
    level = "PU1 42 1/1 2027-01-06T12:00:00Z 79e13ef7 -bowl 4ecbdd4b"
    input = """
      {above}
      PS1 40 1/1 2027-01-06T16:00:00Z 481c84eb +bowl +chute a560c2a1
      PU1 41 1/1 2027-01-06T16:00:00Z ed52a1e5 -chute 5df01306
      {bowl_open_42}
      {bowl_open_42}
      {level}
      """
    expect run_command("prune --at 2028-01-06T13:00:00Z", input)
      == printed("{above}\n{bowl_open_42}\n{level}")
  })
}

test "pruning makes no number missing, and brings back no closure" with scenarios {
  with_tool(() => {
    input = """
      PS1 42 1/1 2027-01-06T16:00:00Z 732edc0a -ridge +bowl +gully 3fb3ac69
      PU1 43 1/1 2027-01-06T12:00:00Z a23c137a +ridge 41978578
      PU1 44 1/1 2027-01-06T16:00:00Z 3f4cd48e -gully b1a2f292
      """
    pruned = prune_at("13:00", input)
    expect status_at("13:00", pruned.stdout) == printed("""
      bowl   open     bulletin 42 expires 2027-01-06T16:00:00Z
      gully  closed   update 44 expires 2027-01-06T16:00:00Z
      ridge  unknown  update 43 expired 2027-01-06T12:00:00Z
      """)
    expect pruned == printed(input)
  })
}

test "pruning neither invents a warning about a name nor loses one" with scenarios {
  with_tool(() => {
    stale = "PS1 40 1/1 2027-01-05T16:00:00Z f6a1cb57 +bowl dfe665ac"
    rest = """
      PS1 41 1/1 2027-01-06T16:00:00Z 79e13ef7 -bowl d2483650
      PS1 42 1/1 2027-01-06T12:00:00Z 703edd48 -bowl +meadow 1e7b4220
      PU1 43 1/1 2027-01-06T16:00:00Z 37c661b7 -meadow 1fc7d83b
      """
    pruned = prune_at("13:00", "{stale}\n{rest}\n")
    expect status_at("13:00", pruned.stdout + line_of("PU1 44 1/1", "16:00", "-bowel")).stderr
      == "piste: bowel isn't in bulletin 42\n"
    expect pruned == printed(rest)
  })
}

test "prune keeps every part if no full bulletin is complete" with scenarios {
  with_tool(() => {
    input = """
      PS1 44 2/2 2027-01-06T12:00:00Z 3e167089 +ridge d6ec02ff
      PU1 43 1/1 2027-01-06T12:00:00Z 6dec05dd -north-face 88100331
      """
    expect prune_at("13:00", input) == printed(input)
  })
}

test "a reader that goes away ends the tool with 141" with scenarios {
  with_tool(() => {
    process = start_command("{encode_morning} runs.txt")
    process.close_output()
    expect process.wait_for_exit(1m) == 141
  })
}

// There are few, so that bulletins overlap, and some are long, so that they take several parts.
const mountain: List<Text> = [
  "a",
  "7",
  "ridge",
  "ridge-2",
  "devils-elbow-below-the-old-quad-chair",
  "zigzag-through-the-jack-pines-2027",
  "the-long-way-home-by-sunrise-bowl-road",
  "powder-keg-chutes-3-4-5-6-8-and-9",
] + List.filled_by(9, n => "upper-timberline-traverse-to-the-lodge-{n}")

fn draw_bulletin(edit rng: Rng, is_update: Bool) -> Bulletin {
  listed = rng.sample(mountain, rng.between(1, mountain.size))
  closures = rng.between(0, (listed.size + 1) / 2)
  Bulletin {
    is_update,
    sequence: rng.between(8, if is_update { 14 } else { 11 }),
    until: rng.between(10, 13),
    closed: listed[..closures],
    open: listed[closures..],
  }
}

// Types the bulletin as a patroller might, and encodes it.
fn send(bulletin: Bulletin) -> Sent {
  typed = bulletin.open.map(run => "open {run.replace("-", " ")}\n")
    + bulletin.closed.map(run => "Closed  {run.upper_ascii()}\r\n")
  command = if bulletin.is_update { "encode --update" } else { "encode" }
  outcome = run_command(
    "{command} --sequence {bulletin.sequence} --expires {time_at(bulletin.until)}",
    input: typed.join(""),
  )
  expect outcome.exit_code == 0 and outcome.stderr == ""
  expect outcome.stdout.lines().all(line => line.size <= 160)

  entries = outcome.stdout.words().filter(word => word[0] is '+' | '-')
  meant = bulletin.closed.map(run => "-{run}") + bulletin.open.map(run => "+{run}")
  expect entries.join(" ") == meant.join(" ")
  Sent { bulletin, lines: outcome.stdout.lines().map(line => "{line}") }
}

// What was sent, what arrived, and the hour at which it's read.
data Day { all_sent: List<Sent>, input: List<u8>, hour: Int }

// Sends a day's bulletins over a bad link.
fn draw_day(seed: u64, has_updates: Bool) -> Day {
  var rng = random.new(seed), all_sent = List<Sent>()
  for _ in 0..rng.between(1, if has_updates { 6 } else { 4 }) {
    is_update = has_updates and rng.chance(0.7)
    all_sent.push_unique(send(draw_bulletin(edit rng, is_update)))
  }

  risk = [0.0, 0.2, 0.5, 0.9][rng.below(4)]
  input = link.carry(all_sent.flat_map(sent => sent.lines), risk, edit rng)
  Day { all_sent, input, hour: rng.between(9, 12) }
}

// Compares all that `status` says with the model.
fn check_day(seed: u64, has_updates: Bool) -> CommandResult {
  Day { all_sent, input, hour } = draw_day(seed, has_updates)
  outcome = run_command("status --at {time_at(hour)}", input)

  expected = model.expected(all_sent, input, hour)
  expect outcome.stdout.lines().map(line => line.words().list().join(" ")) == expected.board
  expect outcome.exit_code == if expected.rejections.is_empty() { 0 } else { 1 }

  messages = outcome.stderr.lines()
  for index, start in expected.rejections { expect messages[index].starts_with(start) }

  // Bulletins that share a number are warned of in the order of their tags, which the model lacks.
  expect messages[expected.rejections.size..].sorted().join("\n")
    == expected.warnings.sorted().join("\n")

  // The lines in the opposite order give the same board, and the same warnings in the same order.
  again = run_command("status --at {time_at(hour)}", input.split('\n').list().reversed().join("\n"))
  expect again.stdout == outcome.stdout
  expect again.stderr.lines().last_items(expected.warnings.size)
    == messages.last_items(expected.warnings.size)
  outcome
}

test "status agrees with a model, whatever the link does" (seed: u64) with scenarios {
  with_tool(() => { _ = check_day(seed, has_updates: false) })
}

test "status agrees with the model on days with updates" (seed: u64) with scenarios {
  with_tool(() => { _ = check_day(seed, has_updates: true) })
}

test "the drawn days reach every status, reason and warning" with scenarios {
  with_tool(() => {
    var said = ""
    for seed in 0..60 {
      outcome = check_day(u64(seed), has_updates: false)
      said += outcome.stdout + outcome.stderr
    }

    for words in [" open ", " closed ", " expired ", "is superseded\n", "is incomplete\n"] {
      expect said.count(words) >= 10
    }

    for words in ["is rejected", "is partly rejected", ", but "] { expect said.count(words) >= 10 }

    for words in ["missing 1-", "missing 1, ", "longer than 160", "checksum", "no valid parts"] {
      expect said.contains(words)
    }
  })
}

test "the drawn days with updates reach all that can be said of one" with scenarios {
  with_tool(() => {
    var said = ""
    for seed in 0..60 {
      outcome = check_day(u64(seed), has_updates: true)
      said += (outcome.stdout + outcome.stderr).words().list().join(" ")
    }

    for words in ["open update", "closed update", "unknown update", "but update", "piste: update"] {
      expect said.count(words) >= 10
    }

    expect said.count("isn't in bulletin") >= 10
    expect said.count("more than one bulletin") >= 10
    for words in ["but bulletin 12 is missing", "piste: bulletin 7 is missing"] {
      expect said.contains(words)
    }
  })
}

// Pruning may change a row that's superseded, and it clears the lines that were rejected.
fn is_news(line: Text) -> Bool {
  not line.ends_with(" is superseded") and not line.starts_with("piste: line ")
}

// Prunes a day's inbox, and has the model judge the new one. Returns whether one expired part
// stayed and another went.
fn check_pruned_day(seed: u64, has_updates: Bool) -> Bool {
  Day { all_sent, input, hour } = draw_day(seed, has_updates)
  outcome = run_command("prune --at {time_at(hour)}", input)
  kept = model.kept_lines(all_sent, input, hour)
  expect outcome.stdout == kept.map(line => "{line}\n").join("")

  rejections = model.expected(all_sent, input, hour).rejections
  is_refused = kept.is_empty() and not rejections.is_empty()
  expect outcome.exit_code == if is_refused { 1 } else { 0 }
  expect outcome.stderr.ends_with(nothing_pruned) == is_refused

  messages = outcome.stderr.trim_suffix(nothing_pruned).lines()
  expect messages.size == rejections.size
  for index, message in messages { expect message.starts_with(rejections[index]) }

  for at in 9..=13 {
    (before, after) =
      (model.expected(all_sent, input, at), model.expected(all_sent, outcome.stdout, at))
    expect after.board.filter(is_news) == before.board.filter(is_news)
    expect after.warnings == before.warnings
  }

  expect run_command("prune --at {time_at(hour)}", outcome.stdout)
    == CommandResult { stdout: outcome.stdout }

  arrived = all_sent.flat_map(sent => sent.lines).filter(line => input.contains(line))
  kept.size < arrived.size and any it in 10..=hour { outcome.stdout.contains(time_at(it)) }
}

test "prune agrees with the model, whatever the link does" (seed: u64, has_updates: Bool)
    with scenarios {
  with_tool(() => { _ = check_pruned_day(seed, has_updates) })
}

test "the drawn days reach inboxes in which one expired part stays and another goes"
    with scenarios {
  with_tool(() => {
    var days = 0
    for seed in 0..100 {
      for has_updates in [false, true] {
        if check_pruned_day(u64(seed), has_updates) { days += 1 }
      }
    }

    expect days >= 10
  })
}

// What `status` says of runs and bulletins. It has single spaces, since a superseded row may widen
// the columns.
fn news(input: [u8], hour: Int) -> List<Text> {
  outcome = run_command("status --at {time_at(hour)}", input)
  said = outcome.stdout + outcome.stderr
  said.lines().map(line => line.words().list().join(" ")).filter(is_news)
}

test "status gives the same news if the inbox is pruned partway through the day" (seed: u64)
    with scenarios {
  with_tool(() => {
    Day { input, hour, .. } = draw_day(seed, has_updates: true)
    var rng = random.new(~seed)
    lines = input.split('\n').list()
    cut = rng.between(0, lines.size)
    pruned = run_command("prune --at {time_at(rng.between(9, 14))}", lines[..cut].join("\n"))
    expect news(concat([pruned.stdout, lines[cut..].join("\n")]), hour) == news(input, hour)
  })
}
