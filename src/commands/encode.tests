// What `encode` prints and refuses.
import server/scenarios { CommandResult, run_command }
import /src/main { message_only, printed, with_tool }
import ./bulletins { encode_morning, morning_1, morning_2, morning_runs }

test "encode reads a file or standard input, and prints a part on each line" with scenarios {
  with_tool(() => {
    expected = CommandResult { stdout: morning_1 + morning_2 }
    expect run_command("{encode_morning} runs.txt") == expected
    expect run_command(encode_morning, input: morning_runs) == expected
    expect run_command("{encode_morning} -", input: morning_runs) == expected
    expect run_command("encode --sequence 42 --expires 2027-01-06T17:00:00+01:00 runs.txt")
      == expected
  })
}

test "encode --update prints parts that begin PU1" with scenarios {
  with_tool(() => {
    command = "encode --update --sequence 43 --expires 2027-01-06T12:00:00Z"
    expect run_command(command, input: "open Bunny Hill\nclosed North Face\n")
      == printed("PU1 43 1/1 2027-01-06T12:00:00Z a5854089 -north-face +bunny-hill 30ded87e")
  })
}

test "encode takes any case, spacing and time zone, and fills each part in turn" with scenarios {
  with_tool(() => {
    scenarios.write_file(
      "runs.txt",
      "open Bunny Hill\r\nCLOSED\tNorth  - Face\r\n\r\nopen Upper Timberline Traverse\n"
        + "open Lower Timberline Traverse\n  closed Chute 2 \nopen The Long Way Home\nOpen Ridge",
    )
    outcome = run_command("encode --sequence 42 --expires 2027-01-06T09:00:00-07:00 runs.txt")
    expect outcome == printed("""
      PS1 42 1/2 2027-01-06T16:00:00Z ce41b7e4 -north-face -chute-2 +bunny-hill +upper-timberline-traverse +lower-timberline-traverse +the-long-way-home f137752b
      PS1 42 2/2 2027-01-06T16:00:00Z ce41b7e4 +ridge db9eed07
      """)
  })
}

test "encode reads lists that were joined, each with its byte-order mark" with scenarios {
  with_tool(() => {
    joined = "\u{feff}" + morning_runs.replace("closed Devils", "\u{feff}closed Devils")
    expect run_command(encode_morning, input: joined)
      == CommandResult { stdout: morning_1 + morning_2 }
  })
}

test "encode prints no parts for a bulletin with a mistake" with scenarios {
  with_tool(() => {
    command = each("{encode_morning}", "{encode_morning} --update")
    expect run_command(command, input: "open a\nshut b\n")
      == message_only(1, "line 2: expected open or closed, and then a run's name")
    expect run_command(command, input: concat(["open a", [u8(0xff)]])) == message_only(
      1,
      "line 1: a run's name needs 1 to 40 characters: A to Z, digits, spaces and hyphens",
    )
    expect run_command(command, input: "open a\nclosed A\n")
      == message_only(1, "line 2: this run is already listed")
    expect run_command(command, input: "closed North Face\n\nclosed north-face\n")
      == message_only(1, "line 3: this run is already listed")
    expect run_command(command, input: each("\n", "\n  \n"))
      == message_only(1, "the bulletin lists no runs")
    expect run_command("{command} x") == message_only(2, "\"x\": no such file or folder")
  })
}

test "encode refuses options that a part can't carry" with scenarios {
  with_tool(() => {
    options = each(
      "--sequence -1 --expires 2027-01-06T16:00:00Z",
      "--sequence 9223372036854775808 --expires 2027-01-06T16:00:00Z",
      "--sequence 1 --expires 2027-01-06T16:00:00.5Z",
      "--sequence 1 --expires +010000-01-01T00:00:00Z",
      "--sequence 1 --expires 2027-01-06T16:00:00",
      "--sequence 1",
    )
    outcome = run_command("{each("encode", "encode --update")} {options} runs.txt")
    expect outcome.exit_code == 2 and outcome.stdout == ""
  })
}

test "encode says that an expiry with no time zone isn't a time" with scenarios {
  with_tool(() => {
    expect run_command("encode --sequence 42 --expires 2027-01-06T16:00:00", input: "open Bowl\n")
      == message_only(2, "--expires has to be a time, such as 2027-06-04T08:00:00Z (see --help)")
  })
}
