// Which parts `status` finds in its input, and what it says of the rest.
import server/scenarios { CommandResult, run_command }
import /src/main { encoded, message_only, partly_rejected, status_at, with_tool }
import ./bulletins { all_open_41, morning_1, morning_2, morning_board }

// A full bulletin that closes Ridge, sent in one part or in two.
const ridge_closed_42 = "PS1 42 1/1 2027-01-06T16:00:00Z f4646355 -ridge +bowl a530b7f7"
const ridge_half_of_42 = "PS1 42 1/2 2027-01-06T16:00:00Z f4646355 -ridge 2973a79d"
const bowl_half_of_42 = "PS1 42 2/2 2027-01-06T16:00:00Z f4646355 +bowl 5b762f56"

const ridge_closed_board = """
  bowl   open    bulletin 42 expires 2027-01-06T16:00:00Z
  ridge  closed  bulletin 42 expires 2027-01-06T16:00:00Z

  """

test "status reads parts that are shuffled, repeated and padded" with scenarios {
  with_tool(() => {
    input = "{morning_2}\n  {morning_1.trim()} \r\n{morning_2.trim()}"
    expect status_at(9, input) == CommandResult { stdout: morning_board }

    scenarios.write_file("inbox.txt", input)
    expect run_command("status --at 2027-01-06T16:59:59+01:00 inbox.txt").stdout == morning_board
  })
}

test "a closure counts wherever its file comes, though it starts with a byte-order mark"
    with scenarios {
  with_tool(() => {
    opening = "\u{feff}" + encoded(1, until: 16, runs: "open ridge")
    closure = "\u{feff}" + encoded(2, until: 16, runs: "closed ridge")
    expect status_at(9, each(closure + opening, opening + closure))
      == CommandResult { stdout: "ridge  closed  bulletin 2 expires 2027-01-06T16:00:00Z\n" }
  })
}

test "a closure counts when it's pasted with no-break spaces around it" with scenarios {
  with_tool(() => {
    closure = encoded(2, until: 16, runs: "closed ridge").replace("\n", "\u{a0}\n\u{a0}\n")
    expect status_at(9, encoded(1, until: 16, runs: "open ridge") + closure)
      == CommandResult { stdout: "ridge  closed  bulletin 2 expires 2027-01-06T16:00:00Z\n" }
  })
}

test "only blanks are passed over in silence around a part" with scenarios {
  with_tool(() => {
    stray = each("x".bytes, "\u{0}".bytes, "\u{7f}".bytes, "é".bytes, [u8(0xa0)][..])
    (before, after) = each((stray, "".bytes), ("".bytes, stray))
    outcome = status_at(9, concat([before, "\u{a0}", morning_2.trim(), "\u{a0}", after]))
    expect outcome == CommandResult {
      exit_code: 1,
      stdout: "powder-keg  unknown  bulletin 42 is incomplete\n",
      stderr: partly_rejected(1) + "piste: bulletin 42 is incomplete: missing 1 of 2\n",
    }
  })
}

test "parts that share a line with only white space all count, with no warning" with scenarios {
  with_tool(() => {
    input = each(
      "{all_open_41}\n{ridge_closed_42}{ridge_closed_42}",
      "{all_open_41}\r{bowl_half_of_42}\r{ridge_half_of_42}\r",
      " {ridge_half_of_42}\u{feff}{all_open_41}\u{a0}\t{bowl_half_of_42} ",
    )
    expect status_at(10, input) == CommandResult { stdout: ridge_closed_board }
  })
}

test "a part counts among other text, and its line is reported once" with scenarios {
  with_tool(() => {
    line = each(
      concat(["09:12 Patrol: {ridge_closed_42}0 sent from my phone"]),
      concat(["PS1 42 2/2 2027-01-06T16:00:00", ridge_closed_42]),
      concat([[u8(0xff)], ridge_half_of_42, [u8(0xc2)], bowl_half_of_42, [u8(0xa0)]]),
      concat(["PS1 ".repeat(500), ridge_closed_42, " +ridge".repeat(500)]),
    )
    expect status_at(10, concat([all_open_41, "\r\r\n", line, "\n"]))
      == CommandResult { exit_code: 1, stdout: ridge_closed_board, stderr: partly_rejected(2) }
  })
}

test "two damaged copies of a part on one line don't repair each other" with scenarios {
  with_tool(() => {
    line = ridge_closed_42.replace("ridge", "ridgf") + ridge_closed_42.trim_suffix("7")
    outcome = status_at(10, "{all_open_41}\n{line}\n")
    expect outcome.exit_code == 1
    expect outcome.stderr == "piste: line 2 is rejected: its checksum is wrong or missing\n"
    expect outcome.stdout.lines() == [
      "bowl   open  bulletin 41 expires 2027-01-06T16:00:00Z",
      "ridge  open  bulletin 41 expires 2027-01-06T16:00:00Z",
    ]
  })
}

test "a part that's cut off leaves its mark on the open rows" with scenarios {
  with_tool(() => {
    outcome = status_at(10, "{all_open_41}\nPS1 42 2/2 2027-01-06T16:00:00{ridge_half_of_42}\n")
    expect outcome.exit_code == 1 and outcome.stderr.starts_with(partly_rejected(2))
    expect outcome.stdout.lines() == [
      "bowl   open    bulletin 41 expires 2027-01-06T16:00:00Z, but bulletin 42 is incomplete",
      "ridge  closed  bulletin 42 expires 2027-01-06T16:00:00Z",
    ]
  })
}

test "a damaged part is reported, and the bulletin then only closes runs" with scenarios {
  with_tool(() => {
    outcome = status_at(9, morning_2.replace("keg", "kog") + morning_1)
    expect outcome.exit_code == 1
    expect outcome.stderr.lines() == [
      "piste: line 1 is rejected: its checksum is wrong or missing",
      "piste: bulletin 42 is incomplete: missing 2 of 2",
    ]
    expect outcome.stdout.lines() == [
      "bunny-hill           unknown  bulletin 42 is incomplete",
      "devils-elbow         closed   bulletin 42 expires 2027-01-06T16:00:00Z",
      "home-run             unknown  bulletin 42 is incomplete",
      "lower-meadow         unknown  bulletin 42 is incomplete",
      "north-face           closed   bulletin 42 expires 2027-01-06T16:00:00Z",
      "ridge                unknown  bulletin 42 is incomplete",
      "sunrise-bowl         unknown  bulletin 42 is incomplete",
      "timberline-traverse  unknown  bulletin 42 is incomplete",
    ]
  })
}

test "no noise changes the board" (before: List<u8>, between: List<u8>) with scenarios {
  with_tool(() => {
    input = concat([before, "\n", morning_1, "x".repeat(161), between, "\n", morning_2])
    outcome = status_at(9, input)
    expect outcome.exit_code == 1 and outcome.stdout == morning_board
  })
}

test "status with no parts, no file or no time" with scenarios {
  with_tool(() => {
    nothing_known = message_only(0, "no valid parts, so no run's status is known")
    expect status_at(9, "") == nothing_known
    expect run_command("status --at 2027-01-06T10:00:00Z -", input: "\n") == nothing_known
    expect run_command("status --at 2027-01-06T09:00:00Z x")
      == message_only(2, "\"x\": no such file or folder")
    expect run_command("status", input: morning_1) == message_only(2, "--at is needed (see --help)")
  })
}
