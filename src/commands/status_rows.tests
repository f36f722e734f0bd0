// The rows that `status` prints, and their endings.
import server/scenarios { CommandResult, run_command }
import /src/main { encoded, printed, status_at, with_tool }
import ./bulletins {
  all_open_41, chute_bowl_ridge_42, five_runs_42, morning_1, morning_2, morning_board, morning_runs,
  ridge_closed_43,
}

const meadow_opened_45 = "PU1 45 1/1 2027-01-06T16:00:00Z 5416548d +meadow 52a7c477"

test "status says why a run is unknown" with scenarios {
  with_tool(() => {
    input = encoded(1, until: 16, runs: "open a\nopen b") + encoded(2, until: 12, runs: "open b")
    expect status_at(12, input).stdout.lines() == [
      "a  unknown  bulletin 1 is superseded",
      "b  unknown  bulletin 2 expired 2027-01-06T12:00:00Z",
    ]
  })
}

test "a mistyped high number hides later bulletins, until one is numbered above it" with scenarios {
  with_tool(() => {
    input =
      encoded(420, until: 16, runs: "open ridge") + encoded(43, until: 16, runs: "closed ridge")
    expect status_at(9, input)
      == CommandResult { stdout: "ridge  open  bulletin 420 expires 2027-01-06T16:00:00Z\n" }
    expect status_at(9, input + encoded(421, until: 16, runs: "closed ridge"))
      == CommandResult { stdout: "ridge  closed  bulletin 421 expires 2027-01-06T16:00:00Z\n" }
  })
}

test "a bulletin holds until the instant that it expires" with scenarios {
  with_tool(() => {
    input = morning_1 + morning_2
    expect run_command("status --at 2027-01-06T15:59:59.999999Z", input).stdout == morning_board
    for at in ["2027-01-06T16:00:00Z", "2027-01-06T09:00:00-07:00", "9999-12-31T23:59:59Z"] {
      expect run_command("status --at {at}", input).stdout.count(" unknown  bulletin 42 expired ")
        == 9
    }
  })
}

test "two bulletins sent under one number don't complete each other" with scenarios {
  with_tool(() => {
    rival = encoded(42, until: 16, runs: morning_runs.replace("Ridge", "Gully")).lines()[1].trim()
    outcome = status_at(9, morning_1 + rival)
    expect outcome.exit_code == 0 and outcome.stdout.count(" unknown ") == 7
    expect status_at(9, "{rival}\n{morning_1}") == outcome
  })
}

test "two versions of a part both close runs, and open none" with scenarios {
  with_tool(() => {
    input = """
      PS1 42 1/1 2027-01-06T16:00:00Z 3d51739a -chute +bowl 3045b55c
      PS1 42 1/1 2027-01-06T16:00:00Z 3d51739a -gully +bowl 5d8fe488
      """
    outcome = status_at(10, input)
    expect outcome.exit_code == 0
    expect outcome.stderr == "piste: bulletin 42 is incomplete: two versions of one part differ\n"
    expect outcome.stdout.lines() == [
      "bowl   unknown  bulletin 42 is incomplete",
      "chute  closed   bulletin 42 expires 2027-01-06T16:00:00Z",
      "gully  closed   bulletin 42 expires 2027-01-06T16:00:00Z",
    ]
  })
}

test "an open row says that a newer bulletin is incomplete, unless that opens it" with scenarios {
  with_tool(() => {
    input = """
      PS1 41 1/1 2027-01-06T16:00:00Z a97290bc -chute +ridge +bowl b7e7783b
      PS1 42 2/2 2027-01-06T16:00:00Z 464f355c +bowl e4900114
      """
    outcome = status_at(10, input)
    expect outcome.exit_code == 0
    expect outcome.stderr == "piste: bulletin 42 is incomplete: missing 1 of 2\n"
    expect outcome.stdout.lines() == [
      "bowl   open    bulletin 41 expires 2027-01-06T16:00:00Z",
      "chute  closed  bulletin 41 expires 2027-01-06T16:00:00Z",
      "ridge  open    bulletin 41 expires 2027-01-06T16:00:00Z, but bulletin 42 is incomplete",
    ]
  })
}

test "an open row names the highest bulletin yet to open it, even if expired" with scenarios {
  with_tool(() => {
    input = """
      PS1 44 2/2 2027-01-06T09:00:00Z d47d5e10 +bowl 8fc90fb8
      PS1 41 1/1 2027-01-06T16:00:00Z 3ceca272 +ridge +bowl +chute e7cfb5a0
      PS1 43 2/2 2027-01-06T16:00:00Z 4e0d0c81 +chute c9b97e5b
      """
    outcome = status_at(10, input)
    expect outcome.exit_code == 0
    expect outcome.stdout.lines() == [
      "bowl   open  bulletin 41 expires 2027-01-06T16:00:00Z, but bulletin 43 is incomplete",
      "chute  open  bulletin 41 expires 2027-01-06T16:00:00Z, but bulletin 44 is incomplete",
      "ridge  open  bulletin 41 expires 2027-01-06T16:00:00Z, but bulletin 44 is incomplete",
    ]
  })
}

test "an open row names an incomplete bulletin of its own number, but no lower" with scenarios {
  with_tool(() => {
    input = """
      PS1 40 2/2 2027-01-06T16:00:00Z 3e167089 +ridge 569f85db
      {all_open_41}
      PS1 41 2/2 2027-01-06T16:00:00Z f4646355 +bowl b83f98f4
      """
    outcome = status_at(10, input)
    expect outcome.exit_code == 0
    expect outcome.stdout.lines() == [
      "bowl   open  bulletin 41 expires 2027-01-06T16:00:00Z",
      "ridge  open  bulletin 41 expires 2027-01-06T16:00:00Z, but bulletin 41 is incomplete",
    ]
  })
}

test "an update closes one run, and leaves the others as they were" with scenarios {
  with_tool(() => {
    expect status_at(10, "{five_runs_42}\n{ridge_closed_43}\n") == printed("""
      bowl   open    bulletin 42 expires 2027-01-06T16:00:00Z
      chute  closed  bulletin 42 expires 2027-01-06T16:00:00Z
      glade  open    bulletin 42 expires 2027-01-06T16:00:00Z
      gully  closed  bulletin 42 expires 2027-01-06T16:00:00Z
      ridge  closed  update 43 expires 2027-01-06T12:00:00Z
      """)
  })
}

test "an update reopens runs that a bulletin or an update closed" with scenarios {
  with_tool(() => {
    reopening = "PU1 44 1/1 2027-01-06T16:00:00Z e7c78212 +chute +ridge 59e1b55c"
    expect status_at(10, "{reopening}\n{ridge_closed_43}\n{five_runs_42}\n") == printed("""
      bowl   open    bulletin 42 expires 2027-01-06T16:00:00Z
      chute  open    update 44 expires 2027-01-06T16:00:00Z
      glade  open    bulletin 42 expires 2027-01-06T16:00:00Z
      gully  closed  bulletin 42 expires 2027-01-06T16:00:00Z
      ridge  open    update 44 expires 2027-01-06T16:00:00Z
      """)
  })
}

test "the older word on a run doesn't come back when its update expires" with scenarios {
  with_tool(() => {
    update = "PU1 43 1/1 2027-01-06T12:00:00Z 587bbde9 -ridge +chute +glade 180d45cf"
    expect status_at(12, "{five_runs_42}\n{update}\n") == printed("""
      bowl   open     bulletin 42 expires 2027-01-06T16:00:00Z
      chute  unknown  update 43 expired 2027-01-06T12:00:00Z
      glade  unknown  update 43 expired 2027-01-06T12:00:00Z
      gully  closed   bulletin 42 expires 2027-01-06T16:00:00Z
      ridge  unknown  update 43 expired 2027-01-06T12:00:00Z
      """)
  })
}

test "an update's closure outlasts the full bulletin below it" with scenarios {
  with_tool(() => {
    input = "{chute_bowl_ridge_42}\nPU1 43 1/1 2027-01-06T16:00:01Z 7465f067 -ridge b5d2e4f4\n"
    expect run_command("status --at 2027-01-06T17:00:00+01:00", input) == printed("""
      bowl   unknown  bulletin 42 expired 2027-01-06T16:00:00Z
      chute  unknown  bulletin 42 expired 2027-01-06T16:00:00Z
      ridge  closed   update 43 expires 2027-01-06T16:00:01Z
      """)
  })
}

test "a complete full bulletin supersedes the updates below it" with scenarios {
  with_tool(() => {
    input = """
      {five_runs_42}
      PU1 43 1/1 2027-01-06T16:00:00Z 10a8624e -gully -ridge 1da62cd0
      {meadow_opened_45}
      PS1 50 1/1 2027-01-06T16:00:00Z a275a02b -chute +bowl +glade +ridge 17be3c73
      """
    expect status_at(10, input) == printed("""
      bowl    open     bulletin 50 expires 2027-01-06T16:00:00Z
      chute   closed   bulletin 50 expires 2027-01-06T16:00:00Z
      glade   open     bulletin 50 expires 2027-01-06T16:00:00Z
      gully   unknown  update 43 is superseded
      meadow  unknown  update 45 is superseded
      ridge   open     bulletin 50 expires 2027-01-06T16:00:00Z
      """)
  })
}

test "an update and a full bulletin with one header don't complete each other" with scenarios {
  with_tool(() => {
    second = "PU1 43 2/2 2027-01-06T16:00:00Z a16ae0e8 +gully bc0413ce"
    input = """
      {five_runs_42}
      {second} PS1 43 1/2 2027-01-06T16:00:00Z a16ae0e8 -ridge +chute cc42d2e1
      {second}
      PU1 43 1/1 2027-01-06T16:00:00Z a02195cc -glade -ridge abf55530
      """
    outcome = status_at(10, input)
    expect outcome.exit_code == 0
    expect outcome.stderr.lines() == [
      "piste: update 43 is incomplete: missing 1 of 2",
      "piste: bulletin 43 is incomplete: missing 2 of 2",
      "piste: more than one bulletin is numbered 43",
    ]
    expect outcome.stdout.lines() == [
      "bowl   open    bulletin 42 expires 2027-01-06T16:00:00Z, but bulletin 43 is incomplete",
      "chute  closed  bulletin 42 expires 2027-01-06T16:00:00Z",
      "glade  closed  update 43 expires 2027-01-06T16:00:00Z",
      "gully  closed  bulletin 42 expires 2027-01-06T16:00:00Z",
      "ridge  closed  bulletin 43 expires 2027-01-06T16:00:00Z",
    ]
  })
}

test "an update that's lost altogether leaves its mark on the older open rows" with scenarios {
  with_tool(() => {
    update = "PU1 44 1/1 2027-01-06T16:00:00Z 3b0b42f8 +chute f6461c96"
    outcome = status_at(10, "{five_runs_42}\n{update}\n")
    expect outcome.exit_code == 0 and outcome.stderr == "piste: bulletin 43 is missing\n"
    expect outcome.stdout.lines() == [
      "bowl   open    bulletin 42 expires 2027-01-06T16:00:00Z, but bulletin 43 is missing",
      "chute  open    update 44 expires 2027-01-06T16:00:00Z",
      "glade  open    bulletin 42 expires 2027-01-06T16:00:00Z, but bulletin 43 is missing",
      "gully  closed  bulletin 42 expires 2027-01-06T16:00:00Z",
      "ridge  open    bulletin 42 expires 2027-01-06T16:00:00Z, but bulletin 43 is missing",
    ]
  })
}

test "a row has one ending, though one update is missing and another incomplete" with scenarios {
  with_tool(() => {
    half = "PU1 44 1/2 2027-01-06T16:00:00Z 59c2226f -ridge +chute +glade 9c66d13d"
    outcome = status_at(10, "{five_runs_42}\n{half}\n{meadow_opened_45}\n")
    expect outcome.exit_code == 0
    expect outcome.stderr.lines() == [
      "piste: update 44 is incomplete: missing 2 of 2",
      "piste: bulletin 43 is missing",
      "piste: meadow isn't in bulletin 42",
    ]
    expect outcome.stdout.lines() == [
      "bowl    open    bulletin 42 expires 2027-01-06T16:00:00Z, but update 44 is incomplete",
      "chute   closed  bulletin 42 expires 2027-01-06T16:00:00Z",
      "glade   open    bulletin 42 expires 2027-01-06T16:00:00Z, but bulletin 43 is missing",
      "gully   closed  bulletin 42 expires 2027-01-06T16:00:00Z",
      "meadow  open    update 45 expires 2027-01-06T16:00:00Z",
      "ridge   closed  update 44 expires 2027-01-06T16:00:00Z",
    ]
  })
}
