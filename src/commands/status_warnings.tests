// What `status` says of bulletins and names on standard error.
import server/scenarios { CommandResult }
import /src/main { encoded, prune_at, status_at, with_tool }
import /src/wire { Part }
import ./bulletins { chute_bowl_ridge_42, line_of, morning_1, morning_2, north_face_open_42 }

test "status says which parts to ask for again" with scenarios {
  with_tool(() => {
    sent =
      encoded(7, until: 16, runs: List.filled_by(12, n => "open {"x".repeat(38)}{n}").join("\n"))
    expect status_at(9, "{sent.lines()[1]}\n{sent.lines()[5]}").stderr
      == "piste: bulletin 7 is incomplete: missing 1, 3-5 of 6\n"

    first = Part.parse(morning_1.trim())
    rival = Part { ..first, entries: first.entries[1..] }
    expect status_at(9, morning_1 + morning_2 + rival.line()).stderr
      == "piste: bulletin 42 is incomplete: two versions of one part differ\n"
  })
}

test "two versions of one part don't hide that another is missing" with scenarios {
  with_tool(() => {
    first = Part.parse(morning_1.trim())
    rival = Part { ..first, entries: first.entries[1..] }
    expect status_at(9, morning_1 + rival.line()).stderr
      == "piste: bulletin 42 is incomplete: missing 2 of 2, and two versions of one part differ\n"
  })
}

test "status warns of a number that's used twice, and the rows stay as they were" with scenarios {
  with_tool(() => {
    shortened = "PS1 42 1/1 2027-01-06T12:00:00Z 63008360 -chute +bowl +ridge 5c174bba"
    outcome = status_at(13, "{chute_bowl_ridge_42}\n{shortened}\n")
    expect outcome.exit_code == 0
    expect outcome.stderr == "piste: more than one bulletin is numbered 42\n"
    expect outcome.stdout.lines() == [
      "bowl   open    bulletin 42 expires 2027-01-06T16:00:00Z",
      "chute  closed  bulletin 42 expires 2027-01-06T16:00:00Z",
      "ridge  open    bulletin 42 expires 2027-01-06T16:00:00Z",
    ]
  })
}

test "any field of the header makes a second bulletin, but a repeat doesn't" with scenarios {
  with_tool(() => {
    first = line_of("PS1 42 1/1", 16, "+bowl")
    (second, count) = each(
      (line_of("PU1 42 1/1", 16, "+bowl"), 1),
      (line_of("PS1 42 1/2", 16, "+bowl"), 1),
      (line_of("PS1 42 1/1", 9, "+bowl"), 1),
      ("{chute_bowl_ridge_42}\n", 1),
      (first, 0),
      (line_of("PS1 042 01/01", 16, "+bowl"), 0),
      (line_of("PS1 42 1/1", 16, "-bowl"), 0),
    )
    expect status_at(10, first + second).stderr.count("is numbered 42\n") == count
  })
}

test "each shared number is warned of once, lowest first, between missing numbers and names"
    with scenarios {
  with_tool(() => {
    input = line_of("PU1 10 1/1", 16, "-bowel")
      + line_of("PU1 10 1/1", 9, "-bowl")
      + line_of("PS1 10 1/2", 9, "-bowl")
      + line_of("PS1 7 1/1", 16, "-bowl")
      + line_of("PU1 7 1/1", 16, "-bowl")
      + line_of("PS1 8 1/1", 9, "+bowl")
      + line_of("PU1 8 1/1", 9, "+bowl")
    outcome = status_at(10, input)
    expect outcome.exit_code == 0
    expect outcome.stderr.lines() == [
      "piste: bulletin 10 is incomplete: missing 2 of 2",
      "piste: bulletin 9 is missing",
      "piste: more than one bulletin is numbered 8",
      "piste: more than one bulletin is numbered 10",
      "piste: bowel isn't in bulletin 8",
    ]
    expect prune_at(10, input) == CommandResult { stdout: input }
  })
}

test "status warns of a misspelled update, and the rows stay as they were" with scenarios {
  with_tool(() => {
    update = "PU1 43 1/1 2027-01-06T16:00:00Z ac844858 -northface cb538827"
    outcome = status_at(10, "{north_face_open_42}\n{update}\n")
    expect outcome.exit_code == 0 and outcome.stderr == "piste: northface isn't in bulletin 42\n"
    expect outcome.stdout.lines() == [
      "bowl        open    bulletin 42 expires 2027-01-06T16:00:00Z",
      "chute       closed  bulletin 42 expires 2027-01-06T16:00:00Z",
      "north-face  open    bulletin 42 expires 2027-01-06T16:00:00Z",
      "northface   closed  update 43 expires 2027-01-06T16:00:00Z",
    ]
  })
}

test "each unlisted run is warned of once, last and by name, expired or not" with scenarios {
  with_tool(() => {
    input = line_of("PS1 0 1/1", 9, "-chute +bowl")
      + line_of("PU1 1 1/1", 9, "-zigzag +chute +glade")
      + line_of("PU1 3 1/2", 16, "-glade -bowl +alley")
    outcome = status_at(10, input)
    expect outcome.exit_code == 0
    expect outcome.stderr.lines() == [
      "piste: update 3 is incomplete: missing 2 of 2",
      "piste: bulletin 2 is missing",
      "piste: alley isn't in bulletin 0",
      "piste: glade isn't in bulletin 0",
      "piste: zigzag isn't in bulletin 0",
    ]
  })
}

test "only the complete full bulletins with the highest number list a run" with scenarios {
  with_tool(() => {
    input = line_of("PS1 6 1/1", 16, "+older")
      + line_of("PS1 7 1/1", 16, "+first")
      + line_of("PS1 7 1/1", 15, "-rival")
      + line_of("PS1 7 1/2", 16, "+partial")
      + line_of("PU1 7 1/1", 16, "+level +unchecked")
      + line_of("PU1 8 1/1", 16, "-older -first -rival -partial -level -newer")
      + line_of("PS1 9 1/2", 16, "+newer +unchecked")
    expect status_at(10, input).stderr.lines() == [
      "piste: bulletin 7 is incomplete: missing 2 of 2",
      "piste: bulletin 9 is incomplete: missing 2 of 2",
      "piste: more than one bulletin is numbered 7",
      "piste: level isn't in bulletin 7",
      "piste: newer isn't in bulletin 7",
      "piste: older isn't in bulletin 7",
      "piste: partial isn't in bulletin 7",
    ]
  })
}

test "a full bulletin numbered 0 is one that names are checked against" with scenarios {
  with_tool(() => {
    input = """
      PS1 0 1/1 2027-01-06T16:00:00Z 3d51739a -chute +bowl 997257e9
      PU1 1 1/1 2027-01-06T16:00:00Z 6464ff36 -bowel 241e588c
      """
    outcome = status_at(10, input)
    expect outcome.exit_code == 0 and outcome.stderr == "piste: bowel isn't in bulletin 0\n"
    expect outcome.stdout.lines() == [
      "bowel  closed  update 1 expires 2027-01-06T16:00:00Z",
      "bowl   open    bulletin 0 expires 2027-01-06T16:00:00Z",
      "chute  closed  bulletin 0 expires 2027-01-06T16:00:00Z",
    ]
  })
}

test "no name is warned of without a complete full bulletin" with scenarios {
  with_tool(() => {
    update = line_of("PU1 1 1/1", 16, "-ridge")
    expect status_at(10, update).stderr == "piste: bulletin 0 is missing\n"
    expect status_at(10, line_of("PS1 0 1/2", 16, "+bowl") + update).stderr
      == "piste: bulletin 0 is incomplete: missing 2 of 2\n"
  })
}
