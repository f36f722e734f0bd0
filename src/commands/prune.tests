// What `prune` keeps and refuses, and what `status` says afterward.
import random
import server/scenarios { CommandResult, run_command }
import /src/main {
  message_only, nothing_pruned, partly_rejected, printed, prune_at, status_at, with_tool,
}
import /src/samples { DrawnPart, draw_padding }
import ./bulletins {
  chute_bowl_ridge_42, five_runs_42, line_of, morning_1, north_face_open_42, ridge_closed_43,
}

const north_face_closed_43 = "PU1 43 1/1 2027-01-06T16:00:00Z 6dec05dd -north-face df7e61e0"
const stale_half_of_40 = "PS1 40 1/2 2027-01-05T16:00:00Z 73e5085f -bowl +chute dd293a2b"

fn as_utf16(ascii: [u8]) -> List<u8> { ascii.flat_map(byte => [byte, 0]) }

// `spare` has expired by noon, and all of it by 16:00.
fn check_pruned(kept: Str, spare: Str = "") {
  expect prune_at(each(12, 16), "{spare}{kept}") == CommandResult { stdout: kept }
}

test "prune drops expired parts below a full bulletin, and doesn't change the file" with scenarios {
  with_tool(() => {
    input = """
      {stale_half_of_40}
      PS1 40 2/2 2027-01-05T16:00:00Z 73e5085f +meadow +north-face a76ffedd
      PU1 41 1/1 2027-01-05T16:00:00Z 37c661b7 -meadow 933e32ea
      {north_face_open_42}

      """
    scenarios.write_file("inbox.txt", input)
    expect run_command("prune --at 2027-01-06T10:00:00Z inbox.txt") == printed(north_face_open_42)
    expect scenarios.read_file("inbox.txt") == input
    expect run_command("prune --at 2027-01-06T10:00:00Z -", input) == printed(north_face_open_42)
    expect prune_at(16, input) == printed(north_face_open_42)
  })
}

test "prune prints each part once, where it first arrived" with scenarios {
  with_tool(() => {
    first = "PS1 42 1/2 2027-01-06T16:00:00Z 156f92c4 -chute -gully 3dbe6276"
    second = "PS1 42 2/2 2027-01-06T16:00:00Z 156f92c4 +bowl +north-face 777a7791"
    update = north_face_closed_43
    input = "{update}\n{second}\n{stale_half_of_40}\n{update}\n{first}\n{second}\n"
    expect prune_at(10, input) == printed("{update}\n{second}\n{first}")
  })
}

test "prune clears other text and reports it, but exits 0" with scenarios {
  with_tool(() => {
    input = """
      09:12 Patrol: {north_face_open_42}{north_face_closed_43}
      {north_face_closed_43.replace("north", "nort")}

      see you at the hut

      """
    expect prune_at(10, input) == CommandResult {
      stdout: "{north_face_open_42}\n{north_face_closed_43}\n",
      stderr: partly_rejected(1)
        + "piste: line 2 is rejected: its checksum is wrong or missing\n"
        + "piste: line 4 is rejected: its checksum is wrong or missing\n",
    }
  })
}

test "prune keeps a part below a full bulletin until the instant that it expires" with scenarios {
  with_tool(() => {
    expired = "PS1 40 1/1 2027-01-06T10:00:00Z a721210b -bowl +chute 4a611ccc"
    superseded = "PS1 41 1/1 2027-01-06T10:00:01Z 481c84eb +bowl +chute 90b6016a"
    expect prune_at(10, "{expired}\n{superseded}\n{north_face_open_42}\n")
      == printed("{superseded}\n{north_face_open_42}")
  })
}

test "prune drops leading zeros, and gives no warning of what's missing" with scenarios {
  with_tool(() => {
    padded = "PU1 044 02/2 2027-01-06T16:00:00Z a721210b +chute c37b39e3"
    plain = "PU1 44 2/2 2027-01-06T16:00:00Z a721210b +chute f930c72f"
    input = each("{north_face_open_42}\n{padded}\n{plain}\n", "{north_face_open_42}\n{padded}\n")
    expect prune_at(10, input) == printed("{north_face_open_42}\n{plain}")
  })
}

test "prune keeps both versions of a part, with their entries as they came" with scenarios {
  with_tool(() => {
    input = line_of("PS1 42 1/1", 16, "+bowl -north--face")
      + line_of("PS1 42 1/1", 16, "-north--face +bowl")
    expect prune_at(10, input) == CommandResult { stdout: input }
  })
}

test "prune with no parts, no file or no time" with scenarios {
  with_tool(() => {
    expect prune_at(10, "") == CommandResult {}
    expect run_command("prune --at 2027-01-06T10:00:00Z nowhere.txt")
      == message_only(2, "\"nowhere.txt\": no such file or folder")
    expect run_command("prune", input: morning_1) == message_only(2, "--at is needed (see --help)")
  })
}

test "prune refuses an inbox that was saved as UTF-16" with scenarios {
  with_tool(() => {
    mark = each("".bytes, [u8(0xff), 0xfe][..])
    expect prune_at(13, concat([mark, as_utf16("{chute_bowl_ridge_42}\n")])) == CommandResult {
      exit_code: 1,
      stderr: "piste: line 1 is rejected: its checksum is wrong or missing\n"
        + "piste: line 2 is rejected: its checksum is wrong or missing\n"
        + nothing_pruned,
    }
  })
}

test "prune only empties an inbox that's blank" (noise: List<u8>, drawn: DrawnPart, seed: u64)
    with scenarios {
  with_tool(() => {
    var rng = random.new(seed)
    line = drawn.build().line()
    blanks = "{draw_padding(edit rng)}\n{draw_padding(edit rng)}".into_bytes()
    for input in [blanks, noise, as_utf16(line), concat([blanks, line[1..], blanks])] {
      outcome = prune_at(13, input)
      if input.utf8() is some(text) and text.is_blank() {
        expect outcome == CommandResult {}
      } else {
        rejections = status_at(13, input).stderr.cut_text("piste: no valid parts").0
        expect outcome == CommandResult { exit_code: 1, stderr: "{rejections}{nothing_pruned}" }
      }

      // One valid part is enough, whenever it expires.
      saved = prune_at(13, concat([input, line]))
      expect saved.exit_code == 0 and saved.stdout == "{line}\n"
    }
  })
}

test "pruning an expired closure doesn't reopen its run" with scenarios {
  with_tool(() => {
    input = "{five_runs_42}\n{ridge_closed_43}\n"
    expect prune_at(12, input) == CommandResult { stdout: input }
    expect status_at(12, input).stdout.contains("ridge  unknown  update 43 expired")
  })
}

test "prune keeps an expired bulletin that no complete full one is above" with scenarios {
  with_tool(() => {
    expired = each(
      line_of("PS1 42 1/1", 12, each("-ridge", "-chute +ridge")),
      line_of("PS1 43 1/2", 12, "-chute") + line_of("PS1 43 2/2", 12, "+gully"),
      line_of("PU1 43 1/2", 12, "-chute") + line_of("PU1 43 2/2", 12, "+ridge"),
      line_of("PU1 43 1/1", 12, "-chute +gully -meadow"),
      line_of("PU1 44 1/1", 12, "-chute"),
      line_of("PU1 43 1/1", 12, "-gully") + line_of("PU1 44 1/1", 12, "-chute"),
    )
    expect prune_at(12, "{expired}{five_runs_42}") == printed("{expired}{five_runs_42}")
  })
}

test "prune keeps an expired, incomplete bulletin that isn't below the full one" with scenarios {
  with_tool(() => {
    head = each("PS1 42 2/2", "PS1 43 2/2", "PU1 43 2/2")
    entries = each("+bowl +glade", "+bowl +glade +ridge")
    check_pruned(line_of(head, 12, entries) + "{five_runs_42}\n")
  })
}

test "prune keeps an expired bulletin that only an update is above" with scenarios {
  with_tool(() => {
    newer = line_of("PU1 44 1/1", 16, each("+ridge", "-ridge"))
    check_pruned("{ridge_closed_43}\n{five_runs_42}\n{newer}")
    check_pruned(line_of("PU1 44 1/1", 12, "-chute") + line_of("PU1 45 1/1", 16, "+bowl"))
  })
}

test "prune keeps nothing expired below a complete full bulletin" with scenarios {
  with_tool(() => {
    check_pruned("{five_runs_42}\n", spare: line_of("PU1 41 1/1", 12, "-ridge"))
    check_pruned("{five_runs_42}\n", spare: line_of("PS1 41 2/2", 12, "+bowl"))

    spare = "{ridge_closed_43}\n" + line_of("PS1 44 1/1", 12, "-ridge")
    newest = line_of("PS1 45 1/1", 12, "+ridge")
    expect prune_at(12, "{newest}{spare}{five_runs_42}") == printed("{newest}{five_runs_42}")
    expect prune_at(16, "{newest}{spare}{five_runs_42}") == CommandResult { stdout: newest }
  })
}

test "prune keeps expired parts above and below an incomplete full bulletin" with scenarios {
  with_tool(() => {
    (first, last) = (line_of("PS1 42 1/2", 16, "-chute"), line_of("PS1 42 2/2", 16, "+ridge"))
    closures = "{ridge_closed_43}\n" + line_of("PU1 41 1/1", 12, "-ridge")
    check_pruned(closures + first)
    expect status_at(13, prune_at(12, first + closures).stdout + last).stdout
      .contains("ridge  unknown  update 43 expired")

    // Two versions of a part keep it incomplete too.
    check_pruned(closures + first + last + line_of("PS1 42 1/2", 16, "-gully"))
  })
}

test "an opening that's sent again after pruning doesn't undo a newer closure" with scenarios {
  with_tool(() => {
    stale = "PS1 41 1/1 2027-01-05T16:00:00Z a23c137a +ridge d9c36652"
    rest = """
      PS1 42 1/1 2027-01-06T16:00:00Z 7465f067 -ridge 207d89d0
      PU1 44 1/1 2027-01-06T12:00:00Z 7465f067 -ridge e2c85e42
      """
    pruned = prune_at(13, "{stale}\n{rest}\n")
    expect status_at(13, pruned.stdout + line_of("PU1 43 1/1", 16, "+ridge"))
      == printed("ridge  unknown  update 44 expired 2027-01-06T12:00:00Z")
    expect pruned == printed(rest)
  })
}

test "pruning an hour ahead loses no live closure" with scenarios {
  with_tool(() => {
    input = """
      {chute_bowl_ridge_42}
      PU1 43 1/1 2027-01-06T12:00:00Z a721210b -bowl +chute dba9e1d7
      PU1 44 1/1 2027-01-06T12:00:00Z ed52a1e5 -chute 7cba10cc
      """
    pruned = prune_at(12, input)
    expect status_at(11, pruned.stdout) == printed("""
      bowl   closed  update 43 expires 2027-01-06T12:00:00Z
      chute  closed  update 44 expires 2027-01-06T12:00:00Z
      ridge  open    bulletin 42 expires 2027-01-06T16:00:00Z
      """)
    expect pruned == printed(input)
  })
}

test "pruning a year ahead keeps the last full bulletin, and all that's as high" with scenarios {
  with_tool(() => {
    above = "PU1 43 1/1 2027-01-06T16:00:00Z 7465f067 -ridge 5a805215"
    level = "PU1 42 1/1 2027-01-06T12:00:00Z 79e13ef7 -bowl 4ecbdd4b"
    input = """
      {above}
      PS1 40 1/1 2027-01-06T16:00:00Z 481c84eb +bowl +chute a560c2a1
      PU1 41 1/1 2027-01-06T16:00:00Z ed52a1e5 -chute 5df01306
      {chute_bowl_ridge_42}
      {chute_bowl_ridge_42}
      {level}
      """
    expect run_command("prune --at 2028-01-06T13:00:00Z", input)
      == printed("{above}\n{chute_bowl_ridge_42}\n{level}")
  })
}

test "pruning makes no number missing, and brings back no closure" with scenarios {
  with_tool(() => {
    input = """
      PS1 42 1/1 2027-01-06T16:00:00Z 732edc0a -ridge +bowl +gully 3fb3ac69
      PU1 43 1/1 2027-01-06T12:00:00Z a23c137a +ridge 41978578
      PU1 44 1/1 2027-01-06T16:00:00Z 3f4cd48e -gully b1a2f292
      """
    pruned = prune_at(13, input)
    expect status_at(13, pruned.stdout) == printed("""
      bowl   open     bulletin 42 expires 2027-01-06T16:00:00Z
      gully  closed   update 44 expires 2027-01-06T16:00:00Z
      ridge  unknown  update 43 expired 2027-01-06T12:00:00Z
      """)
    expect pruned == printed(input)
  })
}

test "pruning neither invents a warning about a name nor loses one" with scenarios {
  with_tool(() => {
    stale = "PS1 40 1/1 2027-01-05T16:00:00Z f6a1cb57 +bowl dfe665ac"
    rest = """
      PS1 41 1/1 2027-01-06T16:00:00Z 79e13ef7 -bowl d2483650
      PS1 42 1/1 2027-01-06T12:00:00Z 703edd48 -bowl +meadow 1e7b4220
      PU1 43 1/1 2027-01-06T16:00:00Z 37c661b7 -meadow 1fc7d83b
      """
    pruned = prune_at(13, "{stale}\n{rest}\n")
    expect status_at(13, pruned.stdout + line_of("PU1 44 1/1", 16, "-bowel")).stderr
      == "piste: bowel isn't in bulletin 42\n"
    expect pruned == printed(rest)
  })
}

test "prune keeps every part if no full bulletin is complete" with scenarios {
  with_tool(() => {
    input = """
      PS1 44 2/2 2027-01-06T12:00:00Z 3e167089 +ridge d6ec02ff
      PU1 43 1/1 2027-01-06T12:00:00Z 6dec05dd -north-face 88100331
      """
    expect prune_at(13, input) == printed(input)
  })
}
