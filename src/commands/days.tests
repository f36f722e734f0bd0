// Drawn days of bulletins go through `encode` and a bad link, and then to `status` and `prune`.
import random { Rng }
import server/scenarios { CommandResult, run_command }
import /src/link
import /src/main { nothing_pruned, prune_at, status_at, with_tool }
import /src/model { Bulletin, Sent, time_at }

// There are few, so that bulletins overlap, and some are long, so that they take several parts.
const mountain: List<Text> = [
  "a",
  "7",
  "ridge",
  "ridge-2",
  "devils-elbow-below-the-old-quad-chair",
  "zigzag-through-the-jack-pines-2027",
  "the-long-way-home-by-sunrise-bowl-road",
  "powder-keg-chutes-3-4-5-6-8-and-9",
] + List.filled_by(9, n => "upper-timberline-traverse-to-the-lodge-{n}")

fn draw_bulletin(edit rng: Rng, is_update: Bool) -> Bulletin {
  listed = rng.sample(mountain, rng.between(1, mountain.size))
  closures = rng.between(0, (listed.size + 1) / 2)
  Bulletin {
    is_update,
    sequence: rng.between(8, if is_update { 14 } else { 11 }),
    until: rng.between(10, 13),
    closed: listed[..closures],
    open: listed[closures..],
  }
}

// Types the bulletin as a patroller might, and encodes it.
fn send(bulletin: Bulletin) -> Sent {
  typed = bulletin.open.map(run => "open {run.replace("-", " ")}\n")
    + bulletin.closed.map(run => "Closed  {run.upper_ascii()}\r\n")
  command = if bulletin.is_update { "encode --update" } else { "encode" }
  outcome = run_command(
    "{command} --sequence {bulletin.sequence} --expires {time_at(bulletin.until)}",
    input: typed.join(""),
  )
  expect outcome.exit_code == 0 and outcome.stderr == ""
  expect outcome.stdout.lines().all(line => line.size <= 160)

  entries = outcome.stdout.words().filter(word => word[0] is '+' | '-')
  meant = bulletin.closed.map(run => "-{run}") + bulletin.open.map(run => "+{run}")
  expect entries.join(" ") == meant.join(" ")
  Sent { bulletin, lines: outcome.stdout.lines().map(line => "{line}") }
}

// What was sent, what arrived, and the hour at which it's read.
data Day { all_sent: List<Sent>, input: List<u8>, hour: Int }

// Sends a day's bulletins over a bad link.
fn draw_day(seed: u64, has_updates: Bool) -> Day {
  var rng = random.new(seed), all_sent = List<Sent>()
  for _ in 0..rng.between(1, if has_updates { 6 } else { 4 }) {
    is_update = has_updates and rng.chance(0.7)
    all_sent.push_unique(send(draw_bulletin(edit rng, is_update)))
  }

  risk = [0.0, 0.2, 0.5, 0.9][rng.below(4)]
  input = link.carry(all_sent.flat_map(sent => sent.lines), risk, edit rng)
  Day { all_sent, input, hour: rng.between(9, 12) }
}

fn single_spaced(text: Str) -> Text { text.words().list().join(" ") }

// Compares all that `status` says with the model.
fn check_day(seed: u64, has_updates: Bool) -> CommandResult {
  Day { all_sent, input, hour } = draw_day(seed, has_updates)
  outcome = status_at(hour, input)

  expected = model.expected(all_sent, input, hour)
  expect outcome.stdout.lines().map(single_spaced) == expected.board
  expect outcome.exit_code == if expected.rejections.is_empty() { 0 } else { 1 }

  messages = outcome.stderr.lines()
  for index, start in expected.rejections { expect messages[index].starts_with(start) }

  // Bulletins that share a number are warned of in the order of their tags, which the model lacks.
  expect messages[expected.rejections.size..].sorted().join("\n")
    == expected.warnings.sorted().join("\n")

  // The lines in the opposite order give the same board, and the same warnings in the same order.
  again = status_at(hour, input.split('\n').list().reversed().join("\n"))
  expect again.stdout == outcome.stdout
  expect again.stderr.lines().last_items(expected.warnings.size)
    == messages.last_items(expected.warnings.size)
  outcome
}

// Pruning may change a row that's superseded, and it clears the lines that were rejected.
fn is_news(line: Text) -> Bool {
  not line.ends_with(" is superseded") and not line.starts_with("piste: line ")
}

// Prunes a day's inbox, and has the model judge the new one. Returns whether one expired part
// stayed and another went.
fn check_pruned_day(seed: u64, has_updates: Bool) -> Bool {
  Day { all_sent, input, hour } = draw_day(seed, has_updates)
  outcome = prune_at(hour, input)
  kept = model.kept_lines(all_sent, input, hour)
  expect outcome.stdout == kept.map(line => "{line}\n").join("")

  rejections = model.expected(all_sent, input, hour).rejections
  is_refused = kept.is_empty() and not rejections.is_empty()
  expect outcome.exit_code == if is_refused { 1 } else { 0 }
  expect outcome.stderr.ends_with(nothing_pruned) == is_refused

  messages = outcome.stderr.trim_suffix(nothing_pruned).lines()
  expect messages.size == rejections.size
  for index, message in messages { expect message.starts_with(rejections[index]) }

  for at in 9..=13 {
    (before, after) =
      (model.expected(all_sent, input, at), model.expected(all_sent, outcome.stdout, at))
    expect after.board.filter(is_news) == before.board.filter(is_news)
    expect after.warnings == before.warnings
  }

  expect prune_at(hour, outcome.stdout) == CommandResult { stdout: outcome.stdout }

  arrived = all_sent.flat_map(sent => sent.lines).filter(line => input.contains(line))
  kept.size < arrived.size and any it in 10..=hour { outcome.stdout.contains(time_at(it)) }
}

// What `status` says of runs and bulletins. It has single spaces, since a superseded row may widen
// the columns.
fn news(input: [u8], hour: Int) -> List<Text> {
  outcome = status_at(hour, input)
  said = outcome.stdout + outcome.stderr
  said.lines().map(single_spaced).filter(is_news)
}

test "status agrees with a model, whatever the link does" (seed: u64) with scenarios {
  with_tool(() => { _ = check_day(seed, has_updates: false) })
}

test "status agrees with the model on days with updates" (seed: u64) with scenarios {
  with_tool(() => { _ = check_day(seed, has_updates: true) })
}

test "the drawn days reach every status, reason and warning" with scenarios {
  with_tool(() => {
    var said = ""
    for seed in 0..60 {
      outcome = check_day(u64(seed), has_updates: false)
      said += outcome.stdout + outcome.stderr
    }

    for words in [" open ", " closed ", " expired ", "is superseded\n", "is incomplete\n"] {
      expect said.count(words) >= 10
    }

    for words in ["is rejected", "is partly rejected", ", but "] { expect said.count(words) >= 10 }

    for words in ["missing 1-", "missing 1, ", "longer than 160", "checksum", "no valid parts"] {
      expect said.contains(words)
    }
  })
}

test "the drawn days with updates reach all that can be said of one" with scenarios {
  with_tool(() => {
    var said = ""
    for seed in 0..60 {
      outcome = check_day(u64(seed), has_updates: true)
      said += single_spaced(outcome.stdout + outcome.stderr)
    }

    for words in ["open update", "closed update", "unknown update", "but update", "piste: update"] {
      expect said.count(words) >= 10
    }

    expect said.count("isn't in bulletin") >= 10
    expect said.count("more than one bulletin") >= 10
    for words in ["but bulletin 12 is missing", "piste: bulletin 7 is missing"] {
      expect said.contains(words)
    }
  })
}

test "prune agrees with the model, whatever the link does" (seed: u64, has_updates: Bool)
    with scenarios {
  with_tool(() => { _ = check_pruned_day(seed, has_updates) })
}

test "the drawn days reach inboxes in which one expired part stays and another goes"
    with scenarios {
  with_tool(() => {
    var days = 0
    for seed in 0..100 {
      for has_updates in [false, true] {
        if check_pruned_day(u64(seed), has_updates) { days += 1 }
      }
    }

    expect days >= 10
  })
}

test "status gives the same news if the inbox is pruned partway through the day" (seed: u64)
    with scenarios {
  with_tool(() => {
    Day { input, hour, .. } = draw_day(seed, has_updates: true)
    var rng = random.new(~seed)
    lines = input.split('\n').list()
    cut = rng.between(0, lines.size)
    pruned = prune_at(rng.between(9, 14), lines[..cut].join("\n"))
    expect news(concat([pruned.stdout, lines[cut..].join("\n")]), hour) == news(input, hour)
  })
}
