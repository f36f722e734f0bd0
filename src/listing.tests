import random { Rng }
import ./samples { draw_padding }

test "each line is a state and a name, in any case and with any spacing" {
  expect parse("open Bunny Hill\r\n\n  CLOSED\tNorth  - Face 2 \nopen open") == [
    Entry { state: :open, run: "bunny-hill" },
    Entry { state: :closed, run: "north-face-2" },
    Entry { state: :open, run: "open" },
  ]
}

test "a line has to begin with open or closed" {
  line = each("shut ridge", "ridge open", "opened ridge", "+ridge")
  expect parse("open bowl\n\n{line}") fails BadLine { line_number: 3, mistake: :bad_state }
}

test "a name has 1 to 40 letters, digits and hyphens" {
  longest = "a".repeat(40)
  expect parse("open {longest}")[0].run == longest

  name = each("", "-", "{longest}a", "Glück", "ridge +bowl")
  expect parse("open {name}") fails BadLine { line_number: 1, mistake: :bad_name }
}

test "a run can't be listed twice, however it's spelled" {
  state = each("open", "closed")
  expect parse("closed North Face\n{state} north-face") fails BadLine {
    line_number: 2,
    mistake: :repeated_run,
  }
}

fn pick(choices: [Str], edit rng: Rng) -> Text { choices[rng.below(choices.size)] }

// Writes the words in any case, with any of the breaks before, between and after them.
fn typed(words: [Text], breaks: [Str], edit rng: Rng) -> Text {
  var text = ""
  for word in words {
    text += pick(breaks, edit rng)
    for letter in word.chars {
      text += pick(["{letter}", "{letter}".upper_ascii()], edit rng)
    }
  }

  if rng.chance(0.5) { text + pick(breaks, edit rng) } else { text }
}

test "however a list is typed, it gives the entries that were meant" (states: [State], seed: u64) {
  var rng = random.new(seed), meant = List<Entry>(), text = pick(["", "\u{feff}"], edit rng)
  for index, state in states {
    var words: List<Text> = ["{index}"]
    for _ in 0..rng.below(4) {
      words.push(pick(["open", "closed", "a", "zig9", "jump"], edit rng))
    }

    rng.shuffle(edit words)
    meant.push(Entry { state, run: words.join("-") })

    text += draw_padding(edit rng)
    text += typed([state.name], ["", " ", "\t "], edit rng) + pick([" ", "\t"], edit rng)
    text += typed(words, [" ", "-", "\t", "  ", " - ", "--"], edit rng)
    text += draw_padding(edit rng) + pick(["\n", "\r\n", "\n\n", "\n \t\r\n"], edit rng)
  }

  expect parse(text) == meant and parse(text.trim_end()) == meant
}

test "a line break that isn't LF or CR LF can't hide a closure in an open run's name" {
  line_break = each("\r", "\u{b}", "\u{c}", "\u{85}", "\u{2028}")
  expect parse("open bowl{line_break}closed ridge") fails BadLine {
    line_number: 1,
    mistake: :bad_name,
  }
}
