test "each line is a state and a name, in any case and with any spacing" {
  expect parse("open Bunny Hill\r\n\n  CLOSED\tNorth  - Face 2 \nopen open") == [
    Entry { state: :open, run: "bunny-hill" },
    Entry { state: :closed, run: "north-face-2" },
    Entry { state: :open, run: "open" },
  ]
}

test "a line has to begin with open or closed" {
  line = each("shut ridge", "ridge open", "opened ridge", "+ridge")
  expect parse("open bowl\n\n{line}") fails BadLine { line_number: 3, mistake: :bad_state }
}

test "a name has 1 to 40 letters, digits and hyphens" {
  longest = "a".repeat(40)
  expect parse("open {longest}")[0].run == longest

  name = each("", "-", "{longest}a", "Glück", "ridge +bowl")
  expect parse("open {name}") fails BadLine { line_number: 1, mistake: :bad_name }
}

test "a run can't be listed twice, however it's spelled" {
  state = each("open", "closed")
  expect parse("closed North Face\n{state} north-face") fails BadLine {
    line_number: 2,
    mistake: :repeated_run,
  }
}
