import ./runs { Entry }
import ./wire { Positive }

// Reads a list such as "1, 3-5" as the patrol would.
fn numbers_in(list: Str) -> List<Int> {
  var numbers = List<Int>()
  for range in list.split_text(", ") {
    ends = range.split('-').map(end => end.to_int() else panic("a number"))
    for number in ends[0]..=ends[ends.size - 1] { numbers.push(number) }
  }

  numbers
}

test "whichever of 11 parts are lost, the warning lists just those" {
  header = Header { sequence: 7, kind: :full, part_count: 11, expires: Moment.epoch(), tag: 0 }
  for pattern in 1..2047 {
    var lost = List<Int>(), parts = List<Part>()
    for index in 0..11 {
      number: Positive = index + 1
      if ((pattern >> index) & 1) == 0 {
        lost.push(number)
      } else {
        parts.insert(0, Part { header, number, entries: [Entry { state: :open, run: "a" }] })
      }
    }

    [(bulletin, arrived)] = Arrivals.of(parts).awaited() else panic("one bulletin is awaited")
    list = incomplete_warning(bulletin, arrived)
      .trim_prefix("bulletin 7 is incomplete: missing ")
      .trim_suffix(" of 11")
    expect numbers_in(list) == lost
  }
}
