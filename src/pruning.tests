import random { Rng }
import ./report
import ./runs { Entry }
import ./samples { hour }

// Returns one bulletin's parts. There are few numbers and runs, so that bulletins clash. The tag
// tells them apart.
fn draw_parts(edit rng: Rng, tag: u32) -> List<Part> {
  names = rng.sample(["a", "b", "c"], rng.between(1, 3))
  header = Header {
    sequence: rng.between(0, 6),
    kind: if rng.chance(0.6) { :update } else { :full },
    part_count: names.size,
    expires: hour(rng.between(1, 3)),
    tag,
  }

  var parts = List<Part>()
  for index, name in names {
    number: Positive = index + 1
    entry = Entry { state: if rng.chance(0.6) { :open } else { :closed }, run: name }
    parts.push(Part { header, number, entries: [entry] })
  }

  parts
}

fn rows_that_count(parts: [Part], now: Moment) -> List<board.Row> {
  board.rows(parts, now).filter(row => row.status != :unknown(:superseded))
}

test "pruning changes no warning and only superseded rows, whatever arrives later" (seed: u64) {
  var rng = random.new(seed)
  for _ in 0..50 {
    var inbox = List<Part>(), late = List<Part>()
    for tag in 0..rng.between(1, 6) {
      for sent in draw_parts(edit rng, u32(tag)) {
        if rng.chance(0.75) { inbox.push(sent) }
        if rng.chance(0.5) { late.push(sent) }

        rival = Part { ..sent, entries: [Entry { state: :closed, run: "d" }] }
        if rng.chance(0.05) { inbox.push(rival) }
        if rng.chance(0.05) { late.push(rival) }
      }
    }

    // A later part that contradicts a complete full bulletin is exempt.
    arrivals = Arrivals.of(inbox)
    late.retain(it => {
      inbox.has(it) or not (it.header.kind == :full and arrivals.is_complete(it.header))
    })

    kept = kept_parts(inbox, hour(rng.between(0, 3)))
    expect kept.is_empty() == inbox.is_empty()
    expect report.warnings(kept + late) == report.warnings(inbox + late)
    for n in 0..=3 {
      expect rows_that_count(kept + late, hour(n)) == rows_that_count(inbox + late, hour(n))
    }
  }
}
