import random { Rng }
import ./runs { Entry }
import ./wire { Positive }

fn hour(n: Int) -> Moment { Moment.from_seconds(n * 3600) }

// There are few numbers and runs, so that bulletins clash. The tag tells them apart.
fn draw_bulletin(edit rng: Rng, tag: u32) -> List<Part> {
  names = rng.sample(["a", "b", "c"], rng.between(1, 3))
  header = Header {
    sequence: rng.between(0, 6),
    kind: if rng.chance(0.6) { :update } else { :full },
    part_count: names.size,
    expires: hour(rng.between(1, 3)),
    tag,
  }

  var parts = List<Part>()
  for index, name in names {
    number: Positive = index + 1
    entry = Entry { state: if rng.chance(0.6) { :open } else { :closed }, run: name }
    parts.push(Part { header, number, entries: [entry] })
  }

  parts
}

test "no run opens or loses its ending when parts arrive after pruning" (seed: u64) {
  var rng = random.new(seed)
  for _ in 0..50 {
    var inbox = List<Part>(), delayed = List<Part>()
    for tag in 0..rng.between(1, 6) {
      for sent in draw_bulletin(edit rng, u32(tag)) {
        if rng.chance(0.75) { inbox.push(sent) } else if rng.chance(0.7) { delayed.push(sent) }
      }
    }

    now = hour(rng.between(1, 2))
    kept = kept_parts(inbox, now)

    // Nothing in the inbox tells of an older bulletin that's wholly late, so none is kept for it.
    late = delayed.filter(sent => {
      inbox.all(it => it.header.sequence < sent.header.sequence)
        or inbox.any(it => it.header == sent.header and now < it.header.expires)
    })

    before = board.rows(inbox + late, now).filter(row => row.status == :open)
    after = board.rows(kept + late, now).filter(row => row.status == :open)
    expect after.map(row => (row.run, row.bulletin)) == before.map(row => (row.run, row.bulletin))
    for index, row in after {
      expect row.ending is not none or before[index].ending is none
    }
  }
}
