import random
import ./samples { hour }
import ./wire { Positive, Sequence }

// Makes a part from entries written as on the wire, such as "-a +b".
fn piece(
  sequence: Sequence,
  number: Positive,
  of: Positive,
  until: Int,
  says: Str,
  tag: u32 = 0,
) -> Part {
  entries = says.words().map(word => {
    Entry { state: if word.starts_with("+") { :open } else { :closed }, run: word[1..] }
  })

  header = Header { sequence, kind: :full, part_count: of, expires: hour(until), tag }
  Part { header, number, entries }
}

fn whole(sequence: Sequence, until: Int, says: Str) -> Part { piece(sequence, 1, 1, until, says) }
fn half(sequence: Sequence, until: Int, says: Str) -> Part { piece(sequence, 1, 2, until, says) }

fn Part.as_update(self) -> Part { Part { ..self, header: Header { ..@header, kind: :update } } }

fn whole_update(sequence: Sequence, until: Int, says: Str) -> Part {
  whole(sequence, until, says).as_update()
}

fn half_update(sequence: Sequence, until: Int, says: Str) -> Part {
  half(sequence, until, says).as_update()
}

fn label(kind: Kind, sequence: Sequence) -> Text {
  if kind == :update { "u{sequence}" } else { "{sequence}" }
}

fn shown(parts: [Part], at: Int) -> Text {
  rows(parts, hour(at))
    .map(row => {
      word = match row.status {
        :open => "open"
        :closed => "closed"
        :unknown(doubt) => doubt.name
      }

      ending = match row.ending {
        none => ""
        some(Ending { sequence, lack: :incomplete(kind) }) => " but {label(kind, sequence)}"
        some(Ending { sequence, lack: :missing }) => " but no {sequence}"
      }

      "{row.run} {word} {label(row.bulletin.kind, row.bulletin.sequence)}{ending}"
    })
    .join(", ")
}

test "one part can close a run, but opening takes them all" {
  first = half(1, until: 16, says: "-b +a")
  expect shown([first], at: 9) == "a incomplete 1, b closed 1"
  expect shown([piece(1, 2, of: 2, until: 16, says: "+c"), first], at: 9)
    == "a open 1, b closed 1, c open 1"
}

test "a bulletin is expired from the instant that it names" {
  parts = [whole(1, until: 16, says: "+a -b")]
  expect rows(parts, hour(16) - 1us).map(row => row.status) == [Status.open, :closed]
  expect shown(parts, at: 16) == "a expired 1, b expired 1"
}

test "an incomplete bulletin closes runs, and leaves the others as they were" {
  parts = [whole(1, until: 16, says: "+a -b +c"), half(2, until: 16, says: "-a +b")]
  expect shown(parts, at: 9) == "a closed 2, b closed 1, c open 1 but 2"
}

test "a newer complete bulletin replaces all of an older one, even one that arrives late" {
  parts = [whole(2, until: 16, says: "+a"), whole(1, until: 16, says: "-a -b +c")]
  expect shown(parts, at: 9) == "a open 2, b superseded 1, c superseded 1"
}

test "an older bulletin doesn't come back when the newer one expires" {
  parts = [whole(1, until: 16, says: "+a -b"), whole(2, until: 12, says: "-a +b")]
  expect shown(parts, at: 13) == "a expired 2, b expired 2"
}

test "a run doesn't reopen when its closure expires" {
  parts = [whole(1, until: 16, says: "+a"), half(2, until: 12, says: "-a")]
  expect shown(parts, at: 11) == "a closed 2"
  expect shown(parts, at: 13) == "a expired 2"
  expect shown(parts + [whole(3, until: 16, says: "+a")], at: 13) == "a open 3"
}

test "a closure beats an opening with the same sequence number" {
  parts = [whole(1, until: 16, says: "+a"), half(1, until: 12, says: "-a")]
  expect shown(parts, at: 11) == "a closed 1"
  expect shown(parts, at: 13) == "a expired 1"
  expect shown([whole(1, until: 16, says: "+a -a")], at: 9) == "a closed 1"
}

test "conflicting versions of a part close runs, and open none" {
  parts = [whole(1, until: 16, says: "+a -b"), whole(1, until: 16, says: "+a -c")]
  expect shown(parts, at: 9) == "a incomplete 1, b closed 1, c closed 1"
}

test "of two incomplete bulletins with one number, each has to open the run" {
  parts = [whole(1, until: 16, says: "+a +b"), half(2, until: 16, says: "+a +b")]
  expect shown(parts, at: 9) == "a open 1, b open 1"
  expect shown(parts + [piece(2, 1, of: 2, until: 16, says: "+a", tag: 1)], at: 9)
    == "a open 1, b open 1 but 2"
}

test "a bulletin with conflicting versions of a part is awaited by the runs that neither opens" {
  rivals = [whole(2, until: 16, says: "+a"), whole(2, until: 16, says: "+b")]
  expect shown(rivals + [whole(1, until: 16, says: "+a +b +c")], at: 9)
    == "a open 1, b open 1, c open 1 but 2"
}

test "only an open row awaits a bulletin" {
  parts = [whole(1, until: 12, says: "+a -b"), half(2, until: 16, says: "+c")]
  expect shown(parts, at: 9) == "a open 1 but 2, b closed 1, c incomplete 2"
  expect shown(parts, at: 12) == "a expired 1, b expired 1, c incomplete 2"
}

test "a complete update replaces the older word on just the runs that it names" {
  parts = [whole(1, until: 16, says: "+a -b +c -d"), whole_update(2, until: 12, says: "-a +b")]
  expect shown(parts, at: 9) == "a closed u2, b open u2, c open 1, d closed 1"
  expect shown(parts, at: 12) == "a expired u2, b expired u2, c open 1, d closed 1"
}

test "one part of an update closes a run, but opening takes them all" {
  parts = [whole(1, until: 16, says: "+a -b"), half_update(2, until: 16, says: "-a +b")]
  expect shown(parts, at: 9) == "a closed u2, b closed 1"
  expect shown(parts + [piece(2, 2, of: 2, until: 16, says: "+c").as_update()], at: 9)
    == "a closed u2, b open u2, c open u2"
}

test "an older closure outlasts an update's only if that update is incomplete" {
  older = whole(1, until: 16, says: "-a")
  expect shown([older, half_update(2, until: 12, says: "-a")], at: 13) == "a closed 1"
  expect shown([older, whole_update(2, until: 12, says: "-a")], at: 13) == "a expired u2"
}

test "updates count without a full bulletin, until a higher one is complete" {
  parts = [whole_update(0, until: 16, says: "-a -b"), whole_update(1, until: 16, says: "+a +c")]
  expect shown(parts, at: 9) == "a open u1, b closed u0, c open u1"
  expect shown(parts + [whole(5, until: 16, says: "+b")], at: 9)
    == "a superseded u1, b open 5, c superseded u1"
}

test "an update can't open a run that's closed under the same number" {
  parts = [half(1, until: 12, says: "-a"), whole_update(1, until: 16, says: "+a")]
  expect shown(parts, at: 9) == "a closed 1"
  expect shown(parts, at: 12) == "a expired 1"
}

test "a full bulletin is cited before an update only if all else is equal" {
  full = whole(1, until: 12, says: "-a +b")
  tied = whole_update(1, until: 12, says: "-a +b")
  parts = each([full, tied], [tied, full])
  expect shown(parts, at: 9) == "a closed 1, b open 1"
  expect shown(parts, at: 12) == "a expired 1, b expired 1"
  expect shown([full, whole_update(1, until: 13, says: "-a +b")], at: 9) == "a closed u1, b open u1"
  expect shown([full, whole_update(1, until: 11, says: "-b")], at: 12)
    == "a expired 1, b expired u1"
}

test "an incomplete update gives an ending to the rows that don't cite a higher number" {
  parts = [whole(1, until: 16, says: "+a +b +c"), half_update(2, until: 8, says: "+b")]
  expect shown(parts, at: 9) == "a open 1 but u2, b open 1, c open 1 but u2"
  expect shown(
    parts + [whole_update(2, until: 16, says: "+a"), whole_update(3, until: 16, says: "+c")],
    at: 9,
  ) == "a open u2 but u2, b open 1, c open u3"
}

test "an ending names a full bulletin before an update of the same number" {
  // Neither a later expiry nor a greater count of parts puts the update first.
  rival = piece(2, 1, of: each(2, 3), until: each(15, 17), says: "+c").as_update()
  parts = [rival, whole(1, until: 16, says: "+a +b +c"), half(2, until: 16, says: "+b")]
  expect shown(parts, at: 9) == "a open 1 but 2, b open 1 but u2, c open 1 but 2"
}

test "a missing number gives an ending to just the open rows that cite a lower one" {
  parts = [whole(1, until: 16, says: "+a -b"), whole_update(3, until: 12, says: "+c")]
  expect shown(parts, at: 9) == "a open 1 but no 2, b closed 1, c open u3"
  expect shown(parts, at: 12) == "a open 1 but no 2, b closed 1, c expired u3"
  expect shown(parts, at: 16) == "a expired 1, b expired 1, c expired u3"
  expect shown(parts + [whole_update(2, until: 16, says: "-b")], at: 9)
    == "a open 1, b closed u2, c open u3"
}

test "an ending names the highest of the incomplete and the missing" {
  parts = [
    whole(1, until: 16, says: "+a"),
    whole_update(3, until: 16, says: "+b"),
    half(4, until: 16, says: "+b"),
  ]
  expect shown(parts, at: 9) == "a open 1 but 4, b open u3"
  expect shown(parts + [whole_update(9, until: 16, says: "-c")], at: 9)
    == "a open 1 but no 8, b open u3 but no 8, c closed u9"
}

// These are small, so that generated parts often share a bulletin or a run.
type Small = Int where 1 <= it <= 3
type Run = a | b

data Sketch {
  kind: Kind,
  sequence: Small,
  position: Position,
  until: Small,
  entries: List<(State, Run)>,
}

table Position | number: Positive | count: Positive {
  only         | 1                | 1
  first        | 1                | 2
  second       | 2                | 2
}

fn Sketch.build(self) -> Part {
  says = @entries.map(((state, run)) => "{if state == :open { "+" } else { "-" }}{run.name}")
  built = piece(@sequence, @position.number, @position.count, @until, says.join(" "))
  if @kind == :update { built.as_update() } else { built }
}

test "order and repeats don't change the board" (sketches: List<Sketch>, at: Small, seed: u64) {
  parts = sketches.map(sketch => sketch.build())
  var jumbled = parts + parts.first_items(parts.size / 2), rng = random.new(seed)
  rng.shuffle(edit jumbled)

  // Bulletins can tie, so this compares only what a row shows of its own.
  expect rows(jumbled, hour(at)).map(visible) == rows(parts, hour(at)).map(visible)
}

fn visible(row: Row) -> (Text, Status, Kind, Int, Moment, Ending?) {
  (row.run, row.status, row.bulletin.kind, row.bulletin.sequence, row.bulletin.expires, row.ending)
}
