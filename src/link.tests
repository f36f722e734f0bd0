// A link that loses, repeats, shuffles, damages and joins the lines that it carries.
import random { Rng }
import ./samples { draw_padding }

type Mishap =
  | lost
  | repeated
  | padded
  | byte_changed
  | burst
  | start_lost
  | end_lost
  | broken_in_two
  | run_together
  | run_into_by_stump
  | among_text
  | among_noise
  | spliced
  | sent_again_after_damage

// What a phone might add to a message, and scraps that could be taken for more of a part.
const scraps: List<Text> = ["09:12 Patrol: ", "P", "PS1 ", " ", "0", " +ridge", " 00c0ffee", "é"]

fn draw_text(edit rng: Rng) -> Text {
  var text = ""
  for _ in 0..rng.below(4) { text.add(scraps[rng.below(scraps.size)]) }
  text
}

fn befall(mishap: Mishap, line: [u8], other: [u8], edit rng: Rng) -> List<List<u8>> {
  at = rng.below(line.size)
  (start, end) = (line[..at], line[at..])
  match mishap {
    :lost => []
    :repeated => [copy line, copy line]
    :padded => [
      draw_padding(edit rng).into_bytes(),
      concat([draw_padding(edit rng), line, draw_padding(edit rng)]),
    ]
    :byte_changed => [concat([start, rng.bytes(1), end[1..]])]
    :burst => [concat([start, rng.bytes(12), end[rng.below(end.size)..]])]
    :start_lost => [copy end]
    :end_lost => [copy start]
    :broken_in_two => [copy start, copy end]
    :run_together => [concat([line, if rng.chance(0.5) { " " } else { "" }, other])]
    :run_into_by_stump => [concat([other[..rng.below(other.size)], line])]
    :among_text => [concat([draw_text(edit rng), line, draw_text(edit rng)])]
    :among_noise => [concat([rng.bytes(rng.below(200)), line, rng.bytes(rng.below(200))])]
    :spliced => [concat([start, other[min(at, other.size)..]])]
    :sent_again_after_damage => [concat([start, end[1..]]), copy line]
  }
}

// Returns what the receiver gets, where `risk` is each line's chance of a mishap.
pub fn carry(lines: [Text], risk: F64, edit rng: Rng) -> List<u8> {
  var received = List<List<u8>>()
  for line in lines {
    if rng.chance(risk) {
      (mishap, other) = (Mishap.all[rng.below(Mishap.all.size)], lines[rng.below(lines.size)])
      received.append(befall(mishap, line, other, edit rng))
    } else {
      received.push(line.bytes)
    }
  }

  rng.shuffle(edit received)
  var input = List<u8>()
  for line in received {
    input.extend(line)
    is_break_lost = rng.chance(risk / 2.0)
    input.extend(if is_break_lost { draw_padding(edit rng) } else { "\n" })
  }

  input
}
