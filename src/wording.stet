// What a line of the patroller's list means. None of this runs. The code in listing.stet and
// runs.stet is proved to match it, so it mustn't share their helpers.
import ./runs { Entry, State }

pub spec fn is_word_break(byte: u8) -> Bool { byte is ' ' | '\t' | '-' }

// A name's one spelling is in lower case, with one hyphen between words and none around them.
pub spec fn spelling(written: [u8]) -> [u8] {
  claim result.size <= written.size

  last = written.last() else return []
  before = written[..written.size - 1]
  if is_word_break(last) { return spelling(before) }
  starts_later_word = spelling(before).size > 0 and is_word_break(before[before.size - 1])
  spelling(before)
    + if starts_later_word { ['-', last.lower_ascii()] } else { [last.lower_ascii()] }
}

pub spec fn first_word(line: [u8]) -> [u8] { line.trim()[..line.trim().word_end(0)] }
pub spec fn after_first_word(line: [u8]) -> [u8] { line.trim()[line.trim().word_end(0)..] }

pub spec fn gives_state(line: [u8], state: State) -> Bool {
  match state {
    :open => first_word(line).lower_ascii() == "open"
    :closed => first_word(line).lower_ascii() == "closed"
  }
}

pub spec fn run_named(line: [u8]) -> [u8] { spelling(after_first_word(line)) }

pub spec fn means(line: [u8], entry: Entry) -> Bool {
  gives_state(line, entry.state) and entry.run == run_named(line)
}

pub spec fn is_valid_name(name: [u8]) -> Bool {
  1 <= name.size <= 40 and every byte in name { byte is 'a'..='z' | '0'..='9' | '-' }
}
