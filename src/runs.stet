// Run names, and what a bulletin says about a run.
part proofs/runs

import ./wording { is_valid_name, is_word_break, spelling }

// This is short enough that an entry fits in a part beside the longest header.
pub const max_name_size = 40

// A name has only one spelling, so that a closure can't miss its run by a capital or a space.
pub type RunName = Text where 1 <= it.size <= max_name_size and it.bytes.all(is_name_byte)

pub type State = closed | open
pub data Entry { state: State, run: RunName }

fn is_name_byte(byte: u8) -> Bool { byte is 'a'..='z' | '0'..='9' | '-' }

const word_breaks = ascii_set(" \t-")

// Turns a name as a patroller writes it, such as "North Face", into "north-face".
pub fn normalize_name(written: Str) -> RunName? {
  claim (result is not none) == is_valid_name(spelling(written))
  claim if result is some(name) { name == spelling(written) }

  proof words_give_spelling(written)
  words = written.bytes.split_where(byte => word_breaks.has(byte)).filter(word => word.size > 0)
  RunName.of(try words.join("-").lower_ascii().into_text())
}
