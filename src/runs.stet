// Run names, and what a bulletin says about a run.

// This is short enough that an entry fits in a part beside the longest header.
pub const max_name_size = 40

// A name has only one spelling, so that a closure can't miss its run by a capital or a space.
pub type RunName = Text where 1 <= it.size <= max_name_size and it.bytes.all(is_name_byte)

pub type State = closed | open
pub data Entry { state: State, run: RunName }

fn is_name_byte(byte: u8) -> Bool { byte is 'a'..='z' | '0'..='9' | '-' }

const word_breaks = ascii_set(" \t-")

// Turns a name as a patroller writes it, such as "North Face", into "north-face".
pub fn normalize_name(written: Str) -> RunName? {
  words = written.split_in(word_breaks).filter(word => not word.is_empty())
  RunName.of(words.join("-").lower_ascii())
}
