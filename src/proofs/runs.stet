part of runs

// Splitting a name into words and joining them gives its spelling, which is defined byte by byte.

spec fn pieces(written: [u8]) -> List<List<u8>> {
  written.split_where(byte => word_breaks.has(byte))
}

spec fn hyphenated(words: [[u8]]) -> [u8] { words.filter(word => word.size > 0).join("-") }

proof fn pieces_grow(written: [u8], byte: u8) {
  decreases written.size

  spec before = pieces(written)
  spec last = before[before.size - 1]
  claim pieces(written + [byte])
    == if is_word_break(byte) {
      before + [last[..0]]
    } else {
      before[..before.size - 1] + [last + [byte]]
    }

  claim (last.size == 0) == (written.size == 0 or is_word_break(written[written.size - 1]))

  longer = written + [byte]
  if written.find_where(it => word_breaks.has(it)) is some(end) {
    prove longer.find_where(it => word_breaks.has(it)) == some(end)
    prove longer[end + 1..] == written[end + 1..] + [byte]
    prove pieces(written) == [written[..end]] + pieces(written[end + 1..])
    prove pieces(longer) == [written[..end]] + pieces(written[end + 1..] + [byte])
    pieces_grow(written[end + 1..], byte)
  } else {
    prove pieces(written) == [written]
    if is_word_break(byte) {
      prove longer.find_where(it => word_breaks.has(it)) == some(written.size)
      prove pieces(longer) == [written] + pieces(longer[longer.size..])
    } else {
      prove longer.find_where(it => word_breaks.has(it)) is none
    }
  }
}

proof fn hyphenated_grows(words: [[u8]], last: [u8]) {
  spec before = hyphenated(words)
  claim hyphenated(words + [last])
    == if last.size > 0 and before.size > 0 { before + ['-'] + last } else { before + last }
}

proof fn words_give_spelling(written: [u8]) {
  decreases written.size
  claim hyphenated(pieces(written)).lower_ascii() == spelling(written)

  if written.last() is some(byte) {
    before = written[..written.size - 1]
    words = pieces(before)
    (earlier, last) = (words[..words.size - 1], words[words.size - 1])
    prove written == before + [byte] and words == earlier + [last]
    words_give_spelling(before)
    pieces_grow(before, byte)
    if is_word_break(byte) {
      hyphenated_grows(words, last[..0])
      prove hyphenated(pieces(written)) == hyphenated(words)
    } else {
      hyphenated_grows(earlier, last)
      hyphenated_grows(earlier, last + [byte])
      if last.size == 0 and hyphenated(words).size > 0 {
        prove hyphenated(pieces(written)) == hyphenated(words) + ['-', byte]
      } else {
        prove hyphenated(pieces(written)) == hyphenated(words) + [byte]
      }
    }
  }
}
