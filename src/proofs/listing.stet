part of listing

proof fn first_word_starts_line(line: [u8]) {
  claim (line.word_list().first() else line[..0]) == wording.first_word(line)
}
