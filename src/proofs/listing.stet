part of listing

proof fn first_word_starts_line(line: [u8]) {
  claim (line.word_list().first() else line[..0]) == wording.first_word(line)

  start = line.word_start(0)
  prove every from in 0..=line.size { spaces_from(line, from) == line.word_start(from) }
  prove every end in start..=line.size {
    every at in spaces_back(line, start, end)..end { line[at] is ' ' | '\t' | '\n' | '\r' | 12 }
  }

  if start < line.size {
    end = line.word_end(start + 1)
    prove end <= spaces_back(line, start, line.size)
    prove line.trim().word_end(0) == end - start
  }
}
