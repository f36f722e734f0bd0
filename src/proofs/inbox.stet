part of inbox

// A part can't be taken for padding, and the line that carries it is text.
proof fn part_stands_out(line: [u8], start: Int, end: Int, meant: Part) {
  require 0 <= start <= end <= line.size, is_padding(line[..start]), is_padding(line[end..])
  require is_valid_line_for(line[start..end], meant)
  claim padding.has_content_at(line, start, end) and is_utf8(line) and not is_padding(line)

  wire.line_is_ascii(line[start..end], meant)
  prove line == line[..start] + line[start..end] + line[end..]
  utf8_join(line[..start], line[start..end])
  if is_padding(line) { padding.padding_is_invisible(line) }
}

proof fn any_part_stands_out(line: [u8]) {
  claim every meant: Part {
    every start in 0..=line.size {
      every end in start..=line.size {
        if is_padding(line[..start])
            and is_valid_line_for(line[start..end], meant)
            and is_padding(line[end..]) {
          padding.has_content_at(line, start, end) and is_utf8(line) and not is_padding(line)
        }
      }
    }
  } by {
    part_stands_out(line, start, end, meant)
  }
}
