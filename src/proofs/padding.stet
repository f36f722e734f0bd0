part of padding

pub proof fn padding_is_invisible(bytes: [u8]) {
  require is_padding(bytes)
  decreases bytes.size
  claim every byte in bytes { not ' ' < byte < 127 }

  if bytes.size > 0 {
    rest = bytes[utf8_width(bytes[0])..]
    padding_is_invisible(rest)
  }
}

proof fn content_is_found(line: [u8], start: Int, end: Int) {
  require has_content_at(line, start, end)
  claim every at in 0..line.size {
    if ' ' < line[at] < 127 { start <= at < end }
  }

  padding_is_invisible(line[..start])
  padding_is_invisible(line[end..])
}
