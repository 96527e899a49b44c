part of report

// Replacing control characters can't make a `culprit:` line, hide one, or change its number.
pub proof fn escaping_keeps_start(line: Str, start: [u8]) {
  require every byte in start { ' ' <= byte <= '~' }
  claim if printf.replace_control_chars(line) returns shown {
    start.is_prefix_of(shown) == start.is_prefix_of(line)
  }

  ascii_start(line, start)
  if printf.replace_control_chars(line) returns shown { ascii_start(shown, start) }
}

proof fn ascii_start(text: [u8], start: [u8]) {
  require is_utf8(text), every byte in start { byte < 128 }
  claim start.is_prefix_of(text)
    == (start.size <= utf8_chars(text).size
      and every at, byte in start { utf8_chars(text)[at] == byte })

  if start.size > 0 and text.size > 0 and text[0] == start[0] {
    utf8_chars_cut(text, 1)
    ascii_start(text[1..], start[1..])
  }
}

proof fn joining_keeps_blame(lines: [Text], more: [Text], found: [Finding]) {
  claim if blames_only(lines, found) and blames_only(more, found) {
    blames_only(lines + more, found)
  }

  claim every finding in found {
    if has_culprit(lines, finding) or has_culprit(more, finding) {
      has_culprit(lines + more, finding)
    }
  }

  prove every finding in found {
    every at in 0..lines.size {
      if names_culprit(lines, at, finding) { names_culprit(lines + more, at, finding) }
    }
  }

  prove every finding in found {
    every at in 0..more.size {
      if names_culprit(more, at, finding) { names_culprit(lines + more, lines.size + at, finding) }
    }
  }
}
