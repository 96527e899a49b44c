part of report

// Replacing control characters can't make a `culprit:` line, hide one, or change its number.
pub proof fn escaping_keeps_start(line: Str, start: [u8]) {
  require every byte in start { ' ' <= byte <= '~' }
  claim if printf.replace_control_chars(line) returns shown {
    start.is_prefix_of(shown) == start.is_prefix_of(line)
  }
}

proof fn joining_keeps_blame(lines: [Text], more: [Text], found: [Finding]) {
  claim if blames_only(lines, found) and blames_only(more, found) {
    blames_only(lines + more, found)
  }

  claim every finding in found {
    if has_culprit(lines, finding) or has_culprit(more, finding) {
      has_culprit(lines + more, finding)
    }
  }
}
