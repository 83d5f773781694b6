// Finds where paragraphs end. Positions are byte offsets.

// Whether a blank line ends between `from` and `to`. A line with only spaces on it is blank.
pub fn has_break(text: Str, from: Size, to: Size) -> Bool {
  require to <= text.size

  for at in from..to {
    if text[at] == '\n' and is_blank_so_far(text, at) { return true }
  }

  false
}

// Whether there's nothing but spaces from the start of the line to `at`.
fn is_blank_so_far(text: Str, at: Size) -> Bool {
  require at <= text.size

  for previous in reverse 0..at {
    if text[previous] == '\n' { return true }
    if text.bytes.decode_char(previous) is some((c, _)) and not c.is_space() { return false }
  }

  true
}
