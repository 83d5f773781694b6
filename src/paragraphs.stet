// Finds where paragraphs end. Positions are byte offsets.
import ./spacing { is_visible }

// Whether a blank line ends between `from` and `to`. A line with only spaces on it is blank.
pub fn has_blank_line(text: Str, from: Size, to: Size) -> Bool {
  require to <= text.size
  claim result == is_parted(text, from, to)

  for at in from..to {
    if text[at] == '\n' and is_blank_so_far(text, at) { return true }
  }

  false
}

// Whether there's nothing but spaces from the start of the line to `at`.
fn is_blank_so_far(text: Str, at: Size) -> Bool {
  require at <= text.size
  claim result == is_blank_before(text, at)

  for previous in reverse 0..at {
    invariant is_blank_before(text, at) == is_blank_before(text, previous)

    if text[previous] == '\n' { return true }
    if text.bytes.decode_char(previous) is some((c, _)) and not c.is_space() { return false }
  }

  true
}

pub spec fn is_parted(text: [u8], from: Int, to: Int) -> Bool {
  any at in from..to { text.get(at) == '\n' and is_blank_before(text, at) }
}

spec fn is_blank_before(text: [u8], at: Int) -> Bool {
  decreases at

  at <= 0
    or text.get(at - 1) == '\n'
    or (not is_visible(text, at - 1) and is_blank_before(text, at - 1))
}
