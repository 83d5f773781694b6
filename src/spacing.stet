// Drops the spaces in a mark's parts that are only there for layout.

// Returns the words with one space between each two, and none around them.
pub fn single_spaced(words: Str) -> Text {
  claim utf8_chars(result) == on_one_line(utf8_chars(words))
  claim result.is_empty() == (on_one_line(utf8_chars(words)).size == 0)

  var line = "", is_after_space = false
  spec var done = List<Int>()
  for c in words.chars {
    invariant done + utf8_chars(_rest) == utf8_chars(words)
    invariant utf8_chars(line) == on_one_line(done)
    invariant is_after_space == ends_with_space(done)

    if not c.is_space() {
      if is_after_space and not line.is_empty() {
        proof utf8_push(line, ' ')
        line.push(' ')
      }

      proof utf8_push(line, Int(c))
      line.push_char(c)
    }

    is_after_space = c.is_space()
    spec done = done + [Int(c)]
  }

  line
}

pub spec fn on_one_line(chars: [Int]) -> [Int] {
  // Nothing but spaces is ever dropped or added.
  claim result.filter(c => not is_space(c)) == chars.filter(c => not is_space(c))

  last = chars.last() else return []
  earlier = chars[..chars.size - 1]
  line = on_one_line(earlier)
  if is_space(last) { return line }
  if ends_with_space(earlier) and line.size > 0 { line + [' ', last] } else { line + [last] }
}

spec fn ends_with_space(chars: [Int]) -> Bool { chars.last() is some(last) and is_space(last) }

pub spec fn is_space(code: Int) -> Bool {
  0 <= code < 0x11_0000 and Char.of(u32(code)) is some(c) and c.is_space()
}

// Returns where the words start and end, without the spaces around them, or none if that's all.
pub fn bounds(words: Str) -> (Size, Size)? {
  claim (result is none) == is_blank(words)
  claim if result is some((start, end)) { are_bounds(words, start, end) }
  claim if result is some((start, end)) { words.is_boundary(start) and words.is_boundary(end) }

  var start = 0
  while start < words.size and visible_end(words, start) is none { start += 1 }
  for last in reverse start..words.size {
    if visible_end(words, last) is some(end) { return (start, end) }
  }

  none
}

// If a character that isn't a space starts at `at`, returns where it ends.
fn visible_end(words: Str, at: Size) -> Size? {
  claim if result is some(end) { words.is_boundary(end) }

  (c, size) = try words.bytes.decode_char(at)
  proof utf8_chars_cut(words, at)
  proof utf8_rest(words.bytes[at..])
  if c.is_space() { none } else { at + size }
}

// Whether a character that isn't a space starts at this byte.
pub spec fn is_visible(words: [u8], at: Int) -> Bool {
  0 <= at < words.size and utf8_whole(words, at) and not is_space(utf8_point(words, at))
}

pub spec fn is_blank(words: [u8]) -> Bool {
  every at in 0..words.size { not is_visible(words, at) }
}

pub spec fn are_bounds(words: [u8], start: Int, end: Int) -> Bool {
  0 <= start < end <= words.size
    and is_visible(words, start)
    and (any last in start..end {
      is_visible(words, last) and last + utf8_width(words[last]) == end
    })
    and every at in 0..words.size { start <= at < end or not is_visible(words, at) }
}
