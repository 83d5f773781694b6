// What a story's source means, a byte at a time. This is only for claims: stories.parse is proved
// to agree with it, and shares none of its code.
import ./spacing { is_blank, on_one_line }

// A mark's three parts as the teacher wrote them, less their escapes. `start` is where its words
// begin in the story's text.
pub spec data Written { start: Int, words: List<u8>, form: List<u8>, gloss: List<u8> }

// Where the next ordinary byte belongs.
pub type Part = story | form | gloss

// `open` has the start of each mark whose words haven't ended, and `mark` is the one whose form or
// gloss is being read.
pub spec data Reading {
  text: List<u8> = [],
  marks: List<Written> = [],
  open: List<Int> = [],
  part: Part = :story,
  mark: Written = Written { start: 0, words: [], form: [], gloss: [] },
}

// Returns none if the source has a mistake.
pub spec fn meaning(source: [u8]) -> Reading? {
  has_byte_order_mark = appears_at(source, "\u{feff}", 0)
  read_on(Reading {}, if has_byte_order_mark { source[3..] } else { source })
}

pub spec fn read_on(so_far: Reading, rest: [u8]) -> Reading? {
  decreases rest.size

  if rest.size == 0 {
    return if so_far.part == :story and so_far.open.size == 0 { so_far } else { none }
  }

  if rest[0] == '\\' {
    if rest.size < 2 or not is_markup(rest[1]) { return none }
    return read_on(with_plain(so_far, [rest[1]]), rest[2..])
  }

  if not is_markup(rest[0]) { return read_on(with_plain(so_far, [rest[0]]), rest[1..]) }
  read_on(try with_markup(so_far, rest[0]), rest[1..])
}

pub spec fn is_markup(byte: u8) -> Bool { byte is '[' | ']' | '|' | '\\' }

pub spec fn with_plain(so_far: Reading, plain: [u8]) -> Reading {
  mark = so_far.mark
  match so_far.part {
    :story => Reading { ..so_far, text: so_far.text + plain }
    :form => Reading { ..so_far, mark: Written { ..mark, form: mark.form + plain } }
    :gloss => Reading { ..so_far, mark: Written { ..mark, gloss: mark.gloss + plain } }
  }
}

pub spec fn with_markup(so_far: Reading, byte: u8) -> Reading? {
  Reading { text, marks, open, part, mark } = so_far
  match (part, byte) {
    (:story, '[') => Reading { ..so_far, open: open + [text.size] }
    (:story, '|') if open.last() is some(start) and 0 <= start <= text.size => Reading {
      ..so_far,
      open: open[..open.size - 1],
      part: :form,
      mark: Written { start, words: text[start..], form: [], gloss: [] },
    }
    (:form, '|') => Reading { ..so_far, part: :gloss }
    (:gloss, ']') if is_complete(mark) => Reading { text, marks: marks + [mark], open }
    else => none
  }
}

pub spec fn is_complete(mark: Written) -> Bool {
  not is_blank(mark.words) and tidied(mark.gloss).size > 0
}

pub spec fn tidied(part: [u8]) -> [Int] { on_one_line(utf8_chars(part)) }
