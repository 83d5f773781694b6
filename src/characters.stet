// Sorts a text's characters into the kinds that decide where its words are. Positions are byte
// offsets.
import ./spacing

// What starts at a byte. A `continuation` is the middle of a character. A long row of dots or
// hyphens stands for one character, an ellipsis or a dash, so no help or token can split it.
pub type Kind = letter | punctuation | word_break | continuation

pub fn kind(text: Str, at: Size) -> Kind {
  require at < text.size
  claim result == kind_at(text, at)

  (c, _) = text.bytes.decode_char(at) else return :continuation
  if (c == '.' and is_in_row(text, at, 3)) or (c == '-' and is_in_row(text, at, 2)) {
    return if text.get(at - 1) == text[at] { :continuation } else { :word_break }
  }

  if c.is_space() or c is '—' | '–' | '…' { return :word_break }
  if is_outer_punctuation(c) { :punctuation } else { :letter }
}

// Whether the byte at `at` is one of at least `size` in a row that are all the same.
fn is_in_row(text: Str, at: Size, size: Size) -> Bool {
  require at < text.size

  var start = at, end = at + 1
  while end - start < size and text.get(start - 1) == text[at] { start -= 1 }
  while end - start < size and text.get(end) == text[at] { end += 1 }
  end - start >= size
}

// An apostrophe isn't here, since it may be a glottal stop.
fn is_outer_punctuation(c: Char) -> Bool {
  c is '.' | ',' | ';' | ':' | '!' | '?' | '"' | '“' | '”' | '«' | '»' | '(' | ')'
}

// Whether what starts here belongs to a word, even at its edge. Digits and apostrophes do too.
pub fn is_letter_at(text: Str, at: Size) -> Bool {
  require at < text.size

  kind(text, at) is :letter
}

pub fn is_single_quote_at(text: Str, at: Size) -> Bool {
  text.bytes.decode_char(at) is some((c, _)) and c is '‘' | '’' | '\''
}

// Returns the end of the character that starts at `at`, or of the row that stands for one.
pub fn character_end(text: Str, at: Size) -> Size {
  var end = at + 1
  while end < text.size and kind(text, end) is :continuation { end += 1 }
  end
}

// These may be punctuation, or may end a spelling, as in ama:, ama? and tsalag(i).
pub const signs = ascii_set(":?)")

// Whether the byte is a sign for length or the glottal stop, which can turn the word before it into
// another. A ) isn't one. It only closes a bracket, and a word that owns it has the ( as well.
pub fn may_be_a_sound(text: Str, at: Size) -> Bool { text.get(at) is some(':' | '?') }

spec fn kind_of(code: Int) -> Kind {
  if spacing.is_space(code) or code == '—' or code == '–' or code == '…' { return :word_break }
  punctuation: List<Int> = ['.', ',', ';', ':', '!', '?', '"', '“', '”', '«', '»', '(', ')']
  if punctuation.has(code) { :punctuation } else { :letter }
}

pub spec fn kind_at(text: [u8], at: Int) -> Kind {
  if not (0 <= at < text.size) { return :word_break }
  if is_in_long_row(text, at) {
    return if text.get(at - 1) == text[at] { :continuation } else { :word_break }
  }

  if utf8_whole(text, at) { kind_of(utf8_point(text, at)) } else { :continuation }
}

// Whether the byte is one of three dots in a row, or of two hyphens.
spec fn is_in_long_row(text: [u8], at: Int) -> Bool {
  appears_at(text, "...", at - 2)
    or appears_at(text, "...", at - 1)
    or appears_at(text, "...", at)
    or appears_at(text, "--", at - 1)
    or appears_at(text, "--", at)
}

pub spec fn is_sign_at(text: [u8], at: Int) -> Bool {
  0 <= at < text.size and text[at] is ':' | '?' | ')'
}

pub spec fn is_break_at(text: [u8], at: Int) -> Bool { kind_at(text, at) == :word_break }

// Whether the byte is punctuation or a single quote, or else starts no character.
pub spec fn is_punctuation_or_quote(text: [u8], at: Int) -> Bool {
  kind_at(text, at) is :punctuation | :continuation
    or (kind_at(text, at) is :letter and utf8_point(text, at) is '‘' | '’' | '\'')
}
