// Finds where words start and end. Positions are byte offsets. A function whose name ends in _spec
// says what the code of that name is proved to return.
part proofs/boundaries

import ./characters {
  is_break_at, is_letter_at, is_punctuation_or_quote, is_sign_at, is_single_quote_at, kind, kind_at,
  signs,
}

// Returns the end of the word that reaches `at`, before any punctuation that follows it. Latin
// spellings use colons, question marks, apostrophes and digits inside words, so only a space, a
// dash or an ellipsis is sure to end one.
pub fn word_end(text: Str, at: Size) -> Size {
  require at <= text.size
  claim result == first_end_from(text, at)

  var end = at
  for next in at..text.size {
    invariant at <= end <= next and first_end_from(text, at) == first_end_from(text, end)
    invariant end == next or kind_at(text, end) is :punctuation

    // What has come since `end` only belongs to the word if another letter follows.
    invariant every between in end..next { kind_at(text, between) is :punctuation | :continuation }

    proof skips_punctuation(text, end, next)
    match kind(text, next) {
      :word_break => return end
      :letter => end = next + 1
      :continuation => if end == next { end += 1 }
      :punctuation => {}
    }
  }

  proof skips_punctuation(text, end, text.size)
  end
}

// Returns the end of the run of signs that starts at `at`.
pub fn skip_signs(text: Str, at: Size) -> Size {
  require at <= text.size
  claim at <= result <= text.size and not is_sign_at(text, result)
  claim every sign in at..result { is_sign_at(text, sign) }
  claim if is_word_end(text, at) {
    every end in at..=result { is_word_end(text, end) }
  }

  past = text.bytes.skip(at, signs)
  proof if is_word_end(text, at) { passes_signs(text, at, past) }
  past
}

// A single quote can't be told from a glottal stop, so it's a letter. Only a mark that the teacher
// wrote may decide that one is no part of its word.
pub type Quotes = are_letters | may_be_left_out

// Whether there's a word from `start` to `end`, and no word there has more letters outside.
pub fn is_whole_words(text: Str, start: Size, end: Size, quotes: Quotes) -> Bool {
  require start <= end <= text.size
  claim result == is_whole_words_spec(text, start, end, quotes)

  has_letter(text, start, end)
    and not (finds_letter(text, start, :after) and finds_letter(text, start, :before, quotes))
    and not (finds_letter(text, end, :after, quotes) and finds_letter(text, end, :before))
}

pub fn is_word_start(text: Str, at: Size) -> Bool {
  require at <= text.size
  claim result == not has_letter_before(text, at, :are_letters)

  not finds_letter(text, at, :before)
}

type Side = before | after

// Whether there's a letter between `at` and the nearest break on that side of it. It's inline so
// that each caller's loop only goes one way.
inline fn finds_letter(text: Str, at: Size, side: Side, quotes: Quotes = :are_letters) -> Bool {
  require at <= text.size
  claim if side == :before { result == has_letter_before(text, at, quotes) }
  claim if side == :after { result == has_letter_after(text, at, quotes) }

  step = if side == :before { -1 } else { 1 }
  var next = if side == :before { at - 1 } else { at }
  while 0 <= next < text.size {
    invariant if side == :before {
      has_letter_before(text, at, quotes) == has_letter_before(text, next + 1, quotes)
    } else {
      has_letter_after(text, at, quotes) == has_letter_after(text, next, quotes)
    }

    match kind(text, next) {
      :word_break => return false
      :letter => if quotes == :are_letters or not is_single_quote_at(text, next) { return true }
      :punctuation | :continuation => {}
    }

    next += step
  }

  false
}

pub fn has_letter(text: Str, start: Size, end: Size) -> Bool {
  require end <= text.size
  claim result == has_letter_spec(text, start, end)

  for at in start..end {
    if is_letter_at(text, at) { return true }
  }

  false
}

pub fn is_one_word(text: Str, start: Size, end: Size) -> Bool {
  require start < end <= text.size
  claim result == is_one_word_spec(text, start, end)

  for at in start..end {
    if kind(text, at) is :word_break { return false }
  }

  kind(text, start) is not :continuation
}

// Whether there's no break from `start` to `end`, not even the rest of one that began sooner.
pub spec fn is_one_word_spec(text: [u8], start: Int, end: Int) -> Bool {
  kind_at(text, start) != :continuation
    and every at in start..end { kind_at(text, at) != :word_break }
}

pub spec fn has_letter_spec(text: [u8], start: Int, end: Int) -> Bool {
  any at in start..end { kind_at(text, at) == :letter }
}

pub spec fn is_whole_words_spec(text: [u8], start: Int, end: Int, quotes: Quotes) -> Bool {
  has_letter_spec(text, start, end)
    and not (has_letter_before(text, start, quotes) and has_letter_after(text, start, :are_letters))
    and not (has_letter_before(text, end, :are_letters) and has_letter_after(text, end, quotes))
}

// Whether a letter has come since the last break.
pub spec fn has_letter_before(text: [u8], at: Int, quotes: Quotes) -> Bool {
  decreases at

  not is_break_at(text, at - 1)
    and (counts_as_letter(text, at - 1, quotes) or has_letter_before(text, at - 1, quotes))
}

// Whether a letter comes before the next break.
spec fn has_letter_after(text: [u8], at: Int, quotes: Quotes) -> Bool {
  decreases text.size - at

  not is_break_at(text, at)
    and (counts_as_letter(text, at, quotes) or has_letter_after(text, at + 1, quotes))
}

spec fn counts_as_letter(text: [u8], at: Int, quotes: Quotes) -> Bool {
  kind_at(text, at) == :letter and (quotes == :are_letters or not is_punctuation_or_quote(text, at))
}

// Whether something can be put here without cutting a word or a character.
pub spec fn is_word_end(text: [u8], at: Int) -> Bool {
  kind_at(text, at) != :continuation and not has_letter_after(text, at, :are_letters)
}

pub spec fn first_end_from(text: [u8], at: Int) -> Int {
  decreases text.size - at
  claim at <= result <= max(at, text.size) and is_word_end(text, result)
  claim every sooner in at..result { not is_word_end(text, sooner) }

  if is_word_end(text, at) { at } else { first_end_from(text, at + 1) }
}

// Leaving out quotes finds no more letters, so a mark on whole words is never the worse for it.
pub proof fn quotes_only_hide_letters(text: Str, at: Size) {
  claim if has_letter_before(text, at, :may_be_left_out) {
    has_letter_before(text, at, :are_letters)
  }

  claim if has_letter_after(text, at, :may_be_left_out) { has_letter_after(text, at, :are_letters) }
}

// What must never happen, whatever counts as punctuation: a word is taken to end just before a
// syllable, a Latin letter, a digit, an accent, an apostrophe or a single hyphen.
pub proof fn no_word_ends_before_a_letter(text: Str, at: Size) {
  require at < text.size and utf8_whole(text, at) and is_word_end(text, at)

  spec next = utf8_point(text, at)
  claim not ('Ꭰ' <= next <= 'ᏽ' or 'ꭰ' <= next <= 'ꮿ')
  claim not ('a' <= next <= 'z'
    or 'A' <= next <= 'Z'
    or '0' <= next <= '9'
    or 'À' <= next <= '\u{36f}')
  claim next != '\'' and next != '’'
  claim next != '-' or appears_at(text, "--", at)

  // The later blocks of Latin letters, such as ạ, ṿ and ꞌ, and the raised digits for tone.
  claim not ('\u{1d00}' <= next <= '\u{1eff}'
    or '\u{2c60}' <= next <= '\u{2c7f}'
    or '\u{a700}' <= next <= '\u{a7ff}'
    or '\u{ab30}' <= next <= '\u{ab6f}')
  claim next != '¹' and next != '²' and next != '³' and not ('⁰' <= next <= '⁹')
}

// What must never happen either: a word runs on over a dash or an ellipsis, however that was typed,
// so that the word after it is lost.
pub proof fn no_word_runs_over_a_pause(text: Str, from: Size, pause: Size) {
  require from <= pause < text.size and utf8_whole(text, pause)
  require utf8_point(text, pause) is '—' | '–' | '…'
    or (appears_at(text, "...", pause) and text.bytes.get(pause - 1) != '.')
    or (appears_at(text, "--", pause) and text.bytes.get(pause - 1) != '-')
  claim first_end_from(text, from) <= pause
}
