// Finds where words start and end. Positions are byte offsets.
part proofs/boundaries

import ./characters {
  is_break_at, is_letter_at, is_sign_at, is_single_quote_at, kind, kind_at, may_be_left_out, signs,
}

// Returns the end of the word that reaches `at`, before any punctuation that follows it. Latin
// spellings use colons, question marks, apostrophes and digits inside words, so only a space, a
// dash or an ellipsis is sure to end one.
pub fn word_end(text: Str, at: Size) -> Size {
  require at <= text.size
  claim result == first_end_from(text, at)

  var end = at
  for next in at..text.size {
    invariant at <= end <= next and first_end_from(text, at) == first_end_from(text, end)
    invariant end == next or kind_at(text, end) is :punctuation

    // What has come since `end` only belongs to the word if another letter follows.
    invariant every between in end..next { kind_at(text, between) is :punctuation | :continuation }

    proof skips_punctuation(text, end, next)
    match kind(text, next) {
      :word_break => return end
      :letter => end = next + 1
      :continuation => if end == next { end += 1 }
      :punctuation => {}
    }
  }

  proof skips_punctuation(text, end, text.size)
  end
}

// Returns the end of the run of signs that starts at `at`.
pub fn skip_signs(text: Str, at: Size) -> Size {
  require at <= text.size
  claim at <= result <= text.size and not is_sign_at(text, result)
  claim every sign in at..result { is_sign_at(text, sign) }
  claim if is_word_end(text, at) {
    every end in at..=result { is_word_end(text, end) }
  }

  past = text.bytes.skip(at, signs)
  proof if is_word_end(text, at) { passes_signs(text, at, past) }
  past
}

pub fn is_word_start(text: Str, at: Size) -> Bool {
  require at <= text.size
  claim result == not has_letter_before(text, at)

  for previous in reverse 0..at {
    invariant has_letter_before(text, at) == has_letter_before(text, previous)

    match kind(text, previous) {
      :letter => return false
      :word_break => return true
      :punctuation | :continuation => {}
    }
  }

  true
}

// Whether there's a word from `start` to `end`, and neither of those is inside one.
pub fn is_whole_words(text: Str, start: Size, end: Size) -> Bool {
  require start <= end <= text.size
  claim result == are_whole_words(text, start, end)

  has_letter(text, start, end) and not is_inside_word(text, start) and not is_inside_word(text, end)
}

// The same for a mark that the teacher wrote, which may also leave out single quotes. Those can't
// be told from glottal stops, so nothing but a mark may decide that they're no part of the word.
pub fn is_whole_but_for_quotes(text: Str, start: Size, end: Size) -> Bool {
  require start <= end <= text.size
  claim result == are_whole_but_for_quotes(text, start, end)

  has_letter(text, start, end)
    and (not is_inside_word(text, start) or has_only_quotes_before(text, start))
    and (not is_inside_word(text, end) or has_only_quotes_after(text, end))
}

fn has_only_quotes_before(text: Str, at: Size) -> Bool {
  require at <= text.size
  claim result == is_spare_before(text, at)

  for previous in reverse 0..at {
    invariant is_spare_before(text, at) == is_spare_before(text, previous)

    if kind(text, previous) is :word_break { return true }
    if is_letter_at(text, previous) and not is_single_quote_at(text, previous) { return false }
  }

  true
}

fn has_only_quotes_after(text: Str, at: Size) -> Bool {
  require at <= text.size
  claim result == is_spare_after(text, at)

  for next in at..text.size {
    invariant is_spare_after(text, at) == is_spare_after(text, next)

    if kind(text, next) is :word_break { return true }
    if is_letter_at(text, next) and not is_single_quote_at(text, next) { return false }
  }

  true
}

pub fn has_letter(text: Str, start: Size, end: Size) -> Bool {
  require end <= text.size
  claim result == has_letter_between(text, start, end)

  for at in start..end {
    if is_letter_at(text, at) { return true }
  }

  false
}

fn is_inside_word(text: Str, at: Size) -> Bool {
  require at <= text.size
  claim result == (has_letter_before(text, at) and has_letter_after(text, at))

  for next in at..text.size {
    invariant has_letter_after(text, at) == has_letter_after(text, next)

    match kind(text, next) {
      :letter => return not is_word_start(text, at)
      :word_break => return false
      :punctuation | :continuation => {}
    }
  }

  false
}

pub fn is_one_word(text: Str, start: Size, end: Size) -> Bool {
  require start < end <= text.size
  claim result == has_no_break(text, start, end)

  for at in start..end {
    if kind(text, at) is :word_break { return false }
  }

  kind(text, start) is not :continuation
}

// Whether there's no break from `start` to `end`, not even the rest of one that began sooner.
pub spec fn has_no_break(text: [u8], start: Int, end: Int) -> Bool {
  kind_at(text, start) != :continuation
    and every at in start..end { kind_at(text, at) != :word_break }
}

// Whether a letter comes before the next break.
spec fn has_letter_after(text: [u8], at: Int) -> Bool {
  decreases text.size - at

  match kind_at(text, at) {
    :letter => true
    :word_break => false
    :punctuation | :continuation => has_letter_after(text, at + 1)
  }
}

// Whether a letter has come since the last break.
pub spec fn has_letter_before(text: [u8], at: Int) -> Bool {
  decreases at

  match kind_at(text, at - 1) {
    :letter => true
    :word_break => false
    :punctuation | :continuation => has_letter_before(text, at - 1)
  }
}

pub spec fn has_letter_between(text: [u8], start: Int, end: Int) -> Bool {
  any at in start..end { kind_at(text, at) == :letter }
}

pub spec fn are_whole_words(text: [u8], start: Int, end: Int) -> Bool {
  has_letter_between(text, start, end)
    and not (has_letter_before(text, start) and has_letter_after(text, start))
    and not (has_letter_before(text, end) and has_letter_after(text, end))
}

pub spec fn are_whole_but_for_quotes(text: [u8], start: Int, end: Int) -> Bool {
  has_letter_between(text, start, end)
    and (is_spare_before(text, start) or not has_letter_after(text, start))
    and (is_spare_after(text, end) or not has_letter_before(text, end))
}

// Whether a mark may leave out all that has come since the last break.
spec fn is_spare_before(text: [u8], at: Int) -> Bool {
  decreases at
  claim if not has_letter_before(text, at) { result }

  is_break_at(text, at - 1) or (may_be_left_out(text, at - 1) and is_spare_before(text, at - 1))
}

// Whether a mark may leave out all that comes before the next break.
spec fn is_spare_after(text: [u8], at: Int) -> Bool {
  decreases text.size - at
  claim if not has_letter_after(text, at) { result }

  is_break_at(text, at) or (may_be_left_out(text, at) and is_spare_after(text, at + 1))
}

// Whether something can be put here without cutting a word or a character.
pub spec fn is_word_end(text: [u8], at: Int) -> Bool {
  kind_at(text, at) != :continuation and not has_letter_after(text, at)
}

pub spec fn first_end_from(text: [u8], at: Int) -> Int {
  decreases text.size - at
  claim at <= result <= max(at, text.size) and is_word_end(text, result)
  claim every sooner in at..result { not is_word_end(text, sooner) }

  if is_word_end(text, at) { at } else { first_end_from(text, at + 1) }
}

// What must never happen, whatever counts as punctuation: a word is taken to end just before a
// syllable, a Latin letter, a digit, an accent, an apostrophe or a single hyphen.
pub proof fn no_word_ends_before_a_letter(text: Str, at: Size) {
  require at < text.size and utf8_whole(text, at) and is_word_end(text, at)

  spec next = utf8_point(text, at)
  claim not ('Ꭰ' <= next <= 'ᏽ' or 'ꭰ' <= next <= 'ꮿ')
  claim not ('a' <= next <= 'z'
    or 'A' <= next <= 'Z'
    or '0' <= next <= '9'
    or 'À' <= next <= '\u{36f}')
  claim next != '\'' and next != '’'
  claim next != '-' or appears_at(text, "--", at)

  // The later blocks of Latin letters, such as ạ, ṿ and ꞌ, and the raised digits for tone.
  claim not ('\u{1d00}' <= next <= '\u{1eff}'
    or '\u{2c60}' <= next <= '\u{2c7f}'
    or '\u{a700}' <= next <= '\u{a7ff}'
    or '\u{ab30}' <= next <= '\u{ab6f}')
  claim next != '¹' and next != '²' and next != '³' and not ('⁰' <= next <= '⁹')
}

// What must never happen either: a word runs on over a dash or an ellipsis, however that was typed,
// so that the word after it is lost.
pub proof fn no_word_runs_over_a_pause(text: Str, from: Size, pause: Size) {
  require from <= pause < text.size and utf8_whole(text, pause)
  require utf8_point(text, pause) is '—' | '–' | '…'
    or (appears_at(text, "...", pause) and text.bytes.get(pause - 1) != '.')
    or (appears_at(text, "--", pause) and text.bytes.get(pause - 1) != '-')
  claim first_end_from(text, from) <= pause
}
