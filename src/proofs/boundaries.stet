part of boundaries

proof fn starts_a_character(text: Str, at: Int) {
  require text.is_boundary(at)
  claim at == text.size or utf8_whole(text, at)

  utf8_chars_cut(text, at)
  if at < text.size { utf8_rest(text.bytes[at..]) }
}

proof fn whole_character(text: Str, at: Int) {
  require 0 <= at < text.size, utf8_whole(text, at)
  claim text.is_boundary(at + utf8_width(text[at]))
  claim every inside in at + 1..at + utf8_width(text[at]) { kind_at(text, inside) is :continuation }

  utf8_chars_cut(text, at)
  utf8_rest(text.bytes[at..])
}

proof fn skips_punctuation(text: Str, from: Int, to: Int) {
  require from <= to, every at in from..to { kind_at(text, at) is :punctuation | :continuation }
  decreases to - from
  claim every at in from..=to {
    has_letter_after(text, at, :are_letters) == has_letter_after(text, to, :are_letters)
  }

  if from < to { skips_punctuation(text, from + 1, to) }
}

// A word that can end before a run of signs can end anywhere in it, or just after it.
proof fn passes_signs(text: Str, from: Int, to: Int) {
  require 0 <= from <= to <= text.size, is_word_end(text, from)
  require every at in from..to { is_sign_at(text, at) }
  decreases to - from
  claim every at in from..=to { is_word_end(text, at) }

  if from < to {
    whole_character(text, from)
    starts_a_character(text, from + 1)
    passes_signs(text, from + 1, to)
  }
}
