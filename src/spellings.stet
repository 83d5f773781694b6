// What counts as the same spelling, and which spelling a mark is on.
import unicode
import ./boundaries { is_whole_words, is_whole_words_spec }
import ./characters { is_break_at, is_punctuation_or_quote }
import ./spacing { single_spaced }
import ./stories { Mark, Story }

// Words without their case, their spacing or how their accents were typed. Like an Entry, this is
// for comparing and is never printed.
pub type Spelling { key: Text }

// Takes one word, or words that are already single-spaced. For any others, use spelling_at.
pub fn Spelling.new(words: Str) -> Spelling {
  claim result.key == unicode.name_key(words)

  Spelling { key: unicode.name_key(words) }
}

pub fn spelling_at(text: Str, start: Size, end: Size) -> Spelling {
  Spelling(single_spaced(text[start..end]))
}

// Returns none unless the mark is on whole words.
pub fn of_mark(story: Story, mark: Mark) -> Spelling? {
  claim every spelling: Spelling {
    (result == spelling) == is_on_spelling(story, mark, spelling)
  }

  if not is_whole_words(story.text, mark.start, mark.end, quotes: :may_be_left_out) { return none }
  spelling_at(story.text, mark.start, mark.end)
}

// Whether the mark is on whole words that have this spelling.
pub spec fn is_on_spelling(story: Story, mark: Mark, spelling: Spelling) -> Bool {
  is_whole_words_spec(story.text, mark.start, mark.end, quotes: :may_be_left_out)
    and spelling_at(story.text, mark.start, mark.end) == spelling
}

// What must never happen: a mark is ignored, though nothing but punctuation and single quotes comes
// between it and the breaks at `before` and `after`.
pub proof fn no_quoted_mark_is_ignored(story: Story, mark: Mark, before: Int, after: Int) {
  require story.marks.has(mark) and boundaries.has_letter_spec(story.text, mark.start, mark.end)
  require before < mark.start and mark.end <= after
  require is_break_at(story.text, before) and is_break_at(story.text, after)
  require every at in before + 1..mark.start { is_punctuation_or_quote(story.text, at) }
  require every at in mark.end..after { is_punctuation_or_quote(story.text, at) }
  claim is_on_spelling(story, mark, spelling_at(story.text, mark.start, mark.end))
}
