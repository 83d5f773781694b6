// Keeps the spellings that the teacher's marks have taught.
import unicode
import ./boundaries { is_whole_words, is_whole_words_spec }
import ./characters { is_break_at, is_punctuation_or_quote }
import ./entries { Entry }
import ./search { Search }
import ./spacing { single_spaced }
import ./stories { Mark, Story }

// `taught` has, for each spelling, the first mark that gave it each of its entries.
pub type Vocabulary { taught: Map<Text, Map<Entry, Mark>>, pub readonly search: Search }
  claim every _, senses in @taught {
    every entry, mark in senses { mark.entry == entry }
  }

pub fn Vocabulary.new() -> Vocabulary {
  claim result.is_taught_by([])

  Vocabulary { taught: Map(), search: Search() }
}

// Returns the vocabulary with what one more story teaches.
pub fn Vocabulary.after(take self, story: Story) -> Vocabulary {
  claim every spelling: Text {
    every entry: Entry {
      result.sense(spelling, entry)
        == ((old self).sense(spelling, entry)
          else first_teaching(story, story.marks.size, spelling, entry))
    }
  }

  spec before = self
  var known = self
  for at, mark in story.marks {
    invariant every spelling: Text {
      every entry: Entry {
        known.sense(spelling, entry)
          == (before.sense(spelling, entry) else first_teaching(story, at, spelling, entry))
      }
    }

    if not is_whole_words(story.text, mark.start, mark.end, quotes: :may_be_left_out) { continue }

    edit senses = known.taught.get_or_insert(spelling_at(story.text, mark.start, mark.end), Map())
    if not senses.has(mark.entry) {
      senses[mark.entry] = mark
      known.search.add(story.text[mark.start..mark.end])
    }
  }

  known
}

// Returns a mark for each entry that has been taught for the spelling.
pub fn Vocabulary.senses(self, spelling: Text) -> List<Mark> {
  claim every mark in result { @sense(spelling, mark.entry) == mark }

  claim every entry: Entry {
    if @sense(spelling, entry) is some(mark) { mark.entry == entry and result.has(mark) }
  }

  senses = @taught.get(spelling) else return []
  senses.values()
}

// Case, spacing and how an accent was typed make no difference to a spelling.
pub fn spelling_at(text: Str, start: Size, end: Size) -> Text {
  unicode.name_key(single_spaced(text[start..end]))
}

pub spec fn Vocabulary.sense(self, spelling: Text, entry: Entry) -> Mark? {
  (try @taught.get(spelling)).get(entry)
}

pub spec fn teaches(story: Story, mark: Mark, spelling: Text) -> Bool {
  is_whole_words_spec(story.text, mark.start, mark.end, quotes: :may_be_left_out)
    and spelling_at(story.text, mark.start, mark.end) == spelling
}

// What must never happen: a mark is ignored, though nothing but punctuation and single quotes comes
// between it and the breaks at `before` and `after`.
pub proof fn no_quoted_mark_is_ignored(story: Story, mark: Mark, before: Int, after: Int) {
  require story.marks.has(mark) and boundaries.has_letter_spec(story.text, mark.start, mark.end)
  require before < mark.start and mark.end <= after
  require is_break_at(story.text, before) and is_break_at(story.text, after)
  require every at in before + 1..mark.start { is_punctuation_or_quote(story.text, at) }
  require every at in mark.end..after { is_punctuation_or_quote(story.text, at) }
  claim teaches(story, mark, spelling_at(story.text, mark.start, mark.end))
}

// The first of the story's first `count` marks that gives the spelling this entry.
spec fn first_teaching(story: Story, count: Int, spelling: Text, entry: Entry) -> Mark? {
  require 0 <= count <= story.marks.size

  story.marks[..count].first_where(mark => mark.entry == entry and teaches(story, mark, spelling))
}

// It has all that these lessons teach, and nothing else.
pub spec fn Vocabulary.is_taught_by(self, lessons: [Story]) -> Bool {
  every spelling: Text {
    every entry: Entry {
      if @sense(spelling, entry) is some(mark) {
        mark.entry == entry
          and any story in lessons { story.marks.has(mark) and teaches(story, mark, spelling) }
      } else {
        every story in lessons {
          every mark in story.marks { mark.entry != entry or not teaches(story, mark, spelling) }
        }
      }
    }
  }
}
