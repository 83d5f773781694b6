// Keeps the spellings that the teacher's marks have taught.
import unicode
import ./boundaries { is_whole_words }
import ./entries { Entry }
import ./search { Search }
import ./spacing { single_spaced }
import ./stories { Mark, Story }

// `taught` has, for each spelling, the first mark that gave it each of its entries.
pub type Vocabulary { taught: Map<Text, Map<Entry, Mark>>, pub readonly search: Search }

pub fn Vocabulary.new() -> Vocabulary { Vocabulary { taught: Map(), search: Search() } }

pub fn Vocabulary.learn(edit self, story: Story) {
  for mark in story.marks {
    if not is_whole_words(story.text, mark.start, mark.end) { continue }

    words = story.text[mark.start..mark.end]
    edit senses = @taught.get_or_insert(spelling_of(words), Map())
    if not senses.has(mark.entry) {
      senses[mark.entry] = mark
      @search.add(words)
    }
  }
}

// Returns a mark for each entry that has been taught for these words.
pub fn Vocabulary.senses(self, words: Str) -> List<Mark> {
  senses = @taught.get(spelling_of(words)) else return []
  senses.values()
}

// Case, spacing and how an accent was typed make no difference to a spelling.
pub fn spelling_of(words: Str) -> Text { unicode.name_key(single_spaced(words)) }
