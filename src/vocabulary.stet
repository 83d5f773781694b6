// Keeps the spellings that the teacher's marks have taught.
import ./entries { Entry }
import ./search { Search }
import ./spellings { Spelling, is_on_spelling }
import ./stories { Mark, Story }

// `taught` has, for each spelling, the first mark that gave it each of its entries.
pub type Vocabulary { taught: Map<Spelling, Map<Entry, Mark>>, pub readonly search: Search }
  claim every _, senses in @taught {
    every entry, mark in senses { mark.entry == entry }
  }

pub fn Vocabulary.new() -> Vocabulary {
  claim result.is_taught_by([])

  Vocabulary { taught: Map(), search: Search() }
}

// Returns the vocabulary with what one more story teaches.
pub fn Vocabulary.after(take self, story: Story) -> Vocabulary {
  claim every spelling: Spelling {
    every entry: Entry {
      result.sense(spelling, entry)
        == ((old self).sense(spelling, entry)
          else first_teaching(story, story.marks.size, spelling, entry))
    }
  }

  spec before = self
  var known = self
  for at, mark in story.marks {
    invariant every spelling: Spelling {
      every entry: Entry {
        known.sense(spelling, entry)
          == (before.sense(spelling, entry) else first_teaching(story, at, spelling, entry))
      }
    }

    spelling = spellings.of_mark(story, mark) else continue
    edit senses = known.taught.get_or_insert(spelling, Map())
    if not senses.has(mark.entry) {
      senses[mark.entry] = mark
      known.search.add(story.text[mark.start..mark.end])
    }
  }

  known
}

// Returns a mark for each entry that has been taught for the spelling.
pub fn Vocabulary.senses(self, spelling: Spelling) -> List<Mark> {
  claim every mark in result { @sense(spelling, mark.entry) == mark }

  claim every entry: Entry {
    if @sense(spelling, entry) is some(mark) { mark.entry == entry and result.has(mark) }
  }

  senses = @taught.get(spelling) else return []
  senses.values()
}

pub spec fn Vocabulary.sense(self, spelling: Spelling, entry: Entry) -> Mark? {
  (try @taught.get(spelling)).get(entry)
}

// The first of the story's first `count` marks that gives the spelling this entry.
spec fn first_teaching(story: Story, count: Int, spelling: Spelling, entry: Entry) -> Mark? {
  require 0 <= count <= story.marks.size

  story.marks[..count].first_where(
    mark => mark.entry == entry and is_on_spelling(story, mark, spelling)
  )
}

// It has all that these lessons teach, and nothing else.
pub spec fn Vocabulary.is_taught_by(self, lessons: [Story]) -> Bool {
  every spelling: Spelling {
    every entry: Entry {
      if @sense(spelling, entry) is some(mark) {
        mark.entry == entry and any story in lessons {
          story.marks.has(mark) and is_on_spelling(story, mark, spelling)
        }
      } else {
        every story in lessons {
          every mark in story.marks {
            mark.entry != entry or not is_on_spelling(story, mark, spelling)
          }
        }
      }
    }
  }
}
