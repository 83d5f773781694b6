// Lists the entries that learners have met.
import unicode
import ./entries { Entry }
import ./stories { Story }

// An entry as it was typed when it first appeared. Lessons count from 0.
data Listing { form: Text, gloss: Text, first_lesson: Size, times: Size }

// `headword` and `gloss` decide where the line goes.
type Line { headword: Text, gloss: Text, text: Text }

// Returns a line for each entry, and one for each of its other spellings, in dictionary order.
pub fn of(lessons: [Story]) -> Text {
  var lines = List<Line>()
  for _, listing in listings(lessons) { lines.push(entry_line(listing)) }
  lines.append(cross_references(lessons))

  keyed = lines.map(line => (sort_key(line.headword), line.headword, line.gloss, line.text))
  keyed.sorted().map(((_, _, _, text)) => "{text}\n").join("")
}

fn listings(lessons: [Story]) -> Map<Entry, Listing> {
  // The entries that appear are listed, with the right counts, and no others are.
  claim every entry: Entry { is_counted(result.get(entry), appearances(lessons, entry)) }

  var found = Map<Entry, Listing>()
  for lesson, story in lessons {
    for at, mark in story.marks {
      invariant every entry: Entry {
        is_counted(
          found.get(entry),
          appearances(lessons[..lesson], entry)
            + story.marks[..at].count(past => past.entry == entry),
        )
      }

      if edit found.get(mark.entry) is some(listing) {
        listing.times += 1
      } else {
        found[mark.entry] = Listing {
          form: mark.form,
          gloss: mark.gloss,
          first_lesson: lesson,
          times: 1,
        }
      }
    }
  }

  found
}

spec fn appearances(lessons: [Story], entry: Entry) -> Int {
  lessons.sum(story => story.marks.count(mark => mark.entry == entry))
}

spec fn is_counted(listing: Listing?, times: Int) -> Bool {
  if listing is some(listed) { times > 0 and listed.times == times } else { times == 0 }
}

fn entry_line(listing: Listing) -> Line {
  met = "from lesson {listing.first_lesson + 1}, met {listing.times.with_noun("time", "times")}"
  Line {
    headword: listing.form,
    gloss: listing.gloss,
    text: "{listing.form}: {listing.gloss} ({met})",
  }
}

// Cherokee words change at the front, so once a word's help has faded, a learner couldn't find it
// under its dictionary form. A capital letter alone doesn't hide it.
fn cross_references(lessons: [Story]) -> List<Line> {
  var lines = List<Line>(), listed = Set<(Entry, Text)>()
  for story in lessons {
    for mark in story.marks {
      words = mark.words(story.text)
      spelling = unicode.name_key(words)
      if spelling != unicode.name_key(mark.form) and listed.add((mark.entry, spelling)) {
        lines.push(Line {
          headword: words,
          gloss: mark.gloss,
          text: "{words} → {mark.form}: {mark.gloss}",
        })
      }
    }
  }

  lines
}

// Keeps only letters and spaces, so that case and the signs for tone and length don't move a word.
// Unicode has the syllabary in the order of its chart, after the Latin letters.
fn sort_key(headword: Str) -> Text {
  var key = ""
  for c in unicode.fold_simple(unicode.nfd(headword)).chars {
    if c == ' ' or is_sorted_letter(c) { key.push_char(c) }
  }

  key
}

// Unicode counts two signs for the glottal stop as letters with case. Their capitals fold to these.
fn is_sorted_letter(c: Char) -> Bool {
  unicode.category(c) is :lowercase_letter | :uppercase_letter and c is not 'ɂ' | 'ꞌ'
}
