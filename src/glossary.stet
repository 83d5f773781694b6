// Lists the entries that learners have met.
import unicode
import ./entries { Entry }
import ./stories { Mark, Story }

// An entry as it was typed when it first appeared. Lessons count from 0.
data Listing { form: Text, gloss: Text, first_lesson: Size, times: Size }

// `headword` and `gloss` decide where the line goes.
type Line { headword: Text, gloss: Text, text: Text }

// Returns a line for each entry, and one for each of its other spellings, in dictionary order.
pub fn of(lessons: [Story]) -> Text {
  var lines = entry_lines(lessons)
  lines.append(cross_references(lessons))

  keyed = lines.map(line => (sort_key(line.headword), line.headword, line.gloss, line.text))
  keyed.sorted().map(((_, _, _, text)) => "{text}\n").join("")
}

// A mark, with its lesson and its story's text.
spec data Meeting { mark: Mark, lesson: Int, text: Text }

spec fn meetings(lessons: [Story]) -> [Meeting] {
  story = lessons.last() else return []
  lesson = lessons.size - 1
  meetings(lessons[..lesson]) + story.marks.map(mark => Meeting { mark, lesson, text: story.text })
}

spec fn times_met(met: [Meeting], entry: Entry) -> Int {
  met.count(meeting => meeting.mark.entry == entry)
}

// Each entry's first meeting.
spec fn introductions(met: [Meeting]) -> [Meeting] {
  // What must never happen: an entry is left out, is there twice, or is there without being met.
  claim every entry: Entry { times_met(result, entry) == min(times_met(met, entry), 1) }

  last = met.last() else return []
  earlier = met[..met.size - 1]
  if times_met(earlier, last.mark.entry) > 0 {
    introductions(earlier)
  } else {
    introductions(earlier) + [last]
  }
}

spec fn entry_wording(first: Meeting, times: Int) -> [u8] {
  count = decimal_with_commas(times) + if times == 1 { " time" } else { " times" }
  first.mark.form.bytes
    + ": "
    + first.mark.gloss.bytes
    + " (from lesson "
    + signed_decimal(first.lesson + 1)
    + ", met "
    + count
    + ")"
}

spec fn entry_wordings(met: [Meeting]) -> [[u8]] {
  introductions(met).map(first => entry_wording(first, times_met(met, first.mark.entry)))
}

fn entry_lines(lessons: [Story]) -> List<Line> {
  claim result.map(line => line.text.bytes) == entry_wordings(meetings(lessons))

  listings(lessons).map((_, listing) => entry_line(listing))
}

fn listings(lessons: [Story]) -> Map<Entry, Listing> {
  // The entries that appear are listed, with the right counts, and no others are.
  claim every entry: Entry { is_counted(result.get(entry), appearances(lessons, entry)) }

  // Each has the form, the gloss and the lesson of its own first mark.
  claim sums_up(result, meetings(lessons))

  var found = Map<Entry, Listing>()
  spec var met = List<Meeting>()
  for lesson, story in lessons {
    invariant met == meetings(lessons[..lesson])
    invariant sums_up(found, met)

    for at, mark in story.marks {
      invariant every entry: Entry {
        is_counted(
          found.get(entry),
          appearances(lessons[..lesson], entry)
            + story.marks[..at].count(past => past.entry == entry),
        )
      }

      invariant met
        == meetings(lessons[..lesson])
          + story.marks[..at].map(past => Meeting { mark: past, lesson, text: story.text })
      invariant sums_up(found, met)

      if edit found.get(mark.entry) is some(listing) {
        listing.times += 1
      } else {
        found[mark.entry] = Listing {
          form: mark.form,
          gloss: mark.gloss,
          first_lesson: lesson,
          times: 1,
        }
      }

      spec met = met + [Meeting { mark, lesson, text: story.text }]
    }
  }

  found
}

spec fn sums_up(found: Map<Entry, Listing>, met: [Meeting]) -> Bool {
  firsts = introductions(met)
  (every entry: Entry { is_counted(found.get(entry), times_met(met, entry)) })
    and found.size == firsts.size
    and every at, listed in found.entry_list() {
      listed.key == firsts[at].mark.entry and is_from(listed.value, firsts[at])
    }
}

spec fn is_from(listing: Listing, first: Meeting) -> Bool {
  listing.form == first.mark.form
    and listing.gloss == first.mark.gloss
    and listing.first_lesson == first.lesson
}

spec fn appearances(lessons: [Story], entry: Entry) -> Int {
  lessons.sum(story => story.marks.count(mark => mark.entry == entry))
}

spec fn is_counted(listing: Listing?, times: Int) -> Bool {
  if listing is some(listed) { times > 0 and listed.times == times } else { times == 0 }
}

fn entry_line(listing: Listing) -> Line {
  met = "from lesson {listing.first_lesson + 1}, met {listing.times.with_noun("time", "times")}"
  Line {
    headword: listing.form,
    gloss: listing.gloss,
    text: "{listing.form}: {listing.gloss} ({met})",
  }
}

// Cherokee words change at the front, so once a word's help has faded, a learner couldn't find it
// under its dictionary form. A capital letter alone doesn't hide it.
fn cross_references(lessons: [Story]) -> List<Line> {
  var lines = List<Line>(), listed = Set<(Entry, Text)>()
  for story in lessons {
    for mark in story.marks {
      words = mark.words(story.text)
      spelling = unicode.name_key(words)
      if spelling != unicode.name_key(mark.form) and listed.add((mark.entry, spelling)) {
        lines.push(Line {
          headword: words,
          gloss: mark.gloss,
          text: "{words} → {mark.form}: {mark.gloss}",
        })
      }
    }
  }

  lines
}

// Keeps only letters and spaces, so that case and the signs for tone and length don't move a word.
// Unicode has the syllabary in the order of its chart, after the Latin letters.
fn sort_key(headword: Str) -> Text {
  var key = ""
  for c in unicode.fold_simple(unicode.nfd(headword)).chars {
    if c == ' ' or is_sorted_letter(c) { key.push_char(c) }
  }

  key
}

// Unicode counts two signs for the glottal stop as letters with case. Their capitals fold to these.
fn is_sorted_letter(c: Char) -> Bool {
  unicode.category(c) is :lowercase_letter | :uppercase_letter and c is not 'ɂ' | 'ꞌ'
}
