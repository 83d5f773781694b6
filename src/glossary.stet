// Lists the entries that learners have met.
import unicode
import ./entries { Entry }
import ./spellings { Spelling }
import ./stories { Mark, Story }

// An entry as it was typed when it first appeared. Lessons count from 0.
data Listing { form: Text, gloss: Text, first_lesson: Size, times: Size }

// `headword` and `gloss` decide where the line goes.
type Line { headword: Text, gloss: Text, text: Text }

// Returns a line for each entry, and one for each of its other spellings, in dictionary order.
pub fn of(lessons: [Story]) -> Text {
  claim is_glossary(result, lessons)

  var lines = entry_lines(lessons)
  lines.append(cross_references(lessons))

  keyed = lines.map(line => (sort_key(line.headword), line.headword, line.gloss, line.text))
  spec unsorted = keyed.map(line => line.3.bytes)
  sorted = keyed.sorted()
  var page = ""
  for (_, _, _, text) in sorted { page.add("{text}\n") }

  spec order = Order { lines: sorted.map(line => line.3.bytes) }
  prove is_permutation(order.lines, unsorted)
  prove page == order.lines.flat_map(line => line + "\n")
  prove lists(page, order, lessons)
  page
}

// Whether the page has just the right lines, in some order.
pub spec fn is_glossary(page: [u8], lessons: [Story]) -> Bool {
  any order: Order { lists(page, order, lessons) }
}

spec data Order { lines: List<List<u8>> }

spec fn lists(page: [u8], order: Order, lessons: [Story]) -> Bool {
  met = meetings(lessons)
  is_permutation(order.lines, entry_wordings(met) + reference_wordings(met))
    and page == order.lines.flat_map(line => line + "\n")
}

// A mark, and where it is.
spec data Meeting { mark: Mark, story: Story, lesson: Int }

spec fn meetings(lessons: [Story]) -> [Meeting] {
  story = lessons.last() else return []
  lesson = lessons.size - 1
  meetings(lessons[..lesson]) + story.marks.map(mark => Meeting { mark, story, lesson })
}

spec fn times_met(met: [Meeting], entry: Entry) -> Int {
  met.count(meeting => meeting.mark.entry == entry)
}

// Each entry's first meeting.
spec fn introductions(met: [Meeting]) -> [Meeting] {
  // What must never happen: an entry is left out, is there twice, or is there without being met.
  claim every entry: Entry { times_met(result, entry) == min(times_met(met, entry), 1) }

  last = met.last() else return []
  earlier = met[..met.size - 1]
  if times_met(earlier, last.mark.entry) > 0 {
    introductions(earlier)
  } else {
    introductions(earlier) + [last]
  }
}

spec fn entry_wording(first: Meeting, times: Int) -> [u8] {
  count = decimal_with_commas(times) + if times == 1 { " time" } else { " times" }
  first.mark.form.bytes
    + ": "
    + first.mark.gloss.bytes
    + " (from lesson "
    + signed_decimal(first.lesson + 1)
    + ", met "
    + count
    + ")"
}

spec fn entry_wordings(met: [Meeting]) -> [[u8]] {
  introductions(met).map(first => entry_wording(first, times_met(met, first.mark.entry)))
}

fn entry_lines(lessons: [Story]) -> List<Line> {
  claim result.map(line => line.text.bytes) == entry_wordings(meetings(lessons))

  listings(lessons).map((_, listing) => entry_line(listing))
}

fn listings(lessons: [Story]) -> Map<Entry, Listing> {
  // The entries that appear are listed, with the right counts, and no others are.
  claim every entry: Entry { is_counted(result.get(entry), appearances(lessons, entry)) }

  // Each has the form, the gloss and the lesson of its own first mark.
  claim sums_up(result, meetings(lessons))

  var found = Map<Entry, Listing>()
  spec var met = List<Meeting>()
  for lesson, story in lessons {
    invariant met == meetings(lessons[..lesson])
    invariant sums_up(found, met)

    for at, mark in story.marks {
      invariant every entry: Entry {
        is_counted(
          found.get(entry),
          appearances(lessons[..lesson], entry)
            + story.marks[..at].count(past => past.entry == entry),
        )
      }

      invariant met
        == meetings(lessons[..lesson])
          + story.marks[..at].map(past => Meeting { mark: past, story, lesson })
      invariant sums_up(found, met)

      if edit found.get(mark.entry) is some(listing) {
        listing.times += 1
      } else {
        found[mark.entry] = Listing {
          form: mark.form,
          gloss: mark.gloss,
          first_lesson: lesson,
          times: 1,
        }
      }

      spec met = met + [Meeting { mark, story, lesson }]
    }
  }

  found
}

spec fn sums_up(found: Map<Entry, Listing>, met: [Meeting]) -> Bool {
  firsts = introductions(met)
  (every entry: Entry { is_counted(found.get(entry), times_met(met, entry)) })
    and found.size == firsts.size
    and every at, listed in found.entry_list() {
      listed.key == firsts[at].mark.entry and is_from(listed.value, firsts[at])
    }
}

spec fn is_from(listing: Listing, first: Meeting) -> Bool {
  listing.form == first.mark.form
    and listing.gloss == first.mark.gloss
    and listing.first_lesson == first.lesson
}

spec fn appearances(lessons: [Story], entry: Entry) -> Int {
  lessons.sum(story => story.marks.count(mark => mark.entry == entry))
}

spec fn is_counted(listing: Listing?, times: Int) -> Bool {
  if listing is some(listed) { times > 0 and listed.times == times } else { times == 0 }
}

fn entry_line(listing: Listing) -> Line {
  met = "from lesson {listing.first_lesson + 1}, met {listing.times.with_noun("time", "times")}"
  Line {
    headword: listing.form,
    gloss: listing.gloss,
    text: "{listing.form}: {listing.gloss} ({met})",
  }
}

// Cherokee words change at the front, so once a word's help has faded, a learner couldn't find it
// under its dictionary form. A capital letter alone doesn't hide it.
fn cross_references(lessons: [Story]) -> List<Line> {
  claim result.map(line => line.text.bytes) == reference_wordings(meetings(lessons))

  var lines = List<Line>(), listed = Set<(Entry, Spelling)>()
  spec var met = List<Meeting>()
  for lesson, story in lessons {
    invariant met == meetings(lessons[..lesson])
    invariant lines.map(line => line.text.bytes) == reference_wordings(met)
    invariant every key: (Entry, Spelling) { listed.has(key) == has_spelling(met, key.0, key.1) }

    for at, mark in story.marks {
      invariant met
        == meetings(lessons[..lesson])
          + story.marks[..at].map(past => Meeting { mark: past, story, lesson })
      invariant lines.map(line => line.text.bytes) == reference_wordings(met)
      invariant every key: (Entry, Spelling) { listed.has(key) == has_spelling(met, key.0, key.1) }

      if other_spelling(mark, story) is some(spelling) and listed.add((mark.entry, spelling)) {
        words = mark.words(story.text)
        lines.push(Line {
          headword: words,
          gloss: mark.gloss,
          text: "{words} → {mark.form}: {mark.gloss}",
        })
      }

      spec met = met + [Meeting { mark, story, lesson }]
    }
  }

  lines
}

// Returns the spelling of the marked words, unless that's just the dictionary form's.
fn other_spelling(mark: Mark, story: Story) -> Spelling? {
  spec marked = Spelling(mark.words(story.text))
  claim result == if marked != Spelling(mark.form) { some(marked) } else { none }

  spelling = Spelling(mark.words(story.text))
  if spelling == Spelling(mark.form) { none } else { spelling }
}

// A line for the first meeting with each other spelling of each entry.
spec fn reference_wordings(met: [Meeting]) -> [[u8]] {
  last = met.last() else return []
  (mark, earlier) = (last.mark, met[..met.size - 1])
  if other_spelling(mark, last.story) is some(spelling)
      and not has_spelling(earlier, mark.entry, spelling) {
    reference_wordings(earlier)
      + [mark.words_spec(last.story.text) + " → " + mark.form.bytes + ": " + mark.gloss.bytes]
  } else {
    reference_wordings(earlier)
  }
}

spec fn has_spelling(met: [Meeting], entry: Entry, spelling: Spelling) -> Bool {
  met.any(
    meeting => meeting.mark.entry == entry
      and other_spelling(meeting.mark, meeting.story) == spelling
  )
}

// Keeps only letters and spaces, so that case and the signs for tone and length don't move a word.
fn sort_key(headword: Str) -> List<Int> {
  var key = List<Int>()
  for c in unicode.fold_simple(unicode.nfd(headword)).chars {
    if c == ' ' or is_sorted_letter(c) { key.push(rank(c)) }
  }

  key
}

// Unicode has the syllabary after the Latin letters, and in the order of its chart but for Ᏽ (mv),
// which belongs just after Ꮍ (mu).
fn rank(c: Char) -> Int {
  if c == 'Ᏽ' { 2 * Int('Ꮍ') + 1 } else { 2 * Int(c) }
}

// Unicode counts two signs for the glottal stop as letters with case. Their capitals fold to these.
fn is_sorted_letter(c: Char) -> Bool {
  unicode.category(c) is :lowercase_letter | :uppercase_letter and c is not 'ɂ' | 'ꞌ'
}
