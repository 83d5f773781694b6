// Lists the entries that learners have met.
import unicode
import ./entries { Entry }
import ./spellings { Spelling }
import ./stories { Mark, Story }

// An entry as it was typed when it first appeared. Lessons count from 0.
data Listing { form: Text, gloss: Text, first_lesson: Size, times: Size }

// Lines are compared by their fields in this order, which is the dictionary's.
type Line { key: List<Int>, headword: Text, gloss: Text, text: Text }

Line is Ordered

fn Line.new(take headword: Text, take gloss: Text, take text: Text) -> Line {
  Line { key: sort_key(headword), headword, gloss, text }
}

// Returns a line for each entry, and one for each of its other spellings, in dictionary order.
pub fn of(lessons: [Story]) -> Text {
  claim is_glossary(result, lessons)

  var lines = unsorted_lines(lessons)
  spec unsorted = lines.map(line => line.text.bytes)
  lines.sort()
  var page = ""
  for line in lines { page.add("{line.text}\n") }

  spec order = Order { lines: lines.map(line => line.text.bytes) }
  prove is_permutation(order.lines, unsorted)
  prove page == order.lines.flat_map(line => line + "\n")
  page
}

fn unsorted_lines(lessons: [Story]) -> List<Line> {
  claim result.map(line => line.text.bytes) == wordings(meetings(lessons))

  var found = Found {}
  spec var met = List<Meeting>()
  for lesson, story in lessons {
    invariant met == meetings(lessons[..lesson])
    invariant found.sums_up(met)

    for at, mark in story.marks {
      invariant met
        == meetings(lessons[..lesson])
          + story.marks[..at].map(past => Meeting { mark: past, story, lesson })
      invariant found.sums_up(met)

      found.meet(mark, story, lesson, proof_only(met))
      spec met = met + [Meeting { mark, story, lesson }]
    }
  }

  lines = found.listings.map((_, listing) => entry_line(listing))
  prove lines.map(line => line.text.bytes) == entry_wordings(met)
  lines + take found.references
}

// What the marks so far put in the glossary. `referenced` says which spellings have `references`.
type Found {
  listings: Map<Entry, Listing> = Map(),
  references: List<Line> = [],
  referenced: Set<(Entry, Spelling)> = Set(),
}

// `met` is the meetings before this one.
fn Found.meet(edit self, mark: Mark, story: Story, lesson: Size, met: ProofOnly<List<Meeting>>) {
  claim if (old self).sums_up(met) { @sums_up(met + [Meeting { mark, story, lesson }]) }

  @count(mark, lesson)
  @cross_reference(mark, story)
}

fn Found.count(edit self, mark: Mark, lesson: Size) {
  if edit @listings.get(mark.entry) is some(listing) {
    listing.times += 1
  } else {
    @listings[mark.entry] = Listing {
      form: mark.form,
      gloss: mark.gloss,
      first_lesson: lesson,
      times: 1,
    }
  }
}

// Cherokee words change at the front, so once a word's help has faded, a learner couldn't find it
// under its dictionary form. A capital letter alone doesn't hide it.
fn Found.cross_reference(edit self, mark: Mark, story: Story) {
  if other_spelling(mark, story) is some(spelling) and @referenced.add((mark.entry, spelling)) {
    words = mark.words(story.text)
    @references.push(Line(words, mark.gloss, "{words} → {mark.form}: {mark.gloss}"))
  }
}

// Returns the spelling of the marked words, unless that's just the dictionary form's.
fn other_spelling(mark: Mark, story: Story) -> Spelling? {
  spec marked = Spelling(mark.words(story.text))
  claim result == if marked != Spelling(mark.form) { some(marked) } else { none }

  spelling = Spelling(mark.words(story.text))
  if spelling == Spelling(mark.form) { none } else { spelling }
}

fn entry_line(listing: Listing) -> Line {
  met = "from lesson {listing.first_lesson + 1}, met {listing.times.with_noun("time", "times")}"
  Line(listing.form, listing.gloss, "{listing.form}: {listing.gloss} ({met})")
}

// Keeps only letters and spaces, so that case and the signs for tone and length don't move a word.
fn sort_key(headword: Str) -> List<Int> {
  var key = List<Int>()
  for c in unicode.fold_simple(unicode.nfd(headword)).chars {
    if c == ' ' or is_sorted_letter(c) { key.push(rank(c)) }
  }

  key
}

// Unicode has the syllabary after the Latin letters, and in the order of its chart but for Ᏽ (mv),
// which belongs just after Ꮍ (mu).
fn rank(c: Char) -> Int {
  if c == 'Ᏽ' { 2 * Int('Ꮍ') + 1 } else { 2 * Int(c) }
}

// Unicode counts two signs for the glottal stop as letters with case. Their capitals fold to these.
fn is_sorted_letter(c: Char) -> Bool {
  unicode.category(c) is :lowercase_letter | :uppercase_letter and c is not 'ɂ' | 'ꞌ'
}

// Whether the page has just the right lines, in some order.
pub spec fn is_glossary(page: [u8], lessons: [Story]) -> Bool {
  any order: Order { lists(page, order, lessons) }
}

spec data Order { lines: List<List<u8>> }

spec fn lists(page: [u8], order: Order, lessons: [Story]) -> Bool {
  is_permutation(order.lines, wordings(meetings(lessons)))
    and page == order.lines.flat_map(line => line + "\n")
}

spec fn wordings(met: [Meeting]) -> [[u8]] { entry_wordings(met) + reference_wordings(met) }

// A mark, and where it is.
spec data Meeting { mark: Mark, story: Story, lesson: Int }

spec fn meetings(lessons: [Story]) -> [Meeting] {
  // An entry is met once for each of its marks.
  claim every entry: Entry {
    times_met(result, entry) == lessons.sum(story => story.marks.count(mark => mark.entry == entry))
  }

  story = lessons.last() else return []
  lesson = lessons.size - 1
  meetings(lessons[..lesson]) + story.marks.map(mark => Meeting { mark, story, lesson })
}

spec fn times_met(met: [Meeting], entry: Entry) -> Int {
  met.count(meeting => meeting.mark.entry == entry)
}

// Each entry's first meeting.
spec fn introductions(met: [Meeting]) -> [Meeting] {
  // What must never happen: an entry is left out, is there twice, or is there without being met.
  claim every entry: Entry { times_met(result, entry) == min(times_met(met, entry), 1) }

  last = met.last() else return []
  earlier = met[..met.size - 1]
  if times_met(earlier, last.mark.entry) > 0 {
    introductions(earlier)
  } else {
    introductions(earlier) + [last]
  }
}

spec fn entry_wording(first: Meeting, times: Int) -> [u8] {
  count = decimal_with_commas(times) + if times == 1 { " time" } else { " times" }
  first.mark.form.bytes
    + ": "
    + first.mark.gloss.bytes
    + " (from lesson "
    + signed_decimal(first.lesson + 1)
    + ", met "
    + count
    + ")"
}

spec fn entry_wordings(met: [Meeting]) -> [[u8]] {
  introductions(met).map(first => entry_wording(first, times_met(met, first.mark.entry)))
}

// A line for the first meeting with each other spelling of each entry.
spec fn reference_wordings(met: [Meeting]) -> [[u8]] {
  last = met.last() else return []
  (mark, earlier) = (last.mark, met[..met.size - 1])
  if other_spelling(mark, last.story) is some(spelling)
      and not has_spelling(earlier, mark.entry, spelling) {
    reference_wordings(earlier)
      + [mark.words_spec(last.story.text) + " → " + mark.form.bytes + ": " + mark.gloss.bytes]
  } else {
    reference_wordings(earlier)
  }
}

spec fn has_spelling(met: [Meeting], entry: Entry, spelling: Spelling) -> Bool {
  met.any(
    meeting => meeting.mark.entry == entry
      and other_spelling(meeting.mark, meeting.story) == spelling
  )
}

spec fn Found.sums_up(self, met: [Meeting]) -> Bool {
  are_listed(@listings, met)
    and @references.map(line => line.text.bytes) == reference_wordings(met)
    and every key: (Entry, Spelling) { @referenced.has(key) == has_spelling(met, key.0, key.1) }
}

// The entries that were met are listed, with the right counts, and no others are. Each has the
// form, the gloss and the lesson of its own first mark.
spec fn are_listed(listings: Map<Entry, Listing>, met: [Meeting]) -> Bool {
  firsts = introductions(met)
  (every entry: Entry { is_counted(listings.get(entry), times_met(met, entry)) })
    and listings.size == firsts.size
    and every at, listed in listings.entry_list() {
      listed.key == firsts[at].mark.entry and is_from(listed.value, firsts[at])
    }
}

spec fn is_from(listing: Listing, first: Meeting) -> Bool {
  listing.form == first.mark.form
    and listing.gloss == first.mark.gloss
    and listing.first_lesson == first.lesson
}

spec fn is_counted(listing: Listing?, times: Int) -> Bool {
  if listing is some(listed) { times > 0 and listed.times == times } else { times == 0 }
}
