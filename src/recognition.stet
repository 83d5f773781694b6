// Recognizes unmarked words and phrases from the marks that the teacher wrote.
part proofs/recognition

import scan
import ./boundaries { has_letter, has_letter_spec, is_whole_words, is_whole_words_spec }
import ./characters { may_be_a_sound }
import ./coverage { Coverage }
import ./entries { Entry }
import ./paragraphs
import ./search { Match }
import ./spacing { single_spaced }
import ./spellings { Spelling, is_on_spelling, spelling_at }
import ./stories { Mark, Story }
import ./tokens { Span }
import ./vocabulary { Vocabulary }

// Unmarked words that several entries fit. `fits` has a mark for each way to read them.
data Ambiguity { fits: List<Mark> }

// An ambiguity as the teacher is told of it. `senses` has a mark for each of its entries.
pub data AmbiguityReport { lesson: Size, position: scan.Position, words: Text, senses: List<Mark> }

pub data Ambiguous { reports: List<AmbiguityReport> }

// Returns the stories with a mark on all that's recognized, or else fails with every ambiguity.
pub fn mark_all(lessons: [Story]) -> List<Story> {
  claim if succeeds { are_marked_up(result, lessons) }
  claim if succeeds {
    every at, story in result { last_marked(lessons[..at + 1]) == story }
  }

  var vocabulary = Vocabulary(), marked = List<Story>(), reports = List<AmbiguityReport>()
  for lesson, story in lessons {
    invariant vocabulary.is_taught_by(lessons[..lesson])
    invariant taught_by(lessons[..lesson]) is some(known) and identical(known, vocabulary)
    invariant marked.size == lesson
    invariant every at, done in marked { last_marked(lessons[..at + 1]) == done }
    invariant every at, done in marked { is_marked_up(done, lessons[at], lessons[..at + 1]) }

    vocabulary = vocabulary.after(story)
    prove vocabulary.is_taught_by(lessons[..lesson + 1])
    prove taught_by(lessons[..lesson + 1]) is some(now) and identical(now, vocabulary)
    Findings { marks, ambiguities } = recognize(story, vocabulary)
    prove every mark in marks { is_recognized(mark, story, lessons[..lesson + 1]) }
    marked.push(story.with_marks(marks))
    if not ambiguities.is_empty() { reports.append(reported(ambiguities, story, lesson)) }
  }

  if not reports.is_empty() { fail Ambiguous { reports } }
  marked
}

// What must never happen: adding stories changes what's recognized in the first `count`.
pub proof fn later_stories_change_no_marks(lessons: [Story], count: Size) {
  require count <= lessons.size
  claim if mark_all(lessons[..count]) returns before {
    if mark_all(lessons) returns after { before == after[..count] }
  }
}

pub spec fn are_marked_up(marked: [Story], written: [Story]) -> Bool {
  marked.size == written.size
    and every at, story in written { is_marked_up(marked[at], story, written[..at + 1]) }
}

// The story keeps its text and its marks, and any other mark is rightly recognized from `so_far`.
spec fn is_marked_up(marked: Story, story: Story, so_far: [Story]) -> Bool {
  marked.text == story.text
    and (every mark in story.marks { marked.marks.has(mark) })
    and every mark in marked.marks { story.marks.has(mark) or is_recognized(mark, story, so_far) }
}

// The teacher gave this very spelling the mark's form and gloss, and never gave it another entry.
spec fn is_recognized(mark: Mark, story: Story, so_far: [Story]) -> Bool {
  spelling = spelling_at(story.text, mark.start, mark.end)
  is_left_to_recognize(story, mark.start, mark.end)
    and (any past in so_far {
      any taught in past.marks {
        is_on_spelling(past, taught, spelling)
          and taught.form == mark.form
          and taught.gloss == mark.gloss
      }
    })
    and every past in so_far {
      every taught in past.marks {
        taught.entry == mark.entry or not is_on_spelling(past, taught, spelling)
      }
    }
}

// These are whole words, and a written mark that covers any of them has them all, and more words.
spec fn is_left_to_recognize(story: Story, start: Int, end: Int) -> Bool {
  is_whole_words_spec(story.text, start, end, quotes: :are_letters) and every mark in story.marks {
    if mark.start < end and start < mark.end {
      mark.start <= start
        and end <= mark.end
        and (has_letter_spec(story.text, mark.start, start)
          or has_letter_spec(story.text, end, mark.end))
    }
  }
}

// The mark is for one of the senses that are known for its words.
spec fn is_fit(mark: Mark, story: Story, known: Vocabulary) -> Bool {
  is_left_to_recognize(story, mark.start, mark.end)
    and known.sense(spelling_at(story.text, mark.start, mark.end), mark.entry) is some(sense)
    and sense.form == mark.form
    and sense.gloss == mark.gloss
}

data Findings { marks: List<Mark>, ambiguities: List<Ambiguity> }

fn recognize(story: Story, vocabulary: Vocabulary) -> Findings {
  claim every mark in result.marks { is_fit(mark, story, vocabulary) }
  claim every mark in result.marks {
    every entry: Entry {
      entry == mark.entry
        or vocabulary.sense(spelling_at(story.text, mark.start, mark.end), entry) is none
    }
  }

  written = Coverage(story)
  var marks = List<Mark>(), ambiguities = List<Ambiguity>()
  matches = vocabulary.search.matches(story.text)
  for found in matches {
    fits = marks_that_fit(story, found.spans, written, vocabulary)

    // If both ama and ama: fit, the sign stays with its word.
    widest = fits.max_by(fit => (fit.end, -fit.start)) else continue

    with_sign = last_word_with_sign(story.text, found, widest.end, matches)
    rivals = marks_that_fit(story, with_sign, written, vocabulary)
    if are_all_for(widest.entry, fits) and are_all_for(widest.entry, rivals) {
      marks.push(widest)
    } else {
      ambiguities.push(Ambiguity { fits: fits + rivals })
    }
  }

  Findings { marks, ambiguities }
}

fn are_all_for(entry: Entry, marks: [Mark]) -> Bool { marks.all(mark => mark.entry == entry) }

// The colon rule: a : or ? that a phrase stops short of, at `end`, could also be its last word's,
// as in osda ama:. Returns the spans of that word that take the sign in.
fn last_word_with_sign(text: Str, phrase: Match, end: Size, all: [Match]) -> List<Span> {
  if not may_be_a_sound(text, end) { return [] }
  search.last_word_of(phrase, all).filter(word => word.end > end)
}

fn marks_that_fit(story: Story, spans: [Span], written: Coverage, known: Vocabulary) -> List<Mark> {
  proved require written.is_of(story)
  claim every fit in result { is_fit(fit, story, known) }
  claim every fit in result {
    has_every_sense(result, spelling_at(story.text, fit.start, fit.end), known)
  }

  var fits = List<Mark>()
  for span in spans {
    if not can_be_recognized(story, span, written) { continue }

    spelling = spelling_at(story.text, span.start, span.end)
    more = known.senses(spelling).map(sense => sense.moved_to(span.start, span.end))
    fits.append(more)
  }

  fits
}

spec fn has_every_sense(marks: [Mark], spelling: Spelling, known: Vocabulary) -> Bool {
  every entry: Entry {
    known.sense(spelling, entry) is none or any mark in marks { mark.entry == entry }
  }
}

fn can_be_recognized(story: Story, span: Span, written: Coverage) -> Bool {
  proved require written.is_of(story)
  claim if result { is_left_to_recognize(story, span.start, span.end) }

  text = story.text
  is_whole_words(text, span.start, span.end, quotes: :are_letters)
    and written.over(span).all(mark => is_longer_phrase(text, mark, span))
    and not paragraphs.has_blank_line(text, span.start, span.end)
}

// More punctuation isn't enough, or marking ama: wouldn't keep ama from being recognized in it.
fn is_longer_phrase(text: Str, mark: Span, inner: Span) -> Bool {
  mark.start <= inner.start
    and inner.end <= mark.end
    and (has_letter(text, mark.start, inner.start) or has_letter(text, inner.end, mark.end))
}

fn reported(ambiguities: [Ambiguity], story: Story, lesson: Size) -> List<AmbiguityReport> {
  positions = story.positions()
  ambiguities.map(ambiguity => {
    fits = ambiguity.fits
    start = fits.map(fit => fit.start).min() else panic("an ambiguity has marks")
    end = fits.map(fit => fit.end).max() else panic("an ambiguity has marks")
    AmbiguityReport {
      lesson,
      position: positions[start],
      words: single_spaced(story.text[start..end]),
      senses: fits.group_by(fit => fit.entry).map((_, same) => same[0]),
    }
  })
}
