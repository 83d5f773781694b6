// Recognizes unmarked words and phrases from the marks that the teacher wrote.
import scan
import unicode
import ./boundaries { has_letter, is_whole_words }
import ./coverage { Coverage }
import ./spacing { single_spaced }
import ./stories { Mark, Story }
import ./tokens { Span }
import ./vocabulary { Vocabulary }

// Unmarked words that several entries fit. `senses` has a mark for each of those.
pub data Ambiguity { lesson: Size, position: scan.Position, words: Text, senses: List<Mark> }

pub data Ambiguous { places: List<Ambiguity> }

// Returns the stories with a mark on all that's recognized, or else fails with every ambiguity.
pub fn mark_all(lessons: [Story]) -> List<Story> {
  var vocabulary = Vocabulary(), marked = List<Story>(), places = List<Ambiguity>()
  for lesson, story in lessons {
    vocabulary.learn(story)
    Findings { marks, clashes } = recognize(story, vocabulary)
    marked.push(story.with_marks(marks))
    if not clashes.is_empty() { places.append(ambiguities(lesson, story, clashes)) }
  }

  if not places.is_empty() { fail Ambiguous { places } }
  marked
}

// Each of `clashes` is the marks that fit one place, and don't all have the same entry.
data Findings { marks: List<Mark>, clashes: List<List<Mark>> }

fn recognize(story: Story, vocabulary: Vocabulary) -> Findings {
  written = Coverage(story)
  var marks = List<Mark>(), clashes = List<List<Mark>>()
  for spans in vocabulary.search.places(story.text) {
    fits = marks_that_fit(story.text, spans, written, vocabulary)

    // If both ama and ama: fit, the sign stays with its word.
    widest = fits.max_by(fit => (fit.end, -fit.start)) else continue
    if fits.all(fit => fit.entry == widest.entry) { marks.push(widest) } else { clashes.push(fits) }
  }

  Findings { marks, clashes }
}

fn marks_that_fit(text: Str, spans: [Span], written: Coverage, known: Vocabulary) -> List<Mark> {
  var fits = List<Mark>()
  for span in spans {
    if not can_be_recognized(text, span, written) { continue }

    for sense in known.senses(text[span.start..span.end]) {
      fits.push(sense.moved_to(span.start, span.end))
    }
  }

  fits
}

fn can_be_recognized(text: Str, span: Span, written: Coverage) -> Bool {
  is_whole_words(text, span.start, span.end)
    and written.over(span).all(mark => is_longer_phrase(text, mark, span))
    and not has_blank_line(text[span.start..span.end])
}

// More punctuation isn't enough, or marking ama: wouldn't keep ama from being recognized in it.
fn is_longer_phrase(text: Str, mark: Span, inner: Span) -> Bool {
  mark.start <= inner.start
    and inner.end <= mark.end
    and (has_letter(text, mark.start, inner.start) or has_letter(text, inner.end, mark.end))
}

fn has_blank_line(words: Str) -> Bool {
  words.split('\n').any(line => unicode.trim(line).is_empty())
}

fn ambiguities(lesson: Size, story: Story, clashes: [List<Mark>]) -> List<Ambiguity> {
  positions = story.positions()
  clashes.map(fits => {
    start = fits.map(fit => fit.start).min() else panic("a clash has marks")
    end = fits.map(fit => fit.end).max() else panic("a clash has marks")
    Ambiguity {
      lesson,
      position: positions[start],
      words: single_spaced(story.text[start..end]),
      senses: fits.group_by(fit => fit.entry).map((_, same) => same[0]),
    }
  })
}
