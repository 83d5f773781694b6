// Lists the words that still need a mark.
import scan
import unicode
import ./coverage { Coverage }
import ./spellings { Spelling }
import ./stories { Story }
import ./tokens { Span }

// A spelling as it was typed where it first appeared.
data Listing { name: Text, position: scan.Position, word: Text, times: Size }

// Returns a line for each spelling, in order of first appearance. `names` are the stories' files.
pub fn list(lessons: [Story], names: [Text]) -> Text {
  require names.size == lessons.size

  var found = Map<Spelling, Listing>()
  for lesson, story in lessons {
    positions = story.positions()
    for span in bare_words(story) {
      word = story.text[span.start..span.end]
      edit listing = found.get_or_insert_by(Spelling(word), () => Listing {
        name: names[lesson],
        position: positions[span.start],
        word,
        times: 0,
      })

      listing.times += 1
    }
  }

  found.map((_, listing) => line(listing)).join("")
}

fn bare_words(story: Story) -> List<Span> {
  claim every word in result {
    every mark in story.marks { mark.end <= word.start or word.end <= mark.start }
  }

  coverage = Coverage(story)
  tokens.of(story.text).map(token => with_brackets(story.text, token.span)).filter(span => {
    story.text[span.start..span.end].chars.any(unicode.is_letter) and coverage.over(span).is_empty()
  })
}

// Takes in each round bracket right beside the word whose partner is inside it, as in tsalag(i).
fn with_brackets(text: Str, word: Span) -> Span {
  var unopened = 0, unclosed = 0
  for byte in text[word.start..word.end].bytes {
    match byte {
      '(' => unclosed += 1
      ')' if unclosed > 0 => unclosed -= 1
      ')' => unopened += 1
      else => {}
    }
  }

  var start = word.start, end = word.end
  while word.start - start < unopened and text.get(start - 1) == '(' { start -= 1 }
  while end - word.end < unclosed and text.get(end) == ')' { end += 1 }
  Span { start, end }
}

fn line(listing: Listing) -> Text {
  Listing { name, position, word, times } = listing
  "{name}:{position.line}:{position.column}: {word} ({times.with_noun("time", "times")})\n"
}
