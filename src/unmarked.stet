// Lists the words that still need a mark.
import scan
import unicode
import ./coverage { Coverage }
import ./stories { Story }
import ./tokens { Span }

// A spelling as it was typed where it first appeared.
data Listing { name: Text, position: scan.Position, word: Text, times: Size }

// Returns a line for each spelling, in order of first appearance. `names` are the stories' files.
pub fn list(lessons: [Story], names: [Text]) -> Text {
  require names.size == lessons.size

  var found = Map<Text, Listing>()
  for lesson, story in lessons {
    positions = story.positions()
    for span in bare_words(story) {
      word = story.text[span.start..span.end]
      edit listing = found.get_or_insert_by(unicode.name_key(word), () => Listing {
        name: names[lesson],
        position: positions[span.start],
        word,
        times: 0,
      })

      listing.times += 1
    }
  }

  found.map((_, listing) => line(listing)).join("")
}

fn bare_words(story: Story) -> List<Span> {
  claim every word in result {
    every mark in story.marks { mark.end <= word.start or word.end <= mark.start }
  }

  coverage = Coverage(story)
  tokens.of(story.text).map(token => token.span).filter(span => {
    story.text[span.start..span.end].chars.any(unicode.is_letter) and coverage.over(span).is_empty()
  })
}

fn line(listing: Listing) -> Text {
  Listing { name, position, word, times } = listing
  "{name}:{position.line}:{position.column}: {word} ({times.with_noun("time", "times")})\n"
}
