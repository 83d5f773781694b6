// Looks for thousands of spellings at once. It pays no heed to spacing, so it only suggests places.
import ./spellings { Spelling }
import ./tokens { Span, Token }

// A tree of the spellings, with a branch for each token, whose root is node 0. Tokens are numbered
// so that following a long phrase compares no text.
pub type Search {
  numbers: Map<Spelling, Size> = Map(),
  branches: Map<(Size, Size), Size> = Map(),
  last_nodes: Set<Size> = Set(),
}

pub fn Search.new() -> Search { Search {} }

pub fn Search.add(edit self, words: Str) {
  var node = 0
  for token in tokens.of(words) {
    number = @numbers.get_or_insert(spelling_of(words, token), @numbers.size)
    node = @branches.get_or_insert((node, number), @branches.size + 1)
  }

  @last_nodes.add(node)
}

// A run of words that has one of the spellings. It has several `spans` if spellings differ in the
// punctuation around those words, as ama and ama: do. For a phrase, `last_word` has the spans of
// its last word alone.
pub data Place { spans: List<Span>, last_word: List<Span> }

// The places are in order of their words.
pub fn Search.places(self, text: Str) -> List<Place> {
  all = tokens.of(text)
  numbers = all.map(token => @numbers.get(spelling_of(text, token)))
  var by_words = Map<(Size, Size), List<Span>>()
  for first in 0..all.size {
    var node = 0, words: (Size, Size)? = none
    for last in first..all.size {
      number = numbers[last] else break
      node = @branches.get((node, number)) else break
      if all[last].is_word { words = (words?.0 else last, last) }
      if words is some(run) and @last_nodes.has(node) {
        span = Span { start: all[first].span.start, end: all[last].span.end }
        by_words.get_or_insert(run, []).push(span)
      }
    }
  }

  by_words.entry_list().sorted_by(run => run.key).map(run => {
    (first, last) = run.key
    last_word = if first < last { by_words.get((last, last)) else [] } else { [] }
    Place { spans: run.value, last_word }
  })
}

fn spelling_of(text: Str, token: Token) -> Spelling {
  Spelling(text[token.span.start..token.span.end])
}
