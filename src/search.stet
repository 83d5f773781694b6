// Looks for thousands of spellings at once. It ignores spacing, so a match is only a suggestion.
import ./spellings { Spelling }
import ./tokens { Span, Token }

// A tree of the spellings, with a branch for each token, whose root is node 0. Tokens are numbered
// so that following a long phrase compares no text.
pub type Search {
  numbers: Map<Spelling, Size> = Map(),
  branches: Map<(Size, Size), Size> = Map(),
  last_nodes: Set<Size> = Set(),
}

pub fn Search.new() -> Search { Search {} }

pub fn Search.add(edit self, words: Str) {
  var node = 0
  for token in tokens.of(words) {
    number = @numbers.get_or_insert(spelling_of(words, token), @numbers.size)
    node = @branches.get_or_insert((node, number), @branches.size + 1)
  }

  @last_nodes.add(node)
}

// A run of words that has one of the spellings. `words` is the indexes of its first and last among
// the text's tokens. It has several `spans` if spellings differ in the punctuation around those
// words, as ama and ama: do.
pub data Match { words: (Size, Size), spans: List<Span> }

// The matches are in order of their words.
pub fn Search.matches(self, text: Str) -> List<Match> {
  all = tokens.of(text)
  numbers = all.map(token => @numbers.get(spelling_of(text, token)))
  var by_words = Map<(Size, Size), List<Span>>()
  for first in 0..all.size {
    var node = 0, words: (Size, Size)? = none
    for last in first..all.size {
      number = numbers[last] else break
      node = @branches.get((node, number)) else break
      if all[last].is_word { words = (words?.0 else last, last) }
      if words is some(run) and @last_nodes.has(node) {
        span = Span { start: all[first].span.start, end: all[last].span.end }
        by_words.get_or_insert(run, []).push(span)
      }
    }
  }

  by_words.map((words, spans) => Match { words, spans }).sorted_by(found => found.words)
}

// Returns the spans that a phrase's last word has by itself, among `all` the text's matches. A
// match of one word has none.
pub fn last_word_of(phrase: Match, all: [Match]) -> [Span] {
  (first, last) = phrase.words
  if first == last { return [] }

  next = all.get(all.partition_point(found => found.words < (last, last))) else return []
  if next.words == (last, last) { next.spans } else { [] }
}

fn spelling_of(text: Str, token: Token) -> Spelling {
  Spelling(text[token.span.start..token.span.end])
}
