// Looks for thousands of spellings at once. It pays no heed to spacing, so it only suggests places.
import unicode
import ./tokens { Span, Token }

// A tree of the spellings, with a branch for each token, whose root is node 0. Tokens are numbered
// so that following a long phrase compares no text.
pub type Search {
  numbers: Map<Text, Size> = Map(),
  branches: Map<(Size, Size), Size> = Map(),
  last_nodes: Set<Size> = Set(),
}

pub fn Search.new() -> Search { Search {} }

pub fn Search.add(edit self, spelling: Str) {
  var node = 0
  for token in tokens.of(spelling) {
    number = @numbers.get_or_insert(key(spelling, token), @numbers.size)
    node = @branches.get_or_insert((node, number), @branches.size + 1)
  }

  @last_nodes.add(node)
}

// Returns a list for each run of words that has one of the spellings, in order. It has several
// spans if spellings differ in the punctuation around those words, as ama and ama: do.
pub fn Search.places(self, text: Str) -> List<List<Span>> {
  all = tokens.of(text)
  numbers = all.map(token => @numbers.get(key(text, token)))
  var by_words = Map<(Size, Size), List<Span>>()
  for first in 0..all.size {
    var node = 0, words: (Size, Size)? = none
    for last in first..all.size {
      number = numbers[last] else break
      node = @branches.get((node, number)) else break
      if all[last].is_word { words = (words?.0 else last, last) }
      if words is some(run) and @last_nodes.has(node) {
        span = Span { start: all[first].span.start, end: all[last].span.end }
        by_words.get_or_insert(run, []).push(span)
      }
    }
  }

  by_words.entry_list().sorted_by(place => place.key).map(place => place.value)
}

fn key(text: Str, token: Token) -> Text { unicode.name_key(text[token.span.start..token.span.end]) }
