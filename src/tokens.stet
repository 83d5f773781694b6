// Cuts a text into its words and the punctuation between them.
import unicode
import ./boundaries { word_end }
import ./characters { character_end, is_letter_at }

// A stretch of a story's text, as byte offsets.
pub data Span { start: Size, end: Size }

// A word without the punctuation around it, or else one dash, ellipsis or sign of punctuation.
pub data Token { span: Span, is_word: Bool }

// Spaces are left out.
pub fn of(text: Str) -> List<Token> {
  var tokens = List<Token>(), end = 0
  for (start, c) in unicode.char_indices(text) {
    if start < end or c.is_space() { continue }

    is_word = is_letter_at(text, start)
    end = if is_word { word_end(text, start) } else { character_end(text, start) }
    tokens.push(Token { span: Span { start, end }, is_word })
  }

  tokens
}
