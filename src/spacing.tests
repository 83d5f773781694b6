import unicode

type Letter = letter | accent | space | line_break | no_break_space

fn text_of(letters: [Letter]) -> Text {
  letters.map(letter => ["Ꭰ", "\u{301}", " ", "\r\n", "\u{a0}"][Int(letter)]).join("")
}

test "spacing agrees with Unicode's words" (letters: List<Letter>) {
  words = text_of(letters)
  expect single_spaced(words) == unicode.words(words).join(" ")

  (start, end) = bounds(words) else (0, 0)
  expect words[start..end] == unicode.trim(words)
}
