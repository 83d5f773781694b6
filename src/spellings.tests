fn spelled(words: Str) -> Spelling { spelling_at(words, 0, words.size) }

test "case, spacing and how an accent was typed make no difference to a spelling" {
  expect spelled(each("\u{c1}ma ᎠᎹ", "a\u{301}ma ꭰꮉ", " \u{e1}ma\r\n\u{a0}ᎠᎹ "))
    == Spelling("\u{e1}ma ᎠᎹ")
}

test "an accent, punctuation or a space within a word makes another spelling" {
  expect spelled(each("\u{e1}ma", "ama:", "a ma", "ᎠᎹ")) != Spelling("ama")
}
