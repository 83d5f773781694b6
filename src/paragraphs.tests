fn parts_words(gap: Str) -> Bool { has_blank_line("Ꭰ{gap}Ꮉ", "Ꭰ".size, "Ꭰ{gap}Ꮉ".size) }

test "a line with only spaces on it ends a paragraph" {
  expect parts_words(each("\n\n", "\r\n\r\n", ". \n \t\u{a0}\n “", "\nᎩ\n\n\nᏟ\n"))
}

test "a line break doesn't, and nor does a line of punctuation" {
  expect not parts_words(each("", " ", " \n ", "\r\n", "\n … \n", "\n\u{200b}\n"))
}

test "a blank line only counts where it ends" {
  text = "a\n \nb\nc"
  expect has_blank_line(text, 3, 4)
  expect not has_blank_line(text, 0, 3) and not has_blank_line(text, 4, text.size)
}
