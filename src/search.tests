// Lists the matches, with a / between the spans of each.
fn found(spellings: [Str], text: Str) -> List<Text> {
  var search = Search()
  for spelling in spellings { search.add(spelling) }
  search.matches(text).map(run => run.spans.map(span => text[span.start..span.end]).join("/"))
}

test "only whole words are found, whatever their case and however accents were typed" {
  expect found(["ama"], "Ama amayi a:ma ama' (AMA), áma—ama") == ["Ama", "AMA", "ama"]
  expect found(["\u{e1}ma", "ᎠᎹ"], "A\u{301}ma ama ꭰꮉ") == ["A\u{301}ma", "ꭰꮉ"]
}

test "a spelling's punctuation has to be there" {
  expect found(["ama:", "a, b"], "ama ama:? a b a, b") == ["ama:", "a, b"]
  expect found(["?"], "a? ?").is_empty()
}

test "phrases may overlap, and are in order of their words" {
  expect found(["b c", "a b c", "“a b", "a"], "“a b c") == ["a", "“a b", "a b c", "b c"]
  expect found(["a a"], "a a\na") == ["a a", "a\na"]
}

test "spellings of the same words share a match" {
  expect found(["ama", "ama:", "(ama"], "(ama: ama") == ["(ama/ama/ama:", "ama"]
}
