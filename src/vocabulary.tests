import ./spellings { spelling_at }
import ./stories

// Lists what the story teaches for the words, each as "form/gloss".
fn taught(source: Str, words: Str) -> List<Text> {
  vocabulary = Vocabulary().after(stories.parse(source))
  vocabulary.senses(spelling_at(words, 0, words.size)).map(mark => "{mark.form}/{mark.gloss}")
}

test "a mark on whole words teaches their spelling, and not its dictionary form" {
  expect taught("“[ᎠᏆᏚᎵᎭ|ᎤᏚᎵᎭ|wants]!”", "ᎠᏆᏚᎵᎭ") == ["ᎤᏚᎵᎭ/wants"]
  expect taught("[ᎠᏆᏚᎵᎭ|ᎤᏚᎵᎭ|wants]", "ᎤᏚᎵᎭ").is_empty()
  expect taught("a—[ Osda\n\nsunalei ||x]—b", "osda  sunalei") == ["Osda sunalei/x"]
}

test "a mark on part of a word teaches nothing" {
  source =
    each("[a||x]ma", "m[a||x]", "[a||x]:ma", "m?[a||x]", "[a||x]'a", "m’[a||x]", "[a||x]\u{301}")
  expect taught(source, "a").is_empty()
  expect taught("[a b||x]c", "a b").is_empty()
}

test "a mark may leave out single quotes, as well as punctuation" {
  source = each("‘[a||x]’", "[a||x]'", "’[a||x]", "“‘([a||x]),’!”", "b…‘[a||x]’--b")
  expect taught(source, "a") == ["a/x"]
  expect taught("‘[?||x]’", "?").is_empty()
}

test "punctuation in a mark is part of its spelling, but is none by itself" {
  expect taught("[ama:||x]", "ama:") == ["ama:/x"]
  expect taught("[ama:||x]", "ama").is_empty()
  expect taught("[ama||x]:", "ama") == ["ama/x"]
  expect taught("a [?||x]", "?").is_empty()
}

test "each entry is kept once, as it was first typed" {
  expect taught("[\u{e1}||x] [a\u{301}||x] [\u{c1}||x] [\u{e1}||y]", "a\u{301}")
    == ["\u{e1}/x", "\u{c1}/x", "\u{e1}/y"]
}
