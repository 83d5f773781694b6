import ./booklet_model { escaped }
import ./stories

fn with_all_help(source: Str) -> Text {
  story = stories.parse(source)
  with_help(story, story.marks.map(_ => true))
}

test "help follows its word, inside any punctuation" {
  expect with_all_help("“[ᎣᏏᏲ||hello]!”") == "“ᎣᏏᏲ [hello]!”"
  expect with_all_help("[ᎩᏟ||dog]—[ᏪᏌ||cat]\r\n") == "ᎩᏟ [dog]—ᏪᏌ [cat]\r\n"
}

test "help gives the dictionary form if it's spelled differently" {
  expect with_all_help("[ᎠᏆᏚᎵᎭ|ᎤᏚᎵᎭ|wants].") == "ᎠᏆᏚᎵᎭ [ᎤᏚᎵᎭ: wants]."
  expect with_all_help("[ᎠᎹ|ᎠᎹ|water]") == "ᎠᎹ [water]"
}

test "a phrase's help says which words it covers" {
  story = stories.parse("[[osda||good]\n[sunalei||morning]||good morning].")
  expect with_help(story, [true, true, true])
    == "osda [good]\nsunalei [morning] [osda sunalei = good morning]."
  expect with_help(story, [false, false, true]) == "osda\nsunalei [osda sunalei = good morning]."
  expect with_help(story, [true, false, false]) == "osda [good]\nsunalei."
  expect with_all_help("[a b|c d|e]") == "a b [a b = c d: e]"
}

test "help for part of a word waits for the word's end" {
  expect with_all_help("[ᎠᎹ||water]Ᏹ.") == "ᎠᎹᏱ [ᎠᎹ = water]."
  expect with_all_help("ᎠᎹ[Ᏹ||at]") == "ᎠᎹᏱ [Ᏹ = at]"
  expect with_all_help("[[a||x][b||y]c||z] d") == "abc [a = x] [b = y] [z] d"
}

test "signs for tone, length and the glottal stop stay in their word" {
  word = each("a\u{301}", "a:ma", "a?a", "a'", "a’a", "a²³ma", "a-ma")
  expect with_all_help("[a||x]{word[1..]}, b") == "{word} [a = x], b"
}

test "help for part of a word waits for a sign at the word's end" {
  expect with_all_help("[a||x]ma: b") == "ama: [a = x] b"
  expect with_all_help("[a||x]ma?.") == "ama? [a = x]."
  expect with_all_help("[tsalag||Cherokee](i), b") == "tsalag(i) [tsalag = Cherokee], b"
  expect with_all_help("[a||x][ma:||y]") == "ama: [a = x] [ma: = y]"
  expect with_all_help("[[a||x]ma:||y]?") == "ama: [a = x] [y]?"
}

test "a sign that a mark stops short of is punctuation" {
  expect with_all_help("([ᎠᎹ||water]?)") == "(ᎠᎹ [water]?)"
  expect with_all_help("[[a||x]ma||y]: b") == "ama [a = x] [y]: b"
  expect with_all_help("[[a||x] [b||y]?||z]") == "a [x] b [y]? [a b? = z]"
}

test "an ellipsis or a row of hyphens is treated as an em dash is" {
  dash = each("—", "…", "...", "....", "--", "---")
  expect with_all_help("[a||x]{dash}[b||y]{dash}") == "a [x]{dash}b [y]{dash}"
  expect with_all_help("[a||x]ma?{dash}b") == "ama? [a = x]{dash}b"
  expect with_all_help("[a{dash}b||x]") == "a{dash}b [a{dash}b = x]"
  expect with_all_help("[a{dash}||x] b") == "a{dash} [a{dash} = x] b"
  expect with_all_help("[a{dash}||x]b") == "a{dash}b [a{dash} = x]"
}

test "help never goes inside an ellipsis or a row of hyphens, even if a mark ends there" {
  expect with_all_help("[a.||x].. b") == "a... [a. = x] b"
  expect with_all_help("[a-||x][-b||y] c") == "a--b [a- = x] [-b = y] c"
}

test "without help, a reader is its story" (a: Text, b: Text) {
  words = "{a}ᎠᎹ{b}"
  story = stories.parse("\u{feff}{escaped(a)}[ᎠᎹ||water]{escaped(b)}")
  expect with_help(story, [false]) == words
}

table Token | source: Str {
  letter    | "Ꭰ"
  accent    | "\u{301}"
  colon     | ":"
  space     | " "
  newline   | "\n"
  open      | "[a"
  close     | "||x]"
}

test "wherever marks begin and end, help never cuts a word" (tokens: List<Token>) {
  var source = "", depth = 0
  for token in tokens {
    if token == :close and depth == 0 { continue }
    if token == :open { depth += 1 }
    if token == :close { depth -= 1 }
    source.add(token.source)
  }

  source.add("||x]".repeat(depth))
  pieces = with_all_help(source).split_text(" [").list()
  expect pieces.size == source.count("[") + 1

  // What follows each piece of help has no more of the word before it.
  var text = copy pieces[0]
  for piece in pieces[1..] {
    (_, some(after)) = piece.cut(']') else panic("the help isn't closed")
    next = after.trim_chars(":")
    expect next.is_empty() or next.starts_with(" ") or next.starts_with("\n")
    text.add(after)
  }

  expect text == source.replace("[", "").replace("||x]", "")
}
