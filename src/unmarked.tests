import ./stories

fn listed(source: Str) -> Text { list([stories.parse(source)], ["f"]) }

test "a word is listed as it was first typed, without the punctuation around it" {
  expect listed("“Áma,” gi:li—a\u{301}ma? ama\r\n(ꭰꮉ) ᎠᎹ. gi:li:") == """
    f:1:2: Áma (2 times)
    f:1:8: gi:li (2 times)
    f:1:20: ama (1 time)
    f:2:2: ꭰꮉ (2 times)

    """
}

test "a word needs a letter or a syllable" {
  expect listed(`1. … - ' \[2\] ²`) == ""
  expect listed(`1. \[2a\]`) == "f:1:4: [2a] (1 time)\n"
}

test "a word isn't listed if a mark covers any of it" {
  expect listed(each("", "[a||x]ma", "a[m||x]a", "[a b [c||x] d e||y]", "a[b c d||x]e")) == ""
  expect listed("[a||x] a [b [c||x]||y] a") == "f:1:8: a (2 times)\n"
  expect listed("[“||x]ha[?||y]") == "f:1:7: ha (1 time)\n"
}

test "a round bracket beside a word is part of it if its partner is inside" {
  word = each("tsalag(i)", "(a)ma", "(a)m(a)", "((a)m)a", "ts(a(i))", "a(m)a", "(Ꭰ)Ꮉ")
  expect listed(word) == "f:1:1: {word} (1 time)\n"
  expect listed("“({word})?”") == "f:1:3: {word} (1 time)\n"
}

test "any other bracket is punctuation" {
  expect listed("(ama) ama() )ama( (ama ama)") == "f:1:2: ama (5 times)\n"
  expect listed("tsalag(i:) tsalag(i ) tsalag(i(") == "f:1:1: tsalag(i (3 times)\n"
  expect listed("a)ma) (“a)ma") == "f:1:1: a)ma (2 times)\n"
}

test "a mark on a word's own bracket covers some of the word" {
  expect listed("tsalag(i[)||x] [(||x]a)ma [(||x]ama)") == "f:1:33: ama (1 time)\n"
}
