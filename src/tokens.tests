// Words come back in angle brackets.
fn shown(text: Str) -> Text {
  of(text)
    .map(token => {
      typed = text[token.span.start..token.span.end]
      if token.is_word { "<{typed}>" } else { copy typed }
    })
    .join(" ")
}

test shown {
  ""                     => ""
  "“ᎠᎹ!”\u{a0}ᎩᏟ—ᏪᏌ\r\n" => "“ <ᎠᎹ> ! ” <ᎩᏟ> — <ᏪᏌ>"
  "a:ma: a?a? … 1."      => "<a:ma> : <a?a> ? … <1> ."
  "a…b...c--d....e---"   => "<a> … <b> ... <c> -- <d> .... <e> ---"
  "a..b a.. a-.-b -a-"   => "<a..b> <a> . . <a-.-b> <-a->"
  "‘a’ a-ma a\u{301}"    => "<‘a’> <a-ma> <a\u{301}>"
}

test "the tokens are all of the text but its spaces" (text: Text) {
  expect of(text).flat_map(token => text[token.span.start..token.span.end].char_list())
    == text.char_list().filter(c => not c.is_space())
}
