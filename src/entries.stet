// What counts as the same entry.
import unicode

// One sense of one word or phrase. This is for comparing and is never printed, since it may not
// have the very characters that the teacher typed.
pub type Entry { form: Text, gloss: Text }

// An accented letter looks the same whether a keyboard sends it as one character or two, so that
// makes no difference. Every difference that a teacher can see does, including case.
pub fn Entry.new(form: Str, gloss: Str) -> Entry {
  Entry { form: unicode.nfc(form), gloss: unicode.nfc(gloss) }
}

expect Entry("ᎠᎹ", "water") != Entry("ᎠᎹ", "salt")
expect Entry("ᎠᎹ", "water") != Entry("ama", "water")
expect Entry("áma", "salt") != Entry("ama", "salt")
expect Entry("gvna", "turkey") != Entry("gvna", "Turkey")
expect Entry("\u{e1}ma", "caf\u{e9}") == Entry("a\u{301}ma", "cafe\u{301}")
