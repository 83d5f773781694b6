// What counts as the same entry.
import unicode

// One sense of one word or phrase. This is for comparing and is never printed, since it may not
// have the very characters that the teacher typed.
pub type Entry { form: Text, gloss: Text }

// An accented letter looks the same whether a keyboard sends it as one character or two, so that
// makes no difference. Every difference that a teacher can see does, including case.
pub fn Entry.new(form: Str, gloss: Str) -> Entry {
  claim result.stands_for(form, gloss)

  Entry { form: unicode.nfc(form), gloss: unicode.nfc(gloss) }
}

pub spec fn Entry.stands_for(self, form: [u8], gloss: [u8]) -> Bool {
  @form == unicode.nfc_spec(form) and @gloss == unicode.nfc_spec(gloss)
}

// Whether two texts differ at most in how their accents were typed.
pub spec fn look_alike(a: [u8], b: [u8]) -> Bool { unicode.nfc_spec(a) == unicode.nfc_spec(b) }

pub fn are_alike(a: Str, b: Str) -> Bool {
  claim result == look_alike(a, b)

  a == b or unicode.nfc(a) == unicode.nfc(b)
}

expect Entry("ᎠᎹ", "water") != Entry("ᎠᎹ", "salt")
expect Entry("ᎠᎹ", "water") != Entry("ama", "water")
expect Entry("áma", "salt") != Entry("ama", "salt")
expect Entry("gvna", "turkey") != Entry("gvna", "Turkey")
expect Entry("\u{e1}ma", "caf\u{e9}") == Entry("a\u{301}ma", "cafe\u{301}")
