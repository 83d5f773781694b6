import unicode
import ./stories

fn lines_for(sources: [Str]) -> List<Text> {
  of(sources.map(source => stories.parse(source))).lines().map(line => copy line)
}

test "each sense is listed once, with its first lesson and its count" {
  expect lines_for(["[ᎠᎹ||water] [ᎠᎹ||water]", "", "[ᎠᎹ||salt] [ᎠᎹ||water]"])
    == ["ᎠᎹ: salt (from lesson 3, met 1 time)", "ᎠᎹ: water (from lesson 1, met 3 times)"]
}

test "a phrase is listed as well as its words" {
  expect lines_for(["[[a||x] [b||y]||z]"]) == [
    "a: x (from lesson 1, met 1 time)",
    "a b: z (from lesson 1, met 1 time)",
    "b: y (from lesson 1, met 1 time)",
  ]
}

test "another spelling points to its dictionary form, once for each sense" {
  expect lines_for(["[ᎠᏆᏚᎵᎭ|ᎤᏚᎵᎭ|wants]", "[ᎠᏆᏚᎵᎭ|ᎤᏚᎵᎭ|wants] [ᎠᏆᏚᎵᎭ|ᎤᏚᎵᎭ|needs] [Ama|ama|water]"])
    == [
      "ama: water (from lesson 2, met 1 time)",
      "ᎠᏆᏚᎵᎭ → ᎤᏚᎵᎭ: needs",
      "ᎠᏆᏚᎵᎭ → ᎤᏚᎵᎭ: wants",
      "ᎤᏚᎵᎭ: needs (from lesson 2, met 1 time)",
      "ᎤᏚᎵᎭ: wants (from lesson 1, met 2 times)",
    ]
}

test "an entry keeps the characters that were first typed for it" {
  expect lines_for(["[a\u{301}ma||salt] [\u{e1}ma||salt]"])
    == ["a\u{301}ma: salt (from lesson 1, met 2 times)"]
}

// Marks the words in the opposite order, and expects the glossary to have them in this one.
fn expect_listed_in_order(words: [Str]) {
  source = words.reversed().map(word => "[{word}||x]").join(" ")
  expect lines_for([source]) == words.map(word => "{word}: x (from lesson 1, met 1 time)")
}

test "Latin words are in alphabetical order, and then the syllabary in the chart's" {
  expect_listed_in_order([
    "ada", "áma", "a²me", "a:mi", "Amo", "aʔmu", "wado", "ᎠᎹ", "ꭰꮝ", "ᎡᎶᎯ", "ᎩᏟ", "ᏪᏌ",
  ])
}

test "the syllable mv is listed with the other m's" { expect_listed_in_order(["ᎽᏴ", "Ᏽ", "Ꮎ"]) }

const chart = "ᎠᎡᎢᎣᎤᎥ ᎦᎧᎨᎩᎪᎫᎬ ᎭᎮᎯᎰᎱᎲ ᎳᎴᎵᎶᎷᎸ ᎹᎺᎻᎼᎽᏵ ᎾᎿᏀᏁᏂᏃᏄᏅ ᏆᏇᏈᏉᏊᏋ "
  + "ᏌᏍᏎᏏᏐᏑᏒ ᏓᏔᏕᏖᏗᏘᏙᏚᏛ ᏜᏝᏞᏟᏠᏡᏢ ᏣᏤᏥᏦᏧᏨ ᏩᏪᏫᏬᏭᏮ ᏯᏰᏱᏲᏳᏴ"

test "every word of one or two syllables is in the chart's order, in either case" {
  syllables = each(copy chart, unicode.lower(chart)).replace(" ", "").char_list()
  expect syllables.size == 86

  var words = List<Text>()
  for first in syllables {
    words.push("{first}")
    for second in syllables { words.push("{first}{second}") }
  }

  expect_listed_in_order(words.map(word => word[..]))
}

test "no way of writing the glottal stop moves a word" {
  stop = each("ʔ", "ɂ", "Ɂ", "ꞌ", "Ꞌ", "ˀ", "ʼ", "'", "’", "?")
  expect_listed_in_order(["ada", "a{stop}ma", "ana"])
}

expect lines_for(["no marks"]).is_empty()
