import ./drafts { Stroke, Strokes, Symbol }
import ./recognition_model
import ./stories

// Lists the last story's marks as "words=gloss", or else each ambiguity.
fn marks_in(sources: [Str]) -> List<Text> {
  marked = mark_all(sources.map(source => stories.parse(source))) catch Ambiguous(found) {
    return found.reports.map(report => {
      at = "{report.lesson}:{report.position.line}:{report.position.column}"
      "{at} {report.words}={report.senses.map(sense => sense.gloss).join("|")}"
    })
  }

  story = marked[marked.size - 1]
  story.marks.map(mark => "{mark.words(story.text)}={mark.gloss}")
}

test "a mark holds for all of its story, and for later ones" {
  expect marks_in(["Ama [ama||x] ama"]) == ["Ama=x", "ama=x", "ama=x"]
  expect marks_in(["[ama||x]", "", "(ama)"]) == ["ama=x"]
  expect marks_in(["ama [ama||x]", "[ama||y]"]) == ["ama=y"]
}

test "a phrase's words may be parted by spaces or a line break, and nothing else" {
  expect marks_in(["[a b||x]", "a{each(" \t\u{a0}", "\n", " \r\n ")}b"]) == ["a b=x"]
  expect marks_in(["[a b||x]", "a{each("\n\n", "\r\n\u{a0}\r\n", ", ", "—", "")}b"]).is_empty()
}

test "a phrase's punctuation has to be spaced as it was taught" {
  expect marks_in(["[a, b||x] [«\u{a0}c»||y]", "a,\nb a ,b «c» «\n\nc» « c»"])
    == ["a, b=x", "« c»=y"]
}

test "an ellipsis or a row of hyphens only fits as a whole, and as it was taught" {
  expect marks_in(["[a...b||x] [c.||y] [d--||z]", "a...b a…b a b c... d--- d--"])
    == ["a...b=x", "d--=z"]
}

test "phrases overlap and hold words, and the shorter of two that end together is first" {
  expect marks_in(["[a b||x] [b c||y] [c||z]", "a b c"]) == ["a b=x", "c=z", "b c=y"]
  expect marks_in(["[b c||y] [c||z]", "[a b c||w]"]) == ["c=z", "b c=y", "a b c=w"]
}

test "a written mark wins, unless it's a longer phrase around it all" {
  lesson = "[a b||x] [ama||y] [gili:||z]"
  expect marks_in([lesson, "[a||w] b"]) == ["a=w"]
  expect marks_in([lesson, "a [b c||w]"]) == ["b c=w"]
  expect marks_in([lesson, "[“a b!”||w] [ama:||w]"]) == ["“a b!”=w", "ama:=w"]
  expect marks_in([lesson, "[c [a||v]ma||w]"]) == ["a=v", "c ama=w"]
  expect marks_in([lesson, "[c gili||w]:"]) == ["c gili=w"]
  expect marks_in([lesson, "[ama c||w]d"]) == ["ama=y", "ama c=w"]
  expect marks_in([lesson, "ama[?||w]"]) == ["ama=y", "?=w"]
}

test "two spellings of one entry are one appearance" {
  expect marks_in(["[ama||x] [ama:|ama|x] [(ama|ama|x]", "(ama: (ama"]) == ["ama:=x", "(ama=x"]
}

test "every ambiguity is reported, in order" {
  expect marks_in(["a\n[a||x] [a b||z]", "a b\n[a||y] [a b||w]", "[c a||v]"])
    == ["1:1:1 a=x|y", "1:1:1 a b=z|w", "1:2:9 a=x|y", "2:1:4 a=x|y"]
  expect marks_in(["[ama||x] [ama:||y] [(ama|ama|x]\nama (ama:"]) == ["0:2:5 (ama:=x|y"]
}

test "a phrase is reported if its last word fits with the next : or ?, as another entry" {
  sign = each(":", "?")
  lesson = "[a b||x] [b{sign}||y]"
  expect marks_in([lesson, "c a\nb{sign}"]) == ["1:1:3 a b{sign}=x|y"]
  expect marks_in([lesson, "[c a b{sign}||z]"]) == ["1:1:4 a b{sign}=x|y"]
  expect marks_in([lesson, "[a b||x]{sign} a [b{sign}||y]"]) == ["a b=x", "b{sign}=y"]
  expect marks_in(["{lesson} [b||z]", "a b{sign}"]) == ["1:1:1 a b{sign}=x|y", "1:1:3 b{sign}=z|y"]
}

test "a phrase isn't reported for its own entry, for other punctuation, or for its own : or ?" {
  expect marks_in(["[a b|f|x] [b:|f|x]", "a b:"]) == ["a b=x", "b:=x"]
  expect marks_in(["[a b||x] [b!||y]", "a b!"]) == ["a b=x", "b!=y"]
  expect marks_in(["[a b||x] [b)||y]", "a b)"]) == ["a b=x", "b)=y"]
  expect marks_in(["[a b||x] [a b:|a b|x] [b:||y]", "a b:"]) == ["b:=y", "a b:=x"]
  expect marks_in(["[a b?||x] [b||y]", "a b?"]) == ["b=y", "a b?=x"]
}

fn expect_as_modeled(strokes: [Stroke]) {
  course = drafts.typed(strokes)
  expected = recognition_model.ambiguities(course)
  marked = mark_all(course.map(draft => stories.parse(draft.source))) catch Ambiguous(found) {
    expect expected == found.reports.map(report => {
      glosses = report.senses.map(sense => sense.gloss)
      "{report.lesson}:{report.position.line}:{report.position.column} {report.words} {glosses}"
    })

    return
  }

  expect expected.is_empty()
  expect recognition_model.marks(course)
    == marked.map(story => story.marks.map(mark => "{mark.start}..{mark.end} {mark.gloss}"))
}

test "what's recognized or reported matches the model" (strokes: Strokes) {
  expect_as_modeled(strokes)
}

// Teaches the words with nothing or some signs after them, in one sense or two.
fn taught_with_any_ending(words: [Symbol]) -> List<Stroke> {
  endings: List<List<Symbol>> = [[], [:colon], [:question], [:colon, :question], [:dot]]
  typed = (words + endings[each(0..endings.size)]).map(symbol => Stroke.symbol(symbol))
  senses: List<List<Bool>> = [[false], [true], [false, true]]
  senses[each(0..senses.size)].flat_map(is_new_sense => {
    [Stroke.open] + typed + [Stroke.close(is_new_sense), Stroke.symbol(:space)]
  })
}

// Random stories seldom teach both a phrase and its last word with a sign, so this tries each way.
test "recognition matches the model whatever signs end a phrase and its last word" {
  taught = taught_with_any_ending([:syllable, :space, :a]) + taught_with_any_ending([:a])
  ending: List<Stroke> = [:symbol(each(:colon, :question, :dot)), :symbol(each(:question, :space))]
  expect_as_modeled(
    taught + [Stroke.next_lesson, Stroke.word(:syllable), Stroke.symbol(:a)] + ending
  )
}
