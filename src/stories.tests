import tasks
import ./booklet_model { Course, Step, escaped }

// Lists each mark as "words/form/gloss".
fn marks_in(source: Str) -> List<Text> {
  story = parse(source)
  story.marks.map(mark => "{story.text[mark.start..mark.end]}/{mark.form}/{mark.gloss}")
}

test "a mark has words, a dictionary form and a gloss" {
  source = "[ᎠᎹ||water] [ᎠᏆᏚᎵᎭ|ᎤᏚᎵᎭ|wants]."
  expect parse(source).text == "ᎠᎹ ᎠᏆᏚᎵᎭ."
  expect marks_in(source) == ["ᎠᎹ/ᎠᎹ/water", "ᎠᏆᏚᎵᎭ/ᎤᏚᎵᎭ/wants"]
}

test "a phrase holds other marks, and may run over a line" {
  source = "[[osda||good]\n[sunalei||morning]||good\n  morning]!"
  expect parse(source).text == "osda\nsunalei!"
  expect marks_in(source)
    == ["osda/osda/good", "sunalei/sunalei/morning", "osda\nsunalei/osda sunalei/good morning"]
}

test "spaces around a mark's words stay in the story" {
  expect parse("a[ b\u{a0}| c | d ]e").text == "a b\u{a0}e"
  expect marks_in("a[ b\u{a0}| c | d ]e") == ["b/c/d"]
}

test "an accent is kept as it was typed, though the entry is the same" {
  source = "[\u{e1}ma||salt] [a\u{301}ma||salt]"
  expect marks_in(source) == ["\u{e1}ma/\u{e1}ma/salt", "a\u{301}ma/a\u{301}ma/salt"]
  expect parse(source).marks[0].entry == parse(source).marks[1].entry
}

expect parse("\u{feff}a\r\n\r\n\tb ").text == "a\r\n\r\n\tb "
expect parse("") == Story { text: "", marks: [], source: "" }
expect marks_in(`[\[a\]|b\|c|d\\]`) == [`[a]/b|c/d\`]

test "each mistake is named, with its place" {
  (source, problem, line, column) = each(
    ("ᎠᎹ\nᎠᎹ [ᎩᏟ", Problem.never_closed, 2, 4),
    ("[a [b||c]", Problem.never_closed, 1, 1),
    ("[a\n[b", Problem.never_closed, 1, 1),
    ("[a|b", Problem.never_closed, 1, 1),
    ("[a|b|c", Problem.never_closed, 1, 1),
    ("[a||b]]", Problem.never_opened, 1, 7),
    ("a|b|c]", Problem.bar_outside, 1, 2),
    ("\u{feff}[a]", Problem.too_few_parts, 1, 1),
    ("[a||b] [a|b]", Problem.too_few_parts, 1, 8),
    ("[a|b|c|d]", Problem.too_many_parts, 1, 1),
    ("[a||b\n[c||d]", Problem.mark_in_label, 1, 1),
    ("[a|[b||c]|d]", Problem.mark_in_label, 1, 1),
    ("[ |a|b]", Problem.no_words, 1, 1),
    ("[a||b] [a|a|\u{a0}]", Problem.no_gloss, 1, 8),
    (`a\b`, Problem.bad_escape, 1, 2),
    (`[a||b\`, Problem.bad_escape, 1, 6),
  )

  _ = parse(source) catch e {
    expect e == Mistake { problem, line, column }
    return
  }

  panic("the mistake was accepted")
}

table Slip      | source: Str     | problem: Problem {
  unclosed      | "[a"            | :never_closed
  stray_bracket | "]"             | :never_opened
  stray_bar     | "|"             | :bar_outside
  two_parts     | "[[a||b]|c]"    | :too_few_parts
  four_parts    | "[a|b|c|d]"     | :too_many_parts
  runs_on       | "[a||b\n[c||d]" | :mark_in_label
  wordless      | "[\n|a|b]"      | :no_words
  unglossed     | "[a\n|b|]"      | :no_gloss
  escape        | `\a`            | :bad_escape
}

test "the first mistake is placed by line and character, whatever is around it" (
  steps: List<Step>,
  later: List<Slip>,
) {
  first = each(Slip.all)
  before = Course(steps, 1, 1).sources.join("")
  var source = "{before}{first.source}{before}"
  for slip in later {
    // An open mark is only a mistake once the story ends, so any other kind is found sooner.
    if first != :unclosed or slip == :unclosed { source.add(slip.source) }
  }

  line = before.count("\n") + 1
  column = (before.split('\n').last() else "").char_count() + 1
  _ = parse(source) catch e {
    expect e == Mistake { problem: first.problem, line, column }
    return
  }

  panic("the mistake was accepted")
}

test "the text is placed in its file, past the markup" {
  story = parse("\u{feff}[Ꭰ|b\\]|c\r\nd]\\[e\n\t[f||g]")
  expect story.text == "Ꭰ[e\n\tf"
  expect story.positions().map(place => "{place.line}:{place.column}").join(" ")
    == "1:2 1:2 1:2 2:3 2:5 2:6 3:1 3:3"
}

test "a word is placed just where a mistake would be" (steps: List<Step>, more: Text) {
  before = Course(steps, 1, 1).sources.join("") + escaped(more)
  story = parse("{before}x")
  positions = story.positions()
  expect positions.size == story.text.size

  scan.Position { line, column } = positions[positions.size - 1]
  _ = parse("{before}]") catch e {
    expect e == Mistake { problem: :never_opened, line, column }
    return
  }

  panic("the mistake was accepted")
}

test "any text comes back exactly, outside a mark or inside one" (a: Text, b: Text, c: Text) {
  story = parse("Ꭰ{escaped(a)}[Ꭱ{escaped(b)}[Ꭲ|x|y]|z|w]{escaped(c)}")
  expect story.text == "Ꭰ{a}Ꭱ{b}Ꭲ{c}"
  expect story.marks.map(mark => copy story.text[mark.start..mark.end]) == ["Ꭲ", "Ꭱ{b}Ꭲ"]
}

const sample = "[[osda||good] [sunalei|sunalei|morning]||good morning], [ama||water]."

test "leaving out any one bracket or bar is noticed" {
  for at, byte in sample.bytes {
    if markup_bytes.has(byte) {
      expect parse("{sample[..at]}{sample[at + 1..]}") fails Mistake { .. }
    }
  }
}

test "damaged input is read or refused, without a hang or a panic" (position: u16, damage: Text?) {
  at = Int(position) % sample.size
  source = if damage is some(text) {
    "{sample[..at]}{text}{sample[at + 1..]}"
  } else {
    copy sample[..at]
  }

  _ = tasks.isolated(
    limits: tasks.Limits { cpu: :total(1s), memory: 1 << 28 },
    () => marks_in(source).size catch Mistake(_) { 0 },
  )
}
