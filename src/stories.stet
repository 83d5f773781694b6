// Reads a story, in which a mark is written [words|dictionary form|gloss].
import scan
import ./entries { Entry, look_alike }
import ./spacing { single_spaced }

// `start` and `end` are byte offsets in the story's text.
pub type Mark {
  pub readonly start: Size,
  pub readonly end: Size,
  pub readonly form: Text,
  pub readonly gloss: Text,
  pub readonly entry: Entry,
}
  claim @entry.stands_for(@form, @gloss)

// Two senses of a spelling are never one entry, and one sense is never two.
pub proof fn entries_are_senses(a: Mark, b: Mark) {
  claim (a.entry == b.entry) == (look_alike(a.form, b.form) and look_alike(a.gloss, b.gloss))
}

// Returns the words that the mark covers in its story's text, on one line.
pub fn Mark.words(self, text: Str) -> Text { single_spaced(text[@start..@end]) }

// `text` is the story without its markup. The marks are in the order in which they end, so a phrase
// comes after the words inside it.
pub data Story { text: Text, marks: List<Mark> }

pub table Problem | message: Str {
  never_closed    | "this mark is never closed with ]"
  never_opened    | `this ] closes no mark (to print a ], write \])`
  bar_outside     | `this | is outside any mark (to print a |, write \|)`
  too_few_parts   | "this mark needs three parts, as in [words|dictionary form|gloss]"
  too_many_parts  | "this mark has more than three parts, or its ] is missing"
  mark_in_label   | "this mark has a [ in its dictionary form or gloss, or its ] is missing"
  no_words        | "this mark covers no words"
  no_gloss        | "this mark has no gloss"
  bad_escape      | `a \ has to be followed by [, ], | or another \`
}

pub data Mistake { problem: Problem, line: Int, column: Int }

// A mark whose [ has been read. `bracket` is an offset in the source, and `start` one in the text.
type OpenMark { bracket: Size, start: Size }

const markup = ascii_set(`[]|\`)

pub fn parse(source: Str) -> Story {
  var input = scan.new(source.trim_prefix("\u{feff}"))
  var text = "", marks = List<Mark>(), open_marks = List<OpenMark>()
  loop {
    text.add(read_plain(edit input))
    at = input.offset()
    if input.eat("[") {
      open_marks.push(OpenMark { bracket: at, start: text.size })
    } else if input.eat("|") {
      open = open_marks.pop() else fail mistake(input, at, :bar_outside)
      marks.push(finish_mark(edit input, open, text))
    } else if input.eat("]") {
      open = open_marks.pop() else fail mistake(input, at, :never_opened)
      fail mistake(input, open.bracket, :too_few_parts)
    } else {
      if open_marks.pop() is some(open) { fail mistake(input, open.bracket, :never_closed) }
      return Story { text, marks }
    }
  }
}

// Reads the rest of a mark after its first |. `text` is the story so far, which ends with the
// mark's words.
fn finish_mark(edit input: scan.Scanner, open: OpenMark, text: Str) -> Mark {
  given_form = single_spaced(read_plain(edit input))
  if not input.eat("|") {
    fail mistake(input, open.bracket, misplaced(input.peek_byte()))
  }

  gloss = single_spaced(read_plain(edit input))
  if not input.eat("]") {
    fail mistake(input, open.bracket, misplaced(input.peek_byte()))
  }

  // Spaces around the words stay in the story, but aren't part of the mark.
  words = text[open.start..]
  (start, end) = spacing.bounds(words) else fail mistake(input, open.bracket, :no_words)
  if gloss.is_empty() { fail mistake(input, open.bracket, :no_gloss) }

  form = if given_form.is_empty() { single_spaced(words) } else { given_form }
  Mark { start: open.start + start, end: open.start + end, entry: Entry(form, gloss), form, gloss }
}

// Says what's wrong when a dictionary form or a gloss ends with something that it shouldn't.
fn misplaced(next: u8?) -> Problem {
  match next {
    some(']') => :too_few_parts
    some('|') => :too_many_parts
    some('[') => :mark_in_label
    else => :never_closed
  }
}

// Reads up to the next [, ] or | that isn't escaped, or else to the end.
fn read_plain(edit input: scan.Scanner) -> Text {
  var plain = ""
  loop {
    plain.add(input.eat_until_one_of(markup))
    at = input.offset()
    if not input.eat(`\`) { return plain }
    if not (input.peek_byte() is some(byte) and markup.has(byte)) {
      fail mistake(input, at, :bad_escape)
    }

    plain.push_char(input.next() else panic("a byte was just seen"))
  }
}

fn mistake(input: scan.Scanner, at: Size, problem: Problem) -> Mistake {
  position = scan.position(input.text, at)
  Mistake { problem, line: position.line, column: position.column }
}
