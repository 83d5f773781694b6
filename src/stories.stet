// Reads a story, in which a mark is written [words|dictionary form|gloss].
part proofs/stories

import scan
import unicode
import ./entries { Entry, look_alike }
import ./markup { Part, Reading, Written, meaning, read_on, tidied, with_plain }
import ./spacing { single_spaced }

// `start` and `end` are byte offsets in the story's text.
pub type Mark {
  pub readonly start: Size,
  pub readonly end: Size,
  pub readonly form: Text,
  pub readonly gloss: Text,
  pub readonly entry: Entry,
}
  claim @entry.stands_for(@form, @gloss)

// Two senses of a spelling are never one entry, and one sense is never two.
pub proof fn entries_are_senses(a: Mark, b: Mark) {
  claim (a.entry == b.entry) == (look_alike(a.form, b.form) and look_alike(a.gloss, b.gloss))
}

// Returns a mark with the same form and gloss, for other words.
pub fn Mark.moved_to(self, start: Size, end: Size) -> Mark { Mark { ..self, start, end } }

// Returns the words that the mark covers in its story's text, on one line.
pub fn Mark.words(self, text: Str) -> Text {
  claim result == @words_spec(text)

  words = single_spaced(text[@start..@end])
  proof unicode.utf8_round_trips_text(words)
  words
}

pub spec fn Mark.words_spec(self, text: [u8]) -> [u8] {
  if @start <= @end <= text.size { unicode.utf8_of_chars(tidied(text[@start..@end])) } else { [] }
}

// `text` is the story without its markup. The marks are in the order in which they end, so a phrase
// comes after the words inside it. `source` is the file, less any byte-order mark.
pub type Story { pub readonly text: Text, pub readonly marks: List<Mark>, source: Text }
  claim every mark in @marks { mark.start < mark.end <= @text.size }
  claim every at in 1..@marks.size { @marks[at - 1].end <= @marks[at].end }

// Returns the first offset, from `from` on, at which a mark ends.
pub fn Story.next_mark_end(self, from: Size) -> Size? {
  claim if result is some(end) {
    from <= end and any mark in @marks { mark.end == end }
  }

  claim every mark in @marks { mark.end < from or (result is some(end) and end <= mark.end) }

  @marks.get(@marks.partition_point(mark => mark.end < from))?.end
}

// Returns the story with more marks. Of those that end together, the shorter comes first.
pub fn Story.with_marks(self, more: [Mark]) -> Story {
  require every mark in more { mark.start < mark.end <= @text.size }
  claim result.text == @text and is_permutation(result.marks, @marks + more)

  var marks = copy @marks
  marks.extend(more)
  marks.sort_by(mark => (mark.end, -mark.start))
  Story { ..self, marks }
}

// Returns where each byte of the text is in the story's file. An escaped one is at its \.
pub fn Story.positions(self) -> List<scan.Position> {
  var found = List<scan.Position>(), line = 1, column = 1
  var is_in_words = true, is_escaped = false
  for c in @source.chars {
    if is_escaped {
      is_escaped = false
    } else if c is '[' | '|' | ']' {
      is_in_words = c != '|'
    } else {
      is_escaped = c == '\\'
      if is_in_words { found.grow_by(c.utf8_size(), scan.Position { line, column }) }
    }

    column += 1
    if c == '\n' {
      line += 1
      column = 1
    }
  }

  found
}

pub table Problem | message: Str {
  never_closed    | "this mark is never closed with ]"
  never_opened    | `this ] closes no mark (to print a ], write \])`
  bar_outside     | `this | is outside any mark (to print a |, write \|)`
  too_few_parts   | "this mark needs three parts, as in [words|dictionary form|gloss]"
  too_many_parts  | "this mark has more than three parts, or its ] is missing"
  mark_in_label   | "this mark has a [ in its dictionary form or gloss, or its ] is missing"
  no_words        | "this mark covers no words"
  no_gloss        | "this mark has no gloss"
  bad_escape      | `a \ has to be followed by [, ], | or another \`
}

pub data Mistake { problem: Problem, line: Int, column: Int }

// A mark whose [ has been read. `bracket` is an offset in the source, and `start` one in the text.
type OpenMark { bracket: Size, start: Size }

const markup_bytes = ascii_set(`[]|\`)

pub fn parse(source: Str) -> Story {
  // A story is refused if it has a mistake, and not otherwise.
  claim succeeds == (meaning(source) is not none)
  claim if succeeds { result.is_read_from(source) }

  var input = scan.new(source.trim_prefix("\u{feff}"))
  var text = "", marks = List<Mark>(), open_marks = List<OpenMark>()
  spec var written = List<Written>()
  loop {
    invariant meaning(source) == read_on(in_story(text, written, open_marks), input.rest)
    invariant are_as_written(marks, written)
    invariant every open in open_marks { open.start <= text.size }
    invariant every mark in written { appears_at(text, mark.words, mark.start) }
    invariant every mark in marks { mark.start < mark.end <= text.size }
    invariant every at in 1..marks.size { marks[at - 1].end <= marks[at].end }

    text.add(read_plain(edit input))
    prove meaning(source) == read_on(in_story(text, written, open_marks), input.rest)
    at = input.offset()
    if input.eat("[") {
      open_marks.push(OpenMark { bracket: at, start: text.size })
    } else if input.eat("|") {
      open = open_marks.pop() else fail mistake(input, at, :bar_outside)
      spec so_far = in_story(text, written, open_marks)
      prove meaning(source) == read_on(at_form(so_far, open.start, text[open.start..]), input.rest)
      (mark, parts) = finish_mark(edit input, open, text[open.start..])
      prove if marks.size > 0 { marks[marks.size - 1].end <= mark.end } by {
        ends_no_sooner(text, marks[marks.size - 1], written[marks.size - 1], mark, parts)
      }

      marks.push(mark)
      spec written = written + [parts]
    } else if input.eat("]") {
      open = open_marks.pop() else fail mistake(input, at, :never_opened)
      fail mistake(input, open.bracket, :too_few_parts)
    } else {
      if open_marks.first() is some(open) { fail mistake(input, open.bracket, :never_closed) }
      return Story { text, marks, source: input.text }
    }
  }
}

// The text is the source without its markup, and each mark that was written is read as written.
pub spec fn Story.is_read_from(self, source: [u8]) -> Bool {
  meant = meaning(source) else return false
  @text == meant.text
    and are_as_written(@marks, meant.marks)
    and every mark in meant.marks { appears_at(@text, mark.words, mark.start) }
}

spec fn are_as_written(marks: [Mark], written: [Written]) -> Bool {
  marks.size == written.size and every at, mark in marks { is_as_written(mark, written[at]) }
}

// The mark covers its words less the spaces around them, and has its own gloss and form. If it was
// given no form, that's its words.
spec fn is_as_written(mark: Mark, written: Written) -> Bool {
  form = if tidied(written.form).size > 0 { written.form } else { written.words }
  spacing.are_bounds(written.words, mark.start - written.start, mark.end - written.start)
    and utf8_chars(mark.form) == tidied(form)
    and utf8_chars(mark.gloss) == tidied(written.gloss)
}

// Reads the rest of a mark after its first |. `words` is the story's text since its [.
fn finish_mark(edit input: scan.Scanner, open: OpenMark, words: Str) -> (Mark, ProofOnly<Written>) {
  claim if succeeds { is_as_written(result.0, result.1) }
  claim if succeeds { result.1.start == open.start and result.1.words == words }
  claim every so_far: Reading {
    read_on(at_form(so_far, open.start, words), (old input).rest)
      == if succeeds { read_on(with_mark(so_far, result.1), input.rest) } else { none }
  }

  written_form = read_plain(edit input)
  if not input.eat("|") {
    fail mistake(input, open.bracket, misplaced(input.peek_byte()))
  }

  spec half = Written { start: open.start, words, form: written_form, gloss: [] }
  prove every so_far: Reading {
    read_on(at_form(so_far, open.start, words), (old input).rest)
      == read_on(in_mark(so_far, :gloss, half), input.rest)
  }

  written_gloss = read_plain(edit input)
  spec written = Written { ..half, gloss: written_gloss }
  prove every so_far: Reading {
    read_on(at_form(so_far, open.start, words), (old input).rest)
      == read_on(in_mark(so_far, :gloss, written), input.rest)
  }

  if not input.eat("]") {
    fail mistake(input, open.bracket, misplaced(input.peek_byte()))
  }

  // Spaces around the words stay in the story, but aren't part of the mark.
  (from, to) = spacing.bounds(words) else fail mistake(input, open.bracket, :no_words)
  (given_form, gloss) = (single_spaced(written_form), single_spaced(written_gloss))
  if gloss.is_empty() { fail mistake(input, open.bracket, :no_gloss) }

  (start, end) = (open.start + from, open.start + to)
  form = if given_form.is_empty() { single_spaced(words) } else { given_form }
  (Mark { start, end, entry: Entry(form, gloss), form, gloss }, proof_only(written))
}

// Says what's wrong when a dictionary form or a gloss ends with something that it shouldn't.
fn misplaced(next: u8?) -> Problem {
  match next {
    some(']') => :too_few_parts
    some('|') => :too_many_parts
    some('[') => :mark_in_label
    else => :never_closed
  }
}

// Reads up to the next [, ] or | that isn't escaped, or else to the end.
fn read_plain(edit input: scan.Scanner) -> Text {
  claim if succeeds { input.rest.size == 0 or input.rest[0] is '[' | ']' | '|' }
  claim every so_far: Reading {
    read_on(so_far, (old input).rest)
      == if succeeds { read_on(with_plain(so_far, result), input.rest) } else { none }
  }

  var plain = ""
  loop {
    invariant every so_far: Reading {
      read_on(so_far, (old input).rest) == read_on(with_plain(so_far, plain), input.rest)
    }

    spec before = input.rest
    run = input.eat_until_one_of(markup_bytes)
    prove every so_far: Reading {
      read_on(so_far, (old input).rest) == read_on(with_plain(so_far, plain + run), input.rest)
    } by {
      reads_a_run(with_plain(so_far, plain), before, run.size)
    }

    plain.add(run)
    at = input.offset()
    if not input.eat(`\`) { return plain }
    if not (input.peek_byte() is some(byte) and markup_bytes.has(byte)) {
      fail mistake(input, at, :bad_escape)
    }

    plain.push_char(input.next() else panic("a byte was just seen"))
  }
}

fn mistake(input: scan.Scanner, at: Size, problem: Problem) -> Mistake {
  position = scan.position(input.text, at)
  Mistake { problem, line: position.line, column: position.column }
}
