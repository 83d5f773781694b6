// Writes out generated stories that are only partly marked, and says slowly where their words are.
// recognition_model, repeats_model and unmarked_model work from these. This uses none of the
// program's code.

pub type Kind = letter | sign | dash | space

// `same_as` is what the symbol is compared by.
pub table Symbol | source: Str | text: Str  | same_as: Str | kind: Kind {
  a              | "a"         | "a"        | "a"          | :letter
  capital        | "A"         | "A"        | "a"          | :letter
  syllable       | "Ꭰ"         | "Ꭰ"        | "Ꭰ"          | :letter
  accent         | "\u{e1}"    | "\u{e1}"   | "\u{e1}"     | :letter
  split_accent   | "A\u{301}"  | "A\u{301}" | "\u{e1}"     | :letter
  escape         | `\|`        | "|"        | "|"          | :letter
  left_quote     | "‘"         | "‘"        | "‘"          | :letter
  right_quote    | "’"         | "’"        | "’"          | :letter
  apostrophe     | "'"         | "'"        | "'"          | :letter
  colon          | ":"         | ":"        | ":"          | :sign
  question       | "?"         | "?"        | "?"          | :sign
  quote          | "“"         | "“"        | "“"          | :sign
  left_bracket   | "("         | "("        | "("          | :sign
  right_bracket  | ")"         | ")"        | ")"          | :sign
  dash           | "—"         | "—"        | "—"          | :dash
  ellipsis       | "…"         | "…"        | "…"          | :dash
  dot            | "."         | "."        | "."          | :sign
  hyphen         | "-"         | "-"        | "-"          | :letter
  space          | " "         | " "        | " "          | :space
  line           | "\r\n"      | "\r\n"     | " "          | :space
  blank_line     | "\n \n"     | "\n \n"    | " "          | :space
}

// Any story can be typed with `symbol`, `open` and `close`. The others make matches likelier.
pub type Stroke =
  | symbol(Symbol)
  | open
  | close(is_new_sense: Bool)
  | word(Symbol)
  | marked_word(Symbol)
  | phrase_twice(marked_gap: Symbol, unmarked_gap: Symbol)
  | bracketed(Symbol)
  | quoted_mark(Symbol, is_new_sense: Bool)
  | row(is_dots: Bool, size: RowSize)
  | next_lesson

pub type RowSize = Int where 1 <= it <= 4
pub type Strokes = List<Stroke> where it.size <= 30

pub data Cell { symbol: Symbol, line: Int, column: Int }

// Covers the cells from `start` up to `end`.
pub data Stretch { start: Int, end: Int, gloss: Text }

pub type Draft {
  pub readonly source: Text = "",
  pub readonly cells: List<Cell> = [],
  pub readonly marks: List<Stretch> = [],
  open: List<Int> = [],
}

pub fn typed(strokes: [Stroke]) -> List<Draft> {
  var drafts = List<Draft>(), draft = Draft {}
  for stroke in strokes + [Stroke.next_lesson] {
    draft.press(stroke)
    if stroke is :next_lesson { drafts.push(replace(edit draft, Draft {})) }
  }

  drafts
}

fn Draft.press(edit self, stroke: Stroke) {
  match stroke {
    :symbol(symbol) => {
      column = (@source.split('\n').last() else "").char_count() + 1
      @cells.push(Cell { symbol, line: @source.count("\n") + 1, column })
      @source.add(symbol.source)
    }
    :open => {
      @open.push(@cells.size)
      @source.add("[")
    }
    :close(is_new_sense) => @close(is_new_sense)
    :word(symbol) => @press_all([:symbol(symbol), :symbol(:space)])
    :marked_word(symbol) => @press_all([:open, :symbol(symbol), :close(false), :symbol(:space)])
    :phrase_twice(taught, bare) => {
      @press_all([:open, :symbol(:a), :symbol(taught), :symbol(:space), :symbol(:a), :close(false)])
      @press_all([:symbol(:space), :symbol(:a), :symbol(bare), :symbol(:space), :word(:a)])
    }
    :bracketed(symbol) => {
      @press_all([:symbol(:left_bracket), :symbol(symbol), :symbol(:right_bracket)])
    }
    :quoted_mark(symbol, is_new_sense) => {
      @press_all([:symbol(:left_quote), :open, :symbol(:a), :close(is_new_sense), :symbol(symbol)])
      @press(:word(:right_quote))
    }
    :row(is_dots, size) => {
      for _ in 0..size {
        @press(:symbol(if is_dots { :dot } else { :hyphen }))
      }
    }
    :next_lesson => while not @open.is_empty() { @close(false) }
  }
}

fn Draft.press_all(edit self, strokes: [Stroke]) {
  for stroke in strokes { @press(stroke) }
}

// Unless it's a new sense, the gloss depends only on the letters, so that most places have one.
fn Draft.close(edit self, is_new_sense: Bool) {
  from = @open.pop() else return
  if @cells[from..].all(cell => cell.symbol.kind == :space) { @press(:symbol(:a)) }

  visible = indexes(from, @cells.size).filter(at => @kind(at) != :space)
  letters = visible.count(at => @kind(at) == :letter)
  gloss = if is_new_sense { "new" } else { "{letters}" }
  @marks.push(Stretch { start: visible[0], end: visible[visible.size - 1] + 1, gloss })
  @source.add("|f|{gloss}]")
}

pub fn indexes(from: Int, to: Int) -> List<Int> { List.filled_by(to - from, at => from + at) }

pub fn Draft.kind(self, at: Int) -> Kind {
  if @is_in_long_row(at) { :dash } else { @cells.get(at)?.symbol.kind else :space }
}

// Three or more dots in a row, or two or more hyphens, are one dash.
fn Draft.is_in_long_row(self, at: Int) -> Bool {
  symbol = @cells.get(at)?.symbol else return false
  if symbol is not :dot | :hyphen { return false }

  rows = indexes(0, @cells.size).split_where(other => @cells[other].symbol != symbol)
  rows.any(row => row.has(at) and row.size >= if symbol == :dot { 3 } else { 2 })
}

pub fn Draft.is_inside_dash(self, at: Int) -> Bool {
  @is_in_long_row(at) and @cells.get(at - 1)?.symbol == @cells[at].symbol
}

pub fn Draft.text(self, from: Int, to: Int) -> Text {
  @cells[from..to].map(cell => cell.symbol.text).join("")
}

pub fn Draft.spelling(self, from: Int, to: Int) -> Text {
  @cells[from..to].map(cell => cell.symbol.same_as).join("").words().list().join(" ")
}

pub fn Draft.position(self, at: Int) -> Text { "{@cells[at].line}:{@cells[at].column}" }

// Letters are in one word if there's no space or dash between them.
pub fn Draft.words(self) -> List<(Int, Int)> {
  indexes(0, @cells.size).split_where(at => @kind(at) is :space | :dash).filter_map(run => {
    letters = run.filter(at => @kind(at) == :letter)
    (try letters.first(), (try letters.last()) + 1)
  })
}

pub fn overlaps(stretch: Stretch, from: Int, to: Int) -> Bool {
  stretch.start < to and from < stretch.end
}

pub fn Draft.words_in(self, stretch: Stretch) -> List<(Int, Int)> {
  @words().filter(word => overlaps(stretch, word.0, word.1))
}

pub fn Draft.is_whole(self, stretch: Stretch) -> Bool {
  words = @words_in(stretch)
  words.size > 0 and words.all(word => stretch.start <= word.0 and word.1 <= stretch.end)
}

// A mark that's written may leave out single quotes too.
pub fn Draft.is_marked_whole(self, mark: Stretch) -> Bool {
  words = @words_in(mark)
  left_out =
    words.flat_map(word => indexes(word.0, word.1)).filter(at => not overlaps(mark, at, at + 1))
  indexes(mark.start, mark.end).any(at => @kind(at) == :letter)
    and left_out.all(at => @kind(at) == :sign or is_single_quote(@cells[at].symbol))
}

fn is_single_quote(symbol: Symbol) -> Bool { symbol is :left_quote | :right_quote | :apostrophe }

pub fn Draft.has_blank_line(self, from: Int, to: Int) -> Bool {
  @text(from, to).replace(" ", "").replace("\r", "").contains("\n\n")
}
