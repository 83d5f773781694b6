// Writes out generated stories that are only partly marked, and says slowly what's recognized in
// them, by trying every mark on every stretch of text. This uses none of the program's code.

pub type Kind = letter | sign | dash | space

// `same_as` is what the symbol is compared by.
pub table Symbol | source: Str | text: Str  | same_as: Str | kind: Kind {
  a              | "a"         | "a"        | "a"          | :letter
  capital        | "A"         | "A"        | "a"          | :letter
  syllable       | "Ꭰ"         | "Ꭰ"        | "Ꭰ"          | :letter
  accent         | "\u{e1}"    | "\u{e1}"   | "\u{e1}"     | :letter
  split_accent   | "A\u{301}"  | "A\u{301}" | "\u{e1}"     | :letter
  escape         | `\|`        | "|"        | "|"          | :letter
  left_quote     | "‘"         | "‘"        | "‘"          | :letter
  right_quote    | "’"         | "’"        | "’"          | :letter
  apostrophe     | "'"         | "'"        | "'"          | :letter
  colon          | ":"         | ":"        | ":"          | :sign
  question       | "?"         | "?"        | "?"          | :sign
  quote          | "“"         | "“"        | "“"          | :sign
  left_bracket   | "("         | "("        | "("          | :sign
  right_bracket  | ")"         | ")"        | ")"          | :sign
  dash           | "—"         | "—"        | "—"          | :dash
  ellipsis       | "…"         | "…"        | "…"          | :dash
  dot            | "."         | "."        | "."          | :sign
  hyphen         | "-"         | "-"        | "-"          | :letter
  space          | " "         | " "        | " "          | :space
  line           | "\r\n"      | "\r\n"     | " "          | :space
  blank_line     | "\n \n"     | "\n \n"    | " "          | :space
}

// Any story can be typed with `symbol`, `open` and `close`. The others make matches likelier.
pub type Stroke =
  | symbol(Symbol)
  | open
  | close(is_new_sense: Bool)
  | word(Symbol)
  | marked_word(Symbol)
  | phrase_twice(marked_gap: Symbol, unmarked_gap: Symbol)
  | bracketed(Symbol)
  | quoted_mark(Symbol, is_new_sense: Bool)
  | row(is_dots: Bool, size: RowSize)
  | next_lesson

pub type RowSize = Int where 1 <= it <= 4
pub type Strokes = List<Stroke> where it.size <= 30

data Cell { symbol: Symbol, line: Int, column: Int }

// Covers the cells from `start` up to `end`.
data Stretch { start: Int, end: Int, gloss: Text }

pub type Draft {
  pub readonly source: Text = "",
  cells: List<Cell> = [],
  marks: List<Stretch> = [],
  open: List<Int> = [],
}

pub fn typed(strokes: [Stroke]) -> List<Draft> {
  var drafts = List<Draft>(), draft = Draft {}
  for stroke in strokes + [Stroke.next_lesson] {
    draft.press(stroke)
    if stroke is :next_lesson { drafts.push(replace(edit draft, Draft {})) }
  }

  drafts
}

fn Draft.press(edit self, stroke: Stroke) {
  match stroke {
    :symbol(symbol) => {
      column = (@source.split('\n').last() else "").char_count() + 1
      @cells.push(Cell { symbol, line: @source.count("\n") + 1, column })
      @source.add(symbol.source)
    }
    :open => {
      @open.push(@cells.size)
      @source.add("[")
    }
    :close(is_new_sense) => @close(is_new_sense)
    :word(symbol) => @press_all([:symbol(symbol), :symbol(:space)])
    :marked_word(symbol) => @press_all([:open, :symbol(symbol), :close(false), :symbol(:space)])
    :phrase_twice(taught, bare) => {
      @press_all([:open, :symbol(:a), :symbol(taught), :symbol(:space), :symbol(:a), :close(false)])
      @press_all([:symbol(:space), :symbol(:a), :symbol(bare), :symbol(:space), :word(:a)])
    }
    :bracketed(symbol) => {
      @press_all([:symbol(:left_bracket), :symbol(symbol), :symbol(:right_bracket)])
    }
    :quoted_mark(symbol, is_new_sense) => {
      @press_all([:symbol(:left_quote), :open, :symbol(:a), :close(is_new_sense), :symbol(symbol)])
      @press(:word(:right_quote))
    }
    :row(is_dots, size) => {
      for _ in 0..size {
        @press(:symbol(if is_dots { :dot } else { :hyphen }))
      }
    }
    :next_lesson => while not @open.is_empty() { @close(false) }
  }
}

fn Draft.press_all(edit self, strokes: [Stroke]) {
  for stroke in strokes { @press(stroke) }
}

// Unless it's a new sense, the gloss depends only on the letters, so that most places have one.
fn Draft.close(edit self, is_new_sense: Bool) {
  from = @open.pop() else return
  if @cells[from..].all(cell => cell.symbol.kind == :space) { @press(:symbol(:a)) }

  visible = indexes(from, @cells.size).filter(at => @kind(at) != :space)
  letters = visible.count(at => @kind(at) == :letter)
  gloss = if is_new_sense { "new" } else { "{letters}" }
  @marks.push(Stretch { start: visible[0], end: visible[visible.size - 1] + 1, gloss })
  @source.add("|f|{gloss}]")
}

fn indexes(from: Int, to: Int) -> List<Int> { List.filled_by(to - from, at => from + at) }

fn Draft.kind(self, at: Int) -> Kind {
  if @is_in_long_row(at) { :dash } else { @cells.get(at)?.symbol.kind else :space }
}

// Three or more dots in a row, or two or more hyphens, are one dash.
fn Draft.is_in_long_row(self, at: Int) -> Bool {
  symbol = @cells.get(at)?.symbol else return false
  if symbol is not :dot | :hyphen { return false }

  rows = indexes(0, @cells.size).split_where(other => @cells[other].symbol != symbol)
  rows.any(row => row.has(at) and row.size >= if symbol == :dot { 3 } else { 2 })
}

fn Draft.is_inside_dash(self, at: Int) -> Bool {
  @is_in_long_row(at) and @cells.get(at - 1)?.symbol == @cells[at].symbol
}

fn Draft.text(self, from: Int, to: Int) -> Text {
  @cells[from..to].map(cell => cell.symbol.text).join("")
}

fn Draft.spelling(self, from: Int, to: Int) -> Text {
  @cells[from..to].map(cell => cell.symbol.same_as).join("").words().list().join(" ")
}

fn Draft.place(self, at: Int) -> Text { "{@cells[at].line}:{@cells[at].column}" }

// Letters are in one word if there's no space or dash between them.
fn Draft.words(self) -> List<(Int, Int)> {
  indexes(0, @cells.size).split_where(at => @kind(at) is :space | :dash).filter_map(run => {
    letters = run.filter(at => @kind(at) == :letter)
    (try letters.first(), (try letters.last()) + 1)
  })
}

// Whether the cells at `left` and `right` are a round bracket and the one that closes it.
fn Draft.are_partners(self, left: Int, right: Int) -> Bool {
  if left < 0 or right >= @cells.size or @cells[left].symbol != :left_bracket { return false }

  right == indexes(left, right + 1).first_where(last => {
    @text(left, last + 1).count("(") == @text(left, last + 1).count(")")
  })
}

// The word as --unmarked lists it, with each bracket beside it whose partner is inside.
fn Draft.as_listed(self, word: (Int, Int)) -> (Int, Int) {
  (from, to) = word
  if indexes(from, to).any(at => @are_partners(from - 1, at)) { return @as_listed((from - 1, to)) }
  if indexes(from, to).any(at => @are_partners(at, to)) { return @as_listed((from, to + 1)) }
  word
}

fn overlaps(stretch: Stretch, from: Int, to: Int) -> Bool {
  stretch.start < to and from < stretch.end
}

fn Draft.words_in(self, stretch: Stretch) -> List<(Int, Int)> {
  @words().filter(word => overlaps(stretch, word.0, word.1))
}

fn Draft.is_whole(self, stretch: Stretch) -> Bool {
  words = @words_in(stretch)
  words.size > 0 and words.all(word => stretch.start <= word.0 and word.1 <= stretch.end)
}

// A mark that's written may leave out single quotes too.
fn Draft.is_marked_whole(self, mark: Stretch) -> Bool {
  words = @words_in(mark)
  left_out =
    words.flat_map(word => indexes(word.0, word.1)).filter(at => not overlaps(mark, at, at + 1))
  indexes(mark.start, mark.end).any(at => @kind(at) == :letter)
    and left_out.all(at => @kind(at) == :sign or is_single_quote(@cells[at].symbol))
}

fn is_single_quote(symbol: Symbol) -> Bool { symbol is :left_quote | :right_quote | :apostrophe }

fn Draft.has_blank_line(self, from: Int, to: Int) -> Bool {
  @text(from, to).replace(" ", "").replace("\r", "").contains("\n\n")
}

fn Draft.is_open_to(self, fit: Stretch) -> Bool {
  @is_whole(fit)
    and not @is_inside_dash(fit.start)
    and not @is_inside_dash(fit.end)
    and not @has_blank_line(fit.start, fit.end)
    and @marks.filter(mark => overlaps(mark, fit.start, fit.end)).all(mark => {
      mark.start <= fit.start and fit.end <= mark.end and @words_in(mark).size > @words_in(fit).size
    })
}

// Returns what fits each run of words in the last of the drafts, in order.
fn fits_by_place(drafts: [Draft]) -> List<List<Stretch>> {
  taught = drafts.flat_map(past => {
    past.marks
      .filter(mark => past.is_marked_whole(mark))
      .map(mark => (past.spelling(mark.start, mark.end), mark.gloss))
  })

  draft = drafts[drafts.size - 1]
  visible = indexes(0, draft.cells.size).filter(at => draft.kind(at) != :space)
  var fits = List<Stretch>()
  for at, start in visible {
    for last in visible[at..] {
      here = draft.spelling(start, last + 1)
      for (spelling, gloss) in taught {
        fit = Stretch { start, end: last + 1, gloss }
        if spelling == here and draft.is_open_to(fit) { fits.push(fit) }
      }
    }
  }

  by_words = fits.sorted_by(fit => draft.words_in(fit)).group_by(fit => draft.words_in(fit))
  by_words.values().map(same => {
    readings = same + fits.filter(fit => draft.takes_next_sign(fit, same))
    if readings.all(fit => fit.gloss == same[0].gloss) { copy same } else { readings }
  })
}

fn last_end(fits: [Stretch]) -> Int { fits.map(fit => fit.end).max() else panic("nothing fits") }

// Whether `word` is a phrase's last word, with a : or ? that the phrase stops just short of.
// `phrase` is all that fits the phrase's words.
fn Draft.takes_next_sign(self, word: Stretch, phrase: [Stretch]) -> Bool {
  end = last_end(phrase)
  words = @words_in(phrase[0])
  words.size > 1
    and @words_in(word) == words[words.size - 1..]
    and word.end > end
    and @cells[end].symbol is :colon | :question
}

// Returns the last draft's marks, and one for each place that just one entry fits, in order of
// help.
fn marks_of(drafts: [Draft], is_marked_once: Bool) -> List<Stretch> {
  var found = copy drafts[drafts.size - 1].marks
  places = if is_marked_once { fits_by_place(drafts) } else { [] }
  for fits in places.filter(fits => fits.all(fit => fit.gloss == fits[0].gloss)) {
    found.push(fits.filter(fit => fit.end == last_end(fits))[0])
  }

  found.sorted_by(mark => (mark.end, mark.end - mark.start))
}

// Says which marks have help with --no-repeats. They all have one form, so a gloss is an entry.
pub fn helped(drafts: [Draft], is_marked_once: Bool, times: Int, absence: Int) -> List<List<Bool>> {
  var help = List<List<Bool>>(), met = List<(Text, Int)>()
  for lesson, draft in drafts {
    var given = List<Stretch>(), has_help = List<Bool>()
    for mark in marks_of(drafts[..lesson + 1], is_marked_once) {
      latest = given.last_where(other => {
        draft.is_marked_whole(other)
          and draft.spelling(other.start, other.end) == draft.spelling(mark.start, mark.end)
          and not draft.has_blank_line(other.end, mark.end)
      })

      is_repeat = draft.is_marked_whole(mark) and latest is some(seen) and seen.gloss == mark.gloss
      earlier = met.filter(meeting => meeting.0 == mark.gloss)
      is_recent = earlier.any(meeting => meeting.1 >= lesson - absence)
      is_helped = (earlier.size < times or not is_recent) and not is_repeat
      if is_helped { given.push(mark) }
      has_help.push(is_helped)
      met.push((mark.gloss, lesson))
    }

    help.push(has_help)
  }

  help
}

// Returns each lesson's marks with --mark-once, as "start..end gloss" in bytes.
pub fn marks(drafts: [Draft]) -> List<List<Text>> {
  List.filled_by(drafts.size, lesson => {
    draft = drafts[lesson]
    marks_of(drafts[..lesson + 1], is_marked_once: true).map(mark => {
      "{draft.text(0, mark.start).size}..{draft.text(0, mark.end).size} {mark.gloss}"
    })
  })
}

// Returns what --mark-once asks for a mark on, as "lesson:line:column words glosses".
pub fn ambiguities(drafts: [Draft]) -> List<Text> {
  var found = List<Text>()
  for lesson, draft in drafts {
    for fits in fits_by_place(drafts[..lesson + 1]) {
      glosses = Set.of(fits.map(fit => fit.gloss)).keys()
      if glosses.size > 1 {
        words = draft.text(fits[0].start, last_end(fits)).words().list().join(" ")
        found.push("{lesson}:{draft.place(fits[0].start)} {words} {glosses}")
      }
    }
  }

  found
}

// Returns what --unmarked prints, for files that are named by their lessons.
pub fn listing(drafts: [Draft], is_marked_once: Bool) -> Text {
  var bare = List<(Text, Text)>()
  for lesson, draft in drafts {
    marked = marks_of(drafts[..lesson + 1], is_marked_once)
    for (from, to) in draft.words().map(word => draft.as_listed(word)) {
      has_letter = draft.cells[from..to].any(cell => {
        cell.symbol is :a | :capital | :syllable | :accent | :split_accent
      })

      if has_letter and not marked.any(mark => overlaps(mark, from, to)) {
        bare.push(
          (draft.spelling(from, to), "{lesson}:{draft.place(from)}: {draft.text(from, to)}")
        )
      }
    }
  }

  lines = bare.group_by(word => word.0).map((_, same) => {
    "{same[0].1} ({same.size} {if same.size == 1 { "time" } else { "times" }})\n"
  })

  lines.join("")
}
