// Writes out a generated course, and says slowly what its booklet should be. This uses none of the
// program's code, and never reads a story: it knows where the words are because it wrote them.

// Each word as it's marked, and the three parts that its mark stands for.
pub table Word | source: Str                   | words: Str   | form: Str    | gloss: Str {
  latin        | "[ama||water]"                | "ama"        | "ama"        | "water"
  capital      | "[Ama|ama|water]"             | "Ama"        | "ama"        | "water"
  accent       | "[\u{e1}ma||water]"           | "\u{e1}ma"   | "\u{e1}ma"   | "water"
  split_accent | "[a\u{301}ma||water]"         | "a\u{301}ma" | "a\u{301}ma" | "water"
  split_form   | "[\u{e1}ma|a\u{301}ma|water]" | "\u{e1}ma"   | "a\u{301}ma" | "water"
  split_word   | "[a\u{301}ma|\u{e1}ma|water]" | "a\u{301}ma" | "\u{e1}ma"   | "water"
  salt         | "[ᎠᎹ||salt]"                  | "ᎠᎹ"         | "ᎠᎹ"         | "salt"
  water        | "[ᎠᎹ||water]"                 | "ᎠᎹ"         | "ᎠᎹ"         | "water"
  i_want       | "[ᎠᏆᏚᎵᎭ|ᎤᏚᎵᎭ|wants]"          | "ᎠᏆᏚᎵᎭ"      | "ᎤᏚᎵᎭ"       | "wants"
  wants        | "[ᎤᏚᎵᎭ||wants]"               | "ᎤᏚᎵᎭ"       | "ᎤᏚᎵᎭ"       | "wants"
  spaced       | "[gi:li| ᎩᏟ |a\n dog]"        | "gi:li"      | "ᎩᏟ"         | "a dog"
  escapes      | `[\[a\]|b\|c|d\\]`            | "[a]"        | "b|c"        | `d\`
}

pub table Gap | text: Str {
  space       | " "
  comma       | ", "
  line        | ".\r\n"
  blank_line  | "\n \r\n"
  dash        | "—"
  ellipsis    | "…"
  three_dots  | "..."
  four_dots   | "...."
  two_hyphens | "--"
  quotes      | "!” “"
}

// The unmarked end of a word, with signs for length, the glottal stop or a vowel that's dropped.
pub table Suffix | text: Str {
  apostrophe     | ":yi'"
  long           | "yi:"
  glottal        | "yi:?"
  dropped_vowel  | "(i)"
  one_hyphen     | "-yi"
  two_dots       | "..yi"
}

// A compound is one word made of two marks. A phrase is a mark around two marked words.
pub type Shape =
  | whole(Word)
  | quoted(Word)
  | after_prefix(Word)
  | before_suffix(Word, Suffix)
  | compound(Word, Word)
  | phrase(Word, Word)
  | unmarked

pub type Step = write(Shape, Gap) | next_lesson(ends_with_line_break: Bool)

pub type Few = Int where 1 <= it <= 3

data Meeting { words: Text, form: Text, gloss: Text, lesson: Int }

pub type Course {
  times: Few,
  absence: Few,
  no_repeats: Bool,
  pub readonly sources: List<Text> = [""],
  readers: List<Text> = [""],
  meetings: List<Meeting> = [],
  helped_in_paragraph: List<Meeting> = [],
}

pub fn Course.new(steps: [Step], times: Few, absence: Few, no_repeats: Bool = false) -> Course {
  var course = Course { times, absence, no_repeats }
  for step in steps {
    match step {
      :write(shape, gap) => {
        course.write_shape(shape)
        course.write(gap.text, gap.text)
        if gap == :blank_line { course.helped_in_paragraph.clear() }
      }
      :next_lesson(ends_with_line_break) => {
        if ends_with_line_break { course.write("\n", "\n") }
        course.sources.push("")
        course.readers.push("")
        course.helped_in_paragraph.clear()
      }
    }
  }

  course
}

fn Course.write(edit self, source: Str, printed: Str) {
  last = @sources.size - 1
  @sources[last].add(source)
  @readers[last].add(printed)
}

fn Course.write_shape(edit self, shape: Shape) {
  match shape {
    :whole(word) => {
      @write(word.source, word.words)
      @meet(word.words, word.form, word.gloss, :word)
    }
    :quoted(word) => {
      @write("‘{word.source},’", "‘{word.words},’")
      @meet(word.words, word.form, word.gloss, :quoted_word)
    }
    :after_prefix(word) => {
      @write("Ꮧ{word.source}", "Ꮧ{word.words}")
      @meet(word.words, word.form, word.gloss)
    }
    :before_suffix(word, suffix) => {
      @write("{word.source}{suffix.text}", "{word.words}{suffix.text}")
      @meet(word.words, word.form, word.gloss)
    }
    :compound(first, second) => {
      @write("{first.source}{second.source}", "{first.words}{second.words}")
      for word in [first, second] { @meet(word.words, word.form, word.gloss) }
    }
    :phrase(first, second) => {
      @write("[ ", " ")
      @write_shape(:whole(first))
      @write("\n", "\n")
      @write_shape(:whole(second))
      words = "{first.words} {second.words}"
      @meet(words, words, "a phrase", :phrase)
      @write(" ||a phrase]", " ")
    }
    :unmarked => @write(`ᎠᎹ\|\\`, `ᎠᎹ|\`)
  }
}

type Extent = part_of_word | word | quoted_word | phrase

fn Course.meet(edit self, words: Str, form: Str, gloss: Str, extent: Extent = :part_of_word) {
  meeting = Meeting { words, form, gloss, lesson: @sources.size }
  earlier = @meetings.filter(other => is_same_entry(other, meeting))
  is_recent = earlier.any(other => other.lesson >= meeting.lesson - @absence)
  latest = @helped_in_paragraph.last_where(other => spelling(other.words) == spelling(words))
  is_repeat = extent != :part_of_word and latest is some(seen) and is_same_entry(seen, meeting)
  if (earlier.size < @times or not is_recent) and not (@no_repeats and is_repeat) {
    if extent != :part_of_word { @helped_in_paragraph.push(meeting) }
    covered = if extent == :word { "" } else { "{words} = " }
    headword = if joined_accents(words) == joined_accents(form) { "" } else { "{form}: " }
    @write("", " [{covered}{headword}{gloss}]")
  }

  @meetings.push(meeting)
}

fn is_same_entry(a: Meeting, b: Meeting) -> Bool {
  joined_accents(a.form) == joined_accents(b.form) and a.gloss == b.gloss
}

fn joined_accents(text: Str) -> Text { text.replace("a\u{301}", "\u{e1}") }

fn spelling(words: Str) -> Text { joined_accents(words).lower_ascii() }

fn letters(headword: Str) -> Text {
  var plain = spelling(headword).replace("\u{e1}", "a")
  for sign in [":", "[", "]", "|"] { plain = plain.replace(sign, "") }
  plain
}

fn glossary(meetings: [Meeting]) -> Text {
  var lines = List<(Text, Text, Text, Text)>()
  for at, meeting in meetings {
    Meeting { words, form, gloss, lesson } = meeting
    earlier = meetings[..at].filter(other => is_same_entry(other, meeting))
    if earlier.is_empty() {
      count = meetings.count(other => is_same_entry(other, meeting))
      times = if count == 1 { "1 time" } else { "{count} times" }
      line = "{form}: {gloss} (from lesson {lesson}, met {times})\n"
      lines.push((letters(form), form, gloss, line))
    }

    is_new_spelling = earlier.all(other => spelling(other.words) != spelling(words))
    if is_new_spelling and spelling(words) != spelling(form) {
      lines.push((letters(words), words, gloss, "{words} → {form}: {gloss}\n"))
    }
  }

  lines.sorted().map(line => line.3).join("")
}

fn heading(title: Str) -> Text { "{title}\n{"=".repeat(title.size)}\n\n" }

// Returns the readers from lesson `first` to lesson `last`, counting from 1, and the glossary.
pub fn Course.booklet(self, first: Int, last: Int) -> Text {
  var booklet = ""
  for lesson in first..=last {
    reader = @readers[lesson - 1]
    booklet.add("{heading("Lesson {lesson}")}{reader}")
    if reader != "" and not reader.ends_with("\n") { booklet.add("\n") }
    booklet.add("\n")
  }

  met = @meetings.filter(meeting => meeting.lesson <= last)
  "{booklet}{heading("Glossary through lesson {last}")}{glossary(met)}"
}

// Returns the text as a teacher writes it in a story.
pub fn escaped(text: Str) -> Text {
  text.replace(`\`, `\\`).replace("[", `\[`).replace("]", `\]`).replace("|", `\|`)
}
