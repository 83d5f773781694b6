// Sets help into a story's text.
import ./stories { Mark, Story }
import ./boundaries { is_one_word, is_word_start, word_end }

// Returns the story with help beside the marks for which `due` is true.
pub fn with_help(story: Story, due: [Bool]) -> Text {
  var reader = ""
  for passage in passages(story, due) {
    reader.add(passage.text)
    if passage.help is some(help) { reader.add(" {help}") }
  }

  reader
}

// A stretch of the story, and the help that follows it.
data Passage { text: Str, help: Help? }

// Cuts the story into a passage for each mark, and one for what's left.
fn passages(story: Story, due: [Bool]) -> List<Passage> {
  require due.size == story.marks.size

  // Nothing in the story is lost, added or changed.
  claim result.flat_map(passage => passage.text.bytes) == story.text.bytes

  // There's help for the marks that are due and nothing else, and it has that mark's own gloss.
  claim result.size == story.marks.size + 1 and result[story.marks.size].help is none
  claim every at, mark in story.marks { is_faithful(result[at].help, mark, due[at]) }

  var cut = List<Passage>(), done = 0
  for at, mark in story.marks {
    // Marks on parts of one word all have their help after it.
    end = if mark.end <= done { done } else { word_end(story.text, mark.end) }
    help = if due[at] { some(help_for(mark, story.text, end)) } else { none }
    cut.push(Passage { text: story.text[done..end], help })
    done = end
  }

  cut.push(Passage { text: story.text[done..], help: none })
  cut
}

spec fn is_faithful(help: Help?, mark: Mark, is_due: Bool) -> Bool {
  given = help else return not is_due
  is_due and given.gloss == mark.gloss and (given.form is none or given.form == mark.form)
}

// `words` is given unless the help is for just the word before it, and `form` unless it's the same
// as the marked words.
data Help { words: Text?, form: Text?, gloss: Text }

Help is Shown {
  fn text(self) -> Text {
    var help = "["
    if @words is some(words) { help.add("{words} = ") }
    if @form is some(form) { help.add("{form}: ") }
    "{help}{@gloss}]"
  }
}

// `at` is where in the text the help will go.
fn help_for(mark: Mark, text: Str, at: Size) -> Help {
  words = mark.words(text)
  is_whole_word = at == mark.end and is_word_start(text, mark.start) and is_one_word(words)
  Help {
    words: if is_whole_word { none } else { words },
    form: if words == mark.form { none } else { mark.form },
    gloss: mark.gloss,
  }
}
