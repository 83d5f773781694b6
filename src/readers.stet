// Sets help into a story's text.
part proofs/readers

import ./boundaries {
  has_letter_before, is_one_word_spec, is_one_word, is_word_start, skip_signs, word_end,
}
import ./characters { is_sign_at }
import ./entries { are_alike, look_alike }
import ./spacing
import ./stories { Mark, Story }

// Returns the story with help beside the marks for which `due` is true.
pub fn with_help(story: Story, due: [Bool]) -> Text {
  require due.size == story.marks.size
  claim result == reader_for(story, due)

  var reader = ""
  for at, passage in passages(story, due) {
    invariant reader == range_list(0, at).flat_map(past => printed(story, due, past))

    reader.add(passage.text)
    if passage.help is some(help) { reader.add(" {help}") }
  }

  reader
}

// A reader is its story in stretches, each but the last followed by its mark's help if that's due.
pub spec fn reader_for(story: Story, due: [Bool]) -> [u8] {
  range_list(0, story.marks.size + 1).flat_map(at => printed(story, due, at))
}

spec fn printed(story: Story, due: [Bool], at: Int) -> [u8] {
  if 0 <= at < story.marks.size and due.get(at) == true {
    stretch(story, at) + " " + wording(story.marks[at], story.text)
  } else {
    stretch(story, at)
  }
}

// The story's text from where the last mark's help goes to where this one's does.
spec fn stretch(story: Story, at: Int) -> [u8] {
  (from, to) = (cut_after(story, at - 1), cut_after(story, at))
  if from <= to { story.text.bytes[from..to] } else { [] }
}

// A mark's help goes at the first place for help after its words.
spec fn cut_after(story: Story, at: Int) -> Int {
  claim 0 <= result <= story.text.size

  if at < 0 { return 0 }
  mark = story.marks.get(at) else return story.text.size
  first_place_from(story, mark.end)
}

spec fn first_place_from(story: Story, at: Int) -> Int {
  decreases story.text.size - at
  claim at <= result <= max(at, story.text.size) and is_place_for_help(story, result)
  claim every sooner in at..result { not is_place_for_help(story, sooner) }

  if is_place_for_help(story, at) { at } else { first_place_from(story, at + 1) }
}

// Help goes where a word ends, and before a sign only if the teacher ended a mark there.
spec fn is_place_for_help(story: Story, at: Int) -> Bool {
  boundaries.is_word_end(story.text, at)
    and (not is_sign_at(story.text, at) or any mark in story.marks { mark.end == at })
}

spec fn wording(mark: Mark, text: [u8]) -> [u8] {
  words = mark.words_spec(text)
  covered: [u8] = if help_omits_words(mark, text) { "" } else { words + " = " }
  form: [u8] = if look_alike(words, mark.form) { "" } else { mark.form.bytes + ": " }
  "[".bytes + covered + form + mark.gloss.bytes + "]"
}

// Help needn't say which words it's for if its mark is on just the word before it.
spec fn help_omits_words(mark: Mark, text: [u8]) -> Bool {
  not has_letter_before(text, mark.start, :are_letters)
    and is_one_word_spec(text, mark.start, mark.end)
    and boundaries.is_word_end(text, mark.end)
}

// What must never happen: some of the story is left out, repeated or moved, or help cuts a word.
pub proof fn the_story_is_whole(story: Story) {
  claim range_list(0, story.marks.size + 1).flat_map(at => stretch(story, at)) == story.text.bytes
  claim every at in 0..story.marks.size { boundaries.is_word_end(story.text, cut_after(story, at)) }

  stretches_add_up(story, story.marks.size + 1)
}

// What must never happen, whatever counts as a letter: help comes just before something that could
// be more of the word, at a place that the teacher didn't choose by ending a mark there.
pub proof fn no_spelling_is_cut_short(story: Story, at: Size) {
  require at < story.marks.size

  spec cut = cut_after(story, at)
  claim (any mark in story.marks { mark.end == cut })
    or cut == story.text.size
    or is_in_no_spelling(utf8_point(story.text, cut))
    or appears_at(story.text, "--", cut)
}

spec fn is_in_no_spelling(code: Int) -> Bool {
  punctuation: List<Int> = ['—', '–', '.', ',', ';', '!', '…', '"', '“', '”', '«', '»', '(']
  spacing.is_space(code) or punctuation.has(code)
}

// A stretch of the story, and the help that follows it.
data Passage { text: Str, help: Help? }

// Cuts the story into a passage for each mark, and one for what's left.
fn passages(story: Story, due: [Bool]) -> List<Passage> {
  require due.size == story.marks.size

  // Nothing in the story is lost, added or changed.
  claim result.flat_map(passage => passage.text.bytes) == story.text.bytes
  claim every at, passage in result { passage.text == stretch(story, at) }

  // There's help for the marks that are due and nothing else, and it has that mark's own gloss.
  claim result.size == story.marks.size + 1 and result[story.marks.size].help is none
  claim every at, mark in story.marks { is_faithful(result[at].help, mark, story.text, due[at]) }

  var cut = List<Passage>(), done = 0
  for at, mark in story.marks {
    invariant done == cut_after(story, at - 1)

    // Marks on parts of one word all have their help after it.
    end = if mark.end <= done { done } else { place_for_help(story, mark.end) }
    help = if due[at] { some(help_for(mark, story.text, end)) } else { none }
    cut.push(Passage { text: story.text[done..end], help })
    done = end
  }

  cut.push(Passage { text: story.text[done..], help: none })
  cut
}

// Returns where the help goes for a mark that ends at `from`. Signs at the end of its word are
// taken to be part of that word, unless a mark stops short of them.
fn place_for_help(story: Story, from: Size) -> Size {
  require story.text.is_boundary(from)
  claim result == first_place_from(story, from)

  end = word_end(story.text, from)
  past_signs = skip_signs(story.text, end)
  place = if story.next_mark_end(end) is some(marked) {
    min(marked, past_signs)
  } else {
    past_signs
  }

  prove is_place_for_help(story, place)
  place
}

spec fn is_faithful(help: Help?, mark: Mark, text: [u8], is_due: Bool) -> Bool {
  given = help else return not is_due
  words = mark.words_spec(text)
  is_due
    and given.gloss == mark.gloss
    and (if look_alike(words, mark.form) { given.form is none } else { given.form == mark.form })
    and if help_omits_words(mark, text) {
      given.words is none
    } else {
      given.words is some(named) and named == words
    }
}

// `words` is given unless the help is for just the word before it, and `form` unless it looks the
// same as the marked words.
data Help { words: Text?, form: Text?, gloss: Text }

Help is Shown {
  fn text(self) -> Text {
    var help = "["
    if @words is some(words) { help.add("{words} = ") }
    if @form is some(form) { help.add("{form}: ") }
    "{help}{@gloss}]"
  }
}

// `at` is where in the text the help will go.
fn help_for(mark: Mark, text: Str, at: Size) -> Help {
  claim if (at == mark.end) == boundaries.is_word_end(text, mark.end) {
    is_faithful(result, mark, text, true)
  }

  words = mark.words(text)
  is_alone =
    at == mark.end and is_word_start(text, mark.start) and is_one_word(text, mark.start, mark.end)
  Help {
    words: if is_alone { none } else { words },
    form: if are_alike(words, mark.form) { none } else { mark.form },
    gloss: mark.gloss,
  }
}
