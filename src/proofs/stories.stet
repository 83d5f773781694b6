// How the parser's variables line up with the states of markup.read_on.
part of stories

spec fn in_story(text: [u8], marks: [Written], open_marks: [OpenMark]) -> Reading {
  Reading { text, marks, open: open_marks.map(open => Int(open.start)) }
}

spec fn in_mark(so_far: Reading, part: Part, mark: Written) -> Reading {
  Reading { text: so_far.text, marks: so_far.marks, open: so_far.open, part, mark }
}

spec fn at_form(so_far: Reading, start: Int, words: [u8]) -> Reading {
  in_mark(so_far, :form, Written { start, words, form: [], gloss: [] })
}

spec fn with_mark(so_far: Reading, mark: Written) -> Reading {
  Reading { text: so_far.text, marks: so_far.marks + [mark], open: so_far.open }
}

// A run of ordinary bytes can be read all at once.
proof fn reads_a_run(so_far: Reading, rest: [u8], size: Int) {
  require 0 <= size <= rest.size, every at in 0..size { not markup.is_markup(rest[at]) }
  decreases size
  claim read_on(so_far, rest) == read_on(with_plain(so_far, rest[..size]), rest[size..])

  if size > 0 {
    reads_a_run(with_plain(so_far, [rest[0]]), rest[1..], size - 1)
  }
}

// A mark whose words reach the end of the text so far takes in the last visible character.
proof fn ends_no_sooner(text: Str, earlier: Mark, was: Written, mark: Mark, written: Written) {
  require is_as_written(earlier, was), appears_at(text, was.words, was.start)
  require is_as_written(mark, written), 0 <= written.start <= text.size
  require written.words == text.bytes[written.start..]
  claim earlier.end <= mark.end

  prove every last in 0..was.words.size {
    if spacing.is_visible(was.words, last) {
      was.start + last + utf8_width(was.words[last]) <= mark.end
    }
  } by {
    spec at = was.start + last
    prove if at >= written.start { spacing.is_visible(written.words, at - written.start) }
  }
}
