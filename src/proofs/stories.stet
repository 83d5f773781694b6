// How the parser's variables line up with the states of markup.read_on.
part of stories

spec fn in_story(text: [u8], marks: [Written], open_marks: [OpenMark]) -> Reading {
  Reading { text, marks, open: open_marks.map(open => Int(open.start)) }
}

spec fn in_mark(so_far: Reading, part: Part, mark: Written) -> Reading {
  Reading { text: so_far.text, marks: so_far.marks, open: so_far.open, part, mark }
}

spec fn at_form(so_far: Reading, start: Int, words: [u8]) -> Reading {
  in_mark(so_far, :form, Written { start, words, form: [], gloss: [] })
}

spec fn with_mark(so_far: Reading, mark: Written) -> Reading {
  Reading { text: so_far.text, marks: so_far.marks + [mark], open: so_far.open }
}

// A run of ordinary bytes can be read all at once.
proof fn reads_a_run(so_far: Reading, rest: [u8], size: Int) {
  require 0 <= size <= rest.size, every at in 0..size { not markup.is_markup(rest[at]) }
  decreases size
  claim read_on(so_far, rest) == read_on(with_plain(so_far, rest[..size]), rest[size..])

  if size > 0 {
    reads_a_run(with_plain(so_far, [rest[0]]), rest[1..], size - 1)
  }
}
