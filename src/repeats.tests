import ./booklet_model { Few }
import ./drafts { Stroke, Strokes }
import ./fading { Count }
import ./readers
import ./recognition
import ./recognition_model
import ./repeats_model
import ./stories

// Returns the last story's reader.
fn thinned(sources: [Str], times: Count = 9, absence: Count = 9) -> Text {
  lessons = sources.map(source => stories.parse(source))
  last = lessons.size - 1
  readers.with_help(lessons[last], plan(lessons, Pace { times, absence })[last])
}

test "a spelling has help once in each paragraph of each story" {
  expect thinned(["[a||x] [a||x]\n[a||x]\n \n[a||x] [a||x]"]) == "a [x] a\na\n \na [x] a"
  expect thinned(["[a||x]", "[a||x] [a||x]"]) == "a [x] a"
}

test "case, spacing and how an accent was typed make no difference, but punctuation does" {
  expect thinned(["[\u{e1} b|f|x] [A\u{301}\n b|f|x]"]) == "\u{e1} b [\u{e1} b = f: x] A\u{301}\n b"
  expect thinned(["[a|f|x] [a:|f|x] [a|f|x]:"]) == "a [f: x] a: [f: x] a:"
}

test "a phrase's help belongs to the paragraph in which it ends" {
  expect thinned(["[a b||x] [a\n\nb||x] [a b||x]"]) == "a b [a b = x] a\n\nb [a b = x] a b"
  expect thinned(["[a||y] [[a||y]\n\n[a||y]||x]"]) == "a [y] a\n\na [y] [a a = x]"
}

test "a blank line that isn't printed ends no paragraph" {
  expect thinned(["[a||x\n\n] [a||x]"]) == "a [x] a"
}

test "a mark that isn't on whole words keeps its help, and takes none away" {
  expect thinned(["b[a||x] [a||x] [a||x]b [a||x]"]) == "ba [a = x] a [x] ab [a = x] a"
  expect thinned(["[?||x] [?||x]"]) == "? [x] ? [x]"
}

test "a repeat still counts as an appearance" {
  expect thinned(["[a||x] [a||x]\n\n[a||x]"], times: 2) == "a [x] a\n\na"
}

test "a spelling that was only met without help hasn't had any" {
  expect thinned(["[a||x] [a||x] [a||y]", "[a||x] [a||y]"], times: 2) == "a a [y]"
}

test "a sense has help after another sense of its spelling" {
  expect thinned(["[ᎠᎹ||water] [ᎠᎹ||salt] [ᎠᎹ||salt] [ᎠᎹ||water]"])
    == "ᎠᎹ [water] ᎠᎹ [salt] ᎠᎹ ᎠᎹ [water]"
  expect thinned(["[Ama||water] [ama||water]"]) == "Ama [water] ama [water]"
  expect thinned(["[[a||x]||y]"]) == "a [x] [y]"
}

test "a sense from an earlier lesson has help after another sense, but only while it's due" {
  course: List<Str> = ["[a||y]", "", "[a||x] [a||y] [a||y]"]
  expect thinned(course, times: each(1, 9), absence: 1) == "a [x] a [y] a"
  expect thinned(course, absence: 2) == "a [x] a [y] a"
  expect thinned(course, times: 1, absence: 2) == "a [x] a a"
}

test "another sense only brings help back if it had help itself, as a whole word" {
  expect thinned(["[a||y] [a||y]", "[a||x] [a||y] [a||x]"], times: 2) == "a [x] a a"
  expect thinned(["[a||x] [a||y]b [a||x]"]) == "a [x] ab [a = y] a"
}

test "the help that's left matches the model's" (strokes: Strokes, absence: Few) {
  course = drafts.typed(strokes)
  written = course.map(draft => stories.parse(draft.source))
  pace = Pace { times: each(1, 3, 99), absence }
  expect plan(written, pace) == repeats_model.helped(course, false, pace.times, absence)

  if recognition_model.ambiguities(course).is_empty() {
    marked = recognition.mark_all(written)
    expect plan(marked, pace) == repeats_model.helped(course, true, pace.times, absence)
  }
}

// Random stories seldom come back to a spelling in two senses, so this tries every short one.
test "the help that's left matches the model's, in whatever order senses come" {
  one_sense: List<Stroke> = [:marked_word(:a)]
  other_sense: List<Stroke> = [:open, :symbol(:capital), :close(true), :symbol(:space)]
  part: List<Stroke> = [:open, :symbol(:a), :close(true), :word(:a)]
  pieces = [one_sense, other_sense, part, [:marked_word(:syllable)], [:symbol(:blank_line)]]

  var strokes = List<Stroke>()
  for _ in 0..5 { strokes.extend(pieces[each(0..5)]) }
  course = drafts.typed(strokes)
  written = course.map(draft => stories.parse(draft.source))
  expect plan(written, Pace { times: 3, absence: 1 }) == repeats_model.helped(course, false, 3, 1)
}
