// Puts the readers and the glossary together.
import ./fading { Pace }
import ./glossary
import ./readers
import ./repeats
import ./stories { Story }

// Lessons before the index `first` have no reader here, but count as having been read.
pub fn of(lessons: [Story], pace: Pace, first: Size = 0, no_repeats: Bool = false) -> Text {
  claim is_booklet(result, lessons, pace, first, no_repeats)

  help = if no_repeats { repeats.plan(lessons, pace) } else { fading.plan(lessons, pace) }
  var booklet = ""
  for lesson in first..lessons.size {
    invariant booklet
      == range_list(first, lesson).flat_map(past => lesson_page(lessons, past, pace, no_repeats))

    prove help[lesson] == help_in(lessons, lesson, pace, no_repeats)
    booklet.add(section("Lesson {lesson + 1}", readers.with_help(lessons[lesson], help[lesson])))
    booklet.add("\n")
  }

  entries = glossary.of(lessons)
  booklet.add(section("Glossary through lesson {lessons.size}", entries))
  booklet
}

fn section(heading: Str, body: Str) -> Text {
  claim result == under_heading(heading, body)

  ending = if body.is_empty() or body.ends_with("\n") { "" } else { "\n" }
  "{heading}\n{"=".repeat(heading.size)}\n\n{body}{ending}"
}

// Each lesson's reader, with the help that's due in that lesson, and then the glossary of them all.
pub spec fn is_booklet(
  text: [u8],
  lessons: [Story],
  pace: Pace,
  first: Int,
  no_repeats: Bool,
) -> Bool {
  any entries: Text {
    glossary.is_glossary(entries, lessons)
      and text == pages(lessons, pace, first, no_repeats, entries)
  }
}

spec fn pages(lessons: [Story], pace: Pace, first: Int, no_repeats: Bool, entries: [u8]) -> [u8] {
  range_list(first, lessons.size).flat_map(lesson => lesson_page(lessons, lesson, pace, no_repeats))
    + under_heading("Glossary through lesson ".bytes + signed_decimal(lessons.size), entries)
}

spec fn lesson_page(lessons: [Story], lesson: Int, pace: Pace, no_repeats: Bool) -> [u8] {
  story = lessons.get(lesson) else return []
  reader = readers.reader_for(story, help_in(lessons, lesson, pace, no_repeats))
  under_heading("Lesson ".bytes + signed_decimal(lesson + 1), reader) + "\n"
}

spec fn help_in(lessons: [Story], lesson: Int, pace: Pace, no_repeats: Bool) -> [Bool] {
  require 0 <= lesson < lessons.size

  if no_repeats {
    repeats.left_in(lessons, lesson, pace)
  } else {
    fading.due_in(lessons, lesson, pace)
  }
}

// What must never happen: adding stories changes the reader of one of the first `count`.
pub proof fn later_stories_change_no_reader(
  lessons: [Story],
  count: Size,
  lesson: Size,
  pace: Pace,
  no_repeats: Bool,
) {
  require lesson < count <= lessons.size
  claim lesson_page(lessons[..count], lesson, pace, no_repeats)
    == lesson_page(lessons, lesson, pace, no_repeats)
}

spec fn under_heading(heading: [u8], body: [u8]) -> [u8] {
  page = heading + "\n" + "=".bytes.repeat(heading.size) + "\n\n" + body
  if body.last() is some(last) and last != '\n' { page + "\n" } else { page }
}
