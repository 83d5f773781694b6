// Puts the readers and the glossary together.
import ./fading { Pace }
import ./glossary
import ./readers
import ./repeats
import ./stories { Story }

// Lessons before the index `first` have no reader here, but count as having been read.
pub fn of(lessons: [Story], pace: Pace, first: Size = 0, no_repeats: Bool = false) -> Text {
  claim is_booklet(result, lessons, pace, first)

  help = if no_repeats { repeats.plan(lessons, pace) } else { fading.plan(lessons, pace) }
  var booklet = ""
  for lesson in first..lessons.size {
    invariant booklet
      == range_list(first, lesson).flat_map(past => lesson_page(lessons, past, pace))

    prove help[lesson] == fading.due_in(lessons, lesson, pace)
    booklet.add(section("Lesson {lesson + 1}", readers.with_help(lessons[lesson], help[lesson])))
    booklet.add("\n")
  }

  entries = glossary.of(lessons)
  booklet.add(section("Glossary through lesson {lessons.size}", entries))
  booklet
}

fn section(heading: Str, body: Str) -> Text {
  claim result == under_heading(heading, body)

  ending = if body.is_empty() or body.ends_with("\n") { "" } else { "\n" }
  "{heading}\n{"=".repeat(heading.size)}\n\n{body}{ending}"
}

// Each lesson's reader, with the help that's due in that lesson, and then the glossary of them all.
pub spec fn is_booklet(text: [u8], lessons: [Story], pace: Pace, first: Int) -> Bool {
  any entries: Text {
    glossary.is_glossary(entries, lessons) and text == pages(lessons, pace, first, entries)
  }
}

spec fn pages(lessons: [Story], pace: Pace, first: Int, entries: [u8]) -> [u8] {
  range_list(first, lessons.size).flat_map(lesson => lesson_page(lessons, lesson, pace))
    + under_heading("Glossary through lesson ".bytes + signed_decimal(lessons.size), entries)
}

spec fn lesson_page(lessons: [Story], lesson: Int, pace: Pace) -> [u8] {
  story = lessons.get(lesson) else return []
  reader = readers.reader_for(story, fading.due_in(lessons, lesson, pace))
  under_heading("Lesson ".bytes + signed_decimal(lesson + 1), reader) + "\n"
}

// What must never happen: adding stories changes the reader of one of the first `count`.
pub proof fn later_stories_change_no_reader(
  lessons: [Story],
  count: Size,
  lesson: Size,
  pace: Pace,
) {
  require lesson < count <= lessons.size
  claim lesson_page(lessons[..count], lesson, pace) == lesson_page(lessons, lesson, pace)
}

spec fn under_heading(heading: [u8], body: [u8]) -> [u8] {
  page = heading + "\n" + "=".bytes.repeat(heading.size) + "\n\n" + body
  if body.last() is some(last) and last != '\n' { page + "\n" } else { page }
}
