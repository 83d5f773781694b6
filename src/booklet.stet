// Puts the readers and the glossary together.
import ./fading { Pace }
import ./glossary
import ./readers
import ./stories { Story }

// Lessons before the index `first` have no reader here, but count as having been read.
pub fn of(lessons: [Story], pace: Pace, first: Size = 0) -> Text {
  help = fading.plan(lessons, pace)
  var sections = List<Text>()
  for lesson in first..lessons.size {
    sections.push(section("Lesson {lesson + 1}", readers.with_help(lessons[lesson], help[lesson])))
  }

  sections.push(section("Glossary through lesson {lessons.size}", glossary.of(lessons)))
  sections.join("\n")
}

fn section(heading: Str, body: Str) -> Text {
  ending = if body.is_empty() or body.ends_with("\n") { "" } else { "\n" }
  "{heading}\n{"=".repeat(heading.size)}\n\n{body}{ending}"
}
