// readers STORY...
//
// Reads the stories in lesson order, and prints a reader for each, and then a glossary.
import cli
import io
import ./booklet
import ./fading { Count, Pace }
import ./stories { Story }

// Turns annotated stories into readers whose help fades. Name the stories in lesson order, and mark
// words in them as [words|dictionary form|gloss].
data Options {
  files: Files,
  times: Count = 3,    // give help the first N times that an entry appears
  absence: Count = 3,  // give help again after N lessons in a row without the entry
  lesson: Count?,      // print only lesson N, with the glossary up to there
} where (lesson else 1) <= files.size, "--lesson is past the last story"

type Files = List<cli.File> where it.size > 0

Options is cli.Cli {
  files as "STORY", times as "--times N", absence as "--absence N", lesson as "--lesson N"
}

const exit_mistake: u8 = 1
const exit_unreadable: u8 = 2
const exit_output_lost: u8 = 3

// The reason has been printed by the time that this is raised.
type Refused { exit_code: u8 }

fn read_story(file: cli.File) -> Story {
  source = io.read_text(file.path()) catch e {
    advice = if e.reason is :not_utf8 { " (save it as plain text, in UTF-8)" } else { "" }
    io.print_error("readers: {e.unquoted()}{advice}")
    fail Refused { exit_code: exit_unreadable }
  }

  stories.parse(source) catch e {
    io.print_error("{file.text()}:{e.line}:{e.column}: {e.problem.message}")
    fail Refused { exit_code: exit_mistake }
  }
}

// Goes on past a bad story so as to report the others too. But one is enough to refuse them all,
// since every later lesson's help depends on it.
fn read_stories(files: [cli.File]) -> List<Story> {
  var lessons = List<Story>(), exit_code: u8 = 0
  for file in files {
    story = read_story(file) catch refused {
      exit_code = max(exit_code, refused.exit_code)
      continue
    }

    lessons.push(story)
  }

  if exit_code != 0 { fail Refused { exit_code } }
  lessons
}

fn main() -> u8 {
  options = cli.read<Options>("readers") catch e { return cli.report(e) }
  lessons = read_stories(options.files) catch refused { return refused.exit_code }
  pace = Pace { times: options.times, absence: options.absence }
  output = if options.lesson is some(number) {
    booklet.of(lessons[..number], pace, first: number - 1)
  } else {
    booklet.of(lessons, pace)
  }

  io.write_stdout(output) catch e {
    return io.report(exit_output_lost, "readers: the output is incomplete: {e}")
  }

  0
}
