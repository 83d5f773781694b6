// readers STORY...
//
// Reads the stories in lesson order, and prints a reader for each and then a glossary, or else the
// words that still need a mark.
import cli
import io
import ./booklet
import ./fading { Count, Pace }
import ./recognition
import ./stories { Story }
import ./unmarked

// Turns annotated stories into readers whose help fades. Name the stories in lesson order, and mark
// words in them as [words|dictionary form|gloss].
data Options {
  files: Files,
  times: Count = 3,    // give help the first N times that an entry appears
  absence: Count = 3,  // give help again after N lessons in a row without the entry
  lesson: Count?,      // print only lesson N, with the glossary up to there
  mark_once: Bool,     // recognize unmarked words from the marks in that story and earlier ones
  no_repeats: Bool,    // leave out help that repeats the latest for its spelling in that paragraph
  unmarked: Bool,      // list the words that still need a mark, in place of the readers
} where (lesson else 1) <= files.size, "--lesson is past the last story"

type Files = List<cli.File> where it.size > 0

Options is cli.Cli {
  files as "STORY", times as "--times N", absence as "--absence N", lesson as "--lesson N"
}

const exit_mistake: u8 = 1
const exit_unreadable: u8 = 2
const exit_output_lost: u8 = 3

// The reason has been printed by the time that this is raised.
type Refused { exit_code: u8 } where exit_code != 0

fn read_story(file: cli.File) -> Story {
  claim if succeeds {
    any io.read_text(path, _) returned source {
      path == file.path() and result.is_read_from(source)
    }
  }

  source = io.read_text(file.path()) catch e {
    advice = if e.reason is :not_utf8 { " (save it as plain text, in UTF-8)" } else { "" }
    io.print_error("readers: {e.unquoted()}{advice}")
    fail Refused { exit_code: exit_unreadable }
  }

  stories.parse(source) catch e {
    io.print_error("{file.text()}:{e.line}:{e.column}: {e.problem.message}")
    fail Refused { exit_code: exit_mistake }
  }
}

// Goes on past a bad story so as to report the others too. But one is enough to refuse them all,
// since every later lesson's help depends on it.
fn read_stories(files: [cli.File]) -> List<Story> {
  claim succeeds == (io.read_text never failed and stories.parse never failed)
  claim if succeeds { result.size == files.size }
  claim if succeeds {
    every at, story in result {
      any io.read_text(path, _) returned source {
        path == files[at].path() and story.is_read_from(source)
      }
    }
  }

  var lessons = List<Story>(), exit_code: u8 = 0
  for done, file in files {
    invariant if exit_code == 0 {
      lessons.size == done and every at, story in lessons {
        any io.read_text(path, _) returned source {
          path == files[at].path() and story.is_read_from(source)
        }
      }
    }

    story = read_story(file) catch refused {
      exit_code = max(exit_code, refused.exit_code)
      continue
    }

    lessons.push(story)
  }

  if exit_code != 0 { fail Refused { exit_code } }
  lessons
}

fn recognize(written: [Story], files: [cli.File]) -> List<Story> {
  claim succeeds == (recognition.mark_all never failed)
  claim if succeeds { recognition.are_marked_up(result, written) }
  claim if succeeds {
    any recognition.mark_all(given) returned marked { given == written and marked == result }
  }

  recognition.mark_all(written) catch ambiguous {
    for report in ambiguous.reports {
      at = "{files[report.lesson].text()}:{report.position.line}:{report.position.column}"
      senses = report.senses.map(sense => "[{sense.form}: {sense.gloss}]").join(" or ")
      io.print_error("{at}: {report.words} needs a mark here, since it could be {senses}")
    }

    fail Refused { exit_code: exit_mistake }
  }
}

fn unmarked_words(lessons: [Story], options: Options) -> Text {
  names = options.files.map(file => copy file.text())
  number = options.lesson else return unmarked.list(lessons, names)
  unmarked.list(lessons[number - 1..number], names[number - 1..number])
}

fn main() -> u8 {
  // Nothing is printed if a story has a mistake or can't be read.
  claim before io.write_stdout(_) {
    stories.parse never failed and io.read_text never failed and recognition.mark_all never failed
  }

  // What's printed is the booklet that was asked for, of the stories that were named, in order.
  claim before io.write_stdout(output) {
    any cli.read<Options>(_, _, _, _, _) returned options {
      any read_stories(files) returned written {
        files == options.files
          and if options.mark_once {
            any recognize(given, _) returned lessons {
              given == written
                and recognition.are_marked_up(lessons, written)
                and is_asked_for(output, lessons, options)
            }
          } else {
            is_asked_for(output, written, options)
          }
      }
    }
  }

  // Good stories are never refused, unless two entries fit some of their words.
  claim if cli.read<Options> never failed
      and io.read_text never failed
      and stories.parse never failed
      and recognition.mark_all never failed {
    io.write_stdout called
  }

  // Nothing is recognized, or refused as ambiguous, unless that was asked for.
  claim before recognition.mark_all(_) {
    any cli.read<Options>(_, _, _, _, _) returned options { options.mark_once }
  }

  claim io.write_stdout.calls.size <= 1
  claim if result == 0 { io.write_stdout returned _ or cli.report called }
  claim never uses Stdout except [io.write_stdout, cli.read, cli.report]

  options = cli.read<Options>("readers") catch e { return cli.report(e) }
  var lessons = read_stories(options.files) catch refused { return refused.exit_code }
  if options.mark_once {
    lessons = recognize(lessons, options.files) catch refused { return refused.exit_code }
  }

  pace = Pace { times: options.times, absence: options.absence }
  output = if options.unmarked {
    unmarked_words(lessons, options)
  } else if options.lesson is some(number) {
    booklet.of(lessons[..number], pace, first: number - 1, no_repeats: options.no_repeats)
  } else {
    booklet.of(lessons, pace, no_repeats: options.no_repeats)
  }

  io.write_stdout(output) catch e {
    return io.report(exit_output_lost, "readers: the output is incomplete: {e}")
  }

  0
}

spec fn is_asked_for(output: [u8], lessons: [Story], options: Options) -> Bool {
  if options.unmarked { return output == unmarked_words(lessons, options) }

  pace = Pace { times: options.times, absence: options.absence }
  number =
    options.lesson else return booklet.is_booklet(output, lessons, pace, 0, options.no_repeats)
  number <= lessons.size
    and booklet.is_booklet(output, lessons[..number], pace, number - 1, options.no_repeats)
}
