// Compares whole booklets with a slow model, which uses none of the program's code.
import ./stories

// Each word as it is marked, spelled, helped and listed.
table Word | source: Str          | bare: Str | help: Str       | listing: Str {
  latin    | "[ama||water]"       | "ama"     | "[water]"       | "ama: water"
  salt     | "[ᎠᎹ||salt]"         | "ᎠᎹ"      | "[salt]"        | "ᎠᎹ: salt"
  water    | "[ᎠᎹ||water]"        | "ᎠᎹ"      | "[water]"       | "ᎠᎹ: water"
  i_want   | "[ᎠᏆᏚᎵᎭ|ᎤᏚᎵᎭ|wants]" | "ᎠᏆᏚᎵᎭ"   | "[ᎤᏚᎵᎭ: wants]" | "ᎤᏚᎵᎭ: wants"
  wants    | "[ᎤᏚᎵᎭ||wants]"      | "ᎤᏚᎵᎭ"    | "[wants]"       | "ᎤᏚᎵᎭ: wants"
}

// `phrase` is "ᎠᎹ ᎠᏆᏚᎵᎭ", with both of its words marked too.
type Step = word(Word) | phrase | unmarked | next_lesson

type Few = Int where 1 <= it <= 3

type Model {
  times: Few,
  absence: Few,
  lesson: Int = 1,
  met: List<(Text, Int)> = [],  // each listing that has appeared, and its lesson
  has_inflection: Bool = false,
  output: Text = "",
}

fn Model.meet(edit self, listing: Str, help: Str) {
  lessons = @met.filter(meeting => meeting.0 == listing).map(meeting => meeting.1)
  is_recent = lessons.any(lesson => lesson >= @lesson - @absence)
  if lessons.size < @times or not is_recent { @output.add(" {help}") }
  @met.push((listing, @lesson))
}

fn Model.read_word(edit self, word: Word) {
  @output.add(word.bare)
  @meet(word.listing, word.help)
  if word == :i_want { @has_inflection = true }
}

fn Model.head(edit self, heading: Str) { @output.add("{heading}\n{"=".repeat(heading.size)}\n\n") }

fn Model.list(edit self, listing: Str) {
  meetings = @met.filter(meeting => meeting.0 == listing)
  first = meetings.first() else return
  times = if meetings.size == 1 { "1 time" } else { "{meetings.size} times" }
  @output.add("{listing} (from lesson {first.1}, met {times})\n")
}

test "a booklet matches the model's" (steps: List<Step>, times: Few, absence: Few) {
  var model = Model { times, absence }, sources = List<Text>(), source = ""
  model.head("Lesson 1")
  for step in steps {
    match step {
      :word(word) => {
        source.add("{word.source}, ")
        model.read_word(word)
        model.output.add(", ")
      }
      :phrase => {
        source.add("[{Word.water.source} {Word.i_want.source}||I want water].\n")
        model.read_word(:water)
        model.output.add(" ")
        model.read_word(:i_want)
        model.meet("ᎠᎹ ᎠᏆᏚᎵᎭ: I want water", "[ᎠᎹ ᎠᏆᏚᎵᎭ = I want water]")
        model.output.add(".\n")
      }
      :unmarked => {
        source.add("ᎠᎹ ")
        model.output.add("ᎠᎹ ")
      }
      :next_lesson => {
        sources.push("{source}ᏩᏙ")
        source = ""
        model.output.add("ᏩᏙ\n\n")
        model.lesson += 1
        model.head("Lesson {model.lesson}")
      }
    }
  }

  sources.push("{source}ᏩᏙ\n")
  model.output.add("ᏩᏙ\n\n")
  model.head("Glossary through lesson {sources.size}")
  for listing in ["ama: water", "ᎠᎹ: salt", "ᎠᎹ: water", "ᎠᎹ ᎠᏆᏚᎵᎭ: I want water"] {
    model.list(listing)
  }

  if model.has_inflection { model.output.add("ᎠᏆᏚᎵᎭ → ᎤᏚᎵᎭ: wants\n") }
  model.list("ᎤᏚᎵᎭ: wants")

  expect of(sources.map(text => stories.parse(text)), Pace { times, absence }) == model.output
}
