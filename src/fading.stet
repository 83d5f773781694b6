// Decides which marks have help.
import ./entries { Entry }
import ./stories { Mark, Story }

pub type Count = Int where it >= 1

// An entry has help the first `times` times, and again after `absence` whole lessons without it.
pub data Pace { times: Count, absence: Count }

// How often an entry has been met, and in which lesson it was last met.
type Familiarity { times: Size, last_lesson: Size }

fn is_due(known: Familiarity?, lesson: Size, pace: Pace) -> Bool {
  met = known else return true
  met.times < pace.times or lesson - met.last_lesson - 1 >= pace.absence
}

// Returns, for each mark of each lesson, whether it has help.
pub fn plan(lessons: [Story], pace: Pace) -> List<List<Bool>> {
  var known = Map<Entry, Familiarity>(), help = List<List<Bool>>()
  for lesson, story in lessons {
    var due = List<Bool>()
    for mark in story.marks {
      before = known.get(mark.entry)
      due.push(is_due(before, lesson, pace))
      known[mark.entry] = Familiarity { times: (before?.times else 0) + 1, last_lesson: lesson }
    }

    help.push(due)
  }

  help
}
