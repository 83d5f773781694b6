// Decides which marks have help.
import ./entries { Entry, look_alike }
import ./stories { Mark, Story }

pub type Count = Int where it >= 1

// An entry has help the first `times` times, and again after `absence` whole lessons without it.
pub data Pace { times: Count, absence: Count }

// How often an entry has been met, and in which lesson it was last met.
type Familiarity { times: Size, last_lesson: Size }

fn is_due(known: Familiarity?, lesson: Size, pace: Pace) -> Bool {
  met = known else return true
  met.times < pace.times or lesson - met.last_lesson - 1 >= pace.absence
}

// Returns, for each mark of each lesson, whether it has help.
pub fn plan(lessons: [Story], pace: Pace) -> List<List<Bool>> {
  claim result.size == lessons.size
  claim every lesson, story in lessons {
    follows_rule(result[lesson], lessons[..lesson], story.marks, pace)
  }

  var known = Map<Entry, Familiarity>(), help = List<List<Bool>>()
  for lesson, story in lessons {
    invariant help.size == lesson

    // The map sums up the earlier lessons, so they never have to be read again.
    invariant every entry: Entry { remembers(known.get(entry), lessons[..lesson], [], entry) }

    help.push(plan_lesson(edit known, lessons[..lesson], story.marks, pace))
  }

  help
}

fn plan_lesson(
  edit known: Map<Entry, Familiarity>,
  earlier: [Story],
  marks: [Mark],
  pace: Pace,
) -> List<Bool> {
  proved require every entry: Entry { remembers(known.get(entry), earlier, [], entry) }
  claim every entry: Entry { remembers(known.get(entry), earlier, marks, entry) }
  claim follows_rule(result, earlier, marks, pace)

  lesson = earlier.size
  var due = List<Bool>()
  for at, mark in marks {
    invariant every entry: Entry { remembers(known.get(entry), earlier, marks[..at], entry) }

    before = known.get(mark.entry)
    due.push(is_due(before, lesson, pace))
    known[mark.entry] = Familiarity { times: (before?.times else 0) + 1, last_lesson: lesson }
  }

  due
}

// The rule, in terms of the stories alone. `earlier` is the lessons before this one, and `so_far`
// is this one's marks before the mark in question.
spec fn needs_help(earlier: [Story], so_far: [Mark], entry: Entry, pace: Pace) -> Bool {
  times_met(earlier, so_far, entry) < pace.times
    or (times_in(so_far, entry) == 0
      and is_absent_from(earlier, earlier.size - pace.absence, entry))
}

// For each mark of the lesson, whether the rule gives it help.
pub spec fn due_in(lessons: [Story], lesson: Int, pace: Pace) -> [Bool] {
  require 0 <= lesson < lessons.size

  marks = lessons[lesson].marks
  range_list(0, marks.size)
    .map(at => needs_help(lessons[..lesson], marks[..at], marks[at].entry, pace))
}

spec fn follows_rule(due: [Bool], earlier: [Story], marks: [Mark], pace: Pace) -> Bool {
  due.size == marks.size and every at, mark in marks {
    due[at] == needs_help(earlier, marks[..at], mark.entry, pace)
  }
}

spec fn times_in(marks: [Mark], entry: Entry) -> Int { marks.count(mark => mark.entry == entry) }

spec fn times_met(earlier: [Story], so_far: [Mark], entry: Entry) -> Int {
  earlier.sum(story => times_in(story.marks, entry)) + times_in(so_far, entry)
}

// Whether the entry is in none of the lessons from `first` on.
spec fn is_absent_from(lessons: [Story], first: Int, entry: Entry) -> Bool {
  every lesson, story in lessons { lesson < first or times_in(story.marks, entry) == 0 }
}

// Whether `known` is a true summary of the marks that have been read.
spec fn remembers(known: Familiarity?, earlier: [Story], so_far: [Mark], entry: Entry) -> Bool {
  met = known else return times_met(earlier, so_far, entry) == 0
  last = met.last_lesson
  met.times == times_met(earlier, so_far, entry)
    and if times_in(so_far, entry) > 0 {
      last == earlier.size
    } else {
      last < earlier.size
        and times_in(earlier[last].marks, entry) > 0
        and is_absent_from(earlier, last + 1, entry)
    }
}

// Whether the mark's entry is new there, or was in none of the last `absence` lessons.
pub spec fn is_new_or_forgotten(lessons: [Story], pace: Pace, lesson: Int, at: Int) -> Bool {
  require 0 <= lesson < lessons.size and 0 <= at < lessons[lesson].marks.size

  entry = lessons[lesson].marks[at].entry
  lacks(lessons[lesson].marks[..at], entry) and every past in 0..lesson {
    lesson - past > pace.absence or lacks(lessons[past].marks, entry)
  }
}

spec fn lacks(marks: [Mark], entry: Entry) -> Bool {
  every mark in marks { mark.entry != entry }
}

// What must never happen, whatever the pace: a learner meets such an entry without help.
pub proof fn nobody_is_left_guessing(lessons: [Story], pace: Pace, lesson: Size, at: Size) {
  require lesson < lessons.size and at < lessons[lesson].marks.size
  require is_new_or_forgotten(lessons, pace, lesson, at)
  claim if plan(lessons, pace) returns help { help[lesson][at] }
}

// The same, in terms of what the teacher wrote: however often a spelling has been met, a gloss
// that's new for it has help, even if another word has had that gloss.
pub proof fn a_new_sense_has_help(lessons: [Story], pace: Pace, lesson: Size, at: Size) {
  require lesson < lessons.size and at < lessons[lesson].marks.size

  spec sense = lessons[lesson].marks[at]

  require every mark in lessons[lesson].marks[..at] { not is_same_sense(mark, sense) }
  require every story in lessons[..lesson] {
    every mark in story.marks { not is_same_sense(mark, sense) }
  }

  claim if plan(lessons, pace) returns help { help[lesson][at] }
}

spec fn is_same_sense(a: Mark, b: Mark) -> Bool {
  look_alike(a.form, b.form) and look_alike(a.gloss, b.gloss)
}
