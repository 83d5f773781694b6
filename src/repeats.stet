// Leaves out help that would repeat the latest help for its spelling in its paragraph.
part proofs/repeats

import ./entries { Entry }
import ./fading { Pace }
import ./paragraphs
import ./spellings { Spelling, is_on_spelling, spelling_at }
import ./stories { Story }

// Returns, for each mark of each lesson, whether it still has help.
pub fn plan(lessons: [Story], pace: Pace) -> List<List<Bool>> {
  claim result.size == lessons.size
  claim every lesson in 0..lessons.size { result[lesson] == left_in(lessons, lesson, pace) }

  due = fading.plan(lessons, pace)
  prove every lesson in 0..lessons.size { due[lesson] == fading.due_in(lessons, lesson, pace) }
  List.filled_by(lessons.size, lesson => thin_out(lessons[lesson], due[lesson]))
}

fn thin_out(story: Story, due: [Bool]) -> List<Bool> {
  require due.size == story.marks.size
  claim result.size == story.marks.size
  claim every at in 0..story.marks.size { result[at] == is_left(story, due, at) }

  var kept = List<Bool>(), latest = Map<Spelling, Entry>(), done = 0
  for at, mark in story.marks {
    invariant done == if at == 0 { 0 } else { story.marks[at - 1].end }
    invariant kept.size == at
    invariant every past in 0..at { kept[past] == is_left(story, due, past) }
    invariant every spelling: Spelling {
      every entry: Entry {
        (latest.get(spelling) == entry) == is_latest_help(story, due, at, spelling, entry, done)
      }
    }

    // Help is printed on the line on which its mark ends.
    if paragraphs.has_blank_line(story.text, done, mark.end) { latest = Map() }
    done = mark.end

    if due[at] and spellings.of_mark(story, mark) is some(spelling) {
      kept.push(latest.get(spelling) != mark.entry)
      latest[spelling] = mark.entry
    } else {
      kept.push(due[at])
    }
  }

  kept
}

// For each mark of the lesson, whether the rule leaves it help.
pub spec fn left_in(lessons: [Story], lesson: Int, pace: Pace) -> [Bool] {
  require 0 <= lesson < lessons.size

  due = fading.due_in(lessons, lesson, pace)
  range_list(0, lessons[lesson].marks.size).map(at => is_left(lessons[lesson], due, at))
}

spec fn is_left(story: Story, due: [Bool], at: Int) -> Bool {
  due.get(at) == true and not is_repeat(story, due, at)
}

// Whether the mark is on whole words whose latest `help` in its paragraph was for the same entry.
spec fn is_repeat(story: Story, help: [Bool], at: Int) -> Bool {
  mark = story.marks.get(at) else return false
  spelling = spelling_at(story.text, mark.start, mark.end)
  is_on_spelling(story, mark, spelling)
    and is_latest_help(story, help, at, spelling, mark.entry, mark.end)
}

// Whether one of the first `count` marks has help for the spelling as this entry, in the paragraph
// at `here`, and none of them since has help for it as another.
spec fn is_latest_help(
  story: Story,
  help: [Bool],
  count: Int,
  spelling: Spelling,
  entry: Entry,
  here: Int,
) -> Bool {
  any at, mark in story.marks {
    at < count
      and has_help_for(story, help, at, spelling)
      and mark.entry == entry
      and not paragraphs.is_parted(story.text, mark.end, here)
      and every later, other in story.marks {
        if at < later < count and has_help_for(story, help, later, spelling) {
          other.entry == entry
        }
      }
  }
}

spec fn has_help_for(story: Story, help: [Bool], at: Int, spelling: Spelling) -> Bool {
  mark = story.marks.get(at) else return false
  help.get(at) == true and is_on_spelling(story, mark, spelling)
}

// What must never happen: the option adds help, or leaves a word bare though the latest help that's
// printed for its spelling in the paragraph isn't its own entry's.
pub proof fn only_repeats_are_left_out(lessons: [Story], pace: Pace, lesson: Size, at: Size) {
  require lesson < lessons.size and at < lessons[lesson].marks.size

  spec due = fading.due_in(lessons, lesson, pace)
  spec left = left_in(lessons, lesson, pace)
  claim if left[at] { due[at] }
  claim if due[at] and not left[at] { is_repeat(lessons[lesson], left, at) }

  repeats_follow_printed_help(lessons[lesson], due, left, at + 1)
}

// Nor does it keep help that repeats the latest that's printed for the spelling in the paragraph.
pub proof fn every_repeat_is_left_out(lessons: [Story], pace: Pace, lesson: Size, at: Size) {
  require lesson < lessons.size and at < lessons[lesson].marks.size

  spec story = lessons[lesson]
  spec due = fading.due_in(lessons, lesson, pace)
  spec left = left_in(lessons, lesson, pace)
  claim if is_repeat(story, left, at) { not left[at] }

  repeats_follow_printed_help(story, due, left, at)
}

// What must never happen: a word that's due help is bare, and the last help that a learner saw for
// its spelling, at `seen`, was for another entry.
pub proof fn no_sense_is_read_as_another(
  lessons: [Story],
  pace: Pace,
  lesson: Size,
  seen: Size,
  at: Size,
) {
  require lesson < lessons.size and seen < at < lessons[lesson].marks.size

  spec story = lessons[lesson]
  spec mark = story.marks[at]
  spec spelling = spelling_at(story.text, mark.start, mark.end)
  spec left = left_in(lessons, lesson, pace)

  require has_help_for(story, left, seen, spelling)
  require story.marks[seen].entry != mark.entry
  require every later in seen + 1..at { not has_help_for(story, left, later, spelling) }

  claim left[at] == fading.due_in(lessons, lesson, pace)[at]

  only_repeats_are_left_out(lessons, pace, lesson, at)
}

// What must never happen, whatever help its spelling has had: the option takes help from an entry
// that's new or forgotten.
pub proof fn no_repeats_leaves_nobody_guessing(
  lessons: [Story],
  pace: Pace,
  lesson: Size,
  at: Size,
) {
  require lesson < lessons.size and at < lessons[lesson].marks.size
  require fading.is_new_or_forgotten(lessons, pace, lesson, at)
  claim if plan(lessons, pace) returns help { help[lesson][at] }
}
