// Leaves out help for a spelling that has already had some in its paragraph.
import ./boundaries { is_whole_words }
import ./fading { Pace }
import ./paragraphs
import ./stories { Story }
import ./vocabulary { spelling_at }

// Returns, for each mark of each lesson, whether it still has help.
pub fn plan(lessons: [Story], pace: Pace) -> List<List<Bool>> {
  due = fading.plan(lessons, pace)

  // An entry that's new, or back from a long absence, has help even after another sense of its
  // spelling has. Those are just the marks that would have help with --times 1.
  vital = fading.plan(lessons, Pace { ..pace, times: 1 })
  List.filled_by(lessons.size, lesson => thin_out(lessons[lesson], due[lesson], vital[lesson]))
}

fn thin_out(story: Story, due: [Bool], vital: [Bool]) -> List<Bool> {
  require due.size == story.marks.size and vital.size == story.marks.size

  var kept = List<Bool>(), helped = Set<Text>(), done = 0
  for at, mark in story.marks {
    // Help is printed on the line on which its mark ends.
    if paragraphs.has_break(story.text, done, mark.end) { helped = Set() }
    done = mark.end

    if due[at] and is_whole_words(story.text, mark.start, mark.end) {
      is_first = helped.put(spelling_at(story.text, mark.start, mark.end))
      kept.push(is_first or vital[at])
    } else {
      kept.push(due[at])
    }
  }

  kept
}
