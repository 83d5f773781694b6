// Says slowly which marks in some drafts have help with --no-repeats. This uses none of the
// program's code.
import ./drafts { Draft, Stretch }
import ./recognition_model { marks_of }

// The marks all have one form, so a gloss is an entry.
pub fn helped(drafts: [Draft], is_marked_once: Bool, times: Int, absence: Int) -> List<List<Bool>> {
  var help = List<List<Bool>>(), met = List<(Text, Int)>()
  for lesson, draft in drafts {
    var given = List<Stretch>(), has_help = List<Bool>()
    for mark in marks_of(drafts[..lesson + 1], is_marked_once) {
      latest = given.last_where(other => {
        draft.is_marked_whole(other)
          and draft.spelling(other.start, other.end) == draft.spelling(mark.start, mark.end)
          and not draft.has_blank_line(other.end, mark.end)
      })

      is_repeat = draft.is_marked_whole(mark) and latest is some(seen) and seen.gloss == mark.gloss
      earlier = met.filter(meeting => meeting.0 == mark.gloss)
      is_recent = earlier.any(meeting => meeting.1 >= lesson - absence)
      is_helped = (earlier.size < times or not is_recent) and not is_repeat
      if is_helped { given.push(mark) }
      has_help.push(is_helped)
      met.push((mark.gloss, lesson))
    }

    help.push(has_help)
  }

  help
}
