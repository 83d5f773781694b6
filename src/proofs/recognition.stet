// What mark_all makes of a lesson, in terms of that lesson and the earlier ones alone.
part of recognition

pub spec fn last_marked(lessons: [Story]) -> Story? {
  with_recognized(try lessons.last(), try taught_by(lessons))
}

spec fn taught_by(lessons: [Story]) -> Vocabulary? {
  story = lessons.last() else return nothing_taught()
  taught_after(try taught_by(lessons[..lessons.size - 1]), story)
}

// These are optional because a proof reads a call that doesn't return as none.
fn nothing_taught() -> Vocabulary? { Vocabulary() }

fn taught_after(known: Vocabulary, story: Story) -> Vocabulary? { known.after(story) }

fn with_recognized(story: Story, known: Vocabulary) -> Story? {
  story.with_marks(recognize(story, known).marks)
}
