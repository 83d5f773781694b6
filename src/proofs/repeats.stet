part of repeats

// Each of the first `count` marks that repeats help that was `due` also repeats help that's `left`,
// since the first in a run of repeats keeps its help.
proof fn repeats_follow_printed_help(story: Story, due: [Bool], left: [Bool], count: Int) {
  require 0 <= count <= story.marks.size and left.size == story.marks.size
  require every at in 0..left.size { left[at] == is_left(story, due, at) }
  decreases count
  claim every at in 0..count {
    if is_repeat(story, due, at) { is_repeat(story, left, at) }
  }

  if count > 0 { repeats_follow_printed_help(story, due, left, count - 1) }
}
