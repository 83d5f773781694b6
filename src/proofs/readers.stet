part of readers

proof fn stretches_add_up(story: Story, count: Int) {
  require 0 <= count <= story.marks.size + 1
  decreases count
  claim range_list(0, count).flat_map(at => stretch(story, at))
    == story.text.bytes[..cut_after(story, count - 1)]

  if count > 0 { stretches_add_up(story, count - 1) }
}
