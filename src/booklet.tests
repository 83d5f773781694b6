import ./booklet_model { Course, Few, Step, escaped }
import ./stories

test "a booklet matches the model's" (
  steps: List<Step>,
  times: Few,
  absence: Few,
  no_repeats: Bool,
) {
  course = Course(steps, times, absence, no_repeats)
  lessons = course.sources.map(source => stories.parse(source))
  pace = Pace { times, absence }
  expect of(lessons, pace, no_repeats: no_repeats) == course.booklet(1, lessons.size)

  for number in 1..=lessons.size {
    expect of(lessons[..number], pace, first: number - 1, no_repeats: no_repeats)
      == course.booklet(number, number)
  }
}

// The proofs are about calls that return, so they'd miss a panic on an unusual character.
test "a booklet can be made whatever the marks hold" (parts: List<(Text, Text, Text, Text)>) {
  var source = ""
  for (before, words, form, gloss) in parts {
    source.add(
      "{escaped(before)}[[.{escaped(words)}|{escaped(form)}|x]{escaped(words)}||{escaped(gloss)}.]"
    )
  }

  story = stories.parse(source)
  booklet = of([story], Pace { times: Int.max_value(), absence: 1 })
  expect story.marks.size == 2 * parts.size
  expect story.marks.all(mark => booklet.contains("{mark.gloss}]"))

  // Each gloss is still there, since an entry's first appearance always has help.
  thinned = of([story], Pace { times: Int.max_value(), absence: 1 }, no_repeats: true)
  expect story.marks.all(mark => thinned.contains("{mark.gloss}]"))
}
