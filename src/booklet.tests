import ./model { Course, Few, Step }
import ./stories

test "a booklet matches the model's" (steps: List<Step>, times: Few, absence: Few) {
  course = Course(steps, times, absence)
  lessons = course.sources.map(source => stories.parse(source))
  pace = Pace { times, absence }
  expect of(lessons, pace) == course.booklet(1, lessons.size)

  for number in 1..=lessons.size {
    expect of(lessons[..number], pace, first: number - 1) == course.booklet(number, number)
  }
}
