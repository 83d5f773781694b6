// Finds the marks that cover some of a span, without looking at them all.
import ./stories { Story }
import ./tokens { Span }

// `marked` is in the order in which the marks end. `earliest` has, for each of them, the first
// start among that one and those after it.
pub type Coverage { marked: List<Span>, earliest: List<Size> }

pub fn Coverage.new(story: Story) -> Coverage {
  marked = story.marks.map(mark => Span { start: mark.start, end: mark.end })
  var earliest = marked.map(span => span.start)
  for at in reverse 1..earliest.size { earliest[at - 1] = min(earliest[at - 1], earliest[at]) }
  Coverage { marked, earliest }
}

// Returns the span of each mark that covers any of `span`.
pub fn Coverage.over(self, span: Span) -> List<Span> {
  var found = List<Span>()
  for at in @marked.partition_point(mark => mark.end <= span.start)..@marked.size {
    if @earliest[at] >= span.end { break }
    if @marked[at].start < span.end { found.push(@marked[at]) }
  }

  found
}
