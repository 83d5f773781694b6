// Finds the marks that cover some of a span, without looking at them all.
import ./stories { Story }
import ./tokens { Span }

// `marked` is in the order in which the marks end. `earliest` has, for each of them, the first
// start among that one and those after it.
pub type Coverage { marked: List<Span>, earliest: List<Size> }
  claim @earliest.size == @marked.size
  claim every at in 1..@marked.size { @marked[at - 1].end <= @marked[at].end }
  claim every at in 0..@marked.size {
    every later in at..@marked.size { @earliest[at] <= @marked[later].start }
  }

pub spec fn Coverage.is_of(self, story: Story) -> Bool {
  @marked.size == story.marks.size and every at, mark in story.marks {
    @marked[at].start == mark.start and @marked[at].end == mark.end
  }
}

pub fn Coverage.new(story: Story) -> Coverage {
  claim result.is_of(story)

  marked = story.marks.map(mark => Span { start: mark.start, end: mark.end })
  var earliest = marked.map(span => span.start)
  for at in reverse 1..earliest.size {
    invariant every sooner in 0..marked.size { earliest[sooner] <= marked[sooner].start }
    invariant every done in at - 1..marked.size {
      every later in done..marked.size { done < 0 or earliest[done] <= marked[later].start }
    }

    earliest[at - 1] = min(earliest[at - 1], earliest[at])
  }

  Coverage { marked, earliest }
}

// Returns the span of each mark that covers any of `span`.
pub fn Coverage.over(self, span: Span) -> List<Span> {
  claim result == @marked.filter(mark => mark.start < span.end and span.start < mark.end)

  var found = List<Span>()
  for at in @marked.partition_point(mark => mark.end <= span.start)..@marked.size {
    if @earliest[at] >= span.end { break }
    if @marked[at].start < span.end { found.push(@marked[at]) }
  }

  found
}
