// Says slowly what --unmarked lists for some drafts. This uses none of the program's code.
import ./drafts { Draft, indexes, overlaps }
import ./recognition_model { marks_of }

// Returns what --unmarked prints, for files that are named by their lessons.
pub fn listing(drafts: [Draft], is_marked_once: Bool) -> Text {
  var bare = List<(Text, Text)>()
  for lesson, draft in drafts {
    marked = marks_of(drafts[..lesson + 1], is_marked_once)
    for (from, to) in draft.words().map(word => as_listed(draft, word)) {
      has_letter = draft.cells[from..to].any(cell => {
        cell.symbol is :a | :capital | :syllable | :accent | :split_accent
      })

      if has_letter and not marked.any(mark => overlaps(mark, from, to)) {
        bare.push(
          (draft.spelling(from, to), "{lesson}:{draft.position(from)}: {draft.text(from, to)}")
        )
      }
    }
  }

  lines = bare.group_by(word => word.0).map((_, same) => {
    "{same[0].1} ({same.size} {if same.size == 1 { "time" } else { "times" }})\n"
  })

  lines.join("")
}

// Whether the cells at `left` and `right` are a round bracket and the one that closes it.
fn are_partners(draft: Draft, left: Int, right: Int) -> Bool {
  if left < 0 or right >= draft.cells.size or draft.cells[left].symbol != :left_bracket {
    return false
  }

  right == indexes(left, right + 1).first_where(last => {
    draft.text(left, last + 1).count("(") == draft.text(left, last + 1).count(")")
  })
}

// The word as --unmarked lists it, with each bracket beside it whose partner is inside.
fn as_listed(draft: Draft, word: (Int, Int)) -> (Int, Int) {
  (from, to) = word
  if indexes(from, to).any(at => are_partners(draft, from - 1, at)) {
    return as_listed(draft, (from - 1, to))
  }

  if indexes(from, to).any(at => are_partners(draft, at, to)) {
    return as_listed(draft, (from, to + 1))
  }

  word
}
