// Says slowly what --mark-once recognizes in some drafts, and where it asks for a mark, by trying
// every mark on every stretch of text. This uses none of the program's code.
import ./drafts { Draft, Stretch, indexes, overlaps }

fn is_open_to(draft: Draft, fit: Stretch) -> Bool {
  draft.is_whole(fit)
    and not draft.is_inside_dash(fit.start)
    and not draft.is_inside_dash(fit.end)
    and not draft.has_blank_line(fit.start, fit.end)
    and draft.marks.filter(mark => overlaps(mark, fit.start, fit.end)).all(mark => {
      mark.start <= fit.start
        and fit.end <= mark.end
        and draft.words_in(mark).size > draft.words_in(fit).size
    })
}

// Returns what fits each run of words in the last of the drafts, in order.
fn fits_by_words(drafts: [Draft]) -> List<List<Stretch>> {
  taught = drafts.flat_map(past => {
    past.marks
      .filter(mark => past.is_marked_whole(mark))
      .map(mark => (past.spelling(mark.start, mark.end), mark.gloss))
  })

  draft = drafts[drafts.size - 1]
  visible = indexes(0, draft.cells.size).filter(at => draft.kind(at) != :space)
  var fits = List<Stretch>()
  for at, start in visible {
    for last in visible[at..] {
      here = draft.spelling(start, last + 1)
      for (spelling, gloss) in taught {
        fit = Stretch { start, end: last + 1, gloss }
        if spelling == here and is_open_to(draft, fit) { fits.push(fit) }
      }
    }
  }

  by_words = fits.sorted_by(fit => draft.words_in(fit)).group_by(fit => draft.words_in(fit))
  by_words.values().map(same => {
    readings = same + fits.filter(fit => takes_next_sign(draft, fit, same))
    if readings.all(fit => fit.gloss == same[0].gloss) { copy same } else { readings }
  })
}

fn last_end(fits: [Stretch]) -> Int { fits.map(fit => fit.end).max() else panic("nothing fits") }

// Whether `word` is a phrase's last word, with a : or ? that the phrase stops just short of.
// `phrase` is all that fits the phrase's words.
fn takes_next_sign(draft: Draft, word: Stretch, phrase: [Stretch]) -> Bool {
  end = last_end(phrase)
  words = draft.words_in(phrase[0])
  words.size > 1
    and draft.words_in(word) == words[words.size - 1..]
    and word.end > end
    and draft.cells[end].symbol is :colon | :question
}

// Returns the last draft's marks, and one for each run of words that just one entry fits, in order
// of help.
pub fn marks_of(drafts: [Draft], is_marked_once: Bool) -> List<Stretch> {
  var found = copy drafts[drafts.size - 1].marks
  runs = if is_marked_once { fits_by_words(drafts) } else { [] }
  for fits in runs.filter(fits => fits.all(fit => fit.gloss == fits[0].gloss)) {
    found.push(fits.filter(fit => fit.end == last_end(fits))[0])
  }

  found.sorted_by(mark => (mark.end, mark.end - mark.start))
}

// Returns each lesson's marks with --mark-once, as "start..end gloss" in bytes.
pub fn marks(drafts: [Draft]) -> List<List<Text>> {
  List.filled_by(drafts.size, lesson => {
    draft = drafts[lesson]
    marks_of(drafts[..lesson + 1], is_marked_once: true).map(mark => {
      "{draft.text(0, mark.start).size}..{draft.text(0, mark.end).size} {mark.gloss}"
    })
  })
}

// Returns what --mark-once asks for a mark on, as "lesson:line:column words glosses".
pub fn ambiguities(drafts: [Draft]) -> List<Text> {
  var found = List<Text>()
  for lesson, draft in drafts {
    for fits in fits_by_words(drafts[..lesson + 1]) {
      glosses = Set.of(fits.map(fit => fit.gloss)).keys()
      if glosses.size > 1 {
        words = draft.text(fits[0].start, last_end(fits)).words().list().join(" ")
        found.push("{lesson}:{draft.position(fits[0].start)} {words} {glosses}")
      }
    }
  }

  found
}
