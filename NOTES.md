# Notes

## Open questions
- **Should two phrases that disagree about a `:` or `?` be reported too?** The ticket only names a
  phrase and its last word. So if `gado osda ama` and `osda ama:` are taught, an unmarked
  `gado osda ama:` gets both, and so does `osda ama: gili` if `osda ama` and `ama: gili` are.

## Rules that must always hold
1. My story is printed exactly as I spelled it, and help never cuts a word in two.
2. Every gloss beside a marked word is the one that I wrote on that mark. None is invented or guessed.
3. An entry has help the first time that my learners meet it, even inside a phrase, and again after
   a long absence.
4. An entry that they have met often and lately has no help.
5. Meeting one sense of a spelling never counts as meeting another.
6. The glossary has every entry that they have met so far, once, and no other.
7. If I make a mistake in a mark, I'm told where, and no reader is printed.
8. A recognized word only gets an entry that I marked on that spelling, in that story or an earlier
   one. Between two entries, the program never guesses. So once I've marked a whole word in two
   senses, it never chooses between them.
9. Recognized words are helped and counted just as marked ones are.
10. Adding a later story never changes what an earlier reader says.
11. `--no-repeats` only takes help away. The help that's left has the same wording and place as
    without it.
12. My story's own text and the glossary are the same with `--no-repeats` as without it.
13. With `--no-repeats`, help that's due is never left out when the latest help for its spelling in
    that paragraph was for another entry.

## Other rules that a user would notice
- Every appearance counts, so an entry can fade within one story.
- The gloss tells two senses apart, so "dog" and "a dog" are two entries.
- A word in syllabary and in Latin letters is one entry only if both have the same dictionary form.
  The program never transliterates.
- A new inflection of a familiar entry gets no help.
- A word inside a phrase is counted and helped on its own, whether or not the phrase has help.
- Case and accents tell entries apart, so a capitalized word needs its dictionary form written out,
  as in `[Ama|ama|water]`. Whether an accent was typed as one character or two doesn't.
- In help and the glossary, spaces and line breaks within a mark's part become one space, and those
  around it are dropped. In the story they all stay, even just inside a mark's `[`.
- A byte-order mark is dropped, and a last line break is added if it's missing. Line endings are kept.
- Help goes before the punctuation that follows a word, but after an apostrophe or a single quote,
  which may be a glottal stop. It also goes after a `:`, `?` or `)` at the word's end, unless a mark
  ends just before that. So `[a||x]ma:` prints as `ama: [a = x]`.
- A row of three or more dots, or of two or more hyphens, is one sign, even if a mark starts or ends
  inside it. So help never goes inside one, and a taught `wado.` isn't recognized in `wado...`.
- A `:` or `?` just after a mark is punctuation, even if another mark covers it. So `[ama||x]:`
  prints as `ama [x]:`, and a sign for length or the glottal stop belongs inside the mark.
- A word that's hyphenated across two lines is two words.
- An invisible character, such as a soft hyphen or a zero-width space, counts like a letter.
- A title is just the story's first line, and may have marks.
- A story that's named a second time is another lesson.
- Each story's first mistake is reported, except that a `[` with no `|` or `]` of its own is only
  found once the rest of the story is right. A mistake after the lesson that `--lesson` names stops
  the run too.
- The glossary has Latin words from a to z, ignoring case and the signs for tone, length and the
  glottal stop, then ł, ŋ, ə and the like, and then the syllabary in the order of its chart.
- The glossary lists each other spelling that was marked for an entry, unless only its case differs.

With `--mark-once` or `--unmarked`:
- The punctuation around a word is `. , ; : ! ? " “ ” « » ( )`. An apostrophe, a single quote or one
  hyphen is part of an unmarked word, so `‘ama’` is listed with its quotes.
- A mark on nothing but punctuation teaches nothing, and covers no word.
- A phrase's punctuation and dashes have to be as they were taught, so `osda sunalei` isn't
  recognized in `osda, sunalei` or `osda—sunalei`. `…` and `...` are different signs, as are `—` and
  `--`. A line with only spaces on it is blank.
- A written phrase is only longer if it takes in another word, or part of one. So nothing is
  recognized in `[ama:||salt]`, and `osda sunalei` isn't in `[osda sunalei!||hello]`.
- If `ama` and `ama:` were taught with the same entry, an unmarked `ama:` is one appearance, of
  `ama:`. The spelling that ends last is chosen, and then the one that starts first.
- A recognized word has the form and gloss as they were typed on the first mark that taught it.
- Help for a mark that ends with a dash or a quote just before a word waits for that word's end, and
  comes before that word's own help, even if it's the longer.
- `[Ama||water]` and `[ama||water]` are two entries for one spelling, so an unmarked `ama` is then a
  mistake.
- Places that two entries fit are reported by where their words start, and then shortest first. The
  column and the words take in any punctuation that's in a spelling that fits.
- A phrase that stops short of its last word's `:` or `?` is reported even if that word is too, as
  when `ama`, `ama:` and `osda ama` are all taught. Marking the word mends both.
- In the `--unmarked` list alone, a round bracket right beside a word is part of it if its partner is
  inside the word. Brackets pair up from the inside out, so `(ts(a(i)))` is listed as `ts(a(i))`.
  Other punctuation in between keeps the bracket out, so `tsalag(i:)` is listed as `tsalag(i`. A mark
  on such a bracket covers some of the word.

With `--no-repeats`:
- Paragraphs are those of the printed story, so a blank line inside a gloss doesn't end one. A marked
  phrase that runs over a blank line belongs to the paragraph in which it ends.
- Punctuation inside a mark is part of its spelling, so `ama:` doesn't repeat `ama`.
- A mark on part of a word, or on nothing but punctuation, keeps its help, and is never the latest
  help for a spelling.
