# Notes

## Rules that must always hold
1. My story is printed exactly as I spelled it, and help never cuts a word in two.
2. Every gloss beside a marked word is the one that I wrote on that mark. None is invented or guessed.
3. An entry has help the first time that my learners meet it, even inside a phrase, and again after
   a long absence. One that they have met often and lately has none.
4. Meeting one sense of a spelling never counts as meeting another.
5. The glossary has every entry that they have met so far, once, and no other.
6. If I make a mistake in a mark, I'm told where, and no reader is printed.
7. A recognized word only gets an entry that I marked on that spelling, in that story or an earlier
   one. Once I've marked a whole word in two senses, the program never guesses between them.
8. Recognized words are helped and counted just as marked ones are.
9. Adding a later story never changes what an earlier reader says.
10. `--no-repeats` only takes help away. My story's text, the glossary, and the wording and place of
    the help that's left are the same as without it.
11. With `--no-repeats`, help that's due is never left out when the latest help for its spelling in
    that paragraph was for another entry.

## Other rules that a user would notice
These are the ones that neither SPEC.md nor README.md gives.

### Entries
- Case and accents tell entries apart, so a capitalized word needs its dictionary form written out,
  as in `[Ama|ama|water]`. `[Ama||water]` and `[ama||water]` are two entries for one spelling, so
  `--mark-once` then asks for a mark on every `ama`.
- A word in syllabary and in Latin letters is one entry only if both have the same dictionary form.
  The program never transliterates.
- A new inflection of a familiar entry gets no help.
- A word inside a phrase is counted and helped on its own, whether or not the phrase has help.

### Stories
- A title is just the story's first line, and may have marks.
- A story that's named a second time is another lesson.
- Each story's first mistake is reported, except that a `[` with no `|` or `]` of its own is only
  found once the rest of the story is right.

### Words
- The punctuation around a word is `. , ; : ! ? " “ ” « » ( )`. An apostrophe, a single quote or one
  hyphen is part of an unmarked word, so `--unmarked` lists `‘ama’` with its quotes.
- An invisible character, such as a soft hyphen or a zero-width space, counts like a letter.
- A word that's hyphenated across two lines is two words.
- A row of three or more dots, or of two or more hyphens, is one sign, even if a mark starts or ends
  inside it. So help never goes inside one, and a taught `wado.` isn't recognized in `wado...`.
- A mark on nothing but punctuation is on no word. It teaches nothing, and keeps no word off the
  `--unmarked` list. `--no-repeats` treats it as a mark on part of a word.
- A last `:` or `?` is part of a spelling only if the mark takes it in, so a sign for length or the
  glottal stop belongs inside the mark.
  - Help goes after one, or after a last `)`, unless a mark ends just before it. So `[a||x]ma:`
    prints as `ama: [a = x]`, and `[ama||x]:` as `ama [x]:`, even if another mark covers the colon.
  - With `--no-repeats`, `ama:` doesn't repeat `ama`. The same goes for any punctuation in a mark.
  - If `ama` and `ama:` were taught with the same entry, an unmarked `ama:` is one appearance, of
    `ama:`. The spelling that ends last is chosen, and then the one that starts first.
  - If `ama`, `ama:` and `osda ama` were taught as three entries, an unmarked `osda ama:` is reported
    twice, at the phrase and at the word. Marking the word mends both.

### Help and the glossary
- In both, spaces and line breaks within a mark's part become one space, and those around it are
  dropped. In the story they all stay, even just inside a mark's `[`.
- Help goes before the other punctuation that follows its word, but after an apostrophe.
- The glossary has Latin words from a to z, ignoring case and the signs for tone, length and the
  glottal stop, then ł, ŋ, ə and the like, and then the syllabary in the order of its chart.
- A spelling that differs from its dictionary form only in case has no line of its own there.

### With `--mark-once`
- A phrase's punctuation and dashes have to be as they were taught, so `osda sunalei` isn't
  recognized in `osda, sunalei` or `osda—sunalei`. `…` and `...` are different signs, as are `—` and
  `--`.
- A written phrase is only longer if it takes in another word, or part of one. So nothing is
  recognized in `[ama:||salt]`, and `osda sunalei` isn't in `[osda sunalei!||hello]`.
- A recognized word has the form and gloss as they were typed on the first mark that taught it.
- Help for a mark that ends with a dash or a quote just before a word waits for that word's end, and
  comes before that word's own help, even if it's the longer.
- Places that two entries fit are reported by where their words start, and then shortest first. The
  column and the words take in any punctuation that's in a spelling that fits.

### With `--no-repeats`
- Paragraphs are those of the printed story, so a blank line inside a gloss doesn't end one. A marked
  phrase that runs over a blank line belongs to the paragraph in which it ends.

### With `--unmarked`
- Round brackets pair up from the inside out, so `(ts(a(i)))` is listed as `ts(a(i))`. Other
  punctuation in between keeps a bracket out, so `tsalag(i:)` is listed as `tsalag(i`. A mark on a
  bracket that's part of a word covers some of that word. Brackets only pair up in this list.
