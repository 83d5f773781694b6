# Notes

## Open questions
SPEC.md leaves these to the program. Where there was a choice, it errs toward giving more help.

- **How soon does help fade, and how long is a long absence?** For now an entry has help the first
  3 times, and once more whenever it has been missing from 3 lessons in a row. Options change both.
  Every appearance counts, so an entry can fade within one story.
- **What tells two senses apart?** For now it's the gloss. So "dog" and "a dog" are two entries,
  which the glossary shows side by side.
- **Is a word in syllabary the same entry as that word in Latin letters?** Only if the teacher gives
  both the same dictionary form. The program never transliterates.
- **Should a new inflection of a familiar entry get help?** For now it doesn't, since SPEC.md counts
  entries. The glossary lists it, and points to the dictionary form.
- **Is a `:` or `?` just after a mark punctuation, or a sign for length or the glottal stop?** For
  now it's punctuation, even if another mark covers it. So `[ama||x]:` prints as `ama [x]:`, and a
  sign belongs inside the mark, as in `[ama:||x]`. The alternative is to treat both like an
  apostrophe, so that a question would end `ama? [ama = x]`.
- **Is a word that's hyphenated across two lines one word?** For now it's two, since a prefix may be
  written with a hyphen too. So help for a mark in the first half goes at the end of that line. The
  alternative is to wait for the second half.
- **Should invisible characters be ignored in a mark?** For now a soft hyphen or a zero-width space,
  as pasted text may have, counts like a letter. So it makes a second entry that looks like the
  first and has its own help, and a gloss that has nothing else is accepted. The alternative is to
  ignore them when comparing, and to refuse such a gloss.
- **Where do Latin letters outside a to z go in the glossary?** For now ł, ŋ, ə and the like come
  after z. The alternative is an alphabet that the teachers give.

## Rules that must always hold
1. My story is printed exactly as I spelled it, and help never cuts a word in two.
2. Every gloss beside a word is the one that I wrote on that mark. None is invented or guessed.
3. An entry has help the first time that my learners meet it, even inside a phrase, and again after
   a long absence.
4. An entry that they have met often and lately has no help.
5. Meeting one sense of a spelling never counts as meeting another.
6. The glossary has every entry that they have met so far, once, and no other.
7. If I make a mistake in a mark, I'm told where, and no reader is printed.

## Other rules that a user would notice
- A word inside a phrase is counted and helped on its own, whether or not the phrase has help.
- Case and accents tell entries apart, so a capitalized word needs its dictionary form written out,
  as in `[Ama|ama|water]`. Whether an accent was typed as one character or two doesn't.
- In help and the glossary, spaces and line breaks within a mark's part become one space, and those
  around it are dropped. In the story they all stay, even just inside a mark's `[`.
- A byte-order mark is dropped, and a last line break is added if it's missing. Line endings are kept.
- A word ends at a space, an en dash or an em dash. Help goes before the punctuation that follows
  it, but after an apostrophe or a single quote, which may be a glottal stop. It also goes after a
  `:`, `?` or `)` at the word's end, unless a mark ends just before that. So `[a||x]ma:` prints as
  `ama: [a = x]`.
- A title is just the story's first line, and may have marks.
- An empty file is a lesson, and so is a story that's named a second time.
- Each story's first mistake is reported, except that a `[` with no `|` or `]` of its own is only
  found once the rest of the story is right. A mistake after the lesson that `--lesson` names stops
  the run too.
- The glossary has Latin words from a to z, ignoring case and the signs for tone, length and the
  glottal stop, and then the syllabary in the order of its chart.
- The glossary lists each other spelling that was marked for an entry, unless only its case differs.
