# readers

Turns annotated stories into a sequence of lessons. Each reader has help beside the words that are
new, drops it as learners meet them again, and brings it back after a long absence. A glossary of
everything so far follows. It was made for a Cherokee language program, and takes syllabary and
Latin spellings alike.

## Marking a story
A story is a plain text file in UTF-8. A mark is `[words|dictionary form|gloss]`.

A word, and one that's already in its dictionary form:

    [ᎠᏆᏚᎵᎭ|ᎤᏚᎵᎭ|wants]    prints as    ᎠᏆᏚᎵᎭ [ᎤᏚᎵᎭ: wants]
    [ᎠᎹ||water]    prints as    ᎠᎹ [water]

A phrase, which may have marks inside it, and part of a word:

    [[ᎣᏍᏓ||good] ᏑᎾᎴᎢ||good morning]    prints as    ᎣᏍᏓ [good] ᏑᎾᎴᎢ [ᎣᏍᏓ ᏑᎾᎴᎢ = good morning]
    [ᎠᎹ||water]Ᏹ    prints as    ᎠᎹᏱ [ᎠᎹ = water]

An *entry* is a dictionary form with a gloss, so `[ᎠᎹ||water]` and `[ᎠᎹ||salt]` are counted
separately. Mark an entry every time, with the same form and gloss, since unmarked words aren't
counted. To print `[`, `]`, `|` or `\`, put a `\` before it.

## Running it
`stet build` writes the program to tmp/main. Name the stories in lesson order. If you use a `*`,
number the files 01, 02 and so on, or else 10 comes before 2.

    tmp/main --times 1 --absence 1 examples/*.txt

prints

    Lesson 1
    ========

    ᎣᏍᏓ [good] ᏑᎾᎴᎢ [morning] [ᎣᏍᏓ ᏑᎾᎴᎢ = good morning]!
    ᎠᎹ [water] ᎠᏆᏚᎵᎭ [ᎤᏚᎵᎭ: wants]. ᏩᏙ [thank you].

    Lesson 2
    ========

    ᎩᏟ [dog] ᎠᎹ ᎤᏚᎵᎭ.

    Lesson 3
    ========

    ᎠᎹ [salt] ᎠᏆᏚᎵᎭ. ᏩᏙ [thank you].

    Glossary through lesson 3
    =========================

    ᎠᎹ: salt (from lesson 3, met 1 time)
    ᎠᎹ: water (from lesson 1, met 2 times)
    ᎠᏆᏚᎵᎭ → ᎤᏚᎵᎭ: wants
    ᎣᏍᏓ: good (from lesson 1, met 1 time)
    ᎣᏍᏓ ᏑᎾᎴᎢ: good morning (from lesson 1, met 1 time)
    ᎤᏚᎵᎭ: wants (from lesson 1, met 3 times)
    ᎩᏟ: dog (from lesson 2, met 1 time)
    ᏑᎾᎴᎢ: morning (from lesson 1, met 1 time)
    ᏩᏙ: thank you (from lesson 1, met 2 times)

The examples are there to show the marks, and no speaker has checked them.

| Option | Meaning |
|-|-|
| `--times N` | Give help the first N times that an entry appears. The default is 3. |
| `--absence N` | Give help once more after N lessons in a row without the entry. The default is 3. |
| `--lesson N` | Print only lesson N, with the glossary up to there. Earlier lessons still count. |

To make a handout: `tmp/main --lesson 2 examples/*.txt > handout.txt`.

A mistake in a mark is reported with its file, line and column, and no reader is printed. The exit
code is then 1. It's 2 for a wrong option or a file that can't be read, and 3 if output was lost.

## What's proved, and what's tested
Proved, for any stories once they've been read, and any settings:
- A mark is chosen for help exactly when its entry has appeared fewer than `--times` times before,
  or is back from `--absence` lessons away. So a first appearance always is, and marks of other
  entries make no difference.
- The passages that a reader is made of add up to its story's text, byte for byte. There's help for
  the chosen marks and no others, and each has its own mark's gloss.
- The tally behind the glossary has every entry that appears, with the right count, and no other.

Only tested: reading the marks and reporting mistakes, telling which marks are the same entry,
where help goes, joining the passages and help into the printed page, the glossary's wording, order,
lesson numbers and other spellings, and the options. Whole outputs are compared with a simple model
on generated courses, and the built program is run on 200 lessons of 1,000 marks each.

The program can only read the files that you name. That's enforced as it runs.
