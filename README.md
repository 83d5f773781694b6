# readers

Turns annotated stories into a sequence of lessons. Each reader has help beside the words that are
new, drops it as learners meet them again, and brings it back after a long absence. A glossary of
everything so far follows. It was made for a Cherokee language program, and takes syllabary and
Latin spellings alike.

## Marking a story
A story is a plain text file in UTF-8. A mark is `[words|dictionary form|gloss]`.

A word, and one that's already in its dictionary form:

    [ᎠᏆᏚᎵᎭ|ᎤᏚᎵᎭ|wants]    prints as    ᎠᏆᏚᎵᎭ [ᎤᏚᎵᎭ: wants]
    [ᎠᎹ||water]    prints as    ᎠᎹ [water]

A phrase, which may have marks inside it, and part of a word:

    [[ᎣᏍᏓ||good] ᏑᎾᎴᎢ||good morning]    prints as    ᎣᏍᏓ [good] ᏑᎾᎴᎢ [ᎣᏍᏓ ᏑᎾᎴᎢ = good morning]
    [ᎠᎹ||water]Ᏹ    prints as    ᎠᎹᏱ [ᎠᎹ = water]

An *entry* is a dictionary form with a gloss, so `[ᎠᎹ||water]` and `[ᎠᎹ||salt]` are counted
separately. Mark an entry every time, with the same form and gloss, since unmarked words aren't
counted. To print `[`, `]`, `|` or `\`, put a `\` before it.

## Running it
`stet build` writes the program to tmp/main. Name the stories in lesson order. If you use a `*`,
number the files 01, 02 and so on, or else 10 comes before 2.

    tmp/main --times 1 --absence 1 examples/*.txt

prints

    Lesson 1
    ========

    ᎣᏍᏓ [good] ᏑᎾᎴᎢ [morning] [ᎣᏍᏓ ᏑᎾᎴᎢ = good morning]!
    ᎠᎹ [water] ᎠᏆᏚᎵᎭ [ᎤᏚᎵᎭ: wants]. ᏩᏙ [thank you].

    Lesson 2
    ========

    ᎩᏟ [dog] ᎠᎹ ᎤᏚᎵᎭ.

    Lesson 3
    ========

    ᎠᎹ [salt] ᎠᏆᏚᎵᎭ. ᏩᏙ [thank you].

    Glossary through lesson 3
    =========================

    ᎠᎹ: salt (from lesson 3, met 1 time)
    ᎠᎹ: water (from lesson 1, met 2 times)
    ᎠᏆᏚᎵᎭ → ᎤᏚᎵᎭ: wants
    ᎣᏍᏓ: good (from lesson 1, met 1 time)
    ᎣᏍᏓ ᏑᎾᎴᎢ: good morning (from lesson 1, met 1 time)
    ᎤᏚᎵᎭ: wants (from lesson 1, met 3 times)
    ᎩᏟ: dog (from lesson 2, met 1 time)
    ᏑᎾᎴᎢ: morning (from lesson 1, met 1 time)
    ᏩᏙ: thank you (from lesson 1, met 2 times)

The examples are there to show the marks, and no speaker has checked them.

| Option | Meaning |
|-|-|
| `--times N` | Give help the first N times that an entry appears. The default is 3. |
| `--absence N` | Give help once more after N lessons in a row without the entry. The default is 3. |
| `--lesson N` | Print only lesson N, with the glossary up to there. Earlier lessons still count. |

To make a handout: `tmp/main --lesson 2 examples/*.txt > handout.txt`.

A mistake in a mark is reported with its file, line and column, and no reader is printed. The exit
code is then 1. It's 2 for a wrong option or a file that can't be read, and 3 if output was lost.

## What's proved, and what's tested
Proved, for any stories and settings:
- **Reading.** A story's text is its file without the markup or a byte-order mark, byte for byte.
  Every mark is found, even inside a phrase, with the words, dictionary form and gloss that were
  written on it. Only the spacing of those is tidied. A story is refused exactly when it breaks the
  rules for marks, which src/markup.stet sets out.
- **Senses.** Two marks are one entry exactly when their forms and glosses are the same, apart from
  how accents were typed.
- **Which marks have help.** A mark has help exactly when its entry has appeared fewer than
  `--times` times before, or is back from `--absence` lessons away. So a first appearance always
  has, and so does a new gloss for a familiar spelling.
- **Readers.** A reader is its whole story, in order, with nothing added but that help, a heading
  and a last line break if it had none. Each piece of help has its own mark's gloss, and its words
  and dictionary form where they're needed. It goes at the end of the word in which the mark ends,
  so never just before a syllable, a Latin letter, an accent or an apostrophe. Nor does it go just
  before a `:`, `?` or `)`, unless a mark ends there.
- **The glossary.** It has one line for each entry that has been met, with the form, gloss and
  lesson of its first mark, and the right count. It has one for each other spelling of an entry, and
  no more.
- **The command.** It writes the booklet of the files that were named, in their order, with the
  `--times`, `--absence` and `--lesson` that were given. It writes none of it if a story has a
  mistake or can't be read, and never refuses good stories.

Where the proofs stop:
- They're about runs that finish. That no story makes the program crash or hang is only tested.
- A word ends at a space or a dash, less the punctuation before that. A last `:` or `?` that a mark
  stops short of counts as punctuation, even if it was meant as a sign for length or the glottal
  stop.
- They take Stet's libraries as given for reading files and the command line, and for what Unicode
  says of spaces and accents.

Only tested: the order of the glossary's lines, telling when a spelling differs from another only in
case or in how an accent was typed, which mistake is reported and where, the options' names and
defaults, and the exit codes. The whole command is compared with a simple model on generated
courses, which have accents, parts of words, phrases, escapes and `--lesson`. The built program is
run on 200 lessons of 1,000 marks each.

The program can only read the files that you name. That's enforced as it runs.
