# readers

This program turns a teacher's stories into a sequence of lessons. You mark words with their
meanings, and it prints a reader for each story, with help beside the words that are new. The help
fades as learners meet a word again, and comes back after a long absence. A glossary of everything
so far follows. The program was made for teachers of Cherokee, and takes syllabary and Latin
spellings alike.

## A first story
Save these two lines as story.txt, in plain text with UTF-8. Each mark in them has the shape
`[words|dictionary form|gloss]`, and a gloss is a short English meaning.

    [ᎩᏟ||dog] [ᎠᎹ||water] [ᎤᏚᎵᎭ||wants].
    [ᎠᎹ||water] [ᎠᏆᏚᎵᎭ|ᎤᏚᎵᎭ|wants]. [ᏩᏙ||thank you].

In this folder, build the program once, and then run it on the story.

    stet build
    tmp/main --times 1 story.txt

The second command prints the reader and its glossary.

    Lesson 1
    ========

    ᎩᏟ [dog] ᎠᎹ [water] ᎤᏚᎵᎭ [wants].
    ᎠᎹ ᎠᏆᏚᎵᎭ. ᏩᏙ [thank you].

    Glossary through lesson 1
    =========================

    ᎠᎹ: water (from lesson 1, met 2 times)
    ᎠᏆᏚᎵᎭ → ᎤᏚᎵᎭ: wants
    ᎤᏚᎵᎭ: wants (from lesson 1, met 2 times)
    ᎩᏟ: dog (from lesson 1, met 1 time)
    ᏩᏙ: thank you (from lesson 1, met 1 time)

`--times 1` gives help only the first time, so "water" and "wants" have none in the second line.
Without it, they'd have help three times. The stories here are only meant to show the marks, and no
speaker has checked them.

## Marking a story
Give a word's dictionary form between the bars, or leave that empty if the word is already in it.

    [ᎠᏆᏚᎵᎭ|ᎤᏚᎵᎭ|wants]    prints as    ᎠᏆᏚᎵᎭ [ᎤᏚᎵᎭ: wants]
    [ᎠᎹ||water]    prints as    ᎠᎹ [water]

You can also mark a phrase, which may have marks inside it, or part of a word.

    [[ᎣᏍᏓ||good] ᏑᎾᎴᎢ||good morning]    prints as    ᎣᏍᏓ [good] ᏑᎾᎴᎢ [ᎣᏍᏓ ᏑᎾᎴᎢ = good morning]
    [ᎠᎹ||water]Ᏹ    prints as    ᎠᎹᏱ [ᎠᎹ = water]

An *entry* is a dictionary form with a gloss, so `[ᎠᎹ||water]` and `[ᎠᎹ||salt]` are counted
separately, as are "dog" and "a dog". Unmarked words aren't counted, so mark an entry every time,
with the same form and gloss, or else use `--mark-once`. To print `[`, `]`, `|` or `\`, put a `\`
before it.

## Making a course
Each story is a lesson, so name the files in lesson order. If you use a `*`, number them 01, 02 and
so on, or else 10 comes before 2. The folder examples/ has a course of three short stories.

    tmp/main --times 1 --absence 1 examples/*.txt

That prints the readers below. "Thank you" has help again in lesson 3, after a lesson without it.

    Lesson 1
    ========

    ᎣᏍᏓ [good] ᏑᎾᎴᎢ [morning] [ᎣᏍᏓ ᏑᎾᎴᎢ = good morning]!
    ᎠᎹ [water] ᎠᏆᏚᎵᎭ [ᎤᏚᎵᎭ: wants]. ᏩᏙ [thank you].

    Lesson 2
    ========

    ᎩᏟ [dog] ᎠᎹ ᎤᏚᎵᎭ.

    Lesson 3
    ========

    ᎠᎹ [salt] ᎠᏆᏚᎵᎭ. ᏩᏙ [thank you].

    Glossary through lesson 3
    =========================

    ᎠᎹ: salt (from lesson 3, met 1 time)
    ᎠᎹ: water (from lesson 1, met 2 times)
    ᎠᏆᏚᎵᎭ → ᎤᏚᎵᎭ: wants
    ᎣᏍᏓ: good (from lesson 1, met 1 time)
    ᎣᏍᏓ ᏑᎾᎴᎢ: good morning (from lesson 1, met 1 time)
    ᎤᏚᎵᎭ: wants (from lesson 1, met 3 times)
    ᎩᏟ: dog (from lesson 2, met 1 time)
    ᏑᎾᎴᎢ: morning (from lesson 1, met 1 time)
    ᏩᏙ: thank you (from lesson 1, met 2 times)

These are all the options.

| Option | Meaning |
|-|-|
| `--times N` | Give help the first N times that an entry appears. The default is 3. |
| `--absence N` | Give help once more after N lessons in a row without the entry. The default is 3. |
| `--lesson N` | Print only lesson N, with the glossary up to there. Earlier lessons still count. |
| `--mark-once` | Recognize unmarked words and phrases from the marks that you wrote. |
| `--no-repeats` | Leave out help that repeats the latest help for its spelling in that paragraph. |
| `--unmarked` | List the words that still need a mark, in place of the readers and the glossary. |

To make a handout, run `tmp/main --lesson 2 examples/*.txt > handout.txt`.

A mistake in a mark is reported with its file, line and column, and no reader is printed, even if
the mistake comes after the lesson that `--lesson` names. The exit code is then 1. It's 2 for a
wrong option or a file that can't be read, and 3 if output was lost.

## Marking a word once
With `--mark-once`, a mark on whole words teaches their spelling, for all of that story and every
later one. Wherever that spelling stands as whole words, it's helped and counted as if you had
marked it there.

- Case, and whether an accent was typed as one character or two, make no difference. Punctuation
  inside the mark has to be there, so `[ama:||salt]` doesn't teach `ama`.
- A mark on part of a word teaches nothing, and a dictionary form isn't taught unless it was marked.
- A phrase may run over a line, but not over a blank one. Taught words inside it count too, and so
  does each of two phrases that overlap.
- Your marks win. Nothing that one of them touches is recognized, except inside a longer phrase.

**A new sense that you leave unmarked gets the old gloss,** since the program can't know. If ᎠᎹ has
only been marked as "water", an unmarked ᎠᎹ that means "salt" is glossed "water".

Once a spelling has two entries, the program won't choose between them, so mark it every time from
the start of that story on. Each place that you haven't is reported as a mistake:

    02.txt:2:13: ᎠᎹ needs a mark here, since it could be [ᎠᎹ: water] or [ᎠᎹ: salt]

So is an unmarked `ama:`, if `ama` and `ama:` have different entries. So is a phrase that would stop
just short of a `:` or `?`, if its last word would be recognized with that sign as another entry:
`osda ama:`, after `[osda ama||good water]` and `[ama:||salt]`. Mark either the phrase or the word.
The reverse is no mistake, so `ama` is recognized inside a taught `gado ama?`.

## Not repeating help
With `--no-repeats`, a word or phrase has no help if the latest help for its spelling in that
paragraph was for the same entry. It works with or without `--mark-once`, and treats marked and
recognized words alike.

    ᏩᏙ [thank you], ᏩᏙ, ᏩᏙ!
    ᎠᎹ [water], ᎠᎹ, ᎠᎹ [salt], ᎠᎹ [water].

- A paragraph ends at a blank line or at the end of its story.
- Case, spacing and how an accent was typed make no difference. Another inflection is another
  spelling, and a phrase isn't the same spelling as a word inside it.
- Help for part of a word stays, and doesn't count as help for that spelling.
- A word whose help is left out still counts for `--times`, `--absence` and the glossary.

## Finding what's left to mark
`--unmarked` prints a line for each spelling that no mark covers any of, in order of first
appearance, with where that is and how often it's left unmarked:

    02.txt:3:14: ᎩᏟ (2 times)

Add `--mark-once` to leave out what's recognized, or `--lesson N` to look at only that story. Words
with no letter or syllable, such as numbers, aren't listed.

A last `:` or `?` is punctuation here. A round bracket right beside a word is part of it if its
partner is inside the word, so `tsalag(i)` and `(a)ma` are listed whole, and `(ama)` as `ama`.

## Fine points
Help leaves out a dictionary form that differs from the words only in how accents were typed. One
that differs in case is given.

A word ends at a space, a dash or an ellipsis. An ellipsis (`…`, or three or more dots in a row), or
two or more hyphens in a row, is treated just as an em dash is. One hyphen, one or two dots, a `/`
or a `,` between letters leaves one word.

A line with only spaces on it is blank.

A mark that you write is on *whole words* if all that it leaves out of them is punctuation and
single quotes (`‘`, `’` or `'`). That goes for `--mark-once` and `--no-repeats`. The program can't
tell a quote from a glottal stop, so help comes after it, and an unmarked `‘ᎠᎹ’` isn't recognized as
ᎠᎹ.

    ‘[ᎠᎹ||salt]’    prints as    ‘ᎠᎹ’ [ᎠᎹ = salt]

## Limits
- A line ends with LF or CR LF. A story saved with "CR only" line endings counts as one line, and so
  as one paragraph.
- In the glossary, a phrase sorts as if its spaces came before any letter, so `— wado` heads it.
- `--mark-once` glosses an English word that matches a taught spelling. After `[a||he]`, the title
  `a story` prints as `a [he] story`.
- A mark inside a taught phrase stops that phrase being recognized there, even if you were asked for
  that mark. To keep the phrase, mark it too.
- Two phrases that disagree about a `:` or `?` both count, as any two that overlap do. If
  `gado osda ama` and `osda ama:` are taught, an unmarked `gado osda ama:` gets both, and you aren't
  asked for a mark.
- An empty file is a lesson, so keep handouts out of the stories' folder.

## What's proved, and what's tested
The compiler has proved these statements, for any stories and settings.
- **Reading.** A story's text is its file without the markup or a byte-order mark, byte for byte.
  Every mark is found, even inside a phrase, with the words, dictionary form and gloss that were
  written on it. Only the spacing of those is tidied. A story is refused exactly when it breaks the
  rules for marks, which src/markup.stet sets out.
- **Senses.** Two marks are one entry exactly when their forms and glosses are the same, apart from
  how accents were typed.
- **Which marks have help.** A mark is due help exactly when its entry has appeared fewer than
  `--times` times before, or is back from `--absence` lessons away. So a first appearance always
  is, and so is a new gloss for a familiar spelling. Without `--no-repeats`, just those have help.
- **Repeats.** `--no-repeats` only takes help away, and what's left has the same wording and place.
  A word or phrase loses its help exactly when the latest help for its spelling in that paragraph
  was for the same entry. So it never does after help for another sense, or if its entry is new or
  back from `--absence` lessons away. Help for part of a word stays, and takes none away. The
  story's text and the glossary's lines are the same as without the option.
- **Readers.** A reader is its whole story, in order, with nothing added but that help, a heading
  and a last line break if it had none. Each piece of help has its own mark's gloss, and its words
  and dictionary form where they're needed. It goes at the end of the word in which the mark ends,
  so never just before a syllable, a Latin letter, an accent, an apostrophe or a single hyphen. Nor
  does it go just before a `:`, `?` or `)`, unless a mark or a recognized word ends there. No word
  runs on over a dash or an ellipsis, however that was typed.
- **The glossary.** It has one line for each entry that has been met, with the form, gloss and
  lesson of its first mark, and how many marks it has had. It has one for each other spelling of an
  entry, and no more.
- **Recognized words.** `--mark-once` keeps a story's text and your marks. Each word or phrase that
  it recognizes becomes one more mark, so all that's said above of help, readers and the glossary
  holds for it. It's always whole words that none of your marks touches, except a longer phrase
  around them. It gets the form and gloss that you gave that spelling, in that story or an earlier
  one, and only if you've given the spelling no other entry by then. A mark counts for that even if
  it leaves out punctuation or single quotes.
- **Later stories.** Adding one never changes an earlier reader, though a mistake in it stops the
  run.
- **The command.** Unless it's given `--unmarked`, it prints the readers and glossary of the files
  that you named, in their order, with the options that you gave. It prints none if a mark is wrong,
  a story can't be read, or `--mark-once` asks for a mark. It refuses stories for no other reason.

The proofs have these limits.
- They're about runs that finish. That no story makes the program crash or hang is only tested.
- A word ends at a space, a dash or an ellipsis, less the punctuation before that. A last `:` or `?`
  that a mark stops short of counts as punctuation, even if it was meant as a sign for length or the
  glottal stop. **`--mark-once` can stop short of one by itself:** if you've only taught `ama`, an
  unmarked `ama:` prints as `ama [water]:`.
- They take Stet's libraries as given for reading files and the command line, and for what Unicode
  says of spaces and accents.

These things are only tested, on examples and on generated stories.
- The program tells when two spellings are the same. `--mark-once`, `--no-repeats`, `--unmarked` and
  the glossary's other spellings all rely on that.
- `--mark-once` finds every taught word and phrase, counts each once, and finds no phrase across a
  blank line. The proofs about help and counts cover only what it has found.
- `--mark-once` asks for a mark wherever two entries fit, as with `ama` and `ama:` or with
  `osda ama` and `ama:`, and nowhere else.
- The glossary's lines are in the right order, and so is help at one place with `--mark-once`.
- `--unmarked` lists the right words, and the right mistake is reported at the right place.
- `--no-repeats` changes neither that list nor the wording of a mistake.
- The options' names and defaults, and the exit codes, are as this page says.

The tests compare the program with slow, simple models on generated courses, which have accents,
parts of words, phrases, escapes and `--lesson`. The models are the files in src/ whose names end in
`_model.tests`. The tests also run the built program on 200 lessons of 1,000 words, plainly and with
each of `--mark-once`, `--no-repeats` and `--unmarked`. To check it all, run `stet prove --thorough`
and then `stet test --thorough --scripts`.

The program can only read the files that you name. That's enforced as it runs.
