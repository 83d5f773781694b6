# Reviews

## 2027-01-07, of 57980a6
One small bug, and four things for the owner to decide.

### What was tried
- 20,000 generated courses, with all six options, against a throwaway model in Python. They had
  nested phrases, parts of words, signs, accents, both cases of the syllabary, escapes and CR LF.
  Every reader, glossary line, `--unmarked` list and place that two entries fit agreed.
- By hand: overlapping phrases, brackets, quotes within quotes, ways to type a glottal stop, other
  line endings, invisible characters, unbalanced marks, UTF-16, and a file cut off in a character.
- Links, pipes, odd file names, a story named twice, a reader fed back in, a full disk, and 5,000
  stories with only 256 open files allowed.
- Speed on 200 lessons of 1,000 words, also as songs, with no spaces, and with each sentence or story
  marked as a phrase. The slowest run took 2.1 s. One phrase around 50,000 marks took 4.4 s.

### Bug: a carriage return by itself doesn't end a line
This only affects a story saved with "CR only" line endings. LF and CR LF are right. Such a story is
accepted without warning, and NOTES.md says only that line endings are kept. Each right answer below
is what the program gives for the same story with `\n` or `\r\n`.

    printf '[ᏩᏙ||thank you]\r\r[ᏩᏙ||thank you]\r' > 1.txt; tmp/main --no-repeats 1.txt

Both words should have help, since "a paragraph ends at a blank line" (README.md). The second is
bare. The whole story counts as one paragraph.

    printf '[osda sunalei||good morning]\rosda\r\rsunalei\r' > 1.txt; tmp/main --mark-once 1.txt

The phrase should be met once, since it may not run over a blank line (README.md). The last `sunalei`
gets `[osda sunalei = good morning]`, and the glossary says "met 2 times".

    printf 'ama\rgili\r[ama|water]\r' > 1.txt; tmp/main 1.txt

The mistake should be reported at `1.txt:3:1` (NOTES.md, rule 7). It's reported at `1.txt:1:10`.
`--unmarked` puts every word on line 1 too.

### For the owner to decide
Each of these follows a ticket or NOTES.md, but could mislead a learner with no warning.

1. **`--mark-once` can take the length sign off a word, and gloss it as another word.** With only
   `ama` taught, `[ama||water] ama:` prints `ama [water] ama [water]:`, and `--mark-once --unmarked`
   doesn't list `ama:`. It happens even where the teacher showed that the sign is in the spelling:
   - `[ama||water] [gili ama:||salty dog]` prints `gili ama [water]: [gili ama: = salty dog]`.
   - After `[ama:||salt] [osda ama||good water]`, an unmarked `osda ama:` prints
     `osda ama [osda ama = good water]: [salt]`. The colon is read both ways, and both entries count.

   Should those two keep the word whole, or ask for a mark? Rule 1 says that help never cuts a word.
2. **`--no-repeats` can leave one sense looking like another.** With `[ᎠᎹ||salt]` in lesson 1,
   `[ᎠᎹ||water] [ᎠᎹ||salt]` in lesson 2 prints `ᎠᎹ [water] ᎠᎹ`, on only the second meeting with "salt".
   This is the open question in NOTES.md.
3. **With `--mark-once`, an unmarked word gets the taught gloss whatever it means.** README.md warns
   of a new sense, but it goes for English too. After `[a||he]`, the title `a story about a dog`
   prints `a [he] story about a [he] dog`, and uses up the entry's help. There's no way to say that
   a word is to be left alone.
4. **An empty file is a lesson, even if it's the output file.** In a folder with bear.txt and
   rabbit.txt, run `tmp/main --lesson 2 *.txt > handout.txt` twice. The second time, the emptied
   handout.txt is lesson 2, so the handout has no story, and the exit code is 0. Numbered stories
   sort before it and keep their places. Should an empty story get a warning?

## 2027-01-07, a second review, of d90ecae
The code is the same as above, so the bug with "CR only" is still there. This review looked
elsewhere, and found two more small bugs, and three things for the owner to decide.

### What was tried
- Every Unicode character, in and beside a mark, plainly and with `--mark-once`, `--no-repeats` and
  `--unmarked`. Nothing crashed, and the story was always printed exactly.
- 18,784 Latin and Cherokee letters with tone marks, in each case and typed each way. `--mark-once`
  matched them all, except the dotless `ı` with `I`, which Unicode doesn't pair.
- All 137,257 texts of up to six characters from `[ ] | \`, a syllable, a space and a line break.
  Nothing crashed, and each mistake pointed at a sign of the markup.
- 457 single typos in a story's markup. The 30 that were accepted still had well-formed marks.
- By hand: the glossary's order, punctuation with no space around it, marks on the very same words,
  mending a place that two entries fit, options such as `--lesson 08`, and closed input and output.
- Speed: 3,000 lessons took 3.3 s, and one story of a million words 2.8 s. The slowest was far from
  real use: 200,000 copies of one word, with 16 taught phrases fitting everywhere (9.8 s, 861 MB).

### Bug: a phrase that starts with punctuation and a space goes to the top of the glossary

    printf '[ama||water] [… ᎠᎴ||and] [— wado||thanks]\n' > 1.txt; tmp/main 1.txt

The order should be `ama`, `— wado`, `… ᎠᎴ`, since the glossary has "Latin words from a to z … and
then the syllabary" (NOTES.md). That's the order for `…ᎠᎴ` and `—wado`, with no space. The program
lists `— wado`, `… ᎠᎴ`, `ama`, so a learner won't find those two under their words. Likewise
`osda - wado` comes before `osda ama`, though `osda, wado` comes after it.

### Bug: an accent that's typed the other way makes help repeat the word as its dictionary form

    printf '[\303\241ma||salt] a\314\201ma\n' > 1.txt; tmp/main --mark-once 1.txt

Both words are `áma`, with the accent as one character and then as two. The reader should be
`áma [salt] áma [salt]`, as it is when both are typed alike. README.md shows help without a form for
a word that's "already in its dictionary form", and says that how an accent was typed makes no
difference. The program prints `áma [salt] áma [áma: salt]`, as if the second were an inflection, and
the teacher can't see why. Without `--mark-once`, `[a\314\201ma|\303\241ma|salt]` does the same.
Counts and the glossary are right.

### For the owner to decide
These go on from the four above. Each follows a ticket or NOTES.md, but gives no warning.

5. **A second sense that's marked in single quotes is ignored, so `--mark-once` gives the first.**
   `[ᎠᎹ||water] ‘[ᎠᎹ||salt]’ ᎠᎹ` glosses the last ᎠᎹ as "water", exits with 0, and leaves nothing for
   `--unmarked` to list. With `“ ”`, it asks for a mark there. The teacher did mark both senses, and
   rule 8 says that the program never guesses between two. But a single quote is part of its word,
   so that mark teaches nothing. Should `‘`, with the `’` that closes it, be punctuation?
6. **Two words with only `...`, `…`, `--`, `/` or `,` between them are one word.** In
   `[ᏩᏙ||thank you]...ᎩᏟ`, the ᎩᏟ gets no help and isn't counted, even if it was taught, and
   `--unmarked` doesn't list it. That's the missed word that `--unmarked` is meant to catch. The mark
   on ᏩᏙ teaches nothing, as in 5, and `--no-repeats` never leaves its help out. Should an ellipsis
   or `--` end a word, as a dash does?
7. **Marking the word that the program asks for can switch off the phrase around it.** Lesson 1 is
   `[[ᎣᏍᏓ||good] [ᎠᎹ||water]||good water] [ᎠᎹ||salt]`, and lesson 2 is `ᎣᏍᏓ ᎠᎹ`. `--mark-once` says that
   ᎠᎹ needs a mark. With `ᎣᏍᏓ [ᎠᎹ||water]`, the run passes, but "good water" has no help in lesson 2
   and isn't counted, and `--mark-once --unmarked` lists nothing. The ticket says that written marks
   win. Should a phrase still be recognized around a mark on some of its whole words, or should the
   message say to mark the phrase too?
