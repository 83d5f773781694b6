# Reviews

## 2027-01-07, of 57980a6
One small bug, and four things for the owner to decide.

### What was tried
- 20,000 generated courses, with all six options, against a throwaway model in Python. They had
  nested phrases, parts of words, signs, accents, both cases of the syllabary, escapes and CR LF.
  Every reader, glossary line, `--unmarked` list and place that two entries fit agreed.
- By hand: overlapping phrases, brackets, quotes within quotes, ways to type a glottal stop, other
  line endings, invisible characters, unbalanced marks, UTF-16, and a file cut off in a character.
- Links, pipes, odd file names, a story named twice, a reader fed back in, a full disk, and 5,000
  stories with only 256 open files allowed.
- Speed on 200 lessons of 1,000 words, also as songs, with no spaces, and with each sentence or story
  marked as a phrase. The slowest run took 2.1 s. One phrase around 50,000 marks took 4.4 s.

### Bug: a carriage return by itself doesn't end a line
This only affects a story saved with "CR only" line endings. LF and CR LF are right. Such a story is
accepted without warning, and NOTES.md says only that line endings are kept. Each right answer below
is what the program gives for the same story with `\n` or `\r\n`.

    printf '[ᏩᏙ||thank you]\r\r[ᏩᏙ||thank you]\r' > 1.txt; tmp/main --no-repeats 1.txt

Both words should have help, since "a paragraph ends at a blank line" (README.md). The second is
bare. The whole story counts as one paragraph.

    printf '[osda sunalei||good morning]\rosda\r\rsunalei\r' > 1.txt; tmp/main --mark-once 1.txt

The phrase should be met once, since it may not run over a blank line (README.md). The last `sunalei`
gets `[osda sunalei = good morning]`, and the glossary says "met 2 times".

    printf 'ama\rgili\r[ama|water]\r' > 1.txt; tmp/main 1.txt

The mistake should be reported at `1.txt:3:1` (NOTES.md, rule 7). It's reported at `1.txt:1:10`.
`--unmarked` puts every word on line 1 too.

### For the owner to decide
Each of these follows a ticket or NOTES.md, but could mislead a learner with no warning.

1. **`--mark-once` can take the length sign off a word, and gloss it as another word.** With only
   `ama` taught, `[ama||water] ama:` prints `ama [water] ama [water]:`, and `--mark-once --unmarked`
   doesn't list `ama:`. It happens even where the teacher showed that the sign is in the spelling:
   - `[ama||water] [gili ama:||salty dog]` prints `gili ama [water]: [gili ama: = salty dog]`.
   - After `[ama:||salt] [osda ama||good water]`, an unmarked `osda ama:` prints
     `osda ama [osda ama = good water]: [salt]`. The colon is read both ways, and both entries count.

   Should those two keep the word whole, or ask for a mark? Rule 1 says that help never cuts a word.
2. **`--no-repeats` can leave one sense looking like another.** With `[ᎠᎹ||salt]` in lesson 1,
   `[ᎠᎹ||water] [ᎠᎹ||salt]` in lesson 2 prints `ᎠᎹ [water] ᎠᎹ`, on only the second meeting with "salt".
   This is the open question in NOTES.md.
3. **With `--mark-once`, an unmarked word gets the taught gloss whatever it means.** README.md warns
   of a new sense, but it goes for English too. After `[a||he]`, the title `a story about a dog`
   prints `a [he] story about a [he] dog`, and uses up the entry's help. There's no way to say that
   a word is to be left alone.
4. **An empty file is a lesson, even if it's the output file.** In a folder with bear.txt and
   rabbit.txt, run `tmp/main --lesson 2 *.txt > handout.txt` twice. The second time, the emptied
   handout.txt is lesson 2, so the handout has no story, and the exit code is 0. Numbered stories
   sort before it and keep their places. Should an empty story get a warning?
