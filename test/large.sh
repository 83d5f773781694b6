#!/bin/sh
# Runs the built program, $PROGRAM, on far more than a course holds, and on awkward shapes.
set -eu

expect_count() {
  count=$(grep -oF -- "$2" out | wc -l)
  [ "$count" -eq "$1" ] || { echo "expected '$2' $1 times, but got $count"; exit 1; }
}

# 200 lessons of 1,000 marks. Five lessons in a row have no entry in common, and then they come
# round again. So all 5,000 entries are always back from a long absence.
awk 'BEGIN {
  for (lesson = 0; lesson < 200; lesson++) {
    file = sprintf("lesson%03d", lesson)
    for (n = 0; n < 1000; n++) printf "[ᎠᎹ%d||water] ᎠᎴ.\n", lesson % 5 * 1000 + n > file
    close(file)
  }
}'
"$PROGRAM" lesson* > out
expect_count 200000 '[water]'
expect_count 5000 'met 40 times'
"$PROGRAM" --absence 5 lesson* > out
expect_count 15000 '[water]'

# Each of those lessons is one paragraph, in which no spelling comes twice.
"$PROGRAM" --no-repeats --times 40 --absence 5 lesson* > out
expect_count 200000 '[water]'

# One word with 100,000 marked parts.
awk 'BEGIN { for (n = 0; n < 100000; n++) printf "[Ꭰ||part]" }' > wide
"$PROGRAM" wide > out
expect_count 3 '[Ꭰ = part]'
expect_count 1 'met 100,000 times'

# Marks nested 100,000 deep.
awk 'BEGIN {
  for (n = 0; n < 100000; n++) printf "["
  printf "ᎠᎹ"
  for (n = 0; n < 100000; n++) printf "||water]"
}' > deep
"$PROGRAM" deep > out
expect_count 1 'ᎠᎹ [water] [water] [water]'
expect_count 1 'met 100,000 times'

# The same two shapes, with --mark-once.
"$PROGRAM" --mark-once wide deep > out
expect_count 2 'met 100,000 times'

# And with --no-repeats, which only takes help from whole words.
"$PROGRAM" --no-repeats --times 100000 wide deep > out
expect_count 100000 '[Ꭰ = part]'
expect_count 1 '[water]'

# A word with 100,000 brackets of its own at each end.
awk 'BEGIN {
  for (n = 0; n < 100000; n++) printf "("
  for (n = 0; n < 100000; n++) printf "a)"
  for (n = 0; n < 100000; n++) printf "(a"
  for (n = 0; n < 100000; n++) printf ")"
}' > brackets
"$PROGRAM" --unmarked brackets > out
expect_count 1 'brackets:1:1: (('
expect_count 200001 ')'  # The last is in "(1 time)".

# 100,000 quoted marks that change sense each time, with no space between them.
awk 'BEGIN { for (n = 0; n < 50000; n++) printf "‘[ᎠᎹ||water]’...‘[ᎠᎹ||salt]’--" }' > quoted
"$PROGRAM" --mark-once --no-repeats --times 50000 quoted > out
expect_count 50000 '’ [ᎠᎹ = water]...'
expect_count 50000 '’ [ᎠᎹ = salt]--'

# Rows of a million dots and a million hyphens.
awk 'BEGIN {
  printf "[a||one]"
  for (n = 0; n < 1000000; n++) printf "."
  printf "a"
  for (n = 0; n < 1000000; n++) printf "-"
  printf "a"
}' > rows
"$PROGRAM" --mark-once rows > out
expect_count 3 'a [one]'

# The first of 200 lessons teaches 5,000 words, and 5,000 phrases that all start with one word. Each
# of the others has 1,000 unmarked words: 250 of those phrases, and 250 words that nothing teaches.
awk 'BEGIN {
  for (n = 0; n < 5000; n++) printf "[ᎣᏍᏓ [Áma%d||water]||good water].\n", n > "once000"
  for (lesson = 1; lesson < 200; lesson++) {
    file = sprintf("once%03d", lesson)
    for (n = 0; n < 250; n++) {
      printf "ᎣᏍᏓ áma%d, áma%d ᎩᏟ%d. ", lesson % 20 * 250 + n, n, lesson * 250 + n > file
    }
    close(file)
  }
}'
"$PROGRAM" --mark-once once* > out
expect_count 4750 'good water (from lesson 1, met 11 times)'
expect_count 250 ': water (from lesson 1, met 209 times)'
"$PROGRAM" --mark-once --no-repeats --times 1000 once* > out
expect_count 54750 'good water]'
expect_count 4750 'good water (from lesson 1, met 11 times)'
"$PROGRAM" --mark-once --unmarked once* > out
expect_count 49750 'once'
expect_count 49750 ': ᎩᏟ'
"$PROGRAM" --unmarked once* > out
expect_count 1 'once001:1:1: ᎣᏍᏓ (49,750 times)'

# A phrase of 1,000 words that nearly fits everywhere, and then 200,000 words that two entries fit.
awk 'BEGIN { for (n = 0; n < 1000; n++) printf "a " }' > same
same=$(awk 'BEGIN { for (n = 0; n < 200; n++) print "same" }')
echo "[$(cat same)b||long]" > long
"$PROGRAM" --mark-once long $same > out
expect_count 1 'long (from lesson 1, met 1 time)'
echo '[a||one]' > one
"$PROGRAM" --mark-once --no-repeats --times 1000000 one $same > out
expect_count 201 '[one]'
expect_count 1 'met 200,001 times'
echo '[a||one] [a||two]' > senses
code=0
"$PROGRAM" --mark-once senses $same 2> out || code=$?
[ "$code" -eq 1 ]
expect_count 200000 '[a: one] or [a: two]'

# And 100,000 phrases that stop short of their last word's colon.
awk 'BEGIN { printf "[a b||one] [b:||two]"; for (n = 0; n < 100000; n++) printf " a b:" }' > colons
code=0
"$PROGRAM" --mark-once colons 2> out || code=$?
[ "$code" -eq 1 ]
expect_count 100000 '[a b: one] or [b:: two]'
