#!/bin/sh
# Runs the built program, $PROGRAM, on far more than a course holds, and on awkward shapes.
set -eu

expect_count() {
  count=$(grep -oF -- "$2" out | wc -l)
  [ "$count" -eq "$1" ] || { echo "expected '$2' $1 times, but got $count"; exit 1; }
}

# 200 lessons of 1,000 marks. Five lessons in a row have no entry in common, and then they come
# round again. So all 5,000 entries are always back from a long absence.
awk 'BEGIN {
  for (lesson = 0; lesson < 200; lesson++) {
    file = sprintf("lesson%03d", lesson)
    for (n = 0; n < 1000; n++) printf "[ᎠᎹ%d||water] ᎠᎴ.\n", lesson % 5 * 1000 + n > file
    close(file)
  }
}'
"$PROGRAM" lesson* > out
expect_count 200000 '[water]'
expect_count 5000 'met 40 times'
"$PROGRAM" --absence 5 lesson* > out
expect_count 15000 '[water]'

# One word with 100,000 marked parts.
awk 'BEGIN { for (n = 0; n < 100000; n++) printf "[Ꭰ||part]" }' > wide
"$PROGRAM" wide > out
expect_count 3 '[Ꭰ = part]'
expect_count 1 'met 100,000 times'

# Marks nested 100,000 deep.
awk 'BEGIN {
  for (n = 0; n < 100000; n++) printf "["
  printf "ᎠᎹ"
  for (n = 0; n < 100000; n++) printf "||water]"
}' > deep
"$PROGRAM" deep > out
expect_count 1 'ᎠᎹ [water] [water] [water]'
expect_count 1 'met 100,000 times'
