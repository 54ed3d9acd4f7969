#!/bin/sh
# Plays whole duels against the built program, $PROGRAM. It runs in an empty folder.
set -eu

# This player names every spot from the bottom up, again and again. Creeping up the wall makes for
# the longest routes, and so the largest searches. They press Enter after each pass.
awk 'BEGIN {
  print "bendy"; print "tall"
  for (pass = 0; pass < 6; pass++) {
    for (row = 7; row <= 20; row++)
      for (column = 1; column <= 11; column++) print substr("abcdefghijk", column, 1) row
    print ""
  }
}' > answers

for level in easy normal hard; do
  "$PROGRAM" --seed 7 --level "$level" < answers > first
  "$PROGRAM" --seed 7 --level "$level" < answers > second
  cmp first second
  grep -vx "Press Enter to leave." first | tail -n 2 | head -n 1 | grep -q 'wins\{0,1\} the duel'
done

# A tireless rival can follow the longest routes, and the most tired one has to get through a duel.
for stamina in 1 20; do
  timeout 30 "$PROGRAM" --seed 7 --level hard --rival-stamina "$stamina" < answers > out
  grep -q 'wins\{0,1\} the duel' out
done

# This was the slowest review of 3,000 walls that were played for long routes.
printf '%s\n' strong springy d7 f9 d11 c13 e15 f17 review > answers
timeout 30 "$PROGRAM" --seed 1651 --level easy < answers > out
test "$(grep -c '^Wall 1, turn ' out)" = 6
grep -qx '  Wins: b20, g20' out

# A huge line and bytes that aren't text are just wrong answers.
{ head -c 10000000 /dev/zero | tr '\0' 'x'; printf '\n\377\376\n'; } | "$PROGRAM" > out
test "$(grep -c "isn't one of the choices" out)" = 2

# Input that can't be read, such as a folder, is reported, and exits with 1.
status=0
"$PROGRAM" < . > out 2> error || status=$?
test "$status" = 1
grep -q '^match-my-reach: ' error
