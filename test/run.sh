#!/bin/sh
# Runs the built program, $PROGRAM, in an empty folder.
set -eu

printf 'tall\n\n' | "$PROGRAM" --seed 7 > first
printf 'tall\n\n' | "$PROGRAM" --seed 7 > second
cmp first second
grep -q 'seed 7' first
