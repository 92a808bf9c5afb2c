#!/bin/sh
# Plays the built program, $PROGRAM.
set -eu

# The example in README.md.
printf '\nkeep thunder\nwhack ivy 1\nivy\n\nquit\n' | "$PROGRAM" --seed 1 > out
grep -q '^Both must keep: "thunder"' out
grep -q '^    The liquids explode, and my bass is pure thunder.$' out
grep -q "^    You're nothing but thunder; all liquids explode.$" out
grep -q "^Fitz hasn't forgotten the last drum" out
grep -q '^The hammers go quiet. Fitz 0, Ivy 1.' out

# A long night, in which every boast is heard many times over.
for _ in $(seq 100); do
  printf '\nkeep my\nwhack 1\n\nivy\nkeep drum\n\nwhack 4\nwhack the\nfitz\n'
done | "$PROGRAM" --seed 2 > out
grep -q '^The hammers go quiet. Fitz 100, Ivy 100.' out

# A line of a megabyte, and one that isn't UTF-8.
{ printf '\nwhack '; yes my | head -n 350000 | tr '\n' ' '; printf '\nkeep \377\n'; } | "$PROGRAM" > out
grep -q '^No such spot' out
grep -q '^Neither has a dent' out
