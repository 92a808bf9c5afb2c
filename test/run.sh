#!/bin/sh
# Plays the built program, $PROGRAM.
set -eu

# The example in README.md prints what's shown below it.
sed -n '/^    \$ /,/^## /p' "$(dirname "$0")/../README.md" | sed '$d; s/^    //' > example
grep -q ' sings:$' example
head -n 1 example | sed 's/^\$ //; s|tmp/main|"$PROGRAM"|' | sh > out
tail -n +2 example | cmp - out

# A short evening, with a kept word, a whack and an answer.
printf '\nkeep thunder\nwhack ivy 1\nivy\n\nquit\n' | "$PROGRAM" --seed 1 > out
grep -q '^Both must keep: "thunder"' out
grep -q '^    The liquids explode, and my bass is pure thunder.$' out
grep -q "^    You're nothing but thunder; all liquids explode.$" out
grep -q "^Fitz hasn't forgotten the last drum" out
grep -q '^The hammers go quiet. Fitz 0, Ivy 1.' out

# A long night, in which every boast is heard many times over.
for _ in $(seq 100); do
  printf '\nkeep my\nwhack 1\n\nivy\nkeep drum\n\nwhack 4\nwhack the\nfitz\n'
done | "$PROGRAM" --seed 2 > out
grep -q '^The hammers go quiet. Fitz 100, Ivy 100.' out

# A line of a megabyte, and one that isn't UTF-8.
{ printf '\nwhack '; yes my | head -n 350000 | tr '\n' ' '; printf '\nkeep \377\n'; } | "$PROGRAM" > out
grep -q '^No such spot' out
grep -q '^Neither has a dent' out

# A long night of lessons, in which every word is learned, and then remembered on the next drum.
for first in b d f g j k l m p z; do
  for word in "${first}oz" "${first}o-ZA" "ZA-${first}o" "ZA-${first}o-ko" "${first}o-ZA-ki" "${first}o-ki-ZA"; do
    printf 'teach %s\n\nwhack 1\nivy\n\nkeep %s\nwhack 4\n\nfitz\n' "$word" "$(echo "$word" | tr -d -)"
  done
done | "$PROGRAM" --seed 3 > out
test "$(grep -c '^The tuners try it over' out)" -eq 60
test "$(grep -c '^You chalk' out)" -eq 120
grep -q '^The hammers go quiet. Fitz 60, Ivy 60.' out

# The longest word that can be taught, and one of a megabyte.
{ printf 'teach strengths-STRENGTHS-strengths\n\nteach '; yes LA- | head -n 350000 | tr -d '\n'; echo la; } |
  "$PROGRAM" > out
grep -q "'Strengthsstrengthsstrengths' " out
grep -q '^Mark up to three syllables' out

# A word of a megabyte is kept and whacked as if it had no hyphens.
long_orders() {
  word=$(yes "$1" | head -n 350000 | tr -d '\n')la
  printf '\nkeep %s\nwhack %s\n' "$word" "$word"
}
long_orders LA- | "$PROGRAM" --seed 5 > out
long_orders la | "$PROGRAM" --seed 5 | cmp - out

# A long night of second thoughts, in which each round and whack is undone, and then brought back.
for _ in $(seq 100); do
  printf '\n\nundo ivy\nundo ivy\nwhack 1\nundo fitz\nundo fitz\nivy\n\nundo ivy\nfitz\n'
done | "$PROGRAM" --seed 4 > out
test "$(grep -c 'goes back to the earlier verse' out)" -eq 400
test "$(grep -c '^Ivy has no earlier verse' out)" -eq 100
grep -q '^The hammers go quiet. Fitz 100, Ivy 100.' out

# An undo of a megabyte isn't understood, and changes nothing.
{ printf '\n\nundo '; yes ivy | head -n 260000 | tr '\n' ' '; printf '\nshow\n'; } | "$PROGRAM" --seed 4 > out
printf '\n\nundo\nshow\n' | "$PROGRAM" --seed 4 | cmp - out
