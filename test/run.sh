#!/bin/sh
# Plays the built program, $PROGRAM.
set -eu

printf '\nivy\nquit\n' | "$PROGRAM" > out
grep -q '^Ivy sings:' out
grep -q '^The hammers go quiet. Fitz 0, Ivy 1.' out
