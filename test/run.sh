#!/bin/sh
# Runs the built program, $PROGRAM.
set -eu

"$PROGRAM" | grep -c '^\(Fitz\|Ivy\): ' | grep -qx 4
