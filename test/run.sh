#!/bin/sh
# Runs the built program, $PROGRAM.
set -eu

"$PROGRAM" | grep -q 'That rings'
