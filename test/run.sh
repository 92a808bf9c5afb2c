#!/bin/sh
# Runs the built program, $PROGRAM.
set -eu

"$PROGRAM" | grep -q '^[A-Z].*\. [A-Z].*\.$'
