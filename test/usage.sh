#!/bin/sh
# Checks what the built program, PROGRAM, does with a command line.
set -eux

"$PROGRAM" --help >output
grep -q '^usage: one-good-spiral$' output

status=0
"$PROGRAM" x >output 2>errors || status=$?
test "$status" = 2
test ! -s output
grep -q "it doesn't take any operands" errors
