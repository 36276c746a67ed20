#!/bin/sh
# Tries the built program, $PROGRAM. It runs in an empty folder.
set -eu

"$PROGRAM" --seed 7 > out
grep -q 'Baker  *owes' out
