#!/bin/sh
# Tries the built program, $PROGRAM. It runs in an empty folder.
set -eu

echo quit | "$PROGRAM" --seed 7 Ann Bo > out
grep -q 'Baker  *owes' out
