#!/bin/sh
# Plays the built program, $PROGRAM, through a pipe.
set -eu

echo sounds | "$PROGRAM" > out
grep -q 'nasal  *m n ñ ŋ' out
