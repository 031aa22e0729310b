#!/bin/sh
# Runs the built program, $PROGRAM, on one message and on a file that's missing.
set -e

printf 'From: ann@example.org\nSubject: Retry timer\n\nHello\n' > one.eml
"$PROGRAM" one.eml > out
grep -q 'Retry timer' out

code=0
"$PROGRAM" missing 2> err || code=$?
[ "$code" = 2 ]
grep -q 'no such file or folder' err
