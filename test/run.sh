#!/bin/sh
# Runs the built program, $PROGRAM, on the example, and on a file that's missing.
set -e
example=$(dirname "$0")/../example

"$PROGRAM" "$example/list.mbox" --drafts "$example/drafts" > out
diff "$example/report.txt" out

"$PROGRAM" "$example/list.mbox" --drafts "$example/drafts" --rulings "$example/rulings.txt" > out
diff "$example/ruled_report.txt" out

# An archive that's given twice has no more messages.
"$PROGRAM" "$example/list.mbox" "$example/list.mbox" --drafts "$example/drafts" > out
diff "$example/report.txt" out

code=0
"$PROGRAM" missing 2> err || code=$?
[ "$code" = 2 ]
grep -q 'no such file or folder' err
