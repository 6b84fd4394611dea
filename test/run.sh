#!/bin/sh
# Tests the output and exit codes of the built program, $PROGRAM. It runs in an empty folder.
set -e

"$PROGRAM" mercator > printed.svg
"$PROGRAM" mercator -o saved.svg
cmp printed.svg saved.svg
test "$(grep -c '<ellipse ' saved.svg)" = 55

code=0
"$PROGRAM" mercator --spacing 0 2> error || code=$?
test "$code" = 2
grep -q 'must be more than 0' error
