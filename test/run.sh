#!/bin/sh
# Tests the output and exit codes of the built program, $PROGRAM. It runs in an empty folder.
set -e

"$PROGRAM" mercator > printed.svg
"$PROGRAM" mercator -o saved.svg
cmp printed.svg saved.svg
test "$(grep -c '<ellipse ' saved.svg)" = 55

code=0
"$PROGRAM" mercator --spacing 0 2> error || code=$?
test "$code" = 2
grep -q -- '--spacing.* 0\.25' error

# A refused run makes no file, hidden or not, and leaves an old one as it was.
mkdir maps
echo 'an earlier report' > maps/old.svg
for name in old.svg new.svg; do
  code=0
  "$PROGRAM" orthographic --spacing 0.249999 -o "maps/$name" 2> error || code=$?
  test "$code" = 2
done
test "$(ls -A maps)" = old.svg
test "$(cat maps/old.svg)" = 'an earlier report'
