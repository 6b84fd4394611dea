#!/bin/sh
# Tests the output and exit codes of the built program, $PROGRAM. It runs in an empty folder.
set -e

"$PROGRAM" mercator > printed.svg
"$PROGRAM" mercator -o saved.svg
cmp printed.svg saved.svg
test "$(grep -c '<ellipse ' saved.svg)" = 55

code=0
"$PROGRAM" mercator --spacing 0 2> error || code=$?
test "$code" = 2
grep -q -- '--spacing.* 0\.25' error

# A refused run makes no file, hidden or not, and leaves an old one as it was.
mkdir maps
echo 'an earlier report' > maps/old.svg
for name in old.svg new.svg; do
  code=0
  "$PROGRAM" orthographic --spacing 0.249999 -o "maps/$name" 2> error || code=$?
  test "$code" = 2
done
test "$(ls -A maps)" = old.svg
test "$(cat maps/old.svg)" = 'an earlier report'

# A warning that can't be written changes neither the CSV nor the exit code.
"$PROGRAM" compare -r 0,150,30,-150 > warned.csv 2> error
grep -q '^tissot: warning: ' error
"$PROGRAM" compare -r 0,150,30,-150 > full.csv 2> /dev/full
"$PROGRAM" compare -r 0,150,30,-150 -o closed.csv 2>&-
cmp warned.csv full.csv
cmp warned.csv closed.csv

# A comparison that can't be printed has its error, and no warning.
code=0
"$PROGRAM" compare -r 0,150,30,-150 > /dev/full 2> error || code=$?
test "$code" = 1
test "$(cat error)" = 'tissot: "standard output": the disk is full'
