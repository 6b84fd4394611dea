#!/bin/sh
# Runs a half-degree grid through the built program, and counts what comes out.
set -e

"$PROGRAM" mollweide --pole 40.001,10 --spacing 0.5 -o large.svg
ellipses=$(grep -c '<ellipse ' large.svg)
measured=$(sed -n '/<g id="measured"/,/^<\/g>/p' large.svg | grep -c '<text ')
skipped=$(sed -n '/<g id="skipped"/,/^<\/g>/p' large.svg | grep -c '<text ')
test "$measured" = "$ellipses"
test $((ellipses + skipped)) = $((359 * 720 + 2))

# No grid point is on either of the map's poles, so none may be called infinite.
if grep -qE 'NaN|Infinity|infinitely' large.svg; then exit 1; fi
rm large.svg
