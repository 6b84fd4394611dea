#!/bin/sh
# Compares the projections on the finest grid, and checks that each accounts for every point.
set -e

"$PROGRAM" compare --spacing 0.25 > finest.csv
test "$(awk -F, '$7 + $8 + $9 == 719 * 1440 + 2' finest.csv | wc -l)" -eq 13

# Mercator's frame holds 681 parallels. It hides 38, and loses the poles and the rest of its seam.
grep -q "^mercator,.*,$((681 * 1439)),$((38 * 1440)),$((681 + 2))$" finest.csv
