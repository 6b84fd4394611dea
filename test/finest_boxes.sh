#!/bin/sh
# Runs the finest grid through the built program in twelve boxes that overlap and cover the earth,
# and checks that the comparison has each point once.
set -e

for west in 150 120 90 60 30 0 -30 -60 -90 -120 -150 -180; do
  set -- "$@" --region "-90,$west,90,180"
done

"$PROGRAM" compare --spacing 0.25 "$@" > boxes.csv
test "$(awk -F, '$7 + $8 + $9 == 719 * 1440 + 2' boxes.csv | wc -l)" -eq 13
