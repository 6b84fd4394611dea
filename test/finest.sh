#!/bin/sh
# Runs the finest grid through the built program, and counts what comes out. It's 670 MB, so it
# isn't saved.
set -e

counts=$("$PROGRAM" mercator --spacing 0.25 | LC_ALL=C awk '
  NR == 1 { split($0, quoted, "\""); if (quoted[6] > 2 * quoted[4]) print "The page is too long." }
  /^<g id="/ { split($0, quoted, "\""); group = quoted[2]; next }
  /^<\/g>/ { group = "" }
  group != "" { entries[group]++ }
  END { print entries["ellipses"], entries["measured"], entries["skipped"], $0 }
')

# The frame holds 681 parallels, and each loses its point on the seam.
drawn=$((681 * 1439))
test "$counts" = "$drawn $drawn $((719 * 1440 + 2 - drawn)) </svg>"
