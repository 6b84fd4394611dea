#!/bin/sh
# Checks that reports without --center or --region are, byte for byte, what they were before there
# were such options. Each sum covers every projection, and is from the program of that time.
set -e

check() {
  expected=$1
  shift
  found=$(
    for name in equirectangular mercator cylindrical-equal-area sinusoidal mollweide equal-earth \
      hammer winkel-tripel azimuthal-equidistant azimuthal-equal-area stereographic orthographic \
      gnomonic; do
      "$PROGRAM" "$name" "$@"
    done | cksum
  )
  echo "$*: $found"
  test "$found" = "$expected"
}

check '3095836530 1302041'
check '3946023903 472435' --spacing 180
check '533583326 11185541' --pole 45,10 --spacing 7
check '2959676951 1720153' --pole -33.9,151.2 --spacing 28
check '2975048721 890964' --pole 0.000001,-179.9999 --spacing 45
check '2028859816 1406717' --pole 30.0004,0.0003

# These put grid points a hair from halfway between two of the turns that the aspect takes off.
check '1006037688 9823006' --pole -28.263216,60.000001 --spacing 7.5
check '4259739001 9662583' --pole 90,135.000001 --spacing 7.5
check '1841040195 3547330' --pole 44.999993,0.00002 --spacing 15
