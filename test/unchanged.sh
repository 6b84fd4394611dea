#!/bin/sh
# Checks that reports without --center or --region are, byte for byte, what they were before there
# were such options. Each sum covers every projection, and is from the program of that time.
set -e

names='equirectangular mercator cylindrical-equal-area sinusoidal mollweide equal-earth hammer
  winkel-tripel azimuthal-equidistant azimuthal-equal-area stereographic orthographic gnomonic'

check() {
  expected=$1
  shift
  found=$(for name in $names; do "$PROGRAM" "$name" "$@"; done | cksum)
  echo "$*: $found"
  test "$found" = "$expected"
}

check_without() (
  for name in $1; do names=$(printf '%s\n' $names | grep -vx "$name"); done
  shift
  check "$@"
)

check '3095836530 1302041'
check '3946023903 472435' --spacing 180
check '533583326 11185541' --pole 45,10 --spacing 7
check '2959676951 1720153' --pole -33.9,151.2 --spacing 28
check '2975048721 890964' --pole 0.000001,-179.9999 --spacing 45

# Mollweide's figures this near its pole have been corrected since. model.py checks them.
check_without mollweide '1304992646 1291493' --pole 30.0004,0.0003

# These put grid points a hair from halfway between two of the turns that the aspect takes off.
check '1006037688 9823006' --pole -28.263216,60.000001 --spacing 7.5
check '4259739001 9662583' --pole 90,135.000001 --spacing 7.5
check '1841040195 3547330' --pole 44.999993,0.00002 --spacing 15

# These are from before a region could have several boxes, and cover the comparison too.
names="$names compare"
check '1229839354 2493735' --center 45,-115 --spacing 20
check '816378243 2285969' --region 35,-10,70,40 --center 52,15 --spacing 5
check '262678403 1738742' --region -50,160,-10,-170 --spacing 10
check '2481752349 1377612' --region -90,-180,90,180 --pole 45,10
check '2366327454 828530' --region 80,10,90,20
check '1976723121 2061442' --region 30,30,30.25,30 --center 20,40 --spacing 0.25
