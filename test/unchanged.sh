#!/bin/sh
# Checks that reports without --center or --region are, byte for byte, what they were before there
# were such options. Each sum covers every projection, and is from the program of that time.
set -e

names='equirectangular mercator cylindrical-equal-area sinusoidal mollweide equal-earth hammer
  winkel-tripel azimuthal-equidistant azimuthal-equal-area stereographic orthographic gnomonic'

check() {
  expected=$1
  shift
  found=$(for name in $names; do "$PROGRAM" "$name" "$@"; done | cksum)
  echo "$*: $found"
  test "$found" = "$expected"
}

check_without() (
  names=$(printf '%s\n' $names | grep -vx "$1")
  shift
  check "$@"
)

# The gnomonic page was too long to print, and its rows have moved. The second sum covers its
# picture, and the words and the order of its rows.
check_with_long_page() {
  others=$1
  content=$2
  shift 2
  check_without gnomonic "$others" "$@"
  found=$("$PROGRAM" gnomonic "$@" |
    sed -n -e '/^<svg id="map"/,/<\/svg>/p' -e '/^<g id="measured"/,/^<\/g>/s/<[^>]*>/ /gp' \
      -e '/^<g id="skipped"/,/^<\/g>/s/<[^>]*>/ /gp' | tr -s ' ' | cksum)
  test "$found" = "$content"
}

check '3095836530 1302041'
check '3946023903 472435' --spacing 180
check_with_long_page '2754719832 10680916' '1822677217 208576' --pole 45,10 --spacing 7
check '2959676951 1720153' --pole -33.9,151.2 --spacing 28
check '2975048721 890964' --pole 0.000001,-179.9999 --spacing 45

# Mollweide's figures this near its pole have been corrected since. model.py checks them.
check_without mollweide '1304992646 1291493' --pole 30.0004,0.0003

# These put grid points a hair from halfway between two of the turns that the aspect takes off.
check_with_long_page '2399866662 9406118' '2719141765 169532' --pole -28.263216,60.000001 --spacing 7.5
check_with_long_page '3832539865 9219272' '645231714 183704' --pole 90,135.000001 --spacing 7.5
check '1841040195 3547330' --pole 44.999993,0.00002 --spacing 15

# These are from before a region could have several boxes, and cover the comparison too.
names="$names compare"
check '1229839354 2493735' --center 45,-115 --spacing 20
check '816378243 2285969' --region 35,-10,70,40 --center 52,15 --spacing 5
check '262678403 1738742' --region -50,160,-10,-170 --spacing 10
check '2481752349 1377612' --region -90,-180,90,180 --pole 45,10
check '2366327454 828530' --region 80,10,90,20
check '1976723121 2061442' --region 30,30,30.25,30 --center 20,40 --spacing 0.25
