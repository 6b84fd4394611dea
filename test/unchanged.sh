#!/bin/sh
# Pins the program's output, byte for byte. Each sum covers every projection's report and the
# comparison, with any warnings. If a change is meant to alter one, check the new output, and then
# copy in the sum that this prints.
set -e

subjects='equirectangular mercator cylindrical-equal-area sinusoidal mollweide equal-earth hammer
  winkel-tripel azimuthal-equidistant azimuthal-equal-area stereographic orthographic gnomonic
  compare'

check() {
  expected=$1
  shift
  found=$(for subject in $subjects; do "$PROGRAM" "$subject" "$@" 2>&1 || echo failed; done | cksum)
  echo "$*: $found"
  test "$found" = "$expected"
}

# The whole earth. The gnomonic map skips so many points at 7° that they spread under its table.
check '2287070295 1302799'
check '40752006 473190' --spacing 180
check '2916169973 11190133' --pole 45,10 --spacing 7
check '3016367 1720923' --pole -33.9,151.2 --spacing 28
check '2287070295 1302799' --pole 90,0
check '1229839354 2493735' --center 45,-115 --spacing 20

# Grid points just beside the cuts, and within the shorter step north at Mollweide's poles.
check '3131291749 891812' --pole 0.000001,-179.9999 --spacing 45
check '1713957859 1407489' --pole 30.0004,0.0003

# Grid points a hair from halfway between two of the turns that the aspect takes off.
check '921438831 9827792' --pole -28.263216,60.000001 --spacing 7.5
check '1562533262 9666858' --pole 90,135.000001 --spacing 7.5
check '2081672522 3548120' --pole 44.999993,0.00002 --spacing 15

# The widest spacing that the heading quotes, and two that it doesn't.
check '2187095072 445738' --spacing 9223372036854.775806
check '2032592547 445452' --spacing 9223372036854.775807
check '4249090589 446791' --spacing 1e13 --region -10,-10,10,10

# One box. Even one round the whole earth is named in the heading.
check '816378243 2285969' --region 35,-10,70,40 --center 52,15 --spacing 5
check '4084343901 1738921' --region -50,160,-10,-170 --spacing 10
check '2481752349 1377612' --region -90,-180,90,180 --pole 45,10
check '2174420643 828612' --region 80,10,90,20
check '697145650 2061525' --region 30,30,30.25,30 --center 20,40 --spacing 0.25

# A map's ellipses can be close enough together to enlarge, but that takes a region.
check '1901379923 716753' --center 0,45 --spacing 89
check '3708653281 731844' --center 0,45 --spacing 89 --region -90,-180,90,180

# Several boxes, apart and overlapping.
check '245219459 2614321' -r 25,-125,49,-67 -r 54,-168,71,-141 -r 19,-160,22,-155 -c 45,-115 -s 5
check '3864372312 850054' -r 60,150,90,180 -r 30,-180,90,-150 -r 30,150,60,-150

found=$("$PROGRAM" --help | cksum)
echo "--help: $found"
test "$found" = '1800542390 2695'
