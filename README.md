# Tissot distortion report

Every flat map stretches and squashes the earth somewhere. This program shows where, and by how
much, so that a cartographer can choose a projection for an atlas. It draws a report on one
projection as an SVG page, or ranks all thirteen of its projections for a region as CSV.

The report uses Tissot ellipses. Imagine a tiny circle drawn on the globe. The map turns it into an
ellipse, whose size and shape show what the map does to the ground at that point. The program draws
one, magnified, at each point of a grid of latitudes and longitudes.

## Making a report
Run these in the project's folder, and then open mercator.svg in a web browser:

    stet build
    tmp/main mercator -o mercator.svg

### Reading the picture
The map has its outline, its meridians and its parallels, but no coastlines. The circle in the key,
under the map, is what every ellipse would look like if nothing were distorted.

- An ellipse with more area than that circle means that the map enlarges the ground there, and one
  with less means that it shrinks it.
- An ellipse that isn't round means that the map stretches one direction more than another, and so
  changes angles and shapes. Its color shows by how much, from green for under 1° to red for 50°
  and up.
- Its dark arm points north along the meridian, and its pale arm points east along the parallel.
- It shows the number of its row in the table, unless it's too small to, and has its position as a
  tooltip.

On Mercator's map every ellipse is a green circle, and they grow toward the poles. So that map keeps
shapes, but exaggerates the far north and south.

### Reading the table
The table beside the map has a row for each ellipse. This one is from mercator.svg:

| No. | Latitude | Longitude | Meridian | Parallel | Area scale | Angular error |
|-|-|-|-|-|-|-|
| 6 | 60°N | 0° | 2.000 | 2.000 | 4.000 | 0.00° |

Meridian and Parallel are the scales along the two arms, where 1 is true, so distances here are
doubled both ways. Area scale says that areas are four times too large. Angular error is the most by
which the map changes any angle at that point. A scale below 0.01, or of 1,000 or more, is written
with an exponent, as in 1.800e8.

A grid point that can't have an ellipse is listed with its reason, which is explained under
[Why a point is skipped](#why-a-point-is-skipped). That list is under the map, in three blocks. If
that would make the page more than twice as tall as it's wide, it spreads out under both the map and
the table instead.

## Options
Without `-o`, the report is printed. The other options turn the earth under the map, choose a part of
it, or change the grid:

    tmp/main winkel-tripel > winkel.svg
    tmp/main hammer --pole 45,10 --spacing 15 -o oblique.svg
    tmp/main azimuthal-equidistant --pole -33.9,151.2 -o sydney.svg

| Argument | Meaning |
|-|-|
| `PROJECTION` | The world maps are `equirectangular`, `mercator`, `cylindrical-equal-area`, `sinusoidal`, `mollweide`, `equal-earth`, `hammer` and `winkel-tripel`. The azimuthal maps, which are round, are `azimuthal-equidistant`, `azimuthal-equal-area`, `stereographic`, `orthographic` and `gnomonic`. Give `compare` to rank them all. |
| `-p`, `--pole LAT,LON` | This point becomes a world map's north pole, or an azimuthal map's center. South and west are negative. The default is `90,0`, and `90,LON` just moves the central meridian. A south-up world map of Greenwich takes `--pole -90,180`, since `-90,0` puts 180° in the middle. |
| `-c`, `--center LAT,LON` | This point goes in the middle of the whole map, with its meridian upright and north up. On an azimuthal map it's the same as `--pole`, and on a world map `--center -30,20` measures as `--pole 60,20` does. It can't be used with `--pole`. |
| `-r`, `--region SOUTH,WEST,NORTH,EAST` | Only the grid points in this box are kept, edges included, and the picture is enlarged to suit. Give it up to 12 times for a region in several boxes. |
| `-s`, `--spacing DEGREES` | This is the distance between grid points, which is 30 by default. The finest is 0.25, for every projection, pole and region. |
| `-o`, `--out FILE` | The SVG or the CSV is saved in this file, all or nothing, instead of being printed. |

Only `--region` may be repeated. A second `--pole`, `--center`, `--spacing` or `--out` is refused, in
either spelling and even with the same value. The message names the option, and nothing is written.

Angles may have up to six decimal places. The program exits with 2 for a bad command line, and with 1
if the file can't be written. Any spacing runs in a few megabytes of memory, but the output grows
quickly: a 1° grid makes 41 MB in about a second, and the finest grid 670 MB in about 20 seconds.
`compare` takes as long on that grid.

## Choosing the projection for a plate
For Europe, give its box and its middle, and compare:

    $ tmp/main compare --region 35,-10,70,40 --center 52,15 --spacing 5
    projection,score,mean_angle,max_angle,min_area,max_area,measured,hidden,skipped
    azimuthal-equidistant,0.779,0.66,1.77,1.000,1.031,88,0,0
    azimuthal-equal-area,1.026,0.98,2.67,1.000,1.000,88,0,0
    stereographic,1.124,0.00,0.00,1.001,1.098,88,0,0
    …

The first line has the most even scale. If the plate has to keep areas, take the first whose
`min_area` and `max_area` are both 1.000, and if angles, the first whose `max_angle` is 0.00. Then
draw it with the same options:

    tmp/main azimuthal-equidistant --region 35,-10,70,40 --center 52,15 --spacing 5 -o europe.svg

| Column | Meaning |
|-|-|
| `score` | This is 100 times the weighted standard deviation of the natural logarithms of each point's largest and smallest scale. Lower is better. |
| `mean_angle`, `max_angle` | These are the weighted mean of the angular errors, and the largest, in degrees. |
| `min_area`, `max_area` | These are the extreme area scales, written as in the report's table. |
| `measured` | This counts the points with ellipses. The five figures cover only these. |
| `hidden` | This counts the points that are "beyond the horizon" or "outside the map's frame". |
| `skipped` | This counts the points that have any other reason. |

A point weighs the cosine of its latitude on the earth, so a pole weighs nothing. With no weight,
`score` and `mean_angle` are empty, and with no measured point all five figures are. Lines with a
score come first. Then the order is by fewest hidden, lowest score as printed, and name.

One point just beside a place of infinite distortion can swing a score, though a point right on it
is left out. At `-s 10`, the azimuthal equidistant map scores 50.859 with `-c 0,0`, and 59.966 with
`-c 0.01,0.01`. A huge `max_area` or a `max_angle` near 180 gives such a point away.

### Warnings
A ranking can be bad advice though its figures are right. `compare` then writes a line to standard
error, after the CSV. The CSV is the same, and the exit code is 0. A report never warns, and nor does
a run that's refused or can't save. If both warnings apply, they come in this order.

**Too few points.** With fewer than 30 grid points, with or without `--region`, give a finer
`--spacing`. Hidden and skipped points count, and a point that boxes share counts once. At the default
spacing Europe is two points, and Mercator comes first with a perfect 0.000. At `-s 1` it's tenth.

    $ tmp/main compare -r 35,-10,70,40 -o europe.csv
    tissot: warning: the ranking rests on only 2 grid points, so try a finer --spacing

**A region that's cut in two.** If a box runs across 180°, and neither `--center` nor `--pole` is
given, the world maps have part of it at each edge. A box runs across when WEST is greater than EAST,
and neither is 180 or -180. For Fiji, add `--center -17,179`.

    $ tmp/main compare -r -21,176,-12,-178 -s 1 -o fiji.csv
    tissot: warning: the world maps cut the region in two at 180°, so give its middle as --center

No other split is noticed, such as a box on each side of 180°, or a seam that `--center` or `--pole`
puts through the region. The score never counts a split, whether it's noticed or not.

## Regions
A box runs east from WEST, so 170 to -170 crosses 180°, -180 to 180 goes all round, and 10 to 10
is one meridian. A pole is inside if the box reaches its latitude, whatever the longitudes. The
points keep their usual order, and are numbered from 1. A box with SOUTH above NORTH, or with no
grid point, is refused.

The picture is enlarged, alike both ways, until the ellipses' centers span two thirds of its width
or height, and is cut off at a thin frame. It's never reduced, nor enlarged over 100 times, and with
fewer than two ellipses it's the whole map. The least gap between its meridians and parallels is 10°
divided by the enlargement. The key's circle still shows true scale, with a radius of 40 pixels at
most. A region doesn't turn the map, so one that lies across the seam is split unless you center it.

### Several boxes
A plate of the United States shows Alaska and Hawaii too. One box round all three has 220 points at
5°, and a box for each keeps just the 82 that matter:

    $ tmp/main compare -r 25,-125,49,-67 -r 54,-168,71,-141 -r 19,-160,22,-155 -c 45,-115 -s 5
    projection,score,mean_angle,max_angle,min_area,max_area,measured,hidden,skipped
    azimuthal-equidistant,2.297,1.77,5.91,1.000,1.109,82,0,0
    equirectangular,2.543,1.54,8.58,1.000,1.162,82,0,0
    hammer,2.785,2.47,7.57,1.000,1.000,82,0,0
    …
    $ tmp/main azimuthal-equal-area -r 25,-125,49,-67 -r 54,-168,71,-141 -r 19,-160,22,-155 \
        -c 45,-115 -s 5 -o usa.svg

The table and the list of skipped points go box by box, in the order given, and the numbers run on.
So Alaska has rows 61 to 80, and Hawaii 81 and 82. A point that boxes share counts once, and is listed
under the first of them. The heading has a line for each box, and the one picture is enlarged to suit
all of the ellipses. Each line of `compare` covers the whole region, whatever the order of its boxes.

A thirteenth box is refused, and so is any that would be refused alone. At the default spacing,
Hawaii's box has no grid point:

    $ tmp/main compare -r 25,-125,49,-67 -r 54,-168,71,-141 -r 19,-160,22,-155
    tissot: --region box 3 of 3 (19,-160,22,-155) has no grid point at this spacing (see --help)

## Why a point is skipped
A *cut* is where a map breaks off: its seam, a world map's pole, a horizon, or the point opposite an
azimuthal map's center. Distances from a cut are in the map's own latitude or longitude.

| Reason | Meaning |
|-|-|
| infinitely distorted | The projection's own scale has no bound. That's so at the poles of most world maps, at the point opposite an azimuthal map's center, and on the gnomonic horizon. |
| at a corner of the map | The point is a pole of the sinusoidal or Hammer map, where the scale is finite but has no single value. |
| on the seam | It's on the line along which a world map is cut open. |
| on the horizon | It's on the rim of the orthographic map. |
| beyond the horizon | It's in the half of the earth that an orthographic or gnomonic map can't show. |
| outside the map's frame | It's beyond 85° on Mercator's map, or over 125° (stereographic) or 65° (gnomonic) from the center. |
| too near the edge to measure | Scales are measured by a short step each way. The point is so near a cut that a step short enough to miss it is lost in rounding. This only happens within 0.01°. |

## What's proved, and what's only tested
The proofs are about which points a report has, their order, why any are skipped, the shape of its
page and which warnings apply. That the figures and the picture are right is only tested, and so are
the scores and the ranking of `compare`. `stet prove` checks the proofs, and `stet test --scripts`
runs the tests.

### Proved
The proofs go by a point's position after the earth is turned for `--pole` or `--center`. That's
rounded to 1e-12°, so a point that near a cut counts as on it.

- The grid has each point whose latitude and longitude are multiples of the spacing, exactly once,
  and no other. It never has more than 1,040,000.
- A point is in a region exactly when it's in one of its boxes, by the rules above. Without
  `--region`, every grid point counts.
- Once the boxes are read, they pass their check exactly when each has a grid point and none has
  SOUTH above NORTH.
- A finished report has each of its region's grid points exactly once, and no other. A point is
  either skipped, with its own reason, or has an ellipse and a table row with the same number and
  figures. The region never changes a point's figures or reason.
- The table and the list of skipped points go box by box, in the order given, and within a box in
  the grid's order. A point that boxes share goes with the first of them.
- For each projection, `compare` counts the same measured, hidden and skipped points as its report
  has, and they add up to the region's grid points.
- Reordering the boxes, or splitting the same points into other boxes, can't change those counts, or
  the totals and extremes that `compare` works out its figures from.
- The warning of too few points applies exactly when the region has fewer than 30 grid points, and has
  their number. The other applies exactly when there's no center or pole, and going east through one
  of the boxes takes you across 180° between its edges.
- The nearby points from which a scale is measured are never on a cut, or across one.
- A point is called infinitely distorted exactly when it's on a fixed list of the places where that
  projection's scale has no bound, and never because of a measurement. That the list is right is
  only tested.
- Every other reason that's given is true of its point. No point is drawn that's on a cut, beyond
  the horizon or outside the map's frame.
- A point on the map that's 0.01° or more from every cut is never skipped. This is checked on every
  run: if rounding had spoiled its measurement, the program would stop instead. Which nearer points
  are given up as "too near the edge to measure" isn't proved.
- Each row gets a space of its own inside its table. Both tables fit on the page, clear of each other
  and of the room that's kept for the heading, the map and the key. That what's drawn stays in its
  space is only tested.
- The page is never more than twice as tall as it's wide, however many rows either table has. That
  assumes that the heading and the map take at most 1,300 pixels, which is checked on every run.

### Only tested
These cover what the proofs leave out, which includes reading the command line, turning the earth,
and turning each ellipse, row and line of `compare` into text.

- The table, the ellipses, the reasons and the outline agree with an independent model that works to
  70 digits (test/model.py). It covers every projection with the earth turned in six ways, and in 54
  more that put grid points from 0.000001° to 0.2° from the map's poles, its seam, its horizon and the
  point opposite its center. Figures are right to their last digit, but in those 54, a scale within a
  degree of a cut may be off by a further 2 parts in 100,000. Seven more turns are given by
  `--center`, and four put a point beside the pole of a tilted Mollweide map.
- Up to the cuts, equal-area maps keep an area scale of 1, maps that keep shapes have no angular
  error, and every projection's scale in every direction matches the derivatives of the textbook's
  formulas.
- No run stops at one of the checks above, or at a NaN or an infinity. Each computed number is turned
  into a decimal before it's written, so one of those would stop the program instead of reaching the
  SVG or the CSV.
- Each line of `compare` has the counts and the extremes of that projection's report, and the model's
  score and mean angle (test/compare.py).
- An ellipse has the color that the key gives for its row's angular error (test/colors.py).
- Meridians and parallels break at the cuts, keep within about a quarter of a pixel of their true
  course, and run along the arms of the ellipses that they meet (test/graticule.py).
- The border is solid and dark all round, with no meridian or parallel over it. Those show everywhere
  inside it, and the ellipses are on top of both (test/border.py).
- A region's picture is enlarged as far as it should be, and has its frame, a true key and the right
  gap between its lines (test/closeup.py). Enlarged up to 100 times, the lines and the border still
  keep within a quarter of a pixel of their course.
- Going by Helvetica's widths, no text in the heading, the key or the tables is off the page or
  covered, and each cell is under its own header (test/layout.py). Ellipses may overlap each other.
- A bad command line, such as a thirteenth box, a repeated option or a spacing under 0.25°, gets its
  message and its exit code, and nothing is written. No wider spacing is refused for its size, and the
  finest grid runs to its end (test/finest.sh, test/finest_compare.sh, test/finest_boxes.sh).
- The warnings are written once each and in order, only after a comparison is printed or saved, and
  never change the CSV or the exit code.
- A failed save leaves the old file.
- The help is pinned byte for byte, and so are every projection's report and the comparison, for 23
  sets of options (test/unchanged.sh).
