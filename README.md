# Tissot distortion report

Shows where a map projection stretches and squashes the earth. It writes one SVG: the map with a
Tissot ellipse at each grid point, a table of each point's scales and largest angular error, and a
list of the points that were skipped, each with its reason.

    stet build
    tmp/main winkel-tripel > winkel.svg
    tmp/main hammer --pole 45,10 --spacing 15 -o oblique.svg
    tmp/main azimuthal-equidistant --pole -33.9,151.2 -o sydney.svg

| Argument | Meaning |
|-|-|
| `PROJECTION` | A world map: `equirectangular`, `mercator`, `cylindrical-equal-area`, `sinusoidal`, `mollweide`, `equal-earth`, `hammer` or `winkel-tripel`. Or an azimuthal one: `azimuthal-equidistant`, `azimuthal-equal-area`, `stereographic`, `orthographic` or `gnomonic`. |
| `-p`, `--pole LAT,LON` | The point to use as a world map's north pole, or as an azimuthal map's center. South and west are negative. The default is `90,0`, and `90,LON` just moves the central meridian. |
| `-s`, `--spacing DEGREES` | The distance between grid points, 30 by default. The finest is 0.25, for every projection and pole. |
| `-o`, `--out FILE` | Saves the SVG, all or nothing, instead of printing it. |

Angles may have up to six decimal places. It exits with 2 for a bad command line, and with 1 if the
file can't be written. Any spacing runs in a few megabytes of memory, but the output grows quickly:
a 1° grid makes 41 MB in about a second, and the finest grid 670 MB in about 20 seconds.

## Why a point is skipped
| Reason | Where |
|-|-|
| infinitely distorted | The projection's own scale has no bound: the poles of most world maps, the point opposite an azimuthal map's center, and the gnomonic horizon. |
| at a corner of the map | The poles of the sinusoidal and Hammer maps, where the scale is finite but has no single value. |
| on the seam | The line along which a world map is cut open. |
| on the horizon | The rim of the orthographic map. |
| beyond the horizon | The half of the earth that an orthographic or gnomonic map can't show. |
| outside the map's frame | Beyond 85° on Mercator's map, or over 125° (stereographic) or 65° (gnomonic) from the center. |
| too near the edge to measure | So near a cut that a step short enough to miss it is lost in rounding. This only happens within 0.01°. |

## What's proved, and what isn't
Proved:
- The grid has every crossing of the spacing's multiples exactly once, and nothing else.
- No grid has more than 1,040,000 points.
- A finished report has written each grid point exactly once: as an ellipse and a table row, which
  get the same number and the same figures, or else as a skipped point with its own reason. This
  stops at the three functions that are handed one entry each. The text that they make is only tested.
- Both ends of every difference lie strictly between the map's cuts, so none reaches across a seam,
  a world map's pole, a horizon or the point opposite the center.
- A point is called infinitely distorted exactly when it's on a list of the projections' singular
  places. No derivative has a say in it. That the list is right is only tested.
- Any other reason that's given is true of the point too, and no point is drawn that's on a cut,
  beyond the horizon or outside the frame. "Too near the edge" is true if the point is within 0.01°
  of a cut, in the map's own latitude or longitude. Which of those points are given up isn't proved.
- Each row gets a rectangle of its own inside its table. Both tables are on the page, clear of each
  other and of the room that's kept for the map and the key. That the text stays in its place is
  only tested.

What's proved of a point's reason goes by its rotated position, which is rounded to 1e-12°. So a
point that near a singular place is called infinitely distorted too. The rotation is only tested.

Checked on every run, and tested never to fail:
- Each computed number is turned into a decimal before it's written, so a NaN or an infinity would
  stop the program instead of reaching the SVG.
- A point in the frame that's 0.01° or more from every cut is proved never to be skipped. Its
  measurement is still checked, and one that rounding had spoiled would stop the program.

Only tested:
- The table, the ellipses, the reasons and the outline agree with an independent model that works to
  70 digits (test/model.py). It covers every projection in six aspects, and in 54 more that put grid
  points from 0.000001° to 0.2° from the map's poles, its seam, its horizon and the point opposite
  its center. Figures are right to their last digit, but in those 54, a scale within a degree of a
  cut may be off by a further 2 parts in 100,000.
- Up to the cuts, equal-area maps keep an area scale of 1, conformal maps have no angular error, and
  the scales match the textbook's formulas for the nine projections that have simple ones.
- An ellipse has the color that the key gives for its row's angular error (test/colors.py).
- Going by Helvetica's widths, no text in the heading, the key or the tables is off the page or
  covered, and each cell is under its own header (test/layout.py). Ellipses may overlap each other.
- Meridians and parallels break at the cuts, keep within about a quarter of a pixel of their true
  course, and run along the arms of the ellipses that they meet (test/graticule.py).
- The border is solid and dark all round, with no meridian or parallel over it. Those show everywhere
  inside it, and the ellipses are on top of both (test/border.py).
- A spacing under 0.25° is refused with nothing written, and no wider one is refused for its size.
  The finest grid runs to its end (test/finest.sh).
- A failed save leaves the old file.
