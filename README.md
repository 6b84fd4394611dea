# Tissot distortion report

Shows where a map projection stretches and squashes the earth. It writes one SVG: the map with a
Tissot ellipse at each grid point, a table of each point's scales and largest angular error, and a
list of the points that were skipped, each with its reason.

    stet build
    tmp/main winkel-tripel > winkel.svg
    tmp/main hammer --pole 45,10 --spacing 15 -o oblique.svg
    tmp/main azimuthal-equidistant --pole -33.9,151.2 -o sydney.svg

| Argument | Meaning |
|-|-|
| `PROJECTION` | A world map: `equirectangular`, `mercator`, `cylindrical-equal-area`, `sinusoidal`, `mollweide`, `equal-earth`, `hammer` or `winkel-tripel`. Or an azimuthal one: `azimuthal-equidistant`, `azimuthal-equal-area`, `stereographic`, `orthographic` or `gnomonic`. |
| `-p`, `--pole LAT,LON` | The point to use as a world map's north pole, or as an azimuthal map's center. South and west are negative. The default is `90,0`, and `90,LON` just moves the central meridian. |
| `-s`, `--spacing DEGREES` | The distance between grid points, 30 by default. |
| `-o`, `--out FILE` | Saves the SVG, all or nothing, instead of printing it. |

Angles may have up to six decimal places. It exits with 2 for a bad command line, and with 1 if the
file can't be written. Any spacing runs in a few megabytes of memory, but the output grows quickly:
a 1° grid makes 41 MB in about a second, and a 0.25° grid 670 MB in about 20 seconds.

## Why a point is skipped
| Reason | Where |
|-|-|
| infinitely distorted | The projection's own scale has no bound: the poles of most world maps, the point opposite an azimuthal map's center, and the gnomonic horizon. |
| at a corner of the map | The poles of the sinusoidal and Hammer maps, where the scale is finite but has no single value. |
| on the seam | The line along which a world map is cut open. |
| on the horizon | The rim of the orthographic map. |
| beyond the horizon | The half of the earth that an orthographic or gnomonic map can't show. |
| outside the map's frame | Beyond 85° on Mercator's map, or over 125° (stereographic) or 65° (gnomonic) from the center. |
| too near the edge to measure | So near a cut that a step short enough to miss it is lost in rounding. This only happens within 0.01°. |

## What's proved, and what isn't
Proved:
- The grid has every crossing of the spacing's multiples exactly once, and nothing else.
- Both ends of every difference lie strictly between the map's cuts, so none reaches across a seam,
  a world map's pole, a horizon or the point opposite the center.
- A point is called infinitely distorted exactly when its rotated position is on a list of the
  projections' singular places. No derivative has a say in it. The rotation, and that the list is
  right, are only tested.

Checked on every run: each computed number is turned into a decimal before it's written, so a NaN
or an infinity would stop the program instead of reaching the SVG. That this never happens is tested.

Only tested:
- Each grid point reaches the SVG once, as an ellipse with its row or as a skipped point.
- The table and the ellipses agree with an independent model, for every projection in six aspects.
- Up to the cuts, equal-area maps keep an area scale of 1, and the scales match the textbook's
  formulas for the nine projections that have simple ones. A point 0.01° or more from every cut is
  never too near to measure.
- Meridians and parallels break at the cuts, and a failed save leaves the old file.
