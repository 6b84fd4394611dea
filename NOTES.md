# Notes

## What must always hold
1. Every grid point appears exactly once: as an ellipse with its row in the table, or in the list
   of skipped points with its reason. With `--region`, that goes for the region's grid points and no
   other, and each has the figures or the reason that it has without `--region`. A point that's in
   several of the region's boxes still appears once, under the first of them.
2. No number in the SVG is NaN or infinite.
3. A point is called infinitely distorted only where the projection itself is. A rotated position
   is rounded to 1e-12°, so a point that near such a place, or any other cut, counts as on it.
4. No difference reaches across a seam, a pole, a horizon or the point opposite the center.
5. The figures are right: an equal-area map shows an area scale of 1 everywhere, and a conformal
   map shows no angular error, in any aspect and however near a cut. Within a degree of a cut, a
   scale may be off by 2 parts in 100,000 beyond its rounding.
6. Each ellipse shows the same distortion as its row in the table, by its shape and by its color.
   The color goes by the angular error as it's printed, so 9.996° is in the band from 10°.
7. A skipped point's reason is true, and a point in the frame that's 0.01° or more from every cut
   has an ellipse. A nearer one may be given up as too near the edge to measure.
8. A spacing under 0.25° is refused before anything is written, and no other positive spacing is
   refused for its size.
9. No meridian or parallel is painted over the map's border, which is one solid dark line all round.
   They show everywhere inside it, and the ellipses lie over both them and the border. An enlarged
   picture shows the part of all this that's inside its frame, just as true to the pixel.
10. Each line of `compare` agrees with that projection's own report for the same options, and its
    three counts add up to the region's grid points. The order of the boxes makes no difference to it.
11. A region has up to 12 boxes. A thirteenth is refused before anything is written, and so is any
    box that would be refused alone, wherever it stands. A box whose points all belong to earlier
    boxes adds no row, but it's accepted, is named in the heading and counts toward the 12.
12. A warning never changes the CSV or the exit code, even if it can't be written. Only a comparison
    that was printed or saved has any.
13. No page is more than twice as tall as it's wide, and no row is shrunk, dropped, off the page or
    under another.

## Other rules
- The earth is a sphere, and a scale of 1 is the scale of the globe that the map is made from.
- The grid starts from the equator and the prime meridian, and stays on the earth when the aspect
  is oblique. It has the poles only if the spacing divides 90, even for a box that reaches one.
- A pole is one grid point, and its ellipse's arms are those of the prime meridian.
- 180°E is 180°W, so a box from 180 to -180 is one meridian.
- With `--pole`, the middle of a world map lies due south of that pole.
- With `--center` at a pole of the earth, the meridian that's named runs down the page from the
  North Pole, and up the page from the South Pole.
- Several boxes are numbered from 1, in the heading and in a refusal, which is about the first box
  that's at fault. The map moves down to make room for their lines in the heading.
- A spacing of about 9.2e12° or more isn't quoted in the heading, which says "a single grid point".
- A point that has several reasons to be skipped gets the first of these: being on a pole, the
  horizon or the point opposite the center; beyond the horizon; outside the frame; on the seam.
- A region's picture is the size of the whole map's. It's enlarged no more than it takes to span two
  thirds, about the middle of the box that holds the ellipses' centers. If they span that much
  already, it's the whole map, with no frame.
- An enlarged picture's frame has no say in which points are "outside the map's frame".
- An undistorted ellipse's radius is a fifth of the spacing, and at most 6°. Ellipses are never
  shrunk to fit, so one that outgrows the picture is cut off at its border.
- Meridians and parallels are drawn at the least multiple of the spacing that leaves their least gap,
  which is 10° on a whole map. They fill the picture, and not just the region.
- The warning of too few points advises a finer spacing even at 0.25°, where there's none.
- A save that's interrupted, as by Ctrl-C, may leave its hidden partial file beside the output,
  until the next save to that name.
