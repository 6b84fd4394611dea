# Notes

## Open questions about the spec
- **Is a pole one grid point, or one for each meridian?** It's taken as one, and so are 180°E and
  180°W, since otherwise the same place would appear more than once.
- **What does the oblique pole mean for an azimuthal map?** It's taken as the map's center, so
  without one these maps are centered on the North Pole.
- **An oblique pole leaves one turn open,** the one about that pole. The middle of the map is taken
  to lie due south of it, so the seam runs through the earth's North Pole.

## What must always hold
1. Every grid point appears exactly once: as an ellipse with its row in the table, or in the list
   of skipped points with its reason.
2. No number in the SVG is NaN or infinite.
3. A point is called infinitely distorted only where the projection itself is.
4. No difference reaches across a seam, a pole, a horizon or the point opposite the center.
5. The figures are right: an equal-area map shows an area scale of 1 everywhere, and a conformal
   map shows no angular error, in any aspect and however near a cut.
6. Each ellipse shows the same distortion as its row in the table.
