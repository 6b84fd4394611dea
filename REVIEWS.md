# Reviews

## 2027-01-07, at 2879b48 (a region in several boxes)
No bug found.

### What I tried
- About 7,800 random reports against a model of my own, written from the textbook formulas: every
  projection, `--pole` and `--center` on and beside grid points, and up to 12 boxes that overlap,
  cross 180° or reach a pole. Refusals, row order, reasons, figures and ellipses agreed. The only
  differences were 17 reasons for points about 1e-12° or less from a cut, which NOTES.md allows.
  Within 0.01° of a cut, I checked only that equal-area maps keep their area.
- For a fifth of those, `compare` against the report and the model, and with its boxes shuffled.
- 1,500 tiny regions, many of them at a pole, the seam, a horizon or a frame. In enlarged pictures,
  the places that I sampled on meridians and parallels were within 0.35 pixels of a drawn line. The
  worst runs took a second, and 11 MB. I looked at eight pages in Chromium.
- The largest input, twelve overlapping boxes over the whole earth at 0.25°: 14 s for a 667 MB report
  with all 1,035,362 points, and 12 s for `compare`.
- Odd numbers and malformed options, and the 23 given cases.
- Saving through a link, to a pipe, to a folder, twice at once, past a size limit and when killed,
  and printing to a full disk. A failed save kept the old file.

### For the owner to decide
None of these breaks a written rule.
1. **`compare` ignores the points that it skips, so it can recommend a map that cuts the region in
   two.** For Fiji, `compare -r -20,175,-15,-175 -s 5` puts Mercator first, on 4 of the 6 points. That
   map has half of Fiji at each edge. The only sign is a 2 under `skipped`, and if no grid point is on
   the seam, there's none. Should a split region rank lower?
2. **One point beside a singular place can swing a score, though a point right on it is left out.**
   `compare -s 10` gives the azimuthal equidistant map 50.859 with `-c 0,0`, and 59.966 with
   `-c 0.01,0.01`, where its `max_area` goes from 17.087 to 1.273e4. The maps are all but the same.
3. **Such a point also paints a bar across the picture.** In `winkel-tripel -c 0.1,0` and
   `equirectangular -c 59.9,0`, one red ellipse runs the full width, over the map's border. It's true
   to scale, and NOTES.md says that ellipses are never shrunk, but it would spoil a printed page.
4. **Any option but `--region` still drops all but its last value without a word,** which is what
   the ticket complained of. `hammer -c 10,10 -c 20,20` centers on 20°N 20°E, and
   `hammer -o a.svg -o b.svg` writes only b.svg. Should a repeat be refused?
5. **Where boxes overlap, a later box's rows aren't all together.** This is NOTES.md's open question.
   In `hammer -s 5 -r 25,-125,60,-67 -r 54,-168,71,-120`, four of the second box's points are rows 1,
   2, 13 and 14, among the first box's. Nothing in the report says that they're shared.
