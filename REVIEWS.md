# Reviews

## 2027-01-07, at 2879b48 (a region in several boxes)
No bug found.

### What I tried
- About 7,800 random reports against a model of my own, written from the textbook formulas: every
  projection, `--pole` and `--center` on and beside grid points, and up to 12 boxes that overlap,
  cross 180° or reach a pole. Refusals, row order, reasons, figures and ellipses agreed. The only
  differences were 17 reasons for points about 1e-12° or less from a cut, which NOTES.md allows.
  Within 0.01° of a cut, I checked only that equal-area maps keep their area.
- For a fifth of those, `compare` against the report and the model, and with its boxes shuffled.
- 1,500 tiny regions, many of them at a pole, the seam, a horizon or a frame. In enlarged pictures,
  the places that I sampled on meridians and parallels were within 0.35 pixels of a drawn line. The
  worst runs took a second, and 11 MB. I looked at eight pages in Chromium.
- The largest input, twelve overlapping boxes over the whole earth at 0.25°: 14 s for a 667 MB report
  with all 1,035,362 points, and 12 s for `compare`.
- Odd numbers and malformed options, and the 23 given cases.
- Saving through a link, to a pipe, to a folder, twice at once, past a size limit and when killed,
  and printing to a full disk. A failed save kept the old file.

### For the owner to decide
None of these breaks a written rule.
1. **`compare` ignores the points that it skips, so it can recommend a map that cuts the region in
   two.** For Fiji, `compare -r -20,175,-15,-175 -s 5` puts Mercator first, on 4 of the 6 points. That
   map has half of Fiji at each edge. The only sign is a 2 under `skipped`, and if no grid point is on
   the seam, there's none. Should a split region rank lower?
2. **One point beside a singular place can swing a score, though a point right on it is left out.**
   `compare -s 10` gives the azimuthal equidistant map 50.859 with `-c 0,0`, and 59.966 with
   `-c 0.01,0.01`, where its `max_area` goes from 17.087 to 1.273e4. The maps are all but the same.
3. **Such a point also paints a bar across the picture.** In `winkel-tripel -c 0.1,0` and
   `equirectangular -c 59.9,0`, one red ellipse runs the full width, over the map's border. It's true
   to scale, and NOTES.md says that ellipses are never shrunk, but it would spoil a printed page.
4. **Any option but `--region` still drops all but its last value without a word,** which is what
   the ticket complained of. `hammer -c 10,10 -c 20,20` centers on 20°N 20°E, and
   `hammer -o a.svg -o b.svg` writes only b.svg. Should a repeat be refused?
5. **Where boxes overlap, a later box's rows aren't all together.** This is NOTES.md's open question.
   In `hammer -s 5 -r 25,-125,60,-67 -r 54,-168,71,-120`, four of the second box's points are rows 1,
   2, 13 and 14, among the first box's. Nothing in the report says that they're shared.

## 2027-01-07, at 047b7da (a second look, where the first didn't)
One small bug found.

### Bugs
1. **Beside the pole of an oblique Mollweide map, a Parallel scale can be off by more than NOTES.md
   allows.** Rule 5 allows 2 parts in 100,000 beyond rounding. Look at row 18, which is 30°N 0°:

   | Command | True scale | Should print | Prints | Off beyond rounding |
   |-|-|-|-|-|
   | `mollweide -p 29.999412,0.000388` | 0.0354458 | 0.035 | 0.036 | 153 in 100,000 |
   | `mollweide -p 29.998906,0.000722` | 0.0274766 | 0.027 | 0.028 | 85 in 100,000 |
   | `mollweide -p 29.985,0.01` | 0.1025034 | 0.103 | 0.102 | 3.3 in 100,000 |

   The true scales come from Mollweide's derivatives in closed form, and differences taken to 80
   digits agree. So does the project's own model: in test/model.py,
   `check("mollweide", "29.999412,0.000388", 30, near=1)` fails on that row. Rule 7 would let the
   first two points be skipped, but they're drawn. The third is 0.017° from the pole, so it has to be.

   Few users would meet it. I found it only by aiming the earth's parallel along the ellipse's short
   axis, within 0.02° of the map's pole, and never at random. It was never more than 1 in the last
   digit, and the row's other figures were right.

### What I tried
- All four figures of about 36,000 random rows from 0.000001° to 1° off a cut, in every projection,
  against an 80-digit model of my own. All agreed. Then about 10,000 rows of world maps, most with a
  meridian or a parallel along the ellipse's short axis. Only Mollweide's failed, as above.
- The meridians and parallels of 1,500 whole maps and 800 enlarged ones, both ways: that each true
  line is drawn, and that each drawn piece is on a true line, to 0.4 pixels. I found none missing and
  none stray.
- 40,000 runs, nine in ten of them `compare`, with spacings such as 89.999999 and with grid points
  on or about 0.01° from a cut. None panicked, and equal-area and conformal maps stayed so.
- Odd names for `-o` (empty, `-`, 255 bytes, not UTF-8, like an option), a dangling link, a loop of
  links, a private file, /dev/stdout when it's appended to, and a closed standard output.
- Three pages in Chromium, one with an ellipse whose scale is over 1e8.

### For the owner to decide
None of these breaks a written rule. The five above still stand.
1. **`compare` ranks a region on one or two points as readily as on a thousand.** At the default
   spacing, Europe (`compare -r 35,-10,70,40`) is two points on one parallel, and Mercator comes first
   with a perfect 0.000. Northern South America (`compare -r -25,-80,12,-35`) is one point, and five
   maps tie at 0.000. README.md's advice for keeping angles then picks the cylindrical equal-area map,
   which is 11.25° off there at `-s 1`. The only sign is the count under `measured`. Should it warn?
2. **A map that hides half of the earth makes a page too long to print.** The table grows both ways,
   but the list of skipped points stays three blocks wide. `orthographic -s 5` is 2,674 by 7,623
   pixels, and `gnomonic -s 1` is 2,136 by 206,343, where `hammer -s 1` is 24,732 by 22,049.
3. **`--pole -90,0` puts 180° in the middle of a world map,** where `--pole 90,0` puts 0°. It follows
   from "due south of that pole", but someone who wants a south-up map of Greenwich has to give
   `-90,180`, and neither the heading nor README.md says so.
