// tissot PROJECTION|compare [--pole LAT,LON | --center LAT,LON] [--region SOUTH,WEST,NORTH,EAST]...
//   [--spacing DEGREES] [-o FILE]
import cli
import io
import ./aspect { Anchor }
import ./compare
import ./faults { region_fault }
import ./given { GivenBox, GivenPoint, GivenSpacing, Subject }
import ./grid { Grid }
import ./region { Region, max_boxes }
import ./report
import ./request { Request }
import ./study { Study }
import ./warnings { warnings }

// Draws Tissot's ellipses on a map as SVG, beside a table of the distortion at each grid point.
// PROJECTION is one of equirectangular, mercator, cylindrical-equal-area, sinusoidal, mollweide,
// equal-earth, hammer, winkel-tripel, azimuthal-equidistant, azimuthal-equal-area, stereographic,
// orthographic and gnomonic.
//
// A box runs east from WEST, so 170 to -170 crosses 180°, -180 to 180 goes all round, and 10 to 10
// is one meridian. It has a pole if it reaches that latitude. It needs at least one grid point, and
// SOUTH can't be above NORTH.
//
// Give --region up to 12 times for a region in several boxes. The table and the skipped points go
// box by box, in the order given, and a point that boxes share is listed once, under the first. A
// region has one picture, which is enlarged, up to 100 times, until the ellipses span two thirds of
// it, and is then cut off at a frame.
//
// A second --pole, --center, --spacing or --out is refused, even with the same value.
//
// With `compare` in place of PROJECTION, it writes CSV with a line for every projection, which
// covers the whole region, whatever the order of its boxes.
// - score is 100 times the standard deviation of the natural logarithms of each point's largest and
// smallest scale. Lower is better.
// - mean_angle and max_angle are the mean and the largest angular error.
// - min_area and max_area are the extreme area scales.
// - measured counts the points with ellipses, which are all that those figures cover.
// - hidden counts those beyond the horizon or outside the map's frame, and skipped the rest.
//
// In score and mean_angle, a point weighs the cosine of its latitude. A figure that has no weight
// or no point is empty. Lines with a score come first. Then the order is by fewest hidden, lowest
// score as printed, and name.
//
// `compare` has two warnings, which go to standard error and don't change the CSV or the exit code.
// - With fewer than 30 grid points, it has too few to rank by. Give a finer --spacing.
// - If a box runs across 180° and there's no --center or --pole, the world maps cut the region in
// two. Give its middle as --center. No other split is noticed, and the score never counts one.
//
data Options {
  subject: Subject,
  pole: GivenPoint?,  // the point to use as the map's north pole, or an azimuthal map's center
  // the point to put in the middle of the whole map, north up (not with --pole)
  center: GivenPoint?,
  region: List<GivenBox>,  // keep only the grid points in this box, edges included
  spacing: GivenSpacing = GivenSpacing { degrees: 30 },  // between grid points, at least 0.25
  out: cli.File?,  // save the SVG or the CSV here, instead of printing it
}
  where pole is none or center is none, "--center can't be used with --pole",
    region.size <= max_boxes, "--region can't be given more than 12 times"

Options is cli.Cli {
  subject as "PROJECTION",
  pole as "-p --pole LAT,LON",
  center as "-c --center LAT,LON",
  region as "-r --region SOUTH,WEST,NORTH,EAST",
  spacing as "-s --spacing DEGREES",
  out as "-o --out FILE"
}

fn Options.request(self) -> Request {
  Request {
    anchor: @anchor(),
    grid: Grid { spacing: @spacing.degrees },
    region: Region(@region.map(given => given.box)),
    is_spacing_vast: @spacing.is_vast,
  }
}

fn Options.anchor(self) -> Anchor {
  if @center is some(center) { return :center(center.point) }
  if @pole is some(pole) { :pole(pole.point) } else { :unset }
}

fn main() -> u8 {
  options = cli.read<Options>("tissot", reject_repeats: true) catch e { return cli.report(e) }
  request = options.request()
  if region_fault(request) is some(fault) { return cli.report(cli.invalid("tissot", fault)) }

  io.save_or_print(options.out?.path(), add => match options.subject.projection {
    some(projection) => report.write(Study { projection, request }, piece => {
      add(piece.xml())
      add("\n")
    })
    none => add(compare.csv(request))
  }) catch e {
    return io.report(1, "tissot: {e}")
  }

  // These come last, since a run that can't save has no ranking to warn of.
  if options.subject.projection is none {
    for warning in warnings(request) { Log.line("tissot: warning: {warning}") }
  }

  0
}
