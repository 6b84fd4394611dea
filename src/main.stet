// tissot PROJECTION|compare [--pole LAT,LON | --center LAT,LON] [--region SOUTH,WEST,NORTH,EAST]...
//   [--spacing DEGREES] [-o FILE]
import cli
import io
import system
import ./aspect { Anchor, north_pole }
import ./compare
import ./grid { Degrees, Grid, Latitude, Longitude, Point, Spacing, vast_spacing }
import ./projections { Projection }
import ./box { Box }
import ./region { Region, whole_earth }
import ./report
import ./study { Study }
import ./warnings { warnings }

// Draws Tissot's ellipses on a map as SVG, beside a table of the distortion at each grid point.
// PROJECTION is one of equirectangular, mercator, cylindrical-equal-area, sinusoidal, mollweide,
// equal-earth, hammer, winkel-tripel, azimuthal-equidistant, azimuthal-equal-area, stereographic,
// orthographic and gnomonic.
//
// A box runs east from WEST, so 170 to -170 crosses 180°, -180 to 180 goes all round, and 10 to 10
// is one meridian. It has a pole if it reaches that latitude. It needs at least one grid point, and
// SOUTH can't be above NORTH.
//
// Give --region up to 12 times for a region in several boxes. The table and the skipped points go
// box by box, in the order given, and a point that boxes share is listed once, under the first. A
// region has one picture, which is enlarged, up to 100 times, until the ellipses span two thirds of
// it, and is then cut off at a frame.
//
// A second --pole, --center, --spacing or --out is refused, even with the same value.
//
// With `compare` in place of PROJECTION, it writes CSV with a line for every projection, which
// covers the whole region, whatever the order of its boxes.
// - score is 100 times the standard deviation of the natural logarithms of each point's largest and
// smallest scale. Lower is better.
// - mean_angle and max_angle are the mean and the largest angular error.
// - min_area and max_area are the extreme area scales.
// - measured counts the points with ellipses, which are all that those figures cover.
// - hidden counts those beyond the horizon or outside the map's frame, and skipped the rest.
//
// In score and mean_angle, a point weighs the cosine of its latitude. A figure that has no weight
// or no point is empty. Lines with a score come first. Then the order is by fewest hidden, lowest
// score as printed, and name.
//
// `compare` has two warnings, which go to standard error and don't change the CSV or the exit code.
// - With fewer than 30 grid points, it has too few to rank by. Give a finer --spacing.
// - If a box runs across 180° and there's no --center or --pole, the world maps cut the region in
// two. Give its middle as --center. No other split is noticed, and the score never counts one.
//
data Options {
  subject: Subject,
  pole: GivenPoint?,  // the point to use as the map's north pole, or an azimuthal map's center
  // the point to put in the middle of the whole map, north up (not with --pole)
  center: GivenPoint?,
  region: List<GivenBox>,  // keep only the grid points in this box, edges included
  spacing: GivenSpacing = GivenSpacing { degrees: 30 },  // between grid points, at least 0.25
  out: cli.File?,  // save the SVG or the CSV here, instead of printing it
}
  where pole is none or center is none, "--center can't be used with --pole",
    region.size <= 12, "--region can't be given more than 12 times"

Options is cli.Cli {
  subject as "PROJECTION",
  pole as "-p --pole LAT,LON",
  center as "-c --center LAT,LON",
  region as "-r --region SOUTH,WEST,NORTH,EAST",
  spacing as "-s --spacing DEGREES",
  out as "-o --out FILE"
}

fn Options.anchor(self) -> Anchor {
  if @center is some(center) { :center(center.point) } else { :pole(@pole?.point else north_pole) }
}

// `projection` is none to compare them all.
data Subject { projection: Projection? }

Subject is Shown {
  fn text(self) -> Text { @projection?.word() else "compare" }
}

Subject is FromText {
  misfit = "has to be one of equirectangular, mercator, cylindrical-equal-area, sinusoidal, mollweide, equal-earth, hammer, winkel-tripel, azimuthal-equidistant, azimuthal-equal-area, stereographic, orthographic, gnomonic, compare"

  fn read(text: Str) -> Subject? {
    if text == "compare" { return Subject { projection: none } }
    Subject { projection: try Projection.from_name(text.replace("-", "_")) }
  }
}

data GivenPoint { point: Point }

GivenPoint is Shown {
  fn text(self) -> Text { "{@point.latitude},{@point.longitude}" }
}

GivenPoint is FromText {
  misfit = "must be like 48.85,2.35: a latitude within 90 and a longitude within 180, to 6 places"

  fn read(text: Str) -> GivenPoint? {
    (first, second) = text.cut(',')
    GivenPoint { point: try read_point(first, try second) }
  }
}

fn read_point(latitude: Str, longitude: Str) -> Point? {
  Point {
    latitude: try Latitude.of(try Degrees.read(latitude.trim())),
    longitude: try Longitude.of(try Degrees.read(longitude.trim())),
  }
}

data GivenBox { box: Box }

GivenBox is Shown {
  fn text(self) -> Text { "{@box.south},{@box.west},{@box.north},{@box.east}" }
}

GivenBox is FromText {
  misfit = "must be like 35,-10,70,40: latitudes within 90 and longitudes within 180, to 6 places"

  fn read(text: Str) -> GivenBox? {
    [first, second, third, fourth] = text.split(',').list() else return none
    Point { latitude: south, longitude: west } = try read_point(first, second)
    Point { latitude: north, longitude: east } = try read_point(third, fourth)
    GivenBox { box: Box { south, west, north, east } }
  }
}

// Each box is judged as if it were alone.
fn region_fault(boxes: [Box], grid: Grid) -> LogLine? {
  claim (result is none) == every box in boxes {
    box.south <= box.north and Region { boxes: [box] }.points_among(grid, grid.size()) != 0
  }

  for at, box in boxes {
    fault = box_fault(box, grid) else continue
    if boxes.size == 1 { return "--region {fault}" }
    return "--region box {at + 1} of {boxes.size} ({as_given(box)}) {fault}"
  }

  none
}

fn box_fault(box: Box, grid: Grid) -> LogLine? {
  if box.south > box.north { return "has SOUTH above NORTH" }
  if Region { boxes: [box] }.count_points(grid) == 0 { return "has no grid point at this spacing" }
  none
}

fn as_given(box: Box) -> LogLine {
  edges: List<Degrees> = [box.south, box.west, box.north, box.east]
  system.unquoted_line(edges.map(edge => edge.text().without_trailing_zeros()).join(","))
}

// The limit has to apply to numbers that Degrees can't hold too, such as 1e-7 and 1e13.
data GivenSpacing { degrees: Spacing }

GivenSpacing is Shown {
  fn text(self) -> Text { "{@degrees}" }
}

GivenSpacing is FromText {
  misfit = "must be 0.25 or more, with at most 6 decimal places"

  fn read(text: Str) -> GivenSpacing? {
    if Degrees.read(text) is some(degrees) {
      return GivenSpacing { degrees: try Spacing.of(degrees) }
    }

    if is_vast(text) { GivenSpacing { degrees: vast_spacing } } else { none }
  }
}

fn is_vast(text: Str) -> Bool {
  number = text.parse_float() catch e { return e is :too_large and not text.starts_with("-") }
  number >= F64(vast_spacing)
}

fn main() -> u8 {
  options = cli.read<Options>("tissot", reject_repeats: true) catch e { return cli.report(e) }
  grid = Grid { spacing: options.spacing.degrees }
  boxes = options.region.map(given => given.box)
  if region_fault(boxes, grid) is some(fault) { return cli.report(cli.invalid("tissot", fault)) }

  region: Region? = if boxes.is_empty() { none } else { Region { boxes } }
  anchor = options.anchor()
  io.save_or_print(options.out?.path(), add => match options.subject.projection {
    some(projection) => report.write(Study { projection, anchor, grid, region }, piece => {
      add(piece.xml())
      add("\n")
    })
    none => add(compare.csv(anchor, grid, region))
  }) catch e {
    return io.report(1, "tissot: {e}")
  }

  // These come last, since a run that can't save has no ranking to warn of.
  if options.subject.projection is none {
    is_anchored = options.center is not none or options.pole is not none
    for warning in warnings(region else whole_earth, grid, is_anchored) {
      Log.line("tissot: warning: {warning}")
    }
  }

  0
}
