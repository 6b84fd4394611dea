import ./grid { Grid, Point, Spacing }
import ./helpers { Sketch, Step }
import ./projections { Projection }
import ./request { Request }

fn svg_of(projection: Projection, pole: Point, spacing: Spacing, boxes: [Box] = []) -> Text {
  request = Request { anchor: :pole(pole), grid: Grid { spacing }, region: Region(boxes) }
  var svg = ""
  write(Study { projection, request }, piece => svg.add("{piece.xml()}\n"))
  svg
}

// Returns the text in each line of the group with this id, with a list item for each element.
fn rows(svg: Str, id: Str) -> List<List<Text>> {
  (_, some(rest)) = svg.cut_text("<g id=\"{id}\"") else panic("the group is missing")
  (group, _) = rest.cut_text("\n</g>")
  var found = List<List<Text>>()
  for line in group.lines()[1..] {
    var cells = List<Text>()
    for piece in line.split('<') {
      if piece.cut('>').1 is some(text) and not text.is_empty() { cells.push(text) }
    }

    found.push(cells)
  }

  found
}

test "Mercator's map has the rows that a textbook gives" {
  svg = svg_of(:mercator, north_pole, 60)
  expect rows(svg, "measured")[2] == ["3", "60°N", "0°", "2.000", "2.000", "4.000", "0.00°"]
  expect rows(svg, "skipped").map(row => row.join(" "))
    == ["60°N 180° on the seam", "0° 180° on the seam", "60°S 180° on the seam"]
  expect svg.contains(">Distortion at 15 points<") and svg.contains(">3 points skipped<")
}

test "the equirectangular map doubles the parallel at 60°" {
  expect rows(svg_of(:equirectangular, north_pole, 60), "measured")[0]
    == ["1", "60°N", "120°W", "1.000", "2.000", "2.000", "38.94°"]
}

test "an ellipse shows its row's number, unless it's too small" {
  expect rows(svg_of(:mercator, north_pole, 60), "ellipses")[2] == ["60°N 0°", "3"]
  expect rows(svg_of(:mercator, north_pole, 7), "ellipses")[0] == ["84°N 175°W"]
}

test "either table may be empty" {
  expect rows(svg_of(:orthographic, north_pole, 180), "measured").is_empty()
  expect rows(svg_of(:azimuthal_equidistant, north_pole, 180), "skipped").is_empty()
}

// Poles at whole steps put grid points exactly on the cuts, and a nudge puts them just beside.
type Nudge = Int where 0 <= it <= 2

test "every grid point appears exactly once, and no number is NaN or infinite" (
  projection: Projection,
  north: Step,
  east: Step,
  nudges: (Nudge, Nudge),
) {
  pole = Point {
    latitude: grid.Degrees.units(north * 15_000_000 - north.sign() * nudges.0),
    longitude: grid.Degrees.units(east * 30_000_000 - east.sign() * nudges.1),
  }

  svg = svg_of(projection, pole, 45)
  ellipses = rows(svg, "ellipses").map(row => row[0])
  expect rows(svg, "measured").map(row => "{row[1]} {row[2]}") == ellipses

  var expected: List<Text> = ["90°N 0°", "90°S 0°"]
  for latitude in ["45°N", "0°", "45°S"] {
    for longitude in ["135°W", "90°W", "45°W", "0°", "45°E", "90°E", "135°E", "180°"] {
      expected.push("{latitude} {longitude}")
    }
  }

  skipped = rows(svg, "skipped").map(row => "{row[0]} {row[1]}")
  expect (ellipses + skipped).sorted() == expected.sorted()
  expect not svg.contains("NaN") and not svg.contains("Infinity")
}

test "the heading names the region" {
  (box, words) = each(
    (
      Box { south: -7.5, west: 170, north: 70, east: -180 },
      "7.5°S to 70°N, and east from 170°E to 180°",
    ),
    (
      Box { south: 0, west: -180, north: 90, east: 180 },
      "0° to 90°N, and east from 180°W to 180°E",
    ),
  )

  svg = svg_of(:hammer, north_pole, 30, [box])
  expect svg.contains(">The region is {words}.<")
}

test "the heading has a line for each box, in the order given, even one that adds no point" {
  wide = Box { south: 0, west: -60, north: 30, east: 30 }
  narrow = Box { south: 30, west: 0, north: 30, east: 0 }
  svg = svg_of(:hammer, north_pole, 30, [wide, narrow])
  expect svg.contains("""
    <text x="40" y="94" font-size="14">Box 1 of the region is 0° to 30°N, and east from 60°W to 30°E.</text>
    <text x="40" y="114" font-size="14">Box 2 of the region is 30°N to 30°N, and east from 0° to 0°.</text>
    <svg id="map" y="124"
    """)
}

test "a point that boxes share is listed once, under the first of them" {
  boxes: List<Box> = [
    Box { south: 60, west: 150, north: 90, east: 180 },
    Box { south: 30, west: -180, north: 90, east: -150 },
    Box { south: 30, west: 150, north: 60, east: -150 },
  ]

  svg = svg_of(:hammer, north_pole, 30, boxes)
  expect rows(svg, "measured").map(row => row[..3].join(" "))
    == ["1 60°N 150°E", "2 60°N 150°W", "3 30°N 150°W", "4 30°N 150°E"]
  expect rows(svg, "skipped").map(row => row[..2].join(" "))
    == ["90°N 0°", "60°N 180°", "30°N 180°"]
}

type Sketches = List<Sketch> where 1 <= it.size <= 12

test "a region's report has the whole report's rows for its own points, box by box from 1" (
  projection: Projection,
  pole: Point,
  sketches: Sketches,
) {
  boxes = sketches.map(sketch => sketch.box())
  points = Grid { spacing: 30 }
  var inside = List<Text>()
  for box in boxes {
    for at in 0..points.size() {
      if box.contains(points.point(at)) { inside.push_unique(figures.position(points.point(at))) }
    }
  }

  whole = svg_of(projection, pole, 30)
  all_measured = rows(whole, "measured")
  all_skipped = rows(whole, "skipped")
  var measured =
    inside.flat_map(position => all_measured.filter(row => "{row[1]} {row[2]}" == position))
  for at in 0..measured.size { measured[at][0] = "{at + 1}" }

  part = svg_of(projection, pole, 30, boxes)
  expect rows(part, "measured") == measured
  expect rows(part, "ellipses").map(row => row.join(" "))
    == measured.map(row => "{row[1]} {row[2]} {row[0]}")
  expect rows(part, "skipped")
    == inside.flat_map(position => all_skipped.filter(row => "{row[0]} {row[1]}" == position))
}

test "the skipped points stay under the map while the page is no more than twice as tall as wide" {
  usual = Page(1012, 0, 396)
  expect usual.width == 1598 and usual.height == 2 * 1598
  expect usual.skipped.area().right < usual.measured.area().left

  for spread in [Page(1013, 0, 396), Page(1012, 0, 397)] {
    expect spread.skipped.area().right > spread.measured.area().left
    expect spread.height < usual.height
  }
}
