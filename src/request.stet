// What the user asked about, apart from the projection: which points, and how the earth is turned.
import ./aspect { Anchor }
import ./grid { Grid, Point }
import ./region { Region }

pub data Request {
  anchor: Anchor,
  grid: Grid,
  region: Region,
  is_spacing_vast: Bool = false,  // the user's spacing was too wide to hold, so it can't be quoted
}

// Whether this is one of the region's grid points.
pub spec fn Request.has(self, point: Point) -> Bool { @grid.has(point) and @region.has(point) }

// Counts the region's points among the grid's first `count`.
pub spec fn Request.points_among(self, count: Int) -> Int {
  if count <= 0 or count > @grid.size() { return 0 }
  @points_among(count - 1) + if @region.has(@grid.point(count - 1)) { 1 } else { 0 }
}

pub spec fn Request.point_count(self) -> Int { @points_among(@grid.size()) }

pub fn Request.count_points(self) -> Int {
  claim result == @point_count()

  var count = 0
  for index in 0..@grid.size() {
    if @region.contains(@grid.point(index)) { count += 1 }
  }

  count
}
