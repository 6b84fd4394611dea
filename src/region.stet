// The part of the earth that a report covers.
import ./box { Box }
import ./grid { Grid, Point }

// The boxes are in the order that they were given, and may overlap.
pub data Region { boxes: List<Box> }

pub const whole_earth = Region { boxes: [Box { south: -90, west: -180, north: 90, east: 180 }] }

pub spec fn Region.has(self, point: Point) -> Bool {
  any box in @boxes { box.has(point) }
}

pub fn Region.contains(self, point: Point) -> Bool {
  claim result == @has(point)
  claim if self == whole_earth { result }

  @boxes.any(box => box.contains(point))
}

// A point is listed under the first box that has it. Returns that box's index, or the number of
// boxes if none has it.
pub fn Region.first_box_with(self, point: Point) -> Int {
  claim 0 <= result <= @boxes.size and (result < @boxes.size) == @has(point)
  claim if result < @boxes.size { @boxes[result].has(point) }
  claim every earlier in 0..result { not @boxes[earlier].has(point) }

  @boxes.find_where(box => box.contains(point)) else @boxes.size
}

// Counts the region's points among the grid's first `count`.
pub spec fn Region.points_among(self, grid: Grid, count: Int) -> Int {
  if count <= 0 or count > grid.size() { return 0 }
  @points_among(grid, count - 1) + if @has(grid.point(count - 1)) { 1 } else { 0 }
}

pub fn Region.count_points(self, grid: Grid) -> Int {
  claim result == @points_among(grid, grid.size())

  var count = 0
  for index in 0..grid.size() {
    if @contains(grid.point(index)) { count += 1 }
  }

  count
}
