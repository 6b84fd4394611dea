// Points on the earth, and the grid of them that a report covers. Angles here are exact decimals,
// so that rounding can't lose the last parallel or repeat a meridian.

pub type Degrees = Decimal(6)
pub type Latitude = Degrees where -90 <= it <= 90
pub type Longitude = Degrees where -180 <= it <= 180
pub type Spacing = Degrees where it >= 0.25

pub data Point { latitude: Latitude, longitude: Longitude }

// Millionths of a degree, which are the units of Degrees.
const quarter_turn = 90_000_000
const half_turn = 180_000_000

// The points where multiples of the spacing cross. They're numbered from north to south, and from
// west to east along each parallel, and worked out on demand, so a fine grid takes no memory.
pub data Grid { spacing: Spacing }

// The grid as a user would describe it. A pole has longitude 0, and 180°W goes by the name 180°E.
pub spec fn Grid.has(self, point: Point) -> Bool {
  point.latitude.units % @spacing.units == 0
    and point.longitude.units % @spacing.units == 0
    and point.longitude != -180
    and (point.longitude == 0 or -90 < point.latitude < 90)
}

// Counts the multiples of the spacing that are above 0 and below `limit`.
fn Grid.steps_below(self, limit: Int) -> Int { (limit - 1) / @spacing.units }

fn Grid.parallel_count(self) -> Int { 2 * @steps_below(quarter_turn) + 1 }

fn Grid.meridian_count(self) -> Int { @steps_below(half_turn) + 1 + @steps_below(half_turn + 1) }

fn Grid.has_poles(self) -> Bool { quarter_turn % @spacing.units == 0 }

pub fn Grid.size(self) -> Int {
  // Every grid is small enough for its report to finish. This many points make about 670 MB.
  claim result <= 1_040_000

  @parallel_count() * @meridian_count() + if @has_poles() { 2 } else { 0 }
}

pub fn Grid.point(self, index: Int) -> Point {
  require 0 <= index < @size()

  claim @has(result)
  claim @index_of(result) == index

  if not @has_poles() { return @crossing(index) }
  if index == 0 { return Point { latitude: 90, longitude: 0 } }
  if index == @size() - 1 { return Point { latitude: -90, longitude: 0 } }
  @crossing(index - 1)
}

// Like `point`, but its numbering leaves out the poles.
fn Grid.crossing(self, index: Int) -> Point {
  steps_north = @steps_below(quarter_turn) - index / @meridian_count()
  steps_east = index % @meridian_count() - @steps_below(half_turn)
  Point { latitude: @spacing * steps_north, longitude: @spacing * steps_east }
}

pub spec fn Grid.index_of(self, point: Point) -> Int {
  row = @steps_below(quarter_turn) - point.latitude.units / @spacing.units
  column = @steps_below(half_turn) + point.longitude.units / @spacing.units
  if point.latitude == 90 { return 0 }
  if point.latitude == -90 { return @size() - 1 }
  row * @meridian_count() + column + if @has_poles() { 1 } else { 0 }
}

pub proof fn no_point_is_repeated(grid: Grid, first: Int, second: Int) {
  require 0 <= first < second < grid.size()

  claim grid.point(first) != grid.point(second)
}

pub proof fn no_point_is_missed(grid: Grid, point: Point) {
  require grid.has(point)

  claim 0 <= grid.index_of(point) < grid.size()
  claim grid.point(grid.index_of(point)) == point

  // Away from the poles, dividing the index by the length of a row gives back the row and column.
  if -90 < point.latitude < 90 {
    north = point.latitude.units / grid.spacing.units
    east = point.longitude.units / grid.spacing.units
    row = grid.steps_below(quarter_turn) - north
    column = grid.steps_below(half_turn) + east
    prove 0 <= column < grid.meridian_count()
    index = row * grid.meridian_count() + column
    prove 0 <= index < grid.parallel_count() * grid.meridian_count()
    prove index / grid.meridian_count() == row and index % grid.meridian_count() == column
    prove grid.crossing(index) == point
  }
}
