// The part of the earth that one `--region` names.
import ./grid { Grid, Latitude, Longitude, Point }

// It runs east from `west`, and so crosses 180° if `east` is less.
pub data Box { south: Latitude, west: Longitude, north: Latitude, east: Longitude }

// The box as a user would describe it: going east from its western edge, you meet the point's
// meridian no later than its eastern edge. Every meridian meets at a pole.
pub spec fn Box.has(self, point: Point) -> Bool {
  full_turn = 360_000_000
  to_point = (point.longitude.units - @west.units).floor_mod(full_turn)
  to_edge = (@east.units - @west.units).floor_mod(full_turn)
  goes_all_round = @west == -180 and @east == 180
  @south <= point.latitude <= @north
    and (point.latitude == 90 or point.latitude == -90 or goes_all_round or to_point <= to_edge)
}

pub fn Box.contains(self, point: Point) -> Bool {
  claim result == @has(point)

  if not @south <= point.latitude <= @north { return false }

  // 180°E and 180°W are one meridian.
  point.latitude.abs() == 90
    or @spans(point.longitude)
    or (point.longitude.abs() == 180 and @spans(-point.longitude))
}

pub fn Box.has_grid_point(self, grid: Grid) -> Bool {
  claim result == any index in 0..grid.size() { @has(grid.point(index)) }

  for index in 0..grid.size() {
    if @contains(grid.point(index)) { return true }
  }

  false
}

// Going east from its western edge, you leave that edge, and then meet 180° before its eastern one.
pub spec fn Box.is_cut_at_180(self) -> Bool {
  full_turn = 360_000_000
  to_180 = (180_000_000 - @west.units).floor_mod(full_turn)
  0 < to_180 < (@east.units - @west.units).floor_mod(full_turn)
}

pub fn Box.runs_across_180(self) -> Bool {
  claim result == @is_cut_at_180()

  @west > @east and @west.abs() != 180 and @east.abs() != 180
}

fn Box.spans(self, longitude: Longitude) -> Bool {
  if @west <= @east {
    @west <= longitude <= @east
  } else {
    longitude >= @west or longitude <= @east
  }
}
