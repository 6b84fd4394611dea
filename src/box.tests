import ./grid { Spacing }
import ./region { Region }
import ./request { Request }

fn box(south: Latitude, west: Longitude, north: Latitude, east: Longitude) -> Box {
  Box { south, west, north, east }
}

fn points(given: Box, spacing: Spacing) -> Text {
  grid = Grid { spacing }
  inside = List.filled_by(grid.size(), at => grid.point(at)).filter(point => given.contains(point))
  expect Request { anchor: :unset, grid, region: Region([given]) }.count_points() == inside.size
  expect given.has_grid_point(grid) == not inside.is_empty()
  inside.map(point => "{F64(point.latitude)},{F64(point.longitude)}").join(" ")
}

test "a box has its edges, and nothing a millionth of a degree beyond them" {
  expect points(box(10, 20, 20, 30), 10) == "20,20 20,30 10,20 10,30"
  expect points(box(10.000001, 20.000001, 29.999999, 39.999999), 10) == "20,30"
  expect points(box(35, 5, 55, 25), 30) == ""
}

test "a box runs east from its western edge" {
  expect points(box(0, 170, 0, -170), 10) == "0,-170 0,170 0,180"
  expect points(box(0, -180, 0, 180), 90) == "0,-90 0,0 0,90 0,180"
  expect points(box(0, 10, 0, 9), 90) == "0,-90 0,0 0,90 0,180"
  expect points(box(0, 10, 10, 10), 10) == "10,10 0,10"
}

test "180°E and 180°W are the same edge" {
  expect points(box(0, 170, 0, -180), 10) == "0,170 0,180"
  expect points(box(0, -180, 0, -170), 10) == "0,-170 0,180"
  for (west, east) in [(180, 180), (180, -180), (-180, -180)] {
    expect points(box(0, Longitude(west), 0, Longitude(east)), 10) == "0,180"
  }
}

test "a pole is inside whatever the longitudes, if the grid has it" {
  expect points(box(80, 10, 90, 20), 30) == "90,0"
  expect points(box(-90, 10, 90, 20), 30) == "90,0 -90,0"
  expect points(box(80, -180, 89.999999, 180), 30) == ""
  expect points(box(85, -180, 90, 180), 20) == ""
}
