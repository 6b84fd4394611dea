import ./helpers { at }

fn points(spacing: Spacing) -> List<Point> {
  grid = Grid { spacing }
  List.filled_by(grid.size(), index => grid.point(index))
}

expect points(90) == [at(90, 0), at(0, -90), at(0, 0), at(0, 90), at(0, 180), at(-90, 0)]
expect points(180) == [at(0, 0), at(0, 180)]
expect points(1_000_000_000_000) == [at(0, 0)]
expect Grid { spacing: 30 }.size() == 62

test "a spacing that no float holds still reaches the last meridian and both poles" {
  grid = Grid { spacing: 0.3 }
  expect grid.size() == 599 * 1200 + 2
  expect grid.point(grid.size() - 2) == at(-89.7, 180)
}

test "the finest grid has every quarter of a degree" {
  grid = Grid { spacing: 0.25 }
  expect grid.size() == 719 * 1440 + 2
  expect grid.point(1) == at(89.75, -179.75)
  expect grid.point(grid.size() - 2) == at(-89.75, 180)
}

test "the grid matches a search of every whole degree" {
  spacing = each(5, 7, 20, 30, 45, 60, 89, 91, 179, 181)
  var expected = List<Point>()
  for latitude in reverse -90..91 {
    for longitude in -179..=180 {
      if latitude % spacing != 0 or longitude % spacing != 0 { continue }
      if latitude.abs() == 90 and longitude != 0 { continue }
      expected.push(at(Degrees.units(latitude * 1_000_000), Degrees.units(longitude * 1_000_000)))
    }
  }

  expect points(Degrees.units(spacing * 1_000_000)) == expected
}
