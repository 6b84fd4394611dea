import ./grid { Latitude }
import ./helpers { at, opposite }

test "the normal aspect moves nothing" (point: Point) {
  aspect = Aspect(north_pole)
  place = aspect.place(point)
  expect place.latitude == F64(point.latitude)
  if -90 < point.latitude < 90 {
    // 180°E and 180°W are one meridian.
    expect place.longitude == F64(point.longitude)
      or (point.longitude.abs() == 180 and place.longitude.abs() == 180.0)
    expect (aspect.true_east(point, place) - vec2(1.0, 0.0)).length() < 1e-12
  }
}

test "the pole and the point opposite it land exactly on the map's poles" (pole: Point) {
  expect Aspect(pole).place(pole).latitude == 90.0
  expect Aspect(pole).place(opposite(pole)).latitude == -90.0
}

test "the meridian north of the pole lands exactly on the seam" (pole: Point, latitude: Latitude) {
  if latitude > pole.latitude and latitude - pole.latitude < 180 {
    expect Aspect(pole).place(at(latitude, pole.longitude)).longitude.abs() == 180.0
  }
}

test "points a quarter turn from the pole land exactly on the map's equator" (pole: Point) {
  along_meridian = if pole.latitude > 0 { pole.latitude - 90 } else { pole.latitude + 90 }
  along_equator = if pole.longitude > 0 { pole.longitude - 90 } else { pole.longitude + 90 }
  expect Aspect(pole).place(at(along_meridian, pole.longitude)).latitude == 0.0
  expect Aspect(pole).place(at(0, along_equator)).latitude == 0.0
}

test "true east is a unit vector, even at a pole of the earth or the map" (
  pole: Point,
  point: Point,
) {
  aspect = Aspect(pole)
  for tried in [point, pole, opposite(pole), north_pole] {
    expect aspect.true_east(tried, aspect.place(tried)).length().is_near(1.0, 1e-12)
  }
}

test "in the transverse aspect, the equator runs along the map's meridians" {
  aspect = Aspect(at(0, 0))
  expect aspect.place(at(-90, 0)) == Place { latitude: 0.0, longitude: 0.0 }
  expect aspect.place(at(0, 30)) == Place { latitude: 60.0, longitude: 90.0 }
  expect (aspect.true_east(at(0, 30), aspect.place(at(0, 30))) - vec2(0.0, -1.0)).length() < 1e-12
}

fn centered_on(center: Point) -> Aspect { Anchor.center(center).aspect(:world) }

test "a world map's center is in its middle, with its meridian upright and north up" (
  center: Point,
  latitude: Latitude,
) {
  aspect = centered_on(center)
  middle = aspect.place(center)
  expect middle == Place { latitude: 0.0, longitude: 0.0 }
  expect (aspect.true_east(center, middle) - vec2(1.0, 0.0)).length() < 1e-12
  north = latitude - center.latitude
  if north.abs() < 90 {
    expect aspect.place(at(latitude, center.longitude))
      == Place { latitude: F64(north), longitude: 0.0 }
  }
}

test "with a northern center, the map's poles and its seam are still hit exactly" (point: Point) {
  center = at(point.latitude.abs(), point.longitude)
  aspect = centered_on(center)
  south_pole = at(center.latitude - 90, center.longitude)
  expect aspect.place(south_pole).latitude == -90.0
  expect aspect.place(opposite(south_pole)).latitude == 90.0
  expect aspect.place(opposite(center)) == Place { latitude: 0.0, longitude: 180.0 }
}
