import sim
import tasks

expect coordinate(120.0) == "120"
expect coordinate(-0.0001) == "0"
expect coordinate(-1.23456) == "-1.235"
expect radius(1e-9) == "0.001"

expect scale(1.0) == "1.000"
expect scale(0.00125) == "1.250e-3"
expect scale(179_999_999.0) == "1.800e8"
expect scale(99_999.9) == "1.000e5"

expect position(Point { latitude: -7.5, longitude: 120 }) == "7.5°S 120°E"
expect position(Point { latitude: 90, longitude: -0.000001 }) == "90°N 0.000001°W"
expect position(Point { latitude: 0, longitude: 180 }) == "0° 180°"

test "a number that isn't finite is never written" {
  sim.allow_panics(4)
  number = each(F64.nan(), F64.infinity(), -F64.infinity())
  expect tasks.isolated(() => coordinate(number)) fails _
  expect tasks.isolated(() => radius(number)) fails _
  expect tasks.isolated(() => scale(number)) fails _
  expect tasks.isolated(() => angle(number)) fails _
}
