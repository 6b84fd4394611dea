import math { pi }
import ./aspect { north_pole }

fn length(line: Line) -> F64 {
  var total = 0.0
  for at in 1..line.size { total += (line[at] - line[at - 1]).length() }
  total
}

fn total_length(lines: [Line]) -> F64 { lines.sum(line => length(line)) }

// Whether some piece of a line passes within `reach` of a position.
fn passes(lines: [Line], position: Vec2, reach: F64) -> Bool {
  for line in lines {
    for at in 1..line.size {
      piece = line[at] - line[at - 1]
      offset = position - line[at - 1]
      share = if piece.length() == 0.0 { 0.0 } else { offset.dot(piece) / piece.dot(piece) }
      if (offset - piece * share.clamp(0.0, 1.0)).length() <= reach { return true }
    }
  }

  false
}

test "an equirectangular map has straight lines of the right number and length" {
  drawn = graticule(:equirectangular, Aspect(north_pole), 30, 0.1)
  expect total_length(drawn).is_near(12.0 * pi + 5.0 * 2.0 * pi, 1e-6)
}

test "a fine grid gets lines at a multiple of its spacing" {
  aspect = Aspect(north_pole)
  expect graticule(:hammer, aspect, 0.7, 0.1) == graticule(:hammer, aspect, 10.5, 0.1)
}

test "an oblique equator is cut once, at the seam" {
  var tracer = Tracer {
    projection: :hammer,
    aspect: Aspect(Point { latitude: 40, longitude: 180 }),
    longest: 100.0,
  }

  tracer.follow(:parallel(0))
  expect tracer.lines.size == 2
  for line in tracer.lines {
    for at in 1..line.size { expect (line[at] - line[at - 1]).length() < 0.2 }
  }
}

test "the middle meridian of an oblique map goes all the way to its pole" {
  projection = each(Projection.hammer, Projection.sinusoidal)
  drawn = graticule(projection, Aspect(Point { latitude: 45, longitude: 0 }), 30, 0.06)
  expect passes(drawn, projection.project(Place { latitude: 90.0, longitude: 0.0 }), 0.001)
}

test "an azimuthal map's lines reach its frame, and neither pass it nor jump" (pole: Point) {
  for projection in Projection.all.filter(candidate => candidate.family is :azimuthal) {
    rim = outline(projection)[0].length()
    var tracer = Tracer { projection, aspect: Aspect(pole), longest: 0.1 }
    tracer.follow(:meridian(pole.longitude))
    tracer.follow(
      :meridian(if pole.longitude > 0 { pole.longitude - 180 } else { pole.longitude + 180 })
    )
    expect total_length(tracer.lines) >= 2.0 * rim - 1e-5
    for line in tracer.lines {
      expect line.all(position => position.length() <= rim + 1e-9)
      for at in 1..line.size { expect (line[at] - line[at - 1]).length() <= 0.1 }
    }
  }
}
