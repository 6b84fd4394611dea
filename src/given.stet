// Reads the values on the command line. Each `misfit` is the refusal of a value that can't be read.
import ./box { Box }
import ./grid { Degrees, Latitude, Longitude, Point, Spacing }
import ./projections { Projection }

// `projection` is none to compare them all.
pub data Subject { projection: Projection? }

pub Subject is Shown {
  fn text(self) -> Text { @projection?.word() else "compare" }
}

pub Subject is FromText {
  misfit = "has to be one of equirectangular, mercator, cylindrical-equal-area, sinusoidal, mollweide, equal-earth, hammer, winkel-tripel, azimuthal-equidistant, azimuthal-equal-area, stereographic, orthographic, gnomonic, compare"

  fn read(text: Str) -> Subject? {
    if text == "compare" { return Subject { projection: none } }
    Subject { projection: try Projection.from_name(text.replace("-", "_")) }
  }
}

pub data GivenPoint { point: Point }

pub GivenPoint is Shown {
  fn text(self) -> Text { "{@point.latitude},{@point.longitude}" }
}

pub GivenPoint is FromText {
  misfit = "must be like 48.85,2.35: a latitude within 90 and a longitude within 180, to 6 places"

  fn read(text: Str) -> GivenPoint? {
    (first, second) = text.cut(',')
    GivenPoint { point: try read_point(first, try second) }
  }
}

fn read_point(latitude: Str, longitude: Str) -> Point? {
  Point {
    latitude: try Latitude.of(try Degrees.read(latitude.trim())),
    longitude: try Longitude.of(try Degrees.read(longitude.trim())),
  }
}

pub data GivenBox { box: Box }

pub GivenBox is Shown {
  fn text(self) -> Text { "{@box.south},{@box.west},{@box.north},{@box.east}" }
}

pub GivenBox is FromText {
  misfit = "must be like 35,-10,70,40: latitudes within 90 and longitudes within 180, to 6 places"

  fn read(text: Str) -> GivenBox? {
    [first, second, third, fourth] = text.split(',').list() else return none
    Point { latitude: south, longitude: west } = try read_point(first, second)
    Point { latitude: north, longitude: east } = try read_point(third, fourth)
    GivenBox { box: Box { south, west, north, east } }
  }
}

// The limit has to apply to numbers that Degrees can't hold too, such as 1e-7 and 1e13. If the
// number is vast, `degrees` isn't that number, though it gives the same grid.
pub data GivenSpacing { degrees: Spacing, is_vast: Bool = false }

pub GivenSpacing is Shown {
  fn text(self) -> Text { "{@degrees}" }
}

pub GivenSpacing is FromText {
  misfit = "must be 0.25 or more, with at most 6 decimal places"

  fn read(text: Str) -> GivenSpacing? {
    if Degrees.read(text) is some(degrees) and degrees < least_vast {
      return GivenSpacing { degrees: try Spacing.of(degrees) }
    }

    // Every spacing over 180° gives the same single point.
    if is_vast_number(text) { GivenSpacing { degrees: 360, is_vast: true } } else { none }
  }
}

// Degrees ends here, at about 9.2e12.
const least_vast = Degrees.units(Int.max_value())

fn is_vast_number(text: Str) -> Bool {
  number = text.parse_float() catch e { return e is :too_large and not text.starts_with("-") }
  number >= F64(least_vast)
}
