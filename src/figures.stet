// Turns floats into the numbers that the SVG and the CSV hold. They all go by way of a Decimal,
// which has no NaN and no infinity, so a bug that made one would stop the program instead of
// reaching the page.
import ./grid { Degrees, Point }

pub type Thousandths = Decimal(3)
pub type Angle = Decimal(2)

pub fn thousandths(number: F64, rounding: Round = :half_even) -> Thousandths {
  Thousandths.from_float(number, rounding) else panic("every scale and position is finite")
}

// A coordinate or a turn in the drawing.
pub fn coordinate(number: F64) -> Text { thousandths(number).text().without_trailing_zeros() }

// This rounds up, since SVG doesn't draw an ellipse that has a radius of 0.
pub fn radius(number: F64) -> Text { thousandths(number, :up).text().without_trailing_zeros() }

pub fn angle(degrees: F64) -> Angle {
  Angle.from_float(degrees, :half_even) else panic("every angular error is finite")
}

// Very large and very small scales get an exponent, so that they fit a column and don't read as 0.
pub fn scale(number: F64) -> Text {
  require number > 0.0

  if 0.01 <= number < 1000.0 { return thousandths(number).text() }
  exponent = number.log10().floor().to_int() else panic("every scale is finite")
  mantissa = thousandths(number / 10.0.powi(exponent))
  if mantissa == 10 { "1.000e{exponent + 1}" } else { "{mantissa}e{exponent}" }
}

pub fn degrees(amount: Degrees) -> Text { "{amount.text().without_trailing_zeros()}°" }

pub fn latitude(point: Point) -> Text {
  side = if point.latitude > 0 { "N" } else if point.latitude < 0 { "S" } else { "" }
  degrees(point.latitude.abs()) + side
}

pub fn longitude(point: Point) -> Text {
  amount = point.longitude.abs()
  side = if amount == 0 or amount == 180 { "" } else if point.longitude > 0 { "E" } else { "W" }
  degrees(amount) + side
}

pub fn position(point: Point) -> Text { "{latitude(point)} {longitude(point)}" }
