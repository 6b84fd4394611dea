// Decides what becomes of a point: an ellipse, or a reason for having none.
import ./aspect { Aspect }
import ./differences { is_between_cuts, is_clear_of_cuts }
import ./grid { Point }
import ./indicatrix { Indicatrix }
import ./projections { Place, Projection, Vec2 }

// A point that has several of these reasons gets the first.
pub table Reason | explanation: Str {
  infinite       | "infinitely distorted"
  corner         | "at a corner of the map"
  horizon        | "on the horizon"
  far_side       | "beyond the horizon"
  outside_frame  | "outside the map's frame"
  seam           | "on the seam"
  too_near       | "too near the edge to measure"
}

pub type Outcome = drawn(center: Vec2, Indicatrix) | skipped(Reason)

// The spec functions below are from the textbooks and README.md. They don't use the table in
// ./projections, so that they check that table.

// Where each projection's scale has no bound.
spec fn is_singular(projection: Projection, place: Place) -> Bool {
  match projection {
    :equirectangular | :mercator | :cylindrical_equal_area | :mollweide | :equal_earth
      | :winkel_tripel => place.latitude.abs() == 90.0
    :azimuthal_equidistant | :azimuthal_equal_area | :stereographic => place.latitude == -90.0
    :gnomonic => place.latitude == 0.0
    :sinusoidal | :hammer | :orthographic => false
  }
}

// Whether a reason would be true of a place. Several may be, as where the seam leaves the frame.
spec fn Reason.is_true_of(self, projection: Projection, place: Place) -> Bool {
  shows_half = projection is :orthographic | :gnomonic
  is_azimuthal =
    shows_half or projection is :azimuthal_equidistant | :azimuthal_equal_area | :stereographic
  match self {
    :infinite => is_singular(projection, place)
    :corner => projection is :sinusoidal | :hammer and place.latitude.abs() == 90.0
    :horizon => projection is :orthographic and place.latitude == 0.0
    :far_side => shows_half and place.latitude < 0.0
    :outside_frame => match projection {
      :mercator => place.latitude.abs() > 85.0
      :stereographic => place.latitude < 90.0 - 125.0
      :gnomonic => place.latitude < 90.0 - 65.0
      else => false
    }
    :seam => not is_azimuthal and place.longitude.abs() == 180.0
    :too_near => is_between_cuts(projection, place) and not is_clear_of_cuts(projection, place)
  }
}

pub fn survey(projection: Projection, aspect: Aspect, point: Point) -> Outcome {
  claim (result is :skipped(:infinite)) == is_singular(projection, aspect.place(point))

  // The reason that's given is true, and no earlier one is.
  claim if result is :skipped(given) {
    given.is_true_of(projection, aspect.place(point)) and every other: Reason {
      if other.is_true_of(projection, aspect.place(point)) { Int(given) <= Int(other) }
    }
  }

  // A point that's drawn has no reason to be skipped, though it may be near a cut.
  claim if result is :drawn(_, _) {
    every other: Reason {
      other is :too_near or not other.is_true_of(projection, aspect.place(point))
    }
  }

  // No good point is lost: one that's in the frame and clear of the cuts always has an ellipse.
  claim result is :drawn(_, _)
    or Reason.outside_frame.is_true_of(projection, aspect.place(point))
    or not is_clear_of_cuts(projection, aspect.place(point))

  place = aspect.place(point)
  if reason_to_skip(projection, place) is some(reason) { return :skipped(reason) }
  jacobian = differences.jacobian(projection, place) else return :skipped(:too_near)
  :drawn(projection.project(place), Indicatrix(jacobian, aspect.true_east(point, place)))
}

// This goes only by where the place is. No derivative has a say in it.
fn reason_to_skip(projection: Projection, place: Place) -> Reason? {
  require place.latitude.abs() <= 90.0, place.longitude.abs() <= 180.0

  is_world = projection.family is :world
  if place.latitude == projection.lowest or (is_world and place.latitude == 90.0) {
    return match projection.edge {
      :infinite => :infinite
      :corner => :corner
      :horizon => :horizon
    }
  }

  if place.latitude < projection.lowest { return :far_side }
  if not projection.is_in_frame(place) { return :outside_frame }
  if is_world and place.longitude.abs() == 180.0 { return :seam }
  none
}
