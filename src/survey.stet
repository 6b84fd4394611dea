// Decides what becomes of a point: an ellipse, or a reason for having none.
import ./aspect { Aspect }
import ./differences
import ./grid { Point }
import ./indicatrix { Indicatrix }
import ./projections { Place, Projection, Vec2 }

pub table Reason | explanation: Str {
  infinite       | "infinitely distorted"
  corner         | "at a corner of the map"
  horizon        | "on the horizon"
  far_side       | "beyond the horizon"
  outside_frame  | "outside the map's frame"
  seam           | "on the seam"
  too_near       | "too near the edge to measure"
}

pub type Outcome = drawn(center: Vec2, Indicatrix) | skipped(Reason)

// Where each projection's scale has no bound. This is from the textbooks, and doesn't use the table
// in ./projections, so that it checks that table.
spec fn is_singular(projection: Projection, place: Place) -> Bool {
  match projection {
    :equirectangular | :mercator | :cylindrical_equal_area | :mollweide | :equal_earth
      | :winkel_tripel => place.latitude.abs() == 90.0
    :azimuthal_equidistant | :azimuthal_equal_area | :stereographic => place.latitude == -90.0
    :gnomonic => place.latitude == 0.0
    :sinusoidal | :hammer | :orthographic => false
  }
}

pub fn survey(projection: Projection, aspect: Aspect, point: Point) -> Outcome {
  claim (result is :skipped(:infinite)) == is_singular(projection, aspect.place(point))

  place = aspect.place(point)
  if reason_to_skip(projection, place) is some(reason) { return :skipped(reason) }
  jacobian = differences.jacobian(projection, place) else return :skipped(:too_near)
  :drawn(projection.project(place), Indicatrix(jacobian, aspect.true_east(point, place)))
}

// This goes only by where the place is. No derivative has a say in it.
fn reason_to_skip(projection: Projection, place: Place) -> Reason? {
  is_world = projection.family is :world
  if place.latitude == projection.lowest or (is_world and place.latitude == 90.0) {
    return match projection.edge {
      :infinite => :infinite
      :corner => :corner
      :horizon => :horizon
    }
  }

  if place.latitude < projection.lowest { return :far_side }
  if not projection.is_in_frame(place) { return :outside_frame }
  if is_world and place.longitude.abs() == 180.0 { return :seam }
  none
}
