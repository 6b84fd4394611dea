// Tissot's indicatrix: the ellipse that a tiny circle on the earth becomes on the map.
import vectors { vec2 }
import extra/space
import ./differences { Jacobian }
import ./projections { Vec2 }

// Lengths are in radii of that circle, and angles are in degrees.
pub data Indicatrix {
  east: Vec2,    // where the circle's eastward radius goes, along the earth's parallel
  north: Vec2,   // where its northward radius goes, along the earth's meridian
  major: F64,    // the largest scale in any direction
  minor: F64,    // the smallest
  heading: F64,  // of the major axis, counterclockwise from the map's x axis
  area_scale: F64,
  angular_error: F64,  // the most by which the map changes any angle here
}

// `true_east` is the earth's east, as a unit vector in the directions that `jacobian` is given for.
pub fn Indicatrix.new(jacobian: Jacobian, true_east: Vec2) -> Indicatrix {
  // Any linear map is one that turns and scales, plus one that also mirrors. The ellipse is longest
  // where the two pull the same way.
  Jacobian { east, north } = jacobian
  turning = vec2(east.x + north.y, east.y - north.x) / 2.0
  mirroring = vec2(east.x - north.y, east.y + north.x) / 2.0
  major = turning.length() + mirroring.length()

  // Going by the area avoids subtracting those two lengths, which are close in a thin ellipse.
  area_scale = jacobian.area_scale()
  Indicatrix {
    east: jacobian.apply(true_east),
    north: jacobian.apply(true_east.perpendicular()),
    major,
    minor: area_scale / major,
    heading: ((space.angle_of(turning) + space.angle_of(mirroring)) / 2.0).to_degrees(),
    area_scale,
    angular_error: 2.0 * mirroring.length().atan2(area_scale.sqrt()).to_degrees(),
  }
}
