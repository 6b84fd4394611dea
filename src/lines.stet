// The lines of the map, as runs of positions in the projection's own units.
import ./projections { Place, Projection, Vec2 }

pub type Line = List<Vec2>

// The map's border, as a polygon with a vertex at least every degree.
pub fn outline(projection: Projection) -> Line {
  south = projection.frame
  corners: List<(F64, F64)> = match projection.family {
    :world => [(south, -180.0), (south, 180.0), (-south, 180.0), (-south, -180.0), (south, -180.0)]
    :azimuthal => [(south, -180.0), (south, 180.0)]
  }

  var border = Line()
  for side in 1..corners.size {
    (from, to) = (corners[side - 1], corners[side])
    for step in 0..360 {
      share = F64(step) / 360.0
      latitude = from.0 + (to.0 - from.0) * share
      longitude = from.1 + (to.1 - from.1) * share
      border.push(projection.project(Place { latitude, longitude }))
    }
  }

  border
}
