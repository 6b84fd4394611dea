// Chooses the part of the map that the picture shows.
import ./projections { Vec2 }

// The ellipses' centers span this share of the picture's width or of its height.
const wanted_share = 2.0 / 3.0
const max_enlargement = 100.0

pub type View = whole | enlarged(Closeup)

pub fn View.enlargement(self) -> F64 {
  if self is :enlarged(closeup) { closeup.enlargement } else { 1.0 }
}

pub fn View.middle(self) -> Vec2 {
  if self is :enlarged(closeup) { closeup.middle } else { Vec2.zero() }
}

// The picture's middle, and how far it reaches from there each way, in the projection's own units.
pub data Closeup { middle: Vec2, reach: Vec2, enlargement: F64 }

// `low` and `high` are the corners of the box that holds the centers, and `whole_reach` is the
// reach of the picture as it is. Returns none if that needs no enlarging.
pub fn Closeup.around(low: Vec2, high: Vec2, whole_reach: Vec2) -> Closeup? {
  share = ((high - low) / 2.0).over(whole_reach).max_abs_component()

  // Rounding mustn't cut up a map that's just large enough, or leave an enlarged one just short.
  if share >= wanted_share - 1e-9 { return none }
  enlargement = min((wanted_share + 1e-5) / share, max_enlargement)
  Closeup { middle: (low + high) / 2.0, reach: whole_reach / enlargement, enlargement }
}

// Whether a position is in the picture, or no more than `margin` outside it.
pub fn Closeup.is_near(self, position: Vec2, margin: F64) -> Bool {
  offset = (position - @middle).abs()
  offset.x <= @reach.x + margin and offset.y <= @reach.y + margin
}
