// The part of the earth that a report covers.
import ./box { Box }
import ./grid { Point }

pub const max_boxes = 12

// The boxes are in the order that they were given, and may overlap. Without `--region` there's one,
// round the whole earth.
//
// `is_given` tells that from the same box when a user gives it. It matters in two places: only a
// given region is named in the heading, and only its picture may be enlarged.
pub type Region { pub readonly boxes: List<Box>, pub readonly is_given: Bool }

const whole_earth = Box { south: -90, west: -180, north: 90, east: 180 }

pub fn Region.new(take given: List<Box>) -> Region {
  claim result.is_given == not (old given).is_empty()
  claim if result.is_given { result.boxes == old given }
  claim if not result.is_given {
    every point: Point { result.has(point) }
  }

  if given.is_empty() { return Region { boxes: [whole_earth], is_given: false } }
  Region { boxes: given, is_given: true }
}

pub spec fn Region.has(self, point: Point) -> Bool {
  any box in @boxes { box.has(point) }
}

pub fn Region.contains(self, point: Point) -> Bool {
  claim result == @has(point)

  @first_box_with(point) < @boxes.size
}

// A point is listed under the first box that has it. Returns that box's index, or the number of
// boxes if none has it.
pub fn Region.first_box_with(self, point: Point) -> Int {
  claim 0 <= result <= @boxes.size and (result < @boxes.size) == @has(point)
  claim if result < @boxes.size { @boxes[result].has(point) }
  claim every earlier in 0..result { not @boxes[earlier].has(point) }

  @boxes.find_where(box => box.contains(point)) else @boxes.size
}
