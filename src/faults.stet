// Judges the boxes that `--region` gave, and words the refusal of one that's at fault.
import system
import ./box { Box }
import ./grid { Degrees, Grid }
import ./request { Request }

// Each box is judged as if it were alone.
pub fn region_fault(request: Request) -> LogLine? {
  claim (result is none) == every box in request.region.boxes {
    box.south <= box.north
      and any index in 0..request.grid.size() { box.has(request.grid.point(index)) }
  }

  boxes = request.region.boxes
  for at, box in boxes {
    fault = box_fault(box, request.grid) else continue
    if boxes.size == 1 { return "--region {fault}" }
    return "--region box {at + 1} of {boxes.size} ({as_given(box)}) {fault}"
  }

  none
}

fn box_fault(box: Box, grid: Grid) -> LogLine? {
  if box.south > box.north { return "has SOUTH above NORTH" }
  if not box.has_grid_point(grid) { return "has no grid point at this spacing" }
  none
}

fn as_given(box: Box) -> LogLine {
  edges: List<Degrees> = [box.south, box.west, box.north, box.east]
  system.unquoted_line(edges.map(edge => edge.text().without_trailing_zeros()).join(","))
}
