// Lays out the page: the map with its key and the skipped points below it, and the table beside it.
import markup
import ./area { Area }
import ./aspect { north_pole }
import ./figures
import ./grid { Point }
import ./map { Band, Panel }
import ./box { Box }
import ./region { Region, max_boxes }
import ./study { Study, counts_add_up }
import ./tables { Layout }

// In pixels.
const margin = 40
const heading_height = 84
const box_line_height = 20
const key_height = 110

// The key's circle can reach above the key, where a whole map has only padding.
const gap_below_frame = 32

// The claims on a page hold for any map that ends by here. That leaves room for the tallest map,
// with a frame, under the longest heading.
const max_map_bottom = 1300
claim map_top(max_boxes) + map.max_height + gap_below_frame <= max_map_bottom

fn map_top(box_line_count: Int) -> Int { heading_height + box_line_count * box_line_height }

type Page { width: Int, height: Int, key_top: Int, measured: Layout, skipped: Layout }

spec fn Page.contains(self, part: Area) -> Bool {
  Area { left: 0, top: 0, right: @width, bottom: @height }.contains(part)
}

// The heading, the map and the key.
spec fn Page.picture(self) -> Area {
  Area { left: 0, top: 0, right: map.frame_indent + map.width, bottom: @key_top + key_height }
}

fn Page.new(map_bottom: Int, drawn_count: Int, skipped_count: Int) -> Page {
  require 0 <= map_bottom <= max_map_bottom, drawn_count >= 0, skipped_count >= 0

  // The picture and both tables are on the page, and none covers another.
  claim result.key_top >= map_bottom and result.contains(result.picture())
  claim result.contains(result.measured.area()) and result.contains(result.skipped.area())
  claim result.measured.area().is_apart_from(result.picture())
  claim result.skipped.area().is_apart_from(result.picture())
  claim result.measured.area().is_apart_from(result.skipped.area())

  // It has a shape that can be printed, however many rows either table has.
  claim result.height <= 2 * result.width

  claim result.measured.row_count == drawn_count and result.skipped.row_count == skipped_count

  key_bottom = map_bottom + key_height
  table_left = map.width + margin / 2
  under_map = tables.skipped_layout(skipped_count, margin, key_bottom)
  beside_both = tables.measured_layout(drawn_count, table_left, margin, under_map.area().bottom)
  usual = Page.around(map_bottom, beside_both, under_map)
  if usual.height <= 2 * usual.width { return usual }

  // The list is too long for that, so it goes under the table too, where it has room to spread.
  beside_map = tables.measured_layout(drawn_count, table_left, margin, key_bottom)
  list_top = max(key_bottom, beside_map.area().bottom + margin)
  under_both = tables.wide_skipped_layout(skipped_count, margin, list_top, beside_map.area().right)
  Page.around(map_bottom, beside_map, under_both)
}

fn Page.around(key_top: Int, measured: Layout, skipped: Layout) -> Page {
  width = max(measured.area().right, skipped.area().right)
  height = max(measured.area().bottom, skipped.area().bottom) + margin
  Page { width, height, key_top, measured, skipped }
}

// Passes the SVG to `emit` a piece at a time.
pub fn write<E>(study: Study, emit: fn(Html) fails E) {
  // Each of the region's grid points appears exactly once, as an ellipse with its row or as a
  // skipped point, and no other does. An ellipse and its row are made from the same figures.
  claim before map.write_ellipse(drawn, _, _) {
    study.is_nth_drawn(drawn, map.write_ellipse.calls.size + 1)
  }

  claim before tables.write_measured_row(drawn, _, _) {
    study.is_nth_drawn(drawn, tables.write_measured_row.calls.size + 1)
  }

  claim before tables.write_skipped_row(skipped, _, _) {
    study.is_nth_skipped(skipped, tables.write_skipped_row.calls.size + 1)
  }

  claim if succeeds {
    map.write_ellipse.calls.size == study.total(:drawn)
      and tables.write_measured_row.calls.size == study.total(:drawn)
      and tables.write_skipped_row.calls.size == study.total(:skipped)
  }

  panel = Panel(study)
  drawn_count = study.count_drawn()
  proof counts_add_up(study, study.request.grid.size())
  skipped_count = study.request.count_points() - drawn_count
  box_lines = region_lines(study.request.region)
  top = map_top(box_lines.size)
  map_bottom = top + panel.height + if panel.is_enlarged() { gap_below_frame } else { 0 }
  Page { width, height, key_top, measured, skipped } = Page(map_bottom, drawn_count, skipped_count)
  emit("""
    <svg xmlns="http://www.w3.org/2000/svg" width="{width}" height="{height}" viewBox="0 0 {width} {height}" font-family="Helvetica, Arial, sans-serif" font-size="12" fill="#22303f">
    <title>Distortion of the {study.projection.title} projection</title>
    <rect width="{width}" height="{height}" fill="white"/>
    <text x="{margin}" y="52" font-size="26" font-weight="bold">{study.projection.title}</text>
    <text x="{margin}" y="76" font-size="14">{subtitle(study)}</text>
    """)
  for at, line in box_lines {
    emit("<text x=\"{margin}\" y=\"{94 + at * box_line_height}\" font-size=\"14\">{line}</text>")
  }

  panel.draw(study, top, emit)
  emit(key(panel, key_top))
  tables.write_measured(study, measured, emit)
  tables.write_skipped(study, skipped, emit)
  emit("</svg>")
}

fn subtitle(study: Study) -> Text {
  point = study.request.anchor.point()
  aspect = match (study.request.anchor, study.projection.family) {
    (:center(_), _) | (_, :azimuthal) => "Centered on {figures.position(point)}"
    (_, :world) if point == north_pole => "Normal aspect"
    (_, :world) => "The map's pole is at {figures.position(point)}"
  }

  if study.request.is_spacing_vast { return "{aspect}, with a single grid point." }
  "{aspect}, with a grid point every {figures.degrees(study.request.grid.spacing)}."
}

// A line for each box that was given.
fn region_lines(region: Region) -> List<Text> {
  if not region.is_given { return [] }
  if region.boxes is [only] { return ["The region is {edges(only)}."] }
  List.filled_by(
    region.boxes.size,
    at => "Box {at + 1} of the region is {edges(region.boxes[at])}.",
  )
}

fn edges(box: Box) -> Text {
  from = Point { latitude: box.south, longitude: box.west }
  to = Point { latitude: box.north, longitude: box.east }

  // Anywhere else 180° has no side, but "180° to 180°" would be one meridian.
  longitudes = if box.west == -180 and box.east == 180 {
    "180°W to 180°E"
  } else {
    "{figures.longitude(from)} to {figures.longitude(to)}"
  }

  "{figures.latitude(from)} to {figures.latitude(to)}, and east from {longitudes}"
}

fn key(panel: Panel, top: Int) -> Html {
  var swatches = List<Html>()
  for band in Band.all {
    left = 320 + 130 * Int(band)
    swatches.push("""
      <rect x="{left}" y="13" width="22" height="14" fill="{band.color}" fill-opacity="{map.opacity}"/><text x="{left + 28}" y="24">{band.label}</text>
      """)
  }

  numbers = if panel.is_numbered() { " Its number is its row in the table." } else { "" }
  """
    <g id="key" transform="translate({margin} {top})">
    <circle cx="{figures.radius(panel.radius)}" cy="20" r="{figures.radius(panel.radius)}" fill="none" stroke="#22303f" stroke-width="0.8"/>
    <text x="{figures.coordinate(2.0 * panel.radius + 8.0)}" y="24">True scale</text>
    <text x="306" y="24" text-anchor="end">Largest angular error:</text>{swatches}
    <text y="76">Each ellipse shows what becomes of that circle. Its dark arm points north along the meridian, and its pale arm east along the parallel.{numbers}</text>
    <text y="92">In the table, Meridian and Parallel are the scales along those arms, where 1 is true.</text>
    </g>
    """
}
