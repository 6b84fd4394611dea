// Lays out the page: the map with the skipped points below it, and the table beside it.
import markup
import ./aspect { north_pole }
import ./figures
import ./map { Panel }
import ./study { Study }
import ./tables

// In pixels.
const margin = 40
const heading_height = 84

// Passes the SVG to `emit` a piece at a time.
pub fn write<E>(study: Study, emit: fn(Html) fails E) {
  panel = Panel(study)
  drawn_count = study.count_drawn()
  skipped_count = study.grid.size() - drawn_count
  measured = tables.measured_layout(drawn_count, map.width + margin / 2, margin)
  skipped = tables.skipped_layout(skipped_count, margin, heading_height + panel.height)
  width = measured.right()
  height = max(measured.bottom(), skipped.bottom()) + margin
  emit("""
    <svg xmlns="http://www.w3.org/2000/svg" width="{width}" height="{height}" viewBox="0 0 {width} {height}" font-family="Helvetica, Arial, sans-serif" font-size="12" fill="#22303f">
    <title>Distortion of the {study.projection.title} projection</title>
    <rect width="{width}" height="{height}" fill="white"/>
    <text x="{margin}" y="52" font-size="26" font-weight="bold">{study.projection.title}</text>
    <text x="{margin}" y="76" font-size="14">{subtitle(study)}</text>
    """)
  panel.draw(study, heading_height, emit)
  tables.write_measured(study, measured, emit)
  tables.write_skipped(study, skipped, emit)
  emit("</svg>")
}

fn subtitle(study: Study) -> Text {
  pole = figures.position(study.pole)
  aspect = match study.projection.family {
    :azimuthal => "Centered on {pole}"
    :world if study.pole == north_pole => "Normal aspect"
    :world => "The map's pole is at {pole}"
  }

  "{aspect}, with a grid point every {figures.degrees(study.grid.spacing)}."
}
