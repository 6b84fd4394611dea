type RowCount = Int where 0 <= it <= 10_000_000

test "every row has a place of its own on the page" (count: RowCount, bottom: u16) {
  for layout in [
    measured_layout(count, 0, 0, bottom),
    skipped_layout(count, 0, 0),
    wide_skipped_layout(count, 0, 0, 1600),
  ] {
    expect layout.block_count() * layout.block_rows >= count
    expect layout.area().right >= layout.block_count() * layout.block_width
  }
}

expect measured_layout(62, 0, 0, 0).block_count() == 1
expect measured_layout(133, 0, 0, 0).block_count() == 2
expect measured_layout(133, 0, 0, 3000).block_count() == 1
expect wide_skipped_layout(400, 0, 0, 3300).block_count() == 10
expect wide_skipped_layout(8800, 0, 0, 3300).block_count() == 20
