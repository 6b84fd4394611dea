import vectors { vec2 }

fn enlargement_for(width: F64, height: F64) -> F64? {
  Closeup.around(vec2(-1.0, -1.0), vec2(width - 1.0, height - 1.0), vec2(3.0, 1.5))?.enlargement
}

test "the side that fills more of the picture decides the enlargement" {
  for (width, height) in [(1.0, 0.1), (0.1, 0.5), (1.0, 0.0), (0.0, 0.5), (1.0, 0.5)] {
    expect enlargement_for(width, height) is some(found) and 4.0 < found < 4.0001
  }
}

test "a picture is never reduced" {
  for (width, height) in [(4.0, 0.0), (0.0, 2.0), (5.9, 2.9)] {
    expect enlargement_for(width, height) is none
  }
}

expect enlargement_for(3.999, 1.999) is not none
expect enlargement_for(0.039, 0.0) == 100.0
expect enlargement_for(0.0, 0.0) == 100.0
