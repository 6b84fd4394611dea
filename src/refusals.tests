// Runs the real main on command lines that it has to refuse.
import server/scenarios { CommandResult, read_file, run_command }
import ./grid { Degrees, Point }
import ./main { check_failed_save, tiny_boxes, with_tool }
import ./projections { Projection }

const bad_point =
  "must be like 48.85,2.35: a latitude within 90 and a longitude within 180, to 6 places"

const bad_box =
  "--region must be like 35,-10,70,40: latitudes within 90 and longitudes within 180, to 6 places"

const bad_spacing = "--spacing must be 0.25 or more, with at most 6 decimal places"

// A refusal exits with 2, has just its message, and writes nothing.
fn check_refused(command: Str, message: Str) {
  expect run_command(command)
    == CommandResult { exit_code: 2, stderr: "tissot: {message} (see --help)\n" }
  expect read_file("old.svg") == "an earlier report" and read_file("new.csv") is none
}

// Tries a report and a comparison, both printed and saved.
fn check_options_refused(options: Str, message: Str) {
  for subject in ["hammer", "compare", "hammer -o old.svg", "compare -o new.csv"] {
    check_refused("{subject} {options}", message)
  }
}

// The folder is missing, so a spacing that's accepted fails with 1 before any of its grid is made.
fn check_spacing(map: Str, spacing: Str, is_too_fine: Bool) {
  command = "{map} -s {spacing}"
  if is_too_fine {
    check_refused("{command} -o no/map.svg", bad_spacing)
  } else {
    check_failed_save(command, "no/map.svg")
  }
}

test "a projection is needed, and a wrong name gets the list" with scenarios {
  words = Projection.all.map(projection => projection.word()).join(", ")
  with_tool(() => {
    check_refused("", "too few arguments for PROJECTION: expected 1")
    check_refused("peters", "PROJECTION has to be one of {words}, compare")
  })
}

test "a repeated option is refused in either spelling, even with the same value" with scenarios {
  (short, long, value, other_value) = each(
    ("-p", "--pole", "90,0", "45,10"),
    ("-c", "--center", "10,10", "20,20"),
    ("-s", "--spacing", "30", "10"),
    ("-o", "--out", "old.svg", "new.csv"),
  )

  second_value = each(value, other_value)
  spellings: List<Text> = ["{short} ", "{short}", "{long} ", "{long}="]
  with_tool(() => {
    for first in spellings.map(name => "{name}{value}") {
      for second in spellings.map(name => "{name}{second_value}") {
        check_options_refused("{first} {second}", "{long} was given twice")
        check_refused("{first} compare -r 0,150,30,-150 {second}", "{long} was given twice")
      }
    }
  })
}

test "a pole or a center that isn't a point on the earth is refused" with scenarios {
  point = each("45", "90.000001,0", "0,-181", "0.0000001,0", "1,2,3")
  with_tool(() => {
    check_options_refused("-p {point}", "--pole {bad_point}")
    check_options_refused("-c {point}", "--center {bad_point}")
  })
}

test "a center with a pole is refused" with scenarios {
  with_tool(() => {
    check_options_refused("--center 52,15 --pole 90,0", "--center can't be used with --pole")
  })
}

test "a box that isn't four edges on the earth is refused" with scenarios {
  box = each(
    "0,0,30",
    "0,0,30,30,30",
    "0,,30,30",
    "0,0,30,east",
    "-90.000001,0,30,30",
    "0,-181,30,30",
    "0,0,91,30",
    "0,0,30,180.000001",
    "0,0,30,30.0000001",
  )

  with_tool(() => check_options_refused("-r {box}", bad_box))
}

test "a box with SOUTH above NORTH is refused" with scenarios {
  with_tool(() => check_options_refused("-r 30,0,0,30", "--region has SOUTH above NORTH"))
}

test "a box with no grid point is refused, until the spacing is fine enough" with scenarios {
  with_tool(() => {
    check_options_refused("--region 35,5,55,25", "--region has no grid point at this spacing")
    expect run_command("mollweide --region 35,5,55,25 -s 10").stdout.count("<ellipse ") == 4
  })
}

test "a refusal says which box is at fault" with scenarios {
  (options, message) = each(
    (
      "-r 19,-160,22,-155 -r 25,-125,49,-67",
      "--region box 1 of 2 (19,-160,22,-155) has no grid point at this spacing",
    ),
    (
      "-r 71,-168,54,-141 -r 25,-125,49,-67 -s 5",
      "--region box 1 of 2 (71,-168,54,-141) has SOUTH above NORTH",
    ),
    // The first box alone would get both warnings, but a refusal has none.
    (
      "-r 0,150,30,-150 -r 1,1,2,2",
      "--region box 2 of 2 (1,1,2,2) has no grid point at this spacing",
    ),
  )

  with_tool(() => check_options_refused(options, message))
}

test "a box that's refused alone is refused wherever it stands" with scenarios {
  at = each(0..3)
  with_tool(() => {
    for (box, message) in [
      ("1,1,2.5,2", "--region box {at + 1} of 3 (1,1,2.5,2) has no grid point at this spacing"),
      ("30,0,0,30", "--region box {at + 1} of 3 (30,0,0,30) has SOUTH above NORTH"),
      ("0,0,30", "{bad_box}"),
      ("0,0,91,30", "{bad_box}"),
    ] {
      var boxes: List<Text> = ["-r -90,-180,90,180", "-r 0,0,30,30"]
      boxes.insert(at, "-r {box}")
      check_options_refused(boxes.join(" "), message)
    }
  })
}

test "a thirteenth box is refused, even if it's a repeat" with scenarios {
  with_tool(() => {
    for boxes in [tiny_boxes(13), "{tiny_boxes(12)} {tiny_boxes(1)}"] {
      check_options_refused("{boxes} -c 40,-50 -s 10", "--region can't be given more than 12 times")
    }
  })
}

test "a spacing that's too fine, too exact or not a number is refused" with scenarios {
  options = each(
    "-s 0",
    "-s -30",
    "-s 0.1",
    "-s 0.01",
    "-s 0.000001",
    "-s 0.0000001",
    "--pole 45,10 --spacing 0.249999",
    "-r 0,0,1,1 -s 0.1",
    "-s 30.0000001",
    "-s NaN",
    "-s inf",
  )

  with_tool(() => check_options_refused(options, bad_spacing))
}

test "a spacing just under 0.25° is refused, and 0.25° isn't" with scenarios {
  with_tool(() => {
    check_spacing("hammer --pole 45,10", "0.249999", is_too_fine: true)
    check_spacing("mercator", "0.25", is_too_fine: false)
  })
}

test "any spacing under 0.25° is refused with the limit, and any other is accepted" (
  projection: Projection,
  pole: Point,
  millionths: Int,
) with scenarios {
  map = "{projection.word()} -p {pole.latitude},{pole.longitude}"
  with_tool(() => {
    for spacing in [millionths, millionths % 500_000, 250_000 + millionths % 3] {
      check_spacing(map, "{Degrees.units(spacing)}", is_too_fine: spacing < 250_000)
    }
  })
}

test "the limit is the same at every power of ten" with scenarios {
  with_tool(() => {
    for power in [-400, -20, -7, -6, -2, -1, 0, 3, 12, 13, 20, 308, 400] {
      plain = if power < 0 { "0.{"0".repeat(-power - 1)}3" } else { "3{"0".repeat(power)}" }
      for spacing in [plain, "3e{power}"] {
        check_spacing("hammer", spacing, is_too_fine: power < -1)
        check_spacing("hammer", "-{spacing}", is_too_fine: true)
      }
    }
  })
}
