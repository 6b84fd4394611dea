// Runs the real main, and checks whole rankings.
import server/scenarios { run_command }
import ./main { check_comparison, tiny_boxes, united_states, with_tool }
import ./warnings { few_points_warning, split_warning }

test "compare ranks the projections for the whole earth" with scenarios {
  check_comparison(
    "compare",
    """
      projection,score,mean_angle,max_angle,min_area,max_area,measured,hidden,skipped
      winkel-tripel,21.320,20.27,47.99,0.818,1.241,55,0,7
      equirectangular,23.072,14.26,38.94,1.000,2.000,55,0,7
      equal-earth,25.136,25.00,57.74,1.000,1.000,55,0,7
      mercator,27.311,0.00,0.00,1.000,4.000,55,0,7
      mollweide,32.024,28.40,81.15,1.000,1.000,55,0,7
      hammer,36.508,31.51,85.83,1.000,1.000,55,0,7
      cylindrical-equal-area,37.194,27.38,73.74,1.000,1.000,55,0,7
      sinusoidal,42.738,33.42,97.17,1.000,1.000,55,0,7
      azimuthal-equidistant,46.513,32.59,85.57,1.000,5.236,61,0,1
      azimuthal-equal-area,62.721,48.23,121.96,1.000,1.000,61,0,1
      stereographic,48.230,0.00,0.00,1.000,16.000,49,12,1
      orthographic,30.911,27.70,38.94,0.500,1.000,25,25,12
      gnomonic,48.537,27.70,38.94,1.000,8.000,25,25,12
      """,
  )
}

test "compare ranks the projections for the whole earth, south up" with scenarios {
  check_comparison(
    "compare -p -90,180 -s 20",
    """
      projection,score,mean_angle,max_angle,min_area,max_area,measured,hidden,skipped
      winkel-tripel,26.371,22.47,68.20,0.818,2.542,153,0,9
      equirectangular,34.507,17.37,89.51,1.000,5.759,153,0,9
      equal-earth,36.241,29.03,109.13,1.000,1.000,153,0,9
      mollweide,37.550,31.39,116.67,1.000,1.000,153,0,9
      hammer,39.320,33.93,98.84,1.000,1.000,153,0,9
      mercator,43.342,0.00,0.00,1.000,33.163,153,0,9
      sinusoidal,45.069,36.43,107.95,1.000,1.000,153,0,9
      azimuthal-equidistant,53.372,33.79,125.60,1.005,17.087,162,0,0
      cylindrical-equal-area,53.706,31.64,140.60,1.000,1.000,153,0,9
      azimuthal-equal-area,71.832,49.39,160.08,1.000,1.000,162,0,0
      stereographic,37.250,0.00,0.00,1.015,9.239,108,54,0
      orthographic,41.439,33.07,58.72,0.342,0.985,72,72,18
      gnomonic,30.426,16.33,25.12,1.047,3.765,54,90,18
      """,
  )
}

test "compare ranks the projections for the single point of a vast spacing" with scenarios {
  check_comparison(
    "compare -p 45,10 -s 10000000000000",
    """
      projection,score,mean_angle,max_angle,min_area,max_area,measured,hidden,skipped
      mercator,0.000,0.00,0.00,1.941,1.941,1,0,0
      stereographic,0.000,0.00,0.00,1.390,1.390,1,0,0
      winkel-tripel,2.973,3.41,3.41,0.997,0.997,1,0,0
      equal-earth,5.024,5.75,5.75,1.000,1.000,1,0,0
      azimuthal-equidistant,5.459,6.25,6.25,1.115,1.115,1,0,0
      mollweide,5.811,6.66,6.66,1.000,1.000,1,0,0
      azimuthal-equal-area,8.233,9.42,9.42,1.000,1.000,1,0,0
      sinusoidal,8.499,9.73,9.73,1.000,1.000,1,0,0
      hammer,9.916,11.34,11.34,1.000,1.000,1,0,0
      equirectangular,16.586,18.92,18.92,1.393,1.393,1,0,0
      gnomonic,18.094,20.62,20.62,2.961,2.961,1,0,0
      orthographic,18.094,20.62,20.62,0.696,0.696,1,0,0
      cylindrical-equal-area,33.172,37.33,37.33,1.000,1.000,1,0,0
      """,
    few_points_warning("1 grid point"),
  )
}

test "compare ranks the projections for Europe" with scenarios {
  check_comparison(
    "compare --region 35,-10,70,40 --center 52,15 --spacing 5",
    """
      projection,score,mean_angle,max_angle,min_area,max_area,measured,hidden,skipped
      azimuthal-equidistant,0.779,0.66,1.77,1.000,1.031,88,0,0
      azimuthal-equal-area,1.026,0.98,2.67,1.000,1.000,88,0,0
      stereographic,1.124,0.00,0.00,1.001,1.098,88,0,0
      hammer,1.256,1.14,3.38,1.000,1.000,88,0,0
      equirectangular,1.486,1.04,3.39,1.000,1.061,88,0,0
      sinusoidal,1.620,1.37,4.83,1.000,1.000,88,0,0
      mercator,1.667,0.00,0.00,1.000,1.126,88,0,0
      orthographic,2.379,1.99,5.46,0.909,0.999,88,0,0
      cylindrical-equal-area,2.461,2.07,6.78,1.000,1.000,88,0,0
      gnomonic,4.025,1.99,5.46,1.002,1.331,88,0,0
      winkel-tripel,9.564,10.91,11.56,0.819,0.848,88,0,0
      mollweide,9.871,11.27,12.01,1.000,1.000,88,0,0
      equal-earth,13.995,15.95,17.01,1.000,1.000,88,0,0
      """,
  )
}

test "compare ranks the projections for a region that crosses 180°" with scenarios {
  check_comparison(
    "compare -r -50,160,-10,-170 -c -30,175 -s 10",
    """
      projection,score,mean_angle,max_angle,min_area,max_area,measured,hidden,skipped
      azimuthal-equidistant,0.992,0.85,1.74,1.001,1.031,20,0,0
      azimuthal-equal-area,1.313,1.27,2.62,1.000,1.000,20,0,0
      stereographic,1.409,0.00,0.00,1.003,1.096,20,0,0
      hammer,1.708,1.56,3.81,1.000,1.000,20,0,0
      sinusoidal,2.070,1.80,5.08,1.000,1.000,20,0,0
      equirectangular,2.344,1.71,3.81,1.000,1.069,20,0,0
      mercator,2.560,0.00,0.00,1.000,1.142,20,0,0
      orthographic,3.040,2.58,5.36,0.911,0.997,20,0,0
      cylindrical-equal-area,3.928,3.41,7.62,1.000,1.000,20,0,0
      gnomonic,5.093,2.58,5.36,1.009,1.324,20,0,0
      winkel-tripel,9.262,10.53,11.53,0.818,0.852,20,0,0
      mollweide,9.486,10.80,12.01,1.000,1.000,20,0,0
      equal-earth,13.428,15.27,17.01,1.000,1.000,20,0,0
      """,
    few_points_warning("20 grid points"),
  )
}

test "compare ranks the projections for a region that some maps hide" with scenarios {
  check_comparison(
    "compare -r -30,150,30,-180 -c 20,40",
    """
      projection,score,mean_angle,max_angle,min_area,max_area,measured,hidden,skipped
      equirectangular,9.762,6.18,18.95,1.007,1.394,6,0,0
      mercator,11.496,0.00,0.00,1.014,1.943,6,0,0
      cylindrical-equal-area,15.781,12.26,37.39,1.000,1.000,6,0,0
      winkel-tripel,20.715,22.82,33.65,0.890,1.031,6,0,0
      equal-earth,21.447,23.48,37.40,1.000,1.000,6,0,0
      mollweide,27.378,28.01,53.44,1.000,1.000,6,0,0
      hammer,35.046,36.24,63.46,1.000,1.000,6,0,0
      sinusoidal,41.688,41.09,76.26,1.000,1.000,6,0,0
      azimuthal-equidistant,50.815,50.45,74.84,1.688,4.098,6,0,0
      azimuthal-equal-area,77.038,75.13,108.89,1.000,1.000,6,0,0
      stereographic,19.592,0.00,0.00,5.020,13.339,4,2,0
      gnomonic,,,,,,0,6,0
      orthographic,,,,,,0,6,0
      """,
    few_points_warning("6 grid points"),
  )
}

test "compare ranks the projections for a pole, which has no weight" with scenarios {
  check_comparison(
    "compare -r 80,10,90,20 -p 90,50",
    """
      projection,score,mean_angle,max_angle,min_area,max_area,measured,hidden,skipped
      azimuthal-equal-area,,,0.00,1.000,1.000,1,0,0
      azimuthal-equidistant,,,0.00,1.000,1.000,1,0,0
      cylindrical-equal-area,,,,,,0,0,1
      equal-earth,,,,,,0,0,1
      equirectangular,,,,,,0,0,1
      gnomonic,,,0.00,1.000,1.000,1,0,0
      hammer,,,,,,0,0,1
      mercator,,,,,,0,0,1
      mollweide,,,,,,0,0,1
      orthographic,,,0.00,1.000,1.000,1,0,0
      sinusoidal,,,,,,0,0,1
      stereographic,,,0.00,1.000,1.000,1,0,0
      winkel-tripel,,,,,,0,0,1
      """,
    few_points_warning("1 grid point"),
  )
}

test "compare ranks the projections for the United States" with scenarios {
  check_comparison(
    "compare {united_states}",
    """
      projection,score,mean_angle,max_angle,min_area,max_area,measured,hidden,skipped
      azimuthal-equidistant,2.297,1.77,5.91,1.000,1.109,82,0,0
      equirectangular,2.543,1.54,8.58,1.000,1.162,82,0,0
      hammer,2.785,2.47,7.57,1.000,1.000,82,0,0
      azimuthal-equal-area,2.948,2.67,8.91,1.000,1.000,82,0,0
      mercator,3.052,0.00,0.00,1.000,1.350,82,0,0
      stereographic,3.616,0.00,0.00,1.000,1.365,82,0,0
      sinusoidal,3.726,3.16,10.34,1.000,1.000,82,0,0
      cylindrical-equal-area,4.068,3.08,17.12,1.000,1.000,82,0,0
      orthographic,7.315,5.55,19.39,0.712,1.000,82,0,0
      winkel-tripel,9.536,10.82,11.93,0.818,0.896,82,0,0
      mollweide,9.776,11.13,12.15,1.000,1.000,82,0,0
      gnomonic,13.175,5.55,19.39,1.000,2.774,82,0,0
      equal-earth,13.667,15.51,17.01,1.000,1.000,82,0,0
      """,
  )
}

test "compare ranks the projections for islands in three boxes" with scenarios {
  check_comparison(
    "compare --region 32.5,-17.5,33,-16.5 --center 38,-18 --region 37,-9.5,42,-6.5 --spacing 0.5 -r 37,-31,39.5,-25",
    """
      projection,score,mean_angle,max_angle,min_area,max_area,measured,hidden,skipped
      equirectangular,0.082,0.04,0.26,1.000,1.005,161,0,0
      mercator,0.106,0.00,0.00,1.000,1.009,161,0,0
      cylindrical-equal-area,0.126,0.08,0.53,1.000,1.000,161,0,0
      stereographic,0.151,0.00,0.00,1.004,1.016,161,0,0
      hammer,0.160,0.16,0.46,1.000,1.000,161,0,0
      azimuthal-equidistant,0.177,0.19,0.31,1.001,1.005,161,0,0
      sinusoidal,0.218,0.19,0.67,1.000,1.000,161,0,0
      azimuthal-equal-area,0.255,0.28,0.47,1.000,1.000,161,0,0
      orthographic,0.534,0.56,0.94,0.984,0.996,161,0,0
      gnomonic,0.685,0.56,0.94,1.012,1.050,161,0,0
      winkel-tripel,10.024,11.47,11.51,0.818,0.821,161,0,0
      mollweide,10.475,11.98,12.01,1.000,1.000,161,0,0
      equal-earth,14.867,16.97,17.01,1.000,1.000,161,0,0
      """,
  )
}

test "compare ranks the projections for two boxes, one of them on the seam" with scenarios {
  check_comparison(
    "compare -r 50,-8,58,2 -r -20,175,-15,-175 -s 5",
    """
      projection,score,mean_angle,max_angle,min_area,max_area,measured,hidden,skipped
      equirectangular,19.203,12.64,31.45,1.035,1.743,8,0,2
      equal-earth,19.695,21.62,27.66,1.000,1.000,8,0,2
      winkel-tripel,21.749,21.09,32.55,1.033,1.141,8,0,2
      mollweide,21.984,22.41,34.34,1.000,1.000,8,0,2
      mercator,22.132,0.00,0.00,1.072,3.040,8,0,2
      cylindrical-equal-area,31.387,24.62,60.65,1.000,1.000,8,0,2
      azimuthal-equidistant,31.674,27.95,40.09,1.065,2.043,10,0,0
      sinusoidal,34.902,30.72,55.16,1.000,1.000,8,0,2
      hammer,36.739,36.04,54.25,1.000,1.000,8,0,2
      stereographic,43.353,0.00,0.00,1.209,9.239,10,0,0
      azimuthal-equal-area,44.204,42.31,60.65,1.000,1.000,10,0,0
      orthographic,11.981,13.43,15.23,0.766,0.819,4,6,0
      gnomonic,12.882,13.43,15.23,1.819,2.225,4,6,0
      """,
    few_points_warning("10 grid points") + split_warning,
  )
}

test "compare ranks the projections for twelve boxes" with scenarios {
  check_comparison(
    "compare {tiny_boxes(12)} -c 40,-50 -s 10",
    """
      projection,score,mean_angle,max_angle,min_area,max_area,measured,hidden,skipped
      equirectangular,5.646,3.02,11.40,1.000,1.221,12,0,0
      mercator,7.058,0.00,0.00,1.001,1.490,12,0,0
      cylindrical-equal-area,8.813,6.02,22.69,1.000,1.000,12,0,0
      winkel-tripel,12.019,13.22,18.21,0.824,0.947,12,0,0
      azimuthal-equidistant,12.555,9.22,22.43,1.009,1.483,12,0,0
      hammer,14.609,11.13,34.65,1.000,1.000,12,0,0
      mollweide,14.764,15.67,28.54,1.000,1.000,12,0,0
      equal-earth,15.157,17.24,20.53,1.000,1.000,12,0,0
      azimuthal-equal-area,16.098,13.96,34.03,1.000,1.000,12,0,0
      sinusoidal,19.478,14.55,45.29,1.000,1.000,12,0,0
      stereographic,20.805,0.00,0.00,1.026,3.339,12,0,0
      orthographic,68.369,38.62,111.65,0.094,0.975,12,0,0
      gnomonic,37.164,14.57,33.92,1.080,6.067,8,4,0
      """,
    few_points_warning("12 grid points"),
  )
}

test "boxes that overlap or repeat compare as the one box that they make up" with scenarios {
  with_tool(() => {
    expect run_command("compare -r 0,170,90,-150 -r 0,120,90,180 -r 0,170,90,-150 -r 30,150,30,150")
      == run_command("compare -r 0,120,90,-150")
  })
}
