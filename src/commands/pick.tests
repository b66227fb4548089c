// Runs `starmatch pick` on a simulated machine.
import server/scenarios
import ../main { catalog_a, catalog_b, one_star, pick_from, picked, refusal, with_tool }

test "with just a radius, the picks are match's unambiguous pairs" with scenarios {
  with_tool(() => {
    expect pick_from(catalog_a, catalog_b + "16,0.0004,0\n", "-r 1") == picked(
      "1,11,359.9999000000,0.0000000000,,,0.720000\n2,12,0.0000000000,89.9999000000,,,0.720000\n"
    )
  })
}

test "a pick has no neighbor within --clear of either star" with scenarios {
  a = """
    id,ra,dec
    1,10,20
    2,20,20
    22,20,20.008333333333
    3,30,20
    4,40,20
    5,50,20
    55,50,20.0085

    """

  b = """
    id,ra,dec
    101,10,20.0001
    102,20,20
    103,30,20
    133,30,20.008333333611
    104,40,20.005
    105,50,20.00025

    """

  lines = """
    1,101,10.0000000000,20.0000000000,,,0.360000
    3,103,30.0000000000,20.0000000000,,,0.000000

    """

  with_tool(() => {
    expect pick_from(a, b, "--radius 1 --clear 30") == picked(lines)
  })
}

test "a neighbor is harmless if it's fainter than its own catalog's star" with scenarios {
  a = """
    id,ra,dec,mag
    1,10,20,8
    11,10,20.003,13
    2,20,20,8
    21,20,20.003,12.999
    3,30,20,8
    4,40,20,8
    41,40,20.003,
    5,50,20,8
    6,60,20,8
    61,60,20.003,13
    7,70,20,8
    8,80,20,8
    81,80,20.003,20
    82,80,20.003,20
    83,80,20.003,10

    """

  b = """
    id,ra,dec,mag
    101,10,20.0001,9
    111,10,20.003,14
    102,20,20.0001,9
    103,30,20.0001,9
    131,30,20.003,13.5
    104,40,20.0001,9
    105,50,20.0001,9
    151,50,20.0002,20
    106,60,20.0001,
    107,70,20.0001,
    171,70,20.003,20
    108,80,20.0001,9

    """

  lines = """
    1,101,10.0000000000,20.0000000000,8.000,9.000,0.360000
    6,106,60.0000000000,20.0000000000,8.000,,0.360000

    """

  with_tool(() => {
    expect pick_from(a, b, "--radius 1 --clear 30 --contrast 5") == picked(lines)
  })
}

test "rows at a placeholder aren't picked, and spoil a pair across zero" with scenarios {
  lines = """
    5,9,359.9800000000,-0.0050000000,,,0.360000

    """

  with_tool(() => {
    a = "id,ra,dec\n1,0,0\n2,0,0\n3,0,0\n4,359.995,-0.005\n5,359.98,-0.005\n"
    b = "id,ra,dec\n7,0,0\n8,359.995,-0.005\n9,359.98,-0.0051\n"
    expect pick_from(a, b, "--radius 1 --clear 30") == picked(lines)
  })
}

test "a pick's magnitude in A is in range, once it's rounded" with scenarios {
  a = """
    id,ra,dec,mag
    1,10,20,-1.46
    2,20,20,-1.461
    3,30,20,8.0004
    4,40,20,8.0005
    5,50,20,
    6,60,20,5
    61,60,20.003,15
    7,70,20,1.0005
    8,80,20,-0.05

    """

  b = """
    id,ra,dec,mag
    101,10,20,-2
    102,20,20,0
    103,30,20,12
    104,40,20,7
    105,50,20,7
    106,60,20,5
    107,70,20,-0.0004
    108,80,20,-0.0505

    """

  lines = """
    1,101,10.0000000000,20.0000000000,-1.460,-2.000,0.000000
    3,103,30.0000000000,20.0000000000,8.000,12.000,0.000000
    7,107,70.0000000000,20.0000000000,1.001,0.000,0.000000
    8,108,80.0000000000,20.0000000000,-0.050,-0.051,0.000000

    """

  with_tool(() => {
    expect pick_from(a, b, "--radius 1 --clear 30 --brightest -1.46 --faintest 8") == picked(lines)
  })
}

test "picks are in the order of --clear's bands, from pole to pole" with scenarios {
  a = """
    id,ra,dec,mag
    1,0,89.99,8
    11,180,89.99,9
    2,45,-90,8
    22,225,-89.99,15
    3,359.99,0,8
    4,360,-10.5,8
    5,200,20.01,8
    5835008953870961078,100.123456789,20.05,8

    """

  b = """
    id,ra,dec
    101,0,89.99
    102,200,-89.9999
    103,359.99,0
    133,0.01,0
    104,0,-10.5001
    105,200,20.01
    106,100.123456789,20.05

    """

  lines = """
    2,102,45.0000000000,-90.0000000000,8.000,,0.360000
    4,104,0.0000000000,-10.5000000000,8.000,,0.360000
    5835008953870961078,106,100.1234567889,20.0500000000,8.000,,0.000000
    5,105,200.0000000000,20.0100000000,8.000,,0.000000

    """

  with_tool(() => {
    expect pick_from(a, b, "--radius 1 --clear 120 --contrast 5") == picked(lines)
  })
}

const one_bright_star = "id,ra,dec,mag\n1,10,20,8\n"

test "pick refuses a bad magnitude, and needs A's column just for the options that use it"
    with scenarios {
  with_tool(() => {
    b = "id,ra,dec,mag\n7,10,20,8\n8,10,20.003,99.99\n"
    expect pick_from(one_bright_star, b, "-r 1 --clear 30 --contrast 5")
      == refusal(1, "b.csv: line 3: mag must be a number from -10 to 40, or empty")

    expect pick_from("id,ra,dec,mag\n1,10,20,40\n\n2,30,20,40.0004\n", one_star, "--radius 1")
      == refusal(1, "a.csv: line 4: mag must be a number from -10 to 40, or empty")

    missing = "there's no mag column, which --contrast, --brightest and --faintest need"
    for option in ["--faintest 10", "--brightest -10", "--contrast 0"] {
      expect pick_from(one_star, one_bright_star, "-r 1 {option}")
        == refusal(1, "a.csv: line 1: {missing}")
      expect pick_from(one_bright_star, one_star, "-r 1 {option}")
        == picked("1,1,10.0000000000,20.0000000000,8.000,,0.000000\n")
    }

    expect pick_from(one_star, one_bright_star, "-r 1")
      == picked("1,1,10.0000000000,20.0000000000,,8.000,0.000000\n")
  })
}

test "pick's options are rounded, may be at their limits, and may not be beyond" with scenarios {
  with_tool(() => {
    for (options, picks) in [
      ("-r 0 --clear 648000 --contrast 50 --brightest -10 --faintest 40", 1),
      ("-r 1 --clear 1 --brightest 8.0004 --faintest 7.9995", 1),
      ("-r 1 --brightest 8.0005", 0),
      ("-r 1 --faintest 7.9994", 0),
    ] {
      expect pick_from(one_bright_star, one_star, options)
        == picked("1,1,10.0000000000,20.0000000000,8.000,,0.000000\n".repeat(picks))
    }

    for options in [
      "--clear 0.5",
      "--clear 0.999999",
      "--clear 648001",
      "--clear NaN",
      "--contrast -0.001",
      "--contrast 50.001",
      "--brightest -10.001",
      "--faintest 40.001",
      "--faintest dim",
      "--brightest 8.001 --faintest 8",
    ] {
      result = pick_from(one_bright_star, one_star, "-r 1 {options}")
      expect result.exit_code == 2 and result.stdout == ""
      expect result.stderr.contains(options.cut(' ').0)
    }

    expect pick_from(one_star, one_star, "--clear 30").exit_code == 2
  })
}
