// Runs `match` and `pick` with `--around` and `--within`, on a simulated machine.
import server/scenarios { run_command }
import ../main { match_from, matched, one_star, pick_from, picked, refusal, with_tool }

test "match lists just the field's stars, and its edge is inside" with scenarios {
  a = """
    id,ra,dec
    1,10,21
    2,10,20
    3,11.05,20
    4,10,18.999999999722
    5,200,-40

    """

  b = """
    id,ra,dec
    102,10,20.0001
    103,11.05,20
    105,200,-40
    106,10.9,20.9
    107,9.5,19.5

    """

  lines = """
    B,107,,,unmatched
    A,2,102,0.360000,unambiguous
    B,102,2,0.360000,unambiguous
    A,3,103,0.000000,unambiguous
    B,103,3,0.000000,unambiguous
    A,1,,,unmatched

    """

  with_tool(() => {
    expect match_from(a, b, "--radius 1 --around 10,20 --within 3600") == matched(lines)
  })
}

test "pick lists just the pairs in the field" with scenarios {
  a = """
    id,ra,dec,mag
    1,83.8,-5.4,8
    2,83.9,-5.3,8
    21,83.9,-5.303,9
    3,83.7,-5.5,9
    31,83.7,-5.503,15
    4,84,-5.4,13
    5,83.8,5.4,8
    6,85,-5.4,8

    """

  b = """
    id,ra,dec,mag
    101,83.8,-5.4001,8.1
    102,83.9,-5.3,8.1
    103,83.7,-5.5,9.1
    104,84,-5.4,13.1
    105,83.8,5.4,8.1
    106,85,-5.4,8.1

    """

  lines = """
    3,103,83.7000000000,-5.5000000000,9.000,9.100,0.000000
    1,101,83.8000000000,-5.4000000000,8.000,8.100,0.360000

    """

  with_tool(() => {
    options = "--radius 1 --clear 30 --contrast 5 --faintest 12 --around 83.8,-5.4 --within 1800"
    expect pick_from(a, b, options) == picked(lines)
  })
}

test "a field may cover a pole" with scenarios {
  a = """
    id,ra,dec
    1,45,-90
    2,225,-89.6
    3,225,-89.3
    4,45,-88.7

    """

  b = """
    id,ra,dec
    101,200,-89.9999
    102,225,-89.6
    103,225,-89.3
    105,135,-89.2
    106,135,-89

    """

  lines = """
    A,1,101,0.360000,unambiguous
    B,101,1,0.360000,unambiguous
    A,2,102,0.000000,unambiguous
    B,102,2,0.000000,unambiguous
    B,105,,,unmatched
    A,4,,,unmatched

    """

  with_tool(() => {
    expect match_from(a, b, "--radius 1 --around 45,-89.5 --within 3600") == matched(lines)
  })
}

test "a field may cross zero" with scenarios {
  a = """
    id,ra,dec
    1,359.5,60
    2,0.5,60
    3,1.9,60
    4,2.5,60
    5,180,60

    """

  b = """
    id,ra,dec
    101,359.5,60
    102,0.5,60.0001
    103,1.9,60
    104,2.5,60
    105,180,60

    """

  lines = """
    2,102,0.5000000000,60.0000000000,,,0.360000
    3,103,1.9000000000,60.0000000000,,,0.000000
    1,101,359.5000000000,60.0000000000,,,0.000000

    """

  with_tool(() => {
    expect pick_from(a, b, "--radius 1 --clear 30 --around 360,60 --within 3600") == picked(lines)
  })
}

test "an empty field gives just the header" with scenarios {
  with_tool(() => {
    (b, options) = ("id,ra,dec\n7,10,20\n", "--radius 1 --around 190,-20 --within 0")
    expect pick_from(one_star, b, options) == picked("")
    expect match_from(one_star, b, options) == matched("")
  })
}

test "a counterpart or a neighbor that's outside the field still counts" with scenarios {
  with_tool(() => {
    (b, options) = ("id,ra,dec\n7,10,20.00025\n", "--radius 1 --around 10,20 --within 0")
    expect match_from(one_star, b, options) == matched("A,1,7,0.900000,unambiguous\n")
    expect match_from(one_star + "2,10,20.0005\n", b, options)
      == matched("A,1,7,0.900000,ambiguous\n")
    expect pick_from(one_star, b, "{options} --clear 30")
      == picked("1,7,10.0000000000,20.0000000000,,,0.900000\n")
    expect pick_from(one_star, b + "8,10,20.0085\n", "{options} --clear 30") == picked("")

    // Here it's only the B star that's in the field.
    expect pick_from(b, one_star, options) == picked("")
  })
}

test "so it does for a star that's on the field's edge" with scenarios {
  with_tool(() => {
    a = "id,ra,dec\n1,10,20.01\n2,10,19.99\n3,10,19.9896\n"
    b = "id,ra,dec\n7,10,20.0102\n8,10,19.9898\n"
    expect match_from(a, b, "--radius 1 --around 10,20 --within 36")
      == matched("A,2,8,0.720000,ambiguous\nA,1,7,0.720000,unambiguous\n")
  })
}

test "a pair that's across the field's edge goes by its A star" with scenarios {
  with_tool(() => {
    a = "id,ra,dec\n1,10,0.1\n2,10,-0.1\n3,10.1001,0\n"
    b = "id,ra,dec\n7,10,0.1002\n8,10,-0.1002\n88,10,-0.1085\n9,10.1,0\n"
    expect pick_from(a, b, "--radius 1 --clear 30 --around 10,0 --within 360")
      == picked("1,7,10.0000000000,0.1000000000,,,0.720000\n")
  })
}

test "a bad line stops the run, however far it is from the field" with scenarios {
  with_tool(() => {
    b = "id,ra,dec,mag\n7,10,20,8\n8,200,-40,99.99\n"
    options = "--radius 1 --around 10,20 --within 60"
    refused = refusal(1, "b.csv: line 3: mag must be a number from -10 to 40, or empty")

    // The quick reader takes the second of these.
    usual = b.replace("200,-40", "200.0,-40.0") + "9,200.0,-40.0,8\n".repeat(10)
    for bad in [copy b, usual] {
      expect match_from(one_star, bad, options) == refused
      expect pick_from(one_star, bad, options) == refused
    }
  })
}

test "a target is read as a catalog's position is, and --within as the radius is" with scenarios {
  with_tool(() => {
    for (options, count) in [
      ("--around 0,-20 --within 0", 1),
      ("--around 360,-2e1 --within 0", 1),
      ("--around -0,-20.0000000001 --within 0", 1),
      ("--around ' +0. , -20 ' --within 0", 1),
      ("--around 0,-20.0000000002 --within 0.0000004", 0),
      ("--around 0,-20.0000000002 --within 0.0000006", 1),
      ("--around 180,20 --within 648000", 1),
      ("--around 180,20 --within 647999.999999", 0),
    ] {
      expect match_from("id,ra,dec\n1,0,-20\n", "id,ra,dec\n", "-r 1 {options}")
        == matched("A,1,,,unmatched\n".repeat(count))
    }
  })
}

test "a bad or missing --around or --within is named" with scenarios {
  with_tool(() => {
    targets = ["20,100", "20,-90.001", "360.001,0", "-1,0", "10", "10,", ",20", "1,2,3", "NaN,0"]
    cases = targets.map(target => ("--around {target} --within 60", "--around"))
      + ["-1", "648001", "NaN", "wide"].map(arc => ("--around 10,20 --within {arc}", "--within"))
      + [("--around 10,20", "needs --within"), ("--within 60", "needs --around")]
    for command in ["match", "pick"] {
      for (options, name) in cases {
        result = run_command("{command} a.csv b.csv --radius 1 {options}")
        expect result.exit_code == 2 and result.stdout == "" and result.stderr.contains(name)
      }
    }
  })
}
