// These tests run the real main on a simulated machine.
import server/scenarios { CommandResult, run_command, set_disk_fault, start_command, write_file }
import ./all_pairs { catalog_text, plain_listing }
import ./sky { Arc, Star }

const catalog_a = """
  id,ra,dec
  1,359.9999,0
  2,0,89.9999
  3,100,20
  4,200,-30
  5,300,0
  6,300,0.0002

  """

const catalog_b = """
  id,ra,dec
  11,0.0001,0
  12,180,89.9999
  13,100,20.0002
  14,100,19.9999
  15,300,-0.0002

  """

const listing_at_one_arcsecond = """
  catalog,id,counterpart,separation_arcsec,status
  A,4,,,unmatched
  B,15,5,0.720000,crowded
  B,11,1,0.720000,unambiguous
  A,5,15,0.720000,crowded
  A,6,,,unmatched
  A,1,11,0.720000,unambiguous
  B,14,3,0.360000,ambiguous
  A,3,14,0.360000,ambiguous
  B,13,3,0.720000,ambiguous
  A,2,12,0.720000,unambiguous
  B,12,2,0.720000,unambiguous

  """

fn with_tool(scene: fn()) {
  files = [("a.csv", catalog_a.bytes), ("b.csv", catalog_b.bytes), ("/tmp/other", [])]
  scenarios.run(main, autostart: false, files: files, scene)
}

fn refusal(exit_code: Int, message: Str) -> CommandResult {
  CommandResult { exit_code, stderr: "starmatch: {message}\n" }
}

test "it lists every star of both catalogs, from south to north" with scenarios {
  with_tool(() => {
    expect run_command("match a.csv b.csv --radius 1")
      == CommandResult { stdout: listing_at_one_arcsecond }
  })
}

test "the list is the plain version's, byte for byte" (stars: List<Star>, radius: Arc)
    with scenarios {
  with_tool(() => {
    write_file("a.csv", catalog_text(stars, :a))
    write_file("b.csv", catalog_text(stars, :b))
    expect run_command("match a.csv b.csv -r {F64(radius) / 1e6}")
      == CommandResult { stdout: plain_listing(stars.sorted_by(star => Int(star.catalog)), radius) }
  })
}

test "the radius includes its edge" with scenarios {
  with_tool(() => {
    expect run_command("match a.csv b.csv -r 0.72").stdout == listing_at_one_arcsecond
    expect run_command("match a.csv b.csv -r 0.719999").stdout.count("unmatched") == 9
    expect run_command("match a.csv b.csv -r 648000").stdout.count(",ambiguous") == 11
  })
}

// These are 100 rows, whose ids count down to 5835008953870961000. An F64 can't tell them apart.
fn repeats(before: Str, after: Str) -> Text {
  List.filled_by(100, row => "{before}{5_835_008_953_870_961_099 - row},{after}\n").join("")
}

test "of many rows at one position, the lowest id is listed, to the last digit" with scenarios {
  with_tool(() => {
    write_file("a.csv", "id,ra,dec\n" + repeats("", "10,20"))
    write_file("b.csv", "id,ra,dec\n7,10,20.0001\n")
    stdout = "catalog,id,counterpart,separation_arcsec,status\n"
      + repeats("A,", "7,0.360000,ambiguous")
      + "B,7,5835008953870961000,0.360000,ambiguous\n"
    expect run_command("match a.csv b.csv --radius 1") == CommandResult { stdout }
  })
}

test "reference stars are found in a tile that has many repeats" with scenarios {
  with_tool(() => {
    write_file(
      "a.csv",
      "id,ra,dec\n{repeats("", "10,20")}1,11,20\n2,12,20\n3,12,19.9998\n4,13,20\n",
    )
    write_file("b.csv", "id,ra,dec\n7,11,20.0001\n8,12,20.0002\n")
    stdout = "catalog,id,counterpart,separation_arcsec,status\nA,3,,,unmatched\n"
      + repeats("A,", ",,unmatched")
      + "A,1,7,0.360000,unambiguous\nB,7,1,0.360000,unambiguous\n"
      + "A,2,8,0.720000,crowded\nB,8,2,0.720000,crowded\nA,4,,,unmatched\n"
    expect run_command("match a.csv b.csv --radius 1") == CommandResult { stdout }
  })
}

test "repeated rows and equally near ones tie, and the lowest id wins" with scenarios {
  stdout = """
    catalog,id,counterpart,separation_arcsec,status
    A,1,9,3.600000,ambiguous
    B,9,1,3.600000,ambiguous
    B,7,1,7.200000,ambiguous
    B,9,1,3.600000,ambiguous
    B,7,1,7.200000,ambiguous
    A,2,6,0.360000,ambiguous
    B,8,2,0.360000,ambiguous
    B,6,2,0.360000,ambiguous

    """

  with_tool(() => {
    write_file("a.csv", "id,ra,dec\n1,266,-28.995\n2,266.5,-28.995\n")
    write_file(
      "b.csv",
      "id,ra,dec\n9,266,-28.994\n7,266,-28.997\n8,266.5,-28.9949\n9,266,-28.994\n7,266,-28.997\n6,266.5,-28.9949\n",
    )
    expect run_command("match a.csv b.csv --radius 30") == CommandResult { stdout }
  })
}

test "the widest radius finds each star's nearest counterpart, however far" with scenarios {
  stdout = """
    catalog,id,counterpart,separation_arcsec,status
    B,7,1,108000.000000,ambiguous
    A,2,8,54000.000000,ambiguous
    B,9,2,72000.000000,ambiguous
    B,5,3,144000.000000,ambiguous
    A,3,5,144000.000000,ambiguous
    B,6,3,144000.000000,ambiguous
    B,8,2,54000.000000,ambiguous
    A,1,7,108000.000000,ambiguous

    """

  with_tool(() => {
    write_file("a.csv", "id,ra,dec\n1,350,0\n2,100,80\n3,200,0\n")
    write_file("b.csv", "id,ra,dec\n7,20,0\n8,280,85\n9,100,60\n6,240,0\n5,160,0\n")
    expect run_command("match a.csv b.csv --radius 648000") == CommandResult { stdout }
  })
}

test "rows at a pole are one position, and are listed by right ascension" with scenarios {
  stdout = """
    catalog,id,counterpart,separation_arcsec,status
    A,2,7,0.360000,ambiguous
    B,7,1,0.360000,ambiguous
    A,3,7,0.360000,ambiguous
    A,1,7,0.360000,ambiguous
    A,4,8,0.000000,unambiguous
    B,8,4,0.000000,unambiguous

    """

  with_tool(() => {
    write_file("a.csv", "id,ra,dec\n3,137.5,-90\n1,275,-90\n2,52.5,-90\n4,10,90\n")
    write_file("b.csv", "id,ra,dec\n7,100,-89.9999\n8,190,90\n")
    expect run_command("match a.csv b.csv --radius 1") == CommandResult { stdout }
  })
}

test "rows at a placeholder aren't picked, and spoil a pair across zero" with scenarios {
  stdout = """
    a_id,b_id,ra,dec,a_mag,b_mag,separation_arcsec
    5,9,359.9800000000,-0.0050000000,,,0.360000

    """

  with_tool(() => {
    write_file("a.csv", "id,ra,dec\n1,0,0\n2,0,0\n3,0,0\n4,359.995,-0.005\n5,359.98,-0.005\n")
    write_file("b.csv", "id,ra,dec\n7,0,0\n8,359.995,-0.005\n9,359.98,-0.0051\n")
    expect run_command("pick a.csv b.csv --radius 1 --clear 30") == CommandResult { stdout }
  })
}

test "a catalog may be empty" with scenarios {
  with_tool(() => {
    write_file("none.csv", "id,ra,dec\n")
    expect run_command("match none.csv b.csv -r 1").stdout.count("unmatched") == 5
    expect run_command("match none.csv none.csv -r 1")
      == CommandResult { stdout: "catalog,id,counterpart,separation_arcsec,status\n" }
  })
}

test "bad input gives a reason, and no list" with scenarios {
  with_tool(() => {
    write_file("bad.csv", "id,ra,dec\n1,2,3\n2,20,91\n")
    expect run_command("match a.csv bad.csv -r 1")
      == refusal(1, "bad.csv: line 3: dec must be a number of degrees from -90 to 90")
    expect run_command("match bad.csv b.csv -r 1")
      == refusal(1, "bad.csv: line 3: dec must be a number of degrees from -90 to 90")
    expect run_command("match a.csv c.csv -r 1") == refusal(3, `"c.csv": no such file or folder`)
    for options in ["", "-r -1", "-r 648001", "-r NaN", "-r wide"] {
      result = run_command("match a.csv b.csv {options}")
      expect result.exit_code == 2 and result.stdout == ""
    }
  })
}

fn cut_short(name: Str, line: Int) -> CommandResult {
  reason = "the catalog may have been cut short: a whole one needs a line feed at its end"
  refusal(1, "{name}: line {line}: {reason}")
}

test "a catalog that's cut inside a line gives no list, even far from the field" with scenarios {
  with_tool(() => {
    expect pick_from("id,ra,dec\n1,10,20\n", "id,ra,dec\n7,10,20\n8,10,2", "--radius 1")
      == cut_short("b.csv", 3)

    write_file("b.csv", "id,ra,dec")
    expect run_command("match a.csv b.csv --radius 1") == cut_short("b.csv", 1)

    write_file("a.csv", "id,ra,dec\r\n1,10,20\r\n\r\n")
    write_file("b.csv", "id,ra,dec\r\n7,10,20\r")
    expect run_command("match a.csv b.csv --radius 1") == cut_short("b.csv", 2)

    write_file("a.csv", "id,ra,dec,mag\n1,10,20,8\n2,200,-40,")
    write_file("b.csv", "id,ra,dec\n7,10,20\n")
    expect run_command("match a.csv b.csv --radius 1 --around 10,20 --within 60")
      == cut_short("a.csv", 3)
  })
}

test "a full disk gives a reason, and no list" with scenarios {
  with_tool(() => {
    set_disk_fault(:full)
    expect run_command("match a.csv b.csv -r 1") == refusal(3, `"/tmp": the disk is full`)
  })
}

test "whichever disk operation fails, only a complete list exits with 0" with scenarios {
  with_tool(() => {
    result = simulate(except: [:crash, :power_loss], () => run_command("match a.csv b.csv -r 1"))
    if result.exit_code == 0 {
      expect result == CommandResult { stdout: listing_at_one_arcsecond }
    } else {
      expect result.exit_code == 3 and result.stderr.starts_with("starmatch: ")
    }
  })
}

test "a reader that goes away ends the tool with 141" with scenarios {
  with_tool(() => {
    process = start_command("match a.csv b.csv -r 1")
    process.close_output()
    expect process.wait_for_exit(1m) == 141
  })
}

test "two made-up surveys of one sky mostly match, star for star" with scenarios {
  with_tool(() => {
    a = run_command("invent a --stars 200").stdout
    expect a == run_command("invent a --stars 200 --seed 1").stdout
    expect a != run_command("invent a --stars 200 --seed 2").stdout
    expect run_command("invent a --stars 0") == CommandResult { stdout: "id,ra,dec\n" }

    write_file("a.csv", a)
    write_file("b.csv", run_command("invent b --stars 200").stdout)
    listed = run_command("match a.csv b.csv -r 1").stdout
    sure = listed.lines().filter(line => line.ends_with(",unambiguous"))
    expect 280 < sure.size < 360
    expect sure.all(line => line.split(',').get(1) == line.split(',').get(2))
  })
}

test "match checks magnitudes, and otherwise ignores them" with scenarios {
  with_tool(() => {
    write_file("a.csv", "id,ra,dec,mag\n1,10,20,8\n2,20,20,\n")
    write_file("b.csv", "id,ra,dec,mag\n7,10,20,8.1\n8,10,20.0001,25\n")
    stdout = "catalog,id,counterpart,separation_arcsec,status\nA,1,7,0.000000,ambiguous\n"
      + "B,7,1,0.000000,ambiguous\nB,8,1,0.360000,ambiguous\nA,2,,,unmatched\n"
    expect run_command("match a.csv b.csv --radius 1") == CommandResult { stdout }

    write_file("b.csv", "id,ra,dec,mag\n7,10,20,99.99\n")
    expect run_command("match a.csv b.csv --radius 1")
      == refusal(1, "b.csv: line 2: mag must be a number from -10 to 40, or empty")
  })
}

// Returns each star's magnitude by its id.
fn invented_magnitudes(survey: Str) -> Map<Text, F64> {
  plain = run_command("invent {survey} --stars 1000").stdout
  longer = run_command("invent {survey} --stars 1000 --mags").stdout
  lines = longer.lines()
  expect lines[0] == "id,ra,dec,mag" and lines.map(line => line.cut_last(',').0) == plain.lines()
  Map.of(lines[1..], line => (copy line.cut(',').0, line.cut_last(',').1?.to_float() else never))
}

test "made-up magnitudes are added to the same lines, are mostly faint, and agree" with scenarios {
  with_tool(() => {
    (a, b) = (invented_magnitudes("a"), invented_magnitudes("b"))
    expect (a.values() + b.values()).all(magnitude => 5.0 <= magnitude <= 20.0)
    expect 0 < a.count((_, magnitude) => magnitude < 15.0) < a.size / 10
    gaps = a.filter_map((id, magnitude) => b.get(id).map(other => (other - magnitude).abs()))
    expect gaps.size > 700 and 0.1 < (gaps.max() else never) <= 0.2
  })
}

const picks_header = "a_id,b_id,ra,dec,a_mag,b_mag,separation_arcsec\n"

fn pick_from(a: Str, b: Str, options: Str) -> CommandResult {
  write_file("a.csv", a)
  write_file("b.csv", b)
  run_command("pick a.csv b.csv {options}")
}

fn picked(lines: Str) -> CommandResult { CommandResult { stdout: picks_header + lines } }

test "a pick has no neighbor within --clear of either star" with scenarios {
  a = """
    id,ra,dec
    1,10,20
    2,20,20
    22,20,20.008333333333
    3,30,20
    4,40,20
    5,50,20
    55,50,20.0085

    """

  b = """
    id,ra,dec
    101,10,20.0001
    102,20,20
    103,30,20
    133,30,20.008333333611
    104,40,20.005
    105,50,20.00025

    """

  lines = """
    1,101,10.0000000000,20.0000000000,,,0.360000
    3,103,30.0000000000,20.0000000000,,,0.000000

    """

  with_tool(() => {
    expect pick_from(a, b, "--radius 1 --clear 30") == picked(lines)
  })
}

test "a neighbor is harmless if it's fainter than its own catalog's star" with scenarios {
  a = """
    id,ra,dec,mag
    1,10,20,8
    11,10,20.003,13
    2,20,20,8
    21,20,20.003,12.999
    3,30,20,8
    4,40,20,8
    41,40,20.003,
    5,50,20,8
    6,60,20,8
    61,60,20.003,13
    7,70,20,8
    8,80,20,8
    81,80,20.003,20
    82,80,20.003,20
    83,80,20.003,10

    """

  b = """
    id,ra,dec,mag
    101,10,20.0001,9
    111,10,20.003,14
    102,20,20.0001,9
    103,30,20.0001,9
    131,30,20.003,13.5
    104,40,20.0001,9
    105,50,20.0001,9
    151,50,20.0002,20
    106,60,20.0001,
    107,70,20.0001,
    171,70,20.003,20
    108,80,20.0001,9

    """

  lines = """
    1,101,10.0000000000,20.0000000000,8.000,9.000,0.360000
    6,106,60.0000000000,20.0000000000,8.000,,0.360000

    """

  with_tool(() => {
    expect pick_from(a, b, "--radius 1 --clear 30 --contrast 5") == picked(lines)
  })
}

test "a pick's magnitude in A is in range, once it's rounded" with scenarios {
  a = """
    id,ra,dec,mag
    1,10,20,-1.46
    2,20,20,-1.461
    3,30,20,8.0004
    4,40,20,8.0005
    5,50,20,
    6,60,20,5
    61,60,20.003,15
    7,70,20,1.0005
    8,80,20,-0.05

    """

  b = """
    id,ra,dec,mag
    101,10,20,-2
    102,20,20,0
    103,30,20,12
    104,40,20,7
    105,50,20,7
    106,60,20,5
    107,70,20,-0.0004
    108,80,20,-0.0505

    """

  lines = """
    1,101,10.0000000000,20.0000000000,-1.460,-2.000,0.000000
    3,103,30.0000000000,20.0000000000,8.000,12.000,0.000000
    7,107,70.0000000000,20.0000000000,1.001,0.000,0.000000
    8,108,80.0000000000,20.0000000000,-0.050,-0.051,0.000000

    """

  with_tool(() => {
    expect pick_from(a, b, "--radius 1 --clear 30 --brightest -1.46 --faintest 8") == picked(lines)
  })
}

test "picks are in the order of --clear's bands, from pole to pole" with scenarios {
  a = """
    id,ra,dec,mag
    1,0,89.99,8
    11,180,89.99,9
    2,45,-90,8
    22,225,-89.99,15
    3,359.99,0,8
    4,360,-10.5,8
    5,200,20.01,8
    5835008953870961078,100.123456789,20.05,8

    """

  b = """
    id,ra,dec
    101,0,89.99
    102,200,-89.9999
    103,359.99,0
    133,0.01,0
    104,0,-10.5001
    105,200,20.01
    106,100.123456789,20.05

    """

  lines = """
    2,102,45.0000000000,-90.0000000000,8.000,,0.360000
    4,104,0.0000000000,-10.5000000000,8.000,,0.360000
    5835008953870961078,106,100.1234567889,20.0500000000,8.000,,0.000000
    5,105,200.0000000000,20.0100000000,8.000,,0.000000

    """

  with_tool(() => {
    expect pick_from(a, b, "--radius 1 --clear 120 --contrast 5") == picked(lines)
  })
}

const one_star = "id,ra,dec\n1,10,20\n"
const one_bright_star = "id,ra,dec,mag\n1,10,20,8\n"

test "pick refuses a bad magnitude, and needs A's column just for the options that use it"
    with scenarios {
  with_tool(() => {
    b = "id,ra,dec,mag\n7,10,20,8\n8,10,20.003,99.99\n"
    expect pick_from(one_bright_star, b, "-r 1 --clear 30 --contrast 5")
      == refusal(1, "b.csv: line 3: mag must be a number from -10 to 40, or empty")

    missing = "there's no mag column, which --contrast, --brightest and --faintest need"
    for option in ["--faintest 10", "--brightest -10", "--contrast 0"] {
      expect pick_from(one_star, one_bright_star, "-r 1 {option}")
        == refusal(1, "a.csv: line 1: {missing}")
      expect pick_from(one_bright_star, one_star, "-r 1 {option}")
        == picked("1,1,10.0000000000,20.0000000000,8.000,,0.000000\n")
    }

    expect pick_from(one_star, one_bright_star, "-r 1")
      == picked("1,1,10.0000000000,20.0000000000,,8.000,0.000000\n")
  })
}

test "pick's options are rounded, may be at their limits, and may not be beyond" with scenarios {
  with_tool(() => {
    for (options, picks) in [
      ("-r 0 --clear 648000 --contrast 50 --brightest -10 --faintest 40", 1),
      ("-r 1 --clear 1 --brightest 8.0004 --faintest 7.9995", 1),
      ("-r 1 --brightest 8.0005", 0),
      ("-r 1 --faintest 7.9994", 0),
    ] {
      expect pick_from(one_bright_star, one_star, options)
        == picked("1,1,10.0000000000,20.0000000000,8.000,,0.000000\n".repeat(picks))
    }

    for options in [
      "--clear 0.5",
      "--clear 0.999999",
      "--clear 648001",
      "--clear NaN",
      "--contrast -0.001",
      "--contrast 50.001",
      "--brightest -10.001",
      "--faintest 40.001",
      "--faintest dim",
      "--brightest 8.001 --faintest 8",
    ] {
      result = pick_from(one_bright_star, one_star, "-r 1 {options}")
      expect result.exit_code == 2 and result.stdout == ""
      expect result.stderr.contains(options.cut(' ').0)
    }

    expect pick_from(one_star, one_star, "--clear 30").exit_code == 2
  })
}

test "with just a radius, the picks are match's unambiguous pairs" with scenarios {
  with_tool(() => {
    expect pick_from(catalog_a, catalog_b + "16,0.0004,0\n", "-r 1") == picked(
      "1,11,359.9999000000,0.0000000000,,,0.720000\n2,12,0.0000000000,89.9999000000,,,0.720000\n"
    )
  })
}

const matches_header = "catalog,id,counterpart,separation_arcsec,status\n"

fn match_from(a: Str, b: Str, options: Str) -> CommandResult {
  write_file("a.csv", a)
  write_file("b.csv", b)
  run_command("match a.csv b.csv {options}")
}

fn matched(lines: Str) -> CommandResult { CommandResult { stdout: matches_header + lines } }

test "match lists just the field's stars, and its edge is inside" with scenarios {
  a = """
    id,ra,dec
    1,10,21
    2,10,20
    3,11.05,20
    4,10,18.999999999722
    5,200,-40

    """

  b = """
    id,ra,dec
    102,10,20.0001
    103,11.05,20
    105,200,-40
    106,10.9,20.9
    107,9.5,19.5

    """

  lines = """
    B,107,,,unmatched
    A,2,102,0.360000,unambiguous
    B,102,2,0.360000,unambiguous
    A,3,103,0.000000,unambiguous
    B,103,3,0.000000,unambiguous
    A,1,,,unmatched

    """

  with_tool(() => {
    expect match_from(a, b, "--radius 1 --around 10,20 --within 3600") == matched(lines)
  })
}

test "a field may cover a pole" with scenarios {
  a = """
    id,ra,dec
    1,45,-90
    2,225,-89.6
    3,225,-89.3
    4,45,-88.7

    """

  b = """
    id,ra,dec
    101,200,-89.9999
    102,225,-89.6
    103,225,-89.3
    105,135,-89.2
    106,135,-89

    """

  lines = """
    A,1,101,0.360000,unambiguous
    B,101,1,0.360000,unambiguous
    A,2,102,0.000000,unambiguous
    B,102,2,0.000000,unambiguous
    B,105,,,unmatched
    A,4,,,unmatched

    """

  with_tool(() => {
    expect match_from(a, b, "--radius 1 --around 45,-89.5 --within 3600") == matched(lines)
  })
}

test "pick lists just the pairs in the field" with scenarios {
  a = """
    id,ra,dec,mag
    1,83.8,-5.4,8
    2,83.9,-5.3,8
    21,83.9,-5.303,9
    3,83.7,-5.5,9
    31,83.7,-5.503,15
    4,84,-5.4,13
    5,83.8,5.4,8
    6,85,-5.4,8

    """

  b = """
    id,ra,dec,mag
    101,83.8,-5.4001,8.1
    102,83.9,-5.3,8.1
    103,83.7,-5.5,9.1
    104,84,-5.4,13.1
    105,83.8,5.4,8.1
    106,85,-5.4,8.1

    """

  lines = """
    3,103,83.7000000000,-5.5000000000,9.000,9.100,0.000000
    1,101,83.8000000000,-5.4000000000,8.000,8.100,0.360000

    """

  with_tool(() => {
    options = "--radius 1 --clear 30 --contrast 5 --faintest 12 --around 83.8,-5.4 --within 1800"
    expect pick_from(a, b, options) == picked(lines)
  })
}

test "a field may cross zero" with scenarios {
  a = """
    id,ra,dec
    1,359.5,60
    2,0.5,60
    3,1.9,60
    4,2.5,60
    5,180,60

    """

  b = """
    id,ra,dec
    101,359.5,60
    102,0.5,60.0001
    103,1.9,60
    104,2.5,60
    105,180,60

    """

  lines = """
    2,102,0.5000000000,60.0000000000,,,0.360000
    3,103,1.9000000000,60.0000000000,,,0.000000
    1,101,359.5000000000,60.0000000000,,,0.000000

    """

  with_tool(() => {
    expect pick_from(a, b, "--radius 1 --clear 30 --around 360,60 --within 3600") == picked(lines)
  })
}

test "an empty field gives just the header" with scenarios {
  with_tool(() => {
    (b, options) = ("id,ra,dec\n7,10,20\n", "--radius 1 --around 190,-20 --within 0")
    expect pick_from(one_star, b, options) == picked("")
    expect match_from(one_star, b, options) == matched("")
  })
}

test "a counterpart or a neighbor that's outside the field still counts" with scenarios {
  with_tool(() => {
    (b, options) = ("id,ra,dec\n7,10,20.00025\n", "--radius 1 --around 10,20 --within 0")
    expect match_from(one_star, b, options) == matched("A,1,7,0.900000,unambiguous\n")
    expect match_from(one_star + "2,10,20.0005\n", b, options)
      == matched("A,1,7,0.900000,ambiguous\n")
    expect pick_from(one_star, b, "{options} --clear 30")
      == picked("1,7,10.0000000000,20.0000000000,,,0.900000\n")
    expect pick_from(one_star, b + "8,10,20.0085\n", "{options} --clear 30") == picked("")

    // Here it's only the B star that's in the field.
    expect pick_from(b, one_star, options) == picked("")
  })
}

test "a bad line stops the run, however far it is from the field" with scenarios {
  with_tool(() => {
    b = "id,ra,dec,mag\n7,10,20,8\n8,200,-40,99.99\n"
    options = "--radius 1 --around 10,20 --within 60"
    refused = refusal(1, "b.csv: line 3: mag must be a number from -10 to 40, or empty")

    // The quick reader takes the second of these.
    usual = b.replace("200,-40", "200.0,-40.0") + "9,200.0,-40.0,8\n".repeat(10)
    for bad in [copy b, usual] {
      expect match_from(one_star, bad, options) == refused
      expect pick_from(one_star, bad, options) == refused
    }
  })
}

test "a target is read as a catalog's position is, and --within as the radius is" with scenarios {
  with_tool(() => {
    for (options, count) in [
      ("--around 0,-20 --within 0", 1),
      ("--around 360,-2e1 --within 0", 1),
      ("--around -0,-20.0000000001 --within 0", 1),
      ("--around ' +0. , -20 ' --within 0", 1),
      ("--around 0,-20.0000000002 --within 0.0000004", 0),
      ("--around 0,-20.0000000002 --within 0.0000006", 1),
      ("--around 180,20 --within 648000", 1),
      ("--around 180,20 --within 647999.999999", 0),
    ] {
      expect match_from("id,ra,dec\n1,0,-20\n", "id,ra,dec\n", "-r 1 {options}")
        == matched("A,1,,,unmatched\n".repeat(count))
    }
  })
}

test "a bad or missing --around or --within is named" with scenarios {
  with_tool(() => {
    targets = ["20,100", "20,-90.001", "360.001,0", "-1,0", "10", "10,", ",20", "1,2,3", "NaN,0"]
    cases = targets.map(target => ("--around {target} --within 60", "--around"))
      + ["-1", "648001", "NaN", "wide"].map(arc => ("--around 10,20 --within {arc}", "--within"))
      + [("--around 10,20", "needs --within"), ("--within 60", "needs --around")]
    for command in ["match", "pick"] {
      for (options, name) in cases {
        result = run_command("{command} a.csv b.csv --radius 1 {options}")
        expect result.exit_code == 2 and result.stdout == "" and result.stderr.contains(name)
      }
    }
  })
}
