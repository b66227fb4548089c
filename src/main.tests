// These tests run the real main on a simulated machine.
import server/scenarios { CommandResult, run_command, set_disk_fault, start_command, write_file }
import ./all_pairs { catalog_text, plain_listing }
import ./sky { Arc, Star }

const catalog_a = """
  id,ra,dec
  1,359.9999,0
  2,0,89.9999
  3,100,20
  4,200,-30
  5,300,0
  6,300,0.0002

  """

const catalog_b = """
  id,ra,dec
  11,0.0001,0
  12,180,89.9999
  13,100,20.0002
  14,100,19.9999
  15,300,-0.0002

  """

const listing_at_one_arcsecond = """
  catalog,id,counterpart,separation_arcsec,status
  A,4,,,unmatched
  B,15,5,0.720000,crowded
  B,11,1,0.720000,unambiguous
  A,5,15,0.720000,crowded
  A,6,,,unmatched
  A,1,11,0.720000,unambiguous
  B,14,3,0.360000,ambiguous
  A,3,14,0.360000,ambiguous
  B,13,3,0.720000,ambiguous
  A,2,12,0.720000,unambiguous
  B,12,2,0.720000,unambiguous

  """

fn with_tool(scene: fn()) {
  files = [("a.csv", catalog_a.bytes), ("b.csv", catalog_b.bytes), ("/tmp/other", [])]
  scenarios.run(main, autostart: false, files: files, scene)
}

fn refusal(exit_code: Int, message: Str) -> CommandResult {
  CommandResult { exit_code, stderr: "starmatch: {message}\n" }
}

test "it lists every star of both catalogs, from south to north" with scenarios {
  with_tool(() => {
    expect run_command("match a.csv b.csv --radius 1")
      == CommandResult { stdout: listing_at_one_arcsecond }
  })
}

test "the list is the plain version's, byte for byte" (stars: List<Star>, radius: Arc)
    with scenarios {
  with_tool(() => {
    write_file("a.csv", catalog_text(stars, :a))
    write_file("b.csv", catalog_text(stars, :b))
    expect run_command("match a.csv b.csv -r {F64(radius) / 1e6}")
      == CommandResult { stdout: plain_listing(stars.sorted_by(star => Int(star.catalog)), radius) }
  })
}

test "the radius includes its edge" with scenarios {
  with_tool(() => {
    expect run_command("match a.csv b.csv -r 0.72").stdout == listing_at_one_arcsecond
    expect run_command("match a.csv b.csv -r 0.719999").stdout.count("unmatched") == 9
    expect run_command("match a.csv b.csv -r 648000").stdout.count(",ambiguous") == 11
  })
}

// These are 100 rows, whose ids count down to 5835008953870961000. An F64 can't tell them apart.
fn repeats(before: Str, after: Str) -> Text {
  List.filled_by(100, row => "{before}{5_835_008_953_870_961_099 - row},{after}\n").join("")
}

test "of many rows at one position, the lowest id is listed, to the last digit" with scenarios {
  with_tool(() => {
    write_file("a.csv", "id,ra,dec\n" + repeats("", "10,20"))
    write_file("b.csv", "id,ra,dec\n7,10,20.0001\n")
    stdout = "catalog,id,counterpart,separation_arcsec,status\n"
      + repeats("A,", "7,0.360000,ambiguous")
      + "B,7,5835008953870961000,0.360000,ambiguous\n"
    expect run_command("match a.csv b.csv --radius 1") == CommandResult { stdout }
  })
}

test "reference stars are found in a tile that has many repeats" with scenarios {
  with_tool(() => {
    write_file(
      "a.csv",
      "id,ra,dec\n{repeats("", "10,20")}1,11,20\n2,12,20\n3,12,19.9998\n4,13,20\n",
    )
    write_file("b.csv", "id,ra,dec\n7,11,20.0001\n8,12,20.0002\n")
    stdout = "catalog,id,counterpart,separation_arcsec,status\nA,3,,,unmatched\n"
      + repeats("A,", ",,unmatched")
      + "A,1,7,0.360000,unambiguous\nB,7,1,0.360000,unambiguous\n"
      + "A,2,8,0.720000,crowded\nB,8,2,0.720000,crowded\nA,4,,,unmatched\n"
    expect run_command("match a.csv b.csv --radius 1") == CommandResult { stdout }
  })
}

test "a catalog may be empty" with scenarios {
  with_tool(() => {
    write_file("none.csv", "id,ra,dec\n")
    expect run_command("match none.csv b.csv -r 1").stdout.count("unmatched") == 5
    expect run_command("match none.csv none.csv -r 1")
      == CommandResult { stdout: "catalog,id,counterpart,separation_arcsec,status\n" }
  })
}

test "bad input gives a reason, and no list" with scenarios {
  with_tool(() => {
    write_file("bad.csv", "id,ra,dec\n1,2,3\n2,20,91\n")
    expect run_command("match a.csv bad.csv -r 1")
      == refusal(1, "bad.csv: line 3: dec must be a number of degrees from -90 to 90")
    expect run_command("match bad.csv b.csv -r 1")
      == refusal(1, "bad.csv: line 3: dec must be a number of degrees from -90 to 90")
    expect run_command("match a.csv c.csv -r 1") == refusal(3, `"c.csv": no such file or folder`)
    for options in ["", "-r -1", "-r 648001", "-r NaN", "-r wide"] {
      result = run_command("match a.csv b.csv {options}")
      expect result.exit_code == 2 and result.stdout == ""
    }
  })
}

test "a full disk gives a reason, and no list" with scenarios {
  with_tool(() => {
    set_disk_fault(:full)
    expect run_command("match a.csv b.csv -r 1") == refusal(3, `"/tmp": the disk is full`)
  })
}

test "whichever disk operation fails, only a complete list exits with 0" with scenarios {
  with_tool(() => {
    result = simulate(except: [:crash, :power_loss], () => run_command("match a.csv b.csv -r 1"))
    if result.exit_code == 0 {
      expect result == CommandResult { stdout: listing_at_one_arcsecond }
    } else {
      expect result.exit_code == 3 and result.stderr.starts_with("starmatch: ")
    }
  })
}

test "a reader that goes away ends the tool with 141" with scenarios {
  with_tool(() => {
    process = start_command("match a.csv b.csv -r 1")
    process.close_output()
    expect process.wait_for_exit(1m) == 141
  })
}

test "two made-up surveys of one sky mostly match, star for star" with scenarios {
  with_tool(() => {
    a = run_command("invent a --stars 200").stdout
    expect a == run_command("invent a --stars 200 --seed 1").stdout
    expect a != run_command("invent a --stars 200 --seed 2").stdout
    expect run_command("invent a --stars 0") == CommandResult { stdout: "id,ra,dec\n" }

    write_file("a.csv", a)
    write_file("b.csv", run_command("invent b --stars 200").stdout)
    listed = run_command("match a.csv b.csv -r 1").stdout
    sure = listed.lines().filter(line => line.ends_with(",unambiguous"))
    expect 280 < sure.size < 360
    expect sure.all(line => line.split(',').get(1) == line.split(',').get(2))
  })
}

test "match checks magnitudes, and otherwise ignores them" with scenarios {
  with_tool(() => {
    write_file("a.csv", "id,ra,dec,mag\n1,10,20,8\n2,20,20,\n")
    write_file("b.csv", "id,ra,dec,mag\n7,10,20,8.1\n8,10,20.0001,25\n")
    stdout = "catalog,id,counterpart,separation_arcsec,status\nA,1,7,0.000000,ambiguous\n"
      + "B,7,1,0.000000,ambiguous\nB,8,1,0.360000,ambiguous\nA,2,,,unmatched\n"
    expect run_command("match a.csv b.csv --radius 1") == CommandResult { stdout }

    write_file("b.csv", "id,ra,dec,mag\n7,10,20,99.99\n")
    expect run_command("match a.csv b.csv --radius 1")
      == refusal(1, "b.csv: line 2: mag must be a number from -10 to 40, or empty")
  })
}

// Returns each star's magnitude by its id.
fn invented_magnitudes(survey: Str) -> Map<Text, F64> {
  plain = run_command("invent {survey} --stars 1000").stdout
  longer = run_command("invent {survey} --stars 1000 --mags").stdout
  lines = longer.lines()
  expect lines[0] == "id,ra,dec,mag" and lines.map(line => line.cut_last(',').0) == plain.lines()
  Map.of(lines[1..], line => (copy line.cut(',').0, line.cut_last(',').1?.to_float() else never))
}

test "made-up magnitudes are added to the same lines, are mostly faint, and agree" with scenarios {
  with_tool(() => {
    (a, b) = (invented_magnitudes("a"), invented_magnitudes("b"))
    expect (a.values() + b.values()).all(magnitude => 5.0 <= magnitude <= 20.0)
    expect 0 < a.count((_, magnitude) => magnitude < 15.0) < a.size / 10
    gaps = a.filter_map((id, magnitude) => b.get(id).map(other => (other - magnitude).abs()))
    expect gaps.size > 700 and 0.1 < (gaps.max() else never) <= 0.2
  })
}
