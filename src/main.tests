// Runs the real main on a simulated machine. The helpers here are for the tests in commands/ too,
// and the tests here are of the ways that a run can fail.
import server/scenarios { CommandResult, run_command, set_disk_fault, start_command, write_file }

pub const catalog_a = """
  id,ra,dec
  1,359.9999,0
  2,0,89.9999
  3,100,20
  4,200,-30
  5,300,0
  6,300,0.0002

  """

pub const catalog_b = """
  id,ra,dec
  11,0.0001,0
  12,180,89.9999
  13,100,20.0002
  14,100,19.9999
  15,300,-0.0002

  """

pub const listing_at_one_arcsecond = """
  catalog,id,counterpart,separation_arcsec,status
  A,4,,,unmatched
  B,15,5,0.720000,crowded
  B,11,1,0.720000,unambiguous
  A,5,15,0.720000,crowded
  A,6,,,unmatched
  A,1,11,0.720000,unambiguous
  B,14,3,0.360000,ambiguous
  A,3,14,0.360000,ambiguous
  B,13,3,0.720000,ambiguous
  A,2,12,0.720000,unambiguous
  B,12,2,0.720000,unambiguous

  """

pub const one_star = "id,ra,dec\n1,10,20\n"

pub fn with_tool(scene: fn()) {
  files = [("a.csv", catalog_a.bytes), ("b.csv", catalog_b.bytes), ("/tmp/other", [])]
  scenarios.run(main, autostart: false, files: files, scene)
}

pub fn match_from(a: Str, b: Str, options: Str) -> CommandResult {
  write_file("a.csv", a)
  write_file("b.csv", b)
  run_command("match a.csv b.csv {options}")
}

pub fn pick_from(a: Str, b: Str, options: Str) -> CommandResult {
  write_file("a.csv", a)
  write_file("b.csv", b)
  run_command("pick a.csv b.csv {options}")
}

const matches_header = "catalog,id,counterpart,separation_arcsec,status\n"

pub fn matched(lines: Str) -> CommandResult { CommandResult { stdout: matches_header + lines } }

const picks_header = "a_id,b_id,ra,dec,a_mag,b_mag,separation_arcsec\n"

pub fn picked(lines: Str) -> CommandResult { CommandResult { stdout: picks_header + lines } }

pub fn refusal(exit_code: Int, message: Str) -> CommandResult {
  CommandResult { exit_code, stderr: "starmatch: {message}\n" }
}

test "bad input gives a reason, and no list" with scenarios {
  with_tool(() => {
    write_file("bad.csv", "id,ra,dec\n1,2,3\n2,20,91\n")
    expect run_command("match a.csv bad.csv -r 1")
      == refusal(1, "bad.csv: line 3: dec must be a number of degrees from -90 to 90")
    expect run_command("match bad.csv b.csv -r 1")
      == refusal(1, "bad.csv: line 3: dec must be a number of degrees from -90 to 90")
    expect run_command("match a.csv c.csv -r 1") == refusal(3, `"c.csv": no such file or folder`)
    for options in ["", "-r -1", "-r 648001", "-r NaN", "-r wide"] {
      result = run_command("match a.csv b.csv {options}")
      expect result.exit_code == 2 and result.stdout == ""
    }
  })
}

test "so do swapped columns, and a catalog that's missing" with scenarios {
  with_tool(() => {
    expect match_from(one_star, "id,dec,ra\n7,20,10\n", "--radius 1")
      == refusal(1, "b.csv: line 1: expected the header id,ra,dec or id,ra,dec,mag")
    expect run_command("match a.csv missing.csv --radius 1")
      == refusal(3, `"missing.csv": no such file or folder`)
  })
}

fn cut_short(name: Str, line: Int) -> CommandResult {
  reason = "the catalog may have been cut short: a whole one needs a line feed at its end"
  refusal(1, "{name}: line {line}: {reason}")
}

test "a catalog that's cut inside a line gives no list, even far from the field" with scenarios {
  with_tool(() => {
    expect pick_from("id,ra,dec\n1,10,20\n", "id,ra,dec\n7,10,20\n8,10,2", "--radius 1")
      == cut_short("b.csv", 3)

    expect match_from(catalog_a, "id,ra,dec", "--radius 1") == cut_short("b.csv", 1)
    expect match_from("id,ra,dec\r\n1,10,20\r\n\r\n", "id,ra,dec\r\n7,10,20\r", "--radius 1")
      == cut_short("b.csv", 2)

    (a, b) = ("id,ra,dec,mag\n1,10,20,8\n2,200,-40,", "id,ra,dec\n7,10,20\n")
    expect match_from(a, b, "--radius 1 --around 10,20 --within 60") == cut_short("a.csv", 3)
  })
}

test "a full disk gives a reason, and no list" with scenarios {
  with_tool(() => {
    set_disk_fault(:full)
    expect run_command("match a.csv b.csv -r 1") == refusal(3, `"/tmp": the disk is full`)
  })
}

test "whichever disk operation fails, only a complete list exits with 0" with scenarios {
  with_tool(() => {
    result = simulate(except: [:crash, :power_loss], () => run_command("match a.csv b.csv -r 1"))
    if result.exit_code == 0 {
      expect result == CommandResult { stdout: listing_at_one_arcsecond }
    } else {
      expect result.exit_code == 3 and result.stderr.starts_with("starmatch: ")
    }
  })
}

test "a reader that goes away ends the tool with 141" with scenarios {
  with_tool(() => {
    process = start_command("match a.csv b.csv -r 1")
    process.close_output()
    expect process.wait_for_exit(1m) == 141
  })
}
