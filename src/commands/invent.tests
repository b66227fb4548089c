// Runs `starmatch invent` on a simulated machine.
import server/scenarios { CommandResult, run_command }
import ../main { match_from, with_tool }

test "two made-up surveys of one sky mostly match, star for star" with scenarios {
  with_tool(() => {
    a = run_command("invent a --stars 200").stdout
    expect a == run_command("invent a --stars 200 --seed 1").stdout
    expect a != run_command("invent a --stars 200 --seed 2").stdout
    expect run_command("invent a --stars 0") == CommandResult { stdout: "id,ra,dec\n" }

    b = run_command("invent b --stars 200").stdout
    listed = match_from(a, b, "-r 1").stdout
    sure = listed.lines().filter(line => line.ends_with(",unambiguous"))
    expect 280 < sure.size < 360
    expect sure.all(line => line.split(',').get(1) == line.split(',').get(2))
  })
}

// Returns each star's magnitude by its id.
fn invented_magnitudes(survey: Str) -> Map<Text, F64> {
  plain = run_command("invent {survey} --stars 1000").stdout
  longer = run_command("invent {survey} --stars 1000 --mags").stdout
  lines = longer.lines()
  expect lines[0] == "id,ra,dec,mag" and lines.map(line => line.cut_last(',').0) == plain.lines()
  Map.of(lines[1..], line => (copy line.cut(',').0, line.cut_last(',').1?.to_float() else never))
}

test "made-up magnitudes are added to the same lines, are mostly faint, and agree" with scenarios {
  with_tool(() => {
    expect run_command("invent b --stars 0 --mags") == CommandResult { stdout: "id,ra,dec,mag\n" }

    (a, b) = (invented_magnitudes("a"), invented_magnitudes("b"))
    expect (a.values() + b.values()).all(magnitude => 5.0 <= magnitude <= 20.0)
    expect 0 < a.count((_, magnitude) => magnitude < 15.0) < a.size / 10
    gaps = a.filter_map((id, magnitude) => b.get(id).map(other => (other - magnitude).abs()))
    expect gaps.size > 700 and 0.1 < (gaps.max() else never) <= 0.2
  })
}
