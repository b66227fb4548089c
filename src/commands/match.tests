// Runs `starmatch match` on a simulated machine.
import server/scenarios { CommandResult, run_command, write_file }
import ../all_pairs { catalog_text, plain_listing }
import ../main { listing_at_one_arcsecond, match_from, matched, refusal, with_tool }
import ../sky { Arc, Star }

test "it lists every star of both catalogs, from south to north" with scenarios {
  with_tool(() => {
    expect run_command("match a.csv b.csv --radius 1")
      == CommandResult { stdout: listing_at_one_arcsecond }
  })
}

test "the list is the plain version's, byte for byte" (stars: List<Star>, radius: Arc)
    with scenarios {
  with_tool(() => {
    a = catalog_text(stars, :a)
    b = catalog_text(stars, :b)
    expect match_from(a, b, "-r {F64(radius) / 1e6}")
      == CommandResult { stdout: plain_listing(stars.sorted_by(star => Int(star.catalog)), radius) }
  })
}

test "a catalog may be empty" with scenarios {
  with_tool(() => {
    write_file("none.csv", "id,ra,dec\n")
    expect run_command("match none.csv b.csv -r 1").stdout.count("unmatched") == 5
    expect run_command("match none.csv none.csv -r 1") == matched("")
  })
}

test "a catalog may have a byte-order mark, blank lines, spaces and odd numbers" with scenarios {
  lines = """
    A,7,9223372036854775807,0.000000,unambiguous
    B,9223372036854775807,7,0.000000,unambiguous
    A,0,,,unmatched

    """

  with_tool(() => {
    a = "\u{feff}ID, RA, Dec\r\n007, 360 , +2e1\r\n\r\n  \r\n0,.5,20.\r\n"
    b = "id,ra,dec\n9223372036854775807,0,20\n"
    expect match_from(a, b, "--radius 0") == matched(lines)
  })
}

test "match checks magnitudes, and otherwise ignores them" with scenarios {
  with_tool(() => {
    a = "id,ra,dec,mag\n1,10,20,8\n2,20,20,\n"
    b = "id,ra,dec,mag\n7,10,20,8.1\n8,10,20.0001,25\n"
    lines = "A,1,7,0.000000,ambiguous\n"
      + "B,7,1,0.000000,ambiguous\nB,8,1,0.360000,ambiguous\nA,2,,,unmatched\n"
    expect match_from(a, b, "--radius 1") == matched(lines)

    expect match_from(a, "id,ra,dec,mag\n7,10,20,99.99\n", "--radius 1")
      == refusal(1, "b.csv: line 2: mag must be a number from -10 to 40, or empty")
  })
}

test "the radius includes its edge" with scenarios {
  with_tool(() => {
    expect run_command("match a.csv b.csv -r 0.72").stdout == listing_at_one_arcsecond
    expect run_command("match a.csv b.csv -r 0.719999").stdout.count("unmatched") == 9
    expect run_command("match a.csv b.csv -r 648000").stdout.count(",ambiguous") == 11
  })
}

test "so it does to the microarcsecond, across zero and over a pole" with scenarios {
  lines = """
    A,3,,,unmatched
    B,9,,,unmatched
    B,7,1,0.720000,unambiguous
    A,1,7,0.720000,unambiguous
    A,2,8,0.720000,unambiguous
    B,8,2,0.720000,unambiguous

    """

  with_tool(() => {
    a = "id,ra,dec\n1,359.9999,0\n2,0,89.9999\n3,0,-89.9999\n"
    b = "id,ra,dec\n7,0.0001,0\n8,180,89.9999\n9,180,-89.999899999722\n"
    expect match_from(a, b, "--radius 0.72") == matched(lines)
  })
}

test "the widest radius finds each star's nearest counterpart, however far" with scenarios {
  lines = """
    B,7,1,108000.000000,ambiguous
    A,2,8,54000.000000,ambiguous
    B,9,2,72000.000000,ambiguous
    B,5,3,144000.000000,ambiguous
    A,3,5,144000.000000,ambiguous
    B,6,3,144000.000000,ambiguous
    B,8,2,54000.000000,ambiguous
    A,1,7,108000.000000,ambiguous

    """

  with_tool(() => {
    a = "id,ra,dec\n1,350,0\n2,100,80\n3,200,0\n"
    b = "id,ra,dec\n7,20,0\n8,280,85\n9,100,60\n6,240,0\n5,160,0\n"
    expect match_from(a, b, "--radius 648000") == matched(lines)
  })
}

// These are 100 rows, whose ids count down to 5835008953870961000. An F64 can't tell them apart.
fn repeats(before: Str, after: Str) -> Text {
  List.filled_by(100, row => "{before}{5_835_008_953_870_961_099 - row},{after}\n").join("")
}

test "of many rows at one position, the lowest id is listed, to the last digit" with scenarios {
  with_tool(() => {
    a = "id,ra,dec\n" + repeats("", "10,20")
    b = "id,ra,dec\n7,10,20.0001\n"
    lines = repeats("A,", "7,0.360000,ambiguous") + "B,7,5835008953870961000,0.360000,ambiguous\n"
    expect match_from(a, b, "--radius 1") == matched(lines)
  })
}

test "reference stars are found in a tile that has many repeats" with scenarios {
  with_tool(() => {
    a = "id,ra,dec\n{repeats("", "10,20")}1,11,20\n2,12,20\n3,12,19.9998\n4,13,20\n"
    b = "id,ra,dec\n7,11,20.0001\n8,12,20.0002\n"
    lines = "A,3,,,unmatched\n"
      + repeats("A,", ",,unmatched")
      + "A,1,7,0.360000,unambiguous\nB,7,1,0.360000,unambiguous\n"
      + "A,2,8,0.720000,crowded\nB,8,2,0.720000,crowded\nA,4,,,unmatched\n"
    expect match_from(a, b, "--radius 1") == matched(lines)
  })
}

test "repeated rows and equally near ones tie, and the lowest id wins" with scenarios {
  lines = """
    A,1,9,3.600000,ambiguous
    B,9,1,3.600000,ambiguous
    B,7,1,7.200000,ambiguous
    B,9,1,3.600000,ambiguous
    B,7,1,7.200000,ambiguous
    A,2,6,0.360000,ambiguous
    B,8,2,0.360000,ambiguous
    B,6,2,0.360000,ambiguous

    """

  with_tool(() => {
    a = "id,ra,dec\n1,266,-28.995\n2,266.5,-28.995\n"
    b = "id,ra,dec\n9,266,-28.994\n7,266,-28.997\n8,266.5,-28.9949\n9,266,-28.994\n7,266,-28.997\n6,266.5,-28.9949\n"
    expect match_from(a, b, "--radius 30") == matched(lines)
  })
}

test "rows at a pole are one position, and are listed by right ascension" with scenarios {
  lines = """
    A,2,7,0.360000,ambiguous
    B,7,1,0.360000,ambiguous
    A,3,7,0.360000,ambiguous
    A,1,7,0.360000,ambiguous
    A,4,8,0.000000,unambiguous
    B,8,4,0.000000,unambiguous

    """

  with_tool(() => {
    a = "id,ra,dec\n3,137.5,-90\n1,275,-90\n2,52.5,-90\n4,10,90\n"
    b = "id,ra,dec\n7,100,-89.9999\n8,190,90\n"
    expect match_from(a, b, "--radius 1") == matched(lines)
  })
}
