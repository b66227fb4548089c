import system { FakeDisk, FakeEnv }
import ./bands { Bands }
import ./records
import ./sky { arcsecond }

with Fs, Disk, FileInfo, FileControl = FakeDisk.new(), Env = FakeEnv.new()

fn star(id: Int, ra: Int, dec: Int) -> Star { Star { catalog: :b, id, ra, dec } }

test "angles are rounded to a microarcsecond, and 360 degrees is 0" {
  expect parse_star("7,10.5,-0.25", :b) == star(7, 37_800 * arcsecond, -900 * arcsecond)
  expect parse_star(" 7 , 1e-8 , +90\r", :b) == star(7, 36, quarter_turn)
  expect parse_star("0,0.0000000002,-0.0000000001", :b) == star(0, 1, 0)
  expect parse_star("0,360,-90", :b) == star(0, 0, -quarter_turn)
  expect parse_star("9223372036854775807,359.99999999999999,0", :b) == star(Int.max_value(), 0, 0)
}

test "a line that isn't a star is refused" {
  expect parse_star(each("1", "1,2", "1,2,3,", "1,2,5,3,5"), :a) fails :bad_field_count
  expect parse_star(each(",2,3", "-1,2,3", "Vega,2,3", "9223372036854775808,2,3"), :a) fails :bad_id
  expect parse_star(
    each("1,,3", "1,-0.1,3", "1,360.001,3", "1,NaN,3", "1,1e999,3"),
    :a,
  ) fails :bad_ra
  expect parse_star(each("1,2,", "1,2,90.001", "1,2,-91", "1,2,inf", "1,2,3x"), :a) fails :bad_dec
}

// Returns the catalog's ids, from west to east.
fn ids_in(text: Str, batch_bytes: Int = 100) -> List<Int> {
  io.make_folders(io.temp_folder())
  io.save("catalog", text)
  sizes = Sizes { batch_bytes }
  empty = Sorter.new(Bands { radius: half_turn }, sizes)
  sorted = read_into(empty, io.reader("catalog"), :a, sizes).finish()

  var stars = List<Star>()
  records.read(sorted.file, 0, sorted.star_count(), edit stars)
  stars.map(found => found.id)
}

test "every star is read once, wherever the batches end" {
  text = "\u{feff}ID, RA, Dec\r\n1,1,0\r\n\r\n2,2.000000000000,0\n  \n3,3,0"
  expect ids_in(text, each(1..45)) == [1, 2, 3]
}

test "the first bad line is the one that's reported" {
  text = "id,ra,dec\n1,1,0\n\n2,2,0\n3,3,99\n4,4,0\nx,5,0\n"
  expect ids_in(text, each(1..45)) fails BadLine { number: 5, problem: :bad_dec }
}

test "a catalog needs its header, but no stars" {
  expect ids_in("id,ra,dec").is_empty()
  expect ids_in(each("", "1,2,3\n", "id,dec,ra\n1,2,3\n")) fails BadLine {
    number: 1,
    problem: :bad_header,
  }
}
