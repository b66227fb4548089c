// Reads a catalog, which is CSV with a header and a line for each star. Angles are in degrees.
//
//   id,ra,dec
//   91262,279.23473479,38.78368896
import cores
import io
import streams
import system
import ./sizes { Sizes }
import ./sky { Catalog, Star, degree, full_turn, half_turn, quarter_turn }
import ./sorting { Sorter }

pub const header = "id,ra,dec"

pub table Problem | message: LogLine {
  bad_header      | "expected the header id,ra,dec"
  bad_field_count | "expected three fields: id,ra,dec"
  bad_id          | "the id must be a whole number from 0 to 9223372036854775807"
  bad_ra          | "ra must be a number of degrees from 0 to 360"
  bad_dec         | "dec must be a number of degrees from -90 to 90"
}

pub data BadLine { number: Int, problem: Problem }

// Adds every star of a catalog to the sorter, or fails at the first line that isn't one.
pub fn read_into(
  take sorter: Sorter,
  take input: io.Reader,
  catalog: Catalog,
  sizes: Sizes,
) -> Sorter {
  first_line = input.read_line() else []
  if not is_header(first_line) { fail BadLine { number: 1, problem: :bad_header } }

  (filled, _) = cores.fold_stream(
    Batches { input, lines: streams.LineReader.new_batching(system.no_limit, sizes.batch_bytes) },
    Batches.next,
    :in_order,
    sorter,
    batch => parse_batch(batch, catalog),
    (edit so_far, take stars) => so_far.add(stars),
  )

  filled
}

// The header is required, since without it swapped columns would give believable nonsense.
fn is_header(line: [u8]) -> Bool {
  line.split(',').map(name => name.trim().lower_ascii()).join(",") == header.bytes
}

// Some whole lines, and the number of the first of them in the file.
data Batch { first_number: Int, text: List<u8> }

type Batches { input: io.Reader, lines: streams.LineReader }

fn Batches.next(edit self) -> Batch? {
  first_number = @lines.number + 2  // `lines` counts from after the header.
  has_more = @lines.next(() => @input.next()) catch streams.LineTooLong(_) {
    panic("lines have no limit")
  }

  if has_more { Batch { first_number, text: @lines.take_line_with_ending() } } else { none }
}

fn parse_batch(batch: Batch, catalog: Catalog) -> List<Star> {
  var stars = List<Star>(), number = batch.first_number
  for line in batch.text.split('\n') {
    if not line.trim().is_empty() {
      stars.push(parse_star(line, catalog) catch problem { fail BadLine { number, problem } })
    }

    number += 1
  }

  stars
}

fn parse_star(line: [u8], catalog: Catalog) -> Star {
  (id_text, some(angles)) = line.cut(',') else fail Problem.bad_field_count
  (ra_text, some(dec_text)) = angles.cut(',') else fail Problem.bad_field_count
  if dec_text.has(',') { fail Problem.bad_field_count }

  id = id_text.trim().parse_digits(10) else fail Problem.bad_id
  ra = parse_angle(ra_text.trim(), degree, 0, full_turn) else fail Problem.bad_ra
  dec = parse_angle(dec_text.trim(), degree, -quarter_turn, quarter_turn) else fail Problem.bad_dec
  Star { catalog, id, ra: if ra == full_turn { 0 } else { ra }, dec }
}

// Reads a number of `unit`s, and rounds it to a microarcsecond.
pub fn parse_angle(text: [u8], unit: Int, low: Int, high: Int) -> Int? {
  require low <= high
  claim if result is some(angle) { low <= angle <= high }

  number = try text.to_float()
  (number * F64(unit)).round().to_int(low, high)
}
