// Reads a catalog, which is CSV with a header and a line for each star. Angles are in degrees.
//
//   id,ra,dec
//   91262,279.23473479,38.78368896
//
// It may also have a column of magnitudes, in which an empty field means unknown.
import cores
import io
import ./fields { Field }
import ./magnitudes { Magnitude }
import ./records { Record }
import ./sizes { Sizes }
import ./sky { Catalog, Dec, Ra, Star, degree, full_turn, half_turn, quarter_turn }
import ./spills { Run, Spill, Spiller }
import ./tiles { Layout }
import ./usual_lines { Batch }

pub const header = "id,ra,dec"
pub const header_with_magnitudes = "id,ra,dec,mag"

// A line is held whole, and a file that has no line feeds is all one line.
const max_line_bytes = 1 << 16

pub table Problem | message: LogLine {
  bad_header      | "expected the header id,ra,dec or id,ra,dec,mag"
  no_magnitudes   | "there's no mag column, which --contrast, --brightest and --faintest need"
  too_long        | "a line has to end with a line feed within 65536 bytes"
  cut_short       | "the catalog may have been cut short: a whole one needs a line feed at its end"
  bad_field_count | "expected three fields: id,ra,dec"
  not_four_fields | "expected four fields: id,ra,dec,mag"
  bad_id          | "the id must be a whole number from 0 to 9223372036854775807"
  bad_ra          | "ra must be a number of degrees from 0 to 360"
  bad_dec         | "dec must be a number of degrees from -90 to 90"
  bad_magnitude   | "mag must be a number from -10 to 40, or empty"
}

pub data BadLine { catalog: Catalog, number: Int, problem: Problem }

pub data Input { catalog: Catalog, file: io.File, when_opened: io.Stat, needs_magnitudes: Bool }

pub fn open(catalog: Catalog, path: Path, needs_magnitudes: Bool = false) -> Input {
  file = io.open(path)
  when_opened = file.stat()
  Input { catalog, file, when_opened, needs_magnitudes }
}

// Returns none for a pipe.
pub fn Input.size(self) -> Size? {
  if @when_opened.kind is :file { Size(@when_opened.size) } else { none }
}

// A file that has grown counts too, since there's no telling that its first lines are the same.
fn Input.has_changed(self) -> Bool {
  if @size() is none { return false }
  now = @file.stat()
  now.size != @when_opened.size or now.modified != @when_opened.modified
}

// Spills a catalog's stars that are in `wanted`, or fails with the first line that isn't a star.
pub fn spill_stars(
  edit spill: Spill,
  input: Input,
  layout: Layout,
  sizes: Sizes,
  wanted: Field = fields.whole_sky,
) -> List<Run> {
  parts = parts_of(input.size() else 0, sizes)
  files = spill.add_files(parts.size)
  outcomes = spill.run_jobs(files, parts.size, Outcome.is_bad, (job, edit spiller, file) => {
    spiller.start(layout.tiles.size)
    var batch = Batch.new()
    read_part(input, parts[job], sizes, (text, format) => {
      outcome = spill_lines(text, format, layout, wanted, edit batch, edit spiller)
      spiller.write_some(file)
      outcome
    })
  })

  // This comes first, since a change can make a good line look bad.
  if input.has_changed() { fail input.file.error(:changed) }

  var number = 1, runs = List<Run>()
  for (outcome, run) in take outcomes {
    number += outcome.good_lines
    if outcome.problem is some(problem) { fail BadLine { catalog: input.catalog, number, problem } }
    runs.push(run)
  }

  runs
}

// How to read the lines after a header.
data Format { catalog: Catalog, has_magnitudes: Bool }

// How many lines were read, and what's wrong with the next one if it stopped there.
data Outcome { good_lines: Size, problem: Problem? = none }

fn Outcome.is_bad(self) -> Bool { @problem is not none }

// The lines that begin at an offset from `start` up to but not including `end`.
data Part { start: Size, end: Size }

// The parts get smaller toward the end, so that the cores finish together.
fn parts_of(size: Size, sizes: Sizes) -> List<Part> {
  if size <= sizes.min_part_bytes { return [Part { start: 0, end: Size.largest() }] }

  var parts = List<Part>(), start = 0
  while start < size {
    share = min((size - start) / (2 * cores.count()), sizes.max_part_bytes)
    end = min(start + max(share, sizes.min_part_bytes), size)
    parts.push(Part { start, end })
    start = end
  }

  parts
}

// Passes a part to `handle`, some whole lines at a time, until it finds a bad one.
fn read_part(
  input: Input,
  part: Part,
  sizes: Sizes,
  handle: fn([u8], Format) -> Outcome fails io.Error,
) -> Outcome {
  // Every part needs the header, but only the first one counts its line.
  var reader = input.file.reader(), good_lines = Int(part.start == 0)
  header_size = fill_lines(edit reader, 1)
  if is_cut_short(reader.buffered()[..header_size]) {
    return Outcome { good_lines: 0, problem: :cut_short }
  }

  format = read_header(edit reader, input.catalog)
    else return Outcome { good_lines: 0, problem: :bad_header }

  if input.needs_magnitudes and not format.has_magnitudes {
    return Outcome { good_lines: 0, problem: :no_magnitudes }
  }

  if part.start > 0 {
    reader = input.file.reader(at: part.start - 1)

    // This line is an earlier part's. If it's too long to skip, that part's problem comes first.
    reader.skip(fill_lines(edit reader, 1))
  }

  while reader.position() < part.end {
    size = fill_lines(edit reader, min(sizes.batch_bytes, part.end - reader.position()))
    if size == 0 { break }
    text = reader.buffered()[..size]
    if is_cut_short(text) { return Outcome { good_lines, problem: :cut_short } }
    outcome = handle(text, format)
    good_lines += outcome.good_lines
    if outcome.is_bad() { return Outcome { ..outcome, good_lines } }
    reader.skip(size)
  }

  Outcome { good_lines }
}

// Buffers some whole lines that begin in the next `wanted` bytes, and returns their size. Of a line
// that's too long, it may buffer only enough to show that. A line with no line feed comes by
// itself.
fn fill_lines(edit reader: io.Reader, wanted: Size) -> Size {
  var size = min(reader.fill(wanted), wanted)
  if reader.buffered()[..size].find_last('\n') is some(last) { return last + 1 }

  // Not even one line ends there.
  while size <= max_line_bytes and reader.fill(size + 1) > size {
    if reader.buffered()[size..].find('\n') is some(at) { return size + at + 1 }
    size = reader.buffered().size
  }

  size
}

// Whether the catalog ended inside these lines from `fill_lines`.
fn is_cut_short(text: [u8]) -> Bool { 0 < text.size <= max_line_bytes and not text.ends_with("\n") }

// The header is required, since without it swapped columns would give believable nonsense.
fn read_header(edit reader: io.Reader, catalog: Catalog) -> Format? {
  line = reader.read_line(max_line_bytes + 1) catch io.Error { reason: :too_large, .. } { none }
  names = (line else []).split(',').map(name => name.trim().lower_ascii()).join(",")
  has_magnitudes = names == header_with_magnitudes.bytes
  if has_magnitudes or names == header.bytes { Format { catalog, has_magnitudes } } else { none }
}

fn spill_lines(
  text: [u8],
  format: Format,
  layout: Layout,
  wanted: Field,
  edit batch: Batch,
  edit spiller: Spiller,
) -> Outcome {
  var good_lines = 0, at: Size = 0
  while at < text.size {
    batch.read(text, at, format.catalog, format.has_magnitudes)
    var line = spill_batch(batch, 0, layout, wanted, edit spiller)
    while line < batch.count {
      _ = spill_unusual(
        text[batch.starts[line]..],
        format,
        layout,
        wanted,
        edit spiller,
      ) catch problem {
        return Outcome { good_lines: good_lines + line, problem }
      }

      line = spill_batch(batch, line + 1, layout, wanted, edit spiller)
    }

    good_lines += batch.count
    at = batch.starts[batch.count]
    if batch.count < usual_lines.max_lines and at < text.size {
      at += spill_unusual(text[at..], format, layout, wanted, edit spiller) catch problem {
        return Outcome { good_lines, problem }
      }

      good_lines += 1
    }
  }

  Outcome { good_lines }
}

// The record has gone to each tile that needs a star at this position.
spec fn is_spilled(added: [(Size, Record)], layout: Layout, star: Star, record: Record) -> Bool {
  every pile in 0..layout.tiles.size {
    if layout.needs(pile, star) { added.has((pile, record)) }
  }
}

spec fn is_line_spilled(
  added: [(Size, Record)],
  layout: Layout,
  wanted: Field,
  batch: Batch,
  line: Int,
) -> Bool {
  0 <= line < batch.count and every star: Star {
    if star.dec + quarter_turn == batch.heights[line]
        and (wanted.is_whole_sky()
          or (star.ra == batch.record(line).ra() and wanted.has(star.ra, star.dec))) {
      is_spilled(added, layout, star, batch.record(line))
    }
  }
}

// Spills a batch's wanted stars from line `first` on, and returns the line that it stopped at.
simd fn spill_batch(
  batch: Batch,
  first: Size,
  layout: Layout,
  wanted: Field,
  edit spiller: Spiller,
) -> Size {
  claim if layout.is_whole_sky() {
    every line in first..result { is_line_spilled(spiller.added, layout, wanted, batch, line) }
  }

  // The whole sky gets a loop of its own, which has no test in it.
  if wanted.is_whole_sky() {
    spill_wanted(batch, first, layout, fields.whole_sky, edit spiller)
  } else {
    spill_wanted(batch, first, layout, wanted, edit spiller)
  }
}

inline fn spill_wanted(
  batch: Batch,
  first: Size,
  layout: Layout,
  wanted: Field,
  edit spiller: Spiller,
) -> Size {
  claim if layout.is_whole_sky() {
    every line in first..result { is_line_spilled(spiller.added, layout, wanted, batch, line) }
  }

  for line in first..batch.count {
    invariant if layout.is_whole_sky() {
      every done in first..line { is_line_spilled(spiller.added, layout, wanted, batch, done) }
    }

    height = batch.heights[line]
    if height > half_turn { return line }
    if not wanted.has(Int(batch.record(line).ra()), records.dec_at(height)) { continue }
    layout.route_by_height(height, pile => {
      spiller.add(pile, batch.record(line), batch.magnitudes[line])
    })

    prove every star: Star {
      if layout.is_whole_sky() and star.dec + quarter_turn == batch.heights[line] {
        is_spilled(spiller.added, layout, star, batch.record(line))
      }
    } by {
      tiles.first_routes_are_enough(layout, star)
    }
  }

  batch.count
}

// Spills the star on the first line, if it has one that's wanted. Returns its size with its ending.
fn spill_unusual(
  text: [u8],
  format: Format,
  layout: Layout,
  wanted: Field,
  edit spiller: Spiller,
) -> Size {
  claim if succeeds and layout.is_whole_sky() {
    every parse_line(_, _, _) returned parsed {
      if wanted.has(parsed.0.ra, parsed.0.dec) {
        is_spilled(spiller.added, layout, parsed.0, Record.of(parsed.0))
      }
    }
  }

  line = text[..text.find_or_end('\n')]
  if line.size > max_line_bytes { fail Problem.too_long }
  if not line.trim().is_empty() {
    (star, magnitude) = parse_line(line, format.catalog, format.has_magnitudes)
    if wanted.has(star.ra, star.dec) {
      (record, code) = (Record.of(star), magnitudes.encode(magnitude))
      proof if layout.is_whole_sky() { tiles.first_routes_are_enough(layout, star) }
      layout.route(star.ra, star.dec, pile => spiller.add(pile, record, code))
    }
  }

  line.size + 1
}

pub fn parse_line(line: [u8], catalog: Catalog, has_magnitudes: Bool) -> (Star, Magnitude?) {
  if not has_magnitudes { return (parse_star(line, catalog), none) }

  (first_three, some(last)) = line.cut_last(',') else fail Problem.not_four_fields
  star = parse_star(first_three, catalog) catch :bad_field_count { fail Problem.not_four_fields }
  if last.trim().is_empty() { return (star, none) }
  magnitude = magnitudes.parse(last.trim()) else fail Problem.bad_magnitude
  (star, magnitude)
}

fn parse_star(line: [u8], catalog: Catalog) -> Star {
  (id_text, some(angles)) = line.cut(',') else fail Problem.bad_field_count
  (ra_text, some(dec_text)) = angles.cut(',') else fail Problem.bad_field_count
  if dec_text.has(',') { fail Problem.bad_field_count }

  id = id_text.trim().parse_digits(10) else fail Problem.bad_id
  (ra, dec) = parse_position(ra_text, dec_text)
  Star { catalog, id, ra, dec }
}

pub fn parse_position(ra_text: [u8], dec_text: [u8]) -> (Ra, Dec) {
  ra = parse_angle(ra_text.trim(), 0, full_turn) else fail Problem.bad_ra
  dec = parse_angle(dec_text.trim(), -quarter_turn, quarter_turn) else fail Problem.bad_dec
  (if ra == full_turn { 0 } else { ra }, dec)
}

// Reads a number of degrees, and rounds it to a microarcsecond.
pub fn parse_angle(text: [u8], low: Int, high: Int) -> Int? {
  require low <= high
  claim if result is some(angle) { low <= angle <= high }

  number = try text.to_float()
  (number * F64(degree)).round().to_int(low, high)
}
