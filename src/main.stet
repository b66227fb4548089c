// starmatch match A B --radius ARCSEC [--around RA,DEC --within ARCSEC]
// starmatch pick A B --radius ARCSEC [--clear ARCSEC] [--contrast MAG] [--brightest MAG]
//   [--faintest MAG] [--around RA,DEC --within ARCSEC]
// starmatch invent a|b --stars N [--seed N] [--mags]
import cli
import io
import ./bands { Bands }
import ./catalogs { BadLine, Input }
import ./fields { Field }
import ./criteria { Criteria }
import ./made_up
import ./magnitudes { Contrast, Magnitude }
import ./matching
import ./sizes { Sizes }
import ./sky { Arc, Catalog, Dec, Ra, arcsecond, degree, half_turn }

// Cross-matches two star catalogs that may be too large for memory.
type Command =
  | match(a: cli.File, b: cli.File, MatchOptions)  // list each star's nearest counterpart
  | pick(a: cli.File, b: cli.File, PickOptions)    // list pairs with no confusing neighbor
  | invent(InventOptions)                          // print a made-up catalog

data MatchOptions {
  radius: Arcseconds,   // how far apart a star and its counterpart may be
  around: Target?,      // list only the field around this position, in degrees
  within: Arcseconds?,  // how far that field reaches
}
  where around is none or within is not none, "--around needs --within",
    within is none or around is not none, "--within needs --around"

data PickOptions {
  radius: Arcseconds,           // how far apart a pair's stars may be
  clear: Arcseconds?,           // how far to look for neighbors, if further than the radius
  contrast: ContrastOption?,    // allow neighbors that are at least this much fainter
  brightest: MagnitudeOption?,  // the least magnitude that A's star may have
  faintest: MagnitudeOption?,   // the greatest magnitude that it may have
  around: Target?,              // list only the field around this position, in degrees
  within: Arcseconds?,          // how far that field reaches
}
  where to_arc(clear else radius) >= to_arc(radius), "--clear can't be less than --radius",
    are_in_order(brightest, faintest), "--brightest can't exceed --faintest",
    around is none or within is not none, "--around needs --within",
    within is none or around is not none, "--within needs --around"

data InventOptions {
  survey: Catalog,  // a or b, which are two surveys of the same sky
  stars: Size,      // how many stars the sky has, of which a survey sees about 90%
  seed: Int = 1,    // which sky to make up
  mags: Bool,       // add a column of magnitudes
}

type Arcseconds = F64 where 0.0 <= it <= 648_000.0, "must be from 0 to 648000 arcseconds"

fn to_arc(arcseconds: Arcseconds) -> Arc {
  (arcseconds * F64(arcsecond)).round().to_int(0, half_turn)
    else panic("the option's type limits it")
}

data Target { ra: Ra, dec: Dec }

Target is Shown {
  fn text(self) -> Text { "{F64(@ra) / F64(degree)},{F64(@dec) / F64(degree)}" }
}

Target is FromText {
  misfit = "must be RA,DEC in degrees, from 0 to 360 and from -90 to 90"

  fn read(text: Str) -> Target? {
    (ra_text, dec_text) = text.cut(',')
    (ra, dec) = catalogs.parse_position(ra_text, try dec_text) catch _ { return none }
    Target { ra, dec }
  }
}

fn field_of(around: Target?, within: Arcseconds?) -> Field {
  (some(target), some(arcseconds)) = (around, within) else return fields.whole_sky
  Field { ra: target.ra, dec: target.dec, radius: to_arc(arcseconds) }
}

data MagnitudeOption { thousandths: Magnitude }
data ContrastOption { thousandths: Contrast }

MagnitudeOption is Shown {
  fn text(self) -> Text { "{F64(@thousandths) / 1000.0}" }
}

ContrastOption is Shown {
  fn text(self) -> Text { "{F64(@thousandths) / 1000.0}" }
}

MagnitudeOption is FromText {
  misfit = "must be a number from -10 to 40"

  fn read(text: Str) -> MagnitudeOption? {
    MagnitudeOption { thousandths: try magnitudes.parse(text) }
  }
}

ContrastOption is FromText {
  misfit = "must be a number from 0 to 50"

  fn read(text: Str) -> ContrastOption? {
    ContrastOption { thousandths: try magnitudes.parse_contrast(text) }
  }
}

fn are_in_order(brightest: MagnitudeOption?, faintest: MagnitudeOption?) -> Bool {
  (some(low), some(high)) = (brightest, faintest) else return true
  low.thousandths <= high.thousandths
}

Command is cli.Cli
InventOptions is cli.Cli { survey as "SURVEY", stars as "-n --stars" }

MatchOptions is cli.Cli {
  radius as "-r --radius ARCSEC", around as "--around RA,DEC", within as "--within ARCSEC"
}

PickOptions is cli.Cli {
  radius as "-r --radius ARCSEC",
  clear as "--clear ARCSEC",
  contrast as "--contrast MAG",
  brightest as "--brightest MAG",
  faintest as "--faintest MAG",
  around as "--around RA,DEC",
  within as "--within ARCSEC"
}

data BadCatalog { name: Text, line: BadLine }

fn with_catalogs(
  a: cli.File,
  b: cli.File,
  needs_magnitudes: Bool,
  print: fn([Input]) fails BadLine | io.Error,
) {
  // Both are opened first, so that a mistyped name is reported at once.
  inputs = [catalogs.open(:a, a.path(), needs_magnitudes), catalogs.open(:b, b.path())]
  print(inputs) catch BadLine(line) {
    fail BadCatalog { name: if line.catalog is :a { "{a}" } else { "{b}" }, line }
  }
}

fn match_catalogs(a: cli.File, b: cli.File, options: MatchOptions) {
  bands = Bands { radius: to_arc(options.radius) }
  field = field_of(options.around, options.within)
  with_catalogs(a, b, false, inputs => matching.print_matches(inputs, bands, Sizes {}, field))
}

fn pick_pairs(a: cli.File, b: cli.File, options: PickOptions) {
  criteria = Criteria {
    radius: to_arc(options.radius),
    clear: to_arc(options.clear else options.radius),
    contrast: options.contrast?.thousandths,
    brightest: options.brightest?.thousandths,
    faintest: options.faintest?.thousandths,
  }

  field = field_of(options.around, options.within)
  with_catalogs(a, b, criteria.uses_magnitudes(), inputs => {
    matching.print_picks(inputs, criteria, Sizes {}, field)
  })
}

fn run(command: Command) {
  match command {
    :match(a, b, options) => match_catalogs(a, b, options)
    :pick(a, b, options) => pick_pairs(a, b, options)
    :invent(options) => made_up.print(options.survey, options.stars, options.seed, options.mags)
  }
}

fn main() -> u8 {
  command = cli.read<Command>("starmatch") catch e { return cli.report(e) }
  run(command) catch failure {
    return match failure {
      BadCatalog(bad) =>
        io.report(1, "starmatch: {bad.name}: line {bad.line.number}: {bad.line.problem.message}")
      io.Error(e) => if e.reason is :closed { 141 } else { io.report(3, "starmatch: {e}") }
    }
  }

  0
}
