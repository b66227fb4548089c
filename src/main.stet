// starmatch match A B --radius ARCSEC
// starmatch invent a|b --stars N [--seed N] [--mags]
import cli
import io
import ./bands { Bands }
import ./catalogs { BadLine }
import ./made_up
import ./matching
import ./sizes { Sizes }
import ./sky { Catalog, arcsecond, half_turn }

// Cross-matches two star catalogs that may be too large for memory.
type Command =
  | match(a: cli.File, b: cli.File, MatchOptions)  // list each star's nearest counterpart
  | invent(InventOptions)                          // print a made-up catalog

data MatchOptions {
  radius: Arcseconds,  // how far apart a star and its counterpart may be
}

data InventOptions {
  survey: Catalog,  // a or b, which are two surveys of the same sky
  stars: Size,      // how many stars the sky has, of which a survey sees about 90%
  seed: Int = 1,    // which sky to make up
  mags: Bool,       // add a column of magnitudes
}

type Arcseconds = F64 where 0.0 <= it <= 648_000.0, "must be from 0 to 648000 arcseconds"

Command is cli.Cli
MatchOptions is cli.Cli { radius as "-r --radius ARCSEC" }
InventOptions is cli.Cli { survey as "SURVEY", stars as "-n --stars" }

data BadCatalog { name: Text, line: BadLine }

fn match_catalogs(a: cli.File, b: cli.File, options: MatchOptions) {
  radius = (options.radius * F64(arcsecond)).round().to_int(0, half_turn)
    else panic("the option's type limits it")

  // Both are opened first, so that a mistyped name is reported at once.
  inputs = [catalogs.open(:a, a.path()), catalogs.open(:b, b.path())]
  matching.print_matches(inputs, Bands { radius }, Sizes {}) catch BadLine(line) {
    fail BadCatalog { name: if line.catalog is :a { "{a}" } else { "{b}" }, line }
  }
}

fn run(command: Command) {
  match command {
    :match(a, b, options) => match_catalogs(a, b, options)
    :invent(options) => made_up.print(options.survey, options.stars, options.seed, options.mags)
  }
}

fn main() -> u8 {
  command = cli.read<Command>("starmatch") catch e { return cli.report(e) }
  run(command) catch failure {
    return match failure {
      BadCatalog(bad) =>
        io.report(1, "starmatch: {bad.name}: line {bad.line.number}: {bad.line.problem.message}")
      io.Error(e) => if e.reason is :closed { 141 } else { io.report(3, "starmatch: {e}") }
    }
  }

  0
}
