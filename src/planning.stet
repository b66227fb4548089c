// Guesses how many stars each band has from a small sample, so that the tiles come out about
// equally full. No answer depends on the guess.
import cores
import ./bands { Bands }
import ./catalogs { Input }
import ./sizes { Sizes }
import ./tiles { Layout, Slices }

const max_probes = 256
const probe_bytes = 4096

// A file's sample is at most this much of it.
const bytes_per_probe = 64 * probe_bytes

pub fn plan_tiles(inputs: [Input], bands: Bands, sizes: Sizes) -> Layout {
  claim if succeeds {
    identical(result.slices, Slices.new(tiles.whole_sky(bands), bands)) and result.is_whole_sky()
  }

  slices = Slices.new(tiles.whole_sky(bands), bands)
  var weights = List.filled(slices.count, 0)
  for input in inputs {
    if input.size() is some(size) {
      add_sample(edit weights, sample(input, size, slices))
    } else {
      // Nothing is known of a pipe, so it's taken to be large and even.
      for edit weight in weights {
        weight += sizes.tile_stars * sizes.piles / (4 * slices.count)
      }
    }
  }

  Layout.new(slices, weights, max(planned_stars(bands, sizes), weights.sum() / sizes.piles))
}

// The more of a band is copied at each edge, the more it pays to have fewer tiles. So a tile grows
// with that share, and is two thirds larger if a whole band is copied. That figure only tunes
// speed.
fn planned_stars(bands: Bands, sizes: Sizes) -> Int {
  percent_copied = 100 * bands.reach() / bands.height()
  sizes.tile_stars + sizes.tile_stars * percent_copied * 2 / 3 / 100
}

// Returns how many of the file's stars are in each slice, going by lines from all through it.
fn sample(input: Input, size: Size, slices: Slices) -> List<Int> {
  count = min(size / bytes_per_probe, max_probes)
  probes = cores.map(List.filled_by(count, probe => size / count * probe), at => {
    var bytes = [u8(0); probe_bytes]
    got = input.file.read_at(at, edit bytes)

    // The first and last lines are probably cut short. A bad line is reported later.
    lines = bytes[..got].cut('\n').1 else []
    whole = lines[..lines.find_last('\n') else 0]
    stars = whole.split('\n').filter_map(line => {
      has_magnitude = line.count(byte => byte == ',') == 3
      some(catalogs.parse_line(line, :a, has_magnitude).0) catch _ { none }
    })

    (whole.size + 1, stars.map(star => slices.index_of(star.ra, star.dec)))
  })

  var weights = List.filled(slices.count, 0)
  for (bytes, found) in probes {
    for slice in found { weights[slice] += size / count / bytes }
  }

  weights
}

// A sorted catalog's sample is in lumps, so each weight is spread out as far as the next.
fn add_sample(edit weights: [Int], sampled: [Int]) {
  var end = (sampled.find_last_where(weight => weight > 0) else return) + 1
  for slice, weight in reverse sampled {
    if weight == 0 { continue }
    for edit total in weights[slice..end] { total += weight / (end - slice) }
    end = slice
  }
}
