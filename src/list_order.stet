// The order of a list's lines, which is by band from south to north, and then eastward. A key is
// one number that rises in that order.
import ./bands { Bands }
import ./records { Record }
import ./sky { Star, full_turn }

pub inline fn key_in_band(band: Int, ra: Int) -> Int { band * full_turn + ra }

pub inline fn key_of_star(star: Star, bands: Bands) -> Int {
  key_in_band(bands.band_of(star.dec), star.ra)
}

pub inline fn key_of_record(record: Record, bands: Bands) -> Int {
  key_in_band(bands.band_of(record.dec()), Int(record.ra()))
}
