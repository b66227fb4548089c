// How a star is stored in a temporary file. Records have a fixed size, so that a star can be
// found by its number. A record is three little-endian 64-bit words:
//
//   the id, with the top bit set if the star is from catalog B
//   the right ascension
//   the declination, measured from the south pole
import ./sky { Star, quarter_turn }

pub const record_size = 24

const catalog_b_bit = u64(1) << 63

pub inline fn put(edit bytes: List<u8>, star: Star) {
  var record = [u8(0); record_size]
  record.store_le64(0, u64(star.id) + if star.catalog is :b { catalog_b_bit } else { 0 })
  record.store_le64(8, u64(star.ra))
  record.store_le64(16, u64(star.dec + quarter_turn))
  bytes.extend(record)
}

// Only this program writes records, so a field that's out of range is a bug, and panics.
pub inline fn decode(record: [u8]) -> Star {
  require record.size == record_size

  first = record.load_le64(0)
  Star {
    catalog: if first >= catalog_b_bit { :b } else { :a },
    id: Int(first % catalog_b_bit),
    ra: Int(record.load_le64(8)),
    dec: Int(record.load_le64(16)) - quarter_turn,
  }
}

pub inline fn at(bytes: [u8], index: Size) -> [u8] { bytes[index * record_size..][..record_size] }

pub inline fn is_from_b(record: [u8]) -> Bool { record.load_le64(0) >= catalog_b_bit }
pub inline fn ra(record: [u8]) -> Int { Int(record.load_le64(8)) }
pub inline fn height(record: [u8]) -> Int { Int(record.load_le64(16)) }

// Nothing calls this. It states the round trip, for every star, as a claim.
pub fn reads_back(star: Star) -> Bool {
  claim result

  var bytes = List<u8>()
  put(edit bytes, star)
  decode(bytes) == star
}
