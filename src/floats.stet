// Conversions between whole numbers and floats that every vector instruction set can do.
//
// From 2^52 to 2^53 the floats are exactly the whole numbers, and count up in their low bits.

const two_to_52 = F64(1 << 52)

// The number has to be below 2^52.
pub inline fn to_float(number: u64) -> F64 { F64.from_bits(number | two_to_52.bits()) - two_to_52 }

// The number has to be from -0.5 to below 2^51. A half goes to the even side.
pub inline fn round_to_whole(number: F64) -> u64 {
  (number + 1.5 * two_to_52).bits() & ((1 << 51) - 1)
}

expect to_float(1_296_000_000_001) == 1_296_000_000_001.0
expect [-0.5, 0.49, 0.51, 1e12 + 0.75].map(x => round_to_whole(x)) == [0, 0, 1, 1_000_000_000_001]
