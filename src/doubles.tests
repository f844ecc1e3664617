// These tests call the real C library, in its sandbox.

fn read_one(number: Str) -> Double { read_all([number.bytes])[0] }

fn finite(number: Str) -> Finite {
  :finite(found) = read_one(number) else panic("the number isn't finite")
  found
}

test "each spelling of a number has its value" {
  expect finite(each("13", "+13.", "1.3e1", ".13E+02", "1.3D+01", "0xd", "0x1.Ap3")).value == 13.0
}

test "a number's letters may be in either case" {
  expect finite(each("1.3d+01", "0XD", "0Xd", "0x1.aP3")).value == 13.0
}

test "what isn't finite is told apart" {
  expect read_one(each("nan", "-NaN")) == :not_a_number
  expect read_one("Infinity") == :plus_infinity
  expect read_one("-inf") == :minus_infinity
  expect read_all(["1e999".bytes, "inf".bytes]) == [:too_large, :plus_infinity]
}

test "both zeros, and what's too small for a double, have rank 0" {
  expect finite(each("0", "-0.0", "1e-999")).rank == 0
}

test "neighbors are one rank apart, even where the spacing changes" {
  expect finite("1").rank - finite("0.99999999999999989").rank == 1
  expect finite("1.0000000000000002").rank - finite("1").rank == 1
  expect finite("-5e-324").rank == -1
  expect finite("2.2250738585072014e-308").rank == 1 << 52
  expect finite("1.7976931348623157e308").rank == 0x7fef_ffff_ffff_ffff
}

test "a double reads back, and its rank agrees with its bits" (exponent: u16, fraction: u64) {
  bits = (u64(exponent % 0x7ff) << 52) | (fraction & 0xf_ffff_ffff_ffff)
  value = F64.from_bits(bits)
  expect finite("{value}") == Finite { value, rank: Int(bits) }
  expect finite("-{value}") == Finite { value: -value, rank: -Int(bits) }
}

// The proofs about whole reports assume this, and nothing else, of the C code.
test "a text reads the same, whatever is read before it" (picks: List<u8>) {
  samples: List<[u8]> = ["1e999", "inf", "-inf", "1e-999", "nan", "0.1", "0xd", "1.5D+03", "-7"]
  alone = samples.map(sample => read_all([sample])[0])
  chosen = picks.map(pick => Int(pick) % samples.size)
  expect read_all(chosen.map(at => samples[at])) == chosen.map(at => alone[at])
}

test "strtod reads the whole of every number that's found" (picks: List<u8>) {
  pieces = [
    "0", "19", ".", "+", "-", "e", "D", "0x", "p", "f", "inf", "inity", "nan", "(", ")", " ",
    ".19", "-190",
  ]
  text = picks.map(pick => pieces[Int(pick) % pieces.size]).join("")
  for line in lines.split(text) {
    numbers = List.filled_by(line.number_count(), index => line.number(index))
    expect read_all(numbers).size == numbers.size
  }
}
