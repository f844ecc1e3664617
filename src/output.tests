import ./rules { Selector }
import ./normal_form

test "gaps are rounded up to two digits" {
  expect [0.1, 0.101, 2442.0, 9.91e-7, F64.infinity()].map(rounded_up)
    == ["0.1", "0.11", "2500", "1e-06", "-"]
}

test "a printed gap is enough as a limit, with little to spare" (exponent: u16, fraction: u64) {
  drawn = F64.from_bits((u64(exponent % 0x7ff) << 52) | (fraction & 0xf_ffff_ffff_ffff))
  for gap in [drawn, F64.max_value(), 5e-324] {
    limit = Tolerance.parse("abs={rounded_up(gap)}").abs
    expect gap <= limit <= gap * 1.11
  }
}

test "each power of two and of ten, and its neighbors, can be printed as a limit" {
  powers = List.filled_by(2098, at => 2.0.pow(F64(at - 1074)))
    + List.filled_by(632, at => F64.from_decimal(1, at - 323))
  for power in powers {
    for bits in [power.bits() - 1, power.bits(), power.bits() + 1] {
      gap = F64.from_bits(bits)
      expect gap <= Tolerance.parse("abs={limit_for(gap)}").abs
    }
  }
}

test "no limit is offered for a measure that doesn't apply" {
  gap = Distance {
    abs: 0.101,
    rel: 0.5,
    digits: F64.infinity(),
    ulps: u64.max_value(),
    percent: 100.0,
  }

  expect needed_limits(gap) == ["0.11", "0.5", "-", "18446744073709551615"]
}

test "a group's name selects the group, whatever bytes its label has" (picks: List<u8>) {
  alphabet = concat(["a *?\\:@é\u{200e}", [0, 0x1b, 0xff]])
  label = concat(["x", picks.map(pick => alphabet[Int(pick) % alphabet.size])])
  group = Group { label: normal_form.of(label), column: 3 }
  expect Rule.parse("{group_name(group)}:abs=1").selector.selects(group)
}

table Piece | bytes: [u8] {
  letter    | "y"
  star      | "*"
  question  | "?"
  backslash | "\\"
  accented  | "é"
  latin_1   | [0xe9]
  escape    | [0x1b]
}

type Pieces = List<Piece> where it.size <= 3

fn group_of(pieces: Pieces) -> Group {
  Group {
    label: normal_form.of(concat(["x", pieces.flat_map(piece => copy piece.bytes)])),
    column: 1,
  }
}

test "a group's name selects no other group" (first: Pieces, second: Pieces) {
  (named, other) = (group_of(first), group_of(second))
  expect Selector.parse(group_name(named)).selects(other) == (named == other)
}

test "a printed tolerance reads back" (tolerance: Tolerance) {
  if tolerance != Tolerance {} {
    expect Tolerance.parse(tolerance_text(tolerance)) == tolerance
  }
}
