import ./labels

test "gaps are rounded up to two digits" {
  expect [0.1, 0.101, 2442.0, 9.91e-7, F64.infinity()].map(rounded_up)
    == ["0.1", "0.11", "2500", "1e-06", "-"]
}

test "a printed gap is enough as a limit, with little to spare" (exponent: u16, fraction: u64) {
  drawn = F64.from_bits((u64(exponent % 0x7ff) << 52) | (fraction & 0xf_ffff_ffff_ffff))
  for gap in [drawn, F64.max_value(), 5e-324] {
    limit = Tolerance.parse("abs={rounded_up(gap)}").abs
    expect gap <= limit <= gap * 1.11
  }
}

test "a group's name selects the group, whatever bytes its label has" (picks: List<u8>) {
  alphabet = concat(["a *?\\:@é\u{200e}", [0, 0x1b, 0xff]])
  label = concat(["x", picks.map(pick => alphabet[Int(pick) % alphabet.size])])
  group = Group { label: labels.normalized(label), column: 3 }
  expect Rule.parse("{group_name(group)}:abs=1").selector.selects(group)
}

test "a printed tolerance reads back" (tolerance: Tolerance) {
  if tolerance != Tolerance {} {
    expect Tolerance.parse(tolerance_text(tolerance)) == tolerance
  }
}
