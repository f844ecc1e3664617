test "limits are read in any order" {
  expect Tolerance.parse("rel=1e-6") == Tolerance { rel: 1e-6 }
  expect Tolerance.parse("ulps=4,digits=2, abs=0.5") == Tolerance { abs: 0.5, digits: 2.0, ulps: 4 }
  expect Tolerance.parse("percent=250,abs=1") == Tolerance { abs: 1.0, percent: 250.0 }
}

test "a mistake in a limit is refused" {
  expect Tolerance.parse(each("", "1e-6", "near=1", "abs=1,")) fails :unknown_limit
  expect Tolerance.parse(each("abs=2,abs=1", "percent=2,percent=2")) fails :repeated_limit
  expect Tolerance.parse(
    each("abs=", "percent=") + each("", "-1", "nan", "inf", "1e999", "1%")
  ) fails :bad_limit
  expect Tolerance.parse("ulps=" + each("-1", "1.5", "18446744073709551616")) fails :bad_ulps
}

test "meeting any one limit is enough, even exactly" {
  distance = Distance { abs: 0.5, rel: 0.25, digits: 5.0, ulps: 9, percent: 34.0 }
  expect Tolerance.parse(each("abs=0.5", "rel=0.25", "digits=5", "ulps=9", "percent=34"))
    .surely_allows(distance)
  expect not Tolerance.parse("abs=0.49,rel=0.24,digits=4,ulps=8,percent=33").surely_allows(distance)
}

test "a percent is never rounded up" {
  nines = "9".repeat(20)
  expect Tolerance.parse("percent={each("7", "+07.00", ".7e1", "7.{"0".repeat(20)}1")}").percent
    == 7.0
  expect Tolerance.parse("percent=6.{nines}").percent == 6.999999999999999
  expect Tolerance.parse("percent=0.0{nines}e2").percent == 9.999999999999998
  expect Tolerance.parse("percent={each("0", "-0.0", "1e-999", "3e-324")}").percent == 0.0
}

test "a percent of up to 15 digits is read as any other limit is" (digits: u64, exponent: i8) {
  text = "{digits % 1_000_000_000_000_000}e{exponent}"
  expect Tolerance.parse("percent={text}").percent == parse_limit(text)
}
