fn cells_of(text: Str, separator: Separator) -> List<u8> {
  split(lines.split(text)[0], separator).join("/")
}

test "empty cells count, even at the ends of a tab-separated line" {
  expect cells_of("\t1\t\t2\t", :tab) == "/1//2/"
}

test "only a quote that starts a cell keeps the separator in it" {
  expect cells_of(`1, "a, ""b"", c",2`, :comma) == `1/ "a, ""b"", c"/2`
  expect cells_of(`5",6"`, :comma) == `5"/6"`
  expect cells_of(`1,",2`, :comma) == `1/"/2`
}
