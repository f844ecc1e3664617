import ./findings { found }

test "padding, blank lines and a number's spelling aren't changes" {
  expect found("a  = 1.0\n\nb = nan\n", "a =1.000\r\nb = -nan").is_empty()
}

test "unpaired lines and changed numbers are found" {
  expect found("gone\nforce 1.5 2.5", "force 1.5 2.6\nnew") == ["-1", "+2", "force@2 2.5 2.6"]
}
