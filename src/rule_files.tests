import ./rules { Group }
import ./normal_form

test "each line gives one option, whose value isn't quoted and may have a # in it" {
  contents = "tol a b:abs=1\nid job\nignore @2\nskip \"Host\"  #*\nskip-block a => b\ntol ulps=2"
  expect parse(contents) == Written {
    tolerances: ["a b:abs=1", "ulps=2"],
    identifiers: ["job"],
    ignores: ["@2"],
    skips: [`"Host"  #*`],
    blocks: ["a => b"],
  }
}

test "padding, comments, blank lines and a byte order mark are passed over" {
  top = each("", "\u{feff}") + each("", "# id a\r\n", "\r\n \t\n  #\n")
  expect parse("{top}{each("id job", " \tid\t job \r\n")}") == Written { identifiers: ["job"] }
  expect parse(top) == Written {}
}

test "a file that isn't UTF-8 can name a label that isn't" {
  label = concat(["dur", [0xe9, 0xa0], "e"])
  read = Settings.parse(parse(concat(["# ", label, "\nignore ", label])))
  expect read.is_ignored(Group { label: normal_form.of(label), column: 1 })
}

test "the first line that isn't an option with a good value is refused" {
  line = each(
    "top 3",
    "rules other",
    "--id job",
    "ID job",
    "id=job",
    "skip",
    "skip-block \t",
    "skip-block a => \u{feff}",
    "tol abs=1 # loose",
    "id @0",
    "ignore @x",
  )

  expect parse("# rules\n\nid job\n{line}\nwrong") fails BadLine { line_number: 4, .. }
}
