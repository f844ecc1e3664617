import server/scenarios { CommandResult, run_command, write_file }
import ./commands { with_reports }
import ./normal_form
import ./rules { Group }

test "each line gives one option, whose value isn't quoted and may have a # in it" {
  contents = "tol a b:abs=1\nid job\nignore @2\nskip \"Host\"  #*\nskip-block a => b\ntol ulps=2"
  expect parse(contents) == Written {
    tolerances: ["a b:abs=1", "ulps=2"],
    identifiers: ["job"],
    ignores: ["@2"],
    skips: [`"Host"  #*`],
    blocks: ["a => b"],
  }
}

test "padding, comments, blank lines and a byte order mark are passed over" {
  top = each("", "\u{feff}") + each("", "# id a\r\n", "\r\n \t\n  #\n")
  expect parse("{top}{each("id job", " \tid\t job \r\n")}") == Written { identifiers: ["job"] }
  expect parse(top) == Written {}
}

test "a file that isn't UTF-8 can name a label that isn't" {
  label = concat(["dur", [0xe9, 0xa0], "e"])
  read = Settings.parse(parse(concat(["# ", label, "\nignore ", label])))
  expect read.is_ignored(Group { label: normal_form.of(label), column: 1 })
}

test "the first line that isn't an option with a good value is refused" {
  line = each(
    "top 3",
    "rules other",
    "--id job",
    "ID job",
    "id=job",
    "skip",
    "skip-block \t",
    "skip-block a => \u{feff}",
    "tol abs=1 # loose",
    "id @0",
    "ignore @x",
  )

  expect parse("# rules\n\nid job\n{line}\nwrong") fails BadLine { line_number: 4, .. }
}

test "a rules file's options come before the command line's" with scenarios {
  before = "Host #3 is ann\ntotal energy = 2.0\nmass = 4.0\nwall = 3\n"
  after = "Host #12 is bob\ntotal energy = 2.5\nmass = 4.1\nwall = 5\n"
  contents = "# Melt test\r\n\r\n  skip Host #*\r\ntol total energy:abs=1\r\ntol\tdigits=1\r\n"
    + "ignore   wall  \r\n"
  stdout = """
    Numbers that differ, worst first:
    lines  rel  abs  number
    2:2    0.2  0.5  total energy@1: 2.0 -> 2.5

    To pass, a group needs its tolerance with any one limit raised to:
    group           failures  tolerance  abs  rel  digits  ulps
    total energy@1  1         abs=0.1    0.5  0.2  5       1125899906842624

    DIFFER: 2 numbers compared, 1 tolerated, 1 failed, 0 lines unpaired, 2 lines skipped, 1 number ignored

    """
  with_reports(before, after, () => {
    write_file("melt.rules", contents)
    expect run_command("old new --tol 'total energy:abs=0.1' --rules melt.rules")
      == CommandResult { exit_code: 1, stdout }
  })
}

test "a later rules file wins among equals, and its selectors get warnings too" with scenarios {
  with_reports("x 1.0", "x 1.5", () => {
    write_file("tight", "ignore y\ntol abs=0.1")
    write_file("loose", "tol abs=1")
    expect run_command("old new --rules loose --rules tight").exit_code == 1
    expect run_command("old new --id z --rules tight --rules loose") == CommandResult {
      stdout: "MATCH: 1 number compared, 1 tolerated, 0 failed, 0 lines unpaired\n",
      stderr: "numcmp: warning: --id z selects no number\n"
        + "numcmp: warning: --ignore y selects no number\n",
    }
  })
}

test "a bad value in a rules file is reported with its file and line" with scenarios {
  with_reports("mass = 4.0\n", "mass = 4.0\n", () => {
    write_file("melt.rules", "# Melt test\n\ntol digits=1\ntol mass:abs=lots\n")
    expect run_command("old new --rules melt.rules") == CommandResult {
      exit_code: 2,
      stderr: "numcmp: melt.rules:4: --tol mass:abs=lots: "
        + "a limit has to be a finite number, 0 or more\n",
    }
  })
}
