// Tests the command's frame. A rule's tests are beside its module, even those that run main.
import server/scenarios { CommandResult, run_command }
import ./commands { with_reports }

const demo_old: [u8] = embed "../demo/old.txt"
const demo_new: [u8] = embed "../demo/new.txt"
const demo_output: [u8] = embed "../demo/output.txt"
const table_old: [u8] = embed "../demo/old.csv"
const table_new: [u8] = embed "../demo/new.csv"
const table_output: [u8] = embed "../demo/table_output.txt"

test "the README's example" with scenarios {
  with_reports(demo_old, demo_new, () => {
    expect run_command("old new --tol digits=1 --tol drift:abs=1e-12 --id job")
      == CommandResult { exit_code: 1, stdout: demo_output.utf8_lossy() }
  })
}

test "the README's table" with scenarios {
  with_reports(table_old, table_new, () => {
    expect run_command("old new --id step --tol energy:abs=0.001 --ignore seconds")
      == CommandResult { exit_code: 1, stdout: table_output.utf8_lossy() }
  })
}

test "a match prints one line, and a selector that selects nothing gets a warning" with scenarios {
  with_reports("x = 1.0", "x = 1.1", () => {
    expect run_command("old new -t @1:abs=0.1 -t y:abs=0 -i z") == CommandResult {
      stdout: "MATCH: 1 number compared, 1 tolerated, 0 failed, 0 lines unpaired\n",
      stderr: "numcmp: warning: --tol y:abs=0 selects no number\n"
        + "numcmp: warning: --id z selects no number\n",
    }
  })
}

test "--top shortens the lists, but not the verdict or what a group needs" with scenarios {
  with_reports("a\u{1b}\nb\nx 100\nx 1", "x 110\nx 2", () => {
    stdout = """
      Lines only in the old report:
      1: a\u{fffd}
      ... and 1 more

      Numbers that differ, worst first:
      lines  rel  abs  number
      4:2    0.5  1    x@1: 1 -> 2
      ... and 1 more

      To pass, a group needs its tolerance with any one limit raised to:
      group  failures  tolerance  abs  rel  digits  ulps
      x@1    2         none       10   0.5  -       4503599627370496

      DIFFER: 2 numbers compared, 0 tolerated, 2 failed, 2 lines unpaired

      """
    expect run_command("old new --top 1") == CommandResult { exit_code: 1, stdout }
    expect run_command("old new --top 0").stdout.starts_with("To pass")
  })
}

test "trouble exits with 2, and gives no verdict" with scenarios {
  (arguments, message) = each(
    ("old gone", `"gone": no such file or folder`),
    ("old new -t abs=-1", "--tol abs=-1: a limit has to be a finite number, 0 or more"),
    ("old new -t :abs=1", "--tol :abs=1: expected LABEL"),
    ("old new -i @0", "--id @0: expected LABEL"),
    ("old new --ignore @0", "--ignore @0: expected LABEL"),
    ("old new --skip ''", "--skip '': a pattern can't be empty"),
    ("old new --skip-block 'a => '", "--skip-block 'a => ': a pattern can't be empty"),
    ("old new --rules gone", `"gone": no such file or folder`),
    ("old", "too few arguments"),
  )

  with_reports("", "", () => {
    ran = run_command(arguments)
    expect ran.exit_code == 2 and ran.stdout == "" and ran.stderr.contains(message)
  })
}
