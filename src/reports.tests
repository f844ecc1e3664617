// Tests the rules that always hold of whole reports, through the command.
import server/scenarios { run_command, write_file }
import ./commands { failing_lines, table_rows, with_reports }

fn odd_report(picks: [u8]) -> List<u8> {
  pieces = [
    "\n", " ", "  ", "id", "x", "0", "1", "99", ".", "-", "e", "e308", "0x", "nan", "inf", ",",
  ]
  var report = List<u8>()
  for pick in picks {
    if pick < 240 { report.extend(pieces[Int(pick) % pieces.size]) } else { report.push(pick) }
  }

  report
}

test "any file matches itself, and neither swapping nor loosening creates a failure" (
  picks: List<u8>,
  edits: List<(u8, u8)>,
) with scenarios {
  var edited = picks + [0]
  for (at, pick) in edits.first_items(2) { edited[Int(at) % edited.size] = pick }
  with_reports(odd_report(picks), odd_report(edited), () => {
    expect run_command("old old -i id").exit_code == 0
    tight = run_command("old new -i id -t digits=1")
    swapped = run_command("new old -i id -t digits=1")
    loose = run_command("old new -i id -t digits=9,rel=0.99")
    expect tight.exit_code <= 1 and swapped.exit_code == tight.exit_code
    expect swapped.stdout.lines().last() == tight.stdout.lines().last()
    expect loose.exit_code <= tight.exit_code
    expect failing_lines(loose.stdout).all(line => failing_lines(tight.stdout).has(line))
  })
}

table Choice   | option: Str  | value: Str {
  skip_x       | "skip"       | "x*"
  skip_commas  | "skip"       | "*,*"
  paragraph    | "skip-block" | "*nan*"
  block        | "skip-block" | "*1* => *9*"
  ignore_first | "ignore"     | "@1"
  ignore_all   | "ignore"     | "*"
  mark         | "id"         | "id"
  mark_second  | "id"         | "@2"
  general      | "tol"        | "rel=0.5"
  aimed        | "tol"        | "*@1:abs=1"
  in_percent   | "tol"        | "percent=100"
}

type Choices = List<Choice> where it.size <= 5

test "whatever the options, a file matches itself, and a rules file or swapping changes nothing" (
  picks: List<u8>,
  edits: List<(u8, u8)>,
  choices: Choices,
) with scenarios {
  var edited = picks + [0]
  for (at, pick) in edits.first_items(2) { edited[Int(at) % edited.size] = pick }
  options = choices.map(choice => " --{choice.option} '{choice.value}'").join("")
  with_reports(odd_report(picks), odd_report(edited), () => {
    write_file("rules", choices.map(choice => "{choice.option} {choice.value}\n").join(""))
    ran = run_command("old new{options}")
    expect ran.exit_code <= 1 and run_command("old new --rules rules") == ran
    expect run_command("old old{options}").exit_code == 0
    expect run_command("new old{options}").stdout.lines().last() == ran.stdout.lines().last()

    // This outranks every tolerance, so it leaves just the changed identifiers.
    ignoring = run_command("old new{options} --ignore '*' --ignore '*@1'")
    expect table_rows(ignoring.stdout, "Numbers")
      == table_rows(ran.stdout, "Numbers").filter(row => row[1] == "identifier")
  })
}
