// Tests of any module use these to run the real main, and the real C library, on a simulated
// machine.
import server/scenarios { CommandResult, run_command, write_file }
import ./main

pub fn with_reports(before: [u8], after: [u8], scene: fn()) {
  scenarios.run(main.main, autostart: false, () => {
    write_file("old", before)
    write_file("new", after)
    scene()
  })
}

// Runs a command on two reports that differ, and checks all that it prints.
pub fn expect_differences(before: Str, after: Str, options: Str, stdout: Str) {
  with_reports(before, after, () => {
    expect run_command("old new {options}") == CommandResult { exit_code: 1, stdout }
  })
}

// Checks that a changed job number, which stands where the report has a $, fails as an identifier.
pub fn expect_job_to_fail(report: Str) {
  (old_job, new_job) = ("90071992547409920002", "90071992547409920003")
  with_reports(report.replace("$", old_job), report.replace("$", new_job), () => {
    ran = run_command("old new --id job")
    expect ran.exit_code == 1 and ran.stderr == ""
    expect ran.stdout.contains("identifier") and ran.stdout.contains("{old_job} -> {new_job}")
  })
}

// Returns the words of each row in the table that has this title.
pub fn table_rows(stdout: Str, title: Str) -> List<List<Text>> {
  section = stdout.split_text("\n\n").first_where(part => part.starts_with(title)) else return []
  section.lines()[2..].map(row => row.words().map(word => "{word}"))
}

pub fn failing_lines(stdout: Str) -> List<Text> {
  table_rows(stdout, "Numbers").map(row => row[0]).sorted()
}
