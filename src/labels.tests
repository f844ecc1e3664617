import ./normal_form

// Returns the labels of all the report's numbers, with slashes between them.
fn all_labels(report: Str) -> List<u8> {
  var labeler = Labeler.new(), found = List<List<u8>>()
  report_lines = lines.split(report)
  for line in report_lines { found.append(labeler.labels_of(line).map(normal_form.of)) }

  found.join("/")
}

test "a number is labeled by the words before it" {
  expect all_labels("** total   energy = 1.5 eV, time (s): 2") == "total energy/time (s)"
  expect all_labels("λ = 1 ± 2") == "λ/λ"
}

test "numbers without words of their own share a label" {
  expect all_labels("force: [1, 2] mass 3") == "force/force/mass"
  expect all_labels("12 tests passed") == "tests passed"
}

test "a table's numbers are labeled by its heading" {
  heading = each("# step energy", "step,energy", "| step | energy |\n|---|---|")
  expect all_labels("{heading}\n1 2.5\n2, 3.5") == "step/energy/step/energy"
  expect all_labels("time (s)  free energy\n1 2") == "time (s)/free energy"
}

test "a heading that doesn't name each column labels them all" {
  expect all_labels("Stress:\n1 2") == "Stress/Stress"
  expect all_labels("block 7\n1 2") == "block/block/block"
  expect all_labels("1 nan") == "unlabeled/unlabeled"
}

test "a title with a colon, a number or just one name labels the rows that it doesn't name" {
  title = each("Forces, in eV:", "Step: forces, in eV", "| in eV |", "in eV,,", "in\teV")
  expect all_labels("{title}\n1 2 3 4 5 6") == "in eV/in eV/in eV/in eV/in eV/in eV"
  expect all_labels("block 7, forces\n1 2 3") == "block/block/block/block"
}

test "a table may have columns of words" {
  expect all_labels("id name mass\n7 H 1.008\n8 H2O 18.0") == "id/mass/id/mass"
  expect all_labels("name,x,y\nann,1,2") == "x/y"
}

test "commas line up a row's cells with the heading's, including empty ones" {
  expect all_labels(",x,y\n0,,2\n,1,") == "unlabeled/y/x"
  expect all_labels("id,city,mass\n7,New York,2.5 kg\n8,,3") == "id/mass/id/mass"
}

test "commas don't decide if their counts differ, or a cell has two numbers" {
  expect all_labels("a,b,c\n1,2,3,\n1,2 3,") == "a/b/c/a/b/c"
  expect all_labels("a,b,c\n1,2") == "unlabeled/unlabeled"
}

test "a title isn't taken for the heading of a line with its own labels" {
  expect all_labels("Final results\nenergy 1.5") == "energy"
  expect all_labels("Results of the run\nx 1 y 2") == "x/y"
  expect all_labels("The final results\nforce: 1 2") == "force/force"
}

test "each separator ends a name, even with no space beside it" {
  separator = each(",", ";", "|", "\t")
  expect all_labels("job id{separator}mass\n1 2") == "job id/mass"
  if separator != "\t" { expect all_labels("done{separator}job 1") == "job" }
}

test "a line with a colon or an equals sign isn't a row" {
  expect all_labels("a b c\nx {each(":", "=")} 1 2") == "x/x"
}

test "a separator that's only there for looks doesn't decide" {
  expect all_labels("job\t\tenergy\ttemp\n1\t2\t\t3") == "job/energy/temp"
  expect all_labels("step status | energy\n1 ok | 2") == "step/energy"
  expect all_labels("\tstep energy\n\t1 ok") == "ok"
  expect all_labels("step pos(x,y) energy\n1 (2,3) 4") == "step/pos(x/y)/energy"
  expect all_labels("i x, y\n1: 2, 3") == "i/x/y"
}

test "a dash is a cell only where the row needs one, and starts with no words" {
  expect all_labels("low high\n1 - 2") == "low/high"
  expect all_labels("Summary of the run\nrange 1 - 2") == "range/range"
}
