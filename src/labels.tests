import ./findings { labels_without_tables }

test "a number is labeled by the words before it" {
  expect labels_without_tables("** total   energy = 1.5 eV, time (s): 2") == "total energy/time (s)"
  expect labels_without_tables("λ = 1 ± 2") == "λ/λ"
}

test "numbers without words of their own share a label" {
  expect labels_without_tables("force: [1, 2] mass 3") == "force/force/mass"
  expect labels_without_tables("12 tests passed") == "tests passed"
}

test "a table's numbers are labeled by its heading" {
  heading = each("# step energy", "step,energy", "| step | energy |\n|---|---|")
  expect labels_without_tables("{heading}\n1 2.5\n2, 3.5") == "step/energy/step/energy"
  expect labels_without_tables("time (s)  free energy\n1 2") == "time (s)/free energy"
}

test "a heading that doesn't name each column labels them all" {
  expect labels_without_tables("Stress:\n1 2") == "Stress/Stress"
  expect labels_without_tables("block 7\n1 2") == "block/block/block"
  expect labels_without_tables("1 nan") == "unlabeled/unlabeled"
}

test "a title with a colon, a number or just one name labels the rows that it doesn't name" {
  title = each("Forces, in eV:", "Step: forces, in eV", "| in eV |", "in eV,,", "in\teV")
  expect labels_without_tables("{title}\n1 2 3 4 5 6") == "in eV/in eV/in eV/in eV/in eV/in eV"
  expect labels_without_tables("block 7, forces\n1 2 3") == "block/block/block/block"
}

test "a table may have columns of words" {
  expect labels_without_tables("id name mass\n7 H 1.008\n8 H2O 18.0") == "id/mass/id/mass"
  expect labels_without_tables("name,x,y\nann,1,2") == "x/y"
}

test "commas line up a row's cells with the heading's, including empty ones" {
  expect labels_without_tables(",x,y\n0,,2\n,1,") == "unlabeled/y/x"
  expect labels_without_tables("id,city,mass\n7,New York,2.5 kg\n8,,3") == "id/mass/id/mass"
}

test "commas don't decide if their counts differ, or a cell has two numbers" {
  expect labels_without_tables("a,b,c\n1,2,3,\n1,2 3,") == "a/b/c/a/b/c"
  expect labels_without_tables("a,b,c\n1,2") == "unlabeled/unlabeled"
}

test "a title isn't taken for the heading of a line with its own labels" {
  expect labels_without_tables("Final results\nenergy 1.5") == "energy"
  expect labels_without_tables("Results of the run\nx 1 y 2") == "x/y"
  expect labels_without_tables("The final results\nforce: 1 2") == "force/force"
}

test "each separator ends a name, even with no space beside it" {
  separator = each(",", ";", "|", "\t")
  expect labels_without_tables("job id{separator}mass\n1 2") == "job id/mass"
  if separator != "\t" {
    expect labels_without_tables("done{separator}job 1") == "job"
  }
}

test "a line with a colon or an equals sign isn't a row" {
  expect labels_without_tables("a b c\nx {each(":", "=")} 1 2") == "x/x"
}

test "a separator that's only there for looks doesn't decide" {
  expect labels_without_tables("job\t\tenergy\ttemp\n1\t2\t\t3") == "job/energy/temp"
  expect labels_without_tables("step status | energy\n1 ok | 2") == "step/energy"
  expect labels_without_tables("\tstep energy\n\t1 ok") == "ok"
  expect labels_without_tables("step pos(x,y) energy\n1 (2,3) 4") == "step/pos(x/y)/energy"
  expect labels_without_tables("i x, y\n1: 2, 3") == "i/x/y"
}

test "a dash is a cell only where the row needs one, and starts with no words" {
  expect labels_without_tables("low high\n1 - 2") == "low/high"
  expect labels_without_tables("Summary of the run\nrange 1 - 2") == "range/range"
}
