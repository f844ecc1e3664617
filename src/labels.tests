import ./findings { labels_without_tables }

test "a number is labeled by the words before it" {
  expect labels_without_tables("** total   energy = 1.5 eV, time (s): 2") == "total energy/time (s)"
  expect labels_without_tables("λ = 1 ± 2") == "λ/λ"
}

test "numbers without words of their own share a label" {
  expect labels_without_tables("force: [1, 2] mass 3") == "force/force/mass"
  expect labels_without_tables("12 tests passed") == "tests passed"
}

test "a heading that doesn't name each column labels them all" {
  expect labels_without_tables("Stress:\n1 2") == "Stress/Stress"
  expect labels_without_tables("block 7\n1 2") == "block/block/block"
  expect labels_without_tables("1 nan") == "unlabeled/unlabeled"
}

test "a title with a colon, a number or just one name labels the rows that it doesn't name" {
  title = each("Forces, in eV:", "Step: forces, in eV", "| in eV |", "in eV,,", "in\teV")
  expect labels_without_tables("{title}\n1 2 3 4 5 6") == "in eV/in eV/in eV/in eV/in eV/in eV"
  expect labels_without_tables("block 7, forces\n1 2 3") == "block/block/block/block"
}
