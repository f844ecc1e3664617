import ./normal_form

// Each rule in these tests is known by its ulps.
fn chosen(texts: [Str], label: Str, column: Column) -> u64 {
  tolerance_for(texts.map(text => Rule.parse(text)), Group { label: label.bytes, column }).ulps
}

test "a selector has a label, a column or both" {
  expect Selector.parse(" free  energy ") == Selector { pattern: "free energy" }
  expect Selector.parse("@2") == Selector { column: 2 }
  expect Selector.parse("loss@top@2") == Selector { pattern: "loss@top", column: 2 }
  expect Rule.parse("scf: energy:abs=1").selector == Selector { pattern: "scf: energy" }
  expect Selector.parse(each("", "@", "@0", "@-1", "a@b")) fails BadSelector {}
}

test "the most specific rule wins, in any order" {
  texts: List<Str> = ["ulps=1", "@2:ulps=2", "force:ulps=3", "force@3:ulps=4"]
  given = each(texts, texts.reversed())
  expect chosen(given, "mass", 1) == 1
  expect chosen(given, "mass", 2) == 2
  expect chosen(given, "force", 2) == 3
  expect chosen(given, "force", 3) == 4
}

test "among equally specific rules, the last wins" {
  expect chosen(["*energy:ulps=9", "free energy:ulps=2"], "free energy", 1) == 2
}

test "a label that can't be printed is selected by its own text, a wildcard or its printed name" {
  group = Group { label: normal_form.of(concat(["x\u{200e}", [0xe9]])), column: 1 }
  expect Selector.parse(each("x\u{200e}?", "x??", "x\u{fffd}\u{fffd}")).selects(group)
}

test "a pattern has to match the whole label" {
  expect chosen(["energy:ulps=1"], "free energy", 1) == 0
  expect chosen(["*energy:ulps=1"], "free energy", 1) == 1
}
