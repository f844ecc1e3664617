test "an item that both lists have is numbered by its first place, and the others are left out" {
  expect shared_items("abcab".bytes, "xbxab".bytes) == ([0, 1, 0, 1], [1, 0, 1])
}

type Item = Int where 0 <= it <= 2
type Items = List<Item> where it.size <= 7
type DropCount = Int where 0 <= it <= 4

fn is_in_order(items: [Size], list: [Size]) -> Bool {
  var found = 0
  for item in list {
    if items.get(found) == item { found += 1 }
  }

  found == items.size
}

test "as few items are dropped as by trying every choice, or else there's no answer" (
  first: Items,
  second: Items,
  max_drops: DropCount,
) {
  (short, long) = (first.map(item => Size(item)), second.map(item => Size(item)))
  var most = 0
  for choice in 0..1 << short.size {
    var chosen = List<Size>()
    for at, item in short {
      if ((choice >> at) & 1) == 1 { chosen.push(item) }
    }

    if is_in_order(chosen, long) { most = max(most, chosen.size) }
  }

  kept = fit_into(short, long, max_drops)
  expect kept?.size == if short.size - most <= max_drops { some(most) } else { none }
  if kept is some(items) {
    expect is_in_order(items, short) and is_in_order(items, long)
  }
}
