fn room(seats: Int) -> Room { Room { now: seats, expected: seats } }

expect Cost { left_out: 1 } > Cost { apart_broken: 9, unmet: 9, overflow: 9 }
expect Cost { apart_broken: 1 } > Cost { unmet: 9, overflow: 9 }
expect Cost { unmet: 1 } > Cost { overflow: 9 }

test "a table can't both gain a group and keep one waiting, whichever is decided first" {
  groups = [Group { size: 3, expected: 3, home: 0 }, Group { size: 1, expected: 1 }]
  var layout = Layout(groups, [room(2), room(3)])
  layout.put(0, :left_out)
  expect not layout.allows(1, :at(0))

  layout.put(0, :undecided)
  expect layout.allows(1, :at(0))
  layout.put(1, :at(0))
  expect not layout.allows(0, :left_out) and layout.allows(0, :at(1))
}

test "a wish counts once, and a group that's left out is judged where it waits" {
  (home, unmet) = each((some(Size(1)), 1), (none, 3))
  groups = [
    Group { size: 2, expected: 4, home, ties: [Tie { other: :group(1), together: 1, apart: 2 }] },
    Group { size: 1, expected: 1, ties: [Tie { other: :group(0), together: 1, apart: 2 }] },
  ]

  var layout = Layout(groups, [room(3), room(1)])
  layout.put(0, :at(0))
  expect layout.cost == Cost { overflow: 1 }
  layout.put(1, :at(0))
  expect layout.cost == Cost { apart_broken: 2, unmet: 2, overflow: 2 }
  layout.put(0, :left_out)
  expect layout.cost == Cost { left_out: 2, unmet, overflow: if home is none { 0 } else { 3 } }
  layout.put(0, :undecided)
  expect layout.cost == Cost {}
}
