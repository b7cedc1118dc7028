import ./edits { Step, after_steps }
import ./sketch { reply, sketch, wish, wishes_from }

test "a wish is met, broken or pending" {
  var chart = sketch("A3 ann bo di; B1 cy; - ed")
  reply(edit chart, "di", :declined)
  for text in ["ann together bo", "ann apart cy"] { expect wish(text).standing(chart) == :met }
  for text in ["ann apart bo", "ann together cy"] { expect wish(text).standing(chart) == :broken }
  for text in ["ann apart di", "ed together ann"] { expect wish(text).standing(chart) == :pending }
}

test "wishes clash in either order, and through links" {
  wishes = wishes_from(["ann together cy", "cy apart bo", "ann apart di"])
  expect clashes(sketch("- ann+bo cy di"), wishes)
    == [Clash { together: ["ann together cy"], apart: ["cy apart bo"] }]
}

// Whether the wishes are about the same two guests, or each ties the same two groups.
fn are_about_the_same(chart: Chart, one: Wish, other: Wish) -> Bool {
  guests = [one, other].map(made => Set.of([made.first, made.second]))
  groups = guests.map(pair => Set.of(pair.keys().map(id => chart.guests[id].group)))
  guests[0] == guests[1] or (groups[0] == groups[1] and groups[0].size == 2)
}

type Pick = Int where 0 <= it < 7

test "whatever the links, two wishes share a clash just if they contradict each other" (
  steps: List<Step>,
  drawn: List<(Pick, Kind, Pick)>,
) {
  chart = after_steps(sketch("A4 mom+dad+kid<+cy; B2 ann+bo; C1; - new"), steps)
  var wishes = List<(Text, Wish)>()
  ids = chart.guests.keys()
  for index, (one, kind, other) in drawn {
    (first, second) = (ids.get(one) else continue, ids.get(other) else continue)
    if first != second {
      wishes.push(("{index}", Wish { author: "aunt", kind, first, second }))
    }
  }

  found = clashes(chart, wishes)
  for (id, one) in wishes {
    opposed = wishes
      .filter(((_, other)) => other.kind != one.kind and are_about_the_same(chart, one, other))
      .map(((other, _)) => copy other)
    listed = match one.kind {
      :together => found.filter(clash => clash.together.has(id)).map(clash => copy clash.apart)
      :apart => found.filter(clash => clash.apart.has(id)).map(clash => copy clash.together)
    }

    expect listed == if opposed.is_empty() { [] } else { [opposed] }
  }
}

test "a table counts its guests' wishes once each, whatever the edits" (steps: List<Step>) {
  chart = after_steps(sketch("A3 mom+dad+kid< ann; B2 bo; C1; - cy"), steps)

  // Each pair is wished together twice and apart once, so the counts follow from who is where.
  var wishes = List<(Text, Wish)>()
  names = chart.guests.keys().map(id => Text(id))
  for index, one in names {
    for other in names[..index] {
      for text in ["{one} together {other}", "{other} together {one}", "{one} apart {other}"] {
        wishes.push((text, wish(text)))
      }
    }
  }

  placed = chart.guests.values().filter(guest => guest.table is not none and chart.can_sit(guest))
  counts = counts_by_table(chart, wishes)
  expect counts.keys() == chart.tables.keys()
  for at, counted in counts {
    here = placed.count(guest => guest.table == at)
    (sharing, parted) = (here * (here - 1) / 2, here * (placed.size - here))
    expect counted == WishCounts { met: 2 * sharing + parted, broken: sharing + 2 * parted }
  }
}
