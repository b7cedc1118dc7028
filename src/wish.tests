import ./edits { Step, take_step }
import ./sketch { reply, sketch, wish }

test "a wish is met, broken or pending" {
  var chart = sketch("A3 ann bo di; B1 cy; - ed")
  reply(edit chart, "di", :declined)
  for text in ["ann together bo", "ann apart cy"] { expect wish(text).standing(chart) == :met }
  for text in ["ann apart bo", "ann together cy"] { expect wish(text).standing(chart) == :broken }
  for text in ["ann apart di", "ed together ann"] { expect wish(text).standing(chart) == :pending }
}

test "wishes clash in either order, and through links" {
  wishes = ["ann together cy", "cy apart bo", "ann apart di"].map(text => (Text(text), wish(text)))
  expect clashes(sketch("- ann+bo cy di"), wishes)
    == [Clash { together: ["ann together cy"], apart: ["cy apart bo"] }]
}

test "a table counts its guests' wishes once each, whatever the edits" (steps: List<Step>) {
  var chart = sketch("A3 mom+dad+kid< ann; B2 bo; C1; - cy")
  for step in steps {
    var edited = copy chart
    take_step(edit edited, step) catch _ { continue }
    chart = edited
  }

  // Each pair is wished together twice and apart once, so the counts follow from who is where.
  var wishes = List<(Text, Wish)>()
  names = chart.guests.keys().map(id => Text(id))
  for index, one in names {
    for other in names[..index] {
      for text in ["{one} together {other}", "{other} together {one}", "{one} apart {other}"] {
        wishes.push((text, wish(text)))
      }
    }
  }

  placed = chart.guests.values().filter(guest => guest.table is not none and chart.can_sit(guest))
  counts = counts_by_table(chart, wishes)
  expect counts.keys() == chart.tables.keys()
  for at, counted in counts {
    here = placed.count(guest => guest.table == at)
    (sharing, parted) = (here * (here - 1) / 2, here * (placed.size - here))
    expect counted == WishCounts { met: 2 * sharing + parted, broken: sharing + 2 * parted }
  }
}
