import ./sketch { moves, reply, show, sketch }

test "a group that doesn't fit waits together, and bumps nobody" {
  var chart = sketch("A3 ann bo; B2 cy+di")
  chart.make_moves(moves("di B A"))
  expect show(chart) == "A ann bo (cy) (di); B"
  expect chart.overflow("A") == 1 and chart.overflow("B") == 0

  reply(edit chart, "bo", :declined)
  expect show(chart) == "A ann cy di; B"
}

test "a guest who declines and then accepts goes back to their group" {
  var chart = sketch("A2 ann+bo; B2 cy")
  reply(edit chart, "bo", each(Rsvp.declined, Rsvp.awaited))
  chart.make_moves(moves("ann A B"))
  expect show(chart) == "A; B ann cy"

  reply(edit chart, "bo", :attending)
  expect show(chart) == "A; B ann (bo) cy"
}

test "a swap between full tables keeps both guests seated, though someone is waiting" {
  var chart = sketch("A1 ann bo; B1 cy")
  chart.make_moves(moves("ann A B, cy B A"))
  expect show(chart) == "A (bo) cy; B ann"
}

test "a child has a seat only while their adult has one" {
  var chart = sketch("A3 mom+dad+kid<")
  reply(edit chart, "mom", :declined)
  expect show(chart) == "A dad (kid)"

  reply(edit chart, "mom", :attending)
  expect show(chart) == "A mom dad kid"
  expect chart.add_guest("baby", Card { name: "Baby" }, :child_of("kid")) fails e
    and e.client_code() == "not_an_adult"
}

test "a chart has at most 1,000 guests and 200 tables" {
  var chart = Chart()
  (card, round) = (Card { name: "Guest" }, Table { name: "Round", seats: 5 })
  for number in 0..1_000 { chart.add_guest(GuestId("{number}"), card, :alone) }
  for number in 0..200 { chart.add_table(TableId("{number}"), round) }
  expect chart.add_guest("more", card, :alone) fails error.Error { status: 409, .. }
  expect chart.add_table("more", round) fails error.Error { status: 409, .. }
}
