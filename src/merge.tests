import ./sketch { moves, reply, show, sketch }

test "swaps of different guests merge, in either order" {
  var chart = sketch("A2 ann bo; B2 cy di")
  swaps = ["ann A B, cy B A", "bo A B, di B A"]
  first = each(0, 1)
  expect merge(edit chart, moves(swaps[first])) == :applied
  expect merge(edit chart, moves(swaps[1 - first])) == :applied
  expect show(chart) == "A cy di; B ann bo"
}

test "the same swap from two relatives is made once" {
  var chart = sketch("A1 ann; B1 bo")
  expect merge(edit chart, moves("ann A B, bo B A")) == :applied
  expect merge(edit chart, moves("bo B A, ann A B")) == :already_done
  expect show(chart) == "A bo; B ann"
}

test "a swap or a move of a guest who has moved since is disputed, and changes nothing" {
  var chart = sketch("A1 ann; B2 bo cy; C1")
  expect merge(edit chart, moves("ann A B, bo B A")) == :applied
  expect merge(edit chart, moves(each("ann A B, cy B A", "ann A C", "ann A -"))) == :disputed
  expect show(chart) == "A bo; B ann cy; C"
}

test "a stale swap with a guest who has declined moves nobody" {
  var chart = sketch("A1 ann; B1 bo")
  reply(edit chart, "bo", :declined)
  expect merge(edit chart, moves("ann A B, bo B A")) fails e and e.client_code() == "not_attending"
  expect show(chart) == "A ann; B"
}

test "a stale move of a group doesn't seat its member who has declined" {
  var chart = sketch("A2 ann+bo; B2")
  reply(edit chart, "bo", :declined)
  expect merge(edit chart, moves("ann A B")) == :applied
  expect show(chart) == "A; B ann"
}

test "moves can't split a group, or use a table that's gone" {
  var chart = sketch("A2 ann+bo; B2; C2")
  expect merge(edit chart, moves("ann A B, bo A C")) fails e and e.client_code() == "splits_group"
  expect merge(edit chart, moves("ann A D")) fails error.Error { status: 404, .. }
  expect show(chart) == "A ann bo; B; C"
}
