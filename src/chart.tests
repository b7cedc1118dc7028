import ./edits { Step, after_steps, history_of }
import ./sketch { moves, reply, show, sketch }

test "a group that doesn't fit waits together, and bumps nobody" {
  var chart = sketch("A3 ann bo; B2 cy+di")
  chart.make_moves(moves("di B A"))
  expect show(chart) == "A ann bo (cy) (di); B"
  expect chart.overflow("A") == 1 and chart.overflow("B") == 0

  reply(edit chart, "bo", :declined)
  expect show(chart) == "A ann cy di; B"
}

test "a guest who declines and then accepts goes back to their group" {
  var chart = sketch("A2 ann+bo; B2 cy")
  reply(edit chart, "bo", each(Rsvp.declined, Rsvp.awaited))
  chart.make_moves(moves("ann A B"))
  expect show(chart) == "A; B ann cy"

  reply(edit chart, "bo", :attending)
  expect show(chart) == "A; B ann (bo) cy"
}

test "a swap between full tables keeps both guests seated, though someone is waiting" {
  var chart = sketch("A1 ann bo; B1 cy")
  chart.make_moves(moves("ann A B, cy B A"))
  expect show(chart) == "A (bo) cy; B ann"
}

test "a move that leaves a waiting guest where they are doesn't put them first" {
  var chart = sketch("A1 ann bo; B1 cy")
  chart.make_moves(moves("bo A A, ann A B, cy B A"))
  expect show(chart) == "A (bo) cy; B ann"
}

test "a child has a seat only while their adult has one" {
  var chart = sketch("A3 mom+dad+kid<")
  reply(edit chart, "mom", :declined)
  expect show(chart) == "A dad (kid)"

  reply(edit chart, "mom", :attending)
  expect show(chart) == "A mom dad kid"
  expect chart.add_guest("baby", Card { name: "Baby" }, :child_of("kid")) fails e
    and e.client_code() == "not_an_adult"
}

test "a chart has at most 1,000 guests and 200 tables" {
  var chart = Chart()
  (card, round) = (Card { name: "Guest" }, Table { name: "Round", seats: 5 })
  for number in 0..1_000 { chart.add_guest(GuestId("{number}"), card, :alone) }
  for number in 0..200 { chart.add_table(TableId("{number}"), round) }
  expect chart.add_guest("more", card, :alone) fails error.Error { status: 409, .. }
  expect chart.add_table("more", round) fails error.Error { status: 409, .. }
}

test "a pin holds a guest's whole group at its table" {
  var chart = sketch("A3 gran+pa; B3 cy")
  chart.set_pinned("gran", true)
  expect chart.make_moves(moves("pa A B")) fails e and e.client_code() == "pinned"
  expect chart.link("pa", "cy") fails error.Error { status: 409, .. }
  expect chart.remove_table("A") fails error.Error { status: 409, .. }

  chart.link("cy", "pa")
  expect show(chart) == "A gran pa cy; B"
}

test "a table that shrinks keeps its pinned guests first" {
  var chart = sketch("A5 ann+bo cy gran+pa")
  chart.set_pinned("pa", true)
  chart.set_table("A", Table { name: "A", seats: 3 })
  expect show(chart) == "A (ann) (bo) cy gran pa"
}

test "a pinned guest who has declined still keeps their group's seats when the table shrinks" {
  var chart = sketch("A4 ann bo gran+pa")
  chart.set_pinned("gran", true)
  reply(edit chart, "gran", :declined)
  chart.set_table("A", Table { name: "A", seats: 2 })
  expect show(chart) == "A ann (bo) pa"
}

test "a child who is waiting costs nobody a seat when the table shrinks" {
  (seats, expected) = each((3, "A gran pa ann (bo) (kid)"), (2, "A gran pa (ann) (bo) (kid)"))
  var chart = sketch("A4 gran+pa ann bo")
  chart.set_pinned("gran", true)
  chart.add_guest("kid", Card { name: "Kid", reply: :attending }, :child_of("gran"))
  chart.set_table("A", Table { name: "A", seats })
  expect show(chart) == expected
}

test "a table that grows seats those who are waiting in the order of the guest list" {
  var chart = sketch("A1 ann bo")
  chart.add_guest("al", Card { name: "Al", reply: :attending }, :linked_to("ann"))
  chart.set_table("A", Table { name: "A", seats: 2 })
  expect show(chart) == "A ann bo (al)"
}

test "an adult who is unlinked takes their children along" {
  var chart = sketch("A3 mom+dad+kid<; B3")
  expect chart.unlink("kid") fails e and e.client_code() == "needs_adult"
  expect chart.remove_guest("mom") fails error.Error { status: 409, .. }

  chart.unlink("mom")
  chart.make_moves(moves("kid A B"))
  expect show(chart) == "A dad; B mom kid"
}

test "a child whose adult declined gets a seat with a new one" {
  var chart = sketch("A2 mom+kid<; B2 aunt")
  reply(edit chart, "mom", :declined)
  chart.set_adult("kid", "aunt")
  expect show(chart) == "A; B kid aunt"
}

test "a child keeps their seat if their new adult can have the one next to it" {
  var chart = sketch("A2 kid ann+bo; - aunt")
  chart.set_adult("kid", "aunt")
  expect show(chart) == "A kid (ann) (bo) aunt"
}

test "a child who gets another adult takes nobody along" {
  var chart = sketch("A3 mum+stepdad+kit<; B3 dad")
  chart.set_adult("kit", "dad")
  expect show(chart) == "A mum stepdad; B kit dad"
}

fn is_waiting(chart: Chart, guest: Guest) -> Bool {
  has_adult = guest.adult is not some(adult) or chart.guests[adult].card.reply is :attending
  guest.card.reply is :attending and has_adult and not guest.is_seated
}

test "after any edits, groups are whole and nobody waits for seats that are free" (
  steps: List<Step>,
) {
  for chart in history_of(sketch("A4 mom+dad+kid<; B2 ann+bo; C2 cy"), steps) {
    guests = chart.guests.values()
    for guest in guests {
      group = guests.filter(other => other.group == guest.group)
      expect group.all(other => other.table == guest.table)
      at = guest.table else continue
      free = chart.tables[at].seats - guests.count(other => other.is_seated and other.table == at)
      expect free >= 0
      if is_waiting(chart, guest) { expect group.count(other => is_waiting(chart, other)) > free }
    }
  }
}

fn group_of(chart: Chart, id: GuestId) -> Set<GuestId> {
  Set.of(chart.guests.filter((_, guest) => guest.group == chart.guests[id].group).keys())
}

// Only a child's first adult takes in the child's whole group.
fn expect_joins_adult(before: Chart, child: GuestId, adult: GuestId) {
  joining = if before.guests[child].adult is none {
    group_of(before, child)
  } else {
    Set.of([child])
  }

  joined = group_of(before, adult).union(joining)
  at = before.guests[adult].table else before.guests[child].table
  moves_a_pin =
    before.guests.any((id, guest) => joined.has(id) and guest.is_pinned and guest.table != at)

  var after = copy before
  after.set_adult(child, adult) catch refusal {
    expect moves_a_pin and refusal.client_code() == "pinned"
    return
  }

  expect not moves_a_pin and after.guests[child].adult == adult
  for id, was in before.guests {
    if joined.has(id) {
      expect group_of(after, id) == joined and after.guests[id].table == at
    } else {
      expect group_of(after, id) == group_of(before, id).difference(joined)
      expect after.guests[id].table == was.table
    }

    if was.is_seated and was.table == after.guests[id].table and id != child {
      expect after.guests[id].is_seated
    }
  }
}

test "after any edits, any child joins any adult, and nobody else is disturbed" (
  steps: List<Step>,
) {
  chart = after_steps(sketch("A4 mom+dad+kid<; B2 ann+bo<; C2; - cy"), steps)
  for child, _ in chart.guests {
    if chart.guests.any((_, guest) => guest.adult == child) { continue }
    for adult, found in chart.guests {
      if adult != child and found.adult is none { expect_joins_adult(chart, child, adult) }
    }
  }
}
