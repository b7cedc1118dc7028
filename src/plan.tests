import ./chart as charts { Card, Table }
import ./sketch { moves, reply, show, sketch, wish }

fn planned(chart: Chart, wishes: [Str] = []) -> Plan {
  plan = suggest(chart, wishes.map(text => (Text(text), wish(text))))
  expect not plan.search_cut_short
  plan
}

// The moves without their versions, so that a test can write just the tables.
fn Plan.bare_moves(self) -> List<Move> { @unmarked().map(move => Move { ..move, version: none }) }

fn Plan.show_tables(self) -> Text {
  @tables.map(gain => "{gain.name} {gain.guests.map(guest => guest.name).join(" ")}").join("; ")
}

fn Plan.show_left(self) -> Text {
  @left.map(guest => "{guest.name} {guest.why.name}").join(", ")
}

test "a family leaves the larger table to two couples" {
  var chart = sketch("A4; B3; - mom+kid<+tot< ann+bo cy+di")
  plan = planned(chart)
  expect plan.bare_moves() == moves("mom - B, ann - A, cy - A") and plan.left.is_empty()
  expect plan.show_tables() == "A ann bo cy di; B mom kid tot"

  expect merge.merge_suggestion(edit chart, plan.unmarked()[..1], :plan) == :applied
  expect show(chart) == "A; B mom kid tot"
  expect merge.merge_suggestion(edit chart, plan.unmarked(), :plan) fails e
    and e.client_code() == "out_of_date"
  expect merge.merge_suggestion(edit chart, plan.unmarked()[1..], :plan) == :applied
  expect planned(chart).moves.is_empty()
}

test "one apart wish outweighs two together wishes" {
  plan =
    planned(sketch("A2 ann; B2; - bo cy di"), ["ann apart bo", "ann together bo", "cy together di"])
  expect plan.left.is_empty() and plan.bare_moves()[..1] == moves("bo - B")
  expect plan.broken_wishes == ["ann together bo", "cy together di"]
}

test "a wish that's broken already isn't listed" {
  plan = planned(sketch("A1 ann bo; B1; C1 cy"), ["bo together cy", "bo together ann"])
  expect plan.broken_wishes == ["bo together ann"]
}

test "a plan leaves room for guests who are awaited" {
  var chart = sketch("A2; B3; - ann+x+y bo+cy di")
  for name in ["x", "y", "di"] { reply(edit chart, GuestId(name), :awaited) }
  plan = planned(chart)
  expect plan.bare_moves() == moves("ann - B, bo - A")
  expect plan.show_tables() == "A bo cy; B ann" and plan.left.is_empty()
}

test "a plan says why each guest is left" {
  var chart = sketch("A2 ann bo gran cy; B2; - mom+son<+tot< dad+kit<")
  chart.add_guest("kid", Card { name: "kid", reply: :attending }, :child_of("bo"))
  chart.set_pinned("gran", true)
  reply(edit chart, "dad", :declined)
  plan = planned(chart)
  expect plan.bare_moves() == moves("cy A B")
  expect plan.show_left()
    == "gran pinned, mom no_room, son no_room, tot no_room, kit adult, kid group_seated"

  chart.set_pinned("bo", true)
  expect planned(chart).show_left().ends_with("kid pinned")
  reply(edit chart, "bo", :awaited)
  expect planned(chart).show_left().ends_with("kid adult")
}

test "a table's empty seats are used only once nobody waits there" {
  var chart = sketch("A3 ann mom+kid<+tot<; - eve")
  plan = planned(chart)
  expect plan.moves.is_empty() and plan.tables.is_empty()
  expect plan.show_left() == "mom no_room, kid no_room, tot no_room, eve no_room"

  chart.add_table("B", Table { name: "B", seats: 3 })
  expect planned(chart).bare_moves() == moves("mom A B, eve - A")
}

test "a party with no guests, or no tables, has a plan with no moves" {
  expect planned(each(Chart(), sketch("A1"), sketch("- ann"))).moves.is_empty()
}

test "180 guests fill 18 tables, and every wish is met" {
  var text = "ABCDEFGHIJKLMNOPQR".char_list().map(name => "{name}10").join(";") + "; -"
  for size in 1..=4 {
    for index in 0..18 {
      text += " {size}_{index}"
      for child in 1..size {
        text += "+{size}_{index}_{child}{if size > 2 { "<" } else { "" }}"
      }
    }
  }

  var chart = sketch(text)
  wishes = List.filled_by(18, index => ("{index}", wish("3_{index} together 4_{17 - index}")))
  plan = suggest(chart, wishes)
  expect plan.moves.size == 72 and plan.left.is_empty()
  expect merge.merge_suggestion(edit chart, plan.unmarked(), :plan) == :applied
  expect chart.guests.count((_, guest) => guest.is_seated) == 180
  expect wishes.all(((_, made)) => made.standing(chart) is :met)
}
