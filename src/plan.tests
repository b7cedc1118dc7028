import random
import ./chart as charts { Card, Company, Rsvp, Table }
import ./edits { Step, history_of }
import ./sketch { moves, random_wishes, reply, show, sketch, wish, wishes_from }

fn planned(chart: Chart, wishes: [Str] = []) -> Plan {
  plan = suggest(chart, wishes_from(wishes))
  expect not plan.search_cut_short
  plan
}

// The moves without their versions, so that a test can write just the tables.
fn Plan.bare_moves(self) -> List<Move> { @unmarked().map(move => Move { ..move, version: none }) }

fn Plan.show_tables(self) -> Text {
  @tables.map(gain => "{gain.name} {gain.guests.map(guest => guest.name).join(" ")}").join("; ")
}

fn Plan.show_left(self) -> Text {
  @left.map(guest => "{guest.name} {guest.why.name}").join(", ")
}

test "a family leaves the larger table to two couples" {
  var chart = sketch("A4; B3; - mom+kid<+tot< ann+bo cy+di")
  plan = planned(chart)
  expect plan.bare_moves() == moves("mom - B, ann - A, cy - A") and plan.left.is_empty()
  expect plan.show_tables() == "A ann bo cy di; B mom kid tot"

  expect merge.merge_suggestion(edit chart, plan.unmarked()[..1], :plan) == :applied
  expect show(chart) == "A; B mom kid tot"
  expect merge.merge_suggestion(edit chart, plan.unmarked(), :plan) fails e
    and e.client_code() == "out_of_date"
  expect merge.merge_suggestion(edit chart, plan.unmarked()[1..], :plan) == :applied
  expect planned(chart).moves.is_empty()
}

test "one apart wish outweighs two together wishes" {
  plan =
    planned(sketch("A2 ann; B2; - bo cy di"), ["ann apart bo", "ann together bo", "cy together di"])
  expect plan.left.is_empty() and plan.bare_moves()[..1] == moves("bo - B")
  expect plan.broken_wishes == ["ann together bo", "cy together di"]
}

test "a wish that's broken already isn't listed" {
  plan = planned(sketch("A1 ann bo; B1; C1 cy"), ["bo together cy", "bo together ann"])
  expect plan.broken_wishes == ["bo together ann"]
}

test "a plan leaves room for guests who are awaited" {
  var chart = sketch("A2; B3; - ann+x+y bo+cy di")
  for name in ["x", "y", "di"] { reply(edit chart, GuestId(name), :awaited) }
  plan = planned(chart)
  expect plan.bare_moves() == moves("ann - B, bo - A")
  expect plan.show_tables() == "A bo cy; B ann" and plan.left.is_empty()
}

test "a plan says why each guest is left" {
  var chart = sketch("A2 ann bo gran cy; B2; - mom+son<+tot< dad+kit<")
  chart.add_guest("kid", Card { name: "kid", reply: :attending }, :child_of("bo"))
  chart.set_pinned("gran", true)
  reply(edit chart, "dad", :declined)
  plan = planned(chart)
  expect plan.bare_moves() == moves("cy A B")
  expect plan.show_left()
    == "gran pinned, mom no_room, son no_room, tot no_room, kit adult, kid group_seated"

  chart.set_pinned("bo", true)
  expect planned(chart).show_left().ends_with("kid pinned")
  reply(edit chart, "bo", :awaited)
  expect planned(chart).show_left().ends_with("kid adult")
}

test "a table's empty seats are used only once nobody waits there" {
  var chart = sketch("A3 ann mom+kid<+tot<; - eve")
  plan = planned(chart)
  expect plan.moves.is_empty() and plan.tables.is_empty()
  expect plan.show_left() == "mom no_room, kid no_room, tot no_room, eve no_room"

  chart.add_table("B", Table { name: "B", seats: 3 })
  expect planned(chart).bare_moves() == moves("mom A B, eve - A")
}

test "a party with no guests, or no tables, has a plan with no moves" {
  expect planned(each(Chart(), sketch("A1"), sketch("- ann"))).moves.is_empty()
}

test "180 guests fill 18 tables, and every wish is met" {
  var text = "ABCDEFGHIJKLMNOPQR".char_list().map(name => "{name}10").join(";") + "; -"
  for size in 1..=4 {
    for index in 0..18 {
      text += " {size}_{index}"
      for child in 1..size {
        text += "+{size}_{index}_{child}{if size > 2 { "<" } else { "" }}"
      }
    }
  }

  var chart = sketch(text)
  wishes = List.filled_by(18, index => ("{index}", wish("3_{index} together 4_{17 - index}")))
  plan = suggest(chart, wishes)
  expect plan.moves.size == 72 and plan.left.is_empty()
  expect merge.merge_suggestion(edit chart, plan.unmarked(), :plan) == :applied
  expect chart.guests.count((_, guest) => guest.is_seated) == 180
  expect wishes.all(((_, made)) => made.standing(chart) is :met)
}

// Up to five groups, whose guests are mixed together on the guest list. Some join a group or accept
// after it has sat down.
fn chart_to_plan(edit rng: random.Rng) -> Chart {
  var chart = sketch(["A", "B", "C"].map(name => "{name}{1 + rng.below(5)}").join(";"))
  for count in 0..12 {
    (id, other) = (GuestId("guest{count}"), GuestId("guest{rng.below(5)}"))
    company: Company = if count < 5 {
      :alone
    } else if rng.below(2) == 0 {
      :child_of(other)
    } else {
      :linked_to(other)
    }

    rsvp = if rng.below(2) == 0 { Rsvp.attending } else { Rsvp.all[rng.below(3)] }
    chart.add_guest(id, Card { name: Text(id), reply: rsvp }, company)
    if rng.below(4) == 0 {
      chart.make_moves([
        Move { guest: id, from: none, to: chart.tables.key_at(rng.below(2)) },
      ]) catch _ {
        continue
      }

      if rng.below(6) == 0 { chart.set_pinned(id, true) }
    }
  }

  chart
}

// Every way to send some of the groups that may be placed to tables, including their own.
fn every_plan(chart: Chart) -> List<List<Move>> {
  var plans: List<List<Move>> = [[]], groups = Set<Int>()
  for _, guest in chart.guests {
    if guest.is_pinned or guest.is_seated { groups.add(guest.group) }
  }

  for id, guest in chart.guests {
    if groups.has(guest.group) or not chart.can_sit(guest) { continue }
    groups.add(guest.group)
    for earlier in copy plans {
      for to, _ in chart.tables {
        plans.push(
          earlier + [Move { guest: id, from: guest.table, to, version: guest.trail.version }]
        )
      }
    }
  }

  plans
}

// Ranks a plan by making its moves. The least is the best, and it's none if it isn't allowed.
fn score(chart: Chart, wishes: [(Text, Wish)], tried: [Move]) -> (Int, Int, Int, Int)? {
  var after = merge.after_moves(chart, tried)
  if tried.any(move => move.to is some(to) and after.overflow(to) > 0) { return none }

  seated = after.guests.count((_, guest) => guest.is_seated)
  broken = wishes.count(((_, made)) => made.kind is :apart and made.standing(after) is :broken)
  met = wishes.count(((_, made)) => made.standing(after) is :met)
  for id, guest in chart.guests {
    if guest.card.reply is :awaited { reply(edit after, id, :attending) }
  }

  (-seated, broken, -met, after.tables.keys().sum(at => after.overflow(at)))
}

test "no plan beats the one that's suggested" (seed: u64) {
  var rng = random.new(seed)
  for wish_count in [0, 0, 2, 5, 10, 30] {
    chart = chart_to_plan(edit rng)
    wishes = random_wishes(edit rng, chart, wish_count)
    (plan, plans) = (suggest(chart, wishes), every_plan(chart))
    expect not plan.search_cut_short and plans.has(plan.unmarked())
    expect score(chart, wishes, plan.unmarked())
      == plans.filter_map(tried => score(chart, wishes, tried)).min()
  }
}

test "a plan that's taken at once does just what it lists" (seed: u64) {
  var rng = random.new(seed)
  chart = chart_to_plan(edit rng)
  wishes = random_wishes(edit rng, chart, 10)
  plan = suggest(chart, wishes)

  var after = copy chart
  if not plan.moves.is_empty() {
    expect merge.merge_suggestion(edit after, plan.unmarked(), :plan) == :applied
  }

  waited = chart.guests.filter((_, guest) => guest.is_attending() and not guest.is_seated).keys()
  expect plan.left.map(guest => guest.id) == waited.filter(id => not after.guests[id].is_seated)
  expect plan.tables.map(gain => (copy gain.id, gain.guests.map(guest => copy guest.id)))
    == chart.tables
      .map((at, _) => (copy at, waited.filter(id => after.guests[id].sits_at(at))))
      .filter(((_, gainers)) => not gainers.is_empty())
}

test "a plan doesn't depend on who made the wishes, why or in what order" (seed: u64) {
  var rng = random.new(seed)
  chart = chart_to_plan(edit rng)
  wishes = random_wishes(edit rng, chart, 10)
  others = wishes.map(((id, made)) => (copy id, Wish { ..made, author: "uncle", note: "A feud." }))
  var plan = suggest(chart, others.reversed())
  plan.broken_wishes.reverse()
  expect plan == suggest(chart, wishes)
}

test "however late a plan or a part of it is taken, sitters stay put" (steps: List<Step>) {
  first = sketch("A1 ann bo; B3; C2; - mom+dad+kid< cy")
  suggested = planned(first).unmarked()
  for chart in history_of(first, steps) {
    for count in 1..=suggested.size {
      var after = copy chart
      _ = merge.merge_suggestion(edit after, suggested[..count], :plan) catch _ { continue }
      expect chart.guests.all((id, was) => not was.is_seated or after.guests[id] == was)
    }
  }
}
