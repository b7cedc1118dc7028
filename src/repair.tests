import random
import ./chart as charts { Card, Company }
import ./sketch { moves, random_wishes, reply, show, sketch, wishes_from }

// Checks each move's version, and then leaves it out, so that a test can write just the tables.
fn offered(chart: Chart, wishes: [Str]) -> List<Repair> {
  found = suggest(chart, wishes_from(wishes), "A")
  expect not found.search_cut_short
  var repairs = copy found.repairs
  for edit repair in repairs {
    made = repair.unmarked()
    expect made.all(move => move.version == chart.guests[move.guest].trail.version)
    repair.moves = mark(made.map(move => Move { ..move, version: none }))
  }

  repairs
}

fn best(chart: Chart, wishes: [Str] = []) -> Repair { offered(chart, wishes)[0] }

test "one guest moves, and not a family" {
  expect best(sketch("A3 ann mom+dad+kid<; B3")).unmarked() == moves("ann A B")
}

test "groups of different sizes swap, when no group fits elsewhere" {
  repair = best(sketch("A5 mom+dad+kid< x+y+z; B3 ann+bo"))
  expect repair.unmarked() == moves("x A B, ann B A")
  expect repair.disturbed.size == 5 and repair.overflow_left == 0
}

test "a pinned guest stays, though moving them would be easiest" {
  var chart = sketch("A3 gran mom+dad+kid<; B3")
  chart.set_pinned("gran", true)
  expect best(chart).unmarked() == moves("mom A B")

  chart.set_pinned("kid", true)
  expect suggest(chart, [], "A") == Repairs { overflow: 1, repairs: [], search_cut_short: false }
}

test "a repair keeps wishes if it can, and says which it breaks" {
  chart = sketch("A2 ann bo cy; B2 ex")
  expect best(chart, ["cy apart ex", "ann together cy"]).unmarked() == moves("bo A B")

  repair = best(chart, ["cy apart ex", "ann together cy", "bo apart ex", "bo together cy"])
  expect repair.broken_wishes == ["ann together cy"]
}

test "with too few seats, a repair does what it can" {
  expect best(sketch("A1 ann bo cy; B1")).overflow_left == 1
}

test "a child whose adult has declined counts among the guests disturbed" {
  var chart = sketch("A1 bo mom+dad+kid<; B1")
  reply(edit chart, "mom", :declined)
  expect best(chart).unmarked() == moves("bo A B")
}

test "no repair is offered if the family would still wait" {
  expect suggest(sketch("A4 a b c d mom+kid<+tot<; B1"), [], "A")
    == Repairs { overflow: 3, repairs: [], search_cut_short: false }
}

test "a table isn't emptied for a family that can never fit there" {
  expect suggest(sketch("A3 a b c mom+kid<+tot<+baby<; B3"), [], "A")
    == Repairs { overflow: 4, repairs: [], search_cut_short: false }
}

test "no repair is offered if seating anyone would take five moves" {
  expect offered(sketch("A5 a b c d e v+w+x+y+z; B4; C4"), []).is_empty()
  expect best(sketch("A6 a b c d e v+w+x+y+z; B4; C4")).moves.size == 4
}

test "nobody is moved just to lessen the overflow" {
  var chart = sketch("A4 a b c d mom+kid<+tot< eve; B2")
  repair = best(chart)
  expect (repair.moves.size, repair.disturbed.size, repair.overflow_left) == (1, 1, 3)
  expect merge.merge_suggestion(edit chart, repair.unmarked(), :repair) == :applied
  expect chart.guests["eve"].is_seated
}

test "three guests go to three tables, to make room for a family" {
  var chart = sketch("A4 a b c d mom+kid<+tot<; B1; C1; D1")
  repair = best(chart)
  expect repair.moves.size == 3 and repair.overflow_left == 0
  expect merge.merge_suggestion(edit chart, repair.unmarked(), :repair) == :applied
  expect show(chart) == "A d mom kid tot; B a; C b; D c"
}

fn pinning(pinned: [Str], text: Str) -> Chart {
  var chart = sketch(text)
  for name in pinned { chart.set_pinned(GuestId(name), true) }
  chart
}

// A repair that leaves no overflow.
fn full_repair(made: Str, disturbed: Str, broken_wishes: List<Text> = []) -> Repair {
  Repair {
    moves: mark(moves(made)),
    disturbed: disturbed.words().map(name => GuestId(name)),
    overflow_left: 0,
    broken_wishes,
  }
}

test "a guest moves along, to keep a wish" {
  var chart = pinning(["mom", "dad"], "A3 mom+dad ann bo; B4")
  repair = best(chart, ["ann together bo"])
  expect repair == full_repair("bo A B, ann A B", "ann bo")
  expect merge.merge(edit chart, repair.unmarked()) == :applied
  expect chart.guests.all((_, guest) => guest.is_seated)
}

test "a pinned guest doesn't move along" {
  expect offered(pinning(["mom", "dad", "bo"], "A3 mom+dad ann bo; B4"), ["ann together bo"])
    == [full_repair("ann A B", "ann", ["ann together bo"])]
}

test "nobody moves along to a table that has no seat for them" {
  expect best(pinning(["mom", "dad"], "A3 mom+dad ann bo; B1"), ["ann together bo"])
    == full_repair("bo A B", "bo", ["ann together bo"])
}

test "a guest who moves along brings their own friend" {
  expect best(pinning(["gran"], "A3 gran ann bo cy; B3"), ["ann together bo", "bo together cy"])
    == full_repair("cy A B, bo A B, ann A B", "ann bo cy")
}

test "a guest at another table makes way, to keep a wish" {
  expect best(pinning(["gran"], "A2 gran ann+al; B3 max; C1"), ["ann apart max"])
    == full_repair("ann A B, max B C", "ann al max")
}

test "a pinned guest doesn't make way" {
  expect offered(pinning(["gran", "max"], "A2 gran ann+al; B3 max; C1"), ["ann apart max"])
    == [full_repair("ann A B", "ann al", ["ann apart max"])]
}

test "a wish is broken if keeping it would cost more" {
  expect best(pinning(["gran"], "A6 gran ann bo+b+c+d+e; B6"), ["ann together bo"])
    == full_repair("ann A B", "ann", ["ann together bo"])
}

// Each table is a name, its seats and its number of groups. One guest in `pin_odds` is pinned, and
// one in `decline_odds` has declined.
fn random_chart(
  edit rng: random.Rng,
  tables: [(Str, Int, Size)],
  largest_group: Size,
  pin_odds: Size,
  decline_odds: Size,
) -> Chart {
  sections = tables.map(((at, seats, group_count)) => {
    groups = List.filled_by(group_count, group => {
      var text = "{at}{group}"
      for member in 0..rng.below(largest_group) {
        text += "+{at}{group}{member}{"<".repeat(rng.below(2))}"
      }

      text
    })

    "{at}{seats} {groups.join(" ")}"
  })

  var chart = sketch(sections.join(";"))
  for id in chart.guests.keys() {
    if rng.below(pin_odds) == 0 { chart.set_pinned(id, true) }
    if rng.below(decline_odds) == 0 { reply(edit chart, id, :declined) }
  }

  chart
}

fn four_tables(edit rng: random.Rng) -> Chart {
  tables: List<(Str, Int, Size)> =
    ["A", "B", "C", "D"].map(at => (at, 3 + rng.below(5), 1 + rng.below(3)))
  random_chart(edit rng, tables, largest_group: 4, pin_odds: 8, decline_odds: 8)
}

// A chart that's small enough for every set of moves to be made on it. Table A usually overflows.
fn three_small_tables(edit rng: random.Rng) -> Chart {
  tables: List<(Str, Int, Size)> = [
    ("A", 1 + rng.below(4), 3),
    ("B", 3 + rng.below(4), 1),
    ("C", 2 + rng.below(4), 1),
  ]
  random_chart(edit rng, tables, largest_group: 3, pin_odds: 12, decline_odds: 5)
}

// How many of the guests who waited at a table now have a seat, there or elsewhere.
fn newly_seated(before: Chart, after: Chart, at: TableId) -> Int {
  before.guests.count(
    (id, was) => was.table == at and not was.is_seated and after.guests[id].is_seated
  )
}

test "every repair can be submitted, helps, and harms nobody" (seed: u64) {
  var rng = random.new(seed)
  chart = four_tables(edit rng)
  wishes = random_wishes(edit rng, chart, each(0, 20))
  for at, _ in chart.tables {
    for repair in suggest(chart, wishes, at).repairs {
      var after = copy chart
      expect merge.merge_suggestion(edit after, repair.unmarked(), :repair) == :applied
      expect newly_seated(chart, after, at) > 0
      expect after.overflow(at) < chart.overflow(at)
      expect chart.tables.all((other, _) => after.overflow(other) <= chart.overflow(other))
      for id, was in chart.guests {
        now = after.guests[id]
        if was.is_pinned { expect now.table == was.table }
        if was.is_seated { expect now.is_seated }
        if now.is_seated and now.adult is some(adult) {
          expect after.guests[adult].is_seated and after.guests[adult].table == now.table
        }
      }
    }
  }
}

// Ranks moves by how many they seat of those who wait at A, and then by their cost. The least is
// the best, and it's none if they aren't a fair repair.
fn score(chart: Chart, wishes: [(Text, Wish)], tried: [Move]) -> (Int, Int)? {
  after = merge.after_moves(chart, tried) catch _ { return none }
  if tried.any(move => move.to is some(to) and to != "A" and after.overflow(to) > 0) { return none }

  var disturbed = 0
  for id, was in chart.guests {
    now = after.guests[id]
    has_moved = now.table != was.table
    if (was.is_seated or (has_moved and chart.can_sit(was))) and not now.is_seated { return none }
    if has_moved and was.is_attending() { disturbed += 1 }
  }

  broken =
    wishes.count(((_, made)) => made.standing(chart) is :met and made.standing(after) is not :met)
  (-newly_seated(chart, after, "A"), disturbed + 4 * broken)
}

// Every set of up to four moves that each take a different group to another table.
fn sets_of_moves(chart: Chart) -> List<List<Move>> {
  var sets: List<List<Move>> = [[]], groups = Set<Int>()
  for id, guest in chart.guests {
    if not guest.is_attending() or groups.has(guest.group) { continue }
    groups.add(guest.group)
    for earlier in sets.filter(set => set.size < 4) {
      for to, _ in chart.tables {
        if guest.table != to {
          sets.push(earlier + [Move { guest: id, from: guest.table, to }])
        }
      }
    }
  }

  sets
}

fn expect_best_repairs(chart: Chart, wishes: [(Text, Wish)]) {
  Repairs { repairs, search_cut_short, .. } = suggest(chart, wishes, "A")
  expect not search_cut_short

  first = repairs.first()?.unmarked() else []
  least = sets_of_moves(chart).filter_map(set => score(chart, wishes, set)).min()
    else panic("moving nobody is fair")
  expect score(chart, wishes, first) == least
  for repair in repairs {
    cost = repair.disturbed.size + 4 * repair.broken_wishes.size
    expect score(chart, wishes, repair.unmarked()) == (least.0, cost)
    expect merge.after_moves(chart, repair.unmarked()).overflow("A") == repair.overflow_left
  }
}

test "no set of up to four moves beats the first repair" (seed: u64) {
  var rng = random.new(seed)
  for wish_count in [0, 0, 2, 4, 6, 8, 12, 20] {
    chart = three_small_tables(edit rng)
    expect_best_repairs(chart, random_wishes(edit rng, chart, wish_count))
  }
}

// Many groups wait at A, and their guests are mixed together on the guest list.
fn chart_with_queue(edit rng: random.Rng) -> Chart {
  var chart = sketch("A{3 + rng.below(6)} a; B{1 + rng.below(6)} b")
  for count in 0..16 {
    (id, other) = (GuestId("guest{count}"), chart.guests.keys()[rng.below(chart.guests.size)])
    company: Company = if count < 5 {
      :alone
    } else if chart.guests[other].adult is none and rng.below(2) == 0 {
      :child_of(other)
    } else {
      :linked_to(other)
    }

    chart.add_guest(id, Card { name: "Guest", reply: :attending }, company)
  }

  var ids = chart.guests.keys()
  rng.shuffle(edit ids)
  for id in ids {
    if chart.guests[id].table is none {
      chart.make_moves([Move { guest: id, from: none, to: "A" }])
    }

    if rng.below(10) == 0 { chart.set_pinned(id, true) }
    if rng.below(8) == 0 { reply(edit chart, id, :declined) }
  }

  chart
}

test "no set of moves beats the first repair, whatever order the groups wait in" (seed: u64) {
  var rng = random.new(seed)
  for wish_count in [0, 0, 0, 3] {
    chart = chart_with_queue(edit rng)
    expect_best_repairs(chart, random_wishes(edit rng, chart, wish_count))
  }
}

test "of two couples who wait, the one that moves is the one that lets more guests sit" {
  // Four seats come free. If the first couple left, the family of three would take them.
  chart = pinning(["mom", "e"], "A4 x+y+z a+b mom+kid<+tot< c+d e+f; B5")
  expect best(chart).unmarked() == moves("x A B, c A B")
}

test "a child who can't sit still holds their group's place in the queue" {
  var chart = sketch("A2 x+y mom+kid< ann+bo; B3")
  chart.add_guest("dad", Card { name: "Dad", reply: :attending }, :linked_to("mom"))
  reply(edit chart, "mom", :declined)
  chart.set_pinned("ann", true)
  expect best(chart).unmarked() == moves("x A B, dad A B")

  // Dad would now take one of the two seats, so it's better to move the couple.
  chart.set_pinned("ann", false)
  chart.set_pinned("dad", true)
  expect offered(chart, []).map(repair => repair.unmarked()) == [moves("ann A B")]
}
