import ./chart as charts { Card, GuestId, Rsvp }
import ./edits { Step, history_of, take_step }
import ./sketch { moves, reply, show, sketch }

test "swaps of different guests merge, in either order" {
  var chart = sketch("A2 ann bo; B2 cy di")
  swaps = ["ann A B, cy B A", "bo A B, di B A"]
  first = each(0, 1)
  expect merge(edit chart, moves(swaps[first])) == :applied
  expect merge(edit chart, moves(swaps[1 - first])) == :applied
  expect show(chart) == "A cy di; B ann bo"
}

test "the same swap from two relatives is made once" {
  var chart = sketch("A1 ann; B1 bo")
  expect merge(edit chart, moves("ann A B, bo B A")) == :applied
  expect merge(edit chart, moves("bo B A, ann A B")) == :already_done
  expect show(chart) == "A bo; B ann"
}

test "a swap or a move of a guest who has moved since is disputed, and changes nothing" {
  var chart = sketch("A1 ann; B2 bo cy; C1")
  expect merge(edit chart, moves("ann A B, bo B A")) == :applied
  expect merge(edit chart, moves(each("ann A B, cy B A", "ann A C", "ann A -"))) == :disputed
  expect show(chart) == "A bo; B ann cy; C"
}

test "a stale swap with a guest who has declined moves nobody" {
  var chart = sketch("A1 ann; B1 bo")
  reply(edit chart, "bo", :declined)
  expect merge(edit chart, moves("ann A B, bo B A")) fails e and e.client_code() == "not_attending"
  expect show(chart) == "A ann; B"
}

test "a stale move of a group doesn't seat its member who has declined" {
  var chart = sketch("A2 ann+bo; B2")
  reply(edit chart, "bo", :declined)
  expect merge(edit chart, moves("ann A B")) == :applied
  expect show(chart) == "A; B ann"
}

test "moves can't split a group, or use a table that's gone" {
  var chart = sketch("A2 ann+bo; B2; C2")
  expect merge(edit chart, moves("ann A B, bo A C")) fails e and e.client_code() == "splits_group"
  expect merge(edit chart, moves("ann A D")) fails error.Error { status: 404, .. }
  expect show(chart) == "A ann bo; B; C"
}

// The moves, with the versions that their guests have on this chart.
fn made_from(seen: Chart, text: Str) -> List<Move> {
  moves(text).map(move => Move { ..move, version: seen.guests[move.guest].trail.version })
}

test "a move is disputed if its guest has been moved away and back" {
  var chart = sketch("A1 ann; B1; C1")
  stale = each(moves("ann A C"), made_from(chart, "ann A C"))
  expect merge(edit chart, moves("ann A B")) == :applied
  expect merge(edit chart, moves("ann B A")) == :applied
  expect merge(edit chart, stale) == :disputed
  expect merge(edit chart, made_from(chart, "ann A C")) == :applied
}

test "a move doesn't drag along a guest who has been linked since" {
  var chart = sketch(each("A2 ann; B1 bo; C2", "A2 ann bo; C2", "A2 ann; C2; - bo"))
  stale = each(moves("ann A C"), made_from(chart, "ann A C"))
  if each(true, false) { chart.link("bo", "ann") } else { chart.set_adult("bo", "ann") }
  expect merge(edit chart, stale) == :disputed
  expect merge(edit chart, made_from(chart, "ann A C")) == :applied
}

test "a guest who has never been moved follows a move that gives no version" {
  var chart = sketch("A2; - ann bo")
  stale = made_from(chart, "ann - A")
  if each(true, false) {
    chart.link("bo", "ann")
  } else {
    chart.add_guest("kid", Card { name: "Kid" }, :child_of("ann"))
  }

  expect merge(edit chart, stale) == :disputed
  expect merge(edit chart, moves("ann - A")) == :applied
}

test "replies, pins and other guests' moves don't make a move stale" {
  var chart = sketch("A3 ann+bo cy; B3")
  early = each(moves("ann A B"), made_from(chart, "ann A B"))
  for rsvp in [Rsvp.declined, :attending] { reply(edit chart, "ann", rsvp) }
  for is_pinned in [true, false] { chart.set_pinned("ann", is_pinned) }
  chart.link("ann", "bo")
  expect merge(edit chart, moves("cy A B")) == :applied
  expect merge(edit chart, early) == :applied
}

test "a deleted table's guests can be reseated without a version" {
  var chart = sketch("A1 ann; B1")
  chart.remove_table("A")
  expect merge(edit chart, moves("ann - B")) == :applied
}

test "a guest who has left ten tables needs a version, and remembers no more" {
  names = "ABCDEFGHIJKL".char_list()
  var chart = sketch(names.map(name => "{name}1").join(";") + " ann")
  for count in 0..11 {
    text = "ann {names[11 - count]} {names[10 - count]}"
    expect merge(edit chart, moves(text)) == if count < 10 { :applied } else { :disputed }
    if count == 10 { expect merge(edit chart, made_from(chart, text)) == :applied }
  }

  expect chart.guests["ann"].trail.tables.size == 10
}

// Merges suggested moves, and returns their outcome or their refusal's code.
fn take_suggestion(edit chart: Chart, suggested: [Move], kind: SuggestionKind) -> Text {
  before = copy chart
  outcome = merge_suggestion(edit chart, suggested, kind) catch refusal {
    expect chart == before
    return refusal.client_code()
  }

  outcome.name
}

fn take_repair(edit chart: Chart, repair: [Move]) -> Text {
  take_suggestion(edit chart, repair, :repair)
}

test "a repair that would be disputed is out of date, unless it's refused as any move would be" {
  var chart = sketch("A3 ann mom+kid<+tot<; B1; C2")
  repair = made_from(chart, "ann A B")
  (step, code) = each(
    (Step.move(:ann, :c), "out_of_date"),
    (Step.pin(:ann, true), "pinned"),
    (Step.answer(:ann, :declined), "not_attending"),
    (Step.fold(:b), "no_such_table"),
  )
  take_step(edit chart, step)
  expect take_repair(edit chart, repair) == code
}

test "a repair is out of date once those who waited have sat down" {
  var chart = sketch("A3 ann mom+kid<+tot<; B1")
  repair = made_from(chart, "ann A B")
  reply(edit chart, "tot", :declined)
  expect take_repair(edit chart, repair) == "out_of_date"
  expect show(chart) == "A ann mom kid; B"
}

test "a repair that seats one guest can't leave another that it moves waiting" {
  var chart = sketch("A1 ann bo cy; B1; C1 zed")
  expect take_repair(edit chart, moves("bo A B, cy A {each("C", "-")}")) == "out_of_date"
  expect take_repair(edit chart, moves("bo A B, cy A A")) == "applied"
}

test "a child whose adult has declined doesn't put a repair out of date" {
  var chart = sketch("A1 ann mom+dad+kid<; B3")
  repair = made_from(chart, "dad A B")
  reply(edit chart, "mom", :declined)
  expect take_repair(edit chart, repair) == "applied"
  expect show(chart) == "A ann; B dad (kid)"
}

test "a repair is applied after other changes, even if its table has come to overflow" {
  var chart = sketch("A3 ann mom+kid<+tot<; B1; - bo+cy")
  repair = made_from(chart, "ann A B")
  expect merge(edit chart, moves("bo - B")) == :applied
  expect take_repair(edit chart, repair) == "applied"
  expect show(chart) == "A mom kid tot; B ann (bo) (cy)"
}

test "a plan is refused as a repair is, and also once a guest whom it moves has a seat" {
  var chart = sketch("A1 ann bo; B1; C1; - cy")
  plan = made_from(chart, "bo A B")
  (step, code) = each(
    (Step.answer(:ann, :declined), "out_of_date"),
    (Step.move(:cy, :b), "out_of_date"),
    (Step.move(:bo, none), "out_of_date"),
    (Step.answer(:bo, :declined), "not_attending"),
    (Step.pin(:bo, true), "pinned"),
    (Step.fold(:b), "no_such_table"),
    (Step.move(:bo, :b), "already_done"),
    (Step.move(:cy, :c), "applied"),
  )
  take_step(edit chart, step)
  expect take_suggestion(edit chart, plan, :plan) == code
}

test "a plan doesn't move a guest who has sat down, even if it would seat someone else" {
  var chart = sketch("A1 ann bo; B2; - cy")
  suggested = made_from(chart, "bo A B, cy - B")
  reply(edit chart, "ann", :declined)
  expect take_suggestion(edit chart, suggested, :plan) == "out_of_date"
  expect take_suggestion(edit chart, suggested, :repair) == "applied"
}

// Whether the guest is where a relative or a link put them at some point in these charts. Being
// added to a table, or losing a table that's deleted, isn't a move.
fn was_moved(history: [Chart], id: GuestId) -> Bool {
  var is_moved = false
  for index in 1..history.size {
    was = history[index - 1].guests.get(id) else continue
    now = history[index].guests.get(id) else continue
    if was.table != now.table {
      is_moved = was.table is not some(at) or history[index].tables.has(at)
    }
  }

  is_moved
}

// After each step, tries a move of each guest from each chart so far, with and without a version.
fn expect_no_overwrites(steps: [Step]) {
  first = sketch("A4 mom+dad+kid<; B2 ann+bo; C2 cy; D9")
  var history: List<Chart> = [first]
  for edited in history_of(first, steps)[1..] {
    // The server never gives a deleted guest's id to a new one.
    added = edited.guests.keys().filter(id => not history[history.size - 1].guests.has(id))
    if history.any(earlier => added.any(id => earlier.guests.has(id))) { history.clear() }

    history.push(edited)
    for age, seen in history {
      for id, guest in seen.guests {
        for version in [some(guest.trail.version), none] {
          var chart = copy edited
          move = Move { guest: id, from: guest.table, to: "D", version }
          outcome = merge(edit chart, [move]) catch _ { continue }
          if age == history.size - 1 and version is not none { expect outcome == :applied }
          for other, now in chart.guests {
            if now.table != edited.guests[other].table {
              expect not was_moved(history[age..], other)
            }
          }
        }
      }
    }
  }
}

test "whichever old chart a move was made from, it overwrites no later move" (steps: List<Step>) {
  set_time_limit(120s)
  expect_no_overwrites(steps)
}

// Generated steps seldom bring a guest back to a table, so this tries every short history of two.
test "no four edits of two guests let an old move overwrite a later one" {
  choices: List<Step> = [
    :move(:ann, :b),
    :move(:ann, :c),
    :move(:ann, none),
    :move(:cy, none),
    :link(:cy, :ann),
    :unlink(:cy),
    :fold(:c),
  ]

  expect_no_overwrites(List.filled_by(4, _ => choices[each(0..7)]))
}

// Each member of the guest's group, and whether they can sit.
fn who_can_sit(chart: Chart, id: GuestId) -> Map<GuestId, Bool> {
  members = chart.guests.filter((_, guest) => guest.group == chart.guests[id].group)
  Map.of(members.keys(), member => (copy member, chart.can_sit(members[member])))
}

// The most that has happened to a guest since the first of some charts.
type News = nothing | group_changed | moved_or_joined

fn news_of(history: [Chart], id: GuestId) -> News {
  var news = News.nothing
  for index in 1..history.size {
    (before, after) = (history[index - 1], history[index])
    (was, now) = (who_can_sit(before, id), who_can_sit(after, id))
    if before.guests[id].table != after.guests[id].table
        or now.any((other, _) => not was.has(other)) {
      return :moved_or_joined
    }

    if was != now { news = :group_changed }
  }

  news
}

// `moves[0]` is made from the first of these charts, and any other is up to date.
fn expect_outcome(history: [Chart], moves: [Move]) {
  latest = history[history.size - 1]
  after = after_moves(latest, moves) catch _ { return }
  costs_a_seat = latest.guests.any((id, was) => was.is_seated and not after.guests[id].is_seated)
  expected: Outcome = match news_of(history, moves[0].guest) {
    _ if moves.all(move => latest.guests[move.guest].table == move.to) => :already_done
    :moved_or_joined => :disputed
    :group_changed if costs_a_seat => :disputed
    :group_changed | :nothing => :applied
  }

  var merged = copy latest
  expect merge(edit merged, moves) == expected
  expect merged == if expected is :applied { after } else { latest }
}

// Tries each guest's swaps, and their move to no table, from each chart on the way to the last.
fn expect_outcomes(steps: [Step]) {
  history = history_of(sketch("A4 mom+dad+kid<; B2 ann+bo; C2 cy"), steps)
  latest = history[history.size - 1]
  for age, seen in history {
    for id, guest in seen.guests {
      if not history[age..].all(chart => chart.guests.has(id)) { continue }
      move = Move { guest: id, from: guest.table, to: none, version: guest.trail.version }
      expect_outcome(history[age..], [move])
      for other, now in latest.guests {
        back = Move {
          guest: other,
          from: now.table,
          to: latest.guests[id].table,
          version: now.trail.version,
        }

        expect_outcome(history[age..], [Move { ..move, to: now.table }, back])
      }
    }
  }
}

test "a change in its group gets an old swap disputed just if it would cost a seat" (
  steps: List<Step>,
) {
  set_time_limit(120s)
  expect_outcomes(steps)
}

// Generated steps seldom undo a change, or make one that leaves a group as it was.
test "any three edits of a family get an old swap disputed just when they should" {
  choices: List<Step> = [
    :answer(:mom, :awaited),
    :answer(:mom, :declined),
    :answer(:mom, :attending),
    :answer(:kid, :declined),
    :adult(:kid, :dad),
    :adult(:kid, :cy),
    :adult(:kid, none),
    :unlink(:dad),
    :remove(:kid),
  ]

  expect_outcomes(List.filled_by(3, _ => choices[each(0..9)]))
}
