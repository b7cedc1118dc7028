// Suggests a plan that seats the guests who have no seat. placing.stet proposes it, and it's then
// tried on a copy of the chart, by the same code that takes a posted plan.
import format { Flat }
import json { Json }
import ./chart as charts { Chart, Guest, GuestId, Move, TableId }
import ./layout { End, Group, Room, Tie }
import ./merge
import ./placing
import ./suggestion
import ./wish as wishing { Kind, Wish }

// A move as it's suggested, with the mark that tells `POST /moves` that it's part of a plan.
pub data PlanMove { move: Flat<Move>, plan: Bool = true }

fn mark(moves: [Move]) -> List<PlanMove> { moves.map(move => PlanMove { move: Flat(move) }) }

pub data NamedGuest { id: GuestId, name: Text }

// The guests who would gain a seat at one table.
pub data Gain { id: TableId, name: Text, guests: List<NamedGuest> }

pub type Why = adult | pinned | group_seated | no_room
pub data LeftGuest { id: GuestId, name: Text, why: Why }

pub data Plan is Json {
  moves: List<PlanMove>,
  tables: List<Gain>,
  left: List<LeftGuest>,
  broken_wishes: List<Text>,
  search_cut_short: Bool,
}

fn Plan.unmarked(self) -> List<Move> { @moves.map(marked => marked.move.value) }

// Everyone who gains a seat is listed at their table, and nobody else is listed.
spec fn lists_gains(listed: [Gain], before: Chart, after: Chart) -> Bool {
  every gain in listed {
    every guest in gain.guests { gains_seat_at(before, after, guest.id, gain.id) }
  }
    and every id, now in after.guests {
      if now.table is some(at) and gains_seat_at(before, after, id, at) {
        any gain in listed { gain.id == at and gain.guests.any(guest => guest.id == id) }
      }
    }
}

spec fn gains_seat_at(before: Chart, after: Chart, id: GuestId, at: TableId) -> Bool {
  before.guests.get(id)?.is_seated == false
    and after.guests.get(id) is some(now)
    and now.is_seated
    and now.table == at
}

pub fn suggest(chart: Chart, wishes: [(Text, Wish)]) -> Plan {
  // This holds because `suggestion.try_out` checks the plan, and not because the search is proved.
  claim result.moves.is_empty() or merge.applies_as(:plan, chart, result.unmarked())

  // A plan seats exactly the guests that it lists, where it lists them.
  claim if result.moves.is_empty() {
    lists_gains(result.tables, chart, chart)
  } else {
    merge.after_moves(chart, result.unmarked()) returns after
      and lists_gains(result.tables, chart, after)
  }

  leaders = leaders_to_place(chart)
  found = placing.find(groups_to_place(chart, leaders, wishes), rooms_without(chart, leaders))

  var moves = List<Move>()
  for group, leader in leaders.values() {
    to = chart.tables.key_at(found.tables[group] else continue)
    moves.push(suggestion.move_group(chart, leader, to))
  }

  describe(chart, wishes, moves, found.is_cut_short)
}

// Why no plan may seat this attending guest, if there's a reason.
fn obstacle(chart: Chart, guest: Guest) -> Why? {
  if not chart.can_sit(guest) {
    :adult
  } else if chart.guests.any((_, other) => other.group == guest.group and other.is_pinned) {
    :pinned
  } else if chart.guests.any((_, other) => other.group == guest.group and other.is_seated) {
    :group_seated
  } else {
    none
  }
}

// The groups that may be placed, by number, and a guest to name each by.
fn leaders_to_place(chart: Chart) -> Map<Int, GuestId> {
  var leaders = Map<Int, GuestId>()
  for id, guest in chart.guests {
    if guest.is_attending() and not leaders.has(guest.group) and obstacle(chart, guest) is none {
      leaders[guest.group] = id
    }
  }

  leaders
}

// Whether the guest could sit if every awaited guest accepted.
fn is_expected(chart: Chart, guest: Guest) -> Bool {
  guest.card.reply is not :declined
    and (guest.adult is not some(adult) or chart.guests[adult].card.reply is not :declined)
}

// The room that each table would have if those groups all left.
fn rooms_without(chart: Chart, leaders: Map<Int, GuestId>) -> List<Room> {
  var rooms = chart.tables.map((_, found) => Room { now: found.seats, expected: found.seats })
  for _, guest in chart.guests {
    if leaders.has(guest.group) { continue }
    edit room = rooms[chart.table_position(guest.table else continue)]
    if chart.can_sit(guest) { room.now -= 1 }
    if is_expected(chart, guest) { room.expected -= 1 }
  }

  rooms
}

fn groups_to_place(
  chart: Chart,
  leaders: Map<Int, GuestId>,
  wishes: [(Text, Wish)],
) -> List<Group> {
  var groups = leaders.map((number, leader) => Group {
    size: chart.guests.count((_, guest) => guest.group == number and chart.can_sit(guest)),
    expected: chart.guests.count((_, guest) => guest.group == number and is_expected(chart, guest)),
    home: chart.guests[leader].table.map(at => chart.table_position(at)),
  })

  for (_, wish) in wishes {
    first = end_at(chart, leaders, wish.first) else continue
    second = end_at(chart, leaders, wish.second) else continue
    if first is :group(group) { add_wish(edit groups[group].ties, second, wish.kind) }
    if second is :group(group) and second != first {
      add_wish(edit groups[group].ties, first, wish.kind)
    }
  }

  // The search draws ties by their positions, which mustn't depend on when the wishes were made.
  for edit group in groups { group.ties.sort_by(tie => tie.other.rank()) }

  groups
}

// This is none if the guest's wishes are pending, whatever the plan.
fn end_at(chart: Chart, leaders: Map<Int, GuestId>, id: GuestId) -> End? {
  guest = chart.guests[id]
  if not chart.can_sit(guest) { return none }
  if leaders.position(guest.group) is some(group) { return :group(group) }
  :table(chart.table_position(try guest.table))
}

fn add_wish(edit ties: List<Tie>, other: End, kind: Kind) {
  index = ties.find_where(tie => tie.other == other) else ties.size
  if index == ties.size { ties.push(Tie { other }) }
  match kind {
    :together => ties[index].together += 1
    :apart => ties[index].apart += 1
  }
}

fn describe(chart: Chart, wishes: [(Text, Wish)], moves: [Move], search_cut_short: Bool) -> Plan {
  claim result.unmarked() == moves
  claim moves.is_empty() or merge.applies_as(:plan, chart, moves)
  claim if moves.is_empty() {
    lists_gains(result.tables, chart, chart)
  } else {
    merge.after_moves(chart, moves) returns made and lists_gains(result.tables, chart, made)
  }

  after = if moves.is_empty() { copy chart } else { suggestion.try_out(chart, moves, :plan) }
  left = after.guests.filter((_, guest) => guest.is_attending() and not guest.is_seated)
  broken = wishes.filter(
    ((_, wish)) => wish.standing(after) is :broken and wish.standing(chart) is not :broken
  )

  Plan {
    moves: mark(moves),
    tables: gains(chart, after),
    left: left.map((id, guest) => LeftGuest {
      id,
      name: guest.card.name,
      why: obstacle(chart, guest) else :no_room,
    }),
    broken_wishes: broken.map(((id, _)) => copy id),
    search_cut_short,
  }
}

fn gains(before: Chart, after: Chart) -> List<Gain> {
  claim lists_gains(result, before, after)

  after.tables.keys()
    .map(at => gain_at(before, after, at))
    .filter(gain => not gain.guests.is_empty())
}

fn gain_at(before: Chart, after: Chart, at: TableId) -> Gain {
  claim result.id == at
  claim every guest in result.guests { gains_seat_at(before, after, guest.id, at) }
  claim every id, _ in after.guests {
    if gains_seat_at(before, after, id, at) { result.guests.any(guest => guest.id == id) }
  }

  gainers =
    after.guests.filter((id, now) => now.sits_at(at) and before.guests.get(id)?.is_seated == false)
  Gain {
    id: at,
    name: after.tables[at].name,
    guests: gainers.map((id, guest) => NamedGuest { id, name: guest.card.name }),
  }
}
