// Suggests repairs for a table that overflows. chains.stet proposes them, and each is then tried
// on a copy of the chart, by the same code that takes a posted repair.
import format { Flat }
import json { Json }
import ./chains { Group, Tie }
import ./chart as charts { Chart, GuestId, Move, TableId }
import ./merge
import ./suggestion
import ./wish as wishing { Wish }

// A move as it's suggested, with the mark that tells `POST /moves` that it's part of a repair.
pub data RepairMove { move: Flat<Move>, repair: Bool = true }

fn mark(moves: [Move]) -> List<RepairMove> { moves.map(move => RepairMove { move: Flat(move) }) }

pub data Repair is Json {
  moves: List<RepairMove>,
  disturbed: List<GuestId>,  // every attending guest who would change tables
  overflow_left: Int,
  broken_wishes: List<Text>,
}

fn Repair.unmarked(self) -> List<Move> { @moves.map(marked => marked.move.value) }

pub data Repairs is Json { overflow: Int, repairs: List<Repair>, search_cut_short: Bool }

spec fn harms_nobody(before: Chart, after: Chart) -> Bool {
  every id, was in before.guests {
    after.guests.get(id) is some(now)
      and if was.is_pinned { now.table == was.table }
      and if was.is_seated { now.is_seated }
      and if was.adult is some(adult) { after.guests.get(adult)?.table == now.table }
  }
}

pub fn suggest(chart: Chart, wishes: [(Text, Wish)], at: TableId) -> Repairs {
  // These hold because `suggestion.try_out` checks each repair, and not because the search is
  // proved.
  claim if succeeds {
    every repair in result.repairs {
      merge.after_moves(chart, repair.unmarked()) returns after and harms_nobody(chart, after)
    }
  }

  claim if succeeds {
    every repair in result.repairs { merge.applies_as(:repair, chart, repair.unmarked()) }
  }

  _ = chart.find_table(at)
  (groups, leaders) = groups_at_tables(chart, wishes)
  var room: List<Int> = chart.tables.map((_, found) => Int(found.seats))
  for group in groups { room[group.table] -= group.size }

  found = chains.find(groups, room, chart.table_position(at))
  repairs = found.chains.map(chain => {
    moves = chain.hops.map(
      hop => suggestion.move_group(chart, leaders[hop.group], chart.tables.key_at(hop.to))
    )
    describe(chart, wishes, at, moves)
  })

  Repairs { overflow: chart.overflow(at), repairs, search_cut_short: found.is_cut_short }
}

// Returns the groups that need seats at some table, and a guest to name each by.
fn groups_at_tables(chart: Chart, wishes: [(Text, Wish)]) -> (List<Group>, List<GuestId>) {
  var groups = Map<Int, Group>(), leaders = List<GuestId>()
  for id, guest in chart.guests {
    at = guest.table else continue
    if not chart.can_sit(guest) { continue }
    if not groups.has(guest.group) {
      members = chart.guests.filter((_, other) => other.group == guest.group)
      groups[guest.group] = Group {
        table: chart.table_position(at),
        size: 0,
        seated: 0,
        without_adult: members.count(
          (_, other) => other.is_attending() and not chart.can_sit(other)
        ),
        is_pinned: members.any((_, other) => other.is_pinned),
      }

      leaders.push(id)
    }

    groups[guest.group].size += 1
    if guest.is_seated { groups[guest.group].seated += 1 }
  }

  // A group's turn comes with its first guest who has no seat, even a child who can't take one.
  for turn, guest in reverse chart.guests.values() {
    if guest.is_attending() and not guest.is_seated and groups.has(guest.group) {
      groups[guest.group].turn = turn
    }
  }

  for (_, wish) in wishes {
    (first, second) = (chart.guests[wish.first].group, chart.guests[wish.second].group)
    if first == second or wish.standing(chart) is not :met { continue }
    for (one, other) in [(first, second), (second, first)] {
      position = groups.position(other) else panic("a met wish's guests need seats")
      groups[one].ties.push(Tie { other: position, kind: wish.kind })
    }
  }

  (groups.values(), leaders)
}

fn describe(chart: Chart, wishes: [(Text, Wish)], at: TableId, moves: [Move]) -> Repair {
  claim merge.after_moves(chart, result.unmarked()) returns made and harms_nobody(chart, made)
  claim merge.applies_as(:repair, chart, result.unmarked())

  after = suggestion.try_out(chart, moves, :repair)
  disturbed = chart.guests.filter(
    (id, guest) => guest.is_attending() and after.guests[id].table != guest.table
  )
  broken =
    wishes.filter(((_, wish)) => wish.standing(chart) is :met and wish.standing(after) is :broken)
  Repair {
    moves: mark(moves),
    disturbed: disturbed.keys(),
    overflow_left: after.overflow(at),
    broken_wishes: broken.map(((id, _)) => copy id),
  }
}
