// Wishes about who sits together or apart. They guide repairs and plans, but never block a move.
import json { Json }
import ./chart as charts { Chart, GuestId, TableId }

pub type Kind = together | apart
pub type Note = Text where it.size <= 1_000
pub data Wish { author: Text, kind: Kind, first: GuestId, second: GuestId, note: Note = "" }

pub table is_met(kind: Kind, share_a_table: Bool) -> Bool {
  :together | true  => true
  :apart    | false => true
  _         | _     => false
}

// A wish is pending while one of its guests isn't coming or has no table.
pub type Standing = met | broken | pending

pub fn Wish.standing(self, chart: Chart) -> Standing {
  (first, second) = (chart.guests[@first], chart.guests[@second])
  if first.table is none or second.table is none { return :pending }
  if not chart.can_sit(first) or not chart.can_sit(second) { return :pending }
  if is_met(@kind, first.table == second.table) { :met } else { :broken }
}

pub data WishCounts is Json { met: Int = 0, broken: Int = 0 }

// These count each wish that has a guest at the table once, unless it's pending, and no other.
pub spec fn WishCounts.are_for(self, at: TableId, chart: Chart, wishes: [(Text, Wish)]) -> Bool {
  @met == wishes.count(((_, wish)) => wish.stands_at(at, chart, :met))
    and @broken == wishes.count(((_, wish)) => wish.stands_at(at, chart, :broken))
}

spec fn Wish.stands_at(self, at: TableId, chart: Chart, standing: Standing) -> Bool {
  chart.guests.get(@first) is some(first)
    and chart.guests.get(@second) is some(second)
    and (first.table == at or second.table == at)
    and @standing(chart) == standing
}

pub fn counts_by_table(chart: Chart, wishes: [(Text, Wish)]) -> Map<TableId, WishCounts> {
  claim every at, _ in chart.tables {
    result.get(at) is some(counted) and counted.are_for(at, chart, wishes)
  }

  var counts = Map.of(chart.tables.keys(), at => (copy at, WishCounts {}))
  for done, (_, wish) in wishes {
    invariant every at, _ in chart.tables {
      counts.get(at) is some(counted) and counted.are_for(at, chart, wishes[..done])
    }

    (first, second) = (chart.guests[wish.first].table, chart.guests[wish.second].table)
    standing = wish.standing(chart)
    if first is some(at) { counts[at].add(standing) }
    if second is some(at) and second != first { counts[at].add(standing) }
  }

  counts
}

fn WishCounts.add(edit self, standing: Standing) {
  match standing {
    :met => @met += 1
    :broken => @broken += 1
    :pending => {}
  }
}

// What a wish would keep together or apart: two groups, or else two guests of one group.
type Pair = groups(Int, Int) | guests(GuestId, GuestId)

// It's the same whichever guest the wish names first.
fn Wish.pair(self, chart: Chart) -> Pair {
  (first, second) = (chart.guests[@first].group, chart.guests[@second].group)
  if first != second { return :groups(min(first, second), max(first, second)) }
  if Str(@first) < Str(@second) { :guests(@first, @second) } else { :guests(@second, @first) }
}

// The ids of wishes that want the same pair both together and apart.
pub data Clash is Json { together: List<Text> = [], apart: List<Text> = [] }

pub fn clashes(chart: Chart, wishes: [(Text, Wish)]) -> List<Clash> {
  var by_pair = Map<Pair, Clash>()
  for (id, wish) in wishes {
    edit clash = by_pair.get_or_insert(wish.pair(chart), Clash {})
    match wish.kind {
      :together => clash.together.push(id)
      :apart => clash.apart.push(id)
    }
  }

  by_pair.values().filter(clash => not clash.together.is_empty() and not clash.apart.is_empty())
}
