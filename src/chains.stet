// Searches for short chains of moves that relieve one table. It sees only numbers: tables and
// groups are positions in their lists.
//
// A chain moves a group out of the table. If that crowds the group's new table, it moves another
// out of there, perhaps back to the first, and so on until every table that gained guests has room.
import ./wish { Kind }

const max_hops = 4
const max_chains = 3

// Breaking a wish is as bad as moving this many guests.
const broken_wish_cost = 4

// Each length of chain gets its own allowance, so that the long ones are tried on a large chart
// too.
const steps_per_length = 3_000_000

// A wish that's met now, between one group and another.
pub data Tie { other: Size, kind: Kind }

pub data Group {
  table: Size,
  size: Int,               // the guests who need a seat
  seated: Int,             // those of them who have one
  without_adult: Int = 0,  // attending children who can't sit, but would change tables too
  is_pinned: Bool,
  ties: List<Tie> = [],
}

fn Group.attending(self) -> Int { @size + @without_adult }

pub data Hop { group: Size, to: Size }
pub data Chain { hops: List<Hop>, cost: Int }

// The chains all leave the same overflow, which is the least found, and the cheapest comes first.
pub data Found { chains: List<Chain>, is_cut_short: Bool }

type Search {
  groups: [Group],
  source: Size,
  movable: List<List<Size>>,  // each table's unpinned groups, largest first
  destinations: List<Size>,   // the tables, likeliest first
  unavoidable: Int,           // the overflow that would be left with every other table full
  empty_seats: Int,           // the source's, which are too few for any group that's waiting
  // The rest change as the search goes on.
  room: List<Int>,
  tables: List<Size>,  // where each group is
  hops: List<Hop> = [],
  target: Int,  // the most overflow that a chain may leave
  best: List<Chain> = [],
  steps_left: Int = 0,
}

// `room` is each table's seats less its guests, so it's negative for one that overflows.
pub fn find(groups: [Group], room: [Int], source: Size) -> Found {
  var movable = List.filled(room.size, List<Size>())
  for index, group in groups {
    if not group.is_pinned { movable[group.table].push(index) }
  }

  for edit indexes in movable {
    indexes.sort_by(index => (-groups[index].size, groups[index].seated))
  }

  var search = Search {
    groups,
    source,
    movable,
    destinations: List
      .filled_by(room.size, at => Size(at))
      .sorted_by(at => (at != source, -room[at])),
    unavoidable: max(-room[source] - room.sum(free => max(free, 0)), 0),
    empty_seats: room[source]
      + groups.sum(group => if group.table == source { group.size - group.seated } else { 0 }),
    room,
    tables: groups.map(group => group.table),
    target: -room[source] - 1,
  }

  var is_cut_short = false
  for length in 1..=max_hops {
    search.steps_left = steps_per_length
    search.extend(length)
    if search.steps_left <= 0 { is_cut_short = true }
  }

  Found { chains: search.best, is_cut_short }
}

fn Search.overflow(self, at: Size) -> Int { max(-@room[at], 0) }

fn Search.guests_moved(self) -> Int { @hops.sum(hop => @groups[hop.group].attending()) }

// allow(may-not-terminate): each call has one hop fewer left, and there are at most `max_hops`.
fn Search.extend(edit self, hops_left: Size) {
  crowded = @hops.first_where(hop => hop.to != @source and @room[hop.to] < 0)?.to
  if crowded is none { @consider() }
  from = crowded else @source
  if hops_left == 0 or @room[from] >= 0 or not @could_improve(from, hops_left) { return }

  for group in @candidates(from) {
    for index in 0..@destinations.size {
      to = @destinations[index]
      if @steps_left <= 0 { return }
      @steps_left -= 1
      if to == from { continue }

      // The last group has to fit.
      if hops_left == 1 and to != @source and @room[to] < @groups[group].size { continue }
      @hops.push(Hop { group, to })
      @shift(group, to)
      @extend(hops_left - 1)
      @shift(group, from)
      _ = @hops.pop()
    }
  }
}

fn Search.shift(edit self, group: Size, to: Size) {
  @room[@tables[group]] += @groups[group].size
  @room[to] -= @groups[group].size
  @tables[group] = to
}

// The groups that could leave a table. Of those that are alike and have no ties, one is enough.
fn Search.candidates(edit self, from: Size) -> List<Size> {
  @steps_left -= @movable[from].size
  var found = List<Size>(), shapes = List<(Int, Int, Int)>()
  for index in @movable[from] {
    if @tables[index] != from { continue }
    Group { size, seated, without_adult, ties, .. } = @groups[index]
    if ties.is_empty() {
      if shapes.has((size, seated, without_adult)) { continue }
      shapes.push((size, seated, without_adult))
    }

    found.push(index)
  }

  found
}

// Whether a chain that goes on by relieving `from` could be among the best.
fn Search.could_improve(self, from: Size, hops_left: Int) -> Bool {
  largest = @movable[@source].first() else return false
  (hops_from_source, elsewhere) = if from == @source {
    (hops_left, 0)
  } else {
    (hops_left - 1, @overflow(from))
  }

  least_left = max(@overflow(@source) - hops_from_source * @groups[largest].size, @unavoidable)
  if least_left != @target { return least_left < @target }
  not @is_outdone(@guests_moved() + elsewhere + max(@overflow(@source) - @target, 0))
}

// A chain isn't worth offering if one that costs no more moves just some of the same groups.
fn Search.is_outdone(self, cost: Int) -> Bool {
  if @best.size == max_chains and @best.all(chain => chain.cost <= cost) { return true }
  @best.any(chain => chain.cost <= cost and moves_all_of(@hops, chain.hops))
}

fn moves_all_of(hops: [Hop], part: [Hop]) -> Bool {
  part.all(wanted => hops.any(hop => hop.group == wanted.group))
}

// Keeps the current chain, if it's among the best so far.
fn Search.consider(edit self) {
  left = @overflow(@source)
  if left > @target or (left > 0 and not @seats_newcomers()) { return }
  if left < @target {
    @target = left
    @best.clear()
  }

  @steps_left -= @hops.sum(hop => @groups[hop.group].ties.size)
  cost = @guests_moved() + broken_wish_cost * @broken_ties()
  if @is_outdone(cost) { return }
  chain = Chain { hops: @hops, cost }
  @best.retain(other => other.cost < cost or not moves_all_of(other.hops, chain.hops))
  @best.push(chain)
  @best.sort_by(kept => kept.cost)
  @best.truncate(max_chains)
}

// While the source still overflows, guests may only move there to seats that are really empty.
fn Search.seats_newcomers(self) -> Bool {
  var empty = @empty_seats
  for hop in @hops {
    group = @groups[hop.group]
    if group.table == @source { empty += group.seated }
    if hop.to == @source { empty -= group.size }
  }

  empty >= 0
}

fn Search.broken_ties(self) -> Int {
  @hops.sum(hop => @groups[hop.group].ties.count(tie => {
    // A tie between two groups that have both moved is counted from one end.
    is_counted = @tables[tie.other] == @groups[tie.other].table or hop.group < tie.other
    is_counted and not wish.is_met(tie.kind, @tables[tie.other] == hop.to)
  }))
}
