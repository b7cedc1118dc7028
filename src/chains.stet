// Searches for short chains of moves that seat the guests who wait at one table. It sees only
// numbers: tables and groups are positions in their lists.
//
// A chain starts by moving a group out of that table, the source. Another move is only of use if it
// mends a wish that the chain breaks, relieves a table that the chain crowds, or relieves the
// source further. So the search takes those groups in turn, and tries each at every other table.
// After that the group stays where it is, so that no set of moves is tried twice.
//
// That relies on how a chart gives out seats, to each waiting group in turn if it fits. So one more
// empty seat, or one group fewer in the queue, never leaves more guests waiting.
import ./wish { Kind }

const max_hops = 4
const max_chains = 3

// Breaking a wish is as bad as moving this many guests.
const broken_wish_cost = 4

// Each length of chain gets its own allowance, so that the long ones are tried on a large chart
// too.
const steps_per_length = 3_000_000

// A wish that's met now, between one group and another.
pub data Tie { other: Size, kind: Kind }

pub data Group {
  table: Size,
  size: Int,               // the guests who need a seat
  seated: Int,             // those of them who have one
  without_adult: Int = 0,  // attending children who can't sit, but would change tables too
  turn: Int = 0,           // Of a table's waiting groups, the lowest is offered seats first.
  is_pinned: Bool,
  ties: List<Tie> = [],
}

fn Group.attending(self) -> Int { @size + @without_adult }

fn Group.waiting(self) -> Int { @size - @seated }

// The largest groups come first, and those that are alike come next to each other.
fn Group.rank(self) -> (Int, Int, Int, Int) { (-@size, @seated, @without_adult, @ties.size) }

pub data Hop { group: Size, to: Size }
pub data Chain { hops: List<Hop>, cost: Int }

// The chains all seat as many guests, which is the most found, and the cheapest comes first.
pub data Found { chains: List<Chain>, is_cut_short: Bool }

type Search {
  groups: [Group],
  source: Size,
  movable: List<List<Size>>,  // each table's unpinned groups, largest first
  destinations: List<Size>,   // the source, the others from the emptiest, and the source again
  unavoidable: Int,           // the overflow that would be left with every other table full
  fewest_waiting: List<Int>,  // for each overflow, the fewest guests that it could leave waiting
  places: List<Size?>,        // each group's position in `queue`
  // The rest change as the search goes on.
  room: List<Int>,
  queue: List<Int>,          // the seats that the source's groups wait for, in turn, or 0 once gone
  queued: Int,               // their total
  decided: List<Size?>,      // each group's table, once it's known to move or to stay
  staying: List<Size> = [],  // the unpinned groups that stay, in the order that was decided
  hops: List<Hop> = [],
  target: Int = 0,  // the most guests that a chain may leave waiting
  best: List<Chain> = [],
  steps_left: Int = 0,
}

// `room` is each table's seats less its guests, so it's negative for one that overflows.
pub fn find(groups: [Group], room: [Int], source: Size, steps: Int = steps_per_length) -> Found {
  var movable = List.filled(room.size, List<Size>())
  for index, group in groups {
    if not group.is_pinned { movable[group.table].push(index) }
  }

  for edit indexes in movable { indexes.sort_by(index => groups[index].rank()) }

  in_turn = List
    .filled_by(groups.size, index => Size(index))
    .filter(index => groups[index].table == source and groups[index].waiting() > 0)
    .sorted_by(index => groups[index].turn)
  queue = in_turn.map(index => groups[index].waiting())

  tables = List.filled_by(room.size, at => Size(at))
  var search = Search {
    groups,
    source,
    movable,
    destinations: tables.sorted_by(at => (at != source, -room[at])) + [source],
    unavoidable: max(-room[source] - room.sum(free => max(free, 0)), 0),
    fewest_waiting: round_up_to_groups(queue),
    places: List.filled_by(groups.size, index => in_turn.find(index)),
    room,
    queue,
    queued: queue.sum(),
    decided: groups.map(group => if group.is_pinned { some(group.table) } else { none }),
  }

  search.target = search.left_waiting() - 1

  var is_cut_short = false
  for length in 1..=max_hops {
    is_unlimited = length <= 2 and is_ordinary_size(groups, room.size)
    search.steps_left = if is_unlimited { Int.max_value() } else { steps }
    search.extend(length, 0)
    if search.steps_left <= 0 { is_cut_short = true }
  }

  Found { chains: search.best, is_cut_short }
}

// Up to this size, every chain of one or two hops is tried. A wish is a tie at each of its ends.
fn is_ordinary_size(groups: [Group], table_count: Int) -> Bool {
  groups.size <= 200 and table_count <= 20 and groups.sum(group => group.ties.size) / 2 <= 100
}

// Rounds each number, from 0 to the total of `sizes`, up to the nearest total of some of them.
fn round_up_to_groups(sizes: [Int]) -> List<Int> {
  all = sizes.sum()
  var rounded = List.filled_by(all + 1, number => if number == 0 { 0 } else { all })
  for size in sizes {
    for number in reverse 1..rounded.size {
      rounded[number] = min(rounded[number], rounded[max(number - size, 0)] + size)
    }
  }

  rounded
}

fn Search.overflow(self, at: Size) -> Int { max(-@room[at], 0) }

// The source's seats that are left for its queue. It's negative if those who move there don't fit.
fn Search.empty_seats(self) -> Int { @room[@source] + @queued }

// How many guests the current chain leaves waiting at the source.
fn Search.left_waiting(edit self) -> Int {
  var empty = @empty_seats(), left = @queued
  for needed in @queue {
    if empty <= 0 { break }
    @steps_left -= 1
    if needed <= empty {
      empty -= needed
      left -= needed
    }
  }

  left
}

// Whether moving one group is as good as moving the other. If they wait with a third between them,
// it matters which of them leaves the queue.
fn Search.are_alike(self, one: Size, other: Size) -> Bool {
  if @places[one] is some(here) and @places[other] is some(there) and (here - there).abs() > 1 {
    return false
  }

  @groups[one].ties.is_empty() and @groups[one].rank() == @groups[other].rank()
}

// Tries the current chain, and those that add to it. `cost_so_far` counts its guests, and the
// wishes that it breaks between groups whose tables are decided.
// allow(may-not-terminate): each hop leaves one fewer, and there are at most `max_hops`.
fn Search.extend(edit self, hops_left: Size, cost_so_far: Int) {
  if not @could_improve(hops_left, cost_so_far) { return }
  stayed_before = @staying.size
  var cost = cost_so_far
  for index in 0..@hops.size {
    Hop { group, to } = @hops[index]
    @steps_left -= @groups[group].ties.size
    for at in 0..@groups[group].ties.size {
      Tie { other, kind } = @groups[group].ties[at]
      if @decided[other] is none and not wish.is_met(kind, @groups[other].table == to) {
        @try_moving(other, hops_left, cost)
        cost += @stay(other)
      }
    }
  }

  // Every wish that the chain breaks has now been counted.
  crowded = @hops.first_where(hop => @is_crowded(hop.to))?.to
  if crowded is none { @consider(cost) }
  if hops_left > 0 { @relieve(crowded else @source, hops_left, cost) }

  for group in @staying[stayed_before..] { @decided[group] = none }
  @staying.truncate(stayed_before)
}

// Whether a table that guests move to is too full. The source is allowed to be.
fn Search.is_crowded(self, at: Size) -> Bool { at != @source and @room[at] < 0 }

// Tries moving each group out of a table that overflows. Of those that are alike, one is enough.
// allow(may-not-terminate): see `extend`.
fn Search.relieve(edit self, from: Size, hops_left: Size, cost_so_far: Int) {
  if @room[from] >= 0 { return }
  var cost = cost_so_far, previous: Size? = none
  for index in 0..@movable[from].size {
    group = @movable[from][index]
    @steps_left -= 1
    if @decided[group] is not none { continue }
    if not (previous is some(other) and @are_alike(group, other)) {
      if not @could_improve(hops_left, cost) { return }
      @try_moving(group, hops_left, cost)
    }

    cost += @stay(group)
    previous = group
  }
}

// allow(may-not-terminate): see `extend`.
fn Search.try_moving(edit self, group: Size, hops_left: Size, cost_so_far: Int) {
  if hops_left == 0 { return }
  Group { table: from, size, .. } = @groups[group]
  cost = cost_so_far + @groups[group].attending()

  // A swap is the likeliest way to relieve a table, so the source comes first. A group that moves
  // just for a wish tries it last, and so takes a seat there only if no other table is as good.
  first = if @room[from] < 0 { 0 } else { 1 }
  @room[from] += size
  @add_to_queue(group, -@groups[group].waiting())
  if @could_improve(hops_left - 1, cost + @cost_of_leaving(group, hops_left - 1)) {
    for index in first..first + @room.size {
      to = @destinations[index]
      if @steps_left <= 0 { break }
      @steps_left -= 1
      if to == from { continue }

      // The last group has to fit.
      if hops_left == 1 and to != @source and @room[to] < size { continue }
      @hops.push(Hop { group, to })
      @room[to] -= size
      @extend(hops_left - 1, cost + @decide(group, to))
      @room[to] += size
      _ = @hops.pop()
    }
  }

  @room[from] -= size
  @add_to_queue(group, @groups[group].waiting())
  @decided[group] = none
}

fn Search.add_to_queue(edit self, group: Size, guests: Int) {
  place = @places[group] else return
  @queue[place] += guests
  @queued += guests
}

// The cost of the wishes that a group breaks wherever it goes, with friends who can't follow.
fn Search.cost_of_leaving(edit self, group: Size, hops_left: Size) -> Int {
  @steps_left -= @groups[group].ties.size
  broken_wish_cost * @groups[group].ties.count(tie => {
    is_left_behind = if @decided[tie.other] is some(at) {
      at == @groups[group].table
    } else {
      hops_left == 0
    }

    tie.kind is :together and is_left_behind
  })
}

// Returns the cost of the wishes that this breaks with the groups that were decided earlier.
fn Search.decide(edit self, group: Size, at: Size) -> Int {
  @decided[group] = at
  @steps_left -= @groups[group].ties.size
  broken_wish_cost * @groups[group].ties.count(
    tie => @decided[tie.other] is some(there) and not wish.is_met(tie.kind, there == at)
  )
}

fn Search.stay(edit self, group: Size) -> Int {
  @staying.push(group)
  @decide(group, @groups[group].table)
}

// Whether the current chain could be among the best, with up to `hops_left` more.
fn Search.could_improve(edit self, hops_left: Int, cost: Int) -> Bool {
  if @steps_left <= 0 { return false }
  @steps_left -= 1
  largest = @movable[@source].first() else return false

  // Each crowded table takes a hop to relieve.
  var hops_from_source = hops_left, elsewhere = 0
  for index, hop in @hops {
    if @is_crowded(hop.to) and @hops[..index].all(earlier => earlier.to != hop.to) {
      hops_from_source -= 1
      elsewhere += @overflow(hop.to)
    }
  }

  if hops_from_source < 0 { return false }
  least_overflow = max(@overflow(@source) - hops_from_source * @groups[largest].size, @unavoidable)
  if least_overflow > @target { return false }

  // Groups wait whole. Once no more can leave the source, the order of its queue says which.
  var least_left = @fewest_waiting[least_overflow]
  if hops_from_source == 0 and least_left <= @target {
    least_left = max(least_left, @left_waiting())
  }

  if least_left != @target { return least_left < @target }
  not @is_outdone(cost + elsewhere + max(@overflow(@source) - @target, 0))
}

// A chain isn't worth offering if one that costs no more moves just some of the same groups.
fn Search.is_outdone(self, cost: Int) -> Bool {
  if @best.size == max_chains and @best.all(chain => chain.cost <= cost) { return true }
  @best.any(chain => chain.cost <= cost and moves_all_of(@hops, chain.hops))
}

fn moves_all_of(hops: [Hop], part: [Hop]) -> Bool {
  part.all(wanted => hops.any(hop => hop.group == wanted.group))
}

// Keeps the current chain, if it's among the best so far.
fn Search.consider(edit self, cost: Int) {
  left = @left_waiting()
  if left > @target or @empty_seats() < 0 { return }
  if left < @target {
    @target = left
    @best.clear()
  }

  if @is_outdone(cost) { return }
  chain = Chain { hops: @hops, cost }
  @best.retain(other => other.cost < cost or not moves_all_of(other.hops, chain.hops))
  @best.push(chain)
  @best.sort_by(kept => kept.cost)
  @best.truncate(max_chains)
}
