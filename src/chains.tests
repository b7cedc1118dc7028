import random

fn seated(at: Size, size: Int) -> Group {
  Group { table: at, size, seated: size, is_pinned: false }
}

fn waiting(at: Size, size: Int) -> Group { Group { table: at, size, seated: 0, is_pinned: false } }

test "a table that doesn't overflow, or a party with no free seat, has no chains" {
  expect find([seated(0, 2)], [0, 2], 0).chains.is_empty()
  expect find([seated(0, 2), waiting(0, 1), seated(1, 1)], [-1, 0], 0).chains.is_empty()
}

test "a chain passes through full tables" {
  // Each table has just one free seat, so each group takes the place of the next smaller.
  groups = [waiting(0, 4), seated(1, 3), seated(2, 2), seated(3, 1)]
  hops = List.filled_by(4, group => Hop { group, to: group + 1 })
  pinned = Group { ..seated(0, 1), is_pinned: true }
  expect find(groups + [pinned], [-4, 1, 1, 1, 1], 0).chains == [Chain { hops, cost: 10 }]
}

// How many guests wait at table 0 once each group is at its place in `tables`. Those who moved
// there sit first, and then each group that fits.
fn left_waiting(groups: [Group], seats: [Int], tables: [Int]) -> Int {
  var free = seats[0], queue = List<Group>(), left = 0
  for index, group in groups {
    if tables[index] != 0 { continue }
    free -= if group.table == 0 { group.seated } else { group.size }
    if group.table == 0 { queue.push(group) }
  }

  for group in queue {
    needed = group.size - group.seated
    if needed <= free { free -= needed } else { left += needed }
  }

  left
}

// Tries every arrangement that moves at most `most_hops` groups, and returns the fewest guests left
// waiting at table 0 with the least cost for it. Everyone who moves has to find a seat.
fn best_by_brute_force(groups: [Group], seats: [Int], most_hops: Int) -> (Int, Int) {
  var outcomes = List<(Int, Int)>()
  for arrangement in 0..seats.size.pow(groups.size) {
    var digits = arrangement, moved = 0, hops = 0, is_allowed = true, taken = 0
    var wanted = [0; 4], has_gained = [false; 4], tables = [0; 6]
    for index, group in groups {
      to = digits % seats.size
      tables[index] = to
      digits /= seats.size
      wanted[to] += group.size
      if to == 0 {
        taken += if group.table == 0 { group.seated } else { group.size }
      }

      if to == group.table { continue }
      moved += group.size + group.without_adult
      hops += 1
      has_gained[to] = true
      if group.is_pinned { is_allowed = false }
    }

    for at in 1..seats.size {
      if has_gained[at] and wanted[at] > seats[at] { is_allowed = false }
    }

    if is_allowed and hops <= most_hops and taken <= seats[0] {
      var broken = 0
      for index, group in groups {
        for Tie { other, kind } in group.ties {
          if index < other and (tables[index] == tables[other]) != (kind is :together) {
            broken += 1
          }
        }
      }

      outcomes.push((left_waiting(groups, seats, tables), moved + 4 * broken))
    }
  }

  outcomes.min() else panic("moving nobody is allowed")
}

// Adds the wish that two groups' tables meet.
fn tie(edit groups: List<Group>, one: Size, other: Size) {
  kind: Kind = if groups[one].table == groups[other].table { :together } else { :apart }
  groups[one].ties.push(Tie { other, kind })
  groups[other].ties.push(Tie { other: one, kind })
}

// Returns the groups, and each table's seats.
fn random_chart(edit rng: random.Rng, most_wishes: Size) -> (List<Group>, List<Int>) {
  var groups: List<Group> = [waiting(0, 1 + rng.below(4))]
  for _ in 0..5 {
    size = 1 + rng.below(4)
    groups.push(Group {
      table: rng.below(4),
      size,
      seated: if rng.below(5) == 0 { size - 1 } else { size },
      without_adult: Int(rng.below(8) == 0),
      is_pinned: rng.below(6) == 0,
    })
  }

  for _ in 0..rng.below(most_wishes + 1) {
    one = rng.below(6)
    tie(edit groups, one, (one + 1 + rng.below(5)) % 6)
  }

  most_spare = [2, 5][rng.below(2)]
  var seats = List.filled_by(4, _ => Int(rng.below(most_spare + 1)))
  for group in groups { seats[group.table] += group.seated }
  (groups, seats)
}

fn room_after(groups: [Group], seats: [Int], hops: [Hop]) -> List<Int> {
  var room = copy seats
  for index, group in groups {
    room[hops.first_where(hop => hop.group == index)?.to else group.table] -= group.size
  }

  room
}

fn waiting_after(groups: [Group], seats: [Int], hops: [Hop]) -> Int {
  var tables = groups.map(group => Int(group.table))
  for hop in hops { tables[hop.group] = hop.to }
  left_waiting(groups, seats, tables)
}

// How many guests the first chain leaves waiting at table 0, and its cost.
fn first_outcome(groups: [Group], seats: [Int], found: Found) -> (Int, Int) {
  first = found.chains.first() else Chain { hops: [], cost: 0 }
  (waiting_after(groups, seats, first.hops), first.cost)
}

test "the first chain is as good as any arrangement within four moves" (seed: u64) {
  var rng = random.new(seed)
  most_wishes = each(0, 8)
  for _ in 0..20 {
    (groups, seats) = random_chart(edit rng, most_wishes)
    (least_left, least_cost) = best_by_brute_force(groups, seats, 4)
    found = find(groups, room_after(groups, seats, []), 0)
    expect not found.is_cut_short
    expect found.chains.is_empty() == (least_cost == 0)
    expect first_outcome(groups, seats, found) == (least_left, least_cost)
    for chain in found.chains {
      after = room_after(groups, seats, chain.hops)
      expect waiting_after(groups, seats, chain.hops) == least_left
      expect chain.hops.all(hop => hop.to == 0 or after[hop.to] >= 0)
    }
  }
}

test "a search that runs out of steps says so, and still matches any two moves" (seed: u64) {
  var rng = random.new(seed)
  for _ in 0..10 {
    (groups, seats) = random_chart(edit rng, 8)
    (in_two, in_four) =
      (best_by_brute_force(groups, seats, 2), best_by_brute_force(groups, seats, 4))
    for steps in 0..300 by 7 {
      found = find(groups, room_after(groups, seats, []), 0, steps)
      outcome = first_outcome(groups, seats, found)
      expect in_four <= outcome <= in_two
      expect found.is_cut_short or outcome == in_four
    }
  }
}

test "with 200 guests, 20 tables and 100 wishes, the last two moves are tried too" {
  // Everyone has a friend, and all but the last pair have one who's pinned.
  var groups = List.filled_by(200, index => Group { ..seated(0, 1), is_pinned: index < 99 })
  for pinned in 0..99 { tie(edit groups, pinned, pinned + 99) }
  tie(edit groups, 198, 199)
  groups[99].seated = 0
  seats = List.filled_by(20, at => if at == 0 { 199 } else { 2 })
  found = find(groups, room_after(groups, seats, []), 0, steps: 0)
  expect found.is_cut_short
  expect first_outcome(groups, seats, found) == (0, 2)
}
