import random
import ./layout { Tie }

data Party { groups: List<Group>, rooms: List<Room> }

// There are about as many seats as guests, and some groups wait at a table that's too small.
fn random_party(seed: u64, group_count: Size, table_count: Size, wish_count: Size) -> Party {
  var rng = random.new(seed)
  rooms = List.filled_by(table_count, _ => {
    now = rng.below(max(5 * group_count / table_count + 2, 6)) - 1
    Room { now, expected: now - rng.below(3) }
  })

  var groups = List.filled_by(group_count, _ => {
    (size, at) = (1 + rng.below(4), Size(rng.below(table_count)))
    home = if rooms[at].now < size { some(at) } else { none }
    Group { size, expected: size + rng.below(2), home }
  })

  for _ in 0..wish_count {
    (one, other, apart) = (rng.below(group_count), rng.below(group_count), rng.below(2))
    tie = Tie { other: :table(rng.below(table_count)), together: 1 - apart, apart }
    if rng.below(4) == 0 {
      groups[one].ties.push(tie)
    } else {
      groups[one].ties.push(Tie { ..tie, other: :group(other) })
      if one != other { groups[other].ties.push(Tie { ..tie, other: :group(one) }) }
    }
  }

  Party { groups, rooms }
}

// Ranks a plan from scratch. The least is the best, and it's none if the plan isn't allowed.
fn Party.score(self, plan: [Size?]) -> (Int, Int, Int, Int)? {
  var rooms = copy @rooms, seated = 0, apart_broken = 0, met = 0
  for index, group in @groups {
    here = plan[index] else group.home else continue
    if plan[index] is not none { seated += group.size }
    rooms[here].now -= group.size
    rooms[here].expected -= group.expected
    for tie in group.ties {
      there = match tie.other {
        :table(at) => at
        :group(other) if other < index => continue
        :group(other) => plan[other] else @groups[other].home else continue
      }

      met += if here == there { tie.together } else { tie.apart }
      if here == there { apart_broken += tie.apart }
    }
  }

  if plan.any(to => to is some(at) and rooms[at].now < 0) { return none }
  (-seated, apart_broken, -met, rooms.sum(room => max(-room.expected, 0)))
}

fn Party.places(self) -> List<Size?> {
  List.filled_by(@rooms.size + 1, at => if at < @rooms.size { some(Size(at)) } else { none })
}

fn Party.best_score(self) -> (Int, Int, Int, Int)? {
  places = @places()
  List
    .filled_by(places.size.pow(@groups.size), number => number)
    .filter_map(number => {
      @score(List.filled_by(@groups.size, at => places[number / places.size.pow(at) % places.size]))
    })
    .min()
}

test "a small party gets the best plan, with no allowance of steps" (seed: u64) {
  for (group_count, table_count) in [(1, 1), (6, 2), (5, 3), (4, 6), (2, 20)] {
    party = random_party(seed, group_count, table_count, Int(seed % 12))
    found = find(party.groups, party.rooms, steps: 0)
    expect not found.is_cut_short and party.score(found.tables) == party.best_score()
  }
}

test "the largest parties that are promised the best plan get it, with 2,000 wishes" {
  (group_count, table_count) = each((6, 6), (3, 20))
  party = random_party(1, group_count, table_count, 2_000)
  expect not find(party.groups, party.rooms, steps: 0).is_cut_short
}

test "wherever the steps run out, a plan that isn't the best says that it was cut short" {
  party = random_party(u64(each(0..4)), 9, 3, 14)
  best = party.best_score()
  for steps in 0..4_000 by 50 {
    found = find(party.groups, party.rooms, steps)
    expect found.is_cut_short or party.score(found.tables) == best
  }

  found = find(party.groups, party.rooms)
  expect not found.is_cut_short and party.score(found.tables) == best
}

fn expect_no_better_neighbor(party: Party, steps: Int) {
  plan = find(party.groups, party.rooms, steps).tables
  score = party.score(plan) else panic("the plan isn't allowed")
  for one in 0..plan.size {
    for place in party.places() {
      var changed = copy plan
      changed[one] = place
      expect party.score(changed) is not some(rival) or rival >= score
    }

    for other in 0..one {
      var changed = copy plan
      changed.swap(one, other)
      expect party.score(changed) is not some(rival) or rival >= score
    }
  }
}

test "no change of one place, or exchange of two, betters a plan that's cut short" (seed: u64) {
  party = random_party(seed, 12 + Int(seed % 29), 3 + Int(seed % 18), Int(seed % 101))
  expect_no_better_neighbor(party, Int(seed % 5) * 1_000)
}

test "no change or exchange betters a plan for 200 groups, 20 tables and 100 wishes" {
  expect_no_better_neighbor(random_party(1, 200, 20, 100), each(0, steps_per_stage))
}

test "the largest party's plan leaves out no group that could be added" {
  party = random_party(u64(each(0..3)), 400, 200, 2_000)
  plan = find(party.groups, party.rooms, steps: 100_000).tables
  expect party.score(plan) is not none and plan.has(none)

  var free = party.rooms.map(room => room.now)
  for index, group in party.groups {
    free[plan[index] else group.home else continue] -= group.size
  }

  for index, group in party.groups {
    expect plan[index] is not none or free.all(seats => seats < group.size)
  }
}

// Groups of two to five who can fill every table of ten, with every wish met.
fn brimful_party(seed: u64, table_count: Size, wish_count: Size) -> Party {
  var rng = random.new(seed), seating = List<(Int, Int)>()
  for at in 0..table_count {
    sizes = ["55", "442", "433", "532", "3322", "4222"][rng.below(6)]
    for digit in sizes.bytes { seating.push((at, digit - '0')) }
  }

  rng.shuffle(edit seating)
  var groups = seating.map(((_, size)) => Group { size, expected: size }), made = 0
  while made < wish_count {
    (one, other, apart) = (rng.below(groups.size), rng.below(groups.size), made % 2)
    if one == other or Int(seating[one].0 != seating[other].0) != apart { continue }
    groups[one].ties.push(Tie { other: :group(other), together: 1 - apart, apart })
    groups[other].ties.push(Tie { other: :group(one), together: 1 - apart, apart })
    made += 1
  }

  Party { groups, rooms: List.filled(table_count, Room { now: 10, expected: 10 }) }
}

test "180 guests who only just fit are all seated, with no single guests to fill the gaps" {
  wish_count = each(0, 40)
  party = brimful_party(u64(each(0..6)), 18, wish_count)
  found = find(party.groups, party.rooms)
  expect party.score(found.tables) == (-180, 0, -wish_count, 0) and not found.is_cut_short
  expect find(party.groups, party.rooms) == found
}
