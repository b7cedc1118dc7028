// A plan in the making: where each group is so far, and what that costs. It sees only numbers:
// tables and groups are positions in their lists.

// What's wrong with a plan. Costs are compared field by field, in this order.
pub data Cost {
  left_out: Int = 0,      // guests
  apart_broken: Int = 0,  // wishes
  unmet: Int = 0,         // wishes of either kind that are broken or pending
  overflow: Int = 0,      // the seats that would be missing if every awaited guest accepted
}

pub Cost is Ordered

fn Cost.add(edit self, other: Cost, sign: Int) {
  @left_out += sign * other.left_out
  @apart_broken += sign * other.apart_broken
  @unmet += sign * other.unmet
  @overflow += sign * other.overflow
}

// The other end of a wish: a group that may be placed, or someone who stays at a table.
pub type End = group(Size) | table(Size)

pub fn End.rank(self) -> (Int, Size) {
  match self {
    :group(group) => (0, group)
    :table(at) => (1, at)
  }
}

// How many wishes of each kind a group has with one end, which may be the group itself.
pub data Tie { other: End, together: Int = 0, apart: Int = 0 }

// A group that the plan may place.
pub data Group {
  size: Int,           // the guests who need a seat
  expected: Int,       // those who would, if every awaited guest accepted
  home: Size? = none,  // the table where it waits for room, and stays if it's left out
  ties: List<Tie> = [],
}

// A table's seats less its guests, so each is negative if the table overflows.
pub data Room { now: Int, expected: Int }

pub type Place = undecided | left_out | at(Size)

pub type Layout {
  pub readonly groups: [Group],
  pub readonly rooms: List<Room>,
  pub readonly places: List<Place>,
  pub readonly cost: Cost = Cost {},  // Deciding another group never lowers any part of this.
  pub readonly steps: Int = 0,        // A measure of the work done, which doesn't need a clock.
  arrivals: List<Int>,                // how many groups are placed at each table
}

// Every group starts out undecided, and `rooms` counts none of them.
pub fn Layout.new(groups: [Group], rooms: [Room]) -> Layout {
  Layout {
    groups,
    rooms,
    places: List.filled(groups.size, Place.undecided),
    arrivals: List.filled(rooms.size, 0),
  }
}

// Whether an undecided group can have that place. A table that gains a group mustn't overflow, as
// it would if anyone were left waiting there.
pub fn Layout.allows(edit self, group: Size, place: Place) -> Bool {
  @steps += 1
  match place {
    :at(to) => @rooms[to].now >= @groups[group].size
    :left_out => @groups[group].home is not some(home) or @arrivals[home] == 0
    :undecided => true
  }
}

pub fn Layout.groups_at(edit self, place: Place) -> List<Size> {
  @steps += @places.size
  var found = List<Size>()
  for group, other in @places {
    if other == place { found.push(group) }
  }

  found
}

fn Layout.table_of(self, group: Size, place: Place) -> Size? {
  if place is :at(to) { to } else { @groups[group].home }
}

// What it would add to the cost to give an undecided group that place. A wish is counted when the
// second of its ends is decided.
pub fn Layout.cost_of(edit self, group: Size, place: Place) -> Cost {
  @steps += 1 + @groups[group].ties.size
  here = @table_of(group, place)
  var cost = Cost { left_out: if place is :left_out { @groups[group].size } else { 0 } }
  if here is some(at) {
    cost.overflow = max(@groups[group].expected - max(@rooms[at].expected, 0), 0)
  }

  for tie in @groups[group].ties {
    there: Size? = match tie.other {
      :table(at) => at
      :group(other) if other == group => here
      :group(other) if @places[other] is :undecided => continue
      :group(other) => @table_of(other, @places[other])
    }

    if here is none or there is none {
      cost.unmet += tie.together + tie.apart
    } else if here == there {
      cost.apart_broken += tie.apart
      cost.unmet += tie.apart
    } else {
      cost.unmet += tie.together
    }
  }

  cost
}

// Changes a group's place, without asking whether that's allowed.
pub fn Layout.put(edit self, group: Size, place: Place) {
  was = @places[group]
  if was is not :undecided {
    @take_room(group, was, -1)
    @cost.add(@cost_of(group, was), -1)
  }

  @places[group] = place
  if place is not :undecided {
    @cost.add(@cost_of(group, place), 1)
    @take_room(group, place, 1)
  }
}

fn Layout.take_room(edit self, group: Size, place: Place, sign: Int) {
  at = @table_of(group, place) else return
  @rooms[at].now -= sign * @groups[group].size
  @rooms[at].expected -= sign * @groups[group].expected
  if place is :at(_) { @arrivals[at] += sign }
}
