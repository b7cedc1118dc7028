// Searches for the best place for each group. It finds a good plan quickly, improves it a few
// tables at a time, and then tries every plan that could be better, for as long as its steps last.
import random
import ./layout { Cost, Group, Layout, Place, Room }

// Each stage of the search gets this allowance.
const steps_per_stage = 10_000_000

// With up to this many plans, all are tried: six groups, each at one of six tables or left out.
const always_tried = 117_649

// With up to this many groups, every exchange of two is tried.
const max_exchanged = 200

// These keep each reshuffle short, and a small party from using all of its steps on them.
const max_lifted_per_place = 5
const reshuffles_per_group = 500

// `tables` has each group's new table, or none if it's left out.
pub data Found { tables: List<Size?>, is_cut_short: Bool }

type Search {
  layout: Layout,
  order: List<Size>,     // every group, from the largest
  choices: List<Place>,  // every table, and then being left out
  shortfall: Int,        // the guests who'd be left out even if every seat were filled
}

data Best { places: List<Place>, cost: Cost }

// `rooms` counts none of the groups, even those that wait there.
pub fn find(groups: [Group], rooms: [Room], steps: Int = steps_per_stage) -> Found {
  var search = Search {
    layout: Layout(groups, rooms),
    order: List
      .filled_by(groups.size, group => Size(group))
      .sorted_by(group => -groups[group].size),
    choices: List.filled_by(rooms.size, at => Place.at(at)) + [Place.left_out],
    shortfall: max(groups.sum(group => group.size) - rooms.sum(room => max(room.now, 0)), 0),
  }

  for group in 0..groups.size { search.layout.put(group, :left_out) }
  _ = search.move_each()
  search.reshuffle(steps)

  is_complete = search.try_every_plan(if is_small(groups.size, rooms.size) { none } else { steps })
  while search.move_each() or (groups.size <= max_exchanged and search.exchange_each()) {}

  Found {
    tables: search.layout.places.map(place => if place is :at(to) { some(to) } else { none }),
    is_cut_short: not is_complete,
  }
}

fn is_small(group_count: Size, table_count: Size) -> Bool {
  (table_count + 1).checked_pow(group_count) is some(plans) and plans <= always_tried
}

// The cheapest place for an undecided group. Of equal tables it takes the emptiest, which leaves
// room for its friends.
fn Search.best_place(edit self, group: Size) -> Place? {
  var best: Place? = none, least = (Cost {}, 0)
  for place in @choices {
    if not @layout.allows(group, place) { continue }
    room = if place is :at(to) { @layout.rooms[to].expected } else { 0 }
    rank = (@layout.cost_of(group, place), -room)
    if best is none or rank < least {
      best = place
      least = rank
    }
  }

  best
}

// Moves each group in turn to a better place, if there's one. Returns whether any moved.
fn Search.move_each(edit self) -> Bool {
  start = @layout.cost
  for group in copy @order {
    (was, cost) = (@layout.places[group], @layout.cost)
    @layout.put(group, :undecided)
    place = @best_place(group) else panic("a group can go back to where it was")
    @layout.put(group, place)
    if @layout.cost == cost { @layout.put(group, was) }
  }

  @layout.cost < start
}

// Exchanges each two groups' places, if that's better. Returns whether any moved.
fn Search.exchange_each(edit self) -> Bool {
  start = @layout.cost
  for one in 0..@order.size {
    for other in 0..one {
      (here, there, cost) = (@layout.places[one], @layout.places[other], @layout.cost)
      if here == there { continue }
      @layout.put(one, :undecided)
      @layout.put(other, :undecided)
      if not (@try_place(one, there) and @try_place(other, here) and @layout.cost < cost) {
        @layout.put(one, here)
        @layout.put(other, there)
      }
    }
  }

  @layout.cost < start
}

// Gives an undecided group that place, and returns false if it can't have it.
fn Search.try_place(edit self, group: Size, place: Place) -> Bool {
  if not @layout.allows(group, place) { return false }
  @layout.put(group, place)
  true
}

// Lifts a few groups and places them afresh, over and over. Keeping each result that's no worse
// lets scattered empty seats come together, until a group that's left out fits.
fn Search.reshuffle(edit self, steps: Int) {
  var rng = random.new(0)  // The seed is fixed, so that a party always gets the same plan.
  last_step = @layout.steps + steps
  for _ in 0..reshuffles_per_group * @order.size {
    cost = @layout.cost
    if @layout.steps >= last_step or cost == Cost { left_out: @shortfall } { return }

    lifted = @draw_groups(edit rng).map(group => (group, @layout.places[group]))
    for (group, _) in lifted { @layout.put(group, :undecided) }
    for (group, _) in lifted { @layout.put(group, @best_place(group) else break) }

    if @layout.cost > cost or lifted.any(((group, _)) => @layout.places[group] is :undecided) {
      for (group, was) in lifted { @layout.put(group, was) }
    }
  }
}

// Draws some groups that share a place with one group, some that share one with a group that it has
// a wish with, some from any other place, and some that are left out.
fn Search.draw_groups(edit self, edit rng: random.Rng) -> List<Size> {
  first = rng.below(@order.size)
  var places: List<Place> = [@layout.places[first]]
  if rng.choice(@layout.groups[first].ties) is some(tie) {
    places.push_unique(match tie.other {
      :group(other) => @layout.places[other]
      :table(at) => :at(at)
    })
  }

  places.push_unique(@choices[rng.below(@choices.size)])
  places.push_unique(:left_out)

  var drawn = List<Size>()
  for place in places {
    drawn.append(rng.sample(@layout.groups_at(place), max_lifted_per_place))
  }

  rng.shuffle(edit drawn)

  // Groups pack best from the largest, but not always.
  if rng.below(2) == 0 { drawn.sort_by(group => -@layout.groups[group].size) }
  drawn
}

// Changes the layout to the best that it finds. Returns false if the steps ran out.
fn Search.try_every_plan(edit self, steps: Int?) -> Bool {
  var best = Best { places: @layout.places, cost: @layout.cost }
  for group in 0..@order.size { @layout.put(group, :undecided) }
  is_complete = @decide_from(0, edit best, steps.map(allowed => @layout.steps + allowed))
  for group, place in best.places { @layout.put(group, place) }
  is_complete
}

// Tries every place for the groups from this position in `order` on, which are undecided.
// allow(may-not-terminate): each call decides one more group.
fn Search.decide_from(edit self, position: Size, edit best: Best, last_step: Int?) -> Bool {
  least = Cost { ..@layout.cost, left_out: max(@layout.cost.left_out, @shortfall) }
  if least >= best.cost { return true }
  if position == @order.size {
    best = Best { places: @layout.places, cost: @layout.cost }
    return true
  }

  if last_step is some(last) and @layout.steps >= last { return false }
  group = @order[position]
  for index in 0..@choices.size {
    if not @try_place(group, @choices[index]) { continue }
    is_complete = @decide_from(position + 1, edit best, last_step)
    @layout.put(group, :undecided)
    if not is_complete { return false }
  }

  true
}
