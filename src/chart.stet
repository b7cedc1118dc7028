// One party's seating chart. Only this module can change one.
//
// A guest is first placed at a table, along with their group, and then given a seat there if there
// is room. So a table can overflow, but those who don't fit stay unseated, and nobody is bumped.
//
// A helper whose name ends in `_without_seating` may change guests' tables, and leaves it to its
// caller to give out seats. One that ends in `_in_place` changes no table and gives out no seat.
part chart_steps

import error
import json { Json }
import server/store
import ./changes
import ./names { Name }
import ./trail { Trail }

// A dispute saves the id that a client sent, even if there's no such table, so its size is limited.
pub type TableId = distinct Text where Str(it).size <= 64
pub type GuestId = distinct Text
pub TableId is Json
pub GuestId is Json

pub const max_guests = 1_000
pub const max_tables = 200

pub type Seats = Int where 1 <= it <= max_guests
pub data Table { name: Name, seats: Seats }

pub type Rsvp = awaited | attending | declined

// What a guest's reply card says.
pub data Card is Json { name: Name, reply: Rsvp = :awaited, meal: Name = "standard" }

pub data Guest {
  card: Card,
  group: Int,              // Linked guests share this number.
  adult: GuestId? = none,  // A child's required adult.
  // A guest who declines keeps their table, so as to go back to it if they change their mind.
  table: TableId? = none,
  is_seated: Bool = false,
  is_pinned: Bool = false,
  trail: Trail = Trail {},
}

pub fn Guest.is_attending(self) -> Bool { @card.reply is :attending }

pub fn Guest.sits_at(self, at: TableId) -> Bool { @is_seated and @table == at }

fn seats_taken(guests: Map<GuestId, Guest>, at: TableId) -> Int {
  guests.count((_, guest) => guest.sits_at(at))
}

pub type Chart {
  pub readonly tables: Map<TableId, Table> = Map(),
  pub readonly guests: Map<GuestId, Guest> = Map(),
  next_group: Int = 0,
}
  // Only attending guests have seats, and only at tables that exist.
  claim every _, guest in @guests {
    if guest.is_seated { guest.card.reply is :attending and guest.table is not none }
  }
  claim every _, guest in @guests {
    if guest.table is some(at) { @tables.has(at) }
  }
  // No table seats more guests than it has seats.
  // allow(slow-guard): a chart has at most `max_tables`, and is only read from our own store.
  claim every at, found in @tables { seats_taken(@guests, at) <= found.seats }
  // A group is never split between tables.
  // allow(slow-guard): a chart has at most `max_guests`, and is only read from our own store.
  claim every _, one in @guests {
    every _, other in @guests {
      if one.group == other.group { one.table == other.table }
    }
  }
  claim every _, guest in @guests { guest.group < @next_group }
  // A child is in their adult's group, and never sits without them.
  claim every _, child in @guests {
    if child.adult is some(id) {
      @guests.get(id) is some(adult)
        and adult.adult is none
        and adult.group == child.group
        and (adult.is_seated or not child.is_seated)
    }
  }
  claim every method { changes.keeps_pinned_in_place(old self, self) }
  claim every method except [set_card] { changes.keeps_replies(old self, self) }
  claim every method except [
    make_moves,
    make_moves_without_seating,
    place_group,
    link,
    link_without_seating,
    set_adult,
    set_adult_without_seating,
    remove_table,
  ] { changes.moves_nobody(old self, self) }
  claim every method { changes.seats_groups_together(old self, self) }
  claim every method { changes.spares_old_groups(old self, self) }
  claim every method { changes.records_moves(old self, self) }
  claim every method { changes.records_links(old self, self) }
  claim every method { changes.records_group_changes(old self, self) }
  // This sums up those rules, so that the routes' proofs needn't go through them one by one.
  claim every pub method { changes.keeps_all_rules(old self, self) }

pub Chart is store.Row
pub Chart is Equal

pub fn Chart.new() -> Chart { Chart {} }

pub fn Chart.find_guest(self, id: GuestId) -> read Guest {
  @guests.get(id) else fail error.new(404, "There's no such guest.", code: "no_such_guest")
}

pub fn Chart.find_table(self, id: TableId) -> read Table {
  @tables.get(id) else fail error.new(404, "There's no such table.", code: "no_such_table")
}

pub fn Chart.table_position(self, at: TableId) -> Size {
  @tables.position(at) else panic("the table is on the chart")
}

// A child can't be given a seat unless their adult is coming too.
pub fn Chart.can_sit(self, guest: Guest) -> Bool {
  if not guest.is_attending() { return false }
  adult = guest.adult else return true
  @guests.get(adult) is some(found) and found.is_attending()
}

pub fn Chart.free_seats(self, at: TableId) -> Int { @tables[at].seats - seats_taken(@guests, at) }

// How many more seats the table would need, to seat everyone who's waiting for it.
pub fn Chart.overflow(self, at: TableId) -> Int {
  max(@guests.count((_, guest) => guest.table == at and @can_sit(guest)) - @tables[at].seats, 0)
}

pub fn Chart.add_table(edit self, id: TableId, take new: Table) {
  require not @tables.has(id)

  if @tables.size >= max_tables {
    fail error.conflict("This party has too many tables.", code: "too_many")
  }

  @tables[id] = new
}

pub fn Chart.set_table(edit self, id: TableId, take new: Table) {
  _ = @find_table(id)
  staying = @groups_that_stay(id, new.seats)
  for _, edit guest in @guests {
    if guest.table == id and not staying.has(guest.group) { guest.is_seated = false }
  }

  @tables[id] = new
  @seat_waiting()

  // Only seats have changed, which is all that the claims on every method need.
  prove every other: GuestId { @guests.has(other) == (old @guests).has(other) }
  prove every other, was in old @guests {
    @guests.get(other) is some(now) and now == Guest { ..was, is_seated: now.is_seated }
  }
}

// The groups whose sitters keep their seats if the table has only this many: all that fit, with
// pinned ones first. Their members who are waiting take no part.
fn Chart.groups_that_stay(self, at: TableId, seats: Seats) -> Set<Int> {
  claim @guests.count((_, guest) => guest.sits_at(at) and result.has(guest.group)) <= seats

  pinned_groups =
    Set.of(@guests.filter((_, guest) => guest.is_pinned).map((_, guest) => guest.group))
  sitting = @guests.filter((_, guest) => guest.sits_at(at)).map((_, guest) => guest.group)
  var staying = Set<Int>()
  for group in sitting.sorted_by(group => not pinned_groups.has(group)) {
    needed = @guests.count(
      (_, guest) => guest.sits_at(at) and (staying.has(guest.group) or guest.group == group)
    )
    if needed <= seats { staying.add(group) }
  }

  staying
}

pub fn Chart.remove_table(edit self, id: TableId) {
  _ = @find_table(id)
  if @guests.any((_, guest) => guest.table == id and guest.is_pinned) { fail pinned() }
  for _, edit guest in @guests {
    if guest.table == id {
      guest.is_seated = false
      guest.table = none

      // The move that brought them here has been undone, so reseating them overwrites nothing.
      guest.trail = Trail { ..guest.trail.after_stay(id), was_unplaced: false }
    }
  }

  @tables.retain((other, _) => other != id)
}

// Whose group a new guest joins.
pub type Company = alone | linked_to(GuestId) | child_of(GuestId)

pub fn Chart.add_guest(edit self, id: GuestId, take card: Card, company: Company) {
  require not @guests.has(id)
  claim changes.keeps_arrangements(old self, self)

  if @guests.size >= max_guests {
    fail error.conflict("This party has too many guests.", code: "too_many")
  }

  guest = match company {
    :alone => Guest { card, group: @next_group }
    :linked_to(other) => {
      found = @find_guest(other)
      Guest { card, group: found.group, table: found.table }
    }
    :child_of(adult) => {
      found = @find_adult(adult)
      Guest { card, group: found.group, table: found.table, adult }
    }
  }

  // A new guest has no move that could be overwritten, so nobody's stay ends.
  for _, edit member in @guests {
    if member.group == guest.group { member.trail = member.trail.after_join() }
  }

  @next_group += 1
  @guests[id] = guest
  @seat_group_of(id)
}

fn Chart.find_adult(self, id: GuestId) -> read Guest {
  found = @find_guest(id)
  if found.adult is not none {
    fail error.conflict("A child can't be a required adult.", code: "not_an_adult")
  }

  found
}

pub fn Chart.set_card(edit self, id: GuestId, take card: Card) {
  claim changes.keeps_arrangements(old self, self)

  could_sit = @can_sit(@find_guest(id))
  if card.reply is not :attending {
    for other, edit guest in @guests {
      if other == id or guest.adult == id { guest.is_seated = false }
    }
  }

  @guests[id].card = card

  // Nobody else's chance of a seat can have changed, except along with this guest's.
  prove every other, was in old @guests {
    @guests.get(other) is some(now)
      and now.group == was.group
      and now.trail == was.trail
      and if @can_sit(now) != (old self).can_sit(was) {
        now.group == @guests[id].group and @can_sit(@guests[id]) != could_sit
      }
  }

  if @can_sit(@guests[id]) != could_sit { @record_group_change(@guests[id].group) }
  prove changes.records_group_changes(old self, self)
  @seat_waiting()
}

// For when a group is split, loses a guest, or changes in who can sit.
fn Chart.record_group_change(edit self, group: Int) {
  claim has_same_guests(old self, self) and @next_group == old @next_group
  claim every id, was in old @guests {
    @guests.get(id) is some(now)
      and now == Guest { ..was, trail: now.trail }
      and now.trail.is_same_stay_as(was.trail)
      and if was.group == group { now.trail.version > was.trail.version } else { now == was }
  }

  for _, edit guest in @guests {
    if guest.group == group { guest.trail = guest.trail.after_group_change() }
  }
}

fn Chart.check_childless(self, id: GuestId) {
  if @guests.any((_, guest) => guest.adult == id) {
    fail error.conflict("That guest is a child's required adult.", code: "has_children")
  }
}

pub fn Chart.remove_guest(edit self, id: GuestId) {
  group = @find_guest(id).group
  @check_childless(id)
  @record_group_change(group)
  @guests.retain((other, _) => other != id)
  @seat_waiting()
}

pub fn Chart.set_pinned(edit self, id: GuestId, is_pinned: Bool) {
  if @find_guest(id).table is none and is_pinned {
    fail error.conflict("Give the guest a table before you pin them.", code: "no_table")
  }

  @guests[id].is_pinned = is_pinned
}

// Joins two guests' groups, and seats those of them who fit.
pub fn Chart.link(edit self, id: GuestId, other: GuestId) {
  claim if succeeds { @guests.get(id)?.group == @guests.get(other)?.group }
  claim every guest: GuestId { @guests.get(guest)?.adult == (old @guests).get(guest)?.adult }

  @link_without_seating(id, other)
  @seat_waiting()
}

// Joins two guests' groups, at the other's table, or at this guest's if the other has none.
fn Chart.link_without_seating(edit self, id: GuestId, other: GuestId) {
  claim only_regroups(old self, self)
  claim if succeeds { joins(old self, self, id, other) }

  (joining, joined) = (@find_guest(id).group, @find_guest(other).group)
  if joining == joined { return }
  at = @guests[other].table else @guests[id].table
  moving = if @guests[other].table is none { joined } else { joining }
  @place_group(moving, at)
  @link_in_place(joining, joined, at)
}

// Makes one group of two that are at the same table.
fn Chart.link_in_place(edit self, joining: Int, joined: Int, at: TableId?) {
  proved require joined < @next_group
  proved require every _, guest in @guests {
    if guest.group == joining or guest.group == joined { guest.table == at }
  }

  // The second claim is written out, since the prover gets the loop's invariant from it.
  claim has_same_guests(old self, self)
  claim every id, was in old @guests {
    @guests.get(id) is some(now)
      and if was.group == joining or was.group == joined {
        now == Guest { ..was, group: joined, trail: now.trail }
          and now.trail.oldest_safe_version() > was.trail.version
      } else {
        now == was
      }
  }

  // Until one of them has had a table, nobody has a move that could be overwritten.
  ends_stays = at is not none or @guests.any((_, guest) => {
    (guest.group == joining or guest.group == joined) and not guest.trail.tables.is_empty()
  })

  for _, edit guest in @guests {
    if guest.group == joining or guest.group == joined {
      guest.group = joined
      guest.trail = if ends_stays { guest.trail.after_stay(at) } else { guest.trail.after_join() }
    }
  }
}

pub fn Chart.unlink(edit self, id: GuestId) {
  if @find_guest(id).adult is not none {
    fail error.conflict("A child stays with their required adult.", code: "needs_adult")
  }

  @split_off(id)
  @seat_waiting()
}

// Gives a guest and their children a group of their own. Nobody changes tables or seats.
fn Chart.split_off(edit self, id: GuestId) {
  proved require @guests.get(id) is some(found) and found.adult is none
  claim splits(old self, self, id, old @next_group)

  shared = @guests[id].group
  if @guests.any((other, guest) => guest.group == shared and other != id and guest.adult != id) {
    @record_group_change(shared)
  }

  spec recorded = self
  group = @next_group
  @next_group += 1
  for other, edit guest in @guests {
    if other == id or guest.adult == id { guest.group = group }
  }

  prove every other, was in recorded.guests {
    @guests.get(other)
      == Guest { ..was, group: if other == id or was.adult == id { group } else { was.group } }
  }

  proof split_is_recorded(old self, self, id, group)
}

// Gives a child a required adult, and links the two. A child who had one in another group leaves
// that group behind. If this fails, discard the chart, since they may have left it already.
pub fn Chart.set_adult(edit self, child: GuestId, adult: GuestId) {
  if child == adult {
    fail error.conflict("A child can't be their own adult.", code: "not_an_adult")
  }

  _ = @find_adult(adult)
  @check_childless(child)
  changes_tables = @find_guest(child).table != @guests[adult].table
  @set_adult_without_seating(child, adult)
  @seat_movers_first(if changes_tables { [child] } else { [] })
}

// Seats have to wait until the end, since who can sit depends on the child's new adult.
fn Chart.set_adult_without_seating(edit self, child: GuestId, adult: GuestId) {
  proved require can_adopt(self, child, adult)
  claim changes.keeps_all_rules(old self, self)

  @leave_old_group(child, adult)
  @link_without_seating(child, adult)
  @set_adult_in_place(child, adult)
}

// Gives a child a group of their own, if they have an adult who isn't in the new one's group.
fn Chart.leave_old_group(edit self, child: GuestId, new_adult: GuestId) {
  proved require can_adopt(self, child, new_adult)
  claim is_ready_for_adult(old self, self, child, new_adult)

  if @guests[child].adult is none or @guests[child].group == @guests[new_adult].group { return }
  @set_adult_in_place(child, none)
  @split_off(child)
}

pub fn Chart.clear_adult(edit self, child: GuestId) {
  _ = @find_guest(child)
  @set_adult_in_place(child, none)
  @seat_waiting()
}

// Gives a child an adult from their own group, or none. The child stands if that adult has no seat.
fn Chart.set_adult_in_place(edit self, child: GuestId, adult: GuestId?) {
  proved require @guests.has(child)
  proved require if adult is some(id) {
    can_adopt(self, child, id) and @guests[id].group == @guests[child].group
  }

  claim only_changes_adult(old self, self, child, adult)

  could_sit = @can_sit(@guests[child])
  if adult is some(id) and not @guests[id].is_seated { @guests[child].is_seated = false }
  @guests[child].adult = adult
  if @can_sit(@guests[child]) != could_sit { @record_group_change(@guests[child].group) }
}

// Takes a guest's group from one table to another. None is no table. `from` and `version` are the
// guest's on the chart that the sender saw.
pub data Move { guest: GuestId, from: TableId?, to: TableId?, version: Int? = none }
pub Move is Json { writes_null = true }

// Moves change no table, reply or link, and leave pinned guests and other groups where they were.
pub spec fn moves_only_movers(before: Chart, after: Chart, moves: [Move]) -> Bool {
  has_same_guests(before, after)
    and changes.keeps_all_rules(before, after)
    and every id, was in before.guests {
      after.guests.get(id) is some(now)
        and now == Guest { ..was, table: now.table, is_seated: now.is_seated, trail: now.trail }
        and if was.is_pinned
            or every move in moves { before.guests.get(move.guest)?.group != was.group } {
              now.table == was.table and (now.is_seated or not was.is_seated)
            }
    }
}

// The moves name real guests and tables, move no pinned guest, and agree on where each group goes.
pub spec fn can_place(chart: Chart, moves: [Move]) -> Bool {
  every move in moves {
    chart.guests.get(move.guest) is some(mover)
      and if move.to is some(at) { chart.tables.has(at) }
      and every _, guest in chart.guests {
        if guest.group == mover.group and guest.is_pinned { guest.table == move.to }
      }
      and every other in moves {
        if chart.guests.get(other.guest)?.group == mover.group { other.to == move.to }
      }
  }
}

pub spec fn are_made(chart: Chart, moves: [Move]) -> Bool {
  every move in moves {
    chart.guests.get(move.guest) is some(guest) and guest.table == move.to
  }
}

// Makes the moves from wherever their guests are now. If this fails, discard the chart, since some
// may have been made.
pub fn Chart.make_moves(edit self, moves: [Move]) {
  claim moves_only_movers(old self, self, moves)
  claim can_place(old self, moves) == (succeeds and are_made(self, moves))

  movers =
    moves.filter(move => @guests.get(move.guest)?.table != move.to).map(move => copy move.guest)
  @make_moves_without_seating(moves)
  @seat_movers_first(movers)
}

fn Chart.make_moves_without_seating(edit self, moves: [Move]) {
  claim moves_only_movers(old self, self, moves)
  claim can_place(old self, moves) == (succeeds and are_made(self, moves))

  for done, move in moves {
    invariant moves_only_movers(old self, self, moves) and only_places(old self, self)

    // Moves that agree on where each group goes don't undo each other.
    invariant if can_place(old self, moves) { are_made(self, moves[..done]) }

    if move.to is some(to) { _ = @find_table(to) }
    @place_group(@find_guest(move.guest).group, move.to)
  }
}

fn pinned() -> error.Error {
  error.conflict("That would move a pinned guest.", code: "pinned")
}

fn Chart.place_group(edit self, group: Int, to: TableId?) {
  proved require if to is some(at) { @tables.has(at) }
  claim has_same_guests(old self, self)
  claim every id, was in old @guests {
    @guests.get(id) is some(now)
      and now
        == if succeeds and was.group == group and was.table != to {
          Guest { ..was, table: to, is_seated: false, trail: now.trail }
        } else {
          was
        }
  }

  claim fails
    == any _, was in old @guests { was.group == group and was.is_pinned and was.table != to }

  if @guests.any((_, guest) => guest.group == group and guest.is_pinned and guest.table != to) {
    fail pinned()
  }

  for _, edit guest in @guests {
    if guest.group == group and guest.table != to {
      guest.trail = guest.trail.after_stay(guest.table)
      guest.is_seated = false
      guest.table = to
    }
  }
}

fn Chart.waits_in(self, group: Int, guest: Guest) -> Bool {
  guest.group == group and not guest.is_seated and @can_sit(guest)
}

// Seats all of the group's waiting guests if they fit, and otherwise none of them.
fn Chart.seat_group_of(edit self, id: GuestId) {
  claim only_seats(old self, self)

  group = @guests[id].group
  at = @guests[id].table else return
  if @guests.count((_, guest) => @waits_in(group, guest)) > @free_seats(at) { return }
  waiting = @guests.filter((_, guest) => @waits_in(group, guest)).keys()

  // A waiting child's adult either has a seat already, or is about to get one too.
  prove every other, guest in @guests { waiting.has(other) == @waits_in(group, guest) }

  prove every other, guest in @guests {
    if waiting.has(other) and guest.adult is some(adult) {
      @guests[adult].is_seated or waiting.has(adult)
    }
  }

  for done, member in waiting {
    invariant has_same_guests(old self, self)
    invariant every other, was in old @guests {
      @guests.get(other) == Guest { ..was, is_seated: was.is_seated or waiting[..done].has(other) }
    }

    invariant every other: TableId {
      seats_taken(@guests, other)
        <= seats_taken(old @guests, other) + if other == at { done } else { 0 }
    }

    @guests[member].is_seated = true
  }
}

// Gives out free seats, in the order of the guest list.
fn Chart.seat_waiting(edit self) {
  claim only_seats(old self, self)

  for id in @guests.keys() {
    if @guests[id].is_attending() and not @guests[id].is_seated { @seat_group_of(id) }
  }
}

// Gives out free seats, but first to the groups of these guests, who have just changed tables.
// Otherwise someone who's waiting could take a mover's seat in mid-swap.
fn Chart.seat_movers_first(edit self, movers: [GuestId]) {
  claim only_seats(old self, self) and changes.keeps_all_rules(old self, self)

  for id in movers {
    invariant only_seats(old self, self) and changes.keeps_all_rules(old self, self)

    @seat_group_of(id)
  }

  @seat_waiting()
}
