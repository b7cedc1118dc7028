// Proves that a move which a merge applies overwrites no move that its sender hadn't seen, and
// costs no seat through a change in its group that they hadn't seen, however many changes came in
// between. Nothing calls this code.
//
// Throughout, `saved` is each chart that was saved, from the one that the sender saw to the latest.
part of merge

// Everyone whom the move takes along has been at its `from` ever since it was made, or since they
// were added.
pub proof fn overwrites_no_move(move: Move, saved: [Chart], mover: GuestId) {
  require still_applies(move, saved) and takes_along(move, saved, mover)

  claim every chart in saved {
    if chart.guests.get(mover) is some(guest) { guest.table == move.from }
  }

  prove every i in 0..saved.size {
    if saved[i].guests.get(mover) is some(guest) { guest.table == move.from }
  } by {
    was_always_up_to_date(move, saved, i)
    was_always_alongside(move, saved, mover, i)
  }
}

// If moves are applied and cost anyone their seat, then each that gives a version was made from a
// chart on which its group had today's members, and the same ones could sit.
pub proof fn costs_no_seat_unseen(moves: [Move], move: Move, saved: [Chart], other: GuestId) {
  require saved.size > 0 and is_recorded(saved)
  require moves.has(move) and move.version is not none and was_made_from(move, saved[0])
  require every chart in saved { chart.guests.has(move.guest) }
  require outcome_of(saved[saved.size - 1], moves) is :applied
  require after_moves(saved[saved.size - 1], moves) returns after
    and not changes.unseats_nobody(saved[saved.size - 1], after)

  claim changes.membership(saved[0], move.guest, other)
    == changes.membership(saved[saved.size - 1], move.guest, other)

  same_version_same_group(saved, move.guest, other, saved.size - 1)
}

proof fn same_version_same_group(saved: [Chart], id: GuestId, other: GuestId, i: Int) {
  require is_recorded(saved) and 0 <= i < saved.size
  require every chart in saved { chart.guests.has(id) }
  decreases i

  claim saved[i].guests[id].trail.version >= saved[0].guests[id].trail.version
  claim if saved[i].guests[id].trail.version == saved[0].guests[id].trail.version {
    changes.membership(saved[0], id, other) == changes.membership(saved[i], id, other)
  }

  if i > 0 { same_version_same_group(saved, id, other, i - 1) }
}

spec fn still_applies(move: Move, saved: [Chart]) -> Bool {
  saved.size > 0
    and was_made_from(move, saved[0])
    and is_up_to_date(saved[saved.size - 1], move)
    and every chart in saved { chart.guests.has(move.guest) }
    and is_recorded(saved)
    // A move without a version may reseat a guest whose table was deleted, so that's left out.
    and (move.version is not none or move.from is not none or deletes_no_table(saved))
}

spec fn was_made_from(move: Move, seen: Chart) -> Bool {
  seen.guests.get(move.guest) is some(guest)
    and guest.table == move.from
    and (move.version is none or move.version == guest.trail.version)
}

// `State.rules` proves this of every change to a chart.
spec fn is_recorded(saved: [Chart]) -> Bool {
  every i in 1..saved.size { changes.updates_trails(saved[i - 1], saved[i]) }
}

spec fn deletes_no_table(saved: [Chart]) -> Bool {
  every i in 1..saved.size {
    every at, _ in saved[i - 1].tables { saved[i].tables.has(at) }
  }
}

// The mover is in the group today, and their id never belonged to a guest who was deleted.
spec fn takes_along(move: Move, saved: [Chart], mover: GuestId) -> Bool {
  saved.last() is some(latest)
    and latest.guests.get(mover)?.group == latest.guests.get(move.guest)?.group
    and every i in 1..saved.size {
      if saved[i - 1].guests.has(mover) { saved[i].guests.has(mover) }
    }
}

// A trail only grows, so if it doesn't make the move stale now, it never did.
proof fn trail_was_never_ahead(move: Move, saved: [Chart], i: Int) {
  require still_applies(move, saved) and 0 <= i < saved.size
  decreases saved.size - i

  claim saved[i].guests.get(move.guest) is some(guest)
    and if move.version is some(version) {
      guest.trail.oldest_safe_version() <= version
    } else {
      not guest.trail.has_stayed(move.from)
    }

  if i + 1 < saved.size { trail_was_never_ahead(move, saved, i + 1) }
}

proof fn was_always_up_to_date(move: Move, saved: [Chart], i: Int) {
  require still_applies(move, saved) and 0 <= i < saved.size
  decreases i

  claim is_up_to_date(saved[i], move)

  trail_was_never_ahead(move, saved, i)
  if i > 0 { was_always_up_to_date(move, saved, i - 1) }
}

// Any other way for the mover to have joined the group would have made the move stale.
proof fn was_always_alongside(move: Move, saved: [Chart], mover: GuestId, i: Int) {
  require still_applies(move, saved) and takes_along(move, saved, mover) and 0 <= i < saved.size
  decreases saved.size - i

  claim if saved[i].guests.get(mover) is some(guest) {
    guest.group == saved[i].guests.get(move.guest)?.group
      or (move.from is none and changes.is_never_placed(guest))
  }

  if i + 1 < saved.size {
    was_always_alongside(move, saved, mover, i + 1)
    was_always_up_to_date(move, saved, i)
    was_always_up_to_date(move, saved, i + 1)
    prove changes.records_moves(saved[i], saved[i + 1])
      and changes.records_links(saved[i], saved[i + 1])
    if saved[i].guests.get(mover)?.trail.tables.first() is some(at) {
      prove saved[i].guests[mover].trail.has_stayed(at)
    }
  }
}
