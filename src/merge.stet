// Merges moves that may have been made from an old chart.
//
// Each move says how its sender saw the guest, so a merge needs no old charts. Moves that are sent
// together, such as the halves of a swap, are made together or not at all.
part merge_history

import error
import ./changes
import ./chart as charts { Chart, Guest, GuestId, Move, are_made }

pub type Outcome =
  | applied
  | already_done  // Someone else had the same idea, so a swap isn't swapped back.
  | disputed      // They could do something that their sender didn't mean, so a host decides.

// The move's guest is where its sender saw them, and can't have been moved or linked since.
spec fn is_up_to_date(chart: Chart, move: Move) -> Bool {
  chart.guests.get(move.guest) is some(guest)
    and guest.table == move.from
    and if move.version is some(version) {
      guest.trail.oldest_safe_version() <= version <= guest.trail.version
    } else {
      not guest.trail.has_stayed(move.from)
    }
}

// The moves would cost someone their seat, and one of them is from before its guest's group
// changed.
spec fn unseats_unawares(chart: Chart, moves: [Move]) -> Bool {
  moves.any(
    move => move.version is not none and move.version != chart.guests.get(move.guest)?.trail.version
  )
    and after_moves(chart, moves) returns after
    and not changes.unseats_nobody(chart, after)
}

spec fn are_allowed(chart: Chart, moves: [Move]) -> Bool {
  every move in moves { chart.guests.get(move.guest)?.card.reply == :attending }
    and charts.can_place(chart, moves)
}

// The moves were allowed, and `after` is the chart with those made and no others.
pub spec fn makes(before: Chart, after: Chart, moves: [Move]) -> Bool {
  are_allowed(before, moves)
    and are_made(after, moves)
    and charts.moves_only_movers(before, after, moves)
}

pub spec fn outcome_of(chart: Chart, moves: [Move]) -> Outcome {
  if are_made(chart, moves) { return :already_done }
  if not moves.all(move => is_up_to_date(chart, move)) { return :disputed }
  if unseats_unawares(chart, moves) { :disputed } else { :applied }
}

pub fn merge(edit chart: Chart, moves: [Move]) -> Outcome {
  claim charts.moves_only_movers(old chart, chart, moves)

  // Moves are refused only for a reply, a pin, a split group, or a guest or a table that's gone.
  claim succeeds == are_allowed(old chart, moves)
  claim if succeeds { result == outcome_of(old chart, moves) }

  // Either every move is made, or the chart doesn't change.
  claim if succeeds and result is :applied {
    are_made(chart, moves)
      and after_moves(old chart, moves) returns after
      and identical(chart, after)
  } else {
    identical(chart, old chart)
  }

  // Nobody who has declined is given a seat.
  claim every id, was in (old chart).guests {
    if was.card.reply is :declined { chart.guests.get(id) is some(now) and not now.is_seated }
  }

  // Try them first, since moves that can't be made are refused and not disputed.
  moved = after_moves(chart, moves)
  if moves.all(move => chart.guests[move.guest].table == move.to) { return :already_done }
  if moves.any(move => is_stale(move, chart.guests[move.guest])) { return :disputed }
  if moves.any(move => missed_group_change(move, chart.guests[move.guest]))
      and unseats_anyone(chart, moved) {
    return :disputed
  }

  chart = moved
  :applied
}

// Nobody loses a seat, nobody who moves waits for room or for a table, and somebody gains a seat.
pub spec fn is_improvement(before: Chart, after: Chart) -> Bool {
  changes.unseats_nobody(before, after)
    and every id, now in after.guests {
      if before.guests.get(id)?.table != now.table and after.can_sit(now) { now.is_seated }
    }
    and any id, was in before.guests {
      not was.is_seated and after.guests.get(id) is some(now) and now.is_seated
    }
}

// What moves were suggested as, and what their sender is told once they no longer help.
pub table SuggestionKind | advice: error.Sentence {
  repair                 | "That repair is out of date, so ask for repairs again."
  plan                   | "That plan is out of date, so ask for a plan again."
}

pub spec fn applies_as(kind: SuggestionKind, chart: Chart, moves: [Move]) -> Bool {
  outcome_of(chart, moves) is :applied
    and after_moves(chart, moves) returns after
    and is_improvement(chart, after)
    and if kind is :plan { changes.keeps_sitters_in_place(chart, after) }
}

// Merges suggested moves, but refuses them if they'd be disputed or no longer help, or if they're a
// plan that would move a guest who has a seat.
pub fn merge_suggestion(edit chart: Chart, moves: [Move], kind: SuggestionKind) -> Outcome {
  claim succeeds
    == (are_allowed(old chart, moves)
      and (are_made(old chart, moves) or applies_as(kind, old chart, moves)))
  claim if succeeds {
    result == outcome_of(old chart, moves) and result is not :disputed
  }

  claim if succeeds and result is :applied {
    makes(old chart, chart, moves) and is_improvement(old chart, chart)
  } else {
    identical(chart, old chart)
  }

  claim if kind is :plan { changes.keeps_sitters_in_place(old chart, chart) }

  var merged = copy chart
  outcome = merge(edit merged, moves)
  if outcome is :already_done { return outcome }
  if outcome is :disputed
      or strands_anyone(chart, merged)
      or not seats_anyone(chart, merged)
      or (kind is :plan and moves_any_sitter(chart, merged)) {
    fail error.conflict(kind.advice, code: "out_of_date")
  }

  chart = merged
  outcome
}

// Whether a guest who had a seat, or who has moved and could take one, is left without.
fn strands_anyone(before: Chart, after: Chart) -> Bool {
  claim result or changes.unseats_nobody(before, after)

  before.guests.any((id, was) => {
    now = after.guests[id]
    not now.is_seated and (was.is_seated or (now.table != was.table and after.can_sit(now)))
  })
}

fn unseats_anyone(before: Chart, after: Chart) -> Bool {
  before.guests.any((id, was) => was.is_seated and not after.guests[id].is_seated)
}

fn seats_anyone(before: Chart, after: Chart) -> Bool {
  before.guests.any((id, was) => not was.is_seated and after.guests[id].is_seated)
}

fn moves_any_sitter(before: Chart, after: Chart) -> Bool {
  before.guests.any((id, was) => was.is_seated and after.guests[id].table != was.table)
}

// Without a version, a move could have been made during any of the guest's stays at `from`.
fn is_stale(move: Move, guest: Guest) -> Bool {
  if guest.table != move.from { return true }
  version = move.version else return guest.trail.has_stayed(move.from)
  version > guest.trail.version or version < guest.trail.version - guest.trail.group_changes
}

fn missed_group_change(move: Move, guest: Guest) -> Bool {
  move.version is some(version) and version < guest.trail.version
}

// Returns the chart with the moves made, wherever their guests are now.
pub fn after_moves(chart: Chart, moves: [Move]) -> Chart {
  claim succeeds == are_allowed(chart, moves)
  claim if succeeds {
    charts.moves_only_movers(chart, result, moves) and are_made(result, moves)
  }

  for move in moves {
    if not chart.find_guest(move.guest).is_attending() {
      fail error.conflict("One of those guests isn't attending.", code: "not_attending")
    }
  }

  var moved = copy chart
  moved.make_moves(moves)
  if moves.any(move => moved.guests[move.guest].table != move.to) {
    fail error.conflict("Those moves send one group to two tables.", code: "splits_group")
  }

  moved
}
