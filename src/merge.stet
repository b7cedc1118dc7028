// Merges moves that may have been made from an old chart.
//
// Each move says how its sender saw the guest, so a merge needs no old charts. Moves that are sent
// together, such as the halves of a swap, are made together or not at all.
import error
import ./chart as charts { Chart, Guest, Move }

pub type Outcome =
  | applied
  | already_done  // Someone else had the same idea, so a swap isn't swapped back.
  | disputed      // One of the guests may have been moved or linked since, so a host decides.

pub fn merge(edit chart: Chart, moves: [Move]) -> Outcome {
  claim charts.moves_only_movers(old chart, chart, moves)

  // The chart changes only if each guest was where the sender saw them, and then every move is
  // made.
  claim if succeeds and result is :applied {
    every move in moves {
      (old chart).guests.get(move.guest) is some(was)
        and was.table == move.from
        and chart.guests.get(move.guest) is some(now)
        and now.table == move.to
    }
  } else {
    identical(chart, old chart)
  }

  // Nobody who has declined is given a seat.
  claim every id, was in (old chart).guests {
    if was.card.reply is :declined { chart.guests.get(id) is some(now) and not now.is_seated }
  }

  // Try them first, since moves that can't be made are refused and not disputed.
  moved = after_moves(chart, moves)
  if moves.all(move => chart.guests[move.guest].table == move.to) { return :already_done }
  if moves.any(move => is_stale(move, chart.guests[move.guest])) { return :disputed }
  chart = moved
  :applied
}

// Without a version, a move could have been made during any of the guest's stays at `from`.
fn is_stale(move: Move, guest: Guest) -> Bool {
  if guest.table != move.from { return true }
  version = move.version else return guest.trail.has_stayed(move.from)
  version != guest.trail.version
}

// Returns the chart with the moves made, wherever their guests are now.
pub fn after_moves(chart: Chart, moves: [Move]) -> Chart {
  claim if succeeds { charts.moves_only_movers(chart, result, moves) }
  claim if succeeds {
    every move in moves {
      result.guests.get(move.guest) is some(now) and now.table == move.to
    }
  }

  for move in moves {
    if not chart.find_guest(move.guest).is_attending() {
      fail error.conflict("One of those guests isn't attending.", code: "not_attending")
    }
  }

  var moved = copy chart
  moved.make_moves(moves)
  if moves.any(move => moved.guests[move.guest].table != move.to) {
    fail error.conflict("Those moves send one group to two tables.", code: "splits_group")
  }

  moved
}
