// Merges moves that may have been made from an old chart.
//
// Each move says where its sender saw the guest, so a merge needs no history. Moves that are sent
// together, such as the halves of a swap, are made together or not at all.
import error
import ./chart as charts { Chart, Move }

pub type Outcome =
  | applied
  | already_done  // Someone else had the same idea, so a swap isn't swapped back.
  | disputed      // Someone has moved one of the guests since, so a host has to decide.

pub fn merge(edit chart: Chart, moves: [Move]) -> Outcome {
  // Try them first, since moves that can't be made are refused and not disputed.
  moved = after_moves(chart, moves)
  if moves.all(move => chart.guests[move.guest].table == move.to) { return :already_done }
  if moves.any(move => chart.guests[move.guest].table != move.from) { return :disputed }
  chart = moved
  :applied
}

// Returns the chart with the moves made, wherever their guests are now.
pub fn after_moves(chart: Chart, moves: [Move]) -> Chart {
  for move in moves {
    if not chart.find_guest(move.guest).is_attending() {
      fail error.conflict("One of those guests isn't attending.", code: "not_attending")
    }
  }

  var moved = copy chart
  moved.make_moves(moves)
  if moves.any(move => moved.guests[move.guest].table != move.to) {
    fail error.conflict("Those moves send one group to two tables.", code: "splits_group")
  }

  moved
}
