// What repairs and plans share: how a move is suggested, and how it's tried before it's offered.
import ./chart as charts { Chart, GuestId, Move, TableId }
import ./merge { SuggestionKind }

// The move that takes this guest's group to a table, as it would be sent from this chart.
pub fn move_group(chart: Chart, leader: GuestId, to: TableId) -> Move {
  guest = chart.guests[leader]
  Move { guest: leader, from: guest.table, to, version: guest.trail.version }
}

// Returns the chart as it would be if the moves were posted. The searches aren't proved, so this
// panics if one has proposed moves that wouldn't be applied.
pub fn try_out(chart: Chart, moves: [Move], kind: SuggestionKind) -> Chart {
  claim merge.applies_as(kind, chart, moves)
  claim merge.after_moves(chart, moves) returns made and identical(result, made)

  var after = copy chart
  outcome = merge.merge_suggestion(edit after, moves, kind) catch _ {
    panic("a suggestion isn't refused")
  }

  if outcome is not :applied { panic("a suggestion moves somebody") }
  after
}
