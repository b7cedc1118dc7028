// Who gets a table's seats when there aren't enough. The claims allow any seating that fits.
import ./chart as charts { Chart, GuestId, Move, Table, TableId }
import ./edits { Step, after_steps, history_of, take_step }
import ./merge
import ./sketch { sketch }

// A guest's call on a seat at the table where an edit leaves them. The best comes first.
type Call = pinned_sitter | sitter | mover | waiter

// Waiting groups are ordered by their first attending guest who has no seat.
fn rank(before: Chart, after: Chart, id: GuestId) -> (Int, Int) {
  now = after.guests[id]
  group = after.guests.filter((_, other) => other.group == now.group)
  if keeps_call(before, after, id) {
    is_pinned = group.any((_, other) => other.is_pinned)
    return (Int(if is_pinned { Call.pinned_sitter } else { Call.sitter }), 0)
  }

  if group.any((other, _) => before.guests.get(other) is some(was) and was.table != now.table) {
    return (Int(Call.mover), 0)
  }

  first = after.guests.keys().find_where(other => {
    group.get(other) is some(member)
      and member.is_attending()
      and not keeps_call(before, after, other)
  })

  (Int(Call.waiter), first else panic("the guest is one of those"))
}

// The guest had a seat here and may still sit. A child who gets a new adult may wait with them.
fn keeps_call(before: Chart, after: Chart, id: GuestId) -> Bool {
  (was, now) = (before.guests.get(id) else return false, after.guests[id])
  if not was.is_seated or was.table != now.table { return false }
  now.is_seated or (after.can_sit(now) and was.adult == now.adult)
}

// Whoever has no seat wouldn't fit, even if everyone with less of a call on one stood up.
fn expect_fair_seats(before: Chart, after: Chart) {
  for at, found in after.tables {
    ranked = after.guests
      .filter((_, guest) => guest.table == at and after.can_sit(guest))
      .map((id, guest) => (copy guest, rank(before, after, id)))

    for (guest, call) in ranked {
      if guest.is_seated { continue }
      was_sitting = call.0 <= Int(Call.sitter)
      needed = ranked.count(((other, its_call)) => {
        other.group == guest.group and not other.is_seated and (its_call == call or not was_sitting)
      })

      held = ranked.count(((other, its_call)) => other.is_seated and its_call <= call)
      expect held + needed > found.seats
    }
  }
}

// Table A is full, and Ann's partner and Cy are waiting for it.
fn crowded_chart() -> Chart {
  var chart = sketch("A4 mom+dad+kid< ann cy; B2 bo; C1")
  take_step(edit chart, :add(:new, :ann, false))
  chart
}

test "no edit, and no resizing after it, gives a seat to a guest with less of a call on it" (
  steps: List<Step>,
) {
  history = history_of(crowded_chart(), steps)
  for index, chart in history {
    if index > 0 { expect_fair_seats(history[index - 1], chart) }
    for at, _ in chart.tables {
      for seats in 1..=6 {
        var resized = copy chart
        resized.set_table(at, Table { name: "Resized", seats })
        expect_fair_seats(chart, resized)
      }
    }
  }
}

// These include moves that leave a guest where they are.
test "no two moves give a seat to a guest with less of a call on it" (steps: List<Step>) {
  chart = after_steps(crowded_chart(), steps)
  places: List<TableId?> = chart.tables.keys().map(at => some(at)) + [none]
  choices = chart.guests.keys().flat_map(guest => places.map(to => Move { guest, from: none, to }))
  for first in choices {
    for second in choices {
      after = merge.after_moves(chart, [first, second]) catch _ { continue }
      expect_fair_seats(chart, after)
    }
  }
}
