// Terms for what one change does to a party's chart. `State.rules` uses them to say what no route
// may save. They don't call the chart's own helpers, so a slip there can't change a rule too.
import ./chart { Chart }

pub spec fn keeps_pinned_in_place(before: Chart, after: Chart) -> Bool {
  every id, was in before.guests {
    if was.is_pinned and after.guests.get(id) is some(now) { now.table == was.table }
  }
}

pub spec fn keeps_replies(before: Chart, after: Chart) -> Bool {
  every id, was in before.guests {
    if after.guests.get(id) is some(now) { now.card.reply == was.card.reply }
  }
}

pub spec fn moves_nobody(before: Chart, after: Chart) -> Bool {
  every id, was in before.guests {
    if after.guests.get(id) is some(now) { now.table == was.table }
  }
}

// No table changes, and no guest is deleted, pinned, unpinned, relinked or given another adult.
pub spec fn keeps_arrangements(before: Chart, after: Chart) -> Bool {
  identical(after.tables, before.tables) and every id, was in before.guests {
    after.guests.get(id) is some(now)
      and now.is_pinned == was.is_pinned
      and now.group == was.group
      and now.adult == was.adult
  }
}
