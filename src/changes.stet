// Terms for what one change does to a party's chart. `State.rules` uses them to say what no route
// may save.
import ./chart { Chart, Guest, GuestId, TableId }

// The rules for any edit to a chart, whoever makes it. Most proofs only pass them on, and are
// quicker for not looking inside.
pub spec fn keeps_all_rules(before: Chart, after: Chart) -> Bool {
  opaque

  // A pinned guest never changes tables.
  keeps_pinned_in_place(before, after)
    // A change that moves anyone changes no reply, so it can't reseat a guest who has declined.
    and (moves_nobody(before, after) or keeps_replies(before, after))
    // A group's members who wait for room sit down together or not at all.
    and seats_groups_together(before, after)
    // Replacing a child's adult never moves or unseats anyone else in the child's old group.
    and spares_old_groups(before, after)
    // A merge can tell which moves are older than a move, a link or a change in a group.
    and updates_trails(before, after)
}

pub spec fn keeps_pinned_in_place(before: Chart, after: Chart) -> Bool {
  every id, was in before.guests {
    if was.is_pinned and after.guests.get(id) is some(now) { now.table == was.table }
  }
}

pub spec fn keeps_replies(before: Chart, after: Chart) -> Bool {
  every id, was in before.guests {
    if after.guests.get(id) is some(now) { now.card.reply == was.card.reply }
  }
}

pub spec fn moves_nobody(before: Chart, after: Chart) -> Bool {
  every id, was in before.guests {
    if after.guests.get(id) is some(now) { now.table == was.table }
  }
}

pub spec fn unseats_nobody(before: Chart, after: Chart) -> Bool {
  every id, was in before.guests {
    if was.is_seated { after.guests.get(id) is some(now) and now.is_seated }
  }
}

pub spec fn keeps_sitters_in_place(before: Chart, after: Chart) -> Bool {
  every id, was in before.guests {
    if was.is_seated {
      after.guests.get(id) is some(now) and now.is_seated and now.table == was.table
    }
  }
}

// If a guest has sat down, nobody in their group is left waiting for room.
pub spec fn seats_groups_together(before: Chart, after: Chart) -> Bool {
  every id, now in after.guests {
    if now.is_seated
        and not (before.guests.get(id) is some(was) and was.is_seated and was.table == now.table) {
      every _, other in after.guests {
        if other.group == now.group and after.can_sit(other) { other.is_seated }
      }
    }
  }
}

// Whenever a child's adult is replaced, the child's old group is spared.
pub spec fn spares_old_groups(before: Chart, after: Chart) -> Bool {
  every id, child in before.guests {
    if child.adult is not none
        and after.guests.get(id)?.adult is not none
        and after.guests.get(id)?.adult != child.adult {
      spares_group_of(before, after, id)
    }
  }
}

// The rest of the child's group keep their table and their seats, and nobody new is linked to them.
pub spec fn spares_group_of(before: Chart, after: Chart, child: GuestId) -> Bool {
  every id, was in before.guests {
    if id != child and was.group == before.guests.get(child)?.group {
      after.guests.get(id) is some(now)
        and now.table == was.table
        and (now.is_seated or not was.is_seated)
        and every other, member in after.guests {
          if member.group == now.group { before.guests.get(other)?.group == was.group }
        }
    }
  }
}

// No table changes, and no guest is deleted, pinned, unpinned, relinked or given another adult.
pub spec fn keeps_arrangements(before: Chart, after: Chart) -> Bool {
  identical(after.tables, before.tables) and every id, was in before.guests {
    after.guests.get(id) is some(now)
      and now.is_pinned == was.is_pinned
      and now.group == was.group
      and now.adult == was.adult
  }
}

// A guest's trail records each table that they leave, and forgets nothing. But a guest whose table
// is deleted starts afresh as unplaced.
pub spec fn records_moves(before: Chart, after: Chart) -> Bool {
  every id, was in before.guests {
    if after.guests.get(id) is some(now) {
      now.trail.version >= was.trail.version
        and now.trail.oldest_safe_version() >= was.trail.oldest_safe_version()
        and if now.table != was.table {
          now.trail.oldest_safe_version() > was.trail.version and now.trail.has_stayed(was.table)
        }
        and every at: TableId {
          if was.trail.has_stayed(at) { now.trail.has_stayed(at) }
        }
        and if was.trail.was_unplaced and not now.trail.was_unplaced {
          was.table is some(at) and not after.tables.has(at)
        }
    }
  }
}

pub spec fn is_never_placed(guest: Guest) -> Bool {
  guest.table is none and guest.trail.tables.is_empty()
}

// No earlier version is safe once anyone joins a guest's group. Their stay ends too, unless the
// joiner is new to the chart or has never had a table.
pub spec fn records_links(before: Chart, after: Chart) -> Bool {
  every id, was in before.guests {
    every other, joiner in after.guests {
      if after.guests.get(id) is some(now)
          and joiner.group == now.group
          and before.guests.get(other)?.group != was.group {
        now.trail.oldest_safe_version() > was.trail.version
          and if before.guests.has(other) and not is_never_placed(joiner) {
            now.trail.has_stayed(was.table)
          }
      }
    }
  }
}

pub type Membership = outsider | can_sit | cannot_sit

// What `other` is to the group of the guest `id`.
pub spec fn membership(chart: Chart, id: GuestId, other: GuestId) -> Membership {
  member = chart.guests.get(other) else return :outsider
  if chart.guests.get(id)?.group != member.group { return :outsider }
  if chart.can_sit(member) { :can_sit } else { :cannot_sit }
}

// A guest's version goes up at any change in who is in their group, or in which of them can sit.
pub spec fn records_group_changes(before: Chart, after: Chart) -> Bool {
  every id, was in before.guests {
    every other: GuestId {
      if after.guests.get(id) is some(now)
          and membership(before, id, other) != membership(after, id, other) {
        now.trail.version > was.trail.version
      }
    }
  }
}

// The guests' trails record every move, link and change in a group.
pub spec fn updates_trails(before: Chart, after: Chart) -> Bool {
  records_moves(before, after)
    and records_links(before, after)
    and records_group_changes(before, after)
}
