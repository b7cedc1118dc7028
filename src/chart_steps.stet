// Lemmas for edits that take a chart through several steps, since its rules are about the whole
// edit, and the terms that say what each step does. None of this code runs.
//
// The prover applies a lemma that has an `about` line by itself, wherever the claims of an edit's
// steps mention those terms. So the edits needn't keep the charts in between, or cite the lemma.
part of chart

// The tables are the same, and no guest has been added or deleted.
spec fn has_same_guests(before: Chart, after: Chart) -> Bool {
  identical(after.tables, before.tables)
    and every id: GuestId { after.guests.has(id) == before.guests.has(id) }
}

// The charts differ only in that some guests have sat down.
spec fn only_seats(before: Chart, after: Chart) -> Bool {
  has_same_guests(before, after) and every id, was in before.guests {
    after.guests.get(id) == was or after.guests.get(id) == Guest { ..was, is_seated: true }
  }
}

// An edit that leaves every link and reply alone has no change in a group to record.
proof fn same_groups_record_nothing(before: Chart, after: Chart) {
  require has_same_guests(before, after)
  require every id, was in before.guests {
    after.guests.get(id) is some(now)
      and now.group == was.group
      and now.adult == was.adult
      and now.card == was.card
  }

  claim changes.records_links(before, after) and changes.records_group_changes(before, after)
  claim changes.spares_old_groups(before, after)
}

// Nobody changes tables, or is joined by anyone.
spec fn keeps_stays(before: Chart, after: Chart) -> Bool {
  every id, was in before.guests {
    after.guests.get(id) is some(now)
      and now.table == was.table
      and now.trail.is_same_stay_as(was.trail)
      and every other, member in after.guests {
        if member.group == now.group { before.guests.get(other)?.group == was.group }
      }
  }
}

proof fn trails_add_up(first: Chart, middle: Chart, last: Chart) {
  require has_same_guests(first, middle) and changes.updates_trails(first, middle)
  require has_same_guests(middle, last) and changes.updates_trails(middle, last)
  require keeps_stays(first, middle) or keeps_stays(middle, last)

  claim changes.updates_trails(first, last)

  prove changes.records_moves(first, last)
  prove changes.records_group_changes(first, last)
  prove if keeps_stays(first, middle) { changes.records_links(first, last) }
  prove if keeps_stays(middle, last) { changes.records_links(first, last) }
}

proof fn seating_keeps_rules(first: Chart, middle: Chart, last: Chart) {
  require has_same_guests(first, middle) and changes.keeps_all_rules(first, middle)
  require only_seats(middle, last) and changes.seats_groups_together(middle, last)

  about changes.keeps_all_rules(first, middle), only_seats(middle, last)

  claim changes.keeps_all_rules(first, last)

  same_groups_record_nothing(middle, last)
  trails_add_up(first, middle, last)
  prove every id, now in last.guests {
    middle.guests.get(id) is some(was) and last.can_sit(now) == middle.can_sit(was)
  }

  prove changes.seats_groups_together(first, last)
}

// The guest and their children now have that group, which was empty. If that leaves anyone behind,
// all of the old group have new versions.
spec fn splits(before: Chart, after: Chart, id: GuestId, group: Int) -> Bool {
  has_same_guests(before, after) and every other, was in before.guests {
    after.guests.get(other) is some(now)
      and was.group != group
      and now == Guest { ..was, group: now.group, trail: now.trail }
      and now.group == if other == id or was.adult == id { group } else { was.group }
      and now.trail.is_same_stay_as(was.trail)
      and if was.group == before.guests.get(id)?.group and now.trail.version == was.trail.version {
        every each, member in before.guests {
          if member.group == was.group { each == id or member.adult == id }
        }
      }
  }
}

proof fn split_is_recorded(before: Chart, after: Chart, id: GuestId, group: Int) {
  require splits(before, after, id, group) and before.guests.has(id)

  claim changes.updates_trails(before, after) and keeps_stays(before, after)

  prove every other, now in after.guests {
    before.guests.get(other) is some(was) and after.can_sit(now) == before.can_sit(was)
  }
}

// Only groups and tables have changed, and just those who changed tables have lost their seats.
spec fn only_regroups(before: Chart, after: Chart) -> Bool {
  has_same_guests(before, after) and every id, was in before.guests {
    after.guests.get(id) is some(now)
      and now.card == was.card
      and now.adult == was.adult
      and now.is_seated == (was.is_seated and now.table == was.table)
  }
}

// Only guests' tables have changed. No pinned guest has moved, each move is recorded, and nobody
// has sat down.
spec fn only_places(before: Chart, after: Chart) -> Bool {
  has_same_guests(before, after)
    and changes.keeps_pinned_in_place(before, after)
    and changes.records_moves(before, after)
    and every id, was in before.guests {
      after.guests.get(id) is some(now)
        and now == Guest { ..was, table: now.table, is_seated: now.is_seated, trail: now.trail }
        and if now.is_seated { was.is_seated and was.table == now.table }
    }
}

proof fn placing_keeps_rules(before: Chart, after: Chart) {
  require only_places(before, after)

  about only_places(before, after)

  claim changes.keeps_all_rules(before, after)

  same_groups_record_nothing(before, after)
}

// The two guests' groups are now one, and nobody else is touched.
spec fn joins(before: Chart, after: Chart, id: GuestId, other: GuestId) -> Bool {
  before.guests.get(id) is some(joining)
    and before.guests.get(other) is some(joined)
    and every each, was in before.guests {
      after.guests.get(each) is some(now)
        and if was.group == joining.group or was.group == joined.group {
          now.group == joined.group and now.table == (joined.table else joining.table)
        } else {
          now == was
        }
    }
}

// The adult is another guest, who isn't a child, and the child is nobody's adult.
spec fn can_adopt(chart: Chart, child: GuestId, adult: GuestId) -> Bool {
  child != adult
    and chart.guests.has(child)
    and chart.guests.get(adult) is some(found)
    and found.adult is none
    and every _, guest in chart.guests { guest.adult != child }
}

// The child has that adult now, and may have stood up. Nobody else's seat or adult has changed.
spec fn only_changes_adult(before: Chart, after: Chart, child: GuestId, adult: GuestId?) -> Bool {
  has_same_guests(before, after) and every id, was in before.guests {
    after.guests.get(id) is some(now)
      and now == Guest { ..was, adult: now.adult, is_seated: now.is_seated, trail: now.trail }
      and now.trail.is_same_stay_as(was.trail)
      and if id == child {
        now.adult == adult and (was.is_seated or not now.is_seated)
      } else {
        now.adult == was.adult and now.is_seated == was.is_seated
      }
  }
}

// A child who had an adult is in the new one's group, or else alone. Nobody has sat down.
spec fn is_ready_for_adult(before: Chart, after: Chart, child: GuestId, adult: GuestId) -> Bool {
  has_same_guests(before, after)
    and changes.keeps_all_rules(before, after)
    and changes.keeps_replies(before, after)
    and keeps_stays(before, after)
    and before.guests.has(child)
    and before.guests.has(adult)
    and every id, now in after.guests {
      before.guests.get(id) is some(was)
        and (now.is_seated == was.is_seated or (id == child and was.is_seated))
        and (now.adult == was.adult or (id == child and now.adult is none))
        and now.adult != child
        and now.is_pinned == was.is_pinned
    }
    and if before.guests[child].adult is not none
        and before.guests[child].group != before.guests[adult].group {
          every id, guest in after.guests {
            id == child or guest.group != after.guests[child].group
          }
        } else {
          identical(before, after)
        }
}

proof fn leaving_keeps_rules(
  first: Chart,
  freed: Chart,
  last: Chart,
  child: GuestId,
  adult: GuestId,
) {
  require first.guests.get(child)?.adult is not none and first.guests.has(adult)
  require first.guests[child].group != first.guests[adult].group
  require every _, guest in first.guests { guest.adult != child }
  require only_changes_adult(first, freed, child, none) and changes.updates_trails(first, freed)
  require splits(freed, last, child, freed.next_group)

  about only_changes_adult(first, freed, child, none), is_ready_for_adult(first, last, child, adult)

  claim is_ready_for_adult(first, last, child, adult)

  split_is_recorded(freed, last, child, freed.next_group)
  trails_add_up(first, freed, last)
  prove keeps_stays(first, last)
  prove changes.keeps_all_rules(first, last)
}

proof fn adoption_keeps_rules(
  first: Chart,
  parted: Chart,
  joined: Chart,
  last: Chart,
  child: GuestId,
  adult: GuestId,
) {
  require is_ready_for_adult(first, parted, child, adult)
  require only_regroups(parted, joined)
    and joins(parted, joined, child, adult)
    and changes.updates_trails(parted, joined)
    and changes.keeps_pinned_in_place(parted, joined)
  require only_changes_adult(joined, last, child, adult) and changes.updates_trails(joined, last)

  about is_ready_for_adult(first, parted, child, adult),
    joins(parted, joined, child, adult),
    only_changes_adult(joined, last, child, adult)

  claim changes.keeps_all_rules(first, last)

  trails_add_up(first, parted, joined)
  trails_add_up(first, joined, last)
  prove changes.keeps_pinned_in_place(first, last) and changes.keeps_replies(first, last)
  prove changes.seats_groups_together(first, last)
  if first.guests[child].adult is not none {
    prove changes.spares_group_of(first, parted, child)
    prove changes.spares_group_of(first, joined, child)
    prove changes.spares_group_of(first, last, child)
  }

  prove changes.spares_old_groups(first, last)
}
