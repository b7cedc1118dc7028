// Lemmas for edits that take a chart through several steps, since its rules are about the whole
// edit. Nothing calls this code.
part of chart

spec fn has_same_guests(before: Chart, after: Chart) -> Bool {
  identical(after.tables, before.tables)
    and every id: GuestId { after.guests.has(id) == before.guests.has(id) }
}

proof fn seatings_add_up(first: Chart, middle: Chart, last: Chart) {
  require changes.seats_groups_together(first, middle)
  require only_seats(middle, last) and changes.seats_groups_together(middle, last)

  claim changes.seats_groups_together(first, last)

  prove every id, now in last.guests {
    middle.guests.get(id) is some(was) and last.can_sit(now) == middle.can_sit(was)
  }
}

// An edit that leaves every link and reply alone has no change in a group to record.
proof fn same_groups(before: Chart, after: Chart) {
  require has_same_guests(before, after)
  require every id, was in before.guests {
    after.guests.get(id) is some(now)
      and now.group == was.group
      and now.adult == was.adult
      and now.card == was.card
  }

  claim changes.records_links(before, after) and changes.records_group_changes(before, after)
  claim changes.spares_old_groups(before, after)
}

spec fn records_all(before: Chart, after: Chart) -> Bool {
  has_same_guests(before, after)
    and changes.records_moves(before, after)
    and changes.records_links(before, after)
    and changes.records_group_changes(before, after)
}

// Nobody changes tables, or is joined by anyone.
spec fn keeps_stays(before: Chart, after: Chart) -> Bool {
  every id, was in before.guests {
    after.guests.get(id) is some(now)
      and now.table == was.table
      and now.trail.is_same_stay_as(was.trail)
      and every other, member in after.guests {
        if member.group == now.group { before.guests.get(other)?.group == was.group }
      }
  }
}

proof fn records_add_up(first: Chart, middle: Chart, last: Chart) {
  require records_all(first, middle) and records_all(middle, last)
  require keeps_stays(first, middle) or keeps_stays(middle, last)

  claim records_all(first, last)

  prove changes.records_moves(first, last)
  prove changes.records_group_changes(first, last)
  prove if keeps_stays(first, middle) { changes.records_links(first, last) }
  prove if keeps_stays(middle, last) { changes.records_links(first, last) }
}

spec fn keeps_rules(before: Chart, after: Chart) -> Bool {
  changes.keeps_pinned_in_place(before, after)
    and changes.keeps_replies(before, after)
    and changes.spares_old_groups(before, after)
    and records_all(before, after)
}

proof fn seating_keeps_rules(first: Chart, middle: Chart, last: Chart) {
  require keeps_rules(first, middle) and only_seats(middle, last)

  claim keeps_rules(first, last)

  same_groups(middle, last)
  records_add_up(first, middle, last)
}

// The guest and their children now have that group, which was empty. If that leaves anyone behind,
// all of the old group have new versions.
spec fn splits(before: Chart, after: Chart, id: GuestId, group: Int) -> Bool {
  has_same_guests(before, after) and every other, was in before.guests {
    after.guests.get(other) is some(now)
      and was.group != group
      and now == Guest { ..was, group: now.group, trail: now.trail }
      and now.group == if other == id or was.adult == id { group } else { was.group }
      and now.trail.is_same_stay_as(was.trail)
      and if was.group == before.guests.get(id)?.group and now.trail.version == was.trail.version {
        every each, member in before.guests {
          if member.group == was.group { each == id or member.adult == id }
        }
      }
  }
}

proof fn split_is_recorded(before: Chart, after: Chart, id: GuestId, group: Int) {
  require splits(before, after, id, group) and before.guests.has(id)

  claim records_all(before, after) and keeps_stays(before, after)

  prove every other, now in after.guests {
    before.guests.get(other) is some(was) and after.can_sit(now) == before.can_sit(was)
  }
}

// Only groups and tables have changed, and just those who changed tables have lost their seats.
spec fn only_regroups(before: Chart, after: Chart) -> Bool {
  has_same_guests(before, after) and every id, was in before.guests {
    after.guests.get(id) is some(now)
      and now.card == was.card
      and now.adult == was.adult
      and now.is_seated == (was.is_seated and now.table == was.table)
  }
}

// The two guests' groups are now one, and nobody else is touched.
spec fn joins(before: Chart, after: Chart, id: GuestId, other: GuestId) -> Bool {
  before.guests.get(id) is some(joining)
    and before.guests.get(other) is some(joined)
    and every each, was in before.guests {
      after.guests.get(each) is some(now)
        and if was.group == joining.group or was.group == joined.group {
          now.group == joined.group and now.table == (joined.table else joining.table)
        } else {
          now == was
        }
    }
}

// The child has that adult now, and may have stood up. Nobody else's seat or adult has changed.
spec fn only_changes_adult(before: Chart, after: Chart, child: GuestId, adult: GuestId?) -> Bool {
  has_same_guests(before, after) and every id, was in before.guests {
    after.guests.get(id) is some(now)
      and now == Guest { ..was, adult: now.adult, is_seated: now.is_seated, trail: now.trail }
      and now.trail.is_same_stay_as(was.trail)
      and if id == child {
        now.adult == adult and (was.is_seated or not now.is_seated)
      } else {
        now.adult == was.adult and now.is_seated == was.is_seated
      }
  }
}

// A child who had an adult is in the new one's group, or else alone. Nobody has sat down.
spec fn is_ready_for_adult(before: Chart, after: Chart, child: GuestId, adult: GuestId) -> Bool {
  keeps_rules(before, after)
    and keeps_stays(before, after)
    and before.guests.has(child)
    and before.guests.has(adult)
    and every id, now in after.guests {
      before.guests.get(id) is some(was)
        and (now.is_seated == was.is_seated or (id == child and was.is_seated))
        and (now.adult == was.adult or (id == child and now.adult is none))
        and now.adult != child
        and now.is_pinned == was.is_pinned
    }
    and if before.guests[child].adult is not none
        and before.guests[child].group != before.guests[adult].group {
          every id, guest in after.guests {
            id == child or guest.group != after.guests[child].group
          }
        } else {
          identical(before, after)
        }
}

proof fn leaving_keeps_rules(
  first: Chart,
  freed: Chart,
  last: Chart,
  child: GuestId,
  adult: GuestId,
) {
  require first.guests.get(child)?.adult is not none and first.guests.has(adult)
  require first.guests[child].group != first.guests[adult].group
  require every _, guest in first.guests { guest.adult != child }
  require only_changes_adult(first, freed, child, none) and records_all(first, freed)
  require splits(freed, last, child, freed.next_group)

  claim is_ready_for_adult(first, last, child, adult)

  split_is_recorded(freed, last, child, freed.next_group)
  records_add_up(first, freed, last)
  prove keeps_stays(first, last)
  prove keeps_rules(first, last)
}

proof fn adoption_keeps_rules(
  first: Chart,
  parted: Chart,
  joined: Chart,
  last: Chart,
  child: GuestId,
  adult: GuestId,
) {
  require is_ready_for_adult(first, parted, child, adult)
  require only_regroups(parted, joined)
    and joins(parted, joined, child, adult)
    and keeps_rules(parted, joined)
  require only_changes_adult(joined, last, child, adult) and records_all(joined, last)

  claim keeps_rules(first, last) and changes.seats_groups_together(first, last)

  records_add_up(first, parted, joined)
  records_add_up(first, joined, last)
  prove changes.keeps_pinned_in_place(first, last) and changes.keeps_replies(first, last)
  prove changes.seats_groups_together(first, last)
  if first.guests[child].adult is not none {
    prove changes.spares_group_of(first, parted, child)
    prove changes.spares_group_of(first, joined, child)
    prove changes.spares_group_of(first, last, child)
  }

  prove changes.spares_old_groups(first, last)
}
