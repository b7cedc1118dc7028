// What a chart remembers of a guest's past, to tell whether a move's sender saw them as they are
// now. A guest's table can't tell that alone, since they may have left it and come back.
import ./chart { TableId }

// This bounds a chart's size. A guest who has left this many tables is taken to have left them all.
const max_remembered = 10

// A stay is a guest's time at one table, or at none. It ends when they move, and also when they're
// linked, since a move that was made before then would drag the other guest along.
pub data Trail {
  version: Int = 0,  // This goes up when a stay ends, and when the guest's group changes.
  // These two say where earlier stays were, for moves that don't give a version.
  tables: List<TableId> = [],
  was_unplaced: Bool = false,
  // How often the group has been split, lost a guest or changed in who can sit, since the guest was
  // last moved or joined by anyone.
  group_changes: Size = 0,
}

// A move that gives an older version than this could overwrite a move, or drag a guest along.
pub spec fn Trail.oldest_safe_version(self) -> Int { @version - @group_changes }

pub fn Trail.after_group_change(take self) -> Trail {
  Trail { ..self, version: @version + 1, group_changes: @group_changes + 1 }
}

pub fn Trail.after_join(take self) -> Trail {
  Trail { ..self, version: @version + 1, group_changes: 0 }
}

// Whether the guest may have had an earlier stay there. None is no table.
pub fn Trail.has_stayed(self, place: TableId?) -> Bool {
  at = place else return @was_unplaced
  @tables.size >= max_remembered or @tables.has(at)
}

pub fn Trail.after_stay(take self, place: TableId?) -> Trail {
  claim result.oldest_safe_version() > @version and result.has_stayed(place)
  claim every at: TableId {
    if @has_stayed(at) { result.has_stayed(at) }
  }

  claim result.was_unplaced == (@was_unplaced or place is none)

  var trail = Trail { ..self, version: @version + 1, group_changes: 0 }
  match place {
    none => trail.was_unplaced = true
    some(at) => if not trail.has_stayed(at) { trail.tables.push(at) }
  }

  trail
}

// Nothing but changes within the guest's group has happened since the earlier trail.
pub spec fn Trail.is_same_stay_as(self, earlier: Trail) -> Bool {
  @version >= earlier.version
    and @oldest_safe_version() == earlier.oldest_safe_version()
    and @tables == earlier.tables
    and @was_unplaced == earlier.was_unplaced
}
