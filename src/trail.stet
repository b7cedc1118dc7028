// What a chart remembers of a guest's past, to tell whether a move's sender saw them as they are
// now. A guest's table can't tell that alone, since they may have left it and come back.
import ./chart { TableId }

// This bounds a chart's size. A guest who has left this many tables is taken to have left them all.
const max_remembered = 10

// A stay is a guest's time at one table, or at none. It ends when they move, and also when they're
// linked, since a move that was made before then would drag the other guest along.
pub data Trail {
  version: Int = 0,  // This goes up when a stay ends, and when anyone joins the guest's group.
  // The rest say where earlier stays were, for moves that don't give a version.
  tables: List<TableId> = [],
  was_unplaced: Bool = false,
}

// Whether the guest may have had an earlier stay there. None is no table.
pub fn Trail.has_stayed(self, place: TableId?) -> Bool {
  at = place else return @was_unplaced
  @tables.size >= max_remembered or @tables.has(at)
}

pub fn Trail.after_stay(take self, place: TableId?) -> Trail {
  claim result.version > @version and result.has_stayed(place)
  claim every at: TableId {
    if @has_stayed(at) { result.has_stayed(at) }
  }

  claim result.was_unplaced == (@was_unplaced or place is none)

  var trail = self
  trail.version += 1
  match place {
    none => trail.was_unplaced = true
    some(at) => if not trail.has_stayed(at) { trail.tables.push(at) }
  }

  trail
}
