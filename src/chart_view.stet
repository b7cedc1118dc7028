// The chart as relatives see it.
import json { Json }
import ./chart { Chart, Guest, GuestId, Rsvp, TableId }
import ./wish as wishing { Wish, WishCounts }

// What an unseated guest is waiting for.
pub type Need = table | room | adult

pub data GuestView {
  id: GuestId,
  name: Text,
  reply: Rsvp,
  meal: Text,
  table: TableId?,
  version: Int,
  group: Int,
  adult: GuestId?,
  pinned: Bool,
  needs: Need?,
}

pub GuestView is Json { writes_null = true }

pub data TableView is Json {
  id: TableId,
  name: Text,
  seats: Int,
  overflow: Int,
  wishes: WishCounts,
  guests: List<GuestView>,
}

pub data ChartView is Json {
  tables: List<TableView>,
  unseated: List<GuestView>,
  not_attending: List<GuestView>,
}

spec fn times_listed(list: [GuestView], id: GuestId) -> Int { list.count(shown => shown.id == id) }

pub fn ChartView.new(chart: Chart, wishes: [(Text, Wish)]) -> ChartView {
  // Every attending guest is listed once: at their own table if they have a seat, or as unseated.
  claim every id, guest in chart.guests {
    times_listed(result.unseated, id)
      == if guest.card.reply is :attending and not guest.is_seated { 1 } else { 0 }
  }

  claim result.tables.map(shown => shown.id) == chart.tables.keys()
  claim every shown in result.tables {
    every id, guest in chart.guests {
      times_listed(shown.guests, id)
        == if guest.is_seated and guest.table == shown.id { 1 } else { 0 }
    }
  }

  // The counts are for that same seating.
  claim every shown in result.tables { shown.wishes.are_for(shown.id, chart, wishes) }

  // Nobody is sent to rearrange a table that has no attending guest.
  claim every shown in result.tables {
    if every _, guest in chart.guests {
      guest.table != shown.id or guest.card.reply is not :attending
    } {
      shown.wishes.met == 0 and shown.wishes.broken == 0
    }
  }

  counts = wishing.counts_by_table(chart, wishes)
  ChartView {
    tables: chart.tables.keys().map(at => table_view(chart, at, counts[at])),
    unseated: guests_where(chart, guest => guest.is_attending() and not guest.is_seated),
    not_attending: guests_where(chart, guest => not guest.is_attending()),
  }
}

fn table_view(chart: Chart, at: TableId, wishes: WishCounts) -> TableView {
  claim result.id == at
  claim every id, guest in chart.guests {
    times_listed(result.guests, id) == if guest.is_seated and guest.table == at { 1 } else { 0 }
  }

  TableView {
    id: at,
    name: chart.tables[at].name,
    seats: chart.tables[at].seats,
    overflow: chart.overflow(at),
    wishes,
    guests: guests_where(chart, guest => guest.sits_at(at)),
  }
}

fn guests_where(chart: Chart, is_wanted: fn(Guest) -> Bool) -> List<GuestView> {
  chart.guests.keys().filter(id => is_wanted(chart.guests[id])).map(id => GuestView(chart, id))
}

pub fn GuestView.new(chart: Chart, id: GuestId) -> GuestView {
  guest = chart.guests[id]
  GuestView {
    id,
    name: guest.card.name,
    reply: guest.card.reply,
    meal: guest.card.meal,
    table: guest.table,
    version: guest.trail.version,
    group: guest.group,
    adult: guest.adult,
    pinned: guest.is_pinned,
    needs: need(chart, guest),
  }
}

fn need(chart: Chart, guest: Guest) -> Need? {
  if guest.is_seated or not guest.is_attending() { return none }
  if not chart.can_sit(guest) { :adult } else if guest.table is none { :table } else { :room }
}
