// The caterer's view of a chart: counts of meals, with no guest's name in them.
import json { Json }
import unicode
import ./chart as charts { Chart, Guest, TableId }

pub data TableMeals is Json { id: TableId, name: Text, meals: Map<Text, Int> }

// Guests who have no seat yet still eat, so they're in `total`.
pub data MealCounts is Json {
  tables: List<TableMeals>,
  unseated: Map<Text, Int>,
  total: Map<Text, Int>,
}

pub fn MealCounts.new(chart: Chart) -> MealCounts {
  MealCounts {
    tables: chart.tables.map((id, found) => TableMeals {
      id,
      name: found.name,
      meals: tally(chart, guest => guest.sits_at(id)),
    }),
    unseated: tally(chart, guest => guest.is_attending() and not guest.is_seated),
    total: tally(chart, guest => guest.is_attending()),
  }
}

// Several people type the meals in, so "Fish" and "fish " are counted as one.
fn tally(chart: Chart, is_counted: fn(Guest) -> Bool) -> Map<Text, Int> {
  var counts = Map<Text, Int>()
  for _, guest in chart.guests {
    if is_counted(guest) {
      counts.increment(unicode.lower(unicode.trim(guest.card.meal)))
    }
  }

  counts
}
