// The caterer's view of a chart: counts of meals, with no guest's name in them.
import json { Json }
import unicode
import ./chart as charts { Chart, Guest, TableId }
import ./names { Name }

// A meal as it may be sent. A chart can also hold one that shows nothing, from an earlier release.
pub type Meal = Name where not as_seen(it).is_empty(), "must be 1 to 200 bytes, and not blank"

pub data TableMeals is Json { id: TableId, name: Text, meals: Map<Text, Int> }

// Guests who have no seat yet still eat, so they're in `total`.
pub data MealCounts is Json {
  tables: List<TableMeals>,
  unseated: Map<Text, Int>,
  total: Map<Text, Int>,
}

// `counts` says how many of these guests want each meal, so it has one meal for each and none over.
spec fn counts_meals_of(counts: Map<Text, Int>, eaters: [Guest]) -> Bool {
  counts.values().sum() == eaters.size and every meal: Text {
    (counts.get(meal) else 0) == eaters.count(guest => meal_of(guest) == meal)
  }
}

pub fn MealCounts.new(chart: Chart) -> MealCounts {
  // Each attending guest is counted in the total, and at their seat or among the unseated.
  claim counts_meals_of(
    result.total,
    chart.guests.values().filter(guest => guest.card.reply is :attending),
  )
  claim counts_meals_of(
    result.unseated,
    chart.guests.values().filter(guest => guest.card.reply is :attending and not guest.is_seated),
  )
  claim result.tables.map(shown => shown.id) == chart.tables.keys()
  claim every shown in result.tables {
    counts_meals_of(
      shown.meals,
      chart.guests.values().filter(guest => guest.is_seated and guest.table == shown.id),
    )
  }

  // So nobody is cooked for twice, or left off both the tables and the unseated list.
  claim result.tables.sum(shown => shown.meals.values().sum()) + result.unseated.values().sum()
    == result.total.values().sum()

  guests = chart.guests.values()
  tables = chart.tables.keys().map(at => table_meals(chart, guests, at))
  proof sitters_add_up(guests, tables)
  MealCounts {
    tables,
    unseated: tally(guests.filter(guest => guest.is_attending() and not guest.is_seated)),
    total: tally(guests.filter(guest => guest.is_attending())),
  }
}

fn table_meals(chart: Chart, guests: [Guest], at: TableId) -> TableMeals {
  claim result.id == at
  claim counts_meals_of(result.meals, guests.filter(guest => guest.is_seated and guest.table == at))

  TableMeals {
    id: at,
    name: chart.tables[at].name,
    meals: tally(guests.filter(guest => guest.sits_at(at))),
  }
}

proof fn sitters_add_up(guests: [Guest], tables: [TableMeals]) {
  require every i in 0..tables.size {
    every j in 0..i { tables[i].id != tables[j].id }
  }

  require every shown in tables {
    shown.meals.values().sum() == guests.count(guest => guest.is_seated and guest.table == shown.id)
  }

  claim tables.sum(shown => shown.meals.values().sum())
    == guests.count(guest => guest.is_seated and tables.any(shown => guest.table == shown.id))

  if tables.size > 0 { sitters_add_up(guests, tables[..tables.size - 1]) }
}

// Several people type the meals in, so "Fish" and "fish " are counted as one. This is shown to the
// caterer, so it isn't `unicode.name_key`, which changes how some words are spelled.
fn meal_of(guest: Guest) -> Text {
  seen = as_seen(guest.card.meal)
  if seen.is_empty() { "standard" } else { unicode.nfc(unicode.lower(seen)) }
}

// The meal's words, with one plain space between them, and only plain apostrophes.
fn as_seen(meal: Str) -> Text {
  var shown = ""
  for char in meal.chars {
    if not is_unseen(char) {
      shown.push_char(if char == '\u{2019}' { '\'' } else { char })
    }
  }

  unicode.words(shown).join(" ")
}

// Joiners aren't among these, since they change how letters and emoji look.
fn is_unseen(char: Char) -> Bool {
  match char {
    '\u{61c}' | '\u{200e}' | '\u{200f}' => true                // direction marks
    '\u{202a}'..='\u{202e}' | '\u{2066}'..='\u{2069}' => true  // those that go around some text
    '\u{200b}' | '\u{2060}' | '\u{feff}' => true               // zero-width spaces
    else => false
  }
}

fn tally(eaters: [Guest]) -> Map<Text, Int> {
  claim counts_meals_of(result, eaters)

  var counts = Map<Text, Int>()
  for done, guest in eaters {
    invariant counts.values().sum() == done
    invariant every meal: Text {
      (counts.get(meal) else 0) == eaters[..done].count(eater => meal_of(eater) == meal)
    }

    counts.increment(meal_of(guest))
  }

  counts
}
