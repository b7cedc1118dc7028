// Which line a meal is counted on. The claims allow any, so long as each guest is on just one.
import ./chart as charts { Card, GuestId }
import ./names { Name }

// These all look different, some only by a space, an apostrophe or how their letters join.
const dishes: List<Text> = [
  "gluten free",
  "glutenfree",
  "kid's fish pie",
  "kids fish pie",
  "v\u{e9}g\u{e9}",
  "דג",
  "ته\u{200c}چین",
  "تهچین",
  "standard",
  "",
]

fn with_property(name: Str) -> List<Char> {
  ranges = unicode.property_ranges(name) else panic("no such property")
  var found = List<Char>()
  for range in ranges.chunks(2) {
    for code in range[0]..=range[1] {
      found.push(Char.of(u32(code)) else panic("no such character"))
    }
  }

  found
}

const spaces = with_property("White_Space")
const unseen = with_property("Bidi_Control") + "\u{200b}\u{2060}\u{feff}".char_list()

type Dish = Int where 0 <= it < 10

// A way to type a meal that doesn't change what it is. The numbers say where, and which character.
type Quirk = mark(u8, u8) | other_space(u8) | extra_space(u8, u8) | curly | capitals | loose_accents

fn with_quirk(meal: Str, quirk: Quirk) -> Text {
  var chars = meal.char_list()
  match quirk {
    :mark(at, which) => chars.insert(Int(at) % (chars.size + 1), unseen[Int(which) % unseen.size])
    :other_space(which) => if chars.find(' ') is some(at) {
      chars[at] = spaces[Int(which) % spaces.size]
    }
    :extra_space(at, which) => {
      var gaps: List<Int> = [0, chars.size]
      for index, char in chars {
        if char.is_space() { gaps.push(index) }
      }

      chars.insert(gaps[Int(at) % gaps.size], spaces[Int(which) % spaces.size])
    }
    :curly => return meal.replace("'", "\u{2019}")
    :capitals => return unicode.upper(meal)
    :loose_accents => return unicode.nfd(meal)
  }

  chars.map(char => "{char}").join("")
}

// A chart can hold a meal that shows nothing, since those weren't always refused.
fn expect_counted_by_dish(orders: [(Dish, List<Quirk>)]) {
  var chart = Chart(), expected = Map<Text, Int>()
  for index, (dish, quirks) in orders {
    var typed = copy dishes[dish]
    for quirk in quirks { typed = with_quirk(typed, quirk) }
    meal = Name.of(typed) else continue
    chart.add_guest(GuestId("{index}"), Card { name: "Guest", reply: :attending, meal }, :alone)
    expected.increment(if dishes[dish] == "" { "standard" } else { dishes[dish] })
  }

  expect MealCounts(chart).total == expected
}

test "however meals are typed, each dish has one line" (orders: List<(Dish, List<Quirk>)>) {
  expect_counted_by_dish(orders)
}

test "no mark or space, at any place, gives a dish a second line" {
  for dish in 0..10 {
    for at in 0..16 {
      for which in 0..max(spaces.size, unseen.size) {
        (mark, space) = (Quirk.mark(u8(at), u8(which)), Quirk.extra_space(u8(at), u8(which)))
        expect_counted_by_dish([
          (dish, [:loose_accents, space, mark]),
          (dish, [:other_space(u8(which))]),
        ])
      }
    }
  }
}
