// Guests' meals, and the caterer's counts of them.
import json
import server/rules
import server/saved_state
import server/scenarios { start }
import ../chart as charts { Card, Chart }
import ../main { with_server }
import ../state { database }
import ./family { Family, field }

test "the caterer gets meal counts by table, with no names" with scenarios {
  with_server(() => {
    family = Family()
    round = family.add_table("Round", 3)
    family.reply(family.add_guest_at("Absent Cohen", round), "declined")
    for meal in ["Fish", "fish ", "vegan", "fish"] {
      guest = family.add_guest_at("Hungry Cohen", round)
      expect family.aunt.patch(family.at("guests/{guest}"), field("meal", meal)).status() == 200
    }

    counts = family.caterer.get(family.at("meals"))
    expect counts.json_at("tables.0.meals") == `{"fish":2,"vegan":1}`
    expect counts.json_at("unseated") == `{"fish":1}`
    expect counts.json_at("total") == `{"fish":3,"vegan":1}`
    expect not counts.contains("Cohen")
  })
}

test "a meal is counted on one line, however its accents were typed" with scenarios {
  with_server(() => {
    family = Family()
    for meal in ["v\u{e9}g\u{e9}", "Ve\u{301}ge\u{301}"] {
      guest = family.add_guest("Hungry Cohen")
      expect family.aunt.patch(family.at("guests/{guest}"), field("meal", meal)).status() == 200
    }

    expect family.caterer.get(family.at("meals")).json_at("total") == `{"végé":2}`
  })
}

test "meals that look the same are counted on one line, and shown as they were typed"
    with scenarios {
  with_server(() => {
    family = Family()
    meals = [
      "דג",
      "דג\u{200f}",
      "gluten free",
      "gluten\u{a0}free",
      "Gluten  free",
      "kid's",
      "kid\u{2019}s",
    ]
    for index, meal in meals {
      guest =
        json.object().put("name", "Hungry").put("reply", "attending").put("meal", meal).finish()
      expect family.aunt.post(family.at("guests"), guest).status() == 201
      expect family.chart().text_at("unseated.{index}.meal") == meal
    }

    expect family.caterer.get(family.at("meals")).json_at("total")
      == `{"דג":2,"gluten free":3,"kid's":2}`
  })
}

test "an edit keeps a guest's meal unless it gives another, which can't be null" with scenarios {
  with_server(() => {
    family = Family()
    ann = family.at("guests/{family.add_guest("Ann")}")
    expect family.aunt.patch(ann, field("meal", "Fish")).text_at("reply") == "attending"
    expect family.aunt.patch(ann, `{"meal":null}`).status() == 400
    expect family.aunt.patch(ann, field("reply", "declined")).text_at("meal") == "Fish"
  })
}

test "a meal that shows nothing is refused, as a blank one is" with scenarios {
  meal = each("\u{200b}", " \u{200f}")
  with_server(() => {
    family = Family()
    (guests, ann) = (family.at("guests"), family.add_guest("Ann"))
    for (method, path) in [("POST", copy guests), ("PATCH", "{guests}/{ann}")] {
      replies = [meal, " "].map(sent => {
        family.aunt.call(method, path, json.object().put("name", "Bo").put("meal", sent).finish())
      })

      expect replies[0].status() == 400 and replies[0].body == replies[1].body
    }

    expect family.caterer.get(family.at("meals")).json_at("total") == `{"standard":1}`
  })
}

// No route stores a meal that shows nothing any more, so this saves a chart as an earlier release
// could have.
fn save_old_meal(party: Str) {
  var chart = Chart()
  chart.add_guest("ann", Card { name: "Ann", reply: :awaited, meal: "\u{200b}" }, :alone)
  with saved_state.Store = database.open() {
    database.change(rules.no_caller(), (state, _) => state.save_chart(party, chart))
  }
}

fn main_with_old_meal() -> u8 {
  if Env.get("OLD_PARTY") is some(party) {
    save_old_meal(party) catch _ { panic("the old chart wasn't saved") }
  }

  main.main()
}

test "a stored meal that shows nothing stops no edit, and counts as standard" with scenarios {
  scenarios.run(main_with_old_meal, () => {
    family = Family()
    start(["OLD_PARTY={family.path.trim_prefix("/parties/")}"])

    reply = family.aunt.patch(family.at("guests/ann"), field("reply", "attending"))
    expect reply.status() == 200 and reply.text_at("meal") == "\u{200b}"
    expect family.caterer.get(family.at("meals")).json_at("total") == `{"standard":1}`
  })
}
