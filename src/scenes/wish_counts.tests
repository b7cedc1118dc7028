// Each table's counts of met and broken wishes, on the chart.
import tasks
import server/scenarios { kill, start }
import ../main { with_server }
import ./family { Family, field, moving, sign_up }

data TwoTables { family: Family, a: Text, b: Text, ann: Text, bo: Text, cy: Text }

// Each table has two seats. Ann and Bo sit at A, and Cy at B.
fn TwoTables.new() -> TwoTables {
  family = Family()
  (a, b) = (family.add_table("A", 2), family.add_table("B", 2))
  (ann, bo) = (family.add_guest_at("Ann", a), family.add_guest_at("Bo", a))
  cy = family.add_guest_at("Cy", b)
  TwoTables { family, a, b, ann, bo, cy }
}

test "every table has both counts, even with no wishes or guests" with scenarios {
  with_server(() => {
    TwoTables { family, .. } = TwoTables()
    _ = family.add_table("C", 2)
    chart = family.host.get(family.at("chart"))
    for at in 0..3 {
      expect chart.json_at("tables.{at}.wishes") == `{"met":0,"broken":0}`
    }
  })
}

test "a wish counts once at each of its guests' tables, and follows a swap" with scenarios {
  with_server(() => {
    TwoTables { family, a, b, ann, bo, cy } = TwoTables()
    host = family.host
    _ = (family.wish(host, ann, "apart", bo), family.wish(host, ann, "together", cy))
    expect family.wish_counts(host) == "A 0 2; B 0 1"

    expect host.post(family.at("moves"), moving([(bo, a, b), (cy, b, a)])).status() == 200
    expect family.wish_counts(host) == "A 2 0; B 1 0"
  })
}

test "wishes about the same guests each count, until they're deleted" with scenarios {
  with_server(() => {
    TwoTables { family, ann, bo, .. } = TwoTables()
    host = family.host
    _ = (family.wish(host, ann, "together", bo), family.wish(host, bo, "together", ann))
    apart = family.wish(host, ann, "apart", bo).text_at("id")
    expect family.wish_counts(host) == "A 2 1; B 0 0"

    expect host.delete(family.at("wishes/{apart}")).status() == 204
    expect family.wish_counts(host) == "A 2 0; B 0 0"
  })
}

test "a wish counts once its guests have tables, even if one waits for room" with scenarios {
  with_server(() => {
    TwoTables { family, a, b, ann, .. } = TwoTables()
    (host, di) = (family.host, family.add_guest("Di"))
    _ = family.wish(host, di, "apart", ann)
    expect family.wish_counts(host) == "A 0 0; B 0 0"

    expect family.move(host, di, none, a).text_at("guests.0.needs") == "room"
    expect family.wish_counts(host) == "A 0 1; B 0 0"
    expect family.move(host, di, a, b).status() == 200
    expect family.wish_counts(host) == "A 1 0; B 1 0"
  })
}

test "a wish counts nowhere once a guest declines, or their table is deleted" with scenarios {
  with_server(() => {
    TwoTables { family, b, ann, cy, .. } = TwoTables()
    host = family.host
    _ = family.wish(host, ann, "together", cy)
    expect family.wish_counts(host) == "A 0 1; B 0 1"

    family.reply(cy, "declined")
    expect family.wish_counts(host) == "A 0 0; B 0 0"
    family.reply(cy, "attending")
    expect family.wish_counts(host) == "A 0 1; B 0 1"
    expect host.delete(family.at("tables/{b}")).status() == 204
    expect family.wish_counts(host) == "A 0 0"
  })
}

test "a wish counts nowhere while it's about a child who can't sit" with scenarios {
  with_server(() => {
    TwoTables { family, ann, cy, .. } = TwoTables()
    host = family.host
    _ = family.wish(host, family.add_child("Kit", cy), "apart", ann)
    expect family.wish_counts(host) == "A 1 0; B 1 0"

    family.reply(cy, "awaited")
    expect family.wish_counts(host) == "A 0 0; B 0 0"
  })
}

test "a relative's wish counts for them and the host, until they leave" with scenarios {
  with_server(() => {
    TwoTables { family, bo, cy, .. } = TwoTables()
    cousin = sign_up("cousin")
    membership = family.admit(cousin, "relative")
    _ = family.wish(cousin, bo, "apart", cy)
    for reader in [cousin, family.host] { expect family.wish_counts(reader) == "A 1 0; B 1 0" }

    kill()
    start([])
    for reader in [cousin, family.host] { expect family.wish_counts(reader) == "A 1 0; B 1 0" }
    expect cousin.delete(membership).status() == 204
    expect family.wish_counts(family.host) == "A 0 0; B 0 0"
  })
}

test "the chart counts other people's wishes only for someone who's a host now" with scenarios {
  with_server(() => {
    TwoTables { family, ann, bo, cy, .. } = TwoTables()
    cohost = sign_up("cohost")
    membership = family.admit(cohost, "host")
    before = family.uncle.get(family.at("chart")).body
    _ = (family.wish(family.aunt, ann, "apart", bo), family.wish(cohost, bo, "apart", cy))
    expect family.wish_counts(cohost) == "A 1 1; B 1 0"
    expect family.wish_counts(family.aunt) == "A 0 1; B 0 0"
    expect family.uncle.get(family.at("chart")).body == before

    expect family.host.put(membership, field("role", "relative")).status() == 200
    expect family.wish_counts(cohost) == "A 1 0; B 1 0"
  })
}

test "a chart that races a swap has the counts for the seating that it shows" with scenarios {
  with_server(() => {
    TwoTables { family, a, b, ann, bo, cy } = TwoTables()
    _ = family.wish(family.aunt, ann, "apart", bo)
    (_, chart) = simulate(
      only: [],
      () => tasks.all(
        () => family.uncle.post(family.at("moves"), moving([(bo, a, b), (cy, b, a)])),
        () => family.chart(),
      ),
    )

    shown = (chart.text_at("tables.0.guests.1.id"), chart.json_at("tables.0.wishes"))
    expect shown == (bo, `{"met":0,"broken":1}`) or shown == (cy, `{"met":1,"broken":0}`)
  })
}

test "a chart that races a guest's deletion counts their wish only if it shows them"
    with scenarios {
  with_server(() => {
    TwoTables { family, ann, cy, .. } = TwoTables()
    _ = family.wish(family.aunt, ann, "apart", cy)
    (_, chart) = simulate(
      only: [],
      () => tasks.all(() => family.host.delete(family.at("guests/{cy}")), () => family.chart()),
    )

    expect chart.int_at("tables.0.wishes.met") == chart.int_at("tables.1.guests.size")
  })
}
