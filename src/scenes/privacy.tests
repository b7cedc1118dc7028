// What others can't tell about a wish.
import server/scenarios { anonymous }
import server/two_worlds
import ../main { with_server }
import ./family { Family, sign_up }

test "the caterer and strangers can't tell that there's a wish" with scenarios {
  set_time_limit(5m)
  two_worlds.run(with_server, worlds => {
    (family, stranger) = (Family(), sign_up("stranger"))
    round = family.add_table("Round", 2)
    (ann, bo) = (family.add_guest_at("Ann", round), family.add_guest_at("Bo", round))
    _ = worlds.secretly(
      owner: family.aunt,
      outsiders: [family.caterer, stranger, anonymous()],
      () => family.wish(family.aunt, ann, "apart", bo, "They haven't spoken since the wedding."),
    )
  })
}

// Repairs may weigh the wish, so no table overflows here, and there are none to suggest.
test "a relative can't tell that someone else has a wish, even one that clashes with theirs"
    with scenarios {
  set_time_limit(5m)
  two_worlds.run(with_server, worlds => {
    family = Family()
    round = family.add_table("Round", 3)
    (ann, bo) = (family.add_guest_at("Ann", round), family.add_guest_at("Bo", round))
    secret = worlds.secretly(
      owner: family.aunt,
      outsiders: [family.uncle],
      () => family.wish(family.aunt, ann, "apart", bo, "They haven't spoken since the wedding."),
    )

    for kind in ["together", "apart"] {
      expect family.wish(family.uncle, ann, kind, bo).status() == 201
    }

    expect family.uncle.delete(family.at("wishes/{secret.text_at("id")}")).status() == 404
    expect family.move(family.uncle, ann, round, none).status() == 200
    expect family.move(family.uncle, ann, none, round).status() == 202
  })
}

// privacy.stet's proof of repairs is only about the party that's asked for.
test "a caterer can't tell that there's a wish from the repairs at their own party" with scenarios {
  with_server(() => {
    (family, own) = (Family(), Family("katz"))
    _ = family.admit(own.host, "caterer")
    (round, _) = (own.add_table("Round", 1), own.add_table("Spare", 1))
    for name in ["Cy", "Di"] { _ = own.add_guest_at(name, round) }
    repairs = own.at("tables/{round}/repairs")
    before = own.host.get(repairs)
    expect before.int_at("repairs.size") > 0

    (ann, bo) = (family.add_guest("Ann"), family.add_guest("Bo"))
    expect family.wish(family.aunt, ann, each("together", "apart"), bo).status() == 201
    expect own.host.get(repairs).body == before.body
  })
}

// privacy.stet's proof of a plan is only about the party that's asked for.
test "a caterer can't tell that there's a wish from the plan at their own party" with scenarios {
  with_server(() => {
    (family, own) = (Family(), Family("katz"))
    _ = family.admit(own.host, "caterer")
    _ = (own.add_table("Round", 1), own.add_guest("Cy"))
    before = own.host.get(own.at("plan"))
    expect before.int_at("moves.size") == 1

    (ann, bo) = (family.add_guest("Ann"), family.add_guest("Bo"))
    expect family.wish(family.aunt, ann, each("together", "apart"), bo).status() == 201
    expect own.host.get(own.at("plan")).body == before.body
  })
}

test "repairs don't tell a relative who made a wish, or why" with scenarios {
  set_time_limit(5m)
  two_worlds.run(with_server, worlds => {
    family = Family()
    (round, _) = (family.add_table("Round", 1), family.add_table("Spare", 1))
    (ann, bo) = (family.add_guest_at("Ann", round), family.add_guest_at("Bo", round))
    _ = worlds.secretly_either(
      owner: family.host,
      outsiders: [family.uncle],
      () => family.wish(family.aunt, ann, "together", bo, "They're engaged."),
      () => family.wish(family.host, ann, "together", bo, "Bo needs help to eat."),
    )

    expect family.uncle.get(family.at("tables/{round}/repairs")).int_at("repairs.size") > 0
  })
}
