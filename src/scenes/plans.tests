// Asking for a plan, and taking it.
import json
import tasks
import server/scenarios
import ../main { with_server }
import ./family { Family, Mark, moving, sign_up }

test "asking for a plan changes nothing, and posting it seats everyone once" with scenarios {
  with_server(() => {
    family = Family()
    (_, b) = (family.add_table("A", 4), family.add_table("B", 3))
    firsts = ["Mom", "Ann", "Cy"].map(name => family.add_guest(name))
    for name in ["Kid", "Tot"] {
      expect family.set_adult(family.add_guest(name), firsts[0]).status() == 200
    }

    family.link(family.add_guest("Bo"), firsts[1])
    family.link(family.add_guest("Di"), firsts[2])

    before = family.chart().body
    plan = family.aunt.get(family.at("plan"))
    expect plan.json_at("moves.0")
      == "\{\"guest\":\"{firsts[0]}\",\"from\":null,\"to\":\"{b}\",\"version\":2,\"plan\":true}"
    expect plan.int_at("moves.size") == 3 and plan.json_at("left") == "[]"
    expect plan.text_at("tables.1.id") == b and plan.text_at("tables.1.name") == "B"
    expect plan.json_at("tables.1.guests.0")
      == json.object().put("id", firsts[0]).put("name", "Mom").finish()
    expect plan.json_at("search_cut_short") == "false" and family.chart().body == before

    body = family.whole_plan()
    for outcome in ["applied", "already_done"] {
      expect family.aunt.post(family.at("moves"), body).text_at("outcome") == outcome
      expect family.sitters() == "A Ann Cy Bo Di; B Mom Kid Tot"
    }

    eve = family.add_guest("Eve")
    next = family.aunt.get(family.at("plan"))
    expect next.json_at("moves") == "[]" and next.json_at("tables") == "[]"
    expect next.json_at("left.0")
      == json.object().put("id", eve).put("name", "Eve").put("why", "no_room").finish()
  })
}

test "a plan names a wish that it breaks only to its author and the hosts" with scenarios {
  with_server(() => {
    family = Family()
    round = family.add_table("Round", 2)
    (ann, bo) = (family.add_guest_at("Ann", round), family.add_guest("Bo"))
    (wish, plan) = (family.wish(family.aunt, ann, "apart", bo).text_at("id"), family.at("plan"))

    hosts = family.host.get(plan)
    expect hosts.text_at("tables.0.guests.0.id") == bo and hosts.text_at("broken_wishes.0") == wish
    expect family.aunt.get(plan).body == hosts.body
    expect family.uncle.get(plan).body == hosts.body.replace(json.quote(wish), "")
    expect family.caterer.get(plan).status() == 403
    expect sign_up("stranger").get(plan).status() == 404
  })
}

test "moves are a plan if any of them says so, even if they're a repair too" with scenarios {
  mark = each(Mark { plan: false }, Mark { plan: true }, Mark { repair: true, plan: true })
  with_server(() => {
    family = Family()
    (a, b) = (family.add_table("A", 1), family.add_table("B", 2))
    (ann, bo) = (family.add_guest_at("Ann", a), family.add_guest("Bo"))
    body = moving([(ann, a, b), (bo, none, b)], marks: [Mark {}, mark])
    reply = family.aunt.post(family.at("moves"), body)
    if mark.plan == true {
      expect reply.text_at("error") == "out_of_date" and reply.contains("ask for a plan again")
      expect family.sitters() == "A Ann; B"
    } else {
      expect reply.text_at("outcome") == "applied" and family.sitters() == "A; B Ann Bo"
    }
  })
}

test "a plan has up to 1,000 moves, and any other request up to 50" with scenarios {
  (mark, limit) =
    each((Mark { plan: false }, 50), (Mark { repair: true }, 50), (Mark { plan: true }, 1_000))
  with_server(() => {
    family = Family()
    (round, ann) = (family.add_table("Round", 1), family.add_guest("Ann"))
    for (count, status) in [(limit + 1, 400), (limit, 200)] {
      move: (Str, Str?, Str?) = (ann, none, round)
      body = moving(List.filled(count, move), marks: List.filled(count - 1, Mark {}) + [mark])
      expect family.aunt.post(family.at("moves"), body).status() == status
    }
  })
}

test "a plan from before a partner accepted seats them both" with scenarios {
  with_server(() => {
    family = Family()
    (_, ann, bo) = (family.add_table("A", 2), family.add_guest("Ann"), family.add_guest("Bo"))
    family.reply(bo, "awaited")
    family.link(bo, ann)
    plan = family.whole_plan()
    family.reply(bo, "attending")
    reply = family.aunt.post(family.at("moves"), plan)
    expect reply.status() == 200 and reply.text_at("outcome") == "applied"
    expect family.sitters() == "A Ann Bo"
  })
}

test "a plan that races a decline never moves the guest who takes that seat" with scenarios {
  with_server(() => {
    family = Family()
    (a, _) = (family.add_table("A", 1), family.add_table("B", 2))
    (ann, _) = (family.add_guest_at("Ann", a), family.add_guest_at("Bo", a))
    _ = family.add_guest("Cy")
    body = family.whole_plan()
    (plan, _) = simulate(
      only: [],
      () => tasks.all(
        () => family.aunt.post(family.at("moves"), body),
        () => family.reply(ann, "declined"),
      ),
    )

    ending = (plan.status(), family.sitters())
    expect ending == (200, "A; B Bo Cy") or ending == (409, "A Bo; B")
    expect family.host.get(family.at("disputes")).int_at("disputes.size") == 0
  })
}
