// Tables and guests, with their links, pins and required adults.
import json
import server/scenarios { power_loss, start }
import ../main { with_server }
import ./family { Family, field }

test "relatives keep the guest list, and it outlasts a power failure" with scenarios {
  with_server(() => {
    family = Family()
    mom = family.add_guest("Mom")
    expect family.post_child("Kid", mom).text_at("needs") == "table"
    family.reply(mom, "declined")

    power_loss()
    start([])
    chart = family.chart()
    expect chart.text_at("not_attending.0.name") == "Mom"
    expect chart.int_at("unseated.size") == 1 and chart.text_at("unseated.0.needs") == "adult"
    expect family.caterer.get(family.at("chart")).status() == 403
  })
}

test "a guest's name has up to 200 bytes, in a body of up to 64 KiB" with scenarios {
  with_server(() => {
    family = Family()
    longest = "ד".repeat(100)
    for (name, status) in [(copy longest, 201), (longest + "a", 400), ("a".repeat(70_000), 413)] {
      expect family.aunt.post(family.at("guests"), field("name", name)).status() == status
    }
  })
}

test "hosts arrange the tables, links and required adults" with scenarios {
  with_server(() => {
    family = Family()
    (host, round) = (family.host, family.at("tables/{family.add_table("Round", 8)}"))
    expect host.patch(round, `{"seats":0}`).status() == 400
    expect host.patch(round, `{"seats":6}`).text_at("name") == "Round"
    expect family.chart().int_at("tables.0.seats") == 6
    expect host.delete(round).status() == 204 and host.delete(round).status() == 404

    (mom, kid) = (family.add_guest("Mom"), family.at("guests/{family.add_guest("Kid")}"))
    group = host.put("{kid}/link", field("guest", mom)).int_at("group")
    expect family.chart().int_at("unseated.0.group") == group
    expect host.put("{kid}/adult", field("guest", mom)).text_at("adult") == mom
    expect host.delete("{kid}/link").text_at("error") == "needs_adult"
    expect host.delete("{kid}/adult").json_at("adult") == "null"
    expect host.delete("{kid}/link").int_at("group") != group
    expect host.put("{kid}/pin", "").text_at("error") == "no_table"
    expect host.delete(kid).status() == 204
    expect family.chart().int_at("unseated.size") == 1
  })
}

test "another party's host can't pin a guest" with scenarios {
  with_server(() => {
    (family, others) = (Family(), Family("katz"))
    pin = "guests/{family.add_guest_at("Ann", family.add_table("Round", 1))}/pin"
    expect others.host.put(family.at(pin), "").status() == 404
    expect others.host.put(others.at(pin), "").status() == 404
    expect family.chart().json_at("tables.0.guests.0.pinned") == "false"
  })
}

test "a child and their new adult wait together for the last seat, and a plan seats both"
    with scenarios {
  with_server(() => {
    family = Family()
    (a, _) = (family.add_table("A", 2), family.add_table("B", 8))
    mum = family.add_guest("Mum")
    kit = family.add_child("Kit", mum)
    expect family.move(family.aunt, mum, none, a).status() == 200
    family.reply(mum, "declined")
    _ = family.add_guest_at("Zed", a)

    expect family.set_adult(kit, family.add_guest("Aunt")).status() == 200
    expect family.sitters() == "A Zed; B" and family.waiters() == "Kit at A, Aunt at A"
    expect family.aunt.get(family.at("plan")).json_at("left") == "[]"
    expect family.aunt.post(family.at("moves"), family.whole_plan()).status() == 200
    expect family.sitters() == "A Zed; B Kit Aunt"
  })
}

test "a child who gets another adult leaves their family where it is, unless the child is pinned"
    with scenarios {
  is_kit_pinned = each(false, true)
  with_server(() => {
    family = Family()
    (a, b) = (family.add_table("A", 8), family.add_table("B", 3))
    mum = family.add_guest_at("Mum", a)
    family.link(family.add_guest("Stepdad"), mum)
    (kit, _) = (family.add_child("Kit", mum), family.add_child("Liv", mum))
    dad = family.add_guest_at("Dad", b)
    pinned = if is_kit_pinned { kit } else { mum }
    family.pin(pinned)

    before = family.chart().body
    reply = family.set_adult(kit, dad)
    if is_kit_pinned {
      expect reply.status() == 409 and reply.text_at("error") == "pinned"
      expect family.chart().body == before
    } else {
      expect reply.status() == 200 and reply.text_at("adult") == dad
      expect family.sitters() == "A Mum Stepdad Liv; B Kit Dad"
      expect family.seated_groups() == "Mum+Stepdad+Liv Kit+Dad"
    }
  })
}

test "once a child's adult is cleared, the next counts as their first, and the groups join"
    with scenarios {
  with_server(() => {
    family = Family()
    (a, b) = (family.add_table("A", 4), family.add_table("B", 4))
    kit = family.add_child("Kit", family.add_guest_at("Mum", a))
    dad = family.add_guest_at("Dad", b)
    expect family.sitters() == "A Mum Kit; B Dad"

    expect family.host.delete(family.at("guests/{kit}/adult")).status() == 200
    expect family.set_adult(kit, dad).status() == 200
    expect family.sitters() == "A; B Mum Kit Dad" and family.seated_groups() == "Mum+Kit+Dad"
  })
}

test "an adult can't become a child, or their own adult, and a new guest has one tie at most"
    with scenarios {
  with_server(() => {
    family = Family()
    (mum, dad) = (family.add_guest("Mum"), family.add_guest("Dad"))
    _ = family.add_child("Kit", mum)
    before = family.chart().body
    for (child, code) in [(mum, "has_children"), (dad, "not_an_adult")] {
      refusal = family.set_adult(child, dad)
      expect refusal.status() == 409 and refusal.text_at("error") == code
    }

    both = json.object().put("name", "Liv").put("linked_to", dad).put("adult", mum).finish()
    expect family.aunt.post(family.at("guests"), both).status() == 400
    expect family.chart().body == before
  })
}
