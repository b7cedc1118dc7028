// Asking for repairs, and taking them.
import json
import tasks
import server/scenarios
import ../main { with_server }
import ./family { Family, Mark, moving }

test "a repair is submitted like any moves, and is checked again then" with scenarios {
  with_server(() => {
    family = Family()
    round = family.add_table("Round", 1)
    _ = family.add_table("Spare", 1)
    (ann, bo) = (family.add_guest_at("Ann", round), family.add_guest_at("Bo", round))
    wish = family.wish(family.aunt, ann, "together", bo).text_at("id")
    expect family.chart().text_at("unseated.0.needs") == "room"

    repairs = family.at("tables/{round}/repairs")
    expect family.host.get(repairs).text_at("repairs.0.broken_wishes.0") == wish
    expect not family.uncle.get(repairs).contains(wish)
    body = "\{\"moves\":{family.uncle.get(repairs).json_at("repairs.0.moves")}}"

    family.pin(bo)
    expect family.uncle.post(family.at("moves"), body).text_at("error") == "pinned"
    expect family.host.delete(family.at("guests/{bo}/pin")).status() == 200
    expect family.uncle.post(family.at("moves"), body).text_at("outcome") == "applied"
    expect family.chart().int_at("unseated.size") == 0
  })
}

test "a repair keeps a wish for a relative who can't see it" with scenarios {
  with_server(() => {
    family = Family()
    (a, b, c) = (family.add_table("A", 2), family.add_table("B", 3), family.add_table("C", 1))
    gran = family.add_guest_at("Gran", a)
    family.pin(gran)
    (ann, al) = (family.add_guest("Ann"), family.add_guest("Al"))
    family.link(al, ann)
    expect family.move(family.aunt, ann, none, a).status() == 200
    max = family.add_guest_at("Max", b)
    wish = family.wish(family.aunt, ann, "apart", max).text_at("id")

    repairs = family.at("tables/{a}/repairs")
    (hosts, uncles) = (family.host.get(repairs), family.uncle.get(repairs))
    marks = List.filled(2, Mark { repair: true })
    expect "\{\"moves\":{hosts.json_at("repairs.0.moves")}}"
      == moving([(ann, a, b), (max, b, c)], versions: [2, 1], marks)
    expect hosts.text_at("repairs.1.broken_wishes.0") == wish
    expect uncles.body == hosts.body.replace(json.quote(wish), "")
  })
}

test "moves are a repair if any of them says so, and otherwise may overflow a table"
    with scenarios {
  mark = each(Mark {}, Mark { repair: false }, Mark { repair: true })
  with_server(() => {
    family = Family()
    (a, b) = (family.add_table("A", 3), family.add_table("B", 1))
    (ann, _) = (family.add_guest_at("Ann", a), family.add_three_at(a))
    zed = family.add_guest_at("Zed", b)

    // Only the last move, which goes nowhere, gets the mark.
    body = moving([(ann, a, b), (zed, b, b)], marks: [Mark {}, mark])
    reply = family.aunt.post(family.at("moves"), body)
    if mark.repair == true {
      expect reply.text_at("error") == "out_of_date" and family.sitters() == "A Ann; B Zed"
    } else {
      expect reply.text_at("outcome") == "applied" and family.sitters() == "A Mom Kid Tot; B Zed"
      expect reply.text_at("guests.0.table") == b and reply.text_at("guests.0.needs") == "room"
    }
  })
}

test "a repair is refused while its table is full, and applied once there's room again"
    with scenarios {
  with_server(() => {
    family = Family()
    (a, b) = (family.add_table("A", 3), family.add_table("B", 1))
    _ = family.add_guest_at("Ann", a)
    _ = family.add_three_at(a)
    body = family.first_repair(a)
    zed = family.add_guest_at("Zed", b)

    refusal = family.aunt.post(family.at("moves"), body)
    expect family.sitters() == "A Ann; B Zed"
    expect refusal.status() == 409 and refusal.text_at("error") == "out_of_date"
    expect refusal.contains("ask for repairs again")
    expect family.host.get(family.at("disputes")).int_at("disputes.size") == 0

    family.reply(zed, "declined")
    for outcome in ["applied", "already_done"] {
      expect family.aunt.post(family.at("moves"), body).text_at("outcome") == outcome
      expect family.sitters() == "A Mom Kid Tot; B Ann"
    }
  })
}

test "a repair that races a move for the last seat never costs its guest hers" with scenarios {
  with_server(() => {
    family = Family()
    (a, b) = (family.add_table("A", 3), family.add_table("B", 1))
    _ = family.add_guest_at("Ann", a)
    _ = family.add_three_at(a)
    (body, zed) = (family.first_repair(a), family.add_guest("Zed"))
    (repair, _) = simulate(
      only: [],
      () => tasks.all(
        () => family.aunt.post(family.at("moves"), body),
        () => family.move(family.uncle, zed, none, b),
      ),
    )

    ending = (repair.status(), family.sitters())
    expect ending == (200, "A Mom Kid Tot; B Ann") or ending == (409, "A Ann; B Zed")
  })
}
