// These tests run the real server on a simulated network, disk and clock.
import json
import tasks
import server/access_test { Customer }
import server/request_search
import server/scenarios {
  Reply, TestClient, anonymous, as_user, becomes_true, day, kill, move_clock, power_loss, start,
  stored_rows, wait,
}
import server/two_worlds
import ./family { Family, Mark, field, log_in, moving, sign_up }
import ./wish { Clash }

fn with_server(scenario: fn()) { scenarios.run(main, scenario) }

const hosts_only: List<Text> = [
  "DELETE /parties/:party",
  "POST DELETE /parties/:party/invitations",
  "POST PATCH DELETE /parties/:party/tables/*",
  "PUT DELETE /parties/:party/guests/*",
  "POST /parties/:party/disputes/:id/verdict",
]

const family_only: List<Text> = [
  "GET /parties/:party/chart",
  "POST PATCH /parties/:party/guests/*",
  "POST /parties/:party/moves",
  "GET /parties/:party/tables/:id/repairs",
  "GET /parties/:party/plan",
  "GET POST DELETE /parties/:party/wishes/*",
  "GET DELETE /parties/:party/disputes/*",
]

fn set_up_customer(name: Str) -> Customer {
  family = Family(name)
  spare = sign_up("{name}spare")
  spare_path = family.admit(spare, "host")
  second_login = log_in(name)
  (round, long) = (family.add_table("{name} round", 1), family.add_table("{name} long", 3))
  gran = family.add_guest_at("{name} gran", round)
  late = family.add_guest_at("{name} late", round)
  _ = family.move(family.uncle, late, none, long)
  _ = family.move(family.aunt, late, round, round)
  _ = family.move(family.aunt, late, round, round, version: 1)
  for mark in [Mark { repair: true }, Mark { plan: true }] {
    _ = family.aunt.post(family.at("moves"), moving([(late, round, round)], marks: [mark]))
  }

  _ = family.wish(family.aunt, gran, "apart", late, "{name} quarrel")
  (first, second) = (family.add_guest("{name} first"), family.add_guest("{name} second"))
  kin = ["adult", "linked_to"].map(tie => {
    body = json.object().put("name", "{name} kin").put(tie, gran).finish()
    family.aunt.post(family.at("guests"), body).text_at("id")
  })

  // The access test repeats a pin on a guest who's added as the pinned one was. A pin needs a
  // table, so these are guests who start out with one.
  _ = family.host.put(family.at("guests/{kin[0]}/pin"), "")
  _ = family.host.delete(family.at("guests/{kin[0]}/pin"))
  _ = family.host.put(family.at("guests/{kin[1]}/pin"), "")

  for tie in ["adult", "link"] {
    _ = family.host.put(family.at("guests/{first}/{tie}"), field("guest", second))
    _ = family.host.delete(family.at("guests/{first}/{tie}"))
  }

  Customer {
    people: [family.host, spare, family.aunt, family.uncle, family.caterer],
    refused: hosts_only.map(route => (family.aunt, route))
      + (hosts_only + family_only).map(route => (family.caterer, route)),
    leavers: [
      (spare, family.host.new_request("DELETE", spare_path, "")),
      (second_login, second_login.new_request("POST", "/logout", "")),
    ],
  }
}

// This fails if one customer can see or change another's data.
test "each route keeps customers apart" with scenarios {
  set_time_limit(5m)

  // An invitation works for whoever was given the party's id and the code.
  accepting = "POST /parties/:party/helpers"
  access_test.run(with_server, set_up_customer, [:shared_input(accepting, "code")])
}

// This sends thousands of generated requests, and fails if one breaks a rule in state.stet, causes
// a panic or gets a 500.
test "no sequence of requests breaks a rule" (seed: request_search.Seed) with scenarios {
  set_time_limit(5m)
  request_search.run(with_server, seed, set_up_customer)
}

test "an old session needs the password to delete the account" with scenarios {
  with_server(() => {
    ann = sign_up("ann")
    wait(day)
    expect ann.delete("/me").status() == 403
    expect ann.call("DELETE", "/me", `{"password":"ann password"}`).status() == 204
  })
}

test "a member starts at most 20 parties, each with a name" with scenarios {
  with_server(() => {
    ann = sign_up("ann")
    expect ann.post("/parties", `{"name":" "}`).status() == 400
    for _ in 0..20 {
      expect ann.post("/parties", `{"name":"Eli's party"}`).status() == 201
    }

    expect ann.post("/parties", `{"name":"One more"}`).status() == 409
  })
}

test "only hosts choose helpers, and anyone may leave" with scenarios {
  with_server(() => {
    (family, cousin) = (Family(), sign_up("cousin"))
    expect family.aunt.get("/parties").text_at("parties.0.role") == "relative"
    expect family.caterer.get(family.at("helpers")).int_at("helpers.size") == 4
    expect cousin.get(family.at("helpers")).status() == 404

    membership = family.admit(cousin, "relative")
    expect cousin.put(membership, field("role", "host")).status() == 403
    expect cousin.delete(family.path).status() == 403
    expect family.uncle.delete(membership).status() == 403
    expect cousin.delete(membership).status() == 204
    expect cousin.get("/parties").int_at("parties.size") == 0
  })
}

type Ending = used | expired | withdrawn | host_demoted | host_removed | host_gone

test "an invitation that has ended lets nobody in" with scenarios {
  ending = each(Ending.all)
  with_server(() => {
    (family, cohost, cousin) = (Family(), sign_up("cohost"), sign_up("cousin"))
    membership = family.admit(cohost, "host")
    code = family.invite(cohost, "relative")
    match ending {
      :used => expect sign_up("other").post(family.at("helpers"), code).status() == 201
      :expired => move_clock(day * 14)
      :withdrawn => expect family.host.delete(family.at("invitations")).status() == 204
      :host_demoted => expect family.host.put(membership, field("role", "relative")).status() == 200
      :host_removed => expect family.host.delete(membership).status() == 204
      :host_gone => expect cohost.delete("/me").status() == 204
    }

    expect cousin.post(family.at("helpers"), code).status() == 404
  })
}

test "a party keeps a host, and goes with its last host's account" with scenarios {
  with_server(() => {
    (family, cohost) = (Family(), sign_up("cohost"))
    membership = family.admit(cohost, "host")
    expect family.host.delete("/me").status() == 204
    wait(1m)
    expect family.uncle.get("/parties").int_at("parties.size") == 1

    expect cohost.put(membership, field("role", "relative")).status() == 409
    expect cohost.delete(membership).status() == 409
    expect cohost.delete("/me").status() == 204
    expect becomes_true(1m, () => family.uncle.get("/parties").int_at("parties.size") == 0)
  })
}

test "a host can't step down just after the only other one has closed their account"
    with scenarios {
  with_server(() => {
    (family, cohost) = (Family(), sign_up("cohost"))
    membership = family.admit(cohost, "host")
    expect family.host.delete("/me").status() == 204
    expect cohost.put(membership, field("role", "relative")).status() == 409
    wait(1m)
    expect cohost.get(family.at("chart")).status() == 200
  })
}

table Sequel        | status: Int {
  step_down         | 409
  leave             | 409
  promote           | 200
  dismiss           | 204
  accept_invitation | 404
}

// A closed account's rows are deleted in the background, which races with the next request.
test "a host who has closed their account is gone at once, and the other keeps the party"
    with scenarios {
  sequel = each(Sequel.all)
  with_server(() => {
    family = Family()
    (cohost, cousin, invited) = (sign_up("cohost"), sign_up("cousin"), sign_up("invited"))
    (cohosts, cousins) = (family.admit(cohost, "host"), family.admit(cousin, "relative"))
    code = family.invite(family.host, "host")
    reply = simulate(only: [], () => {
      expect family.host.delete("/me").status() == 204
      match sequel {
        :step_down => cohost.put(cohosts, field("role", "relative"))
        :leave => cohost.delete(cohosts)
        :promote => cohost.put(cousins, field("role", "host"))
        :dismiss => cohost.delete(cousins)
        :accept_invitation => invited.post(family.at("helpers"), code)
      }
    })

    expect reply.status() == sequel.status
    wait(1m)
    expect cohost.get("/parties").text_at("parties.0.role") == "host"
  })
}

test "a repeated write shows nothing of a party that went with its last host" with scenarios {
  with_server(() => {
    family = Family()
    (aunt, ann) = (family.aunt.with_header("idempotency-key", "once"), family.add_guest("Ann"))
    expect aunt.patch(family.at("guests/{ann}"), field("meal", "fish")).text_at("name") == "Ann"
    expect family.host.delete("/me").status() == 204
    wait(1m)
    expect aunt.patch(family.at("guests/{ann}"), field("meal", "fish")).status() == 409
  })
}

type Loss = demoted | dismissed | left | party_deleted | last_host_gone

test "however a helper loses a party, their repeated writes show no more of it" with scenarios {
  loss = each(Loss.all)
  with_server(() => {
    (family, cousin) = (Family(), sign_up("cousin"))
    membership = family.admit(cousin, "relative")
    (ann, bo) = (family.add_guest("Ann"), family.add_guest("Bo"))
    writes: List<(Text, Text, Text)> = [
      ("POST", "guests", field("name", "Cy")),
      ("PATCH", "guests/{ann}", field("meal", "fish")),
      ("POST", "moves", moving([(ann, none, none)])),
      (
        "POST",
        "wishes",
        json.encode(Map.of_pairs([("kind", "apart"), ("first", ann), ("second", bo)])),
      ),
    ]

    // A repeat gets the first reply until then, even if someone else's role has changed.
    first = send_with_keys(cousin, family, writes)
    expect first.all(reply => reply.status() < 300)
    expect family.host.delete(family.admit(sign_up("other"), "relative")).status() == 204
    expect send_with_keys(cousin, family, writes).map(reply => reply.body)
      == first.map(reply => reply.body)

    ending = match loss {
      :demoted => family.host.put(membership, field("role", "caterer"))
      :dismissed => family.host.delete(membership)
      :left => cousin.delete(membership)
      :party_deleted => family.host.delete(family.path)
      :last_host_gone => family.host.delete("/me")
    }

    expect ending.status() < 300
    wait(1m)
    for reply in send_with_keys(cousin, family, writes) {
      expect reply.text_at("error") == "already_done"
    }
  })
}

// Sends each method, path and body under an idempotency key of its own, which is the same each
// time.
fn send_with_keys(by: TestClient, family: Family, writes: [(Text, Text, Text)]) -> List<Reply> {
  writes.map(((method, path, body)) => {
    by.with_header("idempotency-key", path).call(method, family.at(path), body)
  })
}

test "relatives keep the guest list, and it outlasts a power failure" with scenarios {
  with_server(() => {
    family = Family()
    mom = family.add_guest("Mom")
    expect family.post_child("Kid", mom).text_at("needs") == "table"
    family.reply(mom, "declined")

    power_loss()
    start([])
    chart = family.chart()
    expect chart.text_at("not_attending.0.name") == "Mom"
    expect chart.int_at("unseated.size") == 1 and chart.text_at("unseated.0.needs") == "adult"
    expect family.caterer.get(family.at("chart")).status() == 403
  })
}

test "hosts arrange the tables, links and required adults" with scenarios {
  with_server(() => {
    family = Family()
    (host, round) = (family.host, family.at("tables/{family.add_table("Round", 8)}"))
    expect host.patch(round, `{"seats":0}`).status() == 400
    expect host.patch(round, `{"seats":6}`).text_at("name") == "Round"
    expect family.chart().int_at("tables.0.seats") == 6
    expect host.delete(round).status() == 204 and host.delete(round).status() == 404

    (mom, kid) = (family.add_guest("Mom"), family.at("guests/{family.add_guest("Kid")}"))
    group = host.put("{kid}/link", field("guest", mom)).int_at("group")
    expect family.chart().int_at("unseated.0.group") == group
    expect host.put("{kid}/adult", field("guest", mom)).text_at("adult") == mom
    expect host.delete("{kid}/link").text_at("error") == "needs_adult"
    expect host.delete("{kid}/adult").json_at("adult") == "null"
    expect host.delete("{kid}/link").int_at("group") != group
    expect host.put("{kid}/pin", "").text_at("error") == "no_table"
    expect host.delete(kid).status() == 204
    expect family.chart().int_at("unseated.size") == 1
  })
}

test "of two relatives who move one guest at once, the second is left to a host" with scenarios {
  with_server(() => {
    family = Family()
    tables = [family.add_table("Left", 2), family.add_table("Right", 2)]
    (relatives, ann) = ([family.aunt, family.uncle], family.add_guest("Ann"))
    replies = simulate(
      only: [],
      () => tasks.map_index(2, i => family.move(relatives[i], ann, none, tables[i])),
    )
    expect replies.map(reply => reply.status()).sorted() == [200, 202]

    late = if replies[0].status() == 202 { 0 } else { 1 }
    expect family.chart().text_at("tables.{1 - late}.guests.0.id") == ann
    expect relatives[1 - late].get(family.at("disputes")).int_at("disputes.size") == 0

    verdict = family.at("disputes/{replies[late].text_at("dispute")}/verdict")
    expect relatives[late].post(verdict, field("verdict", "accepted")).status() == 403
    expect family.host.post(verdict, field("verdict", "accepted")).status() == 204
    expect family.host.post(verdict, field("verdict", "rejected")).text_at("error") == "settled"
    expect family.chart().text_at("tables.{late}.guests.0.id") == ann
  })
}

test "a move that races a decline never leaves the guest seated" with scenarios {
  with_server(() => {
    family = Family()
    (round, ann) = (family.add_table("Round", 2), family.add_guest("Ann"))
    simulate(only: [], () => {
      _ = tasks.all(
        () => family.move(family.aunt, ann, none, round),
        () => family.reply(ann, "declined"),
      )
    })

    expect family.chart().int_at("tables.0.guests.size") == 0
  })
}

test "a dispute can't be accepted for a guest who has since declined or been pinned"
    with scenarios {
  with_server(() => {
    family = Family()
    (left, right) = (family.add_table("Left", 2), family.add_table("Right", 2))
    ann = family.add_guest_at("Ann", left)
    dispute = family.move(family.uncle, ann, none, right).text_at("dispute")
    expect family.move(family.uncle, ann, none, right).text_at("dispute") == dispute
    expect family.host.get(family.at("disputes")).text_at("disputes.0.moves.0.now") == left

    family.pin(ann)
    expect family.settle(dispute, "accepted").text_at("error") == "pinned"
    expect family.host.delete(family.at("guests/{ann}/pin")).status() == 200
    family.reply(ann, "declined")
    expect family.settle(dispute, "accepted").text_at("error") == "not_attending"

    expect family.settle(dispute, "rejected").status() == 204
    expect family.uncle.get(family.at("disputes")).text_at("disputes.0.verdict") == "rejected"
    expect family.aunt.delete(family.at("disputes/{dispute}")).status() == 404
    expect family.uncle.delete(family.at("disputes/{dispute}")).status() == 204
  })
}

test "a verdict that races a decline never seats the guest, or undoes their reply" with scenarios {
  is_named = each(true, false)
  with_server(() => {
    family = Family()
    (left, right) = (family.add_table("Left", 2), family.add_table("Right", 2))
    (ann, bo) = (family.add_guest_at("Ann", left), family.add_guest("Bo"))
    family.link(bo, ann)
    dispute = family.move(family.uncle, ann, none, right).text_at("dispute")
    decliner = if is_named { ann } else { bo }
    (ruling, _) = simulate(
      only: [],
      () => tasks.all(
        () => family.settle(dispute, "accepted"),
        () => family.reply(decliner, "declined"),
      ),
    )

    is_moved = ruling.status() == 204
    expect is_moved or (is_named and ruling.text_at("error") == "not_attending")
    chart = family.chart()
    expect chart.text_at("not_attending.0.id") == decliner
    expect chart.int_at("tables.0.guests.size") == Int(not is_moved)
    expect chart.int_at("tables.1.guests.size") == Int(is_moved)
  })
}

test "a move from before a guest left and came back is left to a host" with scenarios {
  with_server(() => {
    family = Family()
    (left, right) = (family.add_table("Left", 1), family.add_table("Right", 1))
    middle = family.add_table("Middle", 1)
    ann = family.add_guest_at("Ann", left)
    seen = family.chart().int_at("tables.0.guests.0.version")
    expect family.move(family.uncle, ann, left, middle).status() == 200
    current = family.move(family.uncle, ann, middle, left).int_at("guests.0.version")

    power_loss()
    start([])
    expect family.move(family.aunt, ann, left, right).status() == 202
    expect family.move(family.aunt, ann, left, right, seen).status() == 202
    expect family.chart().text_at("tables.0.guests.0.id") == ann
    expect family.move(family.aunt, ann, left, right, current).text_at("outcome") == "applied"
  })
}

test "a move has to name both tables" with scenarios {
  with_server(() => {
    family = Family()
    for body in [`{"moves":[]}`, `{"moves":[{"guest":"a","from":"b"}]}`] {
      expect family.aunt.post(family.at("moves"), body).status() == 400
    }
  })
}

test "whatever fails, a swap is saved whole or not at all, and a retry doesn't undo it"
    with scenarios {
  with_server(() => {
    family = Family()
    (left, right) = (family.add_table("Left", 1), family.add_table("Right", 1))
    (ann, bo) = (family.add_guest_at("Ann", left), family.add_guest_at("Bo", right))
    body = moving([(ann, left, right), (bo, right, left)])
    reply = simulate(() => family.aunt.post(family.at("moves"), body))

    sitters = (
      family.chart().text_at("tables.0.guests.0.id"),
      family.chart().text_at("tables.1.guests.0.id"),
    )
    expect sitters == (bo, ann) or (sitters == (ann, bo) and reply.end is not :status(200))
    expect family.aunt.post(family.at("moves"), body).status() == 200
    expect family.chart().text_at("tables.0.guests.0.id") == bo
  })
}

test "a relative sees their own wishes, and a host settles those that clash" with scenarios {
  with_server(() => {
    family = Family()
    (ann, bo, wishes) = (family.add_guest("Ann"), family.add_guest("Bo"), family.at("wishes"))
    expect family.wish(family.aunt, ann, "apart", ann).status() == 400
    expect family.wish(family.aunt, ann, "apart", "nobody").status() == 404
    apart = family.wish(family.aunt, ann, "apart", bo).text_at("id")
    together = family.wish(family.uncle, bo, "together", ann).text_at("id")

    expect family.uncle.get(wishes).text_at("wishes.0.id") == together
    expect not family.uncle.get(wishes).contains(apart)
    expect family.uncle.delete("{wishes}/{apart}").status() == 404
    expect family.host.get(wishes).text_at("clashes.0.apart.0") == apart
    expect family.host.delete("{wishes}/{together}").status() == 204
    expect family.host.get(wishes).int_at("clashes.size") == 0
  })
}

test "a wish goes with its guest, its author or its party" with scenarios {
  gone = each(0..4)
  with_server(() => {
    (family, cousin) = (Family(), sign_up("cousin"))
    membership = family.admit(cousin, "relative")
    (ann, bo) = (family.add_guest("Ann"), family.add_guest("Bo"))
    _ = family.wish(cousin, ann, "apart", bo)
    expect stored_rows("wishes").size == 1

    paths = [family.at("guests/{ann}"), family.at("guests/{bo}"), membership, family.path]
    expect family.host.delete(paths[gone]).status() == 204
    expect stored_rows("wishes").is_empty()
  })
}

test "the caterer and strangers can't tell that there's a wish" with scenarios {
  set_time_limit(5m)
  two_worlds.run(with_server, worlds => {
    (family, stranger) = (Family(), sign_up("stranger"))
    round = family.add_table("Round", 2)
    (ann, bo) = (family.add_guest_at("Ann", round), family.add_guest_at("Bo", round))
    _ = worlds.secretly(
      owner: family.aunt,
      outsiders: [family.caterer, stranger, anonymous()],
      () => family.wish(family.aunt, ann, "apart", bo, "They haven't spoken since the wedding."),
    )
  })
}

// Repairs may weigh the wish, so no table overflows here, and there are none to suggest.
test "a relative can't tell that someone else has a wish, even one that clashes with theirs"
    with scenarios {
  set_time_limit(5m)
  two_worlds.run(with_server, worlds => {
    family = Family()
    round = family.add_table("Round", 3)
    (ann, bo) = (family.add_guest_at("Ann", round), family.add_guest_at("Bo", round))
    secret = worlds.secretly(
      owner: family.aunt,
      outsiders: [family.uncle],
      () => family.wish(family.aunt, ann, "apart", bo, "They haven't spoken since the wedding."),
    )

    for kind in ["together", "apart"] {
      expect family.wish(family.uncle, ann, kind, bo).status() == 201
    }

    expect family.uncle.delete(family.at("wishes/{secret.text_at("id")}")).status() == 404
    expect family.move(family.uncle, ann, round, none).status() == 200
    expect family.move(family.uncle, ann, none, round).status() == 202
  })
}

// privacy.stet's proof of repairs is only about the party that's asked for.
test "a caterer can't tell that there's a wish from the repairs at their own party" with scenarios {
  with_server(() => {
    (family, own) = (Family(), Family("katz"))
    _ = family.admit(own.host, "caterer")
    (round, _) = (own.add_table("Round", 1), own.add_table("Spare", 1))
    for name in ["Cy", "Di"] { _ = own.add_guest_at(name, round) }
    repairs = own.at("tables/{round}/repairs")
    before = own.host.get(repairs)
    expect before.int_at("repairs.size") > 0

    (ann, bo) = (family.add_guest("Ann"), family.add_guest("Bo"))
    expect family.wish(family.aunt, ann, each("together", "apart"), bo).status() == 201
    expect own.host.get(repairs).body == before.body
  })
}

test "repairs don't tell a relative who made a wish, or why" with scenarios {
  set_time_limit(5m)
  two_worlds.run(with_server, worlds => {
    family = Family()
    (round, _) = (family.add_table("Round", 1), family.add_table("Spare", 1))
    (ann, bo) = (family.add_guest_at("Ann", round), family.add_guest_at("Bo", round))
    _ = worlds.secretly_either(
      owner: family.host,
      outsiders: [family.uncle],
      () => family.wish(family.aunt, ann, "together", bo, "They're engaged."),
      () => family.wish(family.host, ann, "together", bo, "Bo needs help to eat."),
    )

    expect family.uncle.get(family.at("tables/{round}/repairs")).int_at("repairs.size") > 0
  })
}

test "the caterer gets meal counts by table, with no names" with scenarios {
  with_server(() => {
    family = Family()
    round = family.add_table("Round", 3)
    family.reply(family.add_guest_at("Absent Cohen", round), "declined")
    for meal in ["Fish", "fish ", "vegan", "fish"] {
      guest = family.add_guest_at("Hungry Cohen", round)
      expect family.aunt.patch(family.at("guests/{guest}"), field("meal", meal)).status() == 200
    }

    counts = family.caterer.get(family.at("meals"))
    expect counts.json_at("tables.0.meals") == `{"fish":2,"vegan":1}`
    expect counts.json_at("unseated") == `{"fish":1}`
    expect counts.json_at("total") == `{"fish":3,"vegan":1}`
    expect not counts.contains("Cohen")
  })
}

test "a meal is counted on one line, however its accents were typed" with scenarios {
  with_server(() => {
    family = Family()
    for meal in ["v\u{e9}g\u{e9}", "Ve\u{301}ge\u{301}"] {
      guest = family.add_guest("Hungry Cohen")
      expect family.aunt.patch(family.at("guests/{guest}"), field("meal", meal)).status() == 200
    }

    expect family.caterer.get(family.at("meals")).json_at("total") == `{"végé":2}`
  })
}

test "a repair is submitted like any moves, and is checked again then" with scenarios {
  with_server(() => {
    family = Family()
    round = family.add_table("Round", 1)
    _ = family.add_table("Spare", 1)
    (ann, bo) = (family.add_guest_at("Ann", round), family.add_guest_at("Bo", round))
    wish = family.wish(family.aunt, ann, "together", bo).text_at("id")
    expect family.chart().text_at("unseated.0.needs") == "room"

    repairs = family.at("tables/{round}/repairs")
    expect family.host.get(repairs).text_at("repairs.0.broken_wishes.0") == wish
    expect not family.uncle.get(repairs).contains(wish)
    body = "\{\"moves\":{family.uncle.get(repairs).json_at("repairs.0.moves")}}"

    family.pin(bo)
    expect family.uncle.post(family.at("moves"), body).text_at("error") == "pinned"
    expect family.host.delete(family.at("guests/{bo}/pin")).status() == 200
    expect family.uncle.post(family.at("moves"), body).text_at("outcome") == "applied"
    expect family.chart().int_at("unseated.size") == 0
  })
}

test "a repair keeps a wish for a relative who can't see it" with scenarios {
  with_server(() => {
    family = Family()
    (a, b, c) = (family.add_table("A", 2), family.add_table("B", 3), family.add_table("C", 1))
    gran = family.add_guest_at("Gran", a)
    family.pin(gran)
    (ann, al) = (family.add_guest("Ann"), family.add_guest("Al"))
    family.link(al, ann)
    expect family.move(family.aunt, ann, none, a).status() == 200
    max = family.add_guest_at("Max", b)
    wish = family.wish(family.aunt, ann, "apart", max).text_at("id")

    repairs = family.at("tables/{a}/repairs")
    (hosts, uncles) = (family.host.get(repairs), family.uncle.get(repairs))
    marks = List.filled(2, Mark { repair: true })
    expect "\{\"moves\":{hosts.json_at("repairs.0.moves")}}"
      == moving([(ann, a, b), (max, b, c)], versions: [2, 1], marks)
    expect hosts.text_at("repairs.1.broken_wishes.0") == wish
    expect uncles.body == hosts.body.replace(json.quote(wish), "")
  })
}

test "another party's host can't pin a guest" with scenarios {
  with_server(() => {
    (family, others) = (Family(), Family("katz"))
    pin = "guests/{family.add_guest_at("Ann", family.add_table("Round", 1))}/pin"
    expect others.host.put(family.at(pin), "").status() == 404
    expect others.host.put(others.at(pin), "").status() == 404
    expect family.chart().json_at("tables.0.guests.0.pinned") == "false"
  })
}

test "a repair is refused while its table is full, and applied once there's room again"
    with scenarios {
  with_server(() => {
    family = Family()
    (a, b) = (family.add_table("A", 3), family.add_table("B", 1))
    _ = family.add_guest_at("Ann", a)
    _ = family.add_three_at(a)
    body = family.first_repair(a)
    zed = family.add_guest_at("Zed", b)

    refusal = family.aunt.post(family.at("moves"), body)
    expect family.sitters() == "A Ann; B Zed"
    expect refusal.status() == 409 and refusal.text_at("error") == "out_of_date"
    expect refusal.contains("ask for repairs again")
    expect family.host.get(family.at("disputes")).int_at("disputes.size") == 0

    family.reply(zed, "declined")
    for outcome in ["applied", "already_done"] {
      expect family.aunt.post(family.at("moves"), body).text_at("outcome") == outcome
      expect family.sitters() == "A Mom Kid Tot; B Ann"
    }
  })
}

test "moves are a repair if any of them says so, and otherwise may overflow a table"
    with scenarios {
  mark = each(Mark {}, Mark { repair: false }, Mark { repair: true })
  with_server(() => {
    family = Family()
    (a, b) = (family.add_table("A", 3), family.add_table("B", 1))
    (ann, _) = (family.add_guest_at("Ann", a), family.add_three_at(a))
    zed = family.add_guest_at("Zed", b)

    // Only the last move, which goes nowhere, gets the mark.
    body = moving([(ann, a, b), (zed, b, b)], marks: [Mark {}, mark])
    reply = family.aunt.post(family.at("moves"), body)
    if mark.repair == true {
      expect reply.text_at("error") == "out_of_date" and family.sitters() == "A Ann; B Zed"
    } else {
      expect reply.text_at("outcome") == "applied" and family.sitters() == "A Mom Kid Tot; B Zed"
      expect reply.text_at("guests.0.table") == b and reply.text_at("guests.0.needs") == "room"
    }
  })
}

test "a repair that races a move for the last seat never costs its guest hers" with scenarios {
  with_server(() => {
    family = Family()
    (a, b) = (family.add_table("A", 3), family.add_table("B", 1))
    _ = family.add_guest_at("Ann", a)
    _ = family.add_three_at(a)
    (body, zed) = (family.first_repair(a), family.add_guest("Zed"))
    (repair, _) = simulate(
      only: [],
      () => tasks.all(
        () => family.aunt.post(family.at("moves"), body),
        () => family.move(family.uncle, zed, none, b),
      ),
    )

    ending = (repair.status(), family.sitters())
    expect ending == (200, "A Mom Kid Tot; B Ann") or ending == (409, "A Ann; B Zed")
  })
}

test "moves are a plan if any of them says so, even if they're a repair too" with scenarios {
  mark = each(Mark { plan: false }, Mark { plan: true }, Mark { repair: true, plan: true })
  with_server(() => {
    family = Family()
    (a, b) = (family.add_table("A", 1), family.add_table("B", 2))
    (ann, bo) = (family.add_guest_at("Ann", a), family.add_guest("Bo"))
    body = moving([(ann, a, b), (bo, none, b)], marks: [Mark {}, mark])
    reply = family.aunt.post(family.at("moves"), body)
    if mark.plan == true {
      expect reply.text_at("error") == "out_of_date" and reply.contains("ask for a plan again")
      expect family.sitters() == "A Ann; B"
    } else {
      expect reply.text_at("outcome") == "applied" and family.sitters() == "A; B Ann Bo"
    }
  })
}

test "a plan has up to 1,000 moves, and any other request up to 50" with scenarios {
  (mark, limit) =
    each((Mark { plan: false }, 50), (Mark { repair: true }, 50), (Mark { plan: true }, 1_000))
  with_server(() => {
    family = Family()
    (round, ann) = (family.add_table("Round", 1), family.add_guest("Ann"))
    for (count, status) in [(limit + 1, 400), (limit, 200)] {
      move: (Str, Str?, Str?) = (ann, none, round)
      body = moving(List.filled(count, move), marks: List.filled(count - 1, Mark {}) + [mark])
      expect family.aunt.post(family.at("moves"), body).status() == status
    }
  })
}

test "asking for a plan changes nothing, and posting it seats everyone once" with scenarios {
  with_server(() => {
    family = Family()
    (_, b) = (family.add_table("A", 4), family.add_table("B", 3))
    firsts = ["Mom", "Ann", "Cy"].map(name => family.add_guest(name))
    for name in ["Kid", "Tot"] {
      expect family.set_adult(family.add_guest(name), firsts[0]).status() == 200
    }

    family.link(family.add_guest("Bo"), firsts[1])
    family.link(family.add_guest("Di"), firsts[2])

    before = family.chart().body
    plan = family.aunt.get(family.at("plan"))
    expect plan.json_at("moves.0")
      == "\{\"guest\":\"{firsts[0]}\",\"from\":null,\"to\":\"{b}\",\"version\":2,\"plan\":true}"
    expect plan.int_at("moves.size") == 3 and plan.json_at("left") == "[]"
    expect plan.text_at("tables.1.id") == b and plan.text_at("tables.1.name") == "B"
    expect plan.json_at("tables.1.guests.0")
      == json.object().put("id", firsts[0]).put("name", "Mom").finish()
    expect plan.json_at("search_cut_short") == "false" and family.chart().body == before

    body = family.whole_plan()
    for outcome in ["applied", "already_done"] {
      expect family.aunt.post(family.at("moves"), body).text_at("outcome") == outcome
      expect family.sitters() == "A Ann Cy Bo Di; B Mom Kid Tot"
    }

    eve = family.add_guest("Eve")
    next = family.aunt.get(family.at("plan"))
    expect next.json_at("moves") == "[]" and next.json_at("tables") == "[]"
    expect next.json_at("left.0")
      == json.object().put("id", eve).put("name", "Eve").put("why", "no_room").finish()
  })
}

test "a plan names a wish that it breaks only to its author and the hosts" with scenarios {
  with_server(() => {
    family = Family()
    round = family.add_table("Round", 2)
    (ann, bo) = (family.add_guest_at("Ann", round), family.add_guest("Bo"))
    (wish, plan) = (family.wish(family.aunt, ann, "apart", bo).text_at("id"), family.at("plan"))

    hosts = family.host.get(plan)
    expect hosts.text_at("tables.0.guests.0.id") == bo and hosts.text_at("broken_wishes.0") == wish
    expect family.aunt.get(plan).body == hosts.body
    expect family.uncle.get(plan).body == hosts.body.replace(json.quote(wish), "")
    expect family.caterer.get(plan).status() == 403
    expect sign_up("stranger").get(plan).status() == 404
  })
}

// privacy.stet's proof of a plan is only about the party that's asked for.
test "a caterer can't tell that there's a wish from the plan at their own party" with scenarios {
  with_server(() => {
    (family, own) = (Family(), Family("katz"))
    _ = family.admit(own.host, "caterer")
    _ = (own.add_table("Round", 1), own.add_guest("Cy"))
    before = own.host.get(own.at("plan"))
    expect before.int_at("moves.size") == 1

    (ann, bo) = (family.add_guest("Ann"), family.add_guest("Bo"))
    expect family.wish(family.aunt, ann, each("together", "apart"), bo).status() == 201
    expect own.host.get(own.at("plan")).body == before.body
  })
}

test "a plan that races a decline never moves the guest who takes that seat" with scenarios {
  with_server(() => {
    family = Family()
    (a, _) = (family.add_table("A", 1), family.add_table("B", 2))
    (ann, _) = (family.add_guest_at("Ann", a), family.add_guest_at("Bo", a))
    _ = family.add_guest("Cy")
    body = family.whole_plan()
    (plan, _) = simulate(
      only: [],
      () => tasks.all(
        () => family.aunt.post(family.at("moves"), body),
        () => family.reply(ann, "declined"),
      ),
    )

    ending = (plan.status(), family.sitters())
    expect ending == (200, "A; B Bo Cy") or ending == (409, "A Bo; B")
    expect family.host.get(family.at("disputes")).int_at("disputes.size") == 0
  })
}

data TwoTables { family: Family, a: Text, b: Text, ann: Text, bo: Text, cy: Text }

// Each table has two seats. Ann and Bo sit at A, and Cy at B.
fn TwoTables.new() -> TwoTables {
  family = Family()
  (a, b) = (family.add_table("A", 2), family.add_table("B", 2))
  (ann, bo) = (family.add_guest_at("Ann", a), family.add_guest_at("Bo", a))
  cy = family.add_guest_at("Cy", b)
  TwoTables { family, a, b, ann, bo, cy }
}

test "every table has both counts, even with no wishes or guests" with scenarios {
  with_server(() => {
    TwoTables { family, .. } = TwoTables()
    _ = family.add_table("C", 2)
    chart = family.host.get(family.at("chart"))
    for at in 0..3 {
      expect chart.json_at("tables.{at}.wishes") == `{"met":0,"broken":0}`
    }
  })
}

test "a wish counts once at each of its guests' tables, and follows a swap" with scenarios {
  with_server(() => {
    TwoTables { family, a, b, ann, bo, cy } = TwoTables()
    host = family.host
    _ = (family.wish(host, ann, "apart", bo), family.wish(host, ann, "together", cy))
    expect family.wish_counts(host) == "A 0 2; B 0 1"

    expect host.post(family.at("moves"), moving([(bo, a, b), (cy, b, a)])).status() == 200
    expect family.wish_counts(host) == "A 2 0; B 1 0"
  })
}

test "wishes about the same guests each count, until they're deleted" with scenarios {
  with_server(() => {
    TwoTables { family, ann, bo, .. } = TwoTables()
    host = family.host
    _ = (family.wish(host, ann, "together", bo), family.wish(host, bo, "together", ann))
    apart = family.wish(host, ann, "apart", bo).text_at("id")
    expect family.wish_counts(host) == "A 2 1; B 0 0"

    expect host.delete(family.at("wishes/{apart}")).status() == 204
    expect family.wish_counts(host) == "A 2 0; B 0 0"
  })
}

test "a wish counts once its guests have tables, even if one waits for room" with scenarios {
  with_server(() => {
    TwoTables { family, a, b, ann, .. } = TwoTables()
    (host, di) = (family.host, family.add_guest("Di"))
    _ = family.wish(host, di, "apart", ann)
    expect family.wish_counts(host) == "A 0 0; B 0 0"

    expect family.move(host, di, none, a).text_at("guests.0.needs") == "room"
    expect family.wish_counts(host) == "A 0 1; B 0 0"
    expect family.move(host, di, a, b).status() == 200
    expect family.wish_counts(host) == "A 1 0; B 1 0"
  })
}

test "a wish counts nowhere once a guest declines, or their table is deleted" with scenarios {
  with_server(() => {
    TwoTables { family, b, ann, cy, .. } = TwoTables()
    host = family.host
    _ = family.wish(host, ann, "together", cy)
    expect family.wish_counts(host) == "A 0 1; B 0 1"

    family.reply(cy, "declined")
    expect family.wish_counts(host) == "A 0 0; B 0 0"
    family.reply(cy, "attending")
    expect family.wish_counts(host) == "A 0 1; B 0 1"
    expect host.delete(family.at("tables/{b}")).status() == 204
    expect family.wish_counts(host) == "A 0 0"
  })
}

test "a wish counts nowhere while it's about a child who can't sit" with scenarios {
  with_server(() => {
    TwoTables { family, ann, cy, .. } = TwoTables()
    host = family.host
    _ = family.wish(host, family.add_child("Kit", cy), "apart", ann)
    expect family.wish_counts(host) == "A 1 0; B 1 0"

    family.reply(cy, "awaited")
    expect family.wish_counts(host) == "A 0 0; B 0 0"
  })
}

test "a relative's wish counts for them and the host, until they leave" with scenarios {
  with_server(() => {
    TwoTables { family, bo, cy, .. } = TwoTables()
    cousin = sign_up("cousin")
    membership = family.admit(cousin, "relative")
    _ = family.wish(cousin, bo, "apart", cy)
    for reader in [cousin, family.host] { expect family.wish_counts(reader) == "A 1 0; B 1 0" }

    kill()
    start([])
    for reader in [cousin, family.host] { expect family.wish_counts(reader) == "A 1 0; B 1 0" }
    expect cousin.delete(membership).status() == 204
    expect family.wish_counts(family.host) == "A 0 0; B 0 0"
  })
}

test "the chart counts other people's wishes only for someone who's a host now" with scenarios {
  with_server(() => {
    TwoTables { family, ann, bo, cy, .. } = TwoTables()
    cohost = sign_up("cohost")
    membership = family.admit(cohost, "host")
    before = family.uncle.get(family.at("chart")).body
    _ = (family.wish(family.aunt, ann, "apart", bo), family.wish(cohost, bo, "apart", cy))
    expect family.wish_counts(cohost) == "A 1 1; B 1 0"
    expect family.wish_counts(family.aunt) == "A 0 1; B 0 0"
    expect family.uncle.get(family.at("chart")).body == before

    expect family.host.put(membership, field("role", "relative")).status() == 200
    expect family.wish_counts(cohost) == "A 1 0; B 1 0"
  })
}

test "a chart that races a swap has the counts for the seating that it shows" with scenarios {
  with_server(() => {
    TwoTables { family, a, b, ann, bo, cy } = TwoTables()
    _ = family.wish(family.aunt, ann, "apart", bo)
    (_, chart) = simulate(
      only: [],
      () => tasks.all(
        () => family.uncle.post(family.at("moves"), moving([(bo, a, b), (cy, b, a)])),
        () => family.chart(),
      ),
    )

    shown = (chart.text_at("tables.0.guests.1.id"), chart.json_at("tables.0.wishes"))
    expect shown == (bo, `{"met":0,"broken":1}`) or shown == (cy, `{"met":1,"broken":0}`)
  })
}

test "a chart that races a guest's deletion counts their wish only if it shows them"
    with scenarios {
  with_server(() => {
    TwoTables { family, ann, cy, .. } = TwoTables()
    _ = family.wish(family.aunt, ann, "apart", cy)
    (_, chart) = simulate(
      only: [],
      () => tasks.all(() => family.host.delete(family.at("guests/{cy}")), () => family.chart()),
    )

    expect chart.int_at("tables.0.wishes.met") == chart.int_at("tables.1.guests.size")
  })
}

test "a child and their new adult wait together for the last seat, and a plan seats both"
    with scenarios {
  with_server(() => {
    family = Family()
    (a, _) = (family.add_table("A", 2), family.add_table("B", 8))
    mum = family.add_guest("Mum")
    kit = family.add_child("Kit", mum)
    expect family.move(family.aunt, mum, none, a).status() == 200
    family.reply(mum, "declined")
    _ = family.add_guest_at("Zed", a)

    expect family.set_adult(kit, family.add_guest("Aunt")).status() == 200
    expect family.sitters() == "A Zed; B" and family.waiters() == "Kit at A, Aunt at A"
    expect family.aunt.get(family.at("plan")).json_at("left") == "[]"
    expect family.aunt.post(family.at("moves"), family.whole_plan()).status() == 200
    expect family.sitters() == "A Zed; B Kit Aunt"
  })
}

test "a child who gets another adult leaves their family where it is, unless the child is pinned"
    with scenarios {
  is_kit_pinned = each(false, true)
  with_server(() => {
    family = Family()
    (a, b) = (family.add_table("A", 8), family.add_table("B", 3))
    mum = family.add_guest_at("Mum", a)
    family.link(family.add_guest("Stepdad"), mum)
    (kit, _) = (family.add_child("Kit", mum), family.add_child("Liv", mum))
    dad = family.add_guest_at("Dad", b)
    pinned = if is_kit_pinned { kit } else { mum }
    family.pin(pinned)

    before = family.chart().body
    reply = family.set_adult(kit, dad)
    if is_kit_pinned {
      expect reply.status() == 409 and reply.text_at("error") == "pinned"
      expect family.chart().body == before
    } else {
      expect reply.status() == 200 and reply.text_at("adult") == dad
      expect family.sitters() == "A Mum Stepdad Liv; B Kit Dad"
      expect family.seated_groups() == "Mum+Stepdad+Liv Kit+Dad"
    }
  })
}

data Couple { family: Family, a: Text, b: Text, ann: Text, bo: Text, cy: Text, di: Text }

// Ann sits at A, which has two seats, and is linked to Bo. Cy and Di sit at B.
fn Couple.new(bos_reply: Str, seats_at_b: Int) -> Couple {
  family = Family()
  (a, b) = (family.add_table("A", 2), family.add_table("B", seats_at_b))
  (ann, bo) = (family.add_guest_at("Ann", a), family.add_guest("Bo"))
  family.reply(bo, bos_reply)
  family.link(bo, ann)
  (cy, di) = (family.add_guest_at("Cy", b), family.add_guest_at("Di", b))
  Couple { family, a, b, ann, bo, cy, di }
}

// The body that swaps Ann and Cy, made from the chart as it is now.
fn Couple.swap(self) -> Text {
  moving([(@ann, @a, @b), (@cy, @b, @a)], [@family.version(@ann), @family.version(@cy)])
}

test "a swap that unseats a couple is left to a host, unless its sender saw that both accepted"
    with scenarios {
  saw_bo_accept = each(false, true)
  with_server(() => {
    couple = Couple("awaited", 2)
    (family, early) = (couple.family, couple.swap())
    family.reply(couple.bo, "attending")
    power_loss()
    start([])

    reply = family.aunt.post(family.at("moves"), if saw_bo_accept { couple.swap() } else { early })
    if saw_bo_accept {
      expect reply.status() == 200 and reply.text_at("outcome") == "applied"
    } else {
      expect reply.status() == 202 and reply.text_at("outcome") == "disputed"
      expect family.sitters() == "A Ann Bo; B Cy Di"
      expect family.settle(reply.text_at("dispute"), "accepted").status() == 204
    }

    expect family.sitters() == "A Cy; B Di" and family.waiters() == "Ann at B, Bo at B"
  })
}

test "a swap from before a partner accepted is applied if there's room for both" with scenarios {
  with_server(() => {
    couple = Couple("awaited", 3)
    (family, early) = (couple.family, couple.swap())
    family.reply(couple.bo, "attending")
    reply = family.aunt.post(family.at("moves"), early)
    expect reply.status() == 200 and reply.text_at("outcome") == "applied"
    expect family.sitters() == "A Cy; B Ann Bo Di"
  })
}

test "a swap of couples is disputed once one is unlinked, but not once a partner declines"
    with scenarios {
  is_unlinked = each(true, false)
  with_server(() => {
    couple = Couple("attending", 2)
    family = couple.family
    family.link(couple.di, couple.cy)
    early = couple.swap()
    if is_unlinked {
      expect family.host.delete(family.at("guests/{couple.bo}/link")).status() == 200
    } else {
      family.reply(couple.bo, "declined")
    }

    reply = family.aunt.post(family.at("moves"), early)
    expect (reply.status(), family.sitters())
      == if is_unlinked { (202, "A Ann Bo; B Cy Di") } else { (200, "A Cy Di; B Ann") }
  })
}

test "a plan from before a partner accepted seats them both" with scenarios {
  with_server(() => {
    family = Family()
    (_, ann, bo) = (family.add_table("A", 2), family.add_guest("Ann"), family.add_guest("Bo"))
    family.reply(bo, "awaited")
    family.link(bo, ann)
    plan = family.whole_plan()
    family.reply(bo, "attending")
    reply = family.aunt.post(family.at("moves"), plan)
    expect reply.status() == 200 and reply.text_at("outcome") == "applied"
    expect family.sitters() == "A Ann Bo"
  })
}

test "a swap that races a partner's acceptance never costs anyone their seat" with scenarios {
  with_server(() => {
    couple = Couple("awaited", 2)
    (family, early) = (couple.family, couple.swap())
    (reply, _) = simulate(
      only: [],
      () => tasks.all(
        () => family.aunt.post(family.at("moves"), early),
        () => family.reply(couple.bo, "attending"),
      ),
    )

    ending = (reply.status(), family.sitters())
    expect ending == (200, "A Cy; B Ann Di") or ending == (202, "A Ann Bo; B Cy Di")
  })
}

test "within a family, only wishes about the same two guests clash" with scenarios {
  with_server(() => {
    family = Family()
    (host, wishes, ann) = (family.host, family.at("wishes"), family.add_guest("Ann"))
    (bo, cy, di) = (family.add_guest("Bo"), family.add_guest("Cy"), family.add_guest("Di"))
    for guest in [bo, cy, di] { family.link(guest, ann) }
    with_bo = family.wish(host, ann, "together", bo).text_at("id")
    _ = family.wish(host, cy, "apart", di)
    expect host.get(wishes).json_at("clashes") == "[]"

    from_bo = family.wish(host, bo, "apart", ann).text_at("id")
    within = Clash { together: [with_bo], apart: [from_bo] }
    expect host.get(wishes).json_at("clashes") == json.encode([within])

    ed = family.add_guest("Ed")
    between = Clash {
      together: [family.wish(host, ed, "together", ann).text_at("id")],
      apart: [family.wish(host, ed, "apart", di).text_at("id")],
    }

    expect host.get(wishes).json_at("clashes") == json.encode([within, between])
  })
}

test "meals that look the same are counted on one line, and shown as they were typed"
    with scenarios {
  with_server(() => {
    family = Family()
    meals = [
      "דג",
      "דג\u{200f}",
      "gluten free",
      "gluten\u{a0}free",
      "Gluten  free",
      "kid's",
      "kid\u{2019}s",
    ]
    for index, meal in meals {
      guest =
        json.object().put("name", "Hungry").put("reply", "attending").put("meal", meal).finish()
      expect family.aunt.post(family.at("guests"), guest).status() == 201
      expect family.chart().text_at("unseated.{index}.meal") == meal
    }

    expect family.caterer.get(family.at("meals")).json_at("total")
      == `{"דג":2,"gluten free":3,"kid's":2}`
  })
}

test "an edit keeps a guest's meal unless it gives another, which can't be null" with scenarios {
  with_server(() => {
    family = Family()
    ann = family.at("guests/{family.add_guest("Ann")}")
    expect family.aunt.patch(ann, field("meal", "Fish")).text_at("reply") == "attending"
    expect family.aunt.patch(ann, `{"meal":null}`).status() == 400
    expect family.aunt.patch(ann, field("reply", "declined")).text_at("meal") == "Fish"
  })
}

test "a meal that shows nothing is refused, as a blank one is" with scenarios {
  meal = each("\u{200b}", " \u{200f}")
  with_server(() => {
    family = Family()
    (guests, ann) = (family.at("guests"), family.add_guest("Ann"))
    for (method, path) in [("POST", copy guests), ("PATCH", "{guests}/{ann}")] {
      replies = [meal, " "].map(sent => {
        family.aunt.call(method, path, json.object().put("name", "Bo").put("meal", sent).finish())
      })

      expect replies[0].status() == 400 and replies[0].body == replies[1].body
    }

    expect family.caterer.get(family.at("meals")).json_at("total") == `{"standard":1}`
  })
}
