// These tests run the real server on a simulated network, disk and clock, and cover every route.
// The scenes about one subject, such as meals or repairs, are in that subject's file in scenes/.
import json
import server/access_test { Customer }
import server/request_search
import server/scenarios
import ./scenes/family { Family, Mark, field, log_in, moving, sign_up }

pub fn with_server(scenario: fn()) { scenarios.run(main, scenario) }

const hosts_only: List<Text> = [
  "DELETE /parties/:party",
  "POST DELETE /parties/:party/invitations",
  "POST PATCH DELETE /parties/:party/tables/*",
  "PUT DELETE /parties/:party/guests/*",
  "POST /parties/:party/disputes/:id/verdict",
]

const family_only: List<Text> = [
  "GET /parties/:party/chart",
  "POST PATCH /parties/:party/guests/*",
  "POST /parties/:party/moves",
  "GET /parties/:party/tables/:id/repairs",
  "GET /parties/:party/plan",
  "GET POST DELETE /parties/:party/wishes/*",
  "GET DELETE /parties/:party/disputes/*",
]

fn set_up_customer(name: Str) -> Customer {
  family = Family(name)
  spare = sign_up("{name}spare")
  spare_path = family.admit(spare, "host")
  second_login = log_in(name)
  (round, long) = (family.add_table("{name} round", 1), family.add_table("{name} long", 3))
  gran = family.add_guest_at("{name} gran", round)
  late = family.add_guest_at("{name} late", round)
  _ = family.move(family.uncle, late, none, long)
  _ = family.move(family.aunt, late, round, round)
  _ = family.move(family.aunt, late, round, round, version: 1)
  for mark in [Mark { repair: true }, Mark { plan: true }] {
    _ = family.aunt.post(family.at("moves"), moving([(late, round, round)], marks: [mark]))
  }

  _ = family.wish(family.aunt, gran, "apart", late, "{name} quarrel")
  (first, second) = (family.add_guest("{name} first"), family.add_guest("{name} second"))
  kin = ["adult", "linked_to"].map(tie => {
    body = json.object().put("name", "{name} kin").put(tie, gran).finish()
    family.aunt.post(family.at("guests"), body).text_at("id")
  })

  // The access test repeats a pin on a guest who's added as the pinned one was. A pin needs a
  // table, so these are guests who start out with one.
  _ = family.host.put(family.at("guests/{kin[0]}/pin"), "")
  _ = family.host.delete(family.at("guests/{kin[0]}/pin"))
  _ = family.host.put(family.at("guests/{kin[1]}/pin"), "")

  for tie in ["adult", "link"] {
    _ = family.host.put(family.at("guests/{first}/{tie}"), field("guest", second))
    _ = family.host.delete(family.at("guests/{first}/{tie}"))
  }

  Customer {
    people: [family.host, spare, family.aunt, family.uncle, family.caterer],
    refused: hosts_only.map(route => (family.aunt, route))
      + (hosts_only + family_only).map(route => (family.caterer, route)),
    leavers: [
      (spare, family.host.new_request("DELETE", spare_path, "")),
      (second_login, second_login.new_request("POST", "/logout", "")),
    ],
  }
}

// This fails if one customer can see or change another's data.
test "each route keeps customers apart" with scenarios {
  set_time_limit(5m)

  // An invitation works for whoever was given the party's id and the code.
  accepting = "POST /parties/:party/helpers"
  access_test.run(with_server, set_up_customer, [:shared_input(accepting, "code")])
}

// This sends thousands of generated requests, and fails if one breaks a rule in state_rules.stet,
// causes a panic or gets a 500.
test "no sequence of requests breaks a rule" (seed: request_search.Seed) with scenarios {
  set_time_limit(5m)
  request_search.run(with_server, seed, set_up_customer)
}
