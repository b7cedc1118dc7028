// These tests run the real server on a simulated network, disk and clock.
import server/access_test { Customer }
import server/request_search
import server/scenarios {
  Reply, TestClient, anonymous, as_user, becomes_true, day, kill, move_clock, start, wait,
}
import ./family { Family, field, log_in, sign_up }

fn with_server(scenario: fn()) { scenarios.run(main, scenario) }

fn set_up_customer(name: Str) -> Customer {
  family = Family(name)
  spare = sign_up("{name}spare")
  spare_path = family.admit(spare, "host")
  second_login = log_in(name)
  Customer {
    people: [family.host, family.aunt, family.caterer],
    refused: [
      (family.aunt, "POST DELETE /parties/:party/invitations"),
      (family.caterer, "POST DELETE /parties/:party/invitations"),
    ],
    leavers: [
      (spare, family.host.new_request("DELETE", spare_path, "")),
      (second_login, second_login.new_request("POST", "/logout", "")),
    ],
  }
}

// This fails if one customer can see or change another's data.
test "each route keeps customers apart" with scenarios {
  set_time_limit(5m)

  // An invitation works for whoever was given the party's id and the code.
  accepting = "POST /parties/:party/helpers"
  access_test.run(with_server, set_up_customer, [:shared_input(accepting, "code")])
}

// This sends thousands of generated requests, and fails if one breaks a rule in state.stet, causes
// a panic or gets a 500.
test "no sequence of requests breaks a rule" (seed: request_search.Seed) with scenarios {
  request_search.run(with_server, seed, set_up_customer)
}

test "an old session needs the password to delete the account" with scenarios {
  with_server(() => {
    ann = sign_up("ann")
    wait(day)
    expect ann.delete("/me").status() == 403
    expect ann.call("DELETE", "/me", `{"password":"ann password"}`).status() == 204
  })
}

test "a member starts at most 20 parties, each with a name" with scenarios {
  with_server(() => {
    ann = sign_up("ann")
    expect ann.post("/parties", `{"name":" "}`).status() == 400
    for _ in 0..20 {
      expect ann.post("/parties", `{"name":"Eli's party"}`).status() == 201
    }

    expect ann.post("/parties", `{"name":"One more"}`).status() == 409
  })
}

test "only hosts choose helpers, and anyone may leave" with scenarios {
  with_server(() => {
    (family, cousin) = (Family(), sign_up("cousin"))
    expect family.aunt.get("/parties").text_at("parties.0.role") == "relative"
    expect family.caterer.get(family.at("helpers")).int_at("helpers.size") == 4
    expect cousin.get(family.at("helpers")).status() == 404

    membership = family.admit(cousin, "relative")
    expect cousin.put(membership, field("role", "host")).status() == 403
    expect cousin.delete(family.path).status() == 403
    expect family.uncle.delete(membership).status() == 403
    expect cousin.delete(membership).status() == 204
    expect cousin.get("/parties").int_at("parties.size") == 0
  })
}

type Ending = used | expired | withdrawn | host_demoted | host_removed

test "an invitation that has ended lets nobody in" with scenarios {
  ending = each(Ending.all)
  with_server(() => {
    (family, cohost, cousin) = (Family(), sign_up("cohost"), sign_up("cousin"))
    membership = family.admit(cohost, "host")
    code = family.invite(cohost, "relative")
    match ending {
      :used => expect sign_up("other").post(family.at("helpers"), code).status() == 201
      :expired => move_clock(day * 14)
      :withdrawn => expect family.host.delete(family.at("invitations")).status() == 204
      :host_demoted => expect family.host.put(membership, field("role", "relative")).status() == 200
      :host_removed => expect family.host.delete(membership).status() == 204
    }

    expect cousin.post(family.at("helpers"), code).status() == 404
  })
}

test "a party keeps a host, and goes with its last host's account" with scenarios {
  with_server(() => {
    (family, cohost) = (Family(), sign_up("cohost"))
    membership = family.admit(cohost, "host")
    expect family.host.delete("/me").status() == 204
    wait(1m)
    expect family.uncle.get("/parties").int_at("parties.size") == 1

    expect cohost.put(membership, field("role", "relative")).status() == 409
    expect cohost.delete(membership).status() == 409
    expect cohost.delete("/me").status() == 204
    expect becomes_true(1m, () => family.uncle.get("/parties").int_at("parties.size") == 0)
  })
}
