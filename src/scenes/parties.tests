// Accounts and parties.
import json
import server/scenarios { becomes_true, day, wait }
import ../main { with_server }
import ../party_routes { PartyPage }
import ./family { Family, field, sign_up }

test "an old session needs the password to delete the account" with scenarios {
  with_server(() => {
    ann = sign_up("ann")
    wait(day)
    expect ann.delete("/me").status() == 403
    expect ann.call("DELETE", "/me", `{"password":"ann password"}`).status() == 204
  })
}

test "a member starts at most 20 parties, each with a name" with scenarios {
  with_server(() => {
    ann = sign_up("ann")
    expect ann.post("/parties", `{"name":" "}`).status() == 400
    for _ in 0..20 {
      expect ann.post("/parties", `{"name":"Eli's party"}`).status() == 201
    }

    expect ann.post("/parties", `{"name":"One more"}`).status() == 409
  })
}

test "a member's parties are listed 50 at a time" with scenarios {
  with_server(() => {
    caterer = sign_up("cook")
    var started = Set<Text>()
    for name in ["ann", "bo", "cy"] {
      host = sign_up(name)
      for _ in 0..17 {
        id = host.post("/parties", field("name", "Party")).text_at("id")
        code = host.post("/parties/{id}/invitations", field("role", "caterer")).text_at("code")
        expect caterer.post("/parties/{id}/helpers", field("code", code)).status() == 201
        started.add(id)
      }
    }

    first = json.decode<PartyPage>(caterer.get("/parties").body)
    next = first.next else panic("the first page has no `next`")
    second = json.decode<PartyPage>(caterer.get("/parties?from={next.percent_encode()}").body)
    expect first.parties.size == 50 and second.parties.size == 1 and second.next is none
    expect Set.of((first.parties + second.parties).map(party => copy party.id)) == started
  })
}

test "a party keeps a host, and goes with its last host's account" with scenarios {
  with_server(() => {
    (family, cohost) = (Family(), sign_up("cohost"))
    membership = family.admit(cohost, "host")
    expect family.host.delete("/me").status() == 204
    wait(1m)
    expect family.uncle.get("/parties").int_at("parties.size") == 1

    expect cohost.put(membership, field("role", "relative")).status() == 409
    expect cohost.delete(membership).status() == 409
    expect cohost.delete("/me").status() == 204
    expect becomes_true(1m, () => family.uncle.get("/parties").int_at("parties.size") == 0)
  })
}

test "a host can't step down just after the only other one has closed their account"
    with scenarios {
  with_server(() => {
    (family, cohost) = (Family(), sign_up("cohost"))
    membership = family.admit(cohost, "host")
    expect family.host.delete("/me").status() == 204
    expect cohost.put(membership, field("role", "relative")).status() == 409
    wait(1m)
    expect cohost.get(family.at("chart")).status() == 200
  })
}

table Sequel        | status: Int {
  step_down         | 409
  leave             | 409
  promote           | 200
  dismiss           | 204
  accept_invitation | 404
}

// A closed account's rows are deleted in the background, which races with the next request.
test "a host who has closed their account is gone at once, and the other keeps the party"
    with scenarios {
  sequel = each(Sequel.all)
  with_server(() => {
    family = Family()
    (cohost, cousin, invited) = (sign_up("cohost"), sign_up("cousin"), sign_up("invited"))
    (cohosts, cousins) = (family.admit(cohost, "host"), family.admit(cousin, "relative"))
    code = family.invite(family.host, "host")
    reply = simulate(only: [], () => {
      expect family.host.delete("/me").status() == 204
      match sequel {
        :step_down => cohost.put(cohosts, field("role", "relative"))
        :leave => cohost.delete(cohosts)
        :promote => cohost.put(cousins, field("role", "host"))
        :dismiss => cohost.delete(cousins)
        :accept_invitation => invited.post(family.at("helpers"), code)
      }
    })

    expect reply.status() == sequel.status
    wait(1m)
    expect cohost.get("/parties").text_at("parties.0.role") == "host"
  })
}
