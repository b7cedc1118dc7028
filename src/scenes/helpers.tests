// Invitations, roles, and what a helper can still see once they have lost a party.
import json
import server/scenarios { Reply, TestClient, day, move_clock, wait }
import ../main { with_server }
import ./family { Family, field, moving, sign_up }

test "only hosts choose helpers, and anyone may leave" with scenarios {
  with_server(() => {
    (family, cousin) = (Family(), sign_up("cousin"))
    expect family.aunt.get("/parties").text_at("parties.0.role") == "relative"
    expect family.caterer.get(family.at("helpers")).int_at("helpers.size") == 4
    expect cousin.get(family.at("helpers")).status() == 404

    membership = family.admit(cousin, "relative")
    expect cousin.put(membership, field("role", "host")).status() == 403
    expect cousin.delete(family.path).status() == 403
    expect family.uncle.delete(membership).status() == 403
    expect cousin.delete(membership).status() == 204
    expect cousin.get("/parties").int_at("parties.size") == 0
  })
}

type Ending = used | expired | withdrawn | host_demoted | host_removed | host_gone

test "an invitation that has ended lets nobody in" with scenarios {
  ending = each(Ending.all)
  with_server(() => {
    (family, cohost, cousin) = (Family(), sign_up("cohost"), sign_up("cousin"))
    membership = family.admit(cohost, "host")
    code = family.invite(cohost, "relative")
    match ending {
      :used => expect sign_up("other").post(family.at("helpers"), code).status() == 201
      :expired => move_clock(day * 14)
      :withdrawn => expect family.host.delete(family.at("invitations")).status() == 204
      :host_demoted => expect family.host.put(membership, field("role", "relative")).status() == 200
      :host_removed => expect family.host.delete(membership).status() == 204
      :host_gone => expect cohost.delete("/me").status() == 204
    }

    expect cousin.post(family.at("helpers"), code).status() == 404
  })
}

test "a helper can't change roles by an invitation, and doesn't use it up" with scenarios {
  with_server(() => {
    (family, cousin) = (Family(), sign_up("cousin"))
    code = family.invite(family.host, "host")
    refusal = family.aunt.post(family.at("helpers"), code)
    expect refusal.status() == 409 and refusal.text_at("error") == "already_helping"
    expect family.aunt.get("/parties").text_at("parties.0.role") == "relative"

    expect cousin.post(family.at("helpers"), code).status() == 201
    expect cousin.get("/parties").text_at("parties.0.role") == "host"
  })
}

test "a repeated write shows nothing of a party that went with its last host" with scenarios {
  with_server(() => {
    family = Family()
    (aunt, ann) = (family.aunt.with_header("idempotency-key", "once"), family.add_guest("Ann"))
    expect aunt.patch(family.at("guests/{ann}"), field("meal", "fish")).text_at("name") == "Ann"
    expect family.host.delete("/me").status() == 204
    wait(1m)
    expect aunt.patch(family.at("guests/{ann}"), field("meal", "fish")).status() == 409
  })
}

type Loss = demoted | dismissed | left | party_deleted | last_host_gone

// Sends each method, path and body under an idempotency key of its own, which is the same each
// time.
fn send_with_keys(by: TestClient, family: Family, writes: [(Text, Text, Text)]) -> List<Reply> {
  writes.map(((method, path, body)) => {
    by.with_header("idempotency-key", path).call(method, family.at(path), body)
  })
}

test "however a helper loses a party, their repeated writes show no more of it" with scenarios {
  loss = each(Loss.all)
  with_server(() => {
    (family, cousin) = (Family(), sign_up("cousin"))
    membership = family.admit(cousin, "relative")
    (ann, bo) = (family.add_guest("Ann"), family.add_guest("Bo"))
    writes: List<(Text, Text, Text)> = [
      ("POST", "guests", field("name", "Cy")),
      ("PATCH", "guests/{ann}", field("meal", "fish")),
      ("POST", "moves", moving([(ann, none, none)])),
      (
        "POST",
        "wishes",
        json.encode(Map.of_pairs([("kind", "apart"), ("first", ann), ("second", bo)])),
      ),
    ]

    // A repeat gets the first reply until then, even if someone else's role has changed.
    first = send_with_keys(cousin, family, writes)
    expect first.all(reply => reply.status() < 300)
    expect family.host.delete(family.admit(sign_up("other"), "relative")).status() == 204
    expect send_with_keys(cousin, family, writes).map(reply => reply.body)
      == first.map(reply => reply.body)

    ending = match loss {
      :demoted => family.host.put(membership, field("role", "caterer"))
      :dismissed => family.host.delete(membership)
      :left => cousin.delete(membership)
      :party_deleted => family.host.delete(family.path)
      :last_host_gone => family.host.delete("/me")
    }

    expect ending.status() < 300
    wait(1m)
    for reply in send_with_keys(cousin, family, writes) {
      expect reply.text_at("error") == "already_done"
    }
  })
}
