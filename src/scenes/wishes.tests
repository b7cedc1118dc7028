// Making, listing and deleting wishes, and their clashes.
import json
import server/scenarios { stored_rows }
import ../main { with_server }
import ../wish { Clash }
import ./family { Family, sign_up }

test "a relative sees their own wishes, and a host settles those that clash" with scenarios {
  with_server(() => {
    family = Family()
    (ann, bo, wishes) = (family.add_guest("Ann"), family.add_guest("Bo"), family.at("wishes"))
    expect family.wish(family.aunt, ann, "apart", ann).status() == 400
    expect family.wish(family.aunt, ann, "apart", "nobody").status() == 404
    apart = family.wish(family.aunt, ann, "apart", bo).text_at("id")
    together = family.wish(family.uncle, bo, "together", ann).text_at("id")

    expect family.uncle.get(wishes).text_at("wishes.0.id") == together
    expect not family.uncle.get(wishes).contains(apart)
    expect family.uncle.delete("{wishes}/{apart}").status() == 404
    expect family.host.get(wishes).text_at("clashes.0.apart.0") == apart
    expect family.host.delete("{wishes}/{together}").status() == 204
    expect family.host.get(wishes).int_at("clashes.size") == 0
  })
}

test "a wish's note has up to 1,000 bytes" with scenarios {
  with_server(() => {
    family = Family()
    (ann, bo) = (family.add_guest("Ann"), family.add_guest("Bo"))
    for (size, status) in [(1_000, 201), (1_001, 400)] {
      expect family.wish(family.aunt, ann, "apart", bo, "a".repeat(size)).status() == status
    }
  })
}

test "within a family, only wishes about the same two guests clash" with scenarios {
  with_server(() => {
    family = Family()
    (host, wishes, ann) = (family.host, family.at("wishes"), family.add_guest("Ann"))
    (bo, cy, di) = (family.add_guest("Bo"), family.add_guest("Cy"), family.add_guest("Di"))
    for guest in [bo, cy, di] { family.link(guest, ann) }
    with_bo = family.wish(host, ann, "together", bo).text_at("id")
    _ = family.wish(host, cy, "apart", di)
    expect host.get(wishes).json_at("clashes") == "[]"

    from_bo = family.wish(host, bo, "apart", ann).text_at("id")
    within = Clash { together: [with_bo], apart: [from_bo] }
    expect host.get(wishes).json_at("clashes") == json.encode([within])

    ed = family.add_guest("Ed")
    between = Clash {
      together: [family.wish(host, ed, "together", ann).text_at("id")],
      apart: [family.wish(host, ed, "apart", di).text_at("id")],
    }

    expect host.get(wishes).json_at("clashes") == json.encode([within, between])
  })
}

test "a wish goes with its guest, its author or its party" with scenarios {
  gone = each(0..4)
  with_server(() => {
    (family, cousin) = (Family(), sign_up("cousin"))
    membership = family.admit(cousin, "relative")
    (ann, bo) = (family.add_guest("Ann"), family.add_guest("Bo"))
    _ = family.wish(cousin, ann, "apart", bo)
    expect stored_rows("wishes").size == 1

    paths = [family.at("guests/{ann}"), family.at("guests/{bo}"), membership, family.path]
    expect family.host.delete(paths[gone]).status() == 204
    expect stored_rows("wishes").is_empty()
  })
}
