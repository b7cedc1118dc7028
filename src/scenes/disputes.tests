// Disputes that are open, and their verdicts.
import tasks
import server/scenarios
import ../main { with_server }
import ./family { Family, moving, sign_up }

test "a dispute can't be accepted for a guest who has since declined or been pinned"
    with scenarios {
  with_server(() => {
    family = Family()
    (left, right) = (family.add_table("Left", 2), family.add_table("Right", 2))
    ann = family.add_guest_at("Ann", left)
    dispute = family.move(family.uncle, ann, none, right).text_at("dispute")
    expect family.move(family.uncle, ann, none, right).text_at("dispute") == dispute
    expect family.host.get(family.at("disputes")).text_at("disputes.0.moves.0.now") == left

    family.pin(ann)
    expect family.settle(dispute, "accepted").text_at("error") == "pinned"
    expect family.host.delete(family.at("guests/{ann}/pin")).status() == 200
    family.reply(ann, "declined")
    expect family.settle(dispute, "accepted").text_at("error") == "not_attending"

    expect family.settle(dispute, "rejected").status() == 204
    expect family.uncle.get(family.at("disputes")).text_at("disputes.0.verdict") == "rejected"
    expect family.aunt.delete(family.at("disputes/{dispute}")).status() == 404
    expect family.uncle.delete(family.at("disputes/{dispute}")).status() == 204
  })
}

test "a dispute about a deleted guest stays listed, and can only be rejected" with scenarios {
  with_server(() => {
    family = Family()
    (a, b, c) = (family.add_table("A", 2), family.add_table("B", 2), family.add_table("C", 2))
    (ann, bo) = (family.add_guest_at("Ann", a), family.add_guest_at("Bo", b))
    expect family.move(family.aunt, ann, a, c).status() == 200
    swap = family.uncle.post(family.at("moves"), moving([(ann, a, b), (bo, b, a)]))
    expect swap.status() == 202
    expect family.host.delete(family.at("guests/{ann}")).status() == 204

    (dispute, listed) = (swap.text_at("dispute"), family.host.get(family.at("disputes")))
    expect listed.text_at("disputes.0.id") == dispute
    expect listed.json_at("disputes.0.moves.0.now") == "null"
    expect listed.text_at("disputes.0.moves.1.now") == b

    refusal = family.settle(dispute, "accepted")
    expect refusal.status() == 404 and refusal.text_at("error") == "no_such_guest"
    expect family.sitters() == "A; B Bo; C"
    expect family.settle(dispute, "rejected").status() == 204
  })
}

test "a relative who leaves takes only their own disputes along" with scenarios {
  with_server(() => {
    (family, cousin) = (Family(), sign_up("cousin"))
    membership = family.admit(cousin, "relative")
    (a, b) = (family.add_table("A", 2), family.add_table("B", 2))
    ann = family.add_guest_at("Ann", a)
    disputes = [cousin, family.uncle].map(by => family.move(by, ann, none, b).text_at("dispute"))
    expect family.host.get(family.at("disputes")).int_at("disputes.size") == 2

    expect cousin.delete(membership).status() == 204
    listed = family.host.get(family.at("disputes"))
    expect listed.int_at("disputes.size") == 1 and listed.text_at("disputes.0.id") == disputes[1]
    expect family.sitters() == "A Ann; B"
  })
}

test "a verdict that races a decline never seats the guest, or undoes their reply" with scenarios {
  is_named = each(true, false)
  with_server(() => {
    family = Family()
    (left, right) = (family.add_table("Left", 2), family.add_table("Right", 2))
    (ann, bo) = (family.add_guest_at("Ann", left), family.add_guest("Bo"))
    family.link(bo, ann)
    dispute = family.move(family.uncle, ann, none, right).text_at("dispute")
    decliner = if is_named { ann } else { bo }
    (ruling, _) = simulate(
      only: [],
      () => tasks.all(
        () => family.settle(dispute, "accepted"),
        () => family.reply(decliner, "declined"),
      ),
    )

    is_moved = ruling.status() == 204
    expect is_moved or (is_named and ruling.text_at("error") == "not_attending")
    chart = family.chart()
    expect chart.text_at("not_attending.0.id") == decliner
    expect chart.int_at("tables.0.guests.size") == Int(not is_moved)
    expect chart.int_at("tables.1.guests.size") == Int(is_moved)
  })
}
