// Disputes that are open, and their verdicts.
import tasks
import server/scenarios
import ../main { with_server }
import ./family { Family }

test "a dispute can't be accepted for a guest who has since declined or been pinned"
    with scenarios {
  with_server(() => {
    family = Family()
    (left, right) = (family.add_table("Left", 2), family.add_table("Right", 2))
    ann = family.add_guest_at("Ann", left)
    dispute = family.move(family.uncle, ann, none, right).text_at("dispute")
    expect family.move(family.uncle, ann, none, right).text_at("dispute") == dispute
    expect family.host.get(family.at("disputes")).text_at("disputes.0.moves.0.now") == left

    family.pin(ann)
    expect family.settle(dispute, "accepted").text_at("error") == "pinned"
    expect family.host.delete(family.at("guests/{ann}/pin")).status() == 200
    family.reply(ann, "declined")
    expect family.settle(dispute, "accepted").text_at("error") == "not_attending"

    expect family.settle(dispute, "rejected").status() == 204
    expect family.uncle.get(family.at("disputes")).text_at("disputes.0.verdict") == "rejected"
    expect family.aunt.delete(family.at("disputes/{dispute}")).status() == 404
    expect family.uncle.delete(family.at("disputes/{dispute}")).status() == 204
  })
}

test "a verdict that races a decline never seats the guest, or undoes their reply" with scenarios {
  is_named = each(true, false)
  with_server(() => {
    family = Family()
    (left, right) = (family.add_table("Left", 2), family.add_table("Right", 2))
    (ann, bo) = (family.add_guest_at("Ann", left), family.add_guest("Bo"))
    family.link(bo, ann)
    dispute = family.move(family.uncle, ann, none, right).text_at("dispute")
    decliner = if is_named { ann } else { bo }
    (ruling, _) = simulate(
      only: [],
      () => tasks.all(
        () => family.settle(dispute, "accepted"),
        () => family.reply(decliner, "declined"),
      ),
    )

    is_moved = ruling.status() == 204
    expect is_moved or (is_named and ruling.text_at("error") == "not_attending")
    chart = family.chart()
    expect chart.text_at("not_attending.0.id") == decliner
    expect chart.int_at("tables.0.guests.size") == Int(not is_moved)
    expect chart.int_at("tables.1.guests.size") == Int(is_moved)
  })
}
