// Moves and swaps, and which of them are disputed. disputes.tests has what happens then.
import tasks
import server/scenarios { power_loss, start }
import ../main { with_server }
import ./family { Family, field, moving }

data Couple { family: Family, a: Text, b: Text, ann: Text, bo: Text, cy: Text, di: Text }

// Ann sits at A, which has two seats, and is linked to Bo. Cy and Di sit at B.
fn Couple.new(bos_reply: Str, seats_at_b: Int) -> Couple {
  family = Family()
  (a, b) = (family.add_table("A", 2), family.add_table("B", seats_at_b))
  (ann, bo) = (family.add_guest_at("Ann", a), family.add_guest("Bo"))
  family.reply(bo, bos_reply)
  family.link(bo, ann)
  (cy, di) = (family.add_guest_at("Cy", b), family.add_guest_at("Di", b))
  Couple { family, a, b, ann, bo, cy, di }
}

// The body that swaps Ann and Cy, made from the chart as it is now.
fn Couple.swap(self) -> Text {
  moving([(@ann, @a, @b), (@cy, @b, @a)], [@family.version(@ann), @family.version(@cy)])
}

test "a move has to name both tables" with scenarios {
  with_server(() => {
    family = Family()
    for body in [`{"moves":[]}`, `{"moves":[{"guest":"a","from":"b"}]}`] {
      expect family.aunt.post(family.at("moves"), body).status() == 400
    }
  })
}

test "whatever fails, a swap is saved whole or not at all, and a retry doesn't undo it"
    with scenarios {
  with_server(() => {
    family = Family()
    (left, right) = (family.add_table("Left", 1), family.add_table("Right", 1))
    (ann, bo) = (family.add_guest_at("Ann", left), family.add_guest_at("Bo", right))
    body = moving([(ann, left, right), (bo, right, left)])
    reply = simulate(() => family.aunt.post(family.at("moves"), body))

    sitters = (
      family.chart().text_at("tables.0.guests.0.id"),
      family.chart().text_at("tables.1.guests.0.id"),
    )
    expect sitters == (bo, ann) or (sitters == (ann, bo) and reply.end is not :status(200))
    expect family.aunt.post(family.at("moves"), body).status() == 200
    expect family.chart().text_at("tables.0.guests.0.id") == bo
  })
}

test "of two relatives who move one guest at once, the second is left to a host" with scenarios {
  with_server(() => {
    family = Family()
    tables = [family.add_table("Left", 2), family.add_table("Right", 2)]
    (relatives, ann) = ([family.aunt, family.uncle], family.add_guest("Ann"))
    replies = simulate(
      only: [],
      () => tasks.map_index(2, i => family.move(relatives[i], ann, none, tables[i])),
    )
    expect replies.map(reply => reply.status()).sorted() == [200, 202]

    late = if replies[0].status() == 202 { 0 } else { 1 }
    expect family.chart().text_at("tables.{1 - late}.guests.0.id") == ann
    expect relatives[1 - late].get(family.at("disputes")).int_at("disputes.size") == 0

    verdict = family.at("disputes/{replies[late].text_at("dispute")}/verdict")
    expect relatives[late].post(verdict, field("verdict", "accepted")).status() == 403
    expect family.host.post(verdict, field("verdict", "accepted")).status() == 204
    expect family.host.post(verdict, field("verdict", "rejected")).text_at("error") == "settled"
    expect family.chart().text_at("tables.{late}.guests.0.id") == ann
  })
}

test "a move that races a decline never leaves the guest seated" with scenarios {
  with_server(() => {
    family = Family()
    (round, ann) = (family.add_table("Round", 2), family.add_guest("Ann"))
    simulate(only: [], () => {
      _ = tasks.all(
        () => family.move(family.aunt, ann, none, round),
        () => family.reply(ann, "declined"),
      )
    })

    expect family.chart().int_at("tables.0.guests.size") == 0
  })
}

test "a move from before a guest left and came back is left to a host" with scenarios {
  with_server(() => {
    family = Family()
    (left, right) = (family.add_table("Left", 1), family.add_table("Right", 1))
    middle = family.add_table("Middle", 1)
    ann = family.add_guest_at("Ann", left)
    seen = family.chart().int_at("tables.0.guests.0.version")
    expect family.move(family.uncle, ann, left, middle).status() == 200
    current = family.move(family.uncle, ann, middle, left).int_at("guests.0.version")

    power_loss()
    start([])
    expect family.move(family.aunt, ann, left, right).status() == 202
    expect family.move(family.aunt, ann, left, right, seen).status() == 202
    expect family.chart().text_at("tables.0.guests.0.id") == ann
    expect family.move(family.aunt, ann, left, right, current).text_at("outcome") == "applied"
  })
}

test "a swap that unseats a couple is left to a host, unless its sender saw that both accepted"
    with scenarios {
  saw_bo_accept = each(false, true)
  with_server(() => {
    couple = Couple("awaited", 2)
    (family, early) = (couple.family, couple.swap())
    family.reply(couple.bo, "attending")
    power_loss()
    start([])

    reply = family.aunt.post(family.at("moves"), if saw_bo_accept { couple.swap() } else { early })
    if saw_bo_accept {
      expect reply.status() == 200 and reply.text_at("outcome") == "applied"
    } else {
      expect reply.status() == 202 and reply.text_at("outcome") == "disputed"
      expect family.sitters() == "A Ann Bo; B Cy Di"
      expect family.settle(reply.text_at("dispute"), "accepted").status() == 204
    }

    expect family.sitters() == "A Cy; B Di" and family.waiters() == "Ann at B, Bo at B"
  })
}

test "a swap from before a partner accepted is applied if there's room for both" with scenarios {
  with_server(() => {
    couple = Couple("awaited", 3)
    (family, early) = (couple.family, couple.swap())
    family.reply(couple.bo, "attending")
    reply = family.aunt.post(family.at("moves"), early)
    expect reply.status() == 200 and reply.text_at("outcome") == "applied"
    expect family.sitters() == "A Cy; B Ann Bo Di"
  })
}

test "a swap of couples is disputed once one is unlinked, but not once a partner declines"
    with scenarios {
  is_unlinked = each(true, false)
  with_server(() => {
    couple = Couple("attending", 2)
    family = couple.family
    family.link(couple.di, couple.cy)
    early = couple.swap()
    if is_unlinked {
      expect family.host.delete(family.at("guests/{couple.bo}/link")).status() == 200
    } else {
      family.reply(couple.bo, "declined")
    }

    reply = family.aunt.post(family.at("moves"), early)
    expect (reply.status(), family.sitters())
      == if is_unlinked { (202, "A Ann Bo; B Cy Di") } else { (200, "A Cy Di; B Ann") }
  })
}

test "a swap that races a partner's acceptance never costs anyone their seat" with scenarios {
  with_server(() => {
    couple = Couple("awaited", 2)
    (family, early) = (couple.family, couple.swap())
    (reply, _) = simulate(
      only: [],
      () => tasks.all(
        () => family.aunt.post(family.at("moves"), early),
        () => family.reply(couple.bo, "attending"),
      ),
    )

    ending = (reply.status(), family.sitters())
    expect ending == (200, "A Cy; B Ann Di") or ending == (202, "A Ann Bo; B Cy Di")
  })
}
