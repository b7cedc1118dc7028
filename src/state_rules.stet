// The rules that every change to the stored data has to pass. Some are checked at each change, and
// the rest are proved.
part of state

pub State is saved_state.Stored {
  keeps_members = true

  // A write that repeats an idempotency key gets its first reply, with no check of the caller. So
  // that stops for a helper who may now see less than they did.
  fn add_to_change(before: State, edit after: State, edit tx: Tx) {
    _ = after.helpers.all_changes(before.helpers, ((_, member), was, now) => {
      if was is not none and now != :host { tx.withhold_stored_responses(member) }
      true
    })
  }

  fn rules(before: State, after: State, edit tx: Tx) {
    guard_hosts_and_quotas(before, after, edit tx)

    // These are proved of every route and job, so they needn't run. They have to stand in this
    // function, since a helper's wouldn't be passed on to the routes. What's true of every chart,
    // such as that only attending guests have seats, is claimed of the type in chart.stet.
    if not tx.skips_proof {
      // An edit to a chart keeps the rules listed in changes.stet, and suits its maker's role.
      // Unchanged charts keep them trivially, and are left out to spare the prover the work.
      proved require every party: Text {
        if before.saved_chart(party) is some(was)
            and after.saved_chart(party) is some(now)
            and not identical(was, now) {
          changes.keeps_all_rules(was, now)
            and may_edit(before.helpers.row((party, tx.user_id)), was, now)
        }
      }

      // A dispute gets one verdict, from a host, and its moves are made just when it's accepted.
      proved require every party: Text {
        every id: Text {
          if after.saved_dispute(party, id) is some(dispute)
              and before.saved_dispute(party, id) != dispute {
            is_opened_or_settled(before, after, party, id, dispute, tx.user_id)
          }
        }
      }
    }
  }
}

fn guard_hosts_and_quotas(before: State, after: State, edit tx: Tx) {
  // A new table won't compile until it's listed here.
  State { parties, helpers, invitations, charts: _, disputes, wishes } = after

  is_hosted = helpers.all_changes(
    before.helpers,
    ((party, _), _, _) => not parties.has(party) or after.has_host(party, tx.members),
  )
  tx.guard_rule("a party has a host", is_hosted, message: "A party needs at least one host.")
  tx.guard_rule(
    "a party has at most 100 helpers",
    is_within_quota(before.helpers, helpers, 100),
    message: "This party has too many helpers.",
  )
  tx.guard_rule(
    "a party has at most 100 invitations",
    is_within_quota(before.invitations, invitations, 100),
    message: "This party has too many unused invitations.",
  )
  tx.guard_rule(
    "a party has at most 1,000 disputes",
    is_within_quota(before.disputes, disputes, 1_000),
    message: "This party has too many disputes. Delete some old ones.",
  )
  tx.guard_rule(
    "a party has at most 2,000 wishes",
    is_within_quota(before.wishes, wishes, 2_000),
    message: "This party has too many wishes.",
  )

  few_parties =
    parties.size() <= before.parties.size() or parties.count_by(it => it.creator, tx.user_id) <= 20
  tx.guard_rule(
    "a member starts at most 20 parties",
    few_parties,
    message: "You have too many parties.",
  )
}

// Each party whose rows in this table have changed has at most `quota` of them.
fn is_within_quota<Row: Equal + Owned + Copy, By: store.Indexes<(Text, Text), Row>>(
  before: store.Table<(Text, Text), Row, store.InMemory, By>,
  after: store.Table<(Text, Text), Row, store.InMemory, By>,
  quota: Int,
) -> Bool {
  after.all_changes(before, ((party, _), _, _) => after.count_under(party) <= quota)
}

// Only a party's hosts and relatives change its chart, and only hosts arrange it.
spec fn may_edit(role: Role?, was: Chart, now: Chart) -> Bool {
  match role {
    some(:host) => true
    some(:relative) => changes.keeps_arrangements(was, now)
    some(:caterer) | none => identical(was, now)
  }
}

// `dispute` is what a change by this member saves under that id.
spec fn is_opened_or_settled(
  before: State,
  after: State,
  party: Str,
  id: Str,
  dispute: Dispute,
  member: Str,
) -> Bool {
  (was, now) = (before.saved_chart(party), after.saved_chart(party))
  earlier = before.saved_dispute(party, id)
  verdict = dispute.verdict else return earlier is none and identical(was, now)
  before.helpers.row((party, member)) == :host
    and earlier == Dispute { ..dispute, verdict: none }
    and match verdict {
      :rejected => identical(was, now)
      :accepted => was is some(old_chart)
        and now is some(new_chart)
        and merge.makes(old_chart, new_chart, dispute.moves)
    }
}
