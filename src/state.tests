// These tests take each of a party's quotas to its limit, and one past it.

fn allows(count: Int, add_row: fn(edit State, (Text, Text))) -> Bool {
  var after = State {}, tx = saved_state.fake_tx("ann", Moment.epoch())
  for number in 0..count { add_row(edit after, ("party", "{number}")) }
  saved_state.run_rules(State {}, after, edit tx)
  tx.broken_rule is none
}

fn has_limit(limit: Int, add_row: fn(edit State, (Text, Text))) -> Bool {
  allows(limit, add_row) and not allows(limit + 1, add_row)
}

test "a party has at most 100 helpers and 100 invitations" {
  invitation = Invitation { role: :relative, host: "ann", expires: Moment.epoch() }
  expect has_limit(100, (state, key) => state.helpers.insert(key, :host))
  expect has_limit(100, (state, key) => state.invitations.insert(key, invitation))
}

test "a party has at most 1,000 disputes and 2,000 wishes" {
  dispute = Private("party", Dispute { author: "ann", moves: [] })
  wish = Private("party", Wish { author: "ann", kind: :apart, first: "bo", second: "cy" })
  expect has_limit(1_000, (state, key) => state.disputes.insert(key, dispute))
  expect has_limit(2_000, (state, key) => state.wishes.insert(key, wish))
}
