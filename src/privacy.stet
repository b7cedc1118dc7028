// Proves that a wish makes no difference to the replies that are sent to anyone but its author and
// the hosts, except for a relative's repairs and plans. Nothing calls this code.
//
// Of the routes that write, only the one that deletes a wish may look at one, as main.stet claims.
import error
import server/http { Response, SignedIn }
import server/members { Members }
import server/saved_state { Tx }
import ./access
import ./chart_routes
import ./helper_routes
import ./move_routes
import ./party_routes
import ./state { State }
import ./wish as wishing { Wish }
import ./wish_routes

// One wish is added, deleted or replaced.
pub data Rewrite { key: (Text, Text), wish: Wish? }

fn rewritten(state: State, rewrite: Rewrite) -> State {
  var other = copy state
  other.remove_wish(rewrite.key)
  if rewrite.wish is some(wish) { other.add_wish(rewrite.key, wish) }
  other
}

// This doesn't ask access.stet, or a mistake there would change the rule along with the code.
spec fn is_hidden(rewrite: Rewrite, state: State, member: Str) -> Bool {
  match state.helpers.row((rewrite.key.0, member)) {
    some(:host) => false
    some(:relative) =>
      state.saved_wish(rewrite.key)?.author != member and rewrite.wish?.author != member
    some(:caterer) | none => true
  }
}

// A refusal can give a secret away too, so those are compared as well.
type Outcome<T> = replied(T) | refused(error.Error)

fn outcome<T>(reply: fn() -> T fails error.Error) -> Outcome<T> {
  :replied(reply() catch refusal { return :refused(refusal) })
}

// Every GET route, apart from wishes, the chart, repairs and plans, which are below. Add a case for
// each new one.
pub type Get =
  | parties(from: Text)
  | helpers(party: Text)
  | meals(party: Text)
  | disputes(party: Text)

fn reply_to(state: State, accounts: Members, caller: SignedIn<Text>, get: Get) -> Response {
  match get {
    :parties(from) => http.json_of(200, party_routes.list_reply(state, caller, from))
    :helpers(party) => http.json_of(200, helper_routes.list_reply(state, accounts, caller, party))
    :meals(party) => http.json_of(200, chart_routes.meals_reply(state, caller, party))
    :disputes(party) => http.json_of(200, move_routes.disputes_reply(state, caller, party))
  }
}

// These replies don't depend on any wish, whoever asks.
pub fn reads_ignore_wishes(
  state: State,
  rewrite: Rewrite,
  accounts: Members,
  caller: SignedIn<Text>,
  get: Get,
) -> ProofOnly<Bool> fails nothing {
  claim result

  other = rewritten(state, rewrite)
  before = outcome(() => reply_to(state, accounts, caller, get))
  after = outcome(() => reply_to(other, accounts, caller, get))
  proof_only(identical(before, after))
}

pub fn list_and_chart_ignore_hidden_wishes(
  state: State,
  rewrite: Rewrite,
  caller: SignedIn<Text>,
  party: Str,
) -> ProofOnly<Bool> fails nothing {
  claim result

  other = rewritten(state, rewrite)
  before = outcome(() => wish_routes.list_reply(state, caller, party))
  after = outcome(() => wish_routes.list_reply(other, caller, party))

  // The two lists have the same wishes, in order of id, so they're the same list.
  if outcome(() => access.viewer_for(state, caller, party, :work_on_chart)) is :replied(viewer) {
    (listed, relisted) = (access.wishes(state, viewer), access.wishes(other, viewer))
    prove if is_hidden(rewrite, state, caller.id) { identical(listed, relisted) } by {
      prove every id: Text {
        access.shown_wish(state, viewer, id) == access.shown_wish(other, viewer, id)
      }

      same_members_sorted(listed, relisted, (one, next) => one.0 < next.0)
    }
  }

  chart_before = outcome(() => chart_routes.chart_reply(state, caller, party))
  chart_after = outcome(() => chart_routes.chart_reply(other, caller, party))
  proof_only(
    if is_hidden(rewrite, state, caller.id) {
      identical(before, after) and identical(chart_before, chart_after)
    }
  )
}

fn try_deleting(state: State, tx: Tx, party: Str, id: Str) -> Response {
  var scratch = copy state

  // allow(lost-edit): only the reply is compared.
  wish_routes.remove_reply(edit scratch, tx, party, id)
}

pub fn deleting_ignores_hidden_wishes(
  state: State,
  rewrite: Rewrite,
  tx: Tx,
  party: Str,
  id: Str,
) -> ProofOnly<Bool> fails nothing {
  claim result

  other = rewritten(state, rewrite)
  before = outcome(() => try_deleting(state, tx, party, id))
  after = outcome(() => try_deleting(other, tx, party, id))
  proof_only(if is_hidden(rewrite, state, tx.user_id) { identical(before, after) })
}

// A party's repairs weigh all of its wishes, but only for its own hosts and relatives.
pub fn repairs_tell_outsiders_nothing(
  state: State,
  rewrite: Rewrite,
  caller: SignedIn<Text>,
  party: Str,
  id: Str,
) -> ProofOnly<Bool> fails nothing {
  claim result

  other = rewritten(state, rewrite)
  before = outcome(() => move_routes.repairs_reply(state, caller, party, id))
  after = outcome(() => move_routes.repairs_reply(other, caller, party, id))
  role = state.helpers.get((party, caller.id))
  proof_only(if role is none or role == :caterer { identical(before, after) })
}

// The same goes for its plan.
pub fn plan_tells_outsiders_nothing(
  state: State,
  rewrite: Rewrite,
  caller: SignedIn<Text>,
  party: Str,
) -> ProofOnly<Bool> fails nothing {
  claim result

  other = rewritten(state, rewrite)
  before = outcome(() => move_routes.plan_reply(state, caller, party))
  after = outcome(() => move_routes.plan_reply(other, caller, party))
  role = state.helpers.get((party, caller.id))
  proof_only(if role is none or role == :caterer { identical(before, after) })
}
