// The routes for moves, swaps, repairs and plans, and for the disputes that they lead to.
import error
import json { Json }
import server/http { Request, Response, SignedIn }
import server/private_rows { Private }
import server/saved_state { Tx }
import server/verbs { Verbs }
import ./access { Viewer }
import ./changes
import ./chart as charts { Chart, GuestId, Move, TableId }
import ./chart_view { GuestView }
import ./merge { Outcome, SuggestionKind }
import ./plan { Plan }
import ./repair { Repairs }
import ./state { database, Dispute, State, Verdict }

pub fn add_routes(edit router: http.Router<Text>) {
  // This leaves room for the longest plan, even if its JSON is indented.
  router.with(http.Options { max_body: 1 << 20 }, group => {
    group.write("POST /parties/:party/moves", submit)
  })

  router.read("GET /parties/:party/tables/:id/repairs", suggest_repairs)
  router.read("GET /parties/:party/plan", suggest_plan)
  router.read("GET /parties/:party/disputes", list_disputes)
  router.write("POST /parties/:party/disputes/:id/verdict", settle)
  router.write("DELETE /parties/:party/disputes/:id", remove_dispute)
}

// Both tables have to be sent, even if null, so that a forgotten field doesn't unseat anyone.
data SentMove {
  guest: GuestId,
  from: TableId??,
  to: TableId??,
  version: Int?,
  repair: Bool = false,
  plan: Bool = false,
}

fn marked_as(moves: [SentMove]) -> SuggestionKind? {
  if moves.any(move => move.plan) { return :plan }
  if moves.any(move => move.repair) { :repair } else { none }
}

type SentMoves = List<SentMove>
  where 1 <= it.size <= 1_000 and (it.size <= 50 or marked_as(it) == :plan),
    "must have 1 to 50 items, or up to 1,000 in a plan"

data Submission is Json { moves: SentMoves }
data Receipt is Json { outcome: Outcome, dispute: Text?, guests: List<GuestView> }

fn submit(caller: SignedIn<Text>, request: Request, party: Str, sent: Submission) -> Response {
  moves = sent.moves.map(move => Move {
    guest: move.guest,
    from: error.check_field("from", move.from, "is needed, and is null for no table"),
    to: error.check_field("to", move.to, "is needed, and is null for no table"),
    version: move.version,
  })

  suggested_as = marked_as(sent.moves)
  database.write(request, caller, (state, tx) => {
    viewer = access.writer_for(state, tx, party, :work_on_chart)
    receipt = save_merge(edit state, edit tx, viewer, moves, suggested_as)
    http.json_of(if receipt.outcome is :disputed { 202 } else { 200 }, receipt)
  })
}

fn save_merge(
  edit state: State,
  edit tx: Tx,
  viewer: Viewer,
  moves: [Move],
  suggested_as: SuggestionKind?,
) -> Receipt {
  // What's saved is the merge of these moves into the saved chart, and the receipt says how it
  // went.
  claim if succeeds {
    (old state).saved_chart(viewer.party_id()) is some(was)
      and state.saved_chart(viewer.party_id()) is some(now)
      and result.outcome == merge.outcome_of(was, moves)
      and if result.outcome is :applied {
        merge.makes(was, now, moves)
      } else {
        identical(was, now)
      }
  }

  // However old a suggestion is, it costs nobody their seat, and opens no dispute. It's only
  // applied if it still helps.
  claim if succeeds and suggested_as is not none {
    (old state).saved_chart(viewer.party_id()) is some(was)
      and state.saved_chart(viewer.party_id()) is some(now)
      and changes.unseats_nobody(was, now)
      and identical(state.disputes, (old state).disputes)
      and if result.outcome is :applied { merge.is_improvement(was, now) }
  }

  // However old a plan is, everyone who has a seat keeps it, at the same table.
  claim if succeeds and suggested_as == :plan {
    (old state).saved_chart(viewer.party_id()) is some(was)
      and state.saved_chart(viewer.party_id()) is some(now)
      and changes.keeps_sitters_in_place(was, now)
  }

  // Disputed moves are kept for a host.
  claim if succeeds and result.outcome is :disputed {
    result.dispute is some(id)
      and state.saved_dispute(viewer.party_id(), id) is some(kept)
      and kept.moves == moves
      and kept.verdict is none
  }

  var chart = access.chart(state, viewer)
  outcome = if suggested_as is some(kind) {
    merge.merge_suggestion(edit chart, moves, kind)
  } else {
    merge.merge(edit chart, moves)
  }

  guests = moves.map(move => GuestView(chart, move.guest))
  if outcome is :disputed {
    return Receipt { outcome, dispute: open_dispute(edit state, edit tx, viewer, moves), guests }
  }

  if outcome is :applied { state.save_chart(viewer.party_id(), chart) }
  Receipt { outcome, dispute: none, guests }
}

fn suggest_repairs(caller: SignedIn<Text>, request: Request, party: Str, id: Str) -> Repairs {
  database.read(request, state => repairs_reply(state, caller, party, id))
}

pub fn repairs_reply(state: State, caller: SignedIn<Text>, party: Str, id: Str) -> Repairs {
  viewer = access.viewer_for(state, caller, party, :work_on_chart)
  access.repairs(state, viewer, error.found(TableId.of(id)))
}

fn suggest_plan(caller: SignedIn<Text>, request: Request, party: Str) -> Plan {
  database.read(request, state => plan_reply(state, caller, party))
}

pub fn plan_reply(state: State, caller: SignedIn<Text>, party: Str) -> Plan {
  access.plan(state, access.viewer_for(state, caller, party, :work_on_chart))
}

// Returns the dispute's id. Sending the same moves again doesn't open a second one.
fn open_dispute(edit state: State, edit tx: Tx, viewer: Viewer, moves: [Move]) -> Text {
  claim identical(state.charts, (old state).charts)
  claim state.saved_dispute(viewer.party_id(), result) == Dispute { author: viewer.id, moves }
  claim every key: (Text, Text) {
    state.disputes.row(key) == (old state).disputes.row(key)
      or (key == viewer.key(result) and (old state).disputes.row(key) is none)
  }

  dispute = Dispute { author: viewer.id, moves }
  for (id, earlier) in access.disputes(state, viewer) {
    if earlier == dispute { return id }
  }

  id = tx.new_id()
  state.disputes.insert(viewer.key(id), Private(viewer.party_id(), dispute))
  id
}

// `now` is the guest's table today.
pub data DisputedMove { guest: GuestId, from: TableId?, to: TableId?, now: TableId? }
pub DisputedMove is Json { writes_null = true }

pub data DisputeView { id: Text, author: Text, moves: List<DisputedMove>, verdict: Verdict? }
pub DisputeView is Json { writes_null = true }

pub data Disputes is Json { disputes: List<DisputeView> }

fn list_disputes(caller: SignedIn<Text>, request: Request, party: Str) -> Disputes {
  database.read(request, state => disputes_reply(state, caller, party))
}

pub fn disputes_reply(state: State, caller: SignedIn<Text>, party: Str) -> Disputes {
  viewer = access.viewer_for(state, caller, party, :work_on_chart)
  chart = access.chart(state, viewer)
  Disputes {
    disputes: access.disputes(state, viewer).map(((id, found)) => DisputeView(chart, id, found)),
  }
}

fn DisputeView.new(chart: Chart, id: Str, dispute: Dispute) -> DisputeView {
  moves = dispute.moves.map(move => {
    now = chart.guests.get(move.guest)?.table
    DisputedMove { guest: move.guest, from: move.from, to: move.to, now }
  })

  DisputeView { id, author: dispute.author, moves, verdict: dispute.verdict }
}

data Ruling is Json { verdict: Verdict }

// A host can overrule another move, but not a pin or a guest's reply.
fn settle(
  caller: SignedIn<Text>,
  request: Request,
  party: Str,
  id: Str,
  ruling: Ruling,
) -> Response {
  database.write(request, caller, (state, tx) => {
    host = access.writer_for(state, tx, party, :manage)
    dispute = access.dispute(state, host, id)
    if dispute.verdict is not none {
      fail error.conflict("That dispute has been settled.", code: "settled")
    }

    if ruling.verdict is :accepted {
      state.save_chart(party, merge.after_moves(access.chart(state, host), dispute.moves))
    }

    state.disputes.put(host.key(id), Private(party, Dispute { ..dispute, verdict: ruling.verdict }))
    http.empty(204)
  })
}

fn remove_dispute(caller: SignedIn<Text>, request: Request, party: Str, id: Str) -> Response {
  database.write(request, caller, (state, tx) => {
    viewer = access.writer_for(state, tx, party, :work_on_chart)
    _ = access.dispute(state, viewer, id)
    state.disputes.remove(viewer.key(id))
    http.empty(204)
  })
}
