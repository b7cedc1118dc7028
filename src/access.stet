// Who may do what. Handlers look inside rows only through these functions, and don't test the
// caller themselves.
import error
import server/http
import server/private_rows { Private, Reader }
import server/saved_state { Tx }
import ./chart as charts { Chart, TableId }
import ./meals { MealCounts }
import ./plan as plans { Plan }
import ./repair { Repairs }
import ./state { Dispute, Party, Role, State }
import ./wish as wishing { Wish }

pub type Action =
  | see_party      // its name, its helpers and its meal counts
  | work_on_chart  // see the chart, add guests, record replies, move guests and make wishes
  | manage         // helpers, tables, links, pins and disputes

table may(role: Role, action: Action) -> Bool {
  :host     | _                            => true
  :relative | :see_party or :work_on_chart => true
  :caterer  | :see_party                   => true
  _         | _                            => false
}

// One of a party's helpers. The role and the reader are private, so that handlers can't use them.
pub check Viewer { reader: Reader, role: Role, pub readonly id: Text }

spec fn Viewer.stands_for(self, state: State, party: Str, member: Str) -> Bool {
  @reader.owner == party and @id == member and state.helpers.row((party, member)) == @role
}

spec fn is_permitted(state: State, party: Str, member: Str, action: Action) -> Bool {
  role = state.helpers.row((party, member)) else return false
  match action {
    :see_party => true
    :work_on_chart => role is :host or role is :relative
    :manage => role is :host
  }
}

pub fn viewer_for(state: State, caller: http.SignedIn<Text>, party: Str, action: Action) -> Viewer {
  claim succeeds == is_permitted(state, party, caller.id, action)
  claim if succeeds { result.stands_for(state, party, caller.id) }

  role = permitted_role(state, party, caller.id, action)
  Viewer { reader: private_rows.read_as(party), role, id: caller.id }
}

// The same, for whoever a change is made for.
pub fn writer_for(state: State, tx: Tx, party: Str, action: Action) -> Viewer {
  claim succeeds == is_permitted(state, party, tx.user_id, action)
  claim if succeeds { result.stands_for(state, party, tx.user_id) }

  role = permitted_role(state, party, tx.user_id, action)
  Viewer { reader: private_rows.read_as(party), role, id: tx.user_id }
}

// A stranger gets 404, as if the party didn't exist.
fn permitted_role(state: State, party: Str, member: Str, action: Action) -> Role {
  role = error.found(state.helpers.get((party, member)))
  if not may(role, action) { fail error.forbidden(code: "not_allowed") }
  role
}

pub fn Viewer.party_id(self) -> Str { @reader.owner }

pub fn Viewer.key(self, id: Str) -> (Text, Text) { (@party_id(), id) }

// Helpers look after what's their own, and hosts after everyone's.
fn Viewer.acts_for(self, member: Str) -> Bool { @id == member or may(@role, :manage) }

pub fn Viewer.permit_dismissing(self, member: Str) {
  if not @acts_for(member) { fail error.forbidden(code: "not_allowed") }
}

pub fn party(state: State, viewer: Viewer) -> Party {
  stored = state.parties.get(viewer.party_id()) else panic("a helper's party exists")
  stored.read(viewer.reader) else panic("a party owns its own row")
}

pub fn chart(state: State, viewer: Viewer) -> Chart {
  claim if succeeds { viewer.role is not :caterer }

  if not may(viewer.role, :work_on_chart) { fail error.forbidden(code: "not_allowed") }
  stored_chart(state, viewer)
}

// The part of the chart that every helper may see.
pub fn meal_counts(state: State, viewer: Viewer) -> MealCounts {
  MealCounts(stored_chart(state, viewer))
}

fn stored_chart(state: State, viewer: Viewer) -> Chart {
  stored = state.charts.get(viewer.party_id()) else panic("each party has a chart")
  stored.read(viewer.reader) else panic("a party owns its chart")
}

fn read_dispute(viewer: Viewer, stored: Private<Dispute>) -> Dispute? {
  found = try stored.read(viewer.reader)
  if may(viewer.role, :work_on_chart) and viewer.acts_for(found.author) { found } else { none }
}

pub fn dispute(state: State, viewer: Viewer, id: Str) -> Dispute {
  error.found(read_dispute(viewer, error.found(state.disputes.get(viewer.key(id)))))
}

// The disputes that the viewer may see, with their ids, oldest first.
pub fn disputes(state: State, viewer: Viewer) -> List<(Text, Dispute)> {
  claim every listed in result { state.saved_dispute(viewer.party_id(), listed.0) == listed.1 }

  rows = state.disputes.all().under(viewer.party_id()).to_list()
  rows.filter_map((((_, id), stored)) => (copy id, try read_dispute(viewer, stored)))
}

fn read_wish(viewer: Viewer, stored: Private<Wish>) -> Wish? {
  claim if result is some(shown) {
    stored.owner == viewer.reader.owner
      and (viewer.role is :host or (viewer.role is :relative and shown.author == viewer.id))
  }

  found = try stored.read(viewer.reader)
  if may(viewer.role, :work_on_chart) and viewer.acts_for(found.author) { found } else { none }
}

pub fn wish(state: State, viewer: Viewer, id: Str) -> Wish {
  error.found(read_wish(viewer, error.found(state.find_wish(viewer.key(id)))))
}

pub spec fn shown_wish(state: State, viewer: Viewer, id: Str) -> Wish? {
  read_wish(viewer, try state.find_wish(viewer.key(id)))
}

// The wishes that the viewer may see, with their ids, oldest first.
pub fn wishes(state: State, viewer: Viewer) -> List<(Text, Wish)> {
  claim every listed in result { shown_wish(state, viewer, listed.0) == listed.1 }
  claim every id: Text {
    if shown_wish(state, viewer, id) is some(shown) { result.has((id, shown)) }
  }

  claim result.strictly_sorted((one, other) => one.0 < other.0)

  rows = state.wishes_at(viewer.party_id())
  prove rows.strictly_sorted((one, other) => one.0.1 < other.0.1)
  rows.filter_map((((_, id), stored)) => (copy id, try read_wish(viewer, stored)))
}

// This includes the wishes that the viewer may not see.
fn all_wishes(state: State, viewer: Viewer) -> List<(Text, Wish)> {
  rows = state.wishes_at(viewer.party_id())
  rows.filter_map((((_, id), stored)) => (copy id, copy (try stored.read(viewer.reader))))
}

fn visible_wish_ids(state: State, viewer: Viewer) -> Set<Text> {
  Set.of(wishes(state, viewer).map(((id, _)) => copy id))
}

// Repairs weigh everyone's wishes, but name only those that the viewer may see.
pub fn repairs(state: State, viewer: Viewer, at: TableId) -> Repairs {
  claim if succeeds {
    every suggested in result.repairs {
      every id in suggested.broken_wishes { shown_wish(state, viewer, id) is not none }
    }
  }

  var found = repair.suggest(chart(state, viewer), all_wishes(state, viewer), at)
  visible = visible_wish_ids(state, viewer)
  for edit suggested in found.repairs { suggested.broken_wishes.retain(id => visible.has(id)) }

  found
}

// So does a plan.
pub fn plan(state: State, viewer: Viewer) -> Plan {
  claim if succeeds {
    every id in result.broken_wishes { shown_wish(state, viewer, id) is not none }
  }

  var suggested = plans.suggest(chart(state, viewer), all_wishes(state, viewer))
  visible = visible_wish_ids(state, viewer)
  suggested.broken_wishes.retain(id => visible.has(id))
  suggested
}
