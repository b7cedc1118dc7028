// The routes for parties.
import json { Json }
import server/http { Created, Reply, Request, Response, SignedIn }
import server/verbs { Verbs }
import ./access
import ./names { Name }
import ./state { database, Party, Role, State }

pub fn add_routes(edit router: http.Router<Text>) {
  router.write("POST /parties", create)
  router.read("GET /parties", list)
  router.write("DELETE /parties/:party", delete)
}

data NewParty is Json { name: Name }
pub data PartyView is Json { id: Text, name: Text, role: Role }

fn create(caller: SignedIn<Text>, request: Request, new: NewParty) -> Response {
  database.write(request, caller, (state, tx) => {
    id = tx.new_id()
    state.add_party(id, Party { name: new.name, creator: tx.user_id })
    Created(PartyView { id, name: new.name, role: :host }).respond()
  })
}

data Cursor is http.Query { from: Text = "" }
pub data PartyPage is Json { parties: List<PartyView>, next: Text? }

fn list(caller: SignedIn<Text>, request: Request, cursor: Cursor) -> PartyPage {
  database.read(request, state => list_reply(state, caller, cursor.from))
}

pub fn list_reply(state: State, caller: SignedIn<Text>, from: Str) -> PartyPage {
  rows = state.helpers.all_with_key(it => it.member, caller.id)
  page = rows.page(from, 50, ((id, _), role) => (copy id, role))
  parties = page.items.map(((id, role)) => {
    viewer = access.viewer_for(state, caller, id, :see_party)
    PartyView { id, name: access.party(state, viewer).name, role }
  })

  PartyPage { parties, next: page.next }
}

fn delete(caller: SignedIn<Text>, request: Request, party: Str) -> Response {
  database.write(request, caller, (state, tx) => {
    _ = access.writer_for(state, tx, party, :manage)
    state.remove_party(party)
    http.empty(204)
  })
}
