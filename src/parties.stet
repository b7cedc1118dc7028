// The routes for parties.
import json { Json }
import server/http { Created, Reply, Request, Response, SignedIn }
import server/private_rows { Private }
import server/verbs { Verbs }
import ./names { Name }
import ./state { database, Party }

pub fn add_routes(edit router: http.Router<Text>) { router.write("POST /parties", create) }

data NewParty is Json { name: Name }
data PartyView is Json { id: Text, name: Text }

fn create(caller: SignedIn<Text>, request: Request, new: NewParty) -> Response {
  database.write(request, caller, (state, tx) => {
    id = tx.new_id()
    state.parties.insert(id, Private(id, Party { name: new.name, creator: tx.user_id }))
    Created(PartyView { id, name: new.name }).respond()
  })
}
