// The routes for a party's helpers: its hosts, relatives and caterers.
import codec
import error
import json { Json }
import sha256
import server/http { Created, Reply, Request, Response, SignedIn }
import server/members { Members }
import server/verbs { Verbs }
import ./access
import ./state { database, Invitation, Role, State }

pub fn add_routes(edit router: http.Router<Text>) {
  router.write("POST /parties/:party/invitations", invite)
  router.write("DELETE /parties/:party/invitations", withdraw_invitations)
  router.write("POST /parties/:party/helpers", accept_invitation)
  router.read("GET /parties/:party/helpers", list)
  router.write("PUT /parties/:party/helpers/:id", set_role)
  router.write("DELETE /parties/:party/helpers/:id", remove)
}

const invitation_lifetime = 24h * 14

data WantedRole is Json { role: Role }
data Code is Json { code: Text }
data Membership is Json { id: Text, role: Role }

fn invitation_key(party: Str, code: Str) -> (Text, Text) { (party, codec.hex(sha256.sha256(code))) }

fn invite(caller: SignedIn<Text>, request: Request, party: Str, wanted: WantedRole) -> Response {
  database.write(request, caller, (state, tx) => {
    host = access.writer_for(state, tx, party, :manage)
    state.remove_invitations(party, invitation => invitation.expires <= tx.now)
    code = codec.hex(Random.bytes(16))
    expires = tx.now + invitation_lifetime
    state.invitations.insert(invitation_key(party, code), Invitation {
      role: wanted.role,
      host: host.id,
      expires,
    })

    tx.mark_response_secret()
    Created(Code { code }).respond()
  })
}

fn withdraw_invitations(caller: SignedIn<Text>, request: Request, party: Str) -> Response {
  database.write(request, caller, (state, tx) => {
    _ = access.writer_for(state, tx, party, :manage)
    state.remove_invitations(party, _ => true)
    http.empty(204)
  })
}

fn accept_invitation(caller: SignedIn<Text>, request: Request, party: Str, sent: Code) -> Response {
  database.write(request, caller, (state, tx) => {
    key = invitation_key(party, sent.code)
    invitation = error.found(state.invitations.get(key))

    // An account that has just been closed may still have its invitations here.
    if invitation.expires <= tx.now or tx.members.get(invitation.host) is none {
      fail error.not_found()
    }

    if state.helpers.has((party, tx.user_id)) {
      fail error.conflict("You already help with this party.", code: "already_helping")
    }

    state.invitations.remove(key)
    state.helpers.insert((party, tx.user_id), invitation.role)
    Created(Membership { id: tx.user_id, role: invitation.role }).respond()
  })
}

pub data HelperView is Json { id: Text, name: Text, role: Role }
pub data Helpers is Json { helpers: List<HelperView> }

fn list(caller: SignedIn<Text>, request: Request, party: Str) -> Helpers {
  accounts = database.members()
  database.read(request, state => list_reply(state, accounts, caller, party))
}

pub fn list_reply(state: State, accounts: Members, caller: SignedIn<Text>, party: Str) -> Helpers {
  _ = access.viewer_for(state, caller, party, :see_party)

  // An account that has just been closed may still have its row here, and is left out.
  rows = state.helpers.all().under(party).to_list()
  Helpers {
    helpers: rows.filter_map((((_, id), role)) => HelperView {
      id,
      name: (try accounts.get(id)).name,
      role,
    }),
  }
}

fn set_role(
  caller: SignedIn<Text>,
  request: Request,
  party: Str,
  id: Str,
  wanted: WantedRole,
) -> Response {
  database.write(request, caller, (state, tx) => {
    host = access.writer_for(state, tx, party, :manage)
    _ = error.found(state.helpers.get(host.key(id)))
    state.helpers.put(host.key(id), wanted.role)
    if wanted.role is not :host {
      state.remove_invitations(party, invitation => invitation.host == id)
    }

    http.json_of(200, Membership { id, role: wanted.role })
  })
}

fn remove(caller: SignedIn<Text>, request: Request, party: Str, id: Str) -> Response {
  database.write(request, caller, (state, tx) => {
    viewer = access.writer_for(state, tx, party, :see_party)
    viewer.permit_dismissing(id)
    _ = error.found(state.helpers.get(viewer.key(id)))
    state.remove_helper(party, id)
    http.empty(204)
  })
}
