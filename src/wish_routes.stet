// The routes for wishes.
import error
import json { Json }
import server/http { Created, Reply, Request, Response, SignedIn }
import server/saved_state { Tx }
import server/verbs { Verbs }
import ./access
import ./chart as charts { Chart, GuestId }
import ./wish as wishing { Clash, Kind, Note, Standing, Wish }
import ./state { database, State }

pub fn add_routes(edit router: http.Router<Text>) {
  router.write("POST /parties/:party/wishes", add)
  router.read("GET /parties/:party/wishes", list)
  router.write("DELETE /parties/:party/wishes/:id", remove)
}

pub data WishView is Json {
  id: Text,
  author: Text,
  kind: Kind,
  first: GuestId,
  second: GuestId,
  note: Text,
  standing: Standing,
}

fn WishView.new(chart: Chart, id: Str, wish: Wish) -> WishView {
  Wish { author, kind, first, second, note } = wish
  WishView { id, author, kind, first, second, note, standing: wish.standing(chart) }
}

data NewWish is Json { kind: Kind, first: GuestId, second: GuestId, note: Note = "" }

fn add(caller: SignedIn<Text>, request: Request, party: Str, new: NewWish) -> Response {
  database.write(request, caller, (state, tx) => {
    viewer = access.writer_for(state, tx, party, :work_on_chart)
    NewWish { kind, first, second, note } = new
    if first == second {
      fail error.bad_request("A wish is about two different guests.")
    }

    chart = access.chart(state, viewer)
    _ = chart.find_guest(first)
    _ = chart.find_guest(second)

    id = tx.new_id()
    wish = Wish { author: viewer.id, kind, first, second, note }
    state.add_wish(viewer.key(id), wish)
    Created(WishView(chart, id, wish)).respond()
  })
}

pub data Wishes is Json { wishes: List<WishView>, clashes: List<Clash> }

fn Wishes.new(chart: Chart, wishes: [(Text, Wish)]) -> Wishes {
  Wishes {
    wishes: wishes.map(((id, wish)) => WishView(chart, id, wish)),
    clashes: wishing.clashes(chart, wishes),
  }
}

fn list(caller: SignedIn<Text>, request: Request, party: Str) -> Wishes {
  database.read(request, state => list_reply(state, caller, party))
}

pub fn list_reply(state: State, caller: SignedIn<Text>, party: Str) -> Wishes {
  viewer = access.viewer_for(state, caller, party, :work_on_chart)
  Wishes(access.chart(state, viewer), access.wishes(state, viewer))
}

fn remove(caller: SignedIn<Text>, request: Request, party: Str, id: Str) -> Response {
  database.write(request, caller, (state, tx) => remove_reply(edit state, tx, party, id))
}

pub fn remove_reply(edit state: State, tx: Tx, party: Str, id: Str) -> Response {
  viewer = access.writer_for(state, tx, party, :work_on_chart)
  _ = access.wish(state, viewer, id)
  state.remove_wish(viewer.key(id))
  http.empty(204)
}
