// The routes for wishes.
import error
import json { Json }
import server/http { Created, Reply, Request, Response, SignedIn }
import server/private_rows { Private }
import server/verbs { Verbs }
import ./access
import ./chart as charts { Chart, GuestId }
import ./wish as wishing { Clash, Kind, Note, Standing, Wish }
import ./state { database }

pub fn add_routes(edit router: http.Router<Text>) {
  router.write("POST /parties/:party/wishes", add)
  router.read("GET /parties/:party/wishes", list)
  router.write("DELETE /parties/:party/wishes/:id", remove)
}

data WishView is Json {
  id: Text,
  author: Text,
  kind: Kind,
  first: GuestId,
  second: GuestId,
  note: Text,
  standing: Standing,
}

fn WishView.new(chart: Chart, id: Str, wish: Wish) -> WishView {
  Wish { author, kind, first, second, note } = wish
  WishView { id, author, kind, first, second, note, standing: wish.standing(chart) }
}

data NewWish is Json { kind: Kind, first: GuestId, second: GuestId, note: Note = "" }

fn add(caller: SignedIn<Text>, request: Request, party: Str, new: NewWish) -> Response {
  database.write(request, caller, (state, tx) => {
    viewer = access.writer_for(state, tx, party, :plan)
    NewWish { kind, first, second, note } = new
    if first == second {
      fail error.bad_request("A wish is about two different guests.")
    }

    chart = access.chart(state, viewer)
    _ = chart.find_guest(first)
    _ = chart.find_guest(second)

    id = tx.new_id()
    wish = Wish { author: viewer.id, kind, first, second, note }
    state.wishes.insert(viewer.key(id), Private(party, wish))
    Created(WishView(chart, id, wish)).respond()
  })
}

data Wishes is Json { wishes: List<WishView>, clashes: List<Clash> }

fn list(caller: SignedIn<Text>, request: Request, party: Str) -> Wishes {
  database.read(request, state => {
    viewer = access.viewer_for(state, caller, party, :plan)
    (chart, wishes) = (access.chart(state, viewer), access.wishes(state, viewer))
    Wishes {
      wishes: wishes.map(((id, wish)) => WishView(chart, id, wish)),
      clashes: wishing.clashes(chart, wishes),
    }
  })
}

fn remove(caller: SignedIn<Text>, request: Request, party: Str, id: Str) -> Response {
  database.write(request, caller, (state, tx) => {
    viewer = access.writer_for(state, tx, party, :plan)
    _ = access.wish(state, viewer, id)
    state.wishes.remove(viewer.key(id))
    http.empty(204)
  })
}
