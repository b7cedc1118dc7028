// The routes that show a chart and its meals, and that edit its tables and guests.
import error
import json { Json }
import server/http { Created, Reply, Request, Response, SignedIn }
import server/saved_state { Tx }
import server/verbs { Verbs }
import ./access { Action }
import ./chart { Card, Chart, Company, GuestId, Rsvp, Seats, Table, TableId }
import ./chart_view { ChartView, GuestView }
import ./meals { Meal, MealCounts }
import ./names { Name }
import ./state { database, State }

pub fn add_routes(edit router: http.Router<Text>) {
  router.read("GET /parties/:party/chart", show_chart)
  router.read("GET /parties/:party/meals", show_meals)
  router.write("POST /parties/:party/tables", add_table)
  router.write("PATCH /parties/:party/tables/:id", change_table)
  router.write("DELETE /parties/:party/tables/:id", remove_table)
  router.write("POST /parties/:party/guests", add_guest)
  router.write("PATCH /parties/:party/guests/:id", change_card)
  router.write("DELETE /parties/:party/guests/:id", remove_guest)
  router.write("PUT /parties/:party/guests/:id/pin", pin)
  router.write("DELETE /parties/:party/guests/:id/pin", unpin)
  router.write("PUT /parties/:party/guests/:id/link", link)
  router.write("DELETE /parties/:party/guests/:id/link", unlink)
  router.write("PUT /parties/:party/guests/:id/adult", set_adult)
  router.write("DELETE /parties/:party/guests/:id/adult", clear_adult)
}

pub type Caller = SignedIn<Text>

fn show_chart(caller: Caller, request: Request, party: Str) -> ChartView {
  database.read(request, state => chart_reply(state, caller, party))
}

pub fn chart_reply(state: State, caller: Caller, party: Str) -> ChartView {
  claim succeeds == (state.helpers.get((party, caller.id)) is some(:host) | some(:relative))
  claim if succeeds {
    state.saved_chart(party) is some(saved)
      and identical(
        result,
        ChartView(
          saved,
          access.wishes(state, access.viewer_for(state, caller, party, :work_on_chart)),
        ),
      )
  }

  // Even a count would give a wish away, so this has only those that the caller may see.
  viewer = access.viewer_for(state, caller, party, :work_on_chart)
  ChartView(access.chart(state, viewer), access.wishes(state, viewer))
}

fn show_meals(caller: Caller, request: Request, party: Str) -> MealCounts {
  database.read(request, state => meals_reply(state, caller, party))
}

pub fn meals_reply(state: State, caller: Caller, party: Str) -> MealCounts {
  claim succeeds == state.helpers.has((party, caller.id))
  claim if succeeds {
    state.saved_chart(party) is some(saved) and identical(result, MealCounts(saved))
  }

  access.meal_counts(state, access.viewer_for(state, caller, party, :see_party))
}

// Edits the party's chart, if the caller may. Nothing is saved if `change` fails.
fn edit_chart(
  edit state: State,
  edit tx: Tx,
  party: Str,
  action: Action,
  change: fn(edit Chart, edit Tx) -> Response fails error.Error,
) -> Response {
  var edited = access.chart(state, access.writer_for(state, tx, party, action))
  response = change(edit edited, edit tx)
  state.save_chart(party, edited)
  response
}

// These two each name their action inside the change, since that's all that a rule's proof sees.
fn edit_as_relative(
  caller: Caller,
  request: Request,
  party: Str,
  change: fn(edit Chart, edit Tx) -> Response fails error.Error,
) -> Response {
  database.write(
    request,
    caller,
    (state, tx) => edit_chart(edit state, edit tx, party, :work_on_chart, change),
  )
}

fn edit_as_host(
  caller: Caller,
  request: Request,
  party: Str,
  change: fn(edit Chart, edit Tx) -> Response fails error.Error,
) -> Response {
  database.write(
    request,
    caller,
    (state, tx) => edit_chart(edit state, edit tx, party, :manage, change),
  )
}

// A host's edit of one guest, which replies with that guest.
fn edit_guest(
  caller: Caller,
  request: Request,
  party: Str,
  id: Str,
  change: fn(edit Chart, GuestId) fails error.Error,
) -> Response {
  edit_as_host(caller, request, party, (chart, _) => {
    change(edit chart, GuestId(id))
    http.json_of(200, GuestView(chart, GuestId(id)))
  })
}

data TableForm is Json { name: Name, seats: Seats }
data SavedTable is Json { id: Text, name: Text, seats: Int }

fn add_table(caller: Caller, request: Request, party: Str, form: TableForm) -> Response {
  edit_as_host(caller, request, party, (chart, tx) => {
    id = tx.new_id()
    chart.add_table(TableId(id), Table { name: form.name, seats: form.seats })
    Created(SavedTable { id, name: form.name, seats: form.seats }).respond()
  })
}

fn change_table(
  caller: Caller,
  request: Request,
  party: Str,
  id: Str,
  patch: http.Patch<TableForm>,
) -> Response {
  edit_as_host(caller, request, party, (chart, _) => {
    at = error.found(TableId.of(id))
    current = chart.find_table(at)
    TableForm { name, seats } =
      patch.applied_to(TableForm { name: current.name, seats: current.seats })
    chart.set_table(at, Table { name, seats })
    http.json_of(200, SavedTable { id, name, seats })
  })
}

fn remove_table(caller: Caller, request: Request, party: Str, id: Str) -> Response {
  edit_as_host(caller, request, party, (chart, _) => {
    chart.remove_table(error.found(TableId.of(id)))
    http.empty(204)
  })
}

data NewGuest is Json {
  name: Name,
  reply: Rsvp = :awaited,
  meal: Meal = "standard",
  linked_to: GuestId?,
  adult: GuestId?,
}

fn add_guest(caller: Caller, request: Request, party: Str, new: NewGuest) -> Response {
  company: Company = match (new.linked_to, new.adult) {
    (none, none) => :alone
    (some(other), none) => :linked_to(other)
    (none, some(adult)) => :child_of(adult)
    (some(_), some(_)) => fail error.bad_request("Send linked_to or adult, but not both.")
  }

  edit_as_relative(caller, request, party, (chart, tx) => {
    id = GuestId(tx.new_id())
    chart.add_guest(id, Card { name: new.name, reply: new.reply, meal: new.meal }, company)
    Created(GuestView(chart, id)).respond()
  })
}

// The meal is none unless it's sent, so that a stored one that's no longer allowed stops no edit.
data CardForm { name: Name, reply: Rsvp, meal: Meal? = none }
CardForm is Json { null_is_none = false }

fn change_card(
  caller: Caller,
  request: Request,
  party: Str,
  id: Str,
  patch: http.Patch<CardForm>,
) -> Response {
  edit_as_relative(caller, request, party, (chart, _) => {
    guest = GuestId(id)
    current = chart.find_guest(guest).card
    CardForm { name, reply, meal } =
      patch.applied_to(CardForm { name: current.name, reply: current.reply })
    chart.set_card(guest, Card { name, reply, meal: meal else current.meal })
    http.json_of(200, GuestView(chart, guest))
  })
}

fn remove_guest(caller: Caller, request: Request, party: Str, id: Str) -> Response {
  database.write(request, caller, (state, tx) => {
    var edited = access.chart(state, access.writer_for(state, tx, party, :manage))
    edited.remove_guest(GuestId(id))
    state.save_chart(party, edited)
    state.remove_wishes_about(party, id)
    http.empty(204)
  })
}

fn pin(caller: Caller, request: Request, party: Str, id: Str) -> Response {
  edit_guest(caller, request, party, id, (chart, guest) => chart.set_pinned(guest, true))
}

fn unpin(caller: Caller, request: Request, party: Str, id: Str) -> Response {
  edit_guest(caller, request, party, id, (chart, guest) => chart.set_pinned(guest, false))
}

data Other is Json { guest: GuestId }

fn link(caller: Caller, request: Request, party: Str, id: Str, other: Other) -> Response {
  edit_guest(caller, request, party, id, (chart, guest) => chart.link(guest, other.guest))
}

fn unlink(caller: Caller, request: Request, party: Str, id: Str) -> Response {
  edit_guest(caller, request, party, id, (chart, guest) => chart.unlink(guest))
}

fn set_adult(caller: Caller, request: Request, party: Str, id: Str, adult: Other) -> Response {
  edit_guest(caller, request, party, id, (chart, child) => chart.set_adult(child, adult.guest))
}

fn clear_adult(caller: Caller, request: Request, party: Str, id: Str) -> Response {
  edit_guest(caller, request, party, id, (chart, child) => chart.clear_adult(child))
}
