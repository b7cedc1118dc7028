// Runs the built server with the largest party that it allows, and prints how long each part takes.
import exec
import json { Json }
import settings
import unix
import web

data Joined is Json { token: Text }
data Made is Json { id: Text }

data NewGuest is Json {
  name: Text,
  reply: Text = "attending",
  meal: Text = "standard",
  linked_to: Text? = none,
  adult: Text? = none,
}

data NewWish is Json { kind: Text = "apart", first: Text, second: Text, note: Text }

data Move {
  guest: Text,
  from: Text?,
  to: Text,
  version: Int? = none,
  repair: Bool = false,
  plan: Bool = false,
}

Move is Json { writes_null = true }
data Moves is Json { moves: List<Move> }
data Repairs is Json { repairs: List<Moves> }
data Receipt is Json { outcome: Text }

// Starts the server, and waits until it says that it's ready.
fn start() -> exec.Child {
  program = settings.program("PROGRAM") else panic("PROGRAM isn't set")
  options = exec.Start { output: :pipe, overrides: exec.any_environment() }
  :started(server) = exec.start(program, options) else panic("the server didn't start")
  if Exec.stream(server, :output)?.next() is none { panic("the server didn't start") }
  server
}

type Party { api: web.Client, id: Text }

fn Party.add(self, kind: Str, body: Str) -> Text {
  @api.post_json<Made>("/parties/{@id}/{kind}", body).id
}

fn Party.read(self, page: Str) -> json.Doc { json.parse(@api.get("/parties/{@id}/{page}").body) }

fn Party.submit(self, moves: [Move], outcome: Str) {
  receipt = @api.post_json<Receipt>("/parties/{@id}/moves", json.encode(Moves { moves }))
  if receipt.outcome != outcome { panic("the moves had the wrong outcome") }
}

fn Party.repairs(self, at: Str) -> List<Moves> {
  asked = Clock.monotonic()
  found = @api.get_json<Repairs>("/parties/{@id}/tables/{at}/repairs")
  if Clock.monotonic() - asked > 1s { panic("repairs took over a second") }
  found.repairs
}

fn Party.plan(self) -> List<Move> {
  asked = Clock.monotonic()
  found = @api.get_json<Moves>("/parties/{@id}/plan")
  if Clock.monotonic() - asked > 2s { panic("a plan took over two seconds") }
  found.moves
}

// The sum of every table's counts of met and broken wishes.
fn Party.wishes_counted(self) -> Int {
  asked = Clock.monotonic()
  body = @api.get("/parties/{@id}/chart").body
  if Clock.monotonic() - asked > 200ms { panic("the chart took over a fifth of a second") }
  json.parse(body)
    .at("tables")
    .items()
    .map(shown => shown.at("wishes").at("met").int() + shown.at("wishes").at("broken").int())
    .sum()
}

fn Party.check_size(self, page: Str, list: Str, size: Int) {
  if @read(page).at(list).items().count() != size { panic("a list has the wrong size") }
}

fn lap(edit since: MonotonicTime, what: Str) {
  Console.print("{what}: {Clock.monotonic() - since}")
  since = Clock.monotonic()
}

// Giving out seats is slowest when one huge family is waiting for a table that's too small.
fn crowd_one_table(party: Party) {
  long = party.add("tables", `{"name":"Long","seats":1000}`)
  name = "n".repeat(200)
  adult = party.add("guests", json.encode(NewGuest { name }))
  for _ in 1..1_000 {
    _ = party.add("guests", json.encode(NewGuest { name, adult }))
  }

  // The chart is largest once every guest remembers as many tables as they can.
  var since = Clock.monotonic(), from: Text? = none
  for version in 999..1_011 {
    to = party.add("tables", `{"name":"On the way","seats":1}`)
    party.submit([Move { guest: adult, from, to, version }], "applied")
    from = to
  }

  party.submit([Move { guest: adult, from, to: long, version: 1_011 }], "applied")
  lap(edit since, "moving a family of 1,000 through 13 tables")

  shrink = web.Request { method: "PATCH", body: :bytes("application/json", `{"seats":999}`) }
  _ = party.api.request("/parties/{party.id}/tables/{long}", shrink)
  party.check_size("chart", "unseated", 1_000)
  lap(edit since, "unseating a family of 1,000")
}

// A change in a group is recorded for each of its guests, and every meal is read to be counted.
fn change_large_family(party: Party) {
  long = party.add("tables", `{"name":"Long","seats":1000}`)
  tiny = party.add("tables", `{"name":"Tiny","seats":1}`)
  (name, meal) = ("n".repeat(200), "\u{200f}\u{c9}\u{2019}\u{a0}".repeat(20))
  adults = List.filled_by(2, _ => party.add("guests", json.encode(NewGuest { name, meal })))
  child = json.encode(NewGuest { name, meal, adult: adults[0] })
  children = List.filled_by(998, _ => party.add("guests", child))
  party.submit([Move { guest: adults[0], from: none, to: long }], "applied")

  var since = Clock.monotonic()
  other = json.object().put("guest", adults[1]).finish()
  replace = web.Request { method: "PUT", body: :bytes("application/json", other) }
  _ = party.api.request("/parties/{party.id}/guests/{children[0]}/adult", replace)
  party.check_size("chart", "unseated", 0)
  lap(edit since, "a new adult for one of 998 children")

  party.submit([Move { guest: adults[0], from: long, to: tiny, version: 999 }], "disputed")
  party.submit([Move { guest: adults[0], from: long, to: tiny, version: 1_000 }], "applied")
  lap(edit since, "moving the rest, from an old chart and a new one")

  line = "\u{e9}' ".repeat(20)
  if party.read("meals").at("total").at(line.trim()).int() != 1_000 { panic("a meal is missing") }
  lap(edit since, "counting 1,000 of the longest meals")
}

// Repairs are slowest when everyone waits for one table, each with friends who can't come along,
// and a family that fits nowhere keeps the search hoping for more.
fn repair_among_friends(party: Party, guest_count: Size, table_count: Size, wish_count: Size) {
  tables = List.filled_by(table_count, _ => party.add("tables", `{"name":"Tiny","seats":1}`))
  guests =
    List.filled_by(guest_count - 2, _ => party.add("guests", json.encode(NewGuest { name: "n" })))
  for _ in 0..2 {
    _ = party.add("guests", json.encode(NewGuest { name: "n", linked_to: guests[0] }))
  }

  for batch in guests.chunks(50) {
    party.submit(batch.map(guest => Move { guest, from: none, to: tables[0] }), "applied")
  }

  for i in 0..wish_count {
    (first, second) = (guests[2 * i % guests.size], guests[(2 * i + 1) % guests.size])
    _ = party.add("wishes", json.encode(NewWish { kind: "together", first, second, note: "" }))
  }

  var since = Clock.monotonic()
  repair = party.repairs(tables[0])[0]
  lap(edit since, "a repair among {guest_count} friends")
  party.submit(repair.moves, "applied")
}

// Each chain takes longest to judge when a long queue waits for empty seats that it can't use.
fn repair_long_queue(party: Party, guest_count: Size, table_count: Size) {
  tables = List.filled_by(table_count, at => {
    party.add(
      "tables",
      if at == 0 { `{"name":"Tiny","seats":1}` } else { `{"name":"Pair","seats":2}` },
    )
  })

  var queue = List<Move>()
  for i in 0..guest_count / 5 * 2 {
    guest = party.add("guests", json.encode(NewGuest { name: "n" }))
    for _ in 0..1 + i % 2 {
      _ = party.add("guests", json.encode(NewGuest { name: "n", linked_to: guest }))
    }

    queue.push(Move { guest, from: none, to: tables[0] })
  }

  for batch in queue.chunks(50) { party.submit(batch, "applied") }

  var since = Clock.monotonic()
  repair = party.repairs(tables[0])[0]
  lap(edit since, "a repair for a queue of {guest_count}")
  party.submit(repair.moves, "applied")
}

// A plan has the most moves, and the most to search, when every guest is single and has wishes.
fn plan_for_singles(party: Party) {
  for _ in 0..200 { _ = party.add("tables", `{"name":"Round","seats":5}`) }
  name = "n".repeat(200)
  guests = List.filled_by(1_000, _ => party.add("guests", json.encode(NewGuest { name })))
  if party.plan().size != 1_000 { panic("a plan left someone out") }

  for i in 0..2_000 {
    (first, second) = (guests[i % 1_000], guests[(i + 1 + i * i % 997) % 1_000])
    kind = if i % 3 == 0 { "apart" } else { "together" }
    _ = party.add("wishes", json.encode(NewWish { kind, first, second, note: "" }))
  }

  var since = Clock.monotonic()
  plan = party.plan()
  lap(edit since, "a plan for 1,000 guests")
  party.submit(plan, "applied")
  lap(edit since, "taking its 1,000 moves")
  party.submit(plan, "already_done")
  party.check_size("chart", "unseated", 0)
}

fn main() {
  url = settings.url("URL") else panic("URL isn't set")
  var api = web.Client { site: web.site(url) }, server = start()
  token = api.post_json<Joined>("/join", `{"name":"ann","password":"a long password"}`).token
  api.auth = web.bearer_from_secret(copy token, url)
  var party = Party { id: api.post_json<Made>("/parties", `{"name":"The largest party"}`).id, api }

  var since = Clock.monotonic(), tables = List<Text>(), couples = List<Text>()
  for _ in 0..200 {
    tables.push(party.add("tables", `{"name":"Round","seats":5}`))
  }

  name = "n".repeat(200)
  for _ in 0..500 {
    first = party.add("guests", json.encode(NewGuest { name }))
    _ = party.add("guests", json.encode(NewGuest { name, linked_to: first }))
    couples.push(first)
  }

  lap(edit since, "200 tables and 1,000 guests")
  for i in 0..2_000 {
    wish = NewWish {
      first: couples[i % 500],
      second: couples[(i + 1 + i / 500) % 500],
      note: "n".repeat(1_000),
    }

    _ = party.add("wishes", json.encode(wish))
  }

  lap(edit since, "2,000 wishes")
  if party.plan().size != 400 { panic("a plan didn't put two couples at each table") }
  lap(edit since, "a plan for 500 couples")

  seating = List.filled_by(500, i => Move { guest: couples[i], from: none, to: tables[i % 200] })
  for batch in seating.chunks(50) { party.submit(batch, "applied") }
  lap(edit since, "10 batches of 50 moves")

  // Each wish's guests are at different tables, so it counts at two.
  if party.wishes_counted() != 4_000 { panic("the chart miscounted the wishes") }
  lap(edit since, "a chart with 2,000 wishes")

  for i in 0..1_000 {
    stale = couples[i / 200..][..50].map(guest => Move { guest, from: none, to: tables[i % 200] })
    party.submit(stale, "disputed")
  }

  lap(edit since, "1,000 disputes")

  // Every table has one free seat, which no couple can use, so this is the search's worst case.
  if not party.repairs(tables[0]).is_empty() { panic("an impossible repair was suggested") }
  lap(edit since, "a search that finds nothing")

  party.submit([Move { guest: couples[199], from: tables[199], to: tables[1] }], "applied")
  party.submit(party.repairs(tables[0])[0].moves, "applied")
  lap(edit since, "a repair")

  _ = exec.stop(server, :kill, 0s)
  server = start()
  lap(edit since, "a restart")

  party.check_size("chart", "unseated", 200)
  party.check_size("wishes", "wishes", 2_000)
  party.check_size("disputes", "disputes", 1_000)
  if party.read("meals").at("total").at("standard").int() != 1_000 { panic("a meal is missing") }
  lap(edit since, "reading everything")

  party.id = party.api.post_json<Made>("/parties", `{"name":"One family"}`).id
  crowd_one_table(party)

  party.id = party.api.post_json<Made>("/parties", `{"name":"Two families"}`).id
  change_large_family(party)

  party.id = party.api.post_json<Made>("/parties", `{"name":"Singles"}`).id
  plan_for_singles(party)

  for (guest_count, table_count, wish_count) in [(200, 20, 100), (1_000, 200, 2_000)] {
    party.id = party.api.post_json<Made>("/parties", `{"name":"Friends"}`).id
    repair_among_friends(party, guest_count, table_count, wish_count)
    party.id = party.api.post_json<Made>("/parties", `{"name":"A queue"}`).id
    repair_long_queue(party, guest_count, table_count)
  }

  // On Windows, :term is a kill.
  stopped = exec.stop(server, :term, 10s)
  if stopped is not :exited(0) and Process.system() is not :windows {
    panic("the server didn't stop cleanly")
  }
}
