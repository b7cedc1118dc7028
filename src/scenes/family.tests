// The people and the party that the scenes share.
import format { Flat }
import json { Json }
import server/scenarios { Reply, TestClient, anonymous, as_user }
import ../chart { GuestId, Move, TableId }

pub fn sign_up(name: Str) -> TestClient {
  as_user(name).with_login(anonymous().post("/join", "name={name}&password={name}+password", :form))
}

pub fn log_in(name: Str) -> TestClient {
  as_user(name)
    .with_login(anonymous().post("/login", "name={name}&password={name}+password", :form))
}

pub data Family {
  path: Text,  // the party's
  host: TestClient,
  aunt: TestClient,
  uncle: TestClient,
  caterer: TestClient,
}

// Signs up a host, two relatives and a caterer, and gives them a party.
pub fn Family.new(name: Str = "levy") -> Family {
  host = sign_up(name)
  party = host.post("/parties", field("name", "{name} party")).text_at("id")
  family = Family {
    path: "/parties/{party}",
    host,
    aunt: sign_up("{name}aunt"),
    uncle: sign_up("{name}uncle"),
    caterer: sign_up("{name}cook"),
  }

  _ = family.admit(family.aunt, "relative")
  _ = family.admit(family.uncle, "relative")
  _ = family.admit(family.caterer, "caterer")
  family
}

pub fn Family.at(self, rest: Str) -> Text { "{@path}/{rest}" }

// A JSON object with one field.
pub fn field(name: Str, value: Str) -> Text { json.object().put(name, value).finish() }

// Returns the body with which to accept the invitation.
pub fn Family.invite(self, host: TestClient, role: Str) -> Text {
  field("code", host.post(@at("invitations"), field("role", role)).text_at("code"))
}

// Returns the new helper's path.
pub fn Family.admit(self, member: TestClient, role: Str) -> Text {
  @at("helpers/{member.post(@at("helpers"), @invite(@host, role)).text_at("id")}")
}

pub fn Family.add_table(self, name: Str, seats: Int) -> Text {
  @host.post(@at("tables"), json.object().put("name", name).put("seats", seats).finish())
    .text_at("id")
}

// Adds a guest who is attending.
pub fn Family.add_guest(self, name: Str) -> Text {
  @aunt.post(@at("guests"), json.object().put("name", name).put("reply", "attending").finish())
    .text_at("id")
}

// Adds a child who is attending.
pub fn Family.post_child(self, name: Str, adult: Str) -> Reply {
  child = json.object().put("name", name).put("reply", "attending").put("adult", adult).finish()
  @aunt.post(@at("guests"), child)
}

pub fn Family.add_child(self, name: Str, adult: Str) -> Text {
  @post_child(name, adult).text_at("id")
}

pub fn Family.pin(self, guest: Str) {
  expect @host.put(@at("guests/{guest}/pin"), "").status() == 200
}

pub fn Family.link(self, guest: Str, other: Str) {
  expect @host.put(@at("guests/{guest}/link"), field("guest", other)).status() == 200
}

pub fn Family.set_adult(self, child: Str, adult: Str) -> Reply {
  @host.put(@at("guests/{child}/adult"), field("guest", adult))
}

pub fn Family.settle(self, dispute: Str, verdict: Str) -> Reply {
  @host.post(@at("disputes/{dispute}/verdict"), field("verdict", verdict))
}

pub fn Family.reply(self, guest: Str, reply: Str) {
  expect @uncle.patch(@at("guests/{guest}"), field("reply", reply)).status() == 200
}

pub fn Family.chart(self) -> Reply { @aunt.get(@at("chart")) }

// Says whether a move is part of a repair or a plan. A field that's none isn't sent.
pub data Mark is Json { repair: Bool? = none, plan: Bool? = none }

data MarkedMove is Json { move: Flat<Move>, mark: Flat<Mark> }

// The body for some moves, each of which is a guest, where they were seen and where they go. The
// versions and the marks are in the same order, and may stop short.
pub fn moving(moves: [(Str, Str?, Str?)], versions: [Int?] = [], marks: [Mark] = []) -> Text {
  sent = List.filled_by(moves.size, index => {
    (guest, from, to) = moves[index]
    move = Move {
      guest: GuestId(guest),
      from: from.map(id => TableId(id)),
      to: to.map(id => TableId(id)),
      version: versions.get(index) else none,
    }

    MarkedMove { move: Flat(move), mark: Flat(marks.get(index) else Mark {}) }
  })

  json.object().put("moves", sent).finish()
}

pub fn Family.move(
  self,
  by: TestClient,
  guest: Str,
  from: Str?,
  to: Str?,
  version: Int? = none,
) -> Reply {
  by.post(@at("moves"), moving([(guest, from, to)], [version]))
}

pub fn Family.add_guest_at(self, name: Str, at: Str) -> Text {
  guest = @add_guest(name)
  expect @move(@aunt, guest, none, at).text_at("outcome") == "applied"
  guest
}

// The version that the chart shows now for a guest who has a seat.
pub fn Family.version(self, guest: Str) -> Int {
  for shown in json.parse(@chart().body).at("tables").items() {
    for sitter in shown.at("guests").items() {
      if sitter.at("id").text() == guest { return sitter.at("version").int() }
    }
  }

  panic("the guest has no seat")
}

// Adds an adult and two children, moves them to a table, and returns the children.
pub fn Family.add_three_at(self, at: Str) -> List<Text> {
  mom = @add_guest("Mom")
  children = ["Kid", "Tot"].map(name => @add_child(name, mom))
  expect @move(@aunt, mom, none, at).text_at("outcome") == "applied"
  children
}

// The body that takes the first repair for a table.
pub fn Family.first_repair(self, at: Str) -> Text {
  "\{\"moves\":{@aunt.get(@at("tables/{at}/repairs")).json_at("repairs.0.moves")}}"
}

// The body that takes the whole plan.
pub fn Family.whole_plan(self) -> Text { "\{\"moves\":{@aunt.get(@at("plan")).json_at("moves")}}" }

// Who has a seat at each table, as in "A Ann Bo; B".
pub fn Family.sitters(self) -> Text {
  json.parse(@chart().body)
    .at("tables")
    .items()
    .map(shown => {
      var line = Text(shown.at("name").text())
      for guest in shown.at("guests").items() { line += " {guest.at("name").text()}" }
      line
    })
    .join("; ")
}

// The groups of those who have seats, as in "Ann+Bo Cy".
pub fn Family.seated_groups(self) -> Text {
  var groups = Map<Int, List<Text>>()
  for shown in json.parse(@chart().body).at("tables").items() {
    for guest in shown.at("guests").items() {
      groups.get_or_insert(guest.at("group").int(), []).push(guest.at("name").text())
    }
  }

  groups.values().map(names => names.join("+")).join(" ")
}

// Who waits for room, and where, as in "Ann at B, Bo at B".
pub fn Family.waiters(self) -> Text {
  chart = json.parse(@chart().body)
  names = Map.of(chart.at("tables").items().list(), shown => {
    (Text(shown.at("id").text()), Text(shown.at("name").text()))
  })

  chart.at("unseated")
    .items()
    .filter(guest => guest.at("needs").text() == "room")
    .map(guest => "{guest.at("name").text()} at {names[guest.at("table").text()]}")
    .join(", ")
}

// The wishes that are met and broken at each table on someone's chart, as in "A 2 1; B 0 0".
pub fn Family.wish_counts(self, by: TestClient) -> Text {
  json.parse(by.get(@at("chart")).body)
    .at("tables")
    .items()
    .map(shown => {
      counts = shown.at("wishes")
      "{shown.at("name").text()} {counts.at("met").int()} {counts.at("broken").int()}"
    })
    .join("; ")
}

pub fn Family.wish(
  self,
  by: TestClient,
  first: Str,
  kind: Str,
  second: Str,
  note: Str = "",
) -> Reply {
  by.post(
    @at("wishes"),
    json.object()
      .put("kind", kind)
      .put("first", first)
      .put("second", second)
      .put("note", note)
      .finish(),
  )
}
