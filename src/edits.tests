// Every kind of edit to a small chart, for tests that generate a list of them.
import ./chart as charts { Card, Chart, Company, GuestId, Move, Rsvp, Table, TableId }
import ./sketch { reply }

pub type Who = mom | dad | kid | ann | bo | cy | new
pub type Where = a | b | c
pub type FewSeats = Int where 1 <= it <= 5

pub type Step =
  | add(Who, Who?, Bool)
  | remove(Who)
  | answer(Who, Rsvp)
  | move(Who, Where?)
  | swap(Who, Who)
  | pin(Who, Bool)
  | link(Who, Who)
  | unlink(Who)
  | adult(Who, Who?)
  | resize(Where, FewSeats)
  | fold(Where)

fn Who.id(self) -> GuestId { GuestId(@name) }
fn Where.id(self) -> TableId { TableId(@name.upper_ascii()) }

pub fn take_step(edit chart: Chart, step: Step) {
  match step {
    :add(who, other, is_child) => if not chart.guests.has(who.id()) {
      company: Company = match other {
        none => :alone
        some(adult) if is_child => :child_of(adult.id())
        some(partner) => :linked_to(partner.id())
      }

      chart.add_guest(who.id(), Card { name: who.name, reply: :attending }, company)
    }
    :remove(who) => chart.remove_guest(who.id())
    :answer(who, rsvp) => reply(edit chart, who.id(), rsvp)
    :move(who, to) => chart.make_moves([Move { guest: who.id(), from: none, to: to?.id() }])
    :swap(one, other) => {
      (here, there) = (chart.find_guest(one.id()).table, chart.find_guest(other.id()).table)
      chart.make_moves([
        Move { guest: one.id(), from: here, to: there },
        Move { guest: other.id(), from: there, to: here },
      ])
    }
    :pin(who, is_pinned) => chart.set_pinned(who.id(), is_pinned)
    :link(who, other) => chart.link(who.id(), other.id())
    :unlink(who) => chart.unlink(who.id())
    :adult(who, some(adult)) => chart.set_adult(who.id(), adult.id())
    :adult(who, none) => chart.clear_adult(who.id())
    :resize(at, seats) => chart.set_table(at.id(), Table { name: at.name, seats })
    :fold(at) => chart.remove_table(at.id())
  }
}

// The first chart, and then the chart after each step that isn't refused.
pub fn history_of(first: Chart, steps: [Step]) -> List<Chart> {
  var history: List<Chart> = [first]
  for step in steps {
    var edited = copy history[history.size - 1]
    take_step(edit edited, step) catch _ { continue }
    history.push(edited)
  }

  history
}

// The last chart of that history.
pub fn after_steps(first: Chart, steps: [Step]) -> Chart {
  history_of(first, steps).last() else panic("a history has its first chart")
}
