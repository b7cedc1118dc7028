// Charts, moves and wishes for tests, written as one line of text or drawn at random. A guest's or
// a table's id is its name.
import random
import ./chart { Card, Chart, Company, GuestId, Move, Rsvp, Table, TableId }
import ./wish as wishing { Kind, Wish }

// In "A3 mom+dad+kid< bo; B2; - cy", table A has three seats and B has two. Mom, Dad and the kid
// are linked, and `<` marks a child of the group's first guest. Cy has no table. All are attending.
pub fn sketch(text: Str) -> Chart {
  var drawn = Chart()
  for section in text.split(';') {
    words = section.words().list()
    at = place(words[0][..1])
    if at is some(id) {
      drawn.add_table(id, Table {
        name: Text(id),
        seats: words[0][1..].to_int() else panic("no seats"),
      })
    }

    for group in words[1..] {
      first = GuestId(group.cut('+').0)
      for word in group.split('+') {
        name = word.trim_suffix("<")
        company: Company = if GuestId(name) == first {
          :alone
        } else if word.ends_with("<") {
          :child_of(first)
        } else {
          :linked_to(first)
        }

        drawn.add_guest(GuestId(name), Card { name, reply: :attending }, company)
      }

      drawn.make_moves([Move { guest: first, from: none, to: at }])
    }
  }

  drawn
}

fn place(name: Str) -> TableId? {
  if name == "-" { none } else { TableId(name) }
}

// Reads moves such as "ann A B, bo B -".
pub fn moves(text: Str) -> List<Move> {
  text.split(',').map(move => {
    [guest, from, to] = move.words().list() else panic("a move has three words")
    Move { guest: GuestId(guest), from: place(from), to: place(to) }
  })
}

// Shows the attending guests at each table, with those who have no seat in parentheses.
pub fn show(shown: Chart) -> Text {
  sections = shown.tables.map((at, _) => {
    var section = Text(at)
    for id, guest in shown.guests {
      if guest.sits_at(at) {
        section += " {Str(id)}"
      } else if guest.table == at and guest.is_attending() {
        section += " ({Str(id)})"
      }
    }

    section
  })

  sections.join("; ")
}

pub fn reply(edit replied: Chart, id: GuestId, rsvp: Rsvp) {
  replied.set_card(id, Card { ..replied.find_guest(id).card, reply: rsvp })
}

// Reads a wish such as "ann apart bo".
pub fn wish(text: Str) -> Wish {
  [first, kind, second] = text.words().list() else panic("a wish has three words")
  Wish {
    author: "aunt",
    kind: Kind.from_name(kind) else panic("no such kind"),
    first: GuestId(first),
    second: GuestId(second),
  }
}

// Reads several wishes, each of which has its text as its id.
pub fn wishes_from(texts: [Str]) -> List<(Text, Wish)> {
  texts.map(text => (Text(text), wish(text)))
}

pub fn random_wishes(edit rng: random.Rng, drawn: Chart, count: Size) -> List<(Text, Wish)> {
  List.filled_by(count, index => {
    (guests, kind) = (rng.sample(drawn.guests.keys(), 2), Kind.all[rng.below(2)])
    ("wish {index}", Wish { author: "aunt", kind, first: guests[0], second: guests[1] })
  })
}
