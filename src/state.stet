// The stored data. state_rules.stet has the rules that every change to it has to pass.
part state_rules

import server/members { Members }
import server/private_rows { Private }
import server/saved_state { Tx }
import server/store
import ./changes
import ./chart { Chart, Move }
import ./merge
import ./names { Name }
import ./wish { Wish }

pub data Party { name: Name, creator: Text }
pub data PartyIndexes { creator: store.Index<Text> }

pub PartyIndexes is store.Indexes<Text, Private<Party>> {
  fn add_keys(edit self, _id: Text, stored: Private<Party>) {
    @creator.add(stored.read_for_index(@creator).creator)
  }
}

pub type Role = host | relative | caterer
pub data HelperIndexes { member: store.Index<Text>, host_of: store.Index<Text> }

pub HelperIndexes is store.Indexes<(Text, Text), Role> {
  fn add_keys(edit self, key: (Text, Text), role: Role) {
    (party, member) = key
    @member.add(member)
    if role is :host { @host_of.add(party) }
  }
}

pub data Invitation { role: Role, host: Text, expires: Moment }

pub type Verdict = accepted | rejected

// Moves that weren't made, since their sender may not have seen a guest's latest move or link, or a
// change in their group that would now cost a seat. It's open until it has a verdict.
pub data Dispute { author: Text, moves: List<Move>, verdict: Verdict? = none }

// Finds disputes by party and member.
pub data DisputeIndexes { author: store.Index<(Text, Text)> }

pub DisputeIndexes is store.Indexes<(Text, Text), Private<Dispute>> {
  fn add_keys(edit self, key: (Text, Text), stored: Private<Dispute>) {
    @author.add((key.0, stored.read_for_index(@author).author))
  }
}

// Finds wishes by party and member, and by party and guest.
pub data WishIndexes { author: store.Index<(Text, Text)>, guest: store.Index<(Text, Text)> }

pub WishIndexes is store.Indexes<(Text, Text), Private<Wish>> {
  fn add_keys(edit self, key: (Text, Text), stored: Private<Wish>) {
    Wish { author, first, second, .. } = stored.read_for_index(@author)
    @author.add((key.0, author))
    @guest.add((key.0, Text(first)))
    @guest.add((key.0, Text(second)))
  }
}

// Each private row is owned by its party's id, and is read through access.stet.
pub type State {
  pub parties: store.Table<Text, Private<Party>, store.InMemory, PartyIndexes> = store.Table(),
  // The members who work on each party, by party and member.
  pub helpers: store.Table<(Text, Text), Role, store.InMemory, HelperIndexes> = store.Table(),
  // By party and the hash of the invitation's code.
  pub invitations: store.Table<(Text, Text), Invitation> = store.Table(),
  pub charts: store.Table<Text, Private<Chart>> = store.Table(),
  pub disputes: store.Table<(Text, Text), Private<Dispute>, store.InMemory, DisputeIndexes> =
    store.Table(),
  // This is private so that its keys and its size can't be seen either. main.stet lists its
  // readers.
  wishes: store.Table<(Text, Text), Private<Wish>, store.InMemory, WishIndexes> = store.Table(),
}

pub State is store.Tables

pub const database = saved_state.Database<State>.new()

pub spec fn State.saved_chart(self, party: Str) -> Chart? {
  stored = try @charts.row(party)
  stored.read(private_rows.read_as(stored.owner))
}

pub spec fn State.saved_dispute(self, party: Str, id: Str) -> Dispute? {
  stored = try @disputes.row((party, id))
  stored.read(private_rows.read_as(stored.owner))
}

pub spec fn State.saved_wish(self, key: (Text, Text)) -> Wish? {
  stored = try @wishes.row(key)
  stored.read(private_rows.read_as(stored.owner))
}

pub fn State.add_party(edit self, id: Str, take party: Party) {
  @helpers.insert((id, party.creator), :host)
  @parties.insert(id, Private(id, party))
  @charts.insert(id, Private(id, Chart()))
}

pub fn State.save_chart(edit self, party: Str, take chart: Chart) {
  @charts.put(party, Private(party, chart))
}

pub fn State.remove_party(edit self, party: Str) {
  // A new table won't compile until it's listed here.
  State { parties: _, helpers: _, invitations: _, charts: _, disputes: _, wishes: _ } = self
  @parties.remove(party)
  @charts.remove(party)
  _ = @disputes.remove_range(:under(party))
  _ = @wishes.remove_range(:under(party))
  _ = @helpers.remove_range(:under(party))
  _ = @invitations.remove_range(:under(party))
}

pub fn State.remove_helper(edit self, party: Str, member: Str) {
  @helpers.remove((party, member))
  @remove_invitations(party, invitation => invitation.host == member)
  for key in @wishes.all_with_key(it => it.author, (party, member)).keys() { @wishes.remove(key) }
  for key in @disputes.all_with_key(it => it.author, (party, member)).keys() {
    @disputes.remove(key)
  }
}

// A party's wishes, oldest first.
pub fn State.wishes_at(self, party: Str) -> List<((Text, Text), Private<Wish>)> {
  @wishes.all().under(party).to_list()
}

pub fn State.find_wish(self, key: (Text, Text)) -> Private<Wish>? { @wishes.get(key) }

pub fn State.add_wish(edit self, key: (Text, Text), take wish: Wish) {
  @wishes.insert(key, Private(key.0, wish))
}

pub fn State.remove_wish(edit self, key: (Text, Text)) { @wishes.remove(key) }

pub fn State.remove_wishes_about(edit self, party: Str, guest: Str) {
  for key in @wishes.all_with_key(it => it.guest, (party, guest)).keys() { @wishes.remove(key) }
}

pub fn State.remove_invitations(edit self, party: Str, has_ended: fn(Invitation) -> Bool) {
  for (key, invitation) in @invitations.all().under(party).to_list() {
    if has_ended(invitation) { @invitations.remove(key) }
  }
}

// An account that has just been closed may still have its row here, and doesn't count.
fn State.has_host(self, party: Str, accounts: Members) -> Bool {
  hosts = @helpers.all_with_key(it => it.host_of, party).keys()
  hosts.any(((_, member)) => accounts.get(member) is not none)
}

// Deletes what a closed account leaves behind, including each party that had no other host.
pub fn State.remove_member(edit self, edit tx: Tx, _member_id: Str) {
  claim every key: (Text, Text) {
    @disputes.row(key) is none or @disputes.row(key) == (old @disputes).row(key)
  }

  for (party, member) in @helpers.all_with_key(it => it.member, tx.user_id).keys() {
    @remove_helper(party, member)
    if not @has_host(party, tx.members) { @remove_party(party) }
  }
}
