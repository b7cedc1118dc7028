// The stored data, and the rules that every change to it has to pass.
import server/private_rows { Private }
import server/saved_state { Tx }
import server/store
import ./names { Name }

pub data Party { name: Name, creator: Text }
pub data PartyIndexes { creator: store.Index<Text> }

pub PartyIndexes is store.Indexes<Text, Private<Party>> {
  fn add_keys(edit self, _id: Text, stored: Private<Party>) {
    @creator.add(stored.read_for_index(@creator).creator)
  }
}

// Each private row is owned by its party's id, and is read through access.stet.
pub type State {
  pub parties: store.Table<Text, Private<Party>, store.InMemory, PartyIndexes> = store.Table(),
}

pub State is store.Tables

pub const database = saved_state.Database<State>.new()

// Deletes what a closed account leaves behind. The library calls it as that member.
pub fn State.remove_member(edit self, edit tx: Tx, _member_id: Str) {
  State { parties: _ } = self  // A new table won't compile until it's listed here.
  for party in @parties.all_with_key(it => it.creator, tx.user_id).keys() { @parties.remove(party) }
}

pub State is saved_state.Stored {
  keeps_members = true

  fn rules(before: State, after: State, edit tx: Tx) {
    State { parties } = after  // A new table won't compile until it's listed here.

    few_parties = parties.size() <= before.parties.size()
      or parties.count_by(it => it.creator, tx.user_id) <= 20
    tx.guard_rule(
      "a member starts at most 20 parties",
      few_parties,
      message: "You have too many parties.",
    )
  }
}
