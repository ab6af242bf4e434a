// The stored data, and the rules that every change to it has to pass.
import unicode
import server/saved_state { Tx }
import server/store

const max_studios_per_owner = 10

pub type Title = Text
  where 1 <= it.char_count() <= 200 and not unicode.trim(it).is_empty(),
    "must have 1 to 200 characters, and not be blank"

// `owner` is a member's id.
pub data Studio { name: Title, owner: Text }

pub data StudioIndexes { owner: store.Index<Text> }

pub StudioIndexes is store.Indexes<Text, Studio> {
  fn add_keys(edit self, _id: Text, studio: Studio) { @owner.add(studio.owner) }
}

pub type State {
  pub studios: store.Table<Text, Studio, store.InMemory, StudioIndexes> = store.Table(),
}

pub State is store.Tables

pub const database = saved_state.Database<State>.new()

// Deletes a removed member's studios. The library calls it as that member.
pub fn State.remove_member(edit self, edit tx: Tx, _member_id: Str) {
  State { studios: _ } = self  // A new table won't compile until it's listed here.
  for id in @studios.all_with_key(it => it.owner, tx.user_id).keys() { @studios.remove(id) }
}

pub State is saved_state.Stored {
  keeps_members = true

  // This runs after every change, whichever route or job made it. If a rule is broken, nothing is
  // saved. A rule with a message is one that a request may break, and gets 409.
  fn rules(before: State, after: State, edit tx: Tx) {
    State { studios } = after  // A new table won't compile until it's listed here.

    by_owner = studios.all_old_rows(before.studios, studio => studio.owner == tx.user_id)
      and studios.all_new_values(before.studios, studio => studio.owner, id => id == tx.user_id)
    tx.guard_rule("only its owner changes a studio", by_owner)

    tx.guard_rule(
      "a member owns at most 10 studios",
      studios.count_by(it => it.owner, tx.user_id) <= max_studios_per_owner,
      message: "You own too many studios.",
    )
  }
}
