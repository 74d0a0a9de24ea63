// The stored data, and the rules that every change to it follows.
import server/private_rows { Private }
import server/saved_state
import server/store

// An outline's id, and the id of something in it.
pub type Key = (Text, Text)

pub type ItemText = Text where it.char_count() <= 1_000, "can have at most 1,000 characters"

// What all the appearances of an item share.
pub data Item { text: ItemText }

pub type State {
  // An outline's root is the item that has the outline's own id. Its text is the title.
  pub items: store.Table<Key, Private<Item>> = store.Table(),
}

pub State is store.Tables

pub const database = saved_state.Database<State>.new()

pub State is saved_state.Stored {
  keeps_members = true

  // This runs after every change. If a rule is broken, nothing is saved.
  fn rules(before: State, after: State, edit tx: saved_state.Tx) {
    State { items } = after  // A new table won't compile until it's listed here.

    is_filed_right = items.all_changes(before.items, ((outline, _), _, row) => {
      row is none or row?.owner == outline
    })

    tx.guard_rule("an item belongs to the outline that it's in", is_filed_right)
  }
}
