// Puts rows straight into the outline "plan", for the tests that need no server.
import server/private_rows { Private }
import ./change { Delete }
import ./gathered { Gathered }
import ./item { Item, ItemText }
import ./state { State }
import ./structure { Appearance }

pub fn put_item(edit state: State, id: Str, text: ItemText) {
  state.items.put(("plan", id), Private("plan", Item { text }))
}

// It goes last under the root.
pub fn put_appearance(edit state: State, id: Str, item: Str) {
  state.structure.place(("plan", id), Appearance { parent: "plan", item }, :last)
}

// `owner` is the outline that the row says it belongs to.
pub fn put_entry(edit state: State, id: Str, by: Str, owner: Str = "plan") {
  entry = Gathered {
    by,
    at: Moment.epoch(),
    sent: :change(:delete(Delete { appearance: "first" })),
  }

  state.recovery.put(("plan", id), Private(owner, entry))
}
