// Applies an editor's change to the shared item, or to the one appearance.
import json { Json }
import server/http { Request, Response, SignedIn }
import server/private_rows { Private }
import server/saved_state { Tx }
import server/verbs { Verbs }
import ./access { Visit }
import ./change { Change, Place }
import ./state { database, Item, State }
import ./structure { Appearance, Spot }

pub fn add_routes(edit router: http.Router<Text>) {
  router.write("POST /outlines/:outline/changes", submit)
}

fn submit(caller: SignedIn<Text>, request: Request, outline: Str, change: Change) -> Response {
  database.write(request, caller, (state, tx) => {
    visit = access.enter(state, tx.user_id, outline, :change)
    http.json_of(200, apply(edit state, edit tx, visit, change))
  })
}

// What a change was applied to.
pub data Applied { item: Text, appearance: Text? = none }
pub Applied is Json

pub fn apply(edit state: State, edit tx: Tx, visit: Visit, change: Change) -> Applied {
  match change {
    :add(add) => {
      item = tx.new_id()
      state.items.insert(visit.key(item), Private(visit.outline(), Item { text: add.text }))
      put(
        edit state,
        visit,
        tx.new_id(),
        Appearance { parent: add.to.parent, item },
        spot_of(add.to),
      )
    }
  }
}

fn spot_of(place: Place) -> Spot {
  if place.before is some(id) {
    :before(id)
  } else if place.after is some(id) {
    :after(id)
  } else {
    :last
  }
}

fn put(edit state: State, visit: Visit, id: Str, appearance: Appearance, spot: Spot) -> Applied {
  _ = visit.item(state, appearance.parent)
  state.structure.place(visit.key(id), appearance, spot)
  Applied { item: appearance.item, appearance: id }
}
