// The routes for whole outlines.
import json { Json }
import server/http { Created, Reply, Request, Response, SignedIn }
import server/private_rows { Private }
import server/verbs { Verbs }
import ./state { database, Item, ItemText }

pub fn add_routes(edit router: http.Router<Text>) { router.write("POST /outlines", create) }

data NewOutline is Json { title: ItemText }
data OutlineView is Json { id: Text, title: Text }

fn create(caller: SignedIn<Text>, request: Request, new: NewOutline) -> Response {
  database.write(request, caller, (state, tx) => {
    id = tx.new_id()
    state.items.insert((id, id), Private(id, Item { text: new.title }))
    Created(OutlineView { id, title: new.title }).respond()
  })
}
