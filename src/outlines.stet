// The routes for whole outlines.
import json { Json }
import server/http { Created, Reply, Request, Response, SignedIn }
import server/private_rows { Private }
import server/verbs { Verbs }
import ./access
import ./item { Item, ItemText }
import ./paging { Page, Wanted }
import ./saving
import ./state { database, Outline, Role }

pub fn add_routes(edit router: http.Router<Text>) {
  router.write("POST /outlines", create)
  router.read("GET /outlines", list)
  router.write("DELETE /outlines/:outline", remove)
}

data NewOutline is Json { title: ItemText }
data OutlineView is Json { id: Text, title: Text, role: Role }

fn create(caller: SignedIn<Text>, request: Request, new: NewOutline) -> Response {
  saving.write(request, caller, (state, tx) => {
    id = tx.new_id()
    state.outlines.insert(id, Outline { creator: tx.user_id })
    state.roles.insert((id, tx.user_id), :owner)
    state.items.insert((id, id), Private(id, Item { text: new.title }))
    Created(OutlineView { id, title: new.title, role: :owner }).respond()
  })
}

fn list(caller: SignedIn<Text>, request: Request, wanted: Wanted) -> Page<OutlineView> {
  database.read(request, state => {
    rows = state.roles.all_with_key(it => it.member, caller.id)
    Page.of(rows.page(wanted.from, wanted.limit, ((id, _), role) => {
      visit = access.enter(state, caller.id, id, :view)
      OutlineView { id, title: visit.item(state, id).text, role }
    }))
  })
}

fn remove(caller: SignedIn<Text>, request: Request, outline: Str) -> Response {
  saving.write(request, caller, (state, tx) => {
    _ = access.enter(state, tx.user_id, outline, :manage)
    state.outlines.remove(outline)
    _ = state.roles.remove_range(:under(outline))
    _ = state.items.remove_range(:under(outline))
    state.structure.remove_outline(outline)
    _ = state.recovery.remove_range(:under(outline))
    state.removals.remove(outline)
    http.empty(204)
  })
}
