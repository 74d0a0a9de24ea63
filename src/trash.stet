// The routes for deleted appearances.
import error
import json { Json }
import server/http { Request, Response, SignedIn }
import server/verbs { Verbs }
import ./access
import ./change { Place }
import ./editing { Applied }
import ./paging { Page, Wanted }
import ./state { database }
import ./structure { Appearance }
import ./targets

pub fn add_routes(edit router: http.Router<Text>) {
  router.read("GET /outlines/:outline/trash", list)
  router.write("POST /outlines/:outline/trash/:appearance/restore", restore)
  router.write("DELETE /outlines/:outline/trash", empty)
}

data TrashView is Json {
  appearance: Text,
  item: Text,
  text: Text,
  parent: Text,
  by: Text,
  at: Moment,
}

// The latest deletion is first.
fn list(caller: SignedIn<Text>, request: Request, outline: Str, wanted: Wanted) -> Page<TrashView> {
  database.read(request, state => {
    visit = access.enter(state, caller.id, outline, :view)
    rows = state.structure.appearances.all_by(it => it.trash).under(outline).reversed()
    Page.of(
      rows.page(wanted.from, wanted.limit, ((_, id), Appearance { parent, item, deletion, .. }) => {
        deleted = deletion else panic("the index has only deleted appearances")
        text = visit.item(state, item).text
        TrashView { appearance: id, item, text, parent, by: deleted.by, at: deleted.at }
      })
    )
  })
}

// Without `to`, a branch goes back to where it was.
data Restore is Json { to: Place? = none }

fn restore(
  caller: SignedIn<Text>,
  request: Request,
  outline: Str,
  appearance: Str,
  body: Restore,
) -> Response {
  database.write(request, caller, (state, tx) => {
    visit = access.enter(state, tx.user_id, outline, :manage)
    deleted = visit.appearance(state, appearance)
    if not deleted.is_in_trash() {
      fail error.conflict("That isn't in the trash.", code: "not_in_trash")
    }

    to = body.to else Place { parent: deleted.parent, after: appearance }
    if targets.is_deleted(state, visit, :item(to.parent)) {
      fail error.conflict("Restore its parent first, or say where it goes.", code: "parent_deleted")
    }

    restored = Appearance { ..deleted, parent: to.parent, deletion: none }
    state.structure.place(visit.key(appearance), restored, to.spot())
    http.json_of(200, Applied { item: deleted.item, appearance })
  })
}

// Removes all that's deleted for good, which makes room in the outline.
fn empty(caller: SignedIn<Text>, request: Request, outline: Str) -> Response {
  database.write(request, caller, (state, tx) => {
    visit = access.enter(state, tx.user_id, outline, :manage)
    live = state.structure.items_within(visit.root())
    for (key, appearance) in state.structure.appearances.all().under(outline).to_list() {
      if appearance.is_in_trash() or not live.has(appearance.parent) { state.structure.remove(key) }
    }

    for key in state.items.all().under(outline).keys() {
      if not live.has(key.1) { state.items.remove(key) }
    }

    http.empty(204)
  })
}
