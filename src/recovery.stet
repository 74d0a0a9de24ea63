// The routes for the recovery list, which gathers the changes that came for something deleted.
import error
import json { Json }
import server/http { Request, Response, SignedIn }
import server/verbs { Verbs }
import ./access { Visit }
import ./change { Change }
import ./editing
import ./effects
import ./item { Entry }
import ./paging { Page, Wanted }
import ./saving
import ./state { database, Gathered, State }
import ./targets

pub fn add_routes(edit router: http.Router<Text>) {
  router.read("GET /outlines/:outline/recovery", list)
  router.write("POST /outlines/:outline/recovery/:entry/apply", apply)
  router.write("DELETE /outlines/:outline/recovery/:entry", dismiss)
}

data EntryView is Json { id: Text, by: Text, at: Moment, change: Change }

// The oldest is first, which is the order to apply them in.
fn list(caller: SignedIn<Text>, request: Request, outline: Str, wanted: Wanted) -> Page<EntryView> {
  database.read(request, state => {
    visit = access.enter(state, caller.id, outline, :view)
    Page.of(
      state.recovery.all().under(outline).page(wanted.from, wanted.limit, ((_, id), stored) => {
        Gathered { by, at, change } = visit.open(stored)
        EntryView { id, by, at, change }
      })
    )
  })
}

// If the change is refused, nothing is saved, so it stays in the list.
fn apply(caller: SignedIn<Text>, request: Request, outline: Str, entry: Str) -> Response {
  database.write(request, caller, (state, tx) => {
    claim if succeeds {
      (old state).entry_at((outline, entry)) is some(gathered)
        and effects.is_as_asked(
          old state,
          state,
          outline,
          gathered.change,
          Entry { id: entry, by: gathered.by },
          is_retyped: false,
        )
    }

    visit = access.enter(state, tx.user_id, outline, :manage)
    Gathered { by, change, .. } = take_entry(edit state, visit, entry)

    // All that an entry names was in the outline once, even if its id has since been forgotten.
    if not change.targets().all(target => targets.exists(state, visit, target)) {
      fail error.conflict("What it changes was removed for good.", code: "gone")
    }

    if targets.has_deleted_target(state, visit, change) {
      fail error.conflict("Restore what it changes first.", code: "still_deleted")
    }

    http.json_of(200, editing.apply(edit state, edit tx, visit, change, Entry { id: entry, by }))
  })
}

fn dismiss(caller: SignedIn<Text>, request: Request, outline: Str, entry: Str) -> Response {
  saving.write(request, caller, (state, tx) => {
    visit = access.enter(state, tx.user_id, outline, :manage)
    _ = take_entry(edit state, visit, entry)
    http.empty(204)
  })
}

fn take_entry(edit state: State, visit: Visit, id: Str) -> Gathered {
  entry = visit.open(error.found(state.recovery.get(visit.key(id))))
  state.recovery.remove(visit.key(id))
  entry
}
