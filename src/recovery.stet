// The routes for the recovery list, which gathers the changes that came for something deleted.
import error
import json { Json }
import system
import server/http { Request, Response, SignedIn }
import server/saved_state { Tx }
import server/verbs { Verbs }
import ./access { Visit }
import ./batch { Batch, Step, blame }
import ./batch_editing { Results }
import ./change { Change, Target }
import ./editing { Applied }
import ./effects
import ./gathered { Gathered }
import ./item { Delivery, EntryStamp }
import ./paging { Page, Wanted }
import ./room
import ./saving
import ./state { database, State }
import ./targets

pub fn add_routes(edit router: http.Router<Text>) {
  router.read("GET /outlines/:outline/recovery", list)
  router.write("POST /outlines/:outline/recovery/:entry/apply", apply)
  router.write("DELETE /outlines/:outline/recovery/:entry", dismiss)
}

// It has `changes` if it was sent as a batch, and otherwise `change`.
data EntryView is Json {
  id: Text,
  by: Text,
  at: Moment,
  change: Change? = none,
  changes: List<Step>? = none,
}

// The oldest is first, which is the order to apply them in.
fn list(caller: SignedIn<Text>, request: Request, outline: Str, wanted: Wanted) -> Page<EntryView> {
  database.read(request, state => {
    visit = access.enter(state, caller.id, outline, :view)
    rows = state.recovery.all().under(outline)

    // By default, a page of batches would end before its `limit`. The largest takes about 13 MB.
    Page.of(
      rows.page(
        wanted.from,
        wanted.limit,
        ((_, id), stored) => view(id, visit.open(stored)),
        max_bytes: system.no_limit,
      )
    )
  })
}

fn view(id: Str, entry: Gathered) -> EntryView {
  Gathered { by, at, sent } = entry
  match sent {
    :change(change) => EntryView { id, by, at, change }
    :batch(batch) => EntryView { id, by, at, changes: batch.steps }
  }
}

// If it's refused, nothing is saved, so it stays in the list.
fn apply(caller: SignedIn<Text>, request: Request, outline: Str, entry: Str) -> Response {
  room.write(request, caller, (state, tx) => {
    claim if succeeds {
      (old state).entry_at((outline, entry)) is some(gathered)
        and effects.is_as_gathered(old state, state, outline, entry, gathered)
    }

    visit = access.enter(state, tx.user_id, outline, :manage)
    Gathered { by, sent, .. } = take_entry(edit state, visit, entry)
    from = EntryStamp { id: entry, by }
    match sent {
      :change(change) => http.json_of(200, apply_change(edit state, edit tx, visit, change, from))
      :batch(batch) => http.json_of(200, apply_batch(edit state, edit tx, visit, batch, from))
    }
  })
}

fn apply_change(
  edit state: State,
  edit tx: Tx,
  visit: Visit,
  change: Change,
  entry: EntryStamp,
) -> Applied {
  refuse_if_gone(state, visit, change.targets())
  if targets.has_deleted_target(state, visit, change) { fail still_deleted() }

  editing.apply(edit state, edit tx, visit, change, Delivery { entry })
}

fn apply_batch(
  edit state: State,
  edit tx: Tx,
  visit: Visit,
  sent: Batch,
  entry: EntryStamp,
) -> Results {
  for index, step in sent.steps {
    blame(index, () => refuse_if_gone(state, visit, step.targets()))
  }

  if batch_editing.first_late(state, visit, sent) is some(index) {
    fail batch.at_change(index, still_deleted())
  }

  batch_editing.apply(edit state, edit tx, visit, sent, entry)
}

// All that an entry names was in the outline once, even if its id has since been forgotten.
fn refuse_if_gone(state: State, visit: Visit, named: [Target]) {
  if not named.all(target => targets.exists(state, visit, target)) {
    fail error.conflict("What it changes was removed for good.", code: "gone")
  }
}

fn still_deleted() -> error.Error {
  error.conflict("Restore what it changes first.", code: "still_deleted")
}

fn dismiss(caller: SignedIn<Text>, request: Request, outline: Str, entry: Str) -> Response {
  saving.write(request, caller, (state, tx) => {
    visit = access.enter(state, tx.user_id, outline, :manage)
    _ = take_entry(edit state, visit, entry)
    http.empty(204)
  })
}

fn take_entry(edit state: State, visit: Visit, id: Str) -> Gathered {
  entry = visit.open(error.found(state.recovery.get(visit.key(id))))
  state.recovery.remove(visit.key(id))
  entry
}
