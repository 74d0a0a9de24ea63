// The routes for deleted appearances.
import error
import json { Json }
import server/http { Request, Response, SignedIn }
import server/verbs { Verbs }
import ./access { Visit }
import ./change { Place, Target }
import ./editing { Applied }
import ./paging { Page, Wanted }
import ./removals { Removals }
import ./saving
import ./state { database, Key, State }
import ./structure { Appearance }
import ./targets

pub fn add_routes(edit router: http.Router<Text>) {
  router.read("GET /outlines/:outline/trash", list)
  router.write("POST /outlines/:outline/trash/:appearance/restore", restore)
  router.write("DELETE /outlines/:outline/trash", empty)
}

data TrashView is Json {
  appearance: Text,
  item: Text,
  text: Text,
  parent: Text,
  by: Text,
  at: Moment,
}

// The latest deletion is first.
fn list(caller: SignedIn<Text>, request: Request, outline: Str, wanted: Wanted) -> Page<TrashView> {
  database.read(request, state => {
    visit = access.enter(state, caller.id, outline, :view)
    rows = state.structure.appearances.all_by(it => it.trash).under(outline).reversed()
    Page.of(
      rows.page(wanted.from, wanted.limit, ((_, id), Appearance { parent, item, deletion, .. }) => {
        deleted = deletion else panic("the index has only deleted appearances")
        text = visit.item(state, item).text
        TrashView { appearance: id, item, text, parent, by: deleted.by, at: deleted.at }
      })
    )
  })
}

// Without `to`, a branch goes back to where it was.
data Restore is Json { to: Place? = none }

fn restore(
  caller: SignedIn<Text>,
  request: Request,
  outline: Str,
  appearance: Str,
  body: Restore,
) -> Response {
  saving.write(request, caller, (state, tx) => {
    visit = access.enter(state, tx.user_id, outline, :manage)
    deleted = visit.appearance(state, appearance)
    if not deleted.is_in_trash() {
      fail error.conflict("That isn't in the trash.", code: "not_in_trash")
    }

    to = body.to else Place { parent: deleted.parent, after: appearance }
    if targets.is_deleted(state, visit, :item(to.parent)) {
      fail error.conflict("Restore its parent first, or say where it goes.", code: "parent_deleted")
    }

    restored = Appearance { ..deleted, parent: to.parent, deletion: none }
    state.structure.place(visit.key(appearance), restored, to.spot())
    http.json_of(200, Applied { item: deleted.item, appearance })
  })
}

fn empty(caller: SignedIn<Text>, request: Request, outline: Str) -> Response {
  saving.write(request, caller, (state, tx) => {
    visit = access.enter(state, tx.user_id, outline, :manage)
    live = state.structure.branch(outline).items  // The root has the outline's id.
    if is_awaited(state, visit, live) {
      fail error.conflict(
        "Apply or dismiss the gathered changes to what's deleted first.",
        code: "recovery_waiting",
      )
    }

    removed = remove_deleted(edit state, outline, live)
    if not removed.is_empty() {
      var removals = state.removals.get(outline) else Removals {}
      removals.add(removed)
      state.removals.put(outline, removals)
    }

    http.empty(204)
  })
}

// Whether an entry of the recovery list names something that emptying would remove.
fn is_awaited(state: State, visit: Visit, live: Set<Text>) -> Bool {
  proved require lists_live_items(state, visit.outline(), live)
  claim result == any key: Key {
    any target: Target {
      key.0 == visit.outline()
        and state.entry_at(key) is some(entry)
        and entry.sent.names(target)
        and state.is_stored(visit.outline(), target)
        and targets.is_out_of_reach(state, visit.outline(), target)
    }
  }

  state.recovery.all().under(visit.outline()).to_list().any(((_, stored)) => {
    visit.open(stored).sent.targets().any(target => would_remove(state, visit, live, target))
  })
}

fn would_remove(state: State, visit: Visit, live: Set<Text>, target: Target) -> Bool {
  match target {
    :item(id) => state.items.has(visit.key(id)) and not live.has(id)
    :appearance(id) => state.structure.appearances.get(visit.key(id)) is some(appearance)
      and not is_kept(appearance, live)
  }
}

fn is_kept(appearance: Appearance, live: Set<Text>) -> Bool {
  not appearance.is_in_trash() and live.has(appearance.parent)
}

// Removes all that's deleted for good, which makes room in the outline, and returns what has gone.
fn remove_deleted(edit state: State, outline: Str, live: Set<Text>) -> List<Target> {
  proved require lists_live_items(state, outline, live)

  // All that's live, or is in another outline, stays as it was. The rest goes.
  claim every key: Key {
    state.structure.appearances.row(key)
      == if key.0 != outline or (old state).structure.is_live(key) {
        (old state).structure.appearances.row(key)
      } else {
        none
      }
  }

  claim every key: Key {
    if key.0 != outline or (old state).structure.contains(outline, key.1) {
      identical(state.items.row(key), (old state).items.row(key))
    } else {
      state.items.row(key) is none
    }
  }

  // What could be reached from the root still can be.
  claim every item: Text {
    if (old state).structure.contains(outline, item) { state.structure.contains(outline, item) }
  }

  claim lists_whats_gone(old state, state, outline, result)

  claim identical(state, State { ..old state, items: state.items, structure: state.structure })
  claim if (old state).structure.has_no_loop() { state.structure.has_no_loop() }
  claim if (old state).has_no_loose_end() { state.has_no_loose_end() }

  prove every key: Key {
    if key.0 == outline
        and state.structure.is_live(key)
        and state.structure.appearances.row(key) is some(row) {
      live.has(row.item)
    }
  } by {
    if state.structure.appearances.row(key) is some(row) {
      structure.contains_child(state.structure, outline, row.parent, row.item)
    }
  }

  var removed = List<Target>()
  rows = state.structure.appearances.all().under(outline).to_list()
  for done, (key, appearance) in rows {
    invariant every each: Key {
      state.structure.appearances.row(each) == (old state).structure.appearances.row(each)
        or (state.structure.appearances.row(each) is none
          and each.0 == outline
          and not (old state).structure.is_live(each))
    }

    invariant every i in 0..done {
      (old state).structure.is_live(rows[i].0) or state.structure.appearances.row(rows[i].0) is none
    }

    invariant lists_whats_gone(old state, state, outline, removed)

    if not is_kept(appearance, live) {
      state.structure.remove(key)
      removed.push(:appearance(key.1))
    }
  }

  proof structure.kept_links_keep_branch((old state).structure, state.structure, outline)
  keys = state.items.all().under(outline).keys()
  for done, key in keys {
    invariant every each: Key {
      identical(state.items.row(each), (old state).items.row(each))
        or (state.items.row(each) is none and each.0 == outline and not live.has(each.1))
    }

    invariant every i in 0..done { live.has(keys[i].1) or state.items.row(keys[i]) is none }

    invariant lists_whats_gone(old state, state, outline, removed)

    if not live.has(key.1) {
      state.items.remove(key)
      removed.push(:item(key.1))
    }
  }

  removed
}

// ## The terms that the claims use

spec fn lists_live_items(state: State, outline: Text, live: Set<Text>) -> Bool {
  every item: Text { live.has(item) == state.structure.contains(outline, item) }
}

spec fn lists_whats_gone(was: State, now: State, outline: Text, gone: [Target]) -> Bool {
  every target: Target {
    gone.has(target) == (was.is_stored(outline, target) and not now.is_stored(outline, target))
  }
}
