// The routes for deleted appearances.
import error
import json { Json }
import server/http { Request, Response, SignedIn }
import server/verbs { Verbs }
import ./access { Visit }
import ./change { Place, Target }
import ./editing { Applied }
import ./paging { Page, Wanted }
import ./removals { Removals }
import ./saving
import ./state { database, Key, State }
import ./structure { Appearance }
import ./targets

pub fn add_routes(edit router: http.Router<Text>) {
  router.read("GET /outlines/:outline/trash", list)
  router.write("POST /outlines/:outline/trash/:appearance/restore", restore)
  router.write("DELETE /outlines/:outline/trash", empty)
  router.write("DELETE /outlines/:outline/trash/:appearance", remove_branch)
}

data TrashView is Json {
  appearance: Text,
  item: Text,
  text: Text,
  parent: Text,
  by: Text,
  at: Moment,
}

// The latest deletion is first.
fn list(caller: SignedIn<Text>, request: Request, outline: Str, wanted: Wanted) -> Page<TrashView> {
  database.read(request, state => {
    visit = access.enter(state, caller.id, outline, :view)
    rows = state.structure.appearances.all_by(it => it.trash).under(outline).reversed()
    Page.of(
      rows.page(wanted.from, wanted.limit, ((_, id), Appearance { parent, item, deletion, .. }) => {
        deleted = deletion else panic("the index has only deleted appearances")
        text = visit.item(state, item).text
        TrashView { appearance: id, item, text, parent, by: deleted.by, at: deleted.at }
      })
    )
  })
}

// Without `to`, a branch goes back to where it was.
data Restore is Json { to: Place? = none }

fn restore(
  caller: SignedIn<Text>,
  request: Request,
  outline: Str,
  appearance: Str,
  body: Restore,
) -> Response {
  saving.write(request, caller, (state, tx) => {
    visit = access.enter(state, tx.user_id, outline, :manage)
    deleted = listed_appearance(state, visit, appearance)
    to = body.to else Place { parent: deleted.parent, after: appearance }
    if targets.is_deleted(state, visit, :item(to.parent)) {
      fail error.conflict("Restore its parent first, or say where it goes.", code: "parent_deleted")
    }

    restored = Appearance { ..deleted, parent: to.parent, deletion: none }
    state.structure.place(visit.key(appearance), restored, to.spot())
    http.json_of(200, Applied { item: deleted.item, appearance })
  })
}

// An appearance that's only inside a deleted branch isn't listed.
fn listed_appearance(state: State, visit: Visit, id: Str) -> Appearance {
  appearance = visit.appearance(state, id)
  if not appearance.is_in_trash() {
    fail error.conflict("That isn't in the trash.", code: "not_in_trash")
  }

  appearance
}

fn empty(caller: SignedIn<Text>, request: Request, outline: Str) -> Response {
  saving.write(request, caller, (state, tx) => {
    visit = access.enter(state, tx.user_id, outline, :manage)
    live = state.structure.branch(outline).items  // The root has the outline's id.
    remove_for_good(edit state, visit, :whole_trash, live)
    http.empty(204)
  })
}

fn remove_branch(
  caller: SignedIn<Text>,
  request: Request,
  outline: Str,
  appearance: Str,
) -> Response {
  saving.write(request, caller, (state, tx) => {
    claim succeeds
      == ((old state).roles.row((outline, old tx.user_id)) == :owner
        and is_in_trash(old state, outline, :branch(appearance))
        and not is_held_up(old state, outline, :branch(appearance)))

    // That line goes, with just what the root led to only through it.
    claim if succeeds {
      every target: Target {
        state.is_stored(outline, target)
          == ((old state).is_stored(outline, target)
            and stays(old state, outline, :branch(appearance), target))
      }
    }

    // This doesn't rest on `stays`. An item that's left loses no other line, even one in the trash.
    claim if succeeds {
      every key: Key {
        if key != (outline, appearance)
            and (old state).structure.appearances.row(key) is some(row)
            and state.is_stored(key.0, :item(row.parent)) {
          state.structure.appearances.row(key) == row
        }
      }
    }

    visit = access.enter(state, tx.user_id, outline, :manage)
    _ = listed_appearance(state, visit, appearance)
    kept = state.structure.held_items(outline, without: visit.key(appearance))
    remove_for_good(edit state, visit, :branch(appearance), kept)
    http.empty(204)
  })
}

// Which of the trash's appearances to remove. All that the root leads to only through those goes
// with them.
type Scope = whole_trash | branch(Text)

// `kept` has the items that stay.
fn remove_for_good(edit state: State, visit: Visit, scope: Scope, kept: Set<Text>) {
  proved require lists_kept_items(state, visit.outline(), scope, kept)
  proved require is_in_trash(state, visit.outline(), scope)

  if is_awaited(state, visit, scope, kept) {
    fail error.conflict(
      "Apply or dismiss the gathered changes to what's deleted first.",
      code: "recovery_waiting",
    )
  }

  removed = remove_deleted(edit state, visit.outline(), scope, kept)
  if not removed.is_empty() {
    var removals = state.removals.get(visit.outline()) else Removals {}
    removals.add(removed)
    state.removals.put(visit.outline(), removals)
  }
}

// Whether an entry of the recovery list names something that would be removed.
fn is_awaited(state: State, visit: Visit, scope: Scope, kept: Set<Text>) -> Bool {
  proved require lists_kept_items(state, visit.outline(), scope, kept)
  claim result == is_held_up(state, visit.outline(), scope)

  state.recovery.all().under(visit.outline()).to_list().any(((_, stored)) => {
    visit.open(stored).sent.targets().any(target => would_remove(state, visit, scope, kept, target))
  })
}

fn would_remove(state: State, visit: Visit, scope: Scope, kept: Set<Text>, target: Target) -> Bool {
  match target {
    :item(id) => state.items.has(visit.key(id)) and not kept.has(id)
    :appearance(id) => state.structure.appearances.get(visit.key(id)) is some(appearance)
      and not is_kept(id, appearance, scope, kept)
  }
}

fn is_kept(id: Str, appearance: Appearance, scope: Scope, kept: Set<Text>) -> Bool {
  is_in_scope = match scope {
    :whole_trash => appearance.is_in_trash()
    :branch(top) => id == top
  }

  not is_in_scope and kept.has(appearance.parent)
}

// Removes the rows, which makes room in the outline, and returns what has gone.
fn remove_deleted(edit state: State, outline: Str, scope: Scope, kept: Set<Text>) -> List<Target> {
  proved require lists_kept_items(state, outline, scope, kept)
  proved require is_in_trash(state, outline, scope)

  // All that stays, or is in another outline, is as it was. The rest goes.
  claim every key: Key {
    state.structure.appearances.row(key)
      == if key.0 != outline or appearance_stays(old state, scope, key) {
        (old state).structure.appearances.row(key)
      } else {
        none
      }
  }

  claim every key: Key {
    if key.0 != outline or item_stays(old state, outline, scope, key.1) {
      identical(state.items.row(key), (old state).items.row(key))
    } else {
      state.items.row(key) is none
    }
  }

  // What could be reached from the root still can be.
  claim every item: Text {
    if (old state).structure.contains(outline, item) { state.structure.contains(outline, item) }
  }

  claim lists_whats_gone(old state, state, outline, result)

  claim identical(state, State { ..old state, items: state.items, structure: state.structure })
  claim if (old state).structure.has_no_loop() { state.structure.has_no_loop() }
  claim if (old state).has_no_loose_end() { state.has_no_loose_end() }

  proof if scope is :branch(top) {
    structure.holds_whats_live(state.structure, outline, (outline, top))
  }

  prove every key: Key {
    if key.0 == outline
        and appearance_stays(state, scope, key)
        and state.structure.appearances.row(key) is some(row) {
      kept.has(row.item)
    }
  } by {
    if state.structure.appearances.row(key) is some(row) {
      structure.contains_child(state.structure, outline, row.parent, row.item)
      if scope is :branch(top) {
        structure.holds_child(state.structure, outline, row.parent, row.item, (outline, top))
      }
    }
  }

  var removed = List<Target>()
  rows = state.structure.appearances.all().under(outline).to_list()
  for done, (key, appearance) in rows {
    invariant every each: Key {
      state.structure.appearances.row(each) == (old state).structure.appearances.row(each)
        or (state.structure.appearances.row(each) is none
          and each.0 == outline
          and not appearance_stays(old state, scope, each))
    }

    invariant every i in 0..done {
      appearance_stays(old state, scope, rows[i].0)
        or state.structure.appearances.row(rows[i].0) is none
    }

    invariant lists_whats_gone(old state, state, outline, removed)

    if not is_kept(key.1, appearance, scope, kept) {
      state.structure.remove(key)
      removed.push(:appearance(key.1))
    }
  }

  proof structure.kept_links_keep_branch((old state).structure, state.structure, outline)
  keys = state.items.all().under(outline).keys()
  for done, key in keys {
    invariant every each: Key {
      identical(state.items.row(each), (old state).items.row(each))
        or (state.items.row(each) is none and each.0 == outline and not kept.has(each.1))
    }

    invariant every i in 0..done { kept.has(keys[i].1) or state.items.row(keys[i]) is none }

    invariant lists_whats_gone(old state, state, outline, removed)

    if not kept.has(key.1) {
      state.items.remove(key)
      removed.push(:item(key.1))
    }
  }

  removed
}

// ## The terms that the claims use

spec fn is_in_trash(state: State, outline: Text, scope: Scope) -> Bool {
  :branch(top) = scope else return true
  state.structure.appearances.row((outline, top))?.deletion is not none
}

spec fn item_stays(state: State, outline: Text, scope: Scope, item: Text) -> Bool {
  match scope {
    :whole_trash => state.structure.contains(outline, item)
    :branch(top) => state.structure.holds(outline, item, without: (outline, top))
  }
}

spec fn appearance_stays(state: State, scope: Scope, key: Key) -> Bool {
  match scope {
    :whole_trash => state.structure.is_live(key)
    :branch(top) => key.1 != top
      and state.structure.appearances.row(key) is some(row)
      and item_stays(state, key.0, scope, row.parent)
  }
}

spec fn stays(state: State, outline: Text, scope: Scope, target: Target) -> Bool {
  match target {
    :item(id) => item_stays(state, outline, scope, id)
    :appearance(id) => appearance_stays(state, scope, (outline, id))
  }
}

spec fn is_held_up(state: State, outline: Text, scope: Scope) -> Bool {
  any key: Key {
    any target: Target {
      key.0 == outline
        and state.entry_at(key) is some(entry)
        and entry.sent.names(target)
        and state.is_stored(outline, target)
        and not stays(state, outline, scope, target)
    }
  }
}

spec fn lists_kept_items(state: State, outline: Text, scope: Scope, kept: Set<Text>) -> Bool {
  every item: Text { kept.has(item) == item_stays(state, outline, scope, item) }
}

spec fn lists_whats_gone(was: State, now: State, outline: Text, gone: [Target]) -> Bool {
  every target: Target {
    gone.has(target) == (was.is_stored(outline, target) and not now.is_stored(outline, target))
  }
}
