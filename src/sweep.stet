// Removes what's deleted for good, whether that's the whole trash or one branch of it.
part proofs/sweep

import error
import ./access { Visit }
import ./change { Target }
import ./removals { Removals }
import ./state { Key, State }
import ./structure { Appearance }

// Which of the trash's appearances to remove. All that the root leads to only through those goes
// with them.
pub type Scope = whole_trash | branch(Text)

pub fn remove_for_good(edit state: State, visit: Visit, scope: Scope) {
  proved require covers_only_trash(state, visit.outline(), scope)
  spec outline = visit.outline()
  claim fails == is_held_up(old state, outline, scope)
  claim if succeeds { leaves_just_what_stays(old state, state, outline, scope) }

  // What could be reached from the root still can be.
  claim every item: Text {
    if (old state).structure.contains(outline, item) { state.structure.contains(outline, item) }
  }

  claim identical(state, State {
    ..old state,
    items: state.items,
    structure: state.structure,
    removals: state.removals,
  })

  claim if (old state).structure.has_no_loop() { state.structure.has_no_loop() }
  claim if (old state).has_no_loose_end() { state.has_no_loose_end() }

  sweep = Sweep.new(state, visit.outline(), scope)
  if sweep.is_awaited(state, visit) {
    fail error.conflict(
      "Apply or dismiss the gathered changes to what's deleted first.",
      code: "recovery_waiting",
    )
  }

  proof leaves_whats_needed(state, outline, scope)
  var removed = sweep.remove_appearances(edit state)
  proof structure.kept_links_keep_branch((old state).structure, state.structure, outline)
  removed.append(sweep.remove_items(edit state))
  prove lists_whats_gone(old state, state, outline, removed)

  if not removed.is_empty() {
    var removals = state.removals.get(visit.outline()) else Removals {}
    removals.add(removed)
    state.removals.put(visit.outline(), removals)
  }
}

// One removal, once it's known which items stay.
type Sweep { outline: Text, scope: Scope, kept: Set<Text> }

fn Sweep.new(state: State, outline: Str, scope: Scope) -> Sweep {
  claim result.outline == outline and result.scope == scope
  claim every item: Text {
    result.kept.has(item) == item_stays(state, outline, scope, item)
  }

  // The root has the outline's id.
  kept = match scope {
    :whole_trash => state.structure.branch(outline).items
    :branch(top) => state.structure.items_through_trash(outline, without: (outline, top))
  }

  Sweep { outline, scope, kept }
}

fn Sweep.keeps(self, id: Str, appearance: Appearance) -> Bool {
  is_in_scope = match @scope {
    :whole_trash => appearance.is_in_trash()
    :branch(top) => id == top
  }

  not is_in_scope and @kept.has(appearance.parent)
}

fn Sweep.would_remove(self, state: State, target: Target) -> Bool {
  match target {
    :item(id) => state.items.has((@outline, id)) and not @kept.has(id)
    :appearance(id) => state.structure.appearances.get((@outline, id)) is some(appearance)
      and not @keeps(id, appearance)
  }
}

// Whether an entry of the recovery list names something that would be removed.
fn Sweep.is_awaited(self, state: State, visit: Visit) -> Bool {
  claim result == any key: Key {
    any target: Target {
      key.0 == @outline
        and state.entry_at(key) is some(entry)
        and entry.sent.names(target)
        and @would_remove(state, target)
    }
  }

  state.recovery.all().under(@outline).to_list().any(((_, stored)) => {
    visit.open(stored).sent.targets().any(target => @would_remove(state, target))
  })
}

// This and `remove_items` return what has gone.
fn Sweep.remove_appearances(self, edit state: State) -> List<Target> {
  spec was = (old state).structure.appearances
  claim every key: Key {
    state.structure.appearances.row(key) == if @takes(old state, key) { none } else { was.row(key) }
  }

  claim lists_whats_gone(old state, state, @outline, result)
  claim identical(state, State { ..old state, structure: state.structure })
  claim if (old state).structure.has_no_loop() { state.structure.has_no_loop() }

  var removed = List<Target>()
  rows = state.structure.appearances.all().under(@outline).to_list()
  for done, (key, appearance) in rows {
    invariant every each: Key {
      state.structure.appearances.row(each) == was.row(each)
        or (state.structure.appearances.row(each) is none and @takes(old state, each))
    }

    invariant every i in 0..done {
      not @takes(old state, rows[i].0) or state.structure.appearances.row(rows[i].0) is none
    }

    invariant lists_whats_gone(old state, state, @outline, removed)

    if not @keeps(key.1, appearance) {
      state.structure.remove(key)
      removed.push(:appearance(key.1))
    }
  }

  removed
}

fn Sweep.remove_items(self, edit state: State) -> List<Target> {
  claim every key: Key {
    if key.0 != @outline or @kept.has(key.1) {
      identical(state.items.row(key), (old state).items.row(key))
    } else {
      state.items.row(key) is none
    }
  }

  claim lists_whats_gone(old state, state, @outline, result)
  claim identical(state, State { ..old state, items: state.items })

  var removed = List<Target>()
  keys = state.items.all().under(@outline).keys()
  for done, key in keys {
    invariant every each: Key {
      identical(state.items.row(each), (old state).items.row(each))
        or (state.items.row(each) is none and each.0 == @outline and not @kept.has(each.1))
    }

    invariant every i in 0..done { @kept.has(keys[i].1) or state.items.row(keys[i]) is none }
    invariant lists_whats_gone(old state, state, @outline, removed)

    if not @kept.has(key.1) {
      state.items.remove(key)
      removed.push(:item(key.1))
    }
  }

  removed
}

// ## The terms that the claims use

// Whether each appearance in the scope is in the trash.
pub spec fn covers_only_trash(state: State, outline: Text, scope: Scope) -> Bool {
  :branch(top) = scope else return true
  state.structure.appearances.row((outline, top))?.deletion is not none
}

spec fn item_stays(state: State, outline: Text, scope: Scope, item: Text) -> Bool {
  match scope {
    :whole_trash => state.structure.contains(outline, item)
    :branch(top) => state.structure.contains_through_trash(outline, item, without: (outline, top))
  }
}

spec fn appearance_stays(state: State, scope: Scope, key: Key) -> Bool {
  match scope {
    :whole_trash => state.structure.is_live(key)
    :branch(top) => key.1 != top
      and state.structure.appearances.row(key) is some(row)
      and item_stays(state, key.0, scope, row.parent)
  }
}

pub spec fn stays(state: State, outline: Text, scope: Scope, target: Target) -> Bool {
  match target {
    :item(id) => item_stays(state, outline, scope, id)
    :appearance(id) => appearance_stays(state, scope, (outline, id))
  }
}

// Whether an entry of the recovery list names something that would go.
pub spec fn is_held_up(state: State, outline: Text, scope: Scope) -> Bool {
  any key: Key {
    any target: Target {
      key.0 == outline
        and state.entry_at(key) is some(entry)
        and entry.sent.names(target)
        and state.is_stored(outline, target)
        and not stays(state, outline, scope, target)
    }
  }
}

// Whether all that stays, or is in another outline, is as it was, and the rest has gone.
spec fn leaves_just_what_stays(was: State, now: State, outline: Text, scope: Scope) -> Bool {
  has_right_appearances = every key: Key {
    if key.0 != outline or appearance_stays(was, scope, key) {
      now.structure.appearances.row(key) == was.structure.appearances.row(key)
    } else {
      now.structure.appearances.row(key) is none
    }
  }

  has_right_appearances and every key: Key {
    if key.0 != outline or item_stays(was, outline, scope, key.1) {
      identical(now.items.row(key), was.items.row(key))
    } else {
      now.items.row(key) is none
    }
  }
}

// Whether there's an appearance at `key` that the sweep doesn't keep.
spec fn Sweep.takes(self, state: State, key: Key) -> Bool {
  key.0 == @outline and state.structure.appearances.row(key) is some(row) and not @keeps(key.1, row)
}

spec fn lists_whats_gone(was: State, now: State, outline: Text, gone: [Target]) -> Bool {
  every target: Target {
    gone.has(target) == (was.is_stored(outline, target) and not now.is_stored(outline, target))
  }
}
