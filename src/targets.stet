// Whether what a change is about has been deleted. An item is deleted when no path leads to it from
// the root, and an appearance is deleted if it's in the trash, or under a deleted item. Either
// stays deleted once it has been removed for good.
import ./access { Visit }
import ./batch { Batch, Step }
import ./change { Change, Target }
import ./state { State }

// An id that the outline doesn't know gets 404, even if the change's other id is deleted.
pub fn has_deleted_target(state: State, visit: Visit, change: Change) -> Bool {
  claim if succeeds { result == is_too_late(state, visit.outline(), change) }

  claim succeeds == has_known_ids(state, visit.outline(), change)

  prove if change is :delete(it) { change.names(:appearance(it.appearance)) }
  prove if change is :delete_everywhere(it) { change.names(:item(it.item)) }
  not is_done_already(state, visit, change) and any_is_deleted(state, visit, change.targets())
}

// The same for a change in a batch, whose `$` names count as live.
pub fn step_has_deleted_target(state: State, visit: Visit, step: Step) -> Bool {
  claim if succeeds { result == is_step_too_late(state, visit.outline(), step) }
  claim succeeds == step_has_known_ids(state, visit.outline(), step)

  named = step.targets()
  not named.is_empty()
    and not is_done_already(state, visit, step.change.value)
    and any_is_deleted(state, visit, named)
}

fn any_is_deleted(state: State, visit: Visit, named: [Target]) -> Bool {
  claim if succeeds {
    result == any target in named { is_out_of_reach(state, visit.outline(), target) }
  }

  claim succeeds == every target in named {
    state.is_stored(visit.outline(), target) or state.knows_as_removed(visit.outline(), target)
  }

  named.count(target => was_removed(state, visit, target) or is_deleted(state, visit, target)) > 0
}

// Whether a deletion finds it all in the trash, so that nothing is left to do. A deletion of
// something that was removed gets 404.
fn is_done_already(state: State, visit: Visit, change: Change) -> Bool {
  match change {
    :delete(delete) => visit.appearance(state, delete.appearance).is_in_trash()
    :delete_everywhere(delete) => {
      _ = visit.item(state, delete.item)
      state.structure.appearances_of(delete.item).is_empty()
    }
    else => false
  }
}

fn was_removed(state: State, visit: Visit, target: Target) -> Bool {
  not exists(state, visit, target)
    and state.removals.read(visit.outline(), removals => removals.ids.has(target)) == true
}

// This is true of something deleted too, until it's removed for good.
pub fn exists(state: State, visit: Visit, target: Target) -> Bool {
  claim result == state.is_stored(visit.outline(), target)

  match target {
    :item(id) => state.items.has(visit.key(id))
    :appearance(id) => state.structure.appearances.has(visit.key(id))
  }
}

pub fn is_deleted(state: State, visit: Visit, target: Target) -> Bool {
  claim succeeds == state.is_stored(visit.outline(), target)
  claim if succeeds { result == is_out_of_reach(state, visit.outline(), target) }

  match target {
    :item(id) => {
      _ = visit.item(state, id)
      not state.structure.is_within(id, visit.root())
    }
    :appearance(id) => {
      appearance = visit.appearance(state, id)
      appearance.is_in_trash() or not state.structure.is_within(appearance.parent, visit.root())
    }
  }
}

// ## The terms that the claims use

spec fn is_item_deleted(state: State, outline: Text, id: Text) -> Bool {
  not state.is_stored(outline, :item(id)) or not state.structure.contains(outline, id)
}

spec fn is_appearance_deleted(state: State, outline: Text, id: Text) -> Bool {
  not state.structure.is_live((outline, id))
}

pub spec fn is_out_of_reach(state: State, outline: Text, target: Target) -> Bool {
  match target {
    :item(id) => is_item_deleted(state, outline, id)
    :appearance(id) => is_appearance_deleted(state, outline, id)
  }
}

// Whether a change is about something deleted, and isn't a deletion that has been done already.
pub spec fn is_too_late(state: State, outline: Text, change: Change) -> Bool {
  match change {
    :add(it) => is_item_deleted(state, outline, it.to.parent)
    :mirror(it) =>
      is_item_deleted(state, outline, it.item) or is_item_deleted(state, outline, it.to.parent)
    :move(it) => is_appearance_deleted(state, outline, it.appearance)
      or is_item_deleted(state, outline, it.to.parent)
    :indent(it) => is_appearance_deleted(state, outline, it.appearance)
      or is_appearance_deleted(state, outline, it.under)
    :outdent(it) => is_appearance_deleted(state, outline, it.appearance)
      or is_appearance_deleted(state, outline, it.out_of)
    :collapse(it) => is_appearance_deleted(state, outline, it.appearance)
    :rewrite(it) => is_item_deleted(state, outline, it.item)
    :complete(it) => is_item_deleted(state, outline, it.item)
    :convert(it) => is_item_deleted(state, outline, it.item)
    :delete(it) => is_appearance_deleted(state, outline, it.appearance)
      and state.structure.appearances.row((outline, it.appearance))?.deletion is none
    :delete_everywhere(it) => is_item_deleted(state, outline, it.item)
      and any parent: Text { state.structure.has_child(parent, it.item) }
  }
}

// Whether a step is too late on account of something other than its batch's own lines.
pub spec fn is_step_too_late(state: State, outline: Text, step: Step) -> Bool {
  is_too_late(state, outline, step.change.value) and any target: Target {
    step.names(target) and is_out_of_reach(state, outline, target)
  }
}

pub spec fn is_batch_too_late(state: State, outline: Text, sent: Batch) -> Bool {
  any step in sent.steps { is_step_too_late(state, outline, step) }
}

// Whether the outline has what a change names, or knows that it was removed. There's nothing left
// of that to delete.
spec fn is_known(state: State, outline: Text, change: Change, target: Target) -> Bool {
  state.is_stored(outline, target)
    or (state.knows_as_removed(outline, target)
      and change is not :delete(_) | :delete_everywhere(_))
}

pub spec fn has_known_ids(state: State, outline: Text, change: Change) -> Bool {
  every target: Target {
    if change.names(target) { is_known(state, outline, change, target) }
  }
}

pub spec fn step_has_known_ids(state: State, outline: Text, step: Step) -> Bool {
  every target: Target {
    if step.names(target) { is_known(state, outline, step.change.value, target) }
  }
}
