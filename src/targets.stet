// Whether what a change is about has been deleted. An item is deleted when no path leads to it from
// the root, and an appearance is deleted if it's in the trash, or under a deleted item.
import ./access { Visit }
import ./change { Change, Target }
import ./state { State }
import ./structure { Structure }

// An id that the outline doesn't have gets 404, even if the change's other id is deleted.
pub fn has_deleted_target(state: State, visit: Visit, change: Change) -> Bool {
  claim if succeeds {
    result == is_too_late(state.structure, visit.outline(), change)
  }

  claim if has_known_ids(state, visit.outline(), change) { succeeds }

  targets(state, visit, change).count(target => is_deleted(state, visit, target)) > 0
}

// What a deletion finds in the trash already isn't a target, since nothing is left to do.
fn targets(state: State, visit: Visit, change: Change) -> List<Target> {
  claim if succeeds {
    is_too_late(state.structure, visit.outline(), change)
      == any target in result { is_out_of_reach(state.structure, visit.outline(), target) }
  }

  claim if has_known_ids(state, visit.outline(), change) {
    succeeds and every target in result { state.is_stored(visit.outline(), target) }
  }

  is_done_already = match change {
    :delete(delete) => visit.appearance(state, delete.appearance).is_in_trash()
    :delete_everywhere(delete) => {
      _ = visit.item(state, delete.item)
      state.structure.appearances_of(delete.item).is_empty()
    }
    else => false
  }

  if is_done_already { [] } else { change.targets() }
}

pub fn is_deleted(state: State, visit: Visit, target: Target) -> Bool {
  claim succeeds == state.is_stored(visit.outline(), target)
  claim if succeeds {
    result == is_out_of_reach(state.structure, visit.outline(), target)
  }

  match target {
    :item(id) => {
      _ = visit.item(state, id)
      not state.structure.is_within(id, visit.root())
    }
    :appearance(id) => {
      appearance = visit.appearance(state, id)
      appearance.is_in_trash() or not state.structure.is_within(appearance.parent, visit.root())
    }
  }
}

// ## The terms that the claims use

spec fn is_item_deleted(structure: Structure, outline: Text, id: Text) -> Bool {
  not structure.contains(outline, id)
}

spec fn is_appearance_deleted(structure: Structure, outline: Text, id: Text) -> Bool {
  structure.appearances.row((outline, id)) is some(row)
    and (row.deletion is not none or is_item_deleted(structure, outline, row.parent))
}

pub spec fn is_out_of_reach(structure: Structure, outline: Text, target: Target) -> Bool {
  match target {
    :item(id) => is_item_deleted(structure, outline, id)
    :appearance(id) => is_appearance_deleted(structure, outline, id)
  }
}

// Whether a change is about something deleted, and isn't a deletion that has been done already.
pub spec fn is_too_late(structure: Structure, outline: Text, change: Change) -> Bool {
  match change {
    :add(it) => is_item_deleted(structure, outline, it.to.parent)
    :mirror(it) => is_item_deleted(structure, outline, it.item)
      or is_item_deleted(structure, outline, it.to.parent)
    :move(it) => is_appearance_deleted(structure, outline, it.appearance)
      or is_item_deleted(structure, outline, it.to.parent)
    :indent(it) => is_appearance_deleted(structure, outline, it.appearance)
      or is_appearance_deleted(structure, outline, it.under)
    :outdent(it) => is_appearance_deleted(structure, outline, it.appearance)
      or is_appearance_deleted(structure, outline, it.out_of)
    :collapse(it) => is_appearance_deleted(structure, outline, it.appearance)
    :rewrite(it) => is_item_deleted(structure, outline, it.item)
    :complete(it) => is_item_deleted(structure, outline, it.item)
    :convert(it) => is_item_deleted(structure, outline, it.item)
    :delete(it) => is_appearance_deleted(structure, outline, it.appearance)
      and structure.appearances.row((outline, it.appearance))?.deletion is none
    :delete_everywhere(it) => is_item_deleted(structure, outline, it.item)
      and any parent: Text { structure.has_child(parent, it.item) }
  }
}

spec fn has_item(state: State, outline: Text, id: Text) -> Bool {
  state.items.row((outline, id)) is not none
}

spec fn has_appearance(state: State, outline: Text, id: Text) -> Bool {
  state.structure.appearances.row((outline, id)) is not none
}

// Whether the outline has all that a change names, apart from a neighbor.
pub spec fn has_known_ids(state: State, outline: Text, change: Change) -> Bool {
  match change {
    :add(it) => has_item(state, outline, it.to.parent)
    :mirror(it) => has_item(state, outline, it.item) and has_item(state, outline, it.to.parent)
    :move(it) =>
      has_appearance(state, outline, it.appearance) and has_item(state, outline, it.to.parent)
    :indent(it) =>
      has_appearance(state, outline, it.appearance) and has_appearance(state, outline, it.under)
    :outdent(it) =>
      has_appearance(state, outline, it.appearance) and has_appearance(state, outline, it.out_of)
    :collapse(it) => has_appearance(state, outline, it.appearance)
    :rewrite(it) => has_item(state, outline, it.item)
    :complete(it) => has_item(state, outline, it.item)
    :convert(it) => has_item(state, outline, it.item)
    :delete(it) => has_appearance(state, outline, it.appearance)
    :delete_everywhere(it) => has_item(state, outline, it.item)
  }
}
