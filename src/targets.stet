// Whether what a change is about has been deleted. An item is deleted when no path leads to it from
// the root, and an appearance is deleted if it's in the trash, or under a deleted item.
import ./access { Visit }
import ./change { Change }
import ./state { State }

// An id that the outline doesn't have gets 404, even if the change's other id is deleted.
pub fn has_deleted_target(state: State, visit: Visit, change: Change) -> Bool {
  targets(state, visit, change).count(target => is_deleted(state, visit, target)) > 0
}

pub type Target = item(Text) | appearance(Text)

// The neighbor in `before` or `after` isn't a target, since a change still makes sense without it.
// Nor is what a deletion finds in the trash already, since nothing is left to do.
fn targets(state: State, visit: Visit, change: Change) -> List<Target> {
  match change {
    :add(add) => [:item(add.to.parent)]
    :mirror(mirror) => [:item(mirror.item), :item(mirror.to.parent)]
    :move(move) => [:appearance(move.appearance), :item(move.to.parent)]
    :indent(indent) => [:appearance(indent.appearance), :appearance(indent.under)]
    :outdent(outdent) => [:appearance(outdent.appearance), :appearance(outdent.out_of)]
    :collapse(collapse) => [:appearance(collapse.appearance)]
    :rewrite(rewrite) => [:item(rewrite.item)]
    :complete(complete) => [:item(complete.item)]
    :convert(convert) => [:item(convert.item)]
    :delete(delete) => {
      if visit.appearance(state, delete.appearance).is_in_trash() { return [] }
      [:appearance(delete.appearance)]
    }
    :delete_everywhere(delete) => {
      if state.structure.appearances_of(delete.item).is_empty() { return [] }
      [:item(delete.item)]
    }
  }
}

pub fn is_deleted(state: State, visit: Visit, target: Target) -> Bool {
  match target {
    :item(id) => {
      _ = visit.item(state, id)
      not state.structure.is_within(id, visit.root())
    }
    :appearance(id) => {
      appearance = visit.appearance(state, id)
      appearance.is_in_trash() or not state.structure.is_within(appearance.parent, visit.root())
    }
  }
}
