// The lemma that src/sweep.stet's claims rest on.
part of sweep

// Nothing goes that's live, or that an appearance which stays has as its item.
proof fn leaves_whats_needed(state: State, outline: Text, scope: Scope) {
  require covers_only_trash(state, outline, scope)
  claim every item: Text {
    if state.structure.contains(outline, item) { item_stays(state, outline, scope, item) }
  }

  claim every key: Key {
    if key.0 == outline
        and appearance_stays(state, scope, key)
        and state.structure.appearances.row(key) is some(row) {
      item_stays(state, outline, scope, row.item)
    }
  } by {
    if state.structure.appearances.row(key) is some(row) {
      structure.contains_child(state.structure, outline, row.parent, row.item)
      if scope is :branch(top) {
        structure.contains_child_through_trash(
          state.structure,
          outline,
          row.parent,
          row.item,
          (outline, top),
        )
      }
    }
  }

  if scope is :branch(top) {
    structure.live_items_need_no_trash(state.structure, outline, (outline, top))
  }
}
