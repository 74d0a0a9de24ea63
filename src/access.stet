// Who may do what. Handlers look inside rows only through these functions, and don't test the
// caller themselves.
import error
import server/private_rows { Private, Reader }
import ./item { Item }
import ./state { Key, Role, State }
import ./structure { Appearance }

pub type Action = view | change | manage

table may(role: Role, action: Action) -> Bool {
  :owner  | _       => true
  :editor | :change => true
  _       | :view   => true
  _       | _       => false
}

// A member who has been let in to one outline.
pub check Visit { reader: Reader }

// Someone who isn't on the team gets 404, as if the outline didn't exist.
pub fn enter(state: State, member: Str, outline: Str, action: Action) -> Visit {
  claim succeeds == (state.roles.get((outline, member)) is some(held) and may(held, action))
  claim if succeeds { result.reader.owner == outline }

  // These don't rest on `may`, so they'd catch a slip in its table.
  claim match state.roles.get((outline, member)) {
    none => fails error.Error { status: 404, .. }
    some(:viewer) => succeeds == (action == :view)
    some(:editor) => succeeds == (action != :manage)
    some(:owner) => succeeds
  }

  role = error.found(state.roles.get((outline, member)))
  if not may(role, action) {
    fail error.forbidden("Your role doesn't allow that.", code: "not_allowed")
  }

  Visit { reader: private_rows.read_as(outline) }
}

// Anyone may leave a team, but it takes an owner to remove someone else.
pub fn action_to_remove(remover: Str, member: Str) -> Action {
  if member == remover { :view } else { :manage }
}

pub fn Visit.outline(self) -> Str { @reader.owner }

// The root item has the outline's own id.
pub fn Visit.root(self) -> Str { @outline() }

pub fn Visit.key(self, id: Str) -> Key { (@outline(), id) }

// Opens a row that was found under the outline's id.
pub fn Visit.open<T: Copy + Owned>(self, stored: Private<T>) -> T {
  stored.read(@reader) else panic("a row belongs to the outline that it's in")
}

// Another outline's item gets 404.
pub fn Visit.item(self, state: State, id: Str) -> Item {
  @open(error.found(state.items.get(@key(id))))
}

pub fn Visit.appearance(self, state: State, id: Str) -> Appearance {
  error.found(state.structure.appearances.get(@key(id)))
}

// Whether this request has found `item` in an outline that it was let in to: as its root, by its
// id, or as the parent of an appearance.
pub spec fn has_found(item: Text) -> Bool {
  enter(outline: item) returned _
    or Visit.item(id: item) returned _
    or any Visit.appearance(_) returned found { found.parent == item }
}
