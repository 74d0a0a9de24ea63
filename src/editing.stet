// Applies an editor's change to the shared item, or to the one appearance.
import error
import json { Json }
import server/http { Request, Response, SignedIn }
import server/private_rows { Private }
import server/saved_state { Tx }
import server/verbs { Verbs }
import ./access { Visit }
import ./change { Add, Change, Collapse, Complete, Convert, Indent, Outdent, Place, Rewrite }
import ./effects
import ./gathered { Gathered, Sent }
import ./item { Delivery, Item, direct }
import ./room
import ./state { edits_nothing_deleted, Key, State }
import ./structure { Appearance, Deletion, Spot }
import ./targets
import ./team

pub fn add_routes(edit router: http.Router<Text>) {
  router.write("POST /outlines/:outline/changes", submit)
}

fn submit(caller: SignedIn<Text>, request: Request, outline: Str, change: Change) -> Response {
  room.write(request, caller, (state, tx) => {
    claim effects.is_as_asked(old state, state, outline, change, direct)

    visit = access.enter(state, tx.user_id, outline, :change)
    match apply_or_gather(edit state, edit tx, visit, change) {
      :applied(applied) => http.json_of(200, applied)
      :gathered(recovery) => http.json_of(202, Receipt { recovery })
    }
  })
}

pub data Receipt { recovery: Text }
pub Receipt is Json

// `gathered` has the id of the change's entry in the recovery list.
pub type Outcome = applied(Applied) | gathered(Text)

pub fn apply_or_gather(edit state: State, edit tx: Tx, visit: Visit, change: Change) -> Outcome {
  spec is_late = targets.is_too_late(old state, visit.outline(), change)

  // A change is gathered exactly when it's about something deleted.
  claim if succeeds { (result is :gathered(_)) == is_late }
  claim if is_late {
    succeeds == targets.has_known_ids(old state, visit.outline(), change)
  }

  // Applying one does just what it asks.
  claim effects.is_as_asked(old state, state, visit.outline(), change, direct)
  claim if succeeds and not is_late and change is :delete(it) {
    effects.is_one_deletion(old state, state, visit.key(it.appearance))
  }

  // A change that's gathered is kept whole, in an entry of its own, and nothing else changes.
  claim if succeeds and result is :gathered(id) {
    effects.is_one_entry(old state, state, visit.key(id), :change(change))
  }

  if not targets.has_deleted_target(state, visit, change) {
    return :applied(apply(edit state, edit tx, visit, change, direct))
  }

  :gathered(gather(edit state, edit tx, visit, :change(change)))
}

// Adds an entry to the recovery list, and returns its id.
pub fn gather(edit state: State, edit tx: Tx, visit: Visit, take sent: Sent) -> Text {
  id = tx.new_id()
  entry = Gathered { by: team.name_of(tx.members, tx.user_id), at: tx.now, sent }
  state.recovery.insert(visit.key(id), Private(visit.outline(), entry))
  id
}

// What a change was applied to.
pub data Applied { item: Text, appearance: Text? = none, text_version: Int? = none }
pub Applied is Json

pub fn apply(
  edit state: State,
  edit tx: Tx,
  visit: Visit,
  change: Change,
  delivery: Delivery,
) -> Applied {
  proved require not targets.is_too_late(state, visit.outline(), change)
  spec outline = visit.outline()

  // It does nothing that the change doesn't ask for, even if it's refused.
  claim effects.is_as_asked(old state, state, outline, change, delivery)
  claim effects.keeps_to_its_part(old state, state, outline, change)
  claim if succeeds {
    effects.edits_only_its_rows(old state, state, outline, change)
  }

  // It does what the change asks for, and says so.
  claim if effects.must_succeed(old state, outline, change, delivery) { succeeds }
  claim if succeeds { effects.takes_effect(old state, state, outline, change) }
  claim if succeeds { effects.names_new_line(old state, outline, change, result) }
  claim if succeeds {
    effects.tells_only_own_version(state, outline, change, result)
  }

  match change {
    :add(it) => add(edit state, edit tx, visit, it)
    :mirror(it) => add_appearance(edit state, edit tx, visit, it.item, it.to)
    :move(it) => move(edit state, visit, it.appearance, it.to.parent, it.to.spot())
    :indent(it) => indent(edit state, visit, it)
    :outdent(it) => outdent(edit state, visit, it)
    :collapse(it) => collapse(edit state, visit, it)
    :rewrite(it) => rewrite(edit state, visit, it, delivery)
    :complete(it) => complete(edit state, visit, it)
    :convert(it) => convert(edit state, visit, it)
    :delete(it) => delete(edit state, edit tx, visit, it.appearance)
    :delete_everywhere(it) => delete_everywhere(edit state, edit tx, visit, it.item)
  }
}

// ## Changes to appearances

fn add(edit state: State, edit tx: Tx, visit: Visit, change: Add) -> Applied {
  item = tx.new_id()
  new = Item { text: change.text, status: if change.task { :open } else { :heading } }
  state.items.insert(visit.key(item), Private(visit.outline(), new))
  add_appearance(edit state, edit tx, visit, item, change.to)
}

fn add_appearance(edit state: State, edit tx: Tx, visit: Visit, item: Str, to: Place) -> Applied {
  id = tx.new_id()

  // The proofs need to know that `place` won't replace an appearance.
  if state.structure.appearances.has(visit.key(id)) { panic("a new id is unused") }

  _ = visit.item(state, item)
  _ = visit.item(state, to.parent)
  state.structure.place(visit.key(id), Appearance { parent: to.parent, item }, to.spot())
  Applied { item, appearance: id }
}

fn move(edit state: State, visit: Visit, id: Str, parent: Str, spot: Spot) -> Applied {
  proved require state.structure.is_live(visit.key(id))
  proved require state.structure.contains(visit.outline(), parent)
  claim if succeeds { edits_nothing_deleted(old state, state) }

  appearance = visit.appearance(state, id)
  _ = visit.item(state, parent)
  state.structure.place(visit.key(id), Appearance { ..appearance, parent }, spot)
  Applied { item: appearance.item, appearance: id }
}

fn indent(edit state: State, visit: Visit, change: Indent) -> Applied {
  proved require not targets.is_too_late(state, visit.outline(), :indent(change))

  above = visit.appearance(state, change.under)
  proof structure.contains_child(state.structure, visit.outline(), above.parent, above.item)
  move(edit state, visit, change.appearance, above.item, :last)
}

fn outdent(edit state: State, visit: Visit, change: Outdent) -> Applied {
  proved require not targets.is_too_late(state, visit.outline(), :outdent(change))

  around = visit.appearance(state, change.out_of)
  move(edit state, visit, change.appearance, around.parent, :after(change.out_of))
}

fn collapse(edit state: State, visit: Visit, change: Collapse) -> Applied {
  item = visit.appearance(state, change.appearance).item
  state.structure.set_collapsed(visit.key(change.appearance), change.collapsed)
  Applied { item, appearance: change.appearance }
}

fn delete(edit state: State, edit tx: Tx, visit: Visit, appearance: Str) -> Applied {
  item = visit.appearance(state, appearance).item
  state.structure.delete(visit.key(appearance), new_deletion(edit tx))
  Applied { item, appearance }
}

fn delete_everywhere(edit state: State, edit tx: Tx, visit: Visit, item: Str) -> Applied {
  _ = visit.item(state, item)
  if item == visit.root() {
    fail error.conflict("The root can't be deleted.", code: "is_root")
  }

  deletion = new_deletion(edit tx)
  keys = state.structure.appearances_of(item)
  for done, key in keys {
    // Each of its appearances that isn't in the trash is still to come.
    invariant every each: Key {
      if state.structure.appearances.row(each) is some(row)
          and row.item == item
          and row.deletion is none {
        any i in done..keys.size { keys[i] == each }
      }
    }

    state.structure.delete(key, deletion)
  }

  Applied { item }
}

fn new_deletion(edit tx: Tx) -> Deletion {
  Deletion { by: team.name_of(tx.members, tx.user_id), at: tx.now, id: tx.new_id() }
}

// ## Changes to the shared item

fn rewrite(edit state: State, visit: Visit, change: Rewrite, delivery: Delivery) -> Applied {
  Rewrite { item, text, text_version } = change
  rewritten = edit_item(edit state, visit, item, it => it.rewrite(text, text_version, delivery))
  Applied { item, text_version: rewritten.text_version }
}

fn complete(edit state: State, visit: Visit, change: Complete) -> Applied {
  _ = edit_item(edit state, visit, change.item, it => it.set_done(change.done))
  Applied { item: change.item }
}

fn convert(edit state: State, visit: Visit, change: Convert) -> Applied {
  _ = edit_item(edit state, visit, change.item, it => it.convert(change.task))
  Applied { item: change.item }
}

// Returns the item as it's now stored.
fn edit_item<E>(
  edit state: State,
  visit: Visit,
  id: Str,
  make_edit: fn(edit Item) fails E,
) -> Item {
  var item = visit.item(state, id)
  make_edit(edit item)
  state.items.put(visit.key(id), Private(visit.outline(), item))
  item
}
