// Applies an editor's change to the shared item, or to the one appearance.
import error
import json { Json }
import server/http { Request, Response, SignedIn }
import server/private_rows { Private }
import server/saved_state { Tx }
import server/verbs { Verbs }
import ./access { Visit }
import ./change {
  Add, Change, Collapse, Complete, Convert, Delete, DeleteEverywhere, Indent, Mirror, Move, Outdent,
  Place, Rewrite,
}
import ./effects
import ./gathered { Gathered, Sent }
import ./item { Delivery, Item, direct }
import ./room
import ./state { edits_nothing_deleted, Key, State }
import ./structure { Appearance, Deletion, Spot }
import ./targets
import ./team

pub fn add_routes(edit router: http.Router<Text>) {
  router.write("POST /outlines/:outline/changes", submit)
}

fn submit(caller: SignedIn<Text>, request: Request, outline: Str, change: Change) -> Response {
  room.write(request, caller, (state, tx) => {
    claim effects.is_as_asked(old state, state, outline, change, direct)

    visit = access.enter(state, tx.user_id, outline, :change)
    match apply_or_gather(edit state, edit tx, visit, change) {
      :applied(applied) => http.json_of(200, applied)
      :gathered(recovery) => http.json_of(202, Receipt { recovery })
    }
  })
}

pub data Receipt { recovery: Text }
pub Receipt is Json

// `gathered` has the id of the change's entry in the recovery list.
pub type Outcome = applied(Applied) | gathered(Text)

pub fn apply_or_gather(edit state: State, edit tx: Tx, visit: Visit, change: Change) -> Outcome {
  spec is_late = targets.is_too_late(old state, visit.outline(), change)

  // A change is gathered exactly when it's about something deleted.
  claim if succeeds { (result is :gathered(_)) == is_late }
  claim if is_late {
    succeeds == targets.has_known_ids(old state, visit.outline(), change)
  }

  // Applying one does just what it asks.
  claim effects.is_as_asked(old state, state, visit.outline(), change, direct)
  claim if succeeds and not is_late and change is :delete(it) {
    effects.is_one_deletion(old state, state, visit.key(it.appearance))
  }

  // A change that's gathered is kept whole, in an entry of its own, and nothing else changes.
  claim if succeeds and result is :gathered(id) {
    effects.is_one_entry(old state, state, visit.key(id), :change(change))
  }

  if not targets.has_deleted_target(state, visit, change) {
    return :applied(apply(edit state, edit tx, visit, change, direct))
  }

  :gathered(gather(edit state, edit tx, visit, :change(change)))
}

// Adds an entry to the recovery list, and returns its id.
pub fn gather(edit state: State, edit tx: Tx, visit: Visit, take sent: Sent) -> Text {
  id = tx.new_id()
  entry = Gathered { by: team.name_of(tx.members, tx.user_id), at: tx.now, sent }
  state.recovery.insert(visit.key(id), Private(visit.outline(), entry))
  id
}

// What a change was applied to.
pub data Applied { item: Text, appearance: Text? = none, text_version: Int? = none }
pub Applied is Json

pub fn apply(
  edit state: State,
  edit tx: Tx,
  visit: Visit,
  change: Change,
  delivery: Delivery,
) -> Applied {
  proved require not targets.is_too_late(state, visit.outline(), change)
  claim identical(state, State { ..old state, items: state.items, structure: state.structure })
  claim effects.is_as_asked(old state, state, visit.outline(), change, delivery)
  claim if succeeds { edits_nothing_deleted(old state, state) }

  // A batch's proof adds these up over its changes.
  claim if succeeds {
    effects.edits_only_its_items(old state, state, visit.outline(), change)
  }

  claim if succeeds {
    effects.edits_only_its_appearances(old state, state, visit.outline(), change)
  }

  claim if (old state).structure.has_no_loop() { state.structure.has_no_loop() }
  claim if succeeds and (old state).has_no_loose_end() { state.has_no_loose_end() }
  claim if succeeds and change is :rewrite(it) {
    state.item_at(visit.key(it.item))?.text == it.text
  }

  claim if succeeds and change is :add(_) { (old state).items.row(visit.key(result.item)) is none }
  claim if succeeds and change is :mirror(it) { result.item == it.item }
  claim if succeeds and change is :add(_) | :mirror(_) {
    result.appearance is some(id) and (old state).structure.appearances.row(visit.key(id)) is none
  }

  // A deletion of any appearance that the outline has succeeds, and does nothing else.
  claim if change is :delete(it)
      and (old state).structure.appearances.row(visit.key(it.appearance)) is not none {
    succeeds and effects.is_one_deletion(old state, state, visit.key(it.appearance))
  }

  // Deleting an item everywhere leaves it under no parent.
  claim if succeeds and change is :delete_everywhere(it) {
    every parent: Text { not state.structure.has_child(parent, it.item) }
  }

  // A rewrite succeeds if it's from the latest copy, or is a follow-up.
  claim if change is :rewrite(it)
      and (old state).item_at(visit.key(it.item)) is some(item)
      and item.may_be_replaced(it.text_version, delivery) {
    succeeds and state.item_at(visit.key(it.item))?.text == it.text
  }

  // Completing or reopening a task takes effect, and no status changes unless a change asks for it.
  claim if succeeds and change is :complete(it) {
    state.item_at(visit.key(it.item))?.status == if it.done { :done } else { :open }
  }

  claim every key: Key {
    if effects.has_new_status(old state, state, key) {
      effects.asks_for_status(visit.outline(), change, key)
    }
  }

  // A version lets its holder replace a text, so it's only told to someone who has that text.
  claim if succeeds and result.text_version is some(version) {
    change is :rewrite(it)
      and state.item_at(visit.key(result.item)) is some(item)
      and item.text == it.text
      and item.text_version == version
  }

  // A change is to the shared item or to its appearances, and only `add` is to both.
  claim match change {
    :add(_) => true
    :rewrite(_) | :complete(_) | :convert(_) => identical(state.structure, old state.structure)
    else => identical(state.items, old state.items)
  }

  match change {
    :add(Add { text, to, task }) => {
      item = tx.new_id()
      new = Item { text, status: if task { :open } else { :heading } }
      state.items.insert(visit.key(item), Private(visit.outline(), new))
      show(edit state, visit, tx.new_id(), item, to)
    }
    :mirror(Mirror { item, to }) => show(edit state, visit, tx.new_id(), item, to)
    :move(Move { appearance, to }) => move(edit state, visit, appearance, to.parent, to.spot())
    :indent(Indent { appearance, under }) => {
      above = visit.appearance(state, under)
      proof structure.contains_child(state.structure, visit.outline(), above.parent, above.item)
      move(edit state, visit, appearance, above.item, :last)
    }
    :outdent(Outdent { appearance, out_of }) => {
      move(edit state, visit, appearance, visit.appearance(state, out_of).parent, :after(out_of))
    }
    :collapse(Collapse { appearance, collapsed }) => {
      item = visit.appearance(state, appearance).item
      state.structure.set_collapsed(visit.key(appearance), collapsed)
      Applied { item, appearance }
    }
    :rewrite(Rewrite { item, text, text_version }) => {
      rewritten = edit_item(edit state, visit, item, it => it.rewrite(text, text_version, delivery))
      Applied { item, text_version: rewritten.text_version }
    }
    :complete(Complete { item, done }) => {
      _ = edit_item(edit state, visit, item, it => it.set_done(done))
      Applied { item }
    }
    :convert(Convert { item, task }) => {
      _ = edit_item(edit state, visit, item, it => it.convert(task))
      Applied { item }
    }
    :delete(Delete { appearance }) => {
      item = visit.appearance(state, appearance).item
      state.structure.delete(visit.key(appearance), new_deletion(edit tx))
      Applied { item, appearance }
    }
    :delete_everywhere(DeleteEverywhere { item }) => {
      _ = visit.item(state, item)
      if item == visit.root() {
        fail error.conflict("The root can't be deleted.", code: "is_root")
      }

      deletion = new_deletion(edit tx)
      keys = state.structure.appearances_of(item)
      for done, key in keys {
        // Each of its appearances that isn't in the trash is still to come.
        invariant every each: Key {
          if state.structure.appearances.row(each) is some(row)
              and row.item == item
              and row.deletion is none {
            any i in done..keys.size { keys[i] == each }
          }
        }

        state.structure.delete(key, deletion)
      }

      Applied { item }
    }
  }
}

fn new_deletion(edit tx: Tx) -> Deletion {
  Deletion { by: team.name_of(tx.members, tx.user_id), at: tx.now, id: tx.new_id() }
}

// Gives an item a new appearance.
fn show(edit state: State, visit: Visit, id: Str, item: Str, to: Place) -> Applied {
  require not state.structure.appearances.has(visit.key(id))

  _ = visit.item(state, item)
  _ = visit.item(state, to.parent)
  state.structure.place(visit.key(id), Appearance { parent: to.parent, item }, to.spot())
  Applied { item, appearance: id }
}

fn move(edit state: State, visit: Visit, id: Str, parent: Str, spot: Spot) -> Applied {
  proved require state.structure.is_live(visit.key(id))
  proved require state.structure.contains(visit.outline(), parent)
  claim if succeeds { edits_nothing_deleted(old state, state) }

  appearance = visit.appearance(state, id)
  _ = visit.item(state, parent)
  state.structure.place(visit.key(id), Appearance { ..appearance, parent }, spot)
  Applied { item: appearance.item, appearance: id }
}

// Returns the item as it's now stored.
fn edit_item<E>(
  edit state: State,
  visit: Visit,
  id: Str,
  make_edit: fn(edit Item) fails E,
) -> Item {
  var item = visit.item(state, id)
  make_edit(edit item)
  state.items.put(visit.key(id), Private(visit.outline(), item))
  item
}
