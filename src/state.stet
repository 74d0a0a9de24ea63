// The stored data, and the rules that every change to it follows.
import server/private_rows { Private }
import server/saved_state { Tx }
import server/store
import ./change { Target }
import ./gathered { Gathered }
import ./item { Item }
import ./removals { Removals }
import ./structure { Appearance, Structure }

// An outline's id, and the id of something in it.
pub type Key = (Text, Text)

pub data Outline { creator: Text }
pub data OutlineIndexes { creator: store.Index<Text> }

pub OutlineIndexes is store.Indexes<Text, Outline> {
  fn add_keys(edit self, _id: Text, outline: Outline) { @creator.add(outline.creator) }
}

pub type Role = owner | editor | viewer
pub data RoleIndexes { member: store.Index<Text> }

pub RoleIndexes is store.Indexes<Key, Role> {
  fn add_keys(edit self, key: Key, _role: Role) { @member.add(key.1) }
}

// This keeps a total of each outline's gathered changes.
pub data RecoveryIndexes { changes: store.Index<Text> }

pub RecoveryIndexes is store.Indexes<Key, Private<Gathered>> {
  fn add_keys(edit self, key: Key, stored: Private<Gathered>) {
    size = stored.read_for_index(@changes).sent.size()
    @changes.add_amount(key.0, size)
  }
}

pub type State {
  pub outlines: store.Table<Text, Outline, store.InMemory, OutlineIndexes> = store.Table(),
  pub roles: store.Table<Key, Role, store.InMemory, RoleIndexes> = store.Table(),

  // An outline's root is the item that has the outline's own id. Its text is the title.
  pub items: store.Table<Key, Private<Item>> = store.Table(),
  pub structure: Structure = Structure.new(),
  pub recovery: store.Table<Key, Private<Gathered>, store.InMemory, RecoveryIndexes> =
    store.Table(),
  pub removals: store.Table<Text, Removals> = store.Table(),

  // The most rows that these tables have held, which src/room.stet keeps.
  pub most_rows: Int = 0,
}

pub State is store.Tables

// These two let a claim look inside a row. Code has to go through src/access.stet.
pub spec fn State.item_at(self, key: Key) -> Item? {
  stored = try @items.row(key)
  stored.read(private_rows.read_as(stored.owner))
}

pub spec fn State.entry_at(self, key: Key) -> Gathered? {
  stored = try @recovery.row(key)
  stored.read(private_rows.read_as(stored.owner))
}

pub spec fn State.is_stored(self, outline: Text, target: Target) -> Bool {
  match target {
    :item(id) => @items.row((outline, id)) is not none
    :appearance(id) => @structure.appearances.row((outline, id)) is not none
  }
}

pub spec fn State.knows_as_removed(self, outline: Text, target: Target) -> Bool {
  @removals.row(outline) is some(removals) and removals.ids.has(target)
}

// Whether every appearance, even one in the trash, joins two items that its outline has.
pub spec fn State.has_no_loose_end(self) -> Bool {
  every key: Key {
    if @structure.appearances.row(key) is some(row) {
      @items.row((key.0, row.parent)) is not none and @items.row((key.0, row.item)) is not none
    }
  }
}

// Whether all that was live still exists, if its outline does.
spec fn keeps_whats_live(before: State, after: State) -> Bool {
  every key: Key {
    if after.outlines.row(key.0) is not none {
      (if before.structure.is_live(key) { after.structure.appearances.row(key) is not none })
        and if before.structure.contains(key.0, key.1) and before.items.row(key) is not none {
          after.items.row(key) is not none
        }
    }
  }
}

// Whether that item is stored, but no path leads to it from its outline's root.
pub spec fn State.has_deleted_item(self, outline: Text, id: Text) -> Bool {
  @items.row((outline, id)) is not none and not @structure.contains(outline, id)
}

// Whether nothing that was deleted has been edited. It may have been restored, or removed for good.
pub spec fn edits_nothing_deleted(before: State, after: State) -> Bool {
  every key: Key {
    (if before.has_deleted_item(key.0, key.1) {
      after.items.row(key) is none or identical(after.items.row(key), before.items.row(key))
    }) and if after.structure.appearances.row(key) is some(row) { may_be_saved(before, key, row) }
  }
}

// Whether saving `row` as the appearance at `key` would edit nothing that's deleted.
spec fn may_be_saved(before: State, key: Key, row: Appearance) -> Bool {
  has_deleted_parent = before.has_deleted_item(key.0, row.parent)
  has_deleted_item = before.has_deleted_item(key.0, row.item)

  // Nothing is added to a deleted branch or moved into one, and a deleted item isn't mirrored.
  was = before.structure.appearances.row(key)
    else return not has_deleted_parent and not has_deleted_item
  if before.structure.is_live(key) {
    return not has_deleted_parent and (row.item == was.item or not has_deleted_item)
  }

  // A restore chooses a place, and changes nothing else.
  if was.deletion is not none and row.deletion is none {
    return row == Appearance { ..was, parent: row.parent, position: row.position, deletion: none }
      and (row.parent == was.parent or not has_deleted_parent)
  }

  // Otherwise it may only be renumbered to make room for a live sibling, or go to the trash with
  // its item's other appearances. src/effects.stet says when a change may do that.
  row == Appearance { ..was, position: row.position, deletion: was.deletion else row.deletion }
    and (row.position == was.position or not has_deleted_parent)
}

// Whether all that a waiting entry names still exists, if it did before.
spec fn keeps_whats_named(before: State, after: State) -> Bool {
  every key: Key {
    every target: Target {
      if after.entry_at(key) is some(entry)
          and entry.sent.names(target)
          and before.is_stored(key.0, target) {
        after.is_stored(key.0, target)
      }
    }
  }
}

// Whether the ids that an outline starts to remember as removed are just those that it has lost.
spec fn remembers_whats_removed(before: State, after: State) -> Bool {
  every outline: Text {
    every target: Target {
      if before.is_stored(outline, target) and not after.is_stored(outline, target) {
        after.knows_as_removed(outline, target) or after.outlines.row(outline) is none
      } else {
        before.knows_as_removed(outline, target) or not after.knows_as_removed(outline, target)
      }
    }
  }
}

// Whether an outline that was removed has taken all its rows with it.
spec fn removes_outlines_whole(before: State, after: State) -> Bool {
  every key: Key {
    if before.outlines.row(key.0) is not none and after.outlines.row(key.0) is none {
      after.roles.row(key) is none
        and after.items.row(key) is none
        and after.structure.appearances.row(key) is none
        and after.recovery.row(key) is none
        and after.removals.row(key.0) is none
    }
  }
}

pub proof fn new_state_is_sound() {
  claim State {}.structure.has_no_loop()
  claim State {}.has_no_loose_end()
}

pub const database = saved_state.Database<State>.new()

pub State is saved_state.Stored {
  keeps_members = true

  // This runs after every change. If a rule is broken, nothing is saved.
  fn rules(before: State, after: State, edit tx: Tx) {
    // A new table won't compile until it's listed here.
    State {
      outlines: _,
      roles: _,
      items: _,
      structure: _,
      recovery: _,
      removals: _,
      most_rows: _,
    } = after

    guard_permissions(before, after, edit tx)
    guard_contents(before, after, edit tx)
    guard_quotas(before, after, edit tx)

    // These hold for every route, including any that's added later.
    if not tx.skips_proof {
      proved require if before.structure.has_no_loop() { after.structure.has_no_loop() }
      proved require if before.has_no_loose_end() { after.has_no_loose_end() }
      proved require keeps_whats_live(before, after)
      proved require edits_nothing_deleted(before, after)
      proved require keeps_whats_named(before, after)
      proved require remembers_whats_removed(before, after)
      proved require removes_outlines_whole(before, after)
    }
  }
}

// The role that someone has for a change. Whoever starts an outline acts as its owner.
fn acting_role(before: State, outline: Str, member: Str) -> Role? {
  if before.outlines.has(outline) { before.roles.get((outline, member)) } else { :owner }
}

fn guard_permissions(before: State, after: State, edit tx: Tx) {
  is_by_owner = after.outlines.all_changes(before.outlines, (outline, _, _) => {
    acting_role(before, outline, tx.user_id) == :owner
  })
    and after.roles.all_changes(before.roles, ((outline, member), _, role) => {
      is_leaving = member == tx.user_id and role is none
      is_leaving or acting_role(before, outline, tx.user_id) == :owner
    })

  kept_team = tx.keeps_rule("only an owner changes the team or removes the outline", is_by_owner)
  proved require kept_team

  is_by_editor = after.items.all_changes(before.items, ((outline, _), _, _) => {
    acting_role(before, outline, tx.user_id) is some(:owner | :editor)
  })
    and after.structure.appearances.all_changes(
      before.structure.appearances,
      ((outline, _), _, _) => {
        acting_role(before, outline, tx.user_id) is some(:owner | :editor)
      },
    )
  tx.guard_rule("only an editor or an owner changes an outline", is_by_editor)

  is_undone_by_owner = after.structure.appearances.all_changes(
    before.structure.appearances,
    ((outline, _), old_row, row) => {
      is_restored = old_row?.deletion is not none and row?.deletion is none
      not (is_restored or row is none) or acting_role(before, outline, tx.user_id) == :owner
    },
  )
  tx.guard_rule("only an owner restores an appearance or removes it for good", is_undone_by_owner)

  is_recorded_by_owner = after.removals.all_changes(before.removals, (outline, _, _) => {
    acting_role(before, outline, tx.user_id) == :owner
  })

  tx.guard_rule("only an owner changes which ids are known as removed", is_recorded_by_owner)

  is_kept_for_owner = after.recovery.all_changes(before.recovery, ((outline, _), old_row, row) => {
    role = acting_role(before, outline, tx.user_id)
    if old_row is none { role is some(:owner | :editor) } else { row is none and role == :owner }
  })

  kept_recovery =
    tx.keeps_rule("an editor's gathered change stays until an owner removes it", is_kept_for_owner)
  proved require kept_recovery

  has_owner = after.roles.all_changes(before.roles, ((outline, _), old_role, _) => {
    old_role != :owner
      or not after.outlines.has(outline)
      or after.roles.all().under(outline).values().has(:owner)
  })

  tx.guard_rule("an outline has an owner", has_owner, message: "An outline needs an owner.")
}

fn guard_contents(before: State, after: State, edit tx: Tx) {
  // These outlines have lost an item. They're noted on the way, since each pass over a large change
  // holds up the other writers.
  var shrunk = Set<Text>()
  is_filed_right = after.items.all_changes(before.items, ((outline, _), _, row) => {
    if row is none { shrunk.add(outline) }
    row is none or row?.owner == outline
  })
    and after.recovery.all_changes(before.recovery, ((outline, _), _, row) => {
      row is none or row?.owner == outline
    })

  kept_filing = tx.keeps_rule("a row belongs to the outline that it's in", is_filed_right)
  proved require kept_filing

  joins_own_items = after.structure.appearances.all_changes(
    before.structure.appearances,
    ((outline, _), _, row) => {
      appearance = row else return true
      after.has_both_ends(outline, appearance)
    },
  )
  tx.guard_rule("an appearance joins two items of its own outline", joins_own_items)

  keeps_named_items = shrunk.all(outline => {
    after.structure.appearances.all()
      .under(outline)
      .values()
      .all(it => after.has_both_ends(outline, it))
  })

  tx.guard_rule("an item stays while an appearance names it", keeps_named_items)
}

fn State.has_both_ends(self, outline: Str, appearance: Appearance) -> Bool {
  @items.has((outline, appearance.parent)) and @items.has((outline, appearance.item))
}

fn guard_quotas(before: State, after: State, edit tx: Tx) {
  tx.guard_rule(
    "a member has started at most 100 outlines",
    after.outlines.count_by(it => it.creator, tx.user_id) <= 100,
    message: "You have started too many outlines.",
  )

  team_fits = after.roles.all_changes(before.roles, ((outline, _), _, _) => {
    after.roles.count_under(outline) <= 1_000
  })

  tx.guard_rule("a team has at most 1,000 members", team_fits, message: "The team is full.")

  outline_fits = after.structure.appearances.all_changes(
    before.structure.appearances,
    ((outline, _), old_row, _) => {
      old_row is not none or after.structure.appearances.count_under(outline) <= 10_000
    },
  )
  tx.guard_rule(
    "an outline has at most 10,000 appearances",
    outline_fits,
    message: "The outline is full.",
  )

  recovery_fits = after.recovery.all_changes(before.recovery, ((outline, _), _, _) => {
    after.recovery.sum_by(it => it.changes, outline) <= 10_000
  })

  tx.guard_rule(
    "a recovery list has at most 10,000 changes",
    recovery_fits,
    message: "The recovery list is full.",
  )
}
