// Where items appear. Each appearance puts one item under one parent item, so everything under an
// item comes with it wherever it appears.
part proofs/structure

import error
import graph
import server/store
import ./state { Key }

// `by` is the name of whoever deleted it. A later deletion has a greater `id`, though its `at` may
// be the same or earlier. Those saved without an id are the oldest, and go by their times.
pub data Deletion { by: Text, at: Moment, id: Text = "" }

// What belongs to one appearance of an item, and not to the others.
pub data Appearance {
  parent: Text,
  item: Text,
  position: Int = 0,
  is_collapsed: Bool = false,
  deletion: Deletion? = none,
}

// A deleted appearance keeps its position and all that's under it, so that it can be restored.
pub fn Appearance.is_in_trash(self) -> Bool { @deletion is not none }

pub data AppearanceIndexes {
  order: store.Index<(Text, Int)>,
  item: store.Index<Text>,
  trash: store.Index<(Text, Text, Moment)>,
}

pub AppearanceIndexes is store.Indexes<Key, Appearance> {
  fn add_keys(edit self, key: Key, appearance: Appearance) {
    @order.add((appearance.parent, appearance.position))
    if appearance.deletion is some(deletion) {
      @trash.add((key.0, deletion.id, deletion.at))
    } else {
      @item.add(appearance.item)
    }
  }
}

pub type Structure {
  pub readonly appearances: store.Table<Key, Appearance, store.InMemory, AppearanceIndexes> =
    store.Table(),
}

pub Structure is store.Tables { may edit }

pub fn Structure.new() -> Structure {
  claim result.has_no_loop()

  Structure {}
}

// ## The terms that the claims use

// A path never goes through an appearance that's in the trash, unless a name says `through_trash`.

pub spec fn Structure.has_child(self, parent: Text, child: Text) -> Bool {
  any key: Key {
    @appearances.row(key) is some(row)
      and row.deletion is none
      and row.parent == parent
      and row.item == child
  }
}

// Whether `children` are stored appearances under `parent`, with none of its items left out.
pub spec fn Structure.has_children(self, parent: Text, children: [(Key, Appearance)]) -> Bool {
  are_stored = every (key, child) in children {
    @appearances.row(key) == child and child.parent == parent and child.deletion is none
  }

  are_stored and every item: Text {
    @has_child(parent, item) == any (_, child) in children { child.item == item }
  }
}

// Whether `item` is `top`, or is at most that many levels below it.
pub spec fn Structure.leads_to(self, top: Text, item: Text, levels: Int) -> Bool {
  decreases levels

  item == top
    or (levels > 0 and any parent: Text {
      @has_child(parent, item) and @leads_to(top, parent, levels - 1)
    })
}

pub spec data Levels { count: Int }

// Whether `item` is `top`, or is below it at any depth.
pub spec fn Structure.contains(self, top: Text, item: Text) -> Bool {
  any levels: Levels { @leads_to(top, item, levels.count) }
}

pub spec fn Structure.is_below(self, top: Text, item: Text) -> Bool {
  item != top and @contains(top, item)
}

// Whether the appearance at `key` can be reached from its outline's root.
pub spec fn Structure.is_live(self, key: Key) -> Bool {
  @appearances.row(key) is some(row) and row.deletion is none and @contains(key.0, row.parent)
}

// Whether the appearance at `key` is directly under that item, even if it's in the trash.
pub spec fn Structure.is_under(self, key: Key, outline: Text, parent: Text) -> Bool {
  key.0 == outline and @appearances.row(key)?.parent == parent
}

// Whether an appearance other than `without` puts `child` under `parent`, even from the trash.
pub spec fn Structure.has_child_through_trash(
  self,
  parent: Text,
  child: Text,
  without: Key,
) -> Bool {
  any key: Key {
    key != without
      and @appearances.row(key) is some(row)
      and row.parent == parent
      and row.item == child
  }
}

pub spec fn Structure.leads_to_through_trash(
  self,
  top: Text,
  item: Text,
  without: Key,
  levels: Int,
) -> Bool {
  decreases levels

  item == top
    or (levels > 0 and any parent: Text {
      @has_child_through_trash(parent, item, without)
        and @leads_to_through_trash(top, parent, without, levels - 1)
    })
}

// Whether `item` is `top`, or is below it by a path that doesn't go through `without`.
pub spec fn Structure.contains_through_trash(self, top: Text, item: Text, without: Key) -> Bool {
  any levels: Levels { @leads_to_through_trash(top, item, without, levels.count) }
}

// Whether no branch is inside itself.
pub spec fn Structure.has_no_loop(self) -> Bool {
  opaque
  every parent: Text {
    every child: Text { not (@has_child(parent, child) and @contains(child, parent)) }
  }
}

// Whether a row is as it was, though it may have been renumbered to make room for a sibling.
pub spec fn is_at_most_renumbered(was: Appearance?, now: Appearance?) -> Bool {
  row = now else return was is none
  was is some(old_row) and row == Appearance { ..old_row, position: row.position }
}

// Whether deleting the appearance `key` has left all the others whole.
pub spec fn leaves_others_whole(was: Structure, now: Structure, key: Key) -> Bool {
  changes_no_other = every other: Key {
    other == key or now.appearances.row(other) == was.appearances.row(other)
  }

  deleted = was.appearances.row(key) else return changes_no_other
  keeps_its_contents = every item: Text {
    if was.contains(deleted.item, item) { now.contains(deleted.item, item) }
  }

  // Wherever else the item appears, that place can still be reached from all that was above it.
  keeps_other_places = every parent: Text {
    every top: Text {
      if was.has_no_loop() and now.has_child(parent, deleted.item) and was.contains(top, parent) {
        now.contains(top, parent)
      }
    }
  }

  changes_no_other and keeps_its_contents and keeps_other_places
}

// ## Reading

// The appearances directly under an item, in order, apart from those in the trash.
pub fn Structure.children(self, parent: Str) -> List<(Key, Appearance)> {
  claim @has_children(parent, result)

  var children = @all_under(parent)
  children.retain(((_, child)) => not child.is_in_trash())
  children
}

fn Structure.all_under(self, parent: Str) -> List<(Key, Appearance)> {
  claim every (key, row) in result { @appearances.row(key) == row and row.parent == parent }
  claim every key: Key {
    if @appearances.row(key)?.parent == parent { result.map(row => row.0).has(key) }
  }

  @appearances.all_by(it => it.order).under(parent).to_list()
}

// An item's appearances, apart from those in the trash.
pub fn Structure.appearances_of(self, item: Str) -> List<Key> {
  claim every key: Key {
    result.has(key)
      == (@appearances.row(key) is some(row) and row.deletion is none and row.item == item)
  }

  claim result.is_empty() == not any parent: Text { @has_child(parent, item) }

  keys = @appearances.all_with_key(it => it.item, item).keys()
  prove if keys.first() is some(key) {
    @appearances.row(key) is some(row) and @has_child(row.parent, item)
  }

  keys
}

fn Structure.parents(self, item: Str) -> List<Text> {
  claim every parent: Text { result.has(parent) == @has_child(parent, item) }

  @appearances.all_with_key(it => it.item, item).values().map(appearance => appearance.parent)
}

// Whether `item` is `branch`, or is anywhere below it. This searches upward, since an item usually
// has far fewer items above it than a branch has below.
pub fn Structure.is_within(self, item: Text, branch: Text) -> Bool {
  claim result == @contains(branch, item)

  above = graph.reachable([item], each => @parents(each))
  prove every levels: Levels {
    if @leads_to(branch, item, levels.count) { above.has(branch) }
  } by {
    search_misses_nothing(self, above, branch, item, levels.count)
  }

  prove every at in 0..above.size { @contains(above.keys()[at], item) } by {
    search_adds_nothing(self, above.keys(), item, at)
  }

  above.has(branch)
}

// An item and all that's below it, level by level. An item's number is its position in `items`, and
// `children` has the appearances under each.
pub data Branch { items: Set<Text>, children: List<List<(Key, Appearance)>> }

pub fn Structure.branch(self, top: Text) -> Branch {
  claim every item: Text { result.items.has(item) == @contains(top, item) }
  claim result.items.keys().first() == top and is_closed(self, result.items.keys())
  claim result.children.size == result.items.size
  claim every number, item in result.items.keys() { @has_children(item, result.children[number]) }

  // The items are also the queue of those to visit.
  var items = Set.of([top]), children = List<List<(Key, Appearance)>>()
  proof has_levels(self, top, top, Levels { count: 0 })
  while children.size < items.size {
    invariant children.size <= items.size and items.keys().first() == top
    invariant every item in items { @contains(top, item) }
    invariant every number, under in children { @has_children(items.keys()[number], under) }
    invariant every under in children {
      every (_, child) in under { items.has(child.item) }
    }

    spec parent = items.keys()[children.size]
    spec earlier = items.keys()
    under = @children(items.key_at(children.size))
    prove every (_, child) in under { @contains(top, child.item) } by {
      contains_child(self, top, parent, child.item)
    }

    for done, (_, child) in under {
      invariant earlier.is_prefix_of(items.keys())
      invariant every item in items { @contains(top, item) }
      invariant every i in 0..done { items.has(under[i].1.item) }

      items.add(child.item)
    }

    children.push(under)
  }

  prove every item: Text {
    every levels: Levels {
      if @leads_to(top, item, levels.count) { items.keys().has(item) }
    }
  } by {
    descent_misses_nothing(self, items.keys(), top, item, levels.count)
  }

  Branch { items, children }
}

// `top` and the items that would still be below it without one appearance, counting what's in the
// trash. Appearances in the trash can form loops, so it isn't enough that an item has another.
pub fn Structure.items_through_trash(self, top: Text, without: Key) -> Set<Text> {
  claim every item: Text {
    result.has(item) == @contains_through_trash(top, item, without)
  }

  // The items are also the queue of those to visit.
  var found = Set.of([top]), visited = 0
  proof has_levels_through_trash(self, top, top, without, Levels { count: 0 })
  while visited < found.size {
    invariant 0 <= visited <= found.size and found.has(top)
    invariant every item in found { @contains_through_trash(top, item, without) }
    invariant every i in 0..visited {
      every child: Text {
        if @has_child_through_trash(found.keys()[i], child, without) { found.has(child) }
      }
    }

    spec parent = found.keys()[visited]
    spec earlier = found.keys()
    linked = @child_items_through_trash(found.key_at(visited), without)
    prove every child in linked { @contains_through_trash(top, child, without) } by {
      contains_child_through_trash(self, top, parent, child, without)
    }

    for done, child in linked {
      invariant earlier.is_prefix_of(found.keys())
      invariant every item in found { @contains_through_trash(top, item, without) }
      invariant every i in 0..done { found.has(linked[i]) }

      found.add(child)
    }

    visited += 1
  }

  prove every item: Text {
    every levels: Levels {
      if @leads_to_through_trash(top, item, without, levels.count) { found.has(item) }
    }
  } by {
    descent_through_trash_misses_nothing(self, found, top, item, without, levels.count)
  }

  found
}

fn Structure.child_items_through_trash(self, parent: Str, without: Key) -> List<Text> {
  claim every child: Text {
    result.has(child) == @has_child_through_trash(parent, child, without)
  }

  var links = @all_under(parent)
  links.retain(((key, _)) => key != without)
  links.map(((_, link)) => link.item)
}

// ## Changing

// A place among siblings. It names a neighbor, because an index would go stale.
pub type Spot = last | before(Text) | after(Text)

// Positions start this far apart, so that an insertion seldom has to renumber its siblings.
const spacing = 1 << 24

// The positions on either side of a spot. If the neighbor that it names is no longer under that
// parent, the spot is the last.
fn Structure.neighbors(self, outline: Str, parent: Str, spot: Spot) -> (Int?, Int?) {
  siblings = @appearances.all_by(it => it.order).under(parent)
  if spot is :before(id) | :after(id)
      and @appearances.get((outline, id)) is some(named)
      and named.parent == parent {
    at = (parent, named.position)
    if spot is :before(_) {
      return (siblings.before(at).reversed().next()?.value().position, named.position)
    }

    return (named.position, siblings.after(at).next()?.value().position)
  }

  (siblings.reversed().next()?.value().position, none)
}

// Returns none if there's no room between the two.
fn position_between(neighbors: (Int?, Int?)) -> Int? {
  match neighbors {
    (none, none) => 0
    (some(low), none) => low + spacing
    (none, some(high)) => high - spacing
    (some(low), some(high)) => if high - low > 1 { low + (high - low) / 2 } else { none }
  }
}

// Returns an unused position at the spot, and spreads the siblings out first if it has to.
fn Structure.make_room(edit self, outline: Str, parent: Str, spot: Spot) -> Int {
  claim gains_nothing(old self, self)
  claim every key: Key {
    is_at_most_renumbered((old @appearances).row(key), @appearances.row(key))
  }

  claim every key: Key {
    @appearances.row(key) == (old @appearances).row(key)
      or (old self).is_under(key, outline, parent)
  }

  if position_between(@neighbors(outline, parent, spot)) is some(position) { return position }

  for index, key in @appearances.all_by(it => it.order).under(parent).keys() {
    if key.0 != outline { panic("an item's children are in its own outline") }
    _ = @appearances.update(key, sibling => { sibling.position = index * spacing })
  }

  position_between(@neighbors(outline, parent, spot))
    else panic("the siblings were just spread out")
}

// Saves an appearance at a spot under its parent, unless that would put a branch inside itself.
pub fn Structure.place(edit self, key: Key, appearance: Appearance, spot: Spot) {
  // What's in the trash is placed only to restore it. The rules on a save can't tell moving it
  // among its siblings from renumbering it.
  proved require appearance.deletion is none

  claim if (old self).has_no_loop() { @has_no_loop() }
  claim fails == (old self).contains(appearance.item, appearance.parent)
  claim if succeeds {
    @appearances.row(key) is some(row)
      and row == Appearance { ..appearance, position: row.position }
  }

  claim if fails { identical(self, old self) }
  claim every other: Key {
    other == key or is_at_most_renumbered((old @appearances).row(other), @appearances.row(other))
  }

  claim every other: Key {
    other == key
      or @appearances.row(other) == (old @appearances).row(other)
      or (old self).is_under(other, key.0, appearance.parent)
  }

  if @is_within(appearance.parent, appearance.item) {
    fail error.conflict("That would put a branch inside itself.", code: "inside_itself")
  }

  position = @make_room(key.0, appearance.parent, spot)
  @appearances.put(key, Appearance { ..appearance, position })
  proof link_makes_no_loop(old self, self, appearance.parent, appearance.item)
}

pub fn Structure.set_collapsed(edit self, key: Key, is_collapsed: Bool) {
  claim if (old self).has_no_loop() { @has_no_loop() }
  claim @appearances.row(key)
    == (old @appearances).row(key).map(was => Appearance { ..was, is_collapsed })
  claim every other: Key {
    other == key or @appearances.row(other) == (old @appearances).row(other)
  }

  _ = @appearances.update(key, appearance => { appearance.is_collapsed = is_collapsed })
  proof no_link_makes_no_loop(old self, self)
}

// Puts one appearance in the trash, unless it's there already.
pub fn Structure.delete(edit self, key: Key, deletion: Deletion) {
  claim if (old self).has_no_loop() { @has_no_loop() }
  claim @appearances.row(key) == (old @appearances).row(key)
    .map(was => Appearance { ..was, deletion: was.deletion else deletion })
  claim leaves_others_whole(old self, self, key)

  _ = @appearances.update(key, appearance => {
    if not appearance.is_in_trash() { appearance.deletion = deletion }
  })

  proof no_link_makes_no_loop(old self, self)
  proof if (old @appearances).row(key) is some(deleted) {
    cut_leaves_the_rest(old self, self, deleted.parent, deleted.item)
  }
}

pub fn Structure.remove(edit self, key: Key) {
  claim if (old self).has_no_loop() { @has_no_loop() }
  claim every each: Key {
    @appearances.row(each) == if each == key { none } else { (old @appearances).row(each) }
  }

  @appearances.remove(key)
  proof no_link_makes_no_loop(old self, self)
}

pub fn Structure.remove_outline(edit self, outline: Str) {
  claim if (old self).has_no_loop() { @has_no_loop() }
  claim every key: Key {
    @appearances.row(key) == if key.0 == outline { none } else { (old @appearances).row(key) }
  }

  _ = @appearances.remove_range(:under(outline))
  proof no_link_makes_no_loop(old self, self)
}
