// The lemmas about paths that src/structure.stet's claims rest on.
part of structure

proof fn has_levels(structure: Structure, top: Text, item: Text, levels: Levels) {
  require structure.leads_to(top, item, levels.count)
  claim structure.contains(top, item)
}

pub proof fn contains_child(structure: Structure, top: Text, parent: Text, child: Text) {
  claim if structure.contains(top, parent) and structure.has_child(parent, child) {
    structure.contains(top, child)
  }

  prove every levels: Levels {
    if structure.leads_to(top, parent, levels.count) and structure.has_child(parent, child) {
      structure.contains(top, child)
    }
  } by {
    prove structure.leads_to(top, parent, max(levels.count, 0))
    has_levels(structure, top, child, Levels { count: max(levels.count, 0) + 1 })
  }
}

proof fn path_extends(structure: Structure, top: Text, middle: Text, item: Text, levels: Int) {
  decreases levels
  claim if structure.contains(top, middle) and structure.leads_to(middle, item, levels) {
    structure.contains(top, item)
  }

  if levels > 0 {
    prove every parent: Text {
      if structure.contains(top, middle)
          and structure.has_child(parent, item)
          and structure.leads_to(middle, parent, levels - 1) {
        structure.contains(top, item)
      }
    } by {
      path_extends(structure, top, middle, parent, levels - 1)
      contains_child(structure, top, parent, item)
    }
  }
}

proof fn contains_is_transitive(structure: Structure, top: Text, middle: Text, item: Text) {
  claim if structure.contains(top, middle) and structure.contains(middle, item) {
    structure.contains(top, item)
  }

  prove every levels: Levels {
    if structure.contains(top, middle) and structure.leads_to(middle, item, levels.count) {
      structure.contains(top, item)
    }
  } by {
    path_extends(structure, top, middle, item, levels.count)
  }
}

// Whether the only link that `now` may have gained is from `parent` to `child`.
spec fn gains_only(was: Structure, now: Structure, parent: Text, child: Text) -> Bool {
  every a: Text {
    every b: Text {
      if now.has_child(a, b) { was.has_child(a, b) or (a == parent and b == child) }
    }
  }
}

// A new path goes through the new link.
proof fn new_path(
  was: Structure,
  now: Structure,
  parent: Text,
  child: Text,
  top: Text,
  item: Text,
  levels: Int,
) {
  require gains_only(was, now, parent, child)
  decreases levels
  claim if now.leads_to(top, item, levels) {
    was.contains(top, item) or (was.contains(top, parent) and was.contains(child, item))
  }

  if levels > 0 {
    prove every above: Text {
      if now.has_child(above, item) and now.leads_to(top, above, levels - 1) {
        was.contains(top, item) or (was.contains(top, parent) and was.contains(child, item))
      }
    } by {
      new_path(was, now, parent, child, top, above, levels - 1)

      // The last link extends the path from `top`, or else the one from the new link's child.
      contains_child(was, top, above, item)
      contains_child(was, child, above, item)
    }
  }
}

proof fn link_makes_no_loop(was: Structure, now: Structure, parent: Text, child: Text) {
  require gains_only(was, now, parent, child), not was.contains(child, parent)
  claim if was.has_no_loop() { now.has_no_loop() }

  prove every a: Text {
    every b: Text {
      every levels: Levels {
        if was.has_no_loop() and now.has_child(a, b) { not now.leads_to(b, a, levels.count) }
      }
    }
  } by {
    new_path(was, now, parent, child, b, a, levels.count)
    contains_child(was, child, a, b)
    contains_is_transitive(was, child, b, parent)
  }
}

spec fn gains_nothing(was: Structure, now: Structure) -> Bool {
  every a: Text {
    every b: Text {
      if now.has_child(a, b) { was.has_child(a, b) }
    }
  }
}

proof fn old_path(was: Structure, now: Structure, top: Text, item: Text, levels: Int) {
  require gains_nothing(was, now)
  decreases levels
  claim if now.leads_to(top, item, levels) { was.leads_to(top, item, levels) }

  if levels > 0 {
    prove every above: Text {
      if now.leads_to(top, above, levels - 1) { was.leads_to(top, above, levels - 1) }
    } by {
      old_path(was, now, top, above, levels - 1)
    }
  }
}

proof fn no_link_makes_no_loop(was: Structure, now: Structure) {
  require gains_nothing(was, now)
  claim if was.has_no_loop() { now.has_no_loop() }

  prove every a: Text {
    every b: Text {
      every levels: Levels {
        if was.has_no_loop() and now.has_child(a, b) { not now.leads_to(b, a, levels.count) }
      }
    }
  } by {
    old_path(was, now, b, a, levels.count)
  }
}

// A set that has all its members' parents has all that's above them.
proof fn search_misses_nothing(
  structure: Structure,
  found: Set<Text>,
  top: Text,
  item: Text,
  levels: Int,
) {
  require every each in found {
    every parent: Text {
      if structure.has_child(parent, each) { found.has(parent) }
    }
  }

  decreases levels
  claim if found.has(item) and structure.leads_to(top, item, levels) { found.has(top) }

  if levels > 0 {
    prove every parent: Text {
      if found.has(parent) and structure.leads_to(top, parent, levels - 1) { found.has(top) }
    } by {
      search_misses_nothing(structure, found, top, parent, levels - 1)
    }
  }
}

spec fn is_search_from(structure: Structure, found: [Text], item: Text) -> Bool {
  every i in 0..found.size {
    found[i] == item or any j in 0..i { structure.has_child(found[i], found[j]) }
  }
}

proof fn search_adds_nothing(structure: Structure, found: [Text], item: Text, at: Int) {
  require is_search_from(structure, found, item), 0 <= at < found.size
  decreases at
  claim structure.contains(found[at], item)

  prove every j in 0..at {
    if structure.has_child(found[at], found[j]) { structure.contains(found[at], item) }
  } by {
    search_adds_nothing(structure, found, item, j)
    contains_child(structure, found[at], found[at], found[j])
    contains_is_transitive(structure, found[at], found[j], item)
  }
}

// Cutting a link is adding one, seen backward.
proof fn cut_leaves_the_rest(was: Structure, now: Structure, parent: Text, child: Text) {
  require gains_only(now, was, parent, child)
  claim every item: Text {
    if was.contains(child, item) { now.contains(child, item) }
  }

  claim every other: Text {
    every top: Text {
      if now.has_no_loop() and now.has_child(other, child) and was.contains(top, other) {
        now.contains(top, other)
      }
    }
  }

  prove every top: Text {
    every item: Text {
      every levels: Levels {
        if was.leads_to(top, item, levels.count) {
          now.contains(top, item) or now.contains(child, item)
        }
      }
    }
  } by {
    new_path(now, was, parent, child, top, item, levels.count)
  }
}

// Whether a list has all its members' children.
pub spec fn is_closed(structure: Structure, found: [Text]) -> Bool {
  every parent in found {
    every child: Text {
      if structure.has_child(parent, child) { found.has(child) }
    }
  }
}

pub proof fn descent_misses_nothing(
  structure: Structure,
  found: [Text],
  top: Text,
  item: Text,
  levels: Int,
) {
  require is_closed(structure, found), found.has(top)
  decreases levels
  claim if structure.leads_to(top, item, levels) { found.has(item) }

  if levels > 0 {
    prove every parent: Text {
      if structure.leads_to(top, parent, levels - 1) { found.has(parent) }
    } by {
      descent_misses_nothing(structure, found, top, parent, levels - 1)
    }
  }
}

spec fn keeps_links_below(was: Structure, now: Structure, top: Text) -> Bool {
  every parent: Text {
    every child: Text {
      if was.contains(top, parent) and was.has_child(parent, child) { now.has_child(parent, child) }
    }
  }
}

proof fn kept_path(was: Structure, now: Structure, top: Text, item: Text, levels: Int) {
  require keeps_links_below(was, now, top)
  decreases levels
  claim if was.leads_to(top, item, levels) { now.leads_to(top, item, levels) }

  if levels > 0 {
    prove every above: Text {
      if was.leads_to(top, above, levels - 1) {
        was.contains(top, above) and now.leads_to(top, above, levels - 1)
      }
    } by {
      kept_path(was, now, top, above, levels - 1)
    }
  }
}

pub proof fn kept_links_keep_branch(was: Structure, now: Structure, top: Text) {
  require keeps_links_below(was, now, top)
  claim every item: Text {
    if was.contains(top, item) { now.contains(top, item) }
  }

  prove every item: Text {
    every levels: Levels {
      if was.leads_to(top, item, levels.count) { now.leads_to(top, item, levels.count) }
    }
  } by {
    kept_path(was, now, top, item, levels.count)
  }
}

// ## Paths that may go through the trash

pub proof fn contains_child_through_trash(
  structure: Structure,
  top: Text,
  parent: Text,
  child: Text,
  without: Key,
) {
  claim if structure.contains_through_trash(top, parent, without)
      and structure.has_child_through_trash(parent, child, without) {
    structure.contains_through_trash(top, child, without)
  }

  prove every levels: Levels {
    if structure.leads_to_through_trash(top, parent, without, levels.count)
        and structure.has_child_through_trash(parent, child, without) {
      structure.contains_through_trash(top, child, without)
    }
  } by {
    prove structure.leads_to_through_trash(top, parent, without, max(levels.count, 0))
    has_levels_through_trash(structure, top, child, without, Levels {
      count: max(levels.count, 0) + 1,
    })
  }
}

proof fn has_levels_through_trash(
  structure: Structure,
  top: Text,
  item: Text,
  without: Key,
  levels: Levels,
) {
  require structure.leads_to_through_trash(top, item, without, levels.count)
  claim structure.contains_through_trash(top, item, without)
}

proof fn descent_through_trash_misses_nothing(
  structure: Structure,
  found: Set<Text>,
  top: Text,
  item: Text,
  without: Key,
  levels: Int,
) {
  require found.has(top)
  require every parent in found {
    every child: Text {
      if structure.has_child_through_trash(parent, child, without) { found.has(child) }
    }
  }

  decreases levels
  claim if structure.leads_to_through_trash(top, item, without, levels) { found.has(item) }

  if levels > 0 {
    prove every parent: Text {
      if structure.leads_to_through_trash(top, parent, without, levels - 1) { found.has(parent) }
    } by {
      descent_through_trash_misses_nothing(structure, found, top, parent, without, levels - 1)
    }
  }
}

proof fn live_path_needs_no_trash(
  structure: Structure,
  top: Text,
  item: Text,
  without: Key,
  levels: Int,
) {
  require structure.appearances.row(without)?.deletion is not none
  decreases levels
  claim if structure.leads_to(top, item, levels) {
    structure.leads_to_through_trash(top, item, without, levels)
  }

  if levels > 0 {
    prove every parent: Text {
      if structure.has_child(parent, item) and structure.leads_to(top, parent, levels - 1) {
        structure.has_child_through_trash(parent, item, without)
          and structure.leads_to_through_trash(top, parent, without, levels - 1)
      }
    } by {
      live_path_needs_no_trash(structure, top, parent, without, levels - 1)
    }
  }
}

// Nothing that's live depends on an appearance in the trash.
pub proof fn live_items_need_no_trash(structure: Structure, top: Text, without: Key) {
  require structure.appearances.row(without)?.deletion is not none
  claim every item: Text {
    if structure.contains(top, item) { structure.contains_through_trash(top, item, without) }
  }

  prove every item: Text {
    every levels: Levels {
      if structure.leads_to(top, item, levels.count) {
        structure.leads_to_through_trash(top, item, without, levels.count)
      }
    }
  } by {
    live_path_needs_no_trash(structure, top, item, without, levels.count)
  }
}
