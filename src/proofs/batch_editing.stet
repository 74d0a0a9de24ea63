// The lemmas that carry a batch's claims from one change to the next. `start` is the state before
// the batch, and `was` and `now` are on either side of one of its changes.
part of batch_editing

// Whether only items and appearances have changed, and they're as sound as they were.
spec fn keeps_the_rest(was: State, now: State) -> Bool {
  identical(now, State { ..was, items: now.items, structure: now.structure })
    and (if was.structure.has_no_loop() { now.structure.has_no_loop() })
    and if was.has_no_loose_end() { now.has_no_loose_end() }
}

spec fn is_one_step(
  was: State,
  now: State,
  outline: Text,
  change: Change,
  result: Applied,
) -> Bool {
  keeps_the_rest(was, now)
    and effects.keeps_every_row(was, now)
    and effects.edits_only_its_items(was, now, outline, change)
    and effects.edits_only_its_appearances(was, now, outline, change)
    and effects.names_new_line(was, outline, change, result)
}

// Whether that was in the outline before the batch, and was deleted.
spec fn was_deleted(start: State, outline: Text, target: Target) -> Bool {
  start.is_stored(outline, target) and targets.is_out_of_reach(start, outline, target)
}

spec fn names_nothing_deleted(start: State, outline: Text, change: Change) -> Bool {
  change is :delete(_) | :delete_everywhere(_) or every target: Target {
    if change.names(target) { not was_deleted(start, outline, target) }
  }
}

// Whether each name stands for a new appearance, of an item that's new or that the batch mirrors.
spec fn are_own_lines(start: State, outline: Text, sent: Batch, lines: Map<Text, Line>) -> Bool {
  every name: Text {
    if lines.get(name) is some(line) {
      start.structure.appearances.row((outline, line.appearance)) is none
        and effects.may_be_named(start, outline, sent, line.item)
    }
  }
}

// Whether `change` is the step's, with one of the batch's own lines in place of each name.
spec fn is_resolved(start: State, outline: Text, sent: Batch, step: Step, change: Change) -> Bool {
  match change {
    :mirror(it) => step.change.value is :mirror(as_sent)
      and effects.may_mean(start, outline, sent, as_sent.item, it.item)
    :rewrite(it) => step.change.value is :rewrite(as_sent)
      and (it.text, it.text_version) == (as_sent.text, as_sent.text_version)
      and effects.may_mean(start, outline, sent, as_sent.item, it.item)
    :delete(it) => step.change.value is :delete(as_sent)
      and (it == as_sent or start.structure.appearances.row((outline, it.appearance)) is none)
    :delete_everywhere(it) => step.change.value is :delete_everywhere(as_sent)
      and effects.may_mean(start, outline, sent, as_sent.item, it.item)
    else => true
  }
}

proof fn resolves_fairly(
  start: State,
  outline: Text,
  sent: Batch,
  index: Int,
  lines: Map<Text, Line>,
  change: Change,
) {
  require 0 <= index < sent.steps.size
  require not targets.is_batch_too_late(start, outline, sent)
  require are_own_lines(start, outline, sent, lines)
  require batch.is_resolution(sent.steps[index].change.value, lines, change)
  claim is_resolved(start, outline, sent, sent.steps[index], change)
  claim names_nothing_deleted(start, outline, change)

  prove every target: Target {
    if change.names(target) and change is not :delete(_) | :delete_everywhere(_) {
      not was_deleted(start, outline, target)
    }
  }
}

proof fn leaves_whats_deleted(start: State, was: State, now: State, outline: Text, change: Change) {
  require edits_nothing_deleted(start, was), effects.keeps_every_row(start, was)
  require names_nothing_deleted(start, outline, change)
  require effects.edits_only_its_items(was, now, outline, change)
  require effects.edits_only_its_appearances(was, now, outline, change)
  claim effects.keeps_every_row(start, now)
  claim edits_nothing_deleted(start, now)

  // No change puts a line under something that was deleted.
  match change {
    :add(it) => prove not was_deleted(start, outline, :item(it.to.parent))
    :mirror(it) => prove not was_deleted(start, outline, :item(it.to.parent))
    :move(it) => prove not was_deleted(start, outline, :item(it.to.parent))
    :indent(it) => prove not was_deleted(start, outline, :appearance(it.under))
    :outdent(it) => prove not was_deleted(start, outline, :appearance(it.out_of))
    else => {}
  }

  if change is :indent(it) and start.structure.appearances.row((outline, it.under)) is some(above) {
    structure.contains_child(start.structure, outline, above.parent, above.item)
  }
}

spec fn delivery_of(change: Change, entry: EntryStamp?, rewritten: Rewritten) -> Delivery {
  :rewrite(it) = change else return Delivery { entry }
  Delivery { entry, version_in_batch: rewritten.get(it.item) }
}

// Whether the batch has changed the text of each item in `rewritten`, unless that item is new.
spec fn lists_own_rewrites(start: State, now: State, outline: Text, rewritten: Rewritten) -> Bool {
  every id: Text {
    if rewritten.has(id) and start.item_at((outline, id)) is not none {
      effects.is_reworded(start, now, (outline, id))
    }
  }
}

proof fn stays_as_asked(
  start: State,
  was: State,
  now: State,
  outline: Text,
  sent: Batch,
  index: Int,
  change: Change,
  entry: EntryStamp?,
  rewritten: Rewritten,
) {
  require 0 <= index < sent.steps.size
  require is_resolved(start, outline, sent, sent.steps[index], change)
  require effects.keeps_every_row(start, was), effects.keeps_every_row(was, now)
  require effects.is_as_batch_asked(start, was, outline, sent, entry)
  require lists_own_rewrites(start, was, outline, rewritten)
  require effects.is_as_asked(was, now, outline, change, delivery_of(change, entry, rewritten))
  claim effects.is_as_batch_asked(start, now, outline, sent, entry)
  claim every key: Key {
    if start.item_at(key) is not none
        and (effects.is_reworded(start, was, key) or effects.is_reworded(was, now, key)) {
      effects.is_reworded(start, now, key)
    }
  }
}
