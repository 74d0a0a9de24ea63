// What each change may do to the stored data, in the terms that the claims use. Nothing here runs.
import ./batch { Batch, is_name }
import ./change { Change }
import ./editing { Applied }
import ./gathered { Gathered, Sent }
import ./item { Delivery, EntryStamp, Source }
import ./state { edits_nothing_deleted, Key, State }
import ./structure { Appearance }

// Whether `change` is a `delete`'s whole effect: that appearance is in the trash, and is otherwise
// as it was, like everything else.
pub spec fn is_one_deletion(was: State, now: State, key: Key) -> Bool {
  was.structure.appearances.row(key) is some(old_row)
    and now.structure.appearances.row(key) is some(row)
    and row.deletion is not none
    and row == Appearance { ..old_row, deletion: row.deletion }
    and structure.leaves_others_whole(was.structure, now.structure, key)
    and identical(now, State { ..was, structure: now.structure })
}

// Whether all that has changed is a new entry at `key`, which holds `sent`.
pub spec fn is_one_entry(was: State, now: State, key: Key, sent: Sent) -> Bool {
  was.recovery.row(key) is none
    and now.entry_at(key)?.sent == sent
    and now.recovery.differs_only_at(was.recovery, key)
    and identical(now, State { ..was, recovery: now.recovery })
}

// Whether the appearance at `key` has gone to the trash.
pub spec fn is_trashed(was: State, now: State, key: Key) -> Bool {
  was.structure.appearances.row(key) is some(old_row)
    and old_row.deletion is none
    and now.structure.appearances.row(key)?.deletion is not none
}

pub spec fn asks_to_trash(was: State, outline: Text, change: Change, key: Key) -> Bool {
  match change {
    :delete(it) => key == (outline, it.appearance)
    :delete_everywhere(it) => was.structure.appearances.row(key)?.item == it.item
    else => false
  }
}

// Whether the item at `key` has another text, or another version or source of it.
pub spec fn is_reworded(was: State, now: State, key: Key) -> Bool {
  was.item_at(key) is some(old_item)
    and now.item_at(key) is some(item)
    and (item.text != old_item.text
      or item.text_version != old_item.text_version
      or item.source != old_item.source)
}

// Whether `change` was entitled to rewrite that item, has made every earlier copy stale, and is
// recorded as the text's source just if it was gathered.
pub spec fn is_fair_rewrite(
  was: State,
  now: State,
  outline: Text,
  change: Change,
  delivery: Delivery,
  key: Key,
) -> Bool {
  change is :rewrite(it)
    and key == (outline, it.item)
    and was.item_at(key) is some(old_item)
    and old_item.may_be_replaced(it.text_version, delivery)
    and now.item_at(key) is some(item)
    and item.text == it.text
    and item.text_version > old_item.text_version
    and item.source == delivery.entry.map(entry => Source { entry, seen_version: it.text_version })
}

// Whether all the texts and deletions between two states are ones that `change` asked for.
pub spec fn is_as_asked(
  was: State,
  now: State,
  outline: Text,
  change: Change,
  delivery: Delivery,
) -> Bool {
  every key: Key {
    (if is_reworded(was, now, key) { is_fair_rewrite(was, now, outline, change, delivery, key) })
      and (if is_trashed(was, now, key) { asks_to_trash(was, outline, change, key) })
  }
}

pub spec fn rewords_and_trashes_nothing(was: State, now: State) -> Bool {
  every key: Key {
    not is_reworded(was, now, key) and not is_trashed(was, now, key)
  }
}

// ## What a change has to do

// Whether it's a deletion of an appearance that the outline has, or a rewrite that's from the
// latest copy or is a follow-up.
pub spec fn must_succeed(was: State, outline: Text, change: Change, delivery: Delivery) -> Bool {
  match change {
    :delete(it) => was.structure.appearances.row((outline, it.appearance)) is not none
    :rewrite(it) => was.item_at((outline, it.item)) is some(item)
      and item.may_be_replaced(it.text_version, delivery)
    else => false
  }
}

// The other kinds' effects are only tested.
pub spec fn takes_effect(was: State, now: State, outline: Text, change: Change) -> Bool {
  match change {
    :rewrite(it) => now.item_at((outline, it.item))?.text == it.text
    :complete(it) => now.item_at((outline, it.item))?.status == if it.done { :done } else { :open }
    :delete(it) => is_one_deletion(was, now, (outline, it.appearance))
    :delete_everywhere(it) => every parent: Text { not now.structure.has_child(parent, it.item) }
    else => true
  }
}

// Whether the reply to an `add` or a `mirror` has its item, and an appearance that's new.
pub spec fn names_new_line(was: State, outline: Text, change: Change, reply: Applied) -> Bool {
  is_new = reply.appearance is some(id) and was.structure.appearances.row((outline, id)) is none
  match change {
    :add(_) => is_new and was.items.row((outline, reply.item)) is none
    :mirror(it) => is_new and reply.item == it.item
    else => true
  }
}

// A version lets its holder replace a text, so it's only told to someone who has that text.
pub spec fn tells_only_own_version(
  now: State,
  outline: Text,
  change: Change,
  reply: Applied,
) -> Bool {
  version = reply.text_version else return true
  change is :rewrite(it)
    and now.item_at((outline, reply.item)) is some(item)
    and item.text == it.text
    and item.text_version == version
}

// ## Which rows a change may touch

// Whether a change has altered only the tables and the statuses that it may, and has made no loop.
pub spec fn keeps_to_its_part(was: State, now: State, outline: Text, change: Change) -> Bool {
  // A change is to the shared item or to its appearances, and only `add` is to both.
  keeps_other_tables = match change {
    :add(_) => identical(now, State { ..was, items: now.items, structure: now.structure })
    :rewrite(_) | :complete(_) | :convert(_) => identical(now, State { ..was, items: now.items })
    else => identical(now, State { ..was, structure: now.structure })
  }

  keeps_other_statuses = every key: Key {
    if has_new_status(was, now, key) { asks_for_status(outline, change, key) }
  }

  keeps_other_tables
    and keeps_other_statuses
    and if was.structure.has_no_loop() { now.structure.has_no_loop() }
}

spec fn has_new_status(was: State, now: State, key: Key) -> Bool {
  was.item_at(key) is some(old_item) and now.item_at(key)?.status != old_item.status
}

spec fn asks_for_status(outline: Text, change: Change, key: Key) -> Bool {
  match change {
    :complete(it) => key == (outline, it.item)
    :convert(it) => key == (outline, it.item)
    else => false
  }
}

// Whether a change has edited only the rows that it's about, and has left no loose end. A batch's
// proof adds this up over its changes.
pub spec fn edits_only_its_rows(was: State, now: State, outline: Text, change: Change) -> Bool {
  edits_only_its_items(was, now, outline, change)
    and edits_only_its_appearances(was, now, outline, change)
    and edits_nothing_deleted(was, now)
    and if was.has_no_loose_end() { now.has_no_loose_end() }
}

// The item that a change puts an appearance under.
pub spec fn destination(was: State, outline: Text, change: Change) -> Text? {
  match change {
    :add(it) => it.to.parent
    :mirror(it) => it.to.parent
    :move(it) => it.to.parent
    :indent(it) => was.structure.appearances.row((outline, it.under))?.item
    :outdent(it) => was.structure.appearances.row((outline, it.out_of))?.parent
    else => none
  }
}

// Whether each item is as it was, unless it's new or `change` is an edit of it.
pub spec fn edits_only_its_items(was: State, now: State, outline: Text, change: Change) -> Bool {
  every key: Key {
    identical(now.items.row(key), was.items.row(key))
      or (key.0 == outline
        and now.items.row(key)?.owner == outline
        and change is not :delete(_) | :delete_everywhere(_)
        and (was.items.row(key) is none or change.names(:item(key.1))))
  }
}

pub spec fn edits_only_its_appearances(
  was: State,
  now: State,
  outline: Text,
  change: Change,
) -> Bool {
  every key: Key {
    if now.structure.appearances.row(key) is some(row) {
      may_save(was, outline, change, key, row)
    } else {
      was.structure.appearances.row(key) is none
    }
  }
}

// Whether `change` may leave `row` as the appearance at `key`.
spec fn may_save(was: State, outline: Text, change: Change, key: Key, row: Appearance) -> Bool {
  is_at_destination = key.0 == outline and destination(was, outline, change) == row.parent
  old_row = was.structure.appearances.row(key)
    else return is_at_destination
      and (was.items.row((outline, row.item)) is none or change.names(:item(row.item)))

  if change is :delete(_) | :delete_everywhere(_) {
    return row == Appearance { ..old_row, deletion: old_row.deletion else row.deletion }
  }

  if key.0 == outline and change.names(:appearance(key.1)) {
    return (row.item, row.deletion) == (old_row.item, old_row.deletion)
      and (row.parent == old_row.parent or is_at_destination)
  }

  row == old_row or (is_at_destination and row == Appearance { ..old_row, position: row.position })
}

// Whether no item or appearance was removed, restored or misfiled, and each appearance has the item
// that it had.
pub spec fn keeps_every_row(was: State, now: State) -> Bool {
  every key: Key {
    (identical(now.items.row(key), was.items.row(key)) or now.items.row(key)?.owner == key.0)
      and if was.structure.appearances.row(key) is some(old_row) {
        now.structure.appearances.row(key) is some(row)
          and row.item == old_row.item
          and (old_row.deletion is none or row.deletion == old_row.deletion)
      }
  }
}

// ## Batches

// Whether a name in `sent` could stand for `item`, since that's new or the batch mirrors it.
pub spec fn may_be_named(was: State, outline: Text, sent: Batch, item: Text) -> Bool {
  was.items.row((outline, item)) is none or sent.mirrors(item)
}

pub spec fn may_mean(was: State, outline: Text, sent: Batch, id: Text, item: Text) -> Bool {
  if is_name(id) { may_be_named(was, outline, sent, item) } else { id == item }
}

// Whether one of the batch's rewrites was entitled to replace the text that the item had, one of
// them has its new text, and every earlier copy is stale.
pub spec fn is_fair_batch_rewrite(
  was: State,
  now: State,
  outline: Text,
  sent: Batch,
  entry: EntryStamp?,
  key: Key,
) -> Bool {
  old_item = was.item_at(key) else return false
  item = now.item_at(key) else return false
  is_entitled = any step in sent.steps {
    step.change.value is :rewrite(it)
      and may_mean(was, outline, sent, it.item, key.1)
      and old_item.may_be_replaced(it.text_version, Delivery { entry })
  }

  has_sent_text = any step in sent.steps {
    step.change.value is :rewrite(it)
      and may_mean(was, outline, sent, it.item, key.1)
      and item.text == it.text
      and item.source == entry.map(from => Source { entry: from, seen_version: it.text_version })
  }

  key.0 == outline and is_entitled and has_sent_text and item.text_version > old_item.text_version
}

pub spec fn batch_asks_to_trash(was: State, outline: Text, sent: Batch, key: Key) -> Bool {
  any step in sent.steps {
    match step.change.value {
      :delete(it) => key == (outline, it.appearance)
      :delete_everywhere(it) => was.structure.appearances.row(key) is some(row)
        and may_mean(was, outline, sent, it.item, row.item)
      else => false
    }
  }
}

// Whether all the texts and deletions between two states are ones that the batch asked for.
pub spec fn is_as_batch_asked(
  was: State,
  now: State,
  outline: Text,
  sent: Batch,
  entry: EntryStamp?,
) -> Bool {
  every key: Key {
    (if is_reworded(was, now, key) { is_fair_batch_rewrite(was, now, outline, sent, entry, key) })
      and (if is_trashed(was, now, key) { batch_asks_to_trash(was, outline, sent, key) })
  }
}

// The same for the entry of the recovery list that has that id.
pub spec fn is_as_gathered(
  was: State,
  now: State,
  outline: Text,
  id: Text,
  gathered: Gathered,
) -> Bool {
  entry = EntryStamp { id, by: gathered.by }
  match gathered.sent {
    :change(change) => is_as_asked(was, now, outline, change, Delivery { entry })
    :batch(sent) => is_as_batch_asked(was, now, outline, sent, entry)
  }
}
