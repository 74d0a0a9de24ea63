// What each change may do to the stored data, in the terms that the claims use. Nothing here runs.
import ./change { Change }
import ./gathered { Sent }
import ./item { Entry, Source }
import ./state { Key, State }
import ./structure { Appearance }

// Whether `change` is a `delete`'s whole effect: that appearance is in the trash, and is otherwise
// as it was, like everything else.
pub spec fn is_one_deletion(was: State, now: State, key: Key) -> Bool {
  was.structure.appearances.row(key) is some(old_row)
    and now.structure.appearances.row(key) is some(row)
    and row.deletion is not none
    and row == Appearance { ..old_row, deletion: row.deletion }
    and structure.leaves_others_whole(was.structure, now.structure, key)
    and identical(now, State { ..was, structure: now.structure })
}

// Whether all that has changed is a new entry at `key`, which holds `sent`.
pub spec fn is_one_entry(was: State, now: State, key: Key, sent: Sent) -> Bool {
  was.recovery.row(key) is none
    and now.entry_at(key)?.sent == sent
    and now.recovery.differs_only_at(was.recovery, key)
    and identical(now, State { ..was, recovery: now.recovery })
}

// Whether the appearance at `key` has gone to the trash.
pub spec fn is_trashed(was: State, now: State, key: Key) -> Bool {
  was.structure.appearances.row(key) is some(old_row)
    and old_row.deletion is none
    and now.structure.appearances.row(key)?.deletion is not none
}

pub spec fn asks_to_trash(was: State, outline: Text, change: Change, key: Key) -> Bool {
  match change {
    :delete(it) => key == (outline, it.appearance)
    :delete_everywhere(it) => was.structure.appearances.row(key)?.item == it.item
    else => false
  }
}

// Whether the item at `key` has another text, or another version or source of it.
pub spec fn is_reworded(was: State, now: State, key: Key) -> Bool {
  was.item_at(key) is some(old_item)
    and now.item_at(key) is some(item)
    and (item.text != old_item.text
      or item.text_version != old_item.text_version
      or item.source != old_item.source)
}

// Whether `change` was entitled to rewrite that item, has made every earlier copy stale, and is
// recorded as the text's source just if it was gathered.
pub spec fn is_fair_rewrite(
  was: State,
  now: State,
  outline: Text,
  change: Change,
  entry: Entry?,
  is_retyped: Bool,
  key: Key,
) -> Bool {
  change is :rewrite(it)
    and key == (outline, it.item)
    and was.item_at(key) is some(old_item)
    and (is_retyped or old_item.may_be_replaced(it.text_version, entry))
    and now.item_at(key) is some(item)
    and item.text == it.text
    and item.text_version > old_item.text_version
    and item.source == entry.map(from => Source { entry: from, seen_version: it.text_version })
}

pub spec fn has_new_status(was: State, now: State, key: Key) -> Bool {
  was.item_at(key) is some(old_item) and now.item_at(key)?.status != old_item.status
}

pub spec fn asks_for_status(outline: Text, change: Change, key: Key) -> Bool {
  match change {
    :complete(it) => key == (outline, it.item)
    :convert(it) => key == (outline, it.item)
    else => false
  }
}

// Whether all the texts and deletions between two states are ones that `change` asked for.
pub spec fn is_as_asked(
  was: State,
  now: State,
  outline: Text,
  change: Change,
  entry: Entry?,
  is_retyped: Bool,
) -> Bool {
  every key: Key {
    (if is_reworded(was, now, key) {
      is_fair_rewrite(was, now, outline, change, entry, is_retyped, key)
    }) and (if is_trashed(was, now, key) { asks_to_trash(was, outline, change, key) })
  }
}

pub spec fn rewords_and_trashes_nothing(was: State, now: State) -> Bool {
  every key: Key {
    not is_reworded(was, now, key) and not is_trashed(was, now, key)
  }
}
