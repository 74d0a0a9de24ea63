# Notes

## Open questions about the spec
None.

## Rules that must always hold
A change may be sent alone or in a batch.

1. No branch is ever inside itself, whether by a move, a mirror or a restore.
2. Deleting one appearance leaves all the others whole.
3. A task counts exactly once in the total of any branch above it, however many paths lead to it.
4. A change to something deleted, or removed for good, alters nothing and goes to the recovery list,
   within the limits in README.md. Past those, or if its own batch did the deleting, it's refused,
   and never dropped silently.
5. Nobody's rewrite replaces someone else's text that they haven't seen, so a version is only told
   to someone who has its text.
6. Only its team sees an outline, only its editors and owners change it, and only its owners restore
   a branch or remove one for good.
7. A write that was acknowledged survives a crash, and one that's repeated under its key within
   seven days takes effect once.
8. Emptying the trash, or removing one branch from it, leaves all that's live as it was. It never
   takes what a waiting entry names, or an item that a remaining appearance names, even from the
   trash. What it does take can't be read or restored, even after a restart.
9. A batch is applied whole, gathered whole or refused whole, and no reader, other editor or crash
   ever meets part of one. Once applied, it leaves what its changes would leave if sent one by one,
   except that a rewrite may follow up an earlier one in the batch.
10. Apart from `ref` and `$` names, a change is well formed in a batch exactly when it is alone. If
    the body is JSON, a malformed change's error says which one it is.
11. Anyone who can log in can be put on a team by the name that they log in with.
12. A server that refuses additions for lack of memory still allows reading, deleting and removing,
    and then accepts additions again, within the limits in README.md.

## Other rules

### Editing
- A child of a mirrored branch is one appearance. Deleting, moving or collapsing it does so wherever
  the branch shows, and for the whole team.
- An item may appear more than once under the same parent.
- A total covers only what's below an item, so a task isn't in its own. Completing a branch doesn't
  complete what's in it.
- A task that's made a heading forgets whether it was done.
- Of two moves or completions of the same thing, the one that's applied later wins. So applying an
  old entry can undo newer work.
- If `before` or `after` names no appearance under that parent, the change goes last there. An
  appearance in the trash still marks a place.
- An indent or an outdent follows the appearance that it names, even if that has since moved.
- An appearance's id gets 404 where an item's belongs, and the other way round, even once it's
  removed.

### The trash
- Deleting what's in the trash already succeeds, and does nothing.
- `delete_everywhere` also deletes the item's appearances that are inside deleted branches. They're
  restored one at a time.
- A restore is refused if the old parent is deleted, or is now inside the branch. The owner can then
  name another place.
- Emptying takes all that's in the trash at that moment, even what the owner hasn't seen there.

### The recovery list
- A move or a mirror into a deleted branch is gathered, so a live branch never vanishes into one.
- An entry stays until an owner applies or dismisses it, one at a time. Restoring its branch doesn't
  apply it, and it stays if applying it is refused or its sender leaves the team. So an editor who
  keeps editing something deleted can hold up its removal until they lose that role.
- A rewrite that changes nothing doesn't count as the last to change a text, whether it's an entry
  or in a batch. If Bo sends "Two", "Three" and "Two", and an owner applies the first and the third,
  "Three" still applies.
- An entry gets `gone` even if the outline no longer recognizes the removed id that it names.
- An entry's changes are listed with their defaults, so an `add` that left out `task` shows it.

### People
- A role covers a whole outline, so nobody owns a single branch.
- Joining a team takes no consent. Anyone who signs up can learn whether a name has an account, and
  put outlines in that person's list.
- Two accounts' names can look the same, as when one has a Cyrillic letter.
- An account can't be deleted.
- A repeat of a write's `idempotency-key` gets the first reply, even if its sender has left the team.

### Limits
- An outline counts toward its starter's 100 until it's removed, even if they have left its team.
- Those who sign up are trusted with the server. The quotas let one account store about 8 GB, which
  is held in memory, and a full server refuses every team's additions.
- A full server refuses a batch that adds anything, even if it also deletes.
- Quotas are counted once a batch's last change is made, so any other refusal in it comes first.
- A batch that gets 422 has held up other writers for a second. A gathered one like that can only be
  dismissed, until there's less above what it names.
