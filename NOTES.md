# Notes

## Open questions about the spec
None.

## Rules that must always hold
1. No branch is ever inside itself, whether by a move, a mirror or a restore.
2. Deleting one appearance leaves all the others whole.
3. A task counts exactly once in the total of any branch above it, however many paths lead to it.
4. An edit to something deleted changes nothing and goes to the recovery list, even after the trash
   is emptied, within the limits in README.md. Past those, or if its own batch did the deleting,
   it's refused, and never dropped silently.
5. Nobody's rewrite replaces someone else's text that they haven't seen, so a version is only told
   to someone who has its text.
6. Only its team sees an outline, only its editors and owners change it, and only its owners restore
   a branch or remove one for good.
7. A change that was acknowledged survives a crash.
8. Emptying the trash, or removing one branch from it, leaves all that's live as it was, and never
   removes anything that a waiting entry names.
9. An item exists for as long as any appearance names it, even one in the trash.
10. A batch is applied whole, gathered whole or refused whole. No reader, other editor or crash ever
    meets part of one.
11. An applied batch leaves what its changes would leave if sent one by one, except that a rewrite
    may follow an earlier one in the batch that had the same version.
12. What's been removed for good can't be read or restored, even after a restart.
13. Anyone who can log in can be put on a team by the name that they log in with.
14. A server that refuses additions for lack of memory still allows reading, deleting and removing,
    and then accepts additions again, within the limits in README.md.
15. A write that's repeated under its key within seven days takes effect once.
16. Apart from `ref` and `$` names, a change is well formed in a batch exactly when it is alone, and
    a malformed one's error says which change it is. A body that isn't JSON has no changes to name.

All of these hold for batches as they do for single changes.

## Other rules
- A child of a mirrored branch is one appearance. Deleting, moving or collapsing it does so wherever
  the branch shows.
- A total covers only what's below an item, so a task isn't in its own. Completing a branch doesn't
  complete what's in it.
- Owners own a whole outline, and not a single branch.
- If two editors change the same thing from the same copy, the later move or completion wins, and
  the later text is refused.
- Versions count up, and the server trusts that a sender saw the one that they send.
- Restoring a branch doesn't apply what was gathered for it. An owner applies or dismisses each
  entry, one at a time. So an editor who keeps editing something deleted can hold up its removal
  until they lose that role.
- An entry that changes nothing isn't the later one. If Bo sends "Two", "Three" and "Two", and an
  owner applies the first and the third, "Three" still applies. Nor is a rewrite that changes
  nothing the earlier one in its batch.
- Emptying takes all that's in the trash at that moment, even what the owner hasn't seen there.
- An entry gets `gone` even if the outline no longer recognizes the removed id that it names.
- An appearance's id gets 404 where an item's belongs, and the other way round, even once it's
  removed.
- Joining a team takes no consent. Anyone who signs up can learn whether a name has an account, and
  put outlines in that person's list.
- An outline counts toward its starter's 100 until it's removed, even if they have left its team.
- Those who sign up are trusted with the server. The quotas let one account store about 8 GB, which
  is held in memory, and a full server refuses every team's additions.
- A full server refuses an edit to something deleted, since gathering it is an addition. It refuses
  a batch whole if that adds anything, even if it also deletes.
- A repeat of a write's `idempotency-key` gets the first reply, even if its sender has left the team.
- An account can't be deleted.
- If `before` or `after` names no appearance under that parent, the change goes last there.
- An indent or an outdent follows the appearance that it names, even if that has since moved.
- An item may appear more than once under the same parent.
- Collapsing is the same for the whole team.
- A rewrite to the text that an item already has succeeds, whatever its version.
- A task that's made a heading forgets whether it was done.
- Deleting what's in the trash already succeeds, and does nothing. An appearance in the trash still
  marks a place for `before` and `after`.
- `delete_everywhere` also deletes the item's appearances that are inside deleted branches.
- A restore is refused if the old parent is deleted, or is now inside the branch. The owner can then
  name another place. An item that was deleted everywhere is restored one appearance at a time.
- A move or a mirror into a deleted branch is gathered, so a live branch never vanishes into one.
- A gathered change stays in the list if it's refused when applied, or its sender leaves the team.
- A batch is gathered even if one of its changes would be refused when applied.
- A batch that's too slow for an extreme outline gets 422 and changes nothing, after holding up other
  writers for a second. A gathered one like that can only be dismissed, until the outline is
  shallower.
- Quotas are counted once a batch's last change is made, so any other refusal in it comes first.
- An entry's changes are listed with their defaults, so an `add` that left out `task` shows it.
