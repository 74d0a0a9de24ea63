# Reviews

## 2027-01-06, at 4e3ac98

I found two small bugs, both in how a batch is read. I saw no lost data, wrong total, loop, panic or
access across teams.

### Bugs

1. **A change that's accepted alone is malformed in a batch.**
   - Input: add an item X, and send `POST /batches` with
     `{"changes":[{"type":"rewrite","item":"X","text":"Two","text_version":1.0}]}`. A client that
     holds its numbers as floats writes a version that way.
   - Right answer: the one that the change gets alone, since a batch is a list of the same changes.
     `POST /changes` applies it, with 200 and `text_version` 2.
   - The program: 400, "changes[0].text_version: must be a whole number, without a point". If X is
     deleted, the change alone is gathered, and the batch still gets 400.
2. **A batch's error for a repeated key doesn't say which change has it.**
   - Input: `POST /batches` with a good change, and then
     `{"type":"complete","item":"X","done":true,"done":true}`.
   - Right answer: 400 with a `field` that begins with `changes[1]`, as README.md promises. Sent
     alone, that change gets the `field` `done`.
   - The program: 400, "has a duplicate key in an object", with no `field`.

### For the owner to decide

These are gaps that README.md or NOTES.md names. I tried each, and each could hurt a user.

- **A batch gets 422 sooner than README.md suggests.** It gives about 3,000 appearances, and 200 adds
  under such an item do pass when its appearances share one parent. With the item mirrored under
  1,200 different lines, they got `over_cpu`. With 1,000, they did in one run of two.
- **Removed text can stay readable.** Mirror a line of Site elsewhere, delete that mirror and Site,
  and remove Site. The reply is a plain 204, and the team can still read the line. Once the mirror
  is removed too, the text is still in the data file, even after a restart.
- **An editor can hold up a removal.** One `complete` of a deleted task makes removing it get
  `recovery_waiting`. The error doesn't say which entry is in the way.
- **Counting versions ahead overwrites unseen text.** Ann rewrites version 1. Bo's two queued rewrites
  have versions 1 and 2. The first gets 409, and the second replaces her text.
- **Emptying takes what the owner hasn't seen.** Ann lists the trash, Bo deletes a line, and her
  emptying removes it for good.
- **One removed id strands a whole batch.** A batch that rewrites a live item and collapses a removed
  line is gathered, and applying it gets `gone`. Someone has to send the rewrite again.
- **Deleting a selection from the top down fails.** A batch that deletes a line and then its child
  gets `deleted_in_batch`.

### What I tried, on the built server

- 20,000 random changes, batches, restores, removals, emptyings and recovery steps in 100 outlines,
  with restarts, against a model of my own. Every status, error code, order and total agreed.
- The outline's routes as a stranger, a viewer and an editor, with another team's ids and page
  cursors, and with odd paths such as `DELETE /trash/`.
- Empty, longest, control-character and invalid text, extreme versions, and misspelled fields.
- Repeats of an `idempotency-key`: at once, after a restart, and with another body, path or sender.
- Races of a move with a mirror, of two rewrites, and of a removal with a restore or a late edit.
- Twelve kills during batches from six writers. Each acknowledged batch was kept whole, and no retry
  doubled one.
- A data file that's cut short or missing, a data folder that's linked or replaced while in use, and
  a second server on the same data. None lost a write silently.
- Outlines of 10,000 of the longest lines, both wide and deep, a nearly full recovery list, and full
  batches against 20,000 removed ids. Each request that I timed alone took under a second.

I didn't open data from an earlier release.

## 2027-01-07, at c4de74d

I looked where the review above didn't: accounts and teams, upgrades, a full server, paging and load.
I found two more bugs, and no lost data, wrong total, loop, panic or access across teams. The code is
unchanged, so the two bugs above are still open.

### Bugs

1. **Someone whose name is an email address can't be added to a team.**
   - Input: `POST /join` with the name `bo@example.com`, which gets 200 and a working token. Ann then
     sends `POST /members` to her outline with `{"name":"bo@example.com","role":"editor"}`.
   - Right answer: 200, and Bo is an editor. NOTES.md says that an owner adds someone by their
     account's name, and nothing rules this name out.
   - The program: 404, "Nobody has that name.", even after a restart. So it is for `bo@work` and
     `Bo @ Acme`, though not for `@bo`. If Bo starts an outline and makes Ann an owner, `GET /members`
     lists him, but changing his role gets the same 404. No route renames an account.
2. **A full server with little memory refuses the removals that would make room.**
   - Input: start with `STET_MEMORY=512M`, and fill outlines with about 9,800 lines of 60 characters
     each, under one top line. Delete that line in the first two. In the 83rd, an add gets 507. As
     their owner, remove the first one's branch, empty the second one's trash, and remove the third
     outline.
   - Right answer: 204 for each. NOTES.md says that a full server refuses additions, and these are
     the only ways to free its room.
   - The program: 507 `memory`, "there's no room to save it", for all three, even after a restart.
     Removing one line or an empty outline worked, but every team's adds were still refused. It's the
     same with 128M and 256M. They succeeded once I raised the limit, and on a server filled at 1G.

### For the owner to decide

I tried each of these, and each could hurt a user.

- **A retry after a day is applied twice.** README.md calls a retry with an `idempotency-key` safe,
  and gives no time limit. In a scene, a repeated `add` did nothing after 23 hours, and made a second
  line after 25. An editor who loses a reply and is offline for a weekend would meet that.
- **A shallow outline can get 422 too.** Mirror each of 100 projects under each of 50 people, and one
  checklist under every project. A batch of 200 adds to the checklist gets `over_cpu`. That's three
  levels, and no item has more than 101 appearances, so README.md's limits don't warn of it.
- **An old entry undoes newer work.** Bo reopens a deleted task, which is gathered. Ann restores it,
  and Bo completes it. Applying the entry gets 200 and reopens it, with no warning.
- **A starter can lose their quota for good.** Cy starts 100 outlines, hands them over and leaves
  them. Cy's list is empty, but a new outline gets 409 until someone else removes one.
- **Names can look the same.** `ann` and `аnn`, with a Cyrillic first letter, are two accounts. A name
  is all that the trash and the recovery list show of a sender.

### What I tried, on the built server unless it says otherwise

- Data from four earlier releases (a0c5f57, 1b405ec, a44971d and 09b7e2f), opened directly and through
  each in turn, after a clean stop and after a kill. Every branch, list, token and stored reply was the
  same, and old entries could be applied and counted toward the quota.
- Signing up, in and out, with odd names, other cases and repeated keys. The log had no text,
  password or token.
- About 2,700 changes with a wrong, missing or extra field, alone and in a batch. They showed no new
  difference that matters.
- Two owners who leave or demote each other at once, an outline removed during a batch, and an entry
  applied twice at once.
- Paging through the trash and the recovery list while restoring and applying, and through 121
  deletions that tie.
- 4,000 adds, moves, deletions and restores crowded around the same siblings, against a plain list.
- Up to 100 readers at once of full outlines, a reply of 62 MB, 60 levels of doubled mirrors, and
  eight pastes at once. Another team's writes waited about half a second at most.
- A data file that can't grow, which gave 507 and lost nothing. In a scene, a clock that's set back
  two days over a restart, which left both lists in order.
- The two sessions in README.md.

I didn't try backups, or check again what README.md calls proved.
