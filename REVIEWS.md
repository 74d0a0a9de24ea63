# Reviews

## 2027-01-06, at 4e3ac98

I found two small bugs, both in how a batch is read. I saw no lost data, wrong total, loop, panic or
access across teams.

### Bugs

1. **A change that's accepted alone is malformed in a batch.**
   - Input: add an item X, and send `POST /batches` with
     `{"changes":[{"type":"rewrite","item":"X","text":"Two","text_version":1.0}]}`. A client that
     holds its numbers as floats writes a version that way.
   - Right answer: the one that the change gets alone, since a batch is a list of the same changes.
     `POST /changes` applies it, with 200 and `text_version` 2.
   - The program: 400, "changes[0].text_version: must be a whole number, without a point". If X is
     deleted, the change alone is gathered, and the batch still gets 400.
2. **A batch's error for a repeated key doesn't say which change has it.**
   - Input: `POST /batches` with a good change, and then
     `{"type":"complete","item":"X","done":true,"done":true}`.
   - Right answer: 400 with a `field` that begins with `changes[1]`, as README.md promises. Sent
     alone, that change gets the `field` `done`.
   - The program: 400, "has a duplicate key in an object", with no `field`.

### For the owner to decide

These are gaps that README.md or NOTES.md names. I tried each, and each could hurt a user.

- **A batch gets 422 sooner than README.md suggests.** It gives about 3,000 appearances, and 200 adds
  under such an item do pass when its appearances share one parent. With the item mirrored under
  1,200 different lines, they got `over_cpu`. With 1,000, they did in one run of two.
- **Removed text can stay readable.** Mirror a line of Site elsewhere, delete that mirror and Site,
  and remove Site. The reply is a plain 204, and the team can still read the line. Once the mirror
  is removed too, the text is still in the data file, even after a restart.
- **An editor can hold up a removal.** One `complete` of a deleted task makes removing it get
  `recovery_waiting`. The error doesn't say which entry is in the way.
- **Counting versions ahead overwrites unseen text.** Ann rewrites version 1. Bo's two queued rewrites
  have versions 1 and 2. The first gets 409, and the second replaces her text.
- **Emptying takes what the owner hasn't seen.** Ann lists the trash, Bo deletes a line, and her
  emptying removes it for good.
- **One removed id strands a whole batch.** A batch that rewrites a live item and collapses a removed
  line is gathered, and applying it gets `gone`. Someone has to send the rewrite again.
- **Deleting a selection from the top down fails.** A batch that deletes a line and then its child
  gets `deleted_in_batch`.

### What I tried, on the built server

- 20,000 random changes, batches, restores, removals, emptyings and recovery steps in 100 outlines,
  with restarts, against a model of my own. Every status, error code, order and total agreed.
- The outline's routes as a stranger, a viewer and an editor, with another team's ids and page
  cursors, and with odd paths such as `DELETE /trash/`.
- Empty, longest, control-character and invalid text, extreme versions, and misspelled fields.
- Repeats of an `idempotency-key`: at once, after a restart, and with another body, path or sender.
- Races of a move with a mirror, of two rewrites, and of a removal with a restore or a late edit.
- Twelve kills during batches from six writers. Each acknowledged batch was kept whole, and no retry
  doubled one.
- A data file that's cut short or missing, a data folder that's linked or replaced while in use, and
  a second server on the same data. None lost a write silently.
- Outlines of 10,000 of the longest lines, both wide and deep, a nearly full recovery list, and full
  batches against 20,000 removed ids. Each request that I timed alone took under a second.

I didn't open data from an earlier release.
