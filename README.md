# Outline with mirrored branches

This is an HTTP service for a team that plans its work in a nested outline. One branch can appear in
several places, so the same live task can be under both a project and a person. Completing it in one
place completes it in all of them, and progress totals count it once.

Editors can work from stale copies. What they delete goes to a trash, and an owner can restore it. A
late change to something deleted isn't lost, but is gathered as an entry in a recovery list, which
an owner can apply or dismiss.

Two words are used throughout. An **item** has what's shared: its text, its status and its children.
An **appearance**, or line, puts an item under a parent item, and has its own position and folding.

## Try it

Build the server and start it:

    stet build      # writes tmp/main
    tmp/main        # serves http://127.0.0.1:8080, and keeps its data in data/

The settings `HOST`, `PORT` and `DATA` change that address and folder. Anyone who can reach the server
may sign up, and there's no limit on their rate of requests.

Then paste this into another terminal. It needs Python, curl 7.82 or later, and a server on which
nobody is named ann yet. It signs up, starts an outline, puts one task under both a project and a
person, and completes it.

```sh
field() { python3 -c "import json, sys; print(json.load(sys.stdin)$1)"; }
token=$(curl -s 127.0.0.1:8080/join --json '{"name":"ann","password":"a long password"}' | field '["token"]')
api() { route=$1; shift; curl -s -H "Authorization: Bearer $token" "127.0.0.1:8080$route" "$@"; }
plan=$(api /outlines --json '{"title":"Plan"}' | field '["id"]')
change() { api "/outlines/$plan/changes" --json "$1" | field '["item"]'; }

project=$(change '{"type":"add","text":"Launch","task":false,"to":{"parent":"'$plan'"}}')
person=$(change '{"type":"add","text":"Ann","task":false,"to":{"parent":"'$plan'"}}')
task=$(change '{"type":"add","text":"Write the post","to":{"parent":"'$project'"}}')
change '{"type":"mirror","item":"'$task'","to":{"parent":"'$person'"}}' > /dev/null
change '{"type":"complete","item":"'$task'","done":true}' > /dev/null
api "/outlines/$plan" | field '["items"][0]["progress"]'
```

It prints the whole outline's progress, in which the task counts once though it appears twice:

    {'done': 1, 'total': 1}

## What's proved, in short

The compiler proves these of every route:
- No request puts a branch inside itself.
- No request edits something that's deleted.
- Emptying the trash, or removing a branch from it, takes nothing that can be reached from the root.

It proves these of the code that deletes and counts. That the routes use that code is only tested.
- Deleting one appearance leaves all the others whole.
- A task counts exactly once in the total of each branch above it.

The proofs are about the stored data and the values that the routes work with. Reading requests,
writing replies and signing in are only tested. So are the order of lines, restoring, surviving a
crash, retries and what a full server allows. [The details](#whats-proved-in-detail) say just where
each proof stops. `stet prove` checks the proofs, and `stet test --scripts` runs the tests.

## Routes

`POST /join` and `POST /login` take `{name, password}`, and ignore the name's case. Each returns a
`token` to send with every other request, and `POST /logout` ends the one that it's sent with.
`POST /outlines` takes `{title}`, and makes you the owner. `GET /outlines` lists yours. The rest are
under `/outlines/:outline`, and give 404 to anyone who isn't on its team.

| Route | Least role | What it does |
|-|-|-|
| `GET` | viewer | Returns the root's branch. The root item has the outline's id, and its text is the title |
| `GET /items/:item` | viewer | Returns that item's branch, even if it's deleted |
| `POST /changes` | editor | Applies a change (200), or gathers it if it's about something deleted (202) |
| `POST /batches` | editor | Applies several changes (200), or gathers them as one entry (202) |
| `GET /trash` | viewer | Lists the deleted appearances, latest first |
| `POST /trash/:appearance/restore` | owner | Restores one to where it was with `{}`, or elsewhere with `{to}` |
| `DELETE /trash/:appearance` | owner | Removes one and what's beneath it, for good, unless an entry names any of that |
| `DELETE /trash` | owner | Removes all that's deleted, for good, unless an entry names any of it |
| `GET /recovery` | viewer | Lists the gathered changes as `{id, by, at, change}`, oldest first. A batch has `changes` in place of `change` |
| `POST /recovery/:entry/apply` | owner | Applies one, once what it's about is restored |
| `DELETE /recovery/:entry` | owner | Dismisses one |
| `GET /members` | viewer | Lists the team |
| `POST /members` | owner | Gives `{name, role}` the role `owner`, `editor` or `viewer` |
| `DELETE /members/:member` | owner | Removes a member by id. Anyone but the last owner may remove themselves |
| `DELETE` | owner | Removes the outline, for good |

A branch is `{deleted, items}`. It's flat, with the branch's own item first and every item once, as
`{id, text, text_version, status, progress: {done, total}, children: [{appearance, item, collapsed}]}`.
A status is `heading`, `open` or `done`. The lists of outlines, trash and recovery are
`{entries, next}`, and take `?limit=` (up to 200) and `?from=` (the last `next`).

An owner can add any account to a team by the name that it logs in with, ignoring case. An email
address is a name like any other: nobody checks whose it is, so anyone may have signed up with it.

An error is `{error, message}`. The codes of a 409 include `inside_itself`, `stale_text`,
`not_a_task`, `is_root`, `not_in_trash`, `parent_deleted`, `still_deleted`, `recovery_waiting`,
`gone` and `deleted_in_batch`.

## Changes

A change names things by id, so it means the same when it comes from a stale copy. `to` is
`{parent}` to go last under that item, and may also name a sibling's appearance as `before` or `after`.

| `type` | Fields | What it changes |
|-|-|-|
| `add` | `text`, `to`, and `task` (true if left out) | Makes an item, and its first appearance |
| `mirror` | `item`, `to` | Makes another appearance |
| `move` | `appearance`, `to` | That appearance |
| `indent` | `appearance`, `under` (the appearance above it) | That appearance, which goes last there |
| `outdent` | `appearance`, `out_of` (the appearance around it) | That appearance, which goes just after it |
| `collapse` | `appearance`, `collapsed` | That appearance |
| `delete` | `appearance` | That appearance, which goes to the trash |
| `delete_everywhere` | `item` | All of its appearances |
| `rewrite` | `item`, `text`, `text_version` (the one you saw) | The shared item |
| `complete` | `item`, `done` | The shared item |
| `convert` | `item`, `task` | The shared item, to a task or a heading |

A 200 has the `item`, and the `appearance` if the change was to one. Only a `rewrite` returns a
`text_version`, and a new item's is 1. A 202 has the `recovery` entry's id.

### Rewriting from a stale copy

A `rewrite` applies if it has the item's current version, or leaves the text as it is. It also applies
if it's a **follow-up** to the rewrite that last changed the text. That means that both were sent with
the same `text_version`, and one of these is true:
- The other one came earlier in the same batch.
- Both were gathered from the same sender, alone or in batches, and the other's entry is the earlier.

So an editor may go on rewriting a deleted item from one copy. Any other rewrite gets `stale_text`.

A client sends only a `text_version` that it was told. Versions count up, so one that counts ahead,
as for edits queued offline, can overwrite text that it hasn't seen.

### Retrying

To retry a write safely, send it with an `idempotency-key` header, which every write under `/outlines`
takes. For seven days from the first write, even across restarts, a repeat gets the first reply and
changes nothing. After that it may count as a new request.

Each person's keys are their own. Another request under a key that they have used gets 409
`key_reused`, but a write that was refused doesn't use up its key.

## Batches

`POST /batches` takes `{changes}`, with 1 to 200 changes in at most 64 KiB. A batch is applied whole,
gathered whole or refused whole. This one goes on from the session above:

```sh
api "/outlines/$plan/batches" --json '{"changes":[
  {"type":"add","ref":"copy","text":"Copy","to":{"parent":"'$project'"}},
  {"type":"add","ref":"draft","text":"Draft","to":{"parent":"$copy"}},
  {"type":"add","text":"Brief","to":{"parent":"$copy","before":"$draft"}},
  {"type":"mirror","item":"$copy","to":{"parent":"'$person'"}},
  {"type":"complete","item":"$draft","done":true}]}' > /dev/null
api "/outlines/$plan" | field '["items"][0]["progress"]'
```

It prints `{'done': 2, 'total': 4}`.

An `add` or a `mirror` in a batch may have a `ref` of 1 to 32 ASCII letters or digits. A later change
may write `$` and that name for an id. It means that change's item where an item belongs, and its new
appearance anywhere else.

1. A malformed batch gets 400, as does a `ref` that's given twice, or a name that no earlier change
   gave.
2. Each change is judged against the outline as it stands, with names counting as live. If any would
   get 404 alone, the batch gets 404.
3. Otherwise, if any would be gathered alone, the batch is gathered as one entry, and gets 202 with
   `{recovery}`.
4. Otherwise the changes are applied in order, and the reply is `{results}`, with each one's usual
   reply. If one is refused, the batch gets that refusal and nothing changes. One that's about
   something that the batch has deleted gets 409 `deleted_in_batch`.

An error's `field` begins with `changes[N]`, for the first change that causes it, counting from 0. A
quota's error has none, and nor does a full server's, or that of a body that isn't JSON in UTF-8.
Apart from `ref` and `$` names, a change is well formed in a batch exactly when it is alone.

A gathered batch names all that its changes name, apart from `$` names. So it can hold up emptying,
and applying it can get `gone` or `still_deleted`. Past those, applying it is step 4.

## Removing for good

Removing one branch takes an appearance that the trash lists. Any other gets `not_in_trash`, even if
it's inside a deleted branch. The line goes with everything beneath it, including lines that were
deleted from there earlier, and they stop counting toward the quota. But an item that also appears
outside the branch, even in the trash, stays with all that's under it. To be rid of such an item,
remove each of its appearances. Removing doesn't scrub the server's data files or its backups.

Emptying the trash or removing a branch gets `recovery_waiting`, and removes nothing, while an entry
names an item or an appearance that it would remove. The owner first applies or dismisses those
entries. `before` and `after` don't count as naming.

A change that names something that was removed in either way is still gathered, so that the team sees
it. Applying it gets `gone`, ahead of `still_deleted`, and it stays listed until it's dismissed.
Reading, restoring, deleting or removing what was removed gets 404, as does a change that names any
id that the outline never had. An outline recognizes the 20,000 ids that it removed most recently,
which is one full trash, and they count toward no quota. An older one gets 404.

## Limits

A text has at most 1,000 characters. A write gets 409 if it would pass a quota: 100 outlines started
by one member, and in each outline 1,000 members, 10,000 appearances (counting the deleted ones) and
10,000 gathered changes, counting each change of a batch.

One person may have 700,000 idempotency keys at a time, and a further one gets 429.

### When a batch is too slow

A batch that takes over a second gets 422 `over_cpu`, and changes nothing. Send fewer changes at once
when that happens. A full batch on a full outline that's 50 levels deep takes about 0.05 s, and a
paste into one list of 10,000 lines about 0.3 s.

Each change searches all that's above what it names. So count the appearances of that item and of
every item above it, by any path. **Once that count is about 1,000, a batch of 200 can get 422.** So
can a batch of 100 at about 2,000, and both come sooner on a slow or busy machine. Mirrors can get
there in a shallow outline. In both of these, 200 adds under the item got 422, and 100 passed:
- The item is mirrored under 1,200 different lines.
- The item is in each of 100 projects, and each project is under 50 people. That's only three levels.

### When memory is full

All of the data is held in memory. `STET_MEMORY` sets the limit, as in `STET_MEMORY=2G`, and it's
otherwise the container's or the machine's. 256M holds about 24 full outlines of 60-character lines.

| Memory in use | What gets 507 `memory`, and changes nothing |
|-|-|
| From 49% | An addition: a new line, mirror, outline, member of a team or gathered change, or a longer text. But about as many lines as were removed can be added again |
| From 55% | Every addition, a sign-up, and a write with a new `idempotency-key` unless it deletes or removes something |

The rest is kept free. So with 256M or more, a full server still lets an outline be read, a line be
deleted, and a branch, a trash or an outline be removed, and it then accepts additions again. That
stops holding in these cases:
- **A limit that was lowered** can leave the data past 55%. From about 70%, reading, deleting and
  removing may fail too.
- **Keys** stay until they expire, and no removal frees them. If they've taken the server to 55%,
  additions may be refused until then.
- **A reply of over 20 MB** may get 503 or 507. That's a full outline whose lines average 2,000
  bytes, and it can still be removed. 512M has room for 40 MB, and 1G for any reply.
- **Many large requests at once** share the free part, so one that gets 503 or 507 should be retried.

The cure is to restart with a higher `STET_MEMORY`. To go back to the old limit, first remove outlines
until they take under half.

While memory is half full, a reply of over 2,000 bytes isn't kept for its idempotency key. Its repeat
gets 409 `already_done`, and changes nothing.

## Upgrading from an earlier release

This release opens the data of every earlier one. Take a backup first, since an earlier release may
not open it afterward.
- Earlier releases let data fill more memory, so it may be past 55% or even 70%, with the effects
  above. Twice the old `STET_MEMORY` is enough for it.
- A key that was saved by a release that kept keys for one day still lasts only one day.
- An id that was removed by a release that didn't record removed ids gets 404, so a late change to it
  isn't gathered.

## What's proved, in detail

The proofs take the store's tables at their word. They stop at the values that a handler works with,
so reading a request, signing in, and a reply's status and JSON are only tested.

**Proved for every route,** including any that's added later:
- No request puts a branch inside itself, or leaves an appearance that names a missing item.
- Nothing that can be reached from the root, or that a waiting entry names, is removed for good,
  unless its whole outline is. A removed outline leaves no items, appearances, roles, gathered
  changes or removed ids behind.
- An item or an appearance that's removed for good is recorded as removed from its outline, and no
  other id is.
- A text changes only by a `rewrite` of that item, and every earlier copy is then stale. The rewrite
  has the current version, or is a follow-up to its sender's earlier entry. A batch changes a text
  only if it has such a rewrite, and leaves the text of one of its rewrites.
- An appearance goes to the trash only by a `delete` of it, or a `delete_everywhere` of its item.
- Nothing that's deleted is edited. A deleted item keeps its text and status, and isn't mirrored.
  Nothing is added or moved into a deleted branch. A deleted appearance isn't moved or folded,
  though it may be restored, go to the trash by the rule above, or be renumbered under a live
  parent. That a new route gathers such an edit, and doesn't just refuse it, is up to that route.
- Only an owner removes an outline or changes its team, though anyone may leave. A gathered change
  stays as it is until an owner removes it.
- Before the server looks for an item's appearances, or for all that's above or below it, it has
  found that item in the caller's outline.

**Proved of one step** inside a route. That the route runs the step on what was sent, and returns its
answer, is only tested, except for removing a branch. A quota or a full server may still refuse the
save.
- **Placing.** A branch is refused as inside itself exactly when its new parent is within it. No
  other appearance changes, apart from its position number. The order of siblings is only tested.
- **Deleting.** A `delete` of a live appearance succeeds, puts it in the trash and changes nothing
  else. Its item keeps all that was below it, and the item's other places can still be reached. A
  `delete_everywhere` that succeeds misses none.
- **Editing.** A `rewrite` of a live item succeeds if it has the current version, or is a
  follow-up. A change returns a version only if it carried that version's text. A `complete` that
  succeeds takes effect, and only a `complete` or a `convert` of an item alters its status. A change
  to the shared item alters no appearance, and a change to an appearance alters no item. The rest is
  only tested, such as that a batch keeps track of which rewrite may be followed up, that a valid
  `add`, `move`, `mirror` or `complete` is accepted, that a line goes where it was sent, and that
  moving it never takes it out of the root's reach.
- **Gathering.** A change whose ids are known is gathered exactly when it's about something deleted
  or removed, and isn't a deletion that's done already. One with an unknown id never is. A new entry
  holds that same change, and nothing else is altered. Nor can an entry be applied while what it's
  about is deleted. The entry's `by` and `at`, listing it, and that applying it takes effect are
  only tested.
- **Batches.** One whose ids are known is gathered exactly when one of its changes would be, with
  `$` names counting as live. A new entry then holds the whole batch, and nothing else is altered.
  Nor can it be applied while what it's about is deleted. That an applied batch makes each of its
  changes in order, that a refused one saves nothing, and an error's `field` are only tested. So is
  which line a `$` name means: the rules above let it be any that its batch adds or mirrors.
- **Emptying the trash.** It removes exactly the outline's items and appearances that can't be
  reached from its root. The rest are unchanged, and can still be reached. The check before it finds
  a waiting entry exactly when one names something that would go.
- **Removing a branch.** It succeeds exactly when the caller is an owner, the appearance is in the
  trash, and no entry names something that would go. It removes that appearance. Each other item and
  appearance stays, unchanged, exactly when the root still leads to it, counting paths through the
  trash. An item that's left loses no other line. That all that goes was beneath the removed line is
  only tested.
- **Removed ids.** Adding to their record keeps the latest 20,000. That emptying the trash and
  removing a branch keep the ids that were recorded earlier is only tested.
- **Totals.** A branch lists its own item and each one that the stored appearances put below it,
  once, with its stored text and status. Each item's `total` and `done` count each task below it
  exactly once. Its `children` are only tested.
- **Roles.** The check that a route starts with lets in exactly the roles that may view, change or
  manage, and gives 404 to anyone who isn't on the team. A route needs that check to read an
  outline's texts. That each route checks the actual caller, and for the right role, is only tested.

**Checked on every save,** and not proved: only editors and owners change an outline's items and
appearances, only owners restore an appearance, remove one for good or change the record of removed
ids, an outline keeps an owner, and the quotas. The first of those is also what would stop a change
from reaching another team's outline if two ids were ever the same. The proofs also rest on two
checks in the code: a new appearance's id is unused, and renumbered siblings are in one outline.

**Only tested:** everything else. That includes restoring, finding a member by name, how long a key
lasts, what a full server allows, when an entry is `gone`, the order of the trash, that what was
removed stays so after a restart, editors who act at once, and that no reply to an outsider depends
on what's in an outline, for which timing isn't compared. Random changes, batches, restores,
removals of a branch and emptyings of the trash are compared with a plain model, under a clock that
jumps about. Crashes, power losses and disk faults are simulated while the server adds, mirrors,
moves, rewrites, completes, deletes, gathers, restores, applies or dismisses an entry, applies or
gathers a batch, removes a branch, and empties the trash. test/largest.py and slow/most_mirrored.sh
run the largest outlines and batches through the built server, and test/full_server.py fills its
memory and then makes room.
