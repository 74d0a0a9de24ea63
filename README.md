# Outline with mirrored branches

An HTTP outlining service in which one branch can appear in several places. An **item** has what's
shared: its text, its status and its children. An **appearance** puts an item under a parent item,
and has its own position and folding. Totals count each task once.

## Running it

    stet build      # writes tmp/main
    tmp/main        # serves http://127.0.0.1:8080, and keeps its data in data/

`HOST`, `PORT` and `DATA` change those. This session, which needs curl and Python, puts one task
under both a project and a person:

```sh
field() { python3 -c "import json, sys; print(json.load(sys.stdin)$1)"; }
token=$(curl -s 127.0.0.1:8080/join --json '{"name":"ann","password":"a long password"}' | field '["token"]')
api() { path=$1; shift; curl -s -H "Authorization: Bearer $token" "127.0.0.1:8080$path" "$@"; }
plan=$(api /outlines --json '{"title":"Plan"}' | field '["id"]')
change() { api "/outlines/$plan/changes" --json "$1" | field '["item"]'; }

project=$(change '{"type":"add","text":"Launch","task":false,"to":{"parent":"'$plan'"}}')
person=$(change '{"type":"add","text":"Ann","task":false,"to":{"parent":"'$plan'"}}')
task=$(change '{"type":"add","text":"Write the post","to":{"parent":"'$project'"}}')
change '{"type":"mirror","item":"'$task'","to":{"parent":"'$person'"}}'
change '{"type":"complete","item":"'$task'","done":true}'
api "/outlines/$plan" | field '["items"][0]["progress"]'    # {'done': 1, 'total': 1}
```

## Routes

`POST /join` and `POST /login` take `{name, password}` and return a `token`, and `POST /logout` ends
it. `POST /outlines` takes `{title}`, and makes you the owner. `GET /outlines` lists yours. The rest
are under `/outlines/:outline`, and give 404 to anyone who isn't on its team.

| Route | Least role | What it does |
|-|-|-|
| `GET` | viewer | Returns the root's branch. The root item has the outline's id, and its text is the title |
| `GET /items/:item` | viewer | Returns that item's branch, even if it's deleted |
| `POST /changes` | editor | Applies a change (200), or gathers it if it's about something deleted (202) |
| `GET /trash` | viewer | Lists the deleted appearances, latest first |
| `POST /trash/:appearance/restore` | owner | Restores one to where it was with `{}`, or elsewhere with `{to}` |
| `DELETE /trash` | owner | Removes all that's deleted, for good |
| `GET /recovery` | viewer | Lists the gathered changes as `{id, by, at, change}`, oldest first |
| `POST /recovery/:entry/apply` | owner | Applies one, once what it's about is restored |
| `DELETE /recovery/:entry` | owner | Dismisses one |
| `GET /members` | viewer | Lists the team |
| `POST /members` | owner | Gives `{name, role}` the role `owner`, `editor` or `viewer` |
| `DELETE /members/:member` | owner | Removes a member by id. Anyone but the last owner may remove themselves |
| `DELETE` | owner | Removes the outline, for good |

A branch is `{deleted, items}`. It's flat, with the branch's own item first and every item once, as
`{id, text, text_version, status, progress: {done, total}, children: [{appearance, item, collapsed}]}`.
A status is `heading`, `open` or `done`. The lists of outlines, trash and recovery are
`{entries, next}`, and take `?limit=` (up to 200) and `?from=` (the last `next`).

## Changes

A change names things by id, so it means the same when it comes from a stale copy. `to` is
`{parent}` to go last under that item, and may also name a sibling's appearance as `before` or `after`.

| `type` | Fields | What it changes |
|-|-|-|
| `add` | `text`, `to`, and `task` (true if left out) | Makes an item, and its first appearance |
| `mirror` | `item`, `to` | Makes another appearance |
| `move` | `appearance`, `to` | That appearance |
| `indent` | `appearance`, `under` (the appearance above it) | That appearance, which goes last there |
| `outdent` | `appearance`, `out_of` (the appearance around it) | That appearance, which goes just after it |
| `collapse` | `appearance`, `collapsed` | That appearance |
| `delete` | `appearance` | That appearance, which goes to the trash |
| `delete_everywhere` | `item` | All of its appearances |
| `rewrite` | `item`, `text`, `text_version` (the one you saw) | The shared item |
| `complete` | `item`, `done` | The shared item |
| `convert` | `item`, `task` | The shared item, to a task or a heading |

A 200 has the `item`, and its `appearance` or `text_version` if the change was to one of those. A 202
has the `recovery` entry's id. To retry a write safely, send it with an `idempotency-key` header.

An error is `{error, message}`. The codes of a 409 include `inside_itself`, `stale_text`,
`not_a_task`, `is_root`, `not_in_trash`, `parent_deleted` and `still_deleted`.

A text has at most 1,000 characters. A write gets 409 if it would pass a quota: 100 outlines started
by one member, and in each outline 1,000 members, 10,000 appearances (counting the deleted ones) and
10,000 gathered changes.

## What's proved, and what isn't

**Proved,** taking the store's tables at their word:
- No request puts a branch inside itself. Placing a branch is refused for that reason only when the
  new parent really is within it.
- Deleting one appearance changes no other. Its item keeps all that was below it, and the other
  places where that item appears can still be reached.
- Given a branch's items and links, a total counts each task below exactly once. Reading those from
  the store, and putting the total in the reply, are only tested.
- A different text is accepted exactly when it comes with the current version.
- A change that's gathered adds an entry to the recovery list, and leaves the items and appearances
  as they were. Which changes are gathered, and what the entry holds, are only tested.

**Checked on every save:** only editors and owners change an outline, and only owners restore,
clear the recovery list or change the team. So are the quotas.

**Only tested:** everything else. That includes the order of siblings, restoring and emptying the
trash, keeping teams from reading each other's outlines, editors who act at once, and surviving
crashes. Random changes are compared with a plain model, and test/largest.py and
slow/most_mirrored.sh run the largest outlines through the built server.
