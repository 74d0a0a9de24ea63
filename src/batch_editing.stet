// Applies or gathers a batch, as src/editing.stet does a single change. It's one change to the
// store, so if any part of it fails, nothing is saved. src/batch.stet reads one.
part proofs/batch_editing

import error
import json { Json }
import server/http { Request, Response, SignedIn }
import server/saved_state { Tx }
import server/verbs { Verbs }
import ./access { Visit }
import ./batch { Batch, Body, Line, Step, blame }
import ./change { Change, Target }
import ./editing { Applied, Receipt }
import ./effects
import ./item { Delivery, EntryStamp }
import ./room
import ./state { edits_nothing_deleted, Key, State }
import ./structure
import ./targets

pub fn add_routes(edit router: http.Router<Text>) {
  router.write("POST /outlines/:outline/batches", submit)
}

fn submit(
  caller: SignedIn<Text>,
  request: Request,
  outline: Str,
  body: http.Later<Body>,
  source: http.TextBody,
) -> Response {
  sent = batch.read_body(body, source)
  room.write(request, caller, (state, tx) => {
    claim if succeeds {
      effects.is_as_batch_asked(old state, state, outline, sent, entry: none)
    }

    visit = access.enter(state, tx.user_id, outline, :change)
    match apply_or_gather(edit state, edit tx, visit, sent) {
      :applied(results) => http.json_of(200, results)
      :gathered(recovery) => http.json_of(202, Receipt { recovery })
    }
  })
}

type Outcome = applied(Results) | gathered(Text)

fn apply_or_gather(edit state: State, edit tx: Tx, visit: Visit, sent: Batch) -> Outcome {
  spec is_late = targets.is_batch_too_late(old state, visit.outline(), sent)

  // A batch is gathered exactly when one of its changes would be, and all of its ids are known.
  claim if succeeds { (result is :gathered(_)) == is_late }
  claim if is_late {
    succeeds
      == every step in sent.steps { targets.step_has_known_ids(old state, visit.outline(), step) }
  }

  // It's then kept whole, in an entry of its own, and nothing else changes.
  claim if succeeds and result is :gathered(id) {
    effects.is_one_entry(old state, state, visit.key(id), :batch(sent))
  }

  if first_late(state, visit, sent) is none {
    return :applied(apply(edit state, edit tx, visit, sent, entry: none))
  }

  :gathered(editing.gather(edit state, edit tx, visit, :batch(sent)))
}

// The position of the first change that would be gathered if it were sent alone. It looks at them
// all, since a 404 for a later one comes first.
pub fn first_late(state: State, visit: Visit, sent: Batch) -> Int? {
  claim succeeds
    == every step in sent.steps { targets.step_has_known_ids(state, visit.outline(), step) }
  claim if succeeds {
    (result is not none) == targets.is_batch_too_late(state, visit.outline(), sent)
  }

  var first: Int? = none
  for index, step in sent.steps {
    is_late = blame(index, () => targets.step_has_deleted_target(state, visit, step))
    if is_late and first is none { first = index }
  }

  first
}

pub data Results { results: List<Applied> }
pub Results is Json

// `entry` is none unless the batch comes from the recovery list.
pub fn apply(
  edit state: State,
  edit tx: Tx,
  visit: Visit,
  sent: Batch,
  entry: EntryStamp?,
) -> Results {
  proved require not targets.is_batch_too_late(state, visit.outline(), sent)
  claim if succeeds {
    effects.is_as_batch_asked(old state, state, visit.outline(), sent, entry)
  }

  claim if succeeds {
    edits_nothing_deleted(old state, state) and effects.keeps_every_row(old state, state)
  }

  claim if succeeds { keeps_the_rest(old state, state) }

  spec start = state
  spec outline = visit.outline()
  var results = List<Applied>(), lines = Map<Text, Line>(), rewritten = Rewritten()
  for index, step in sent.steps {
    invariant effects.is_as_batch_asked(start, state, outline, sent, entry)
    invariant edits_nothing_deleted(start, state) and effects.keeps_every_row(start, state)
    invariant keeps_the_rest(start, state)
    invariant are_own_lines(start, outline, sent, lines)
    invariant lists_own_rewrites(start, state, outline, rewritten)

    change = batch.resolve(step.change.value, lines)
    proof resolves_fairly(start, outline, sent, index, lines, change)

    spec was = state
    spec old_rewritten = rewritten
    applied = apply_next(edit state, edit tx, visit, change, entry, edit rewritten) catch e {
      fail batch.at_change(index, e)
    }

    proof leaves_whats_deleted(start, was, state, outline, change)
    proof stays_as_asked(start, was, state, outline, sent, index, change, entry, old_rewritten)
    if step.name() is some(name) {
      appearance = applied.appearance else panic("only an add or a mirror gives a name")
      lines[name] = Line { item: applied.item, appearance }
    }

    results.push(applied)
  }

  Results { results }
}

// For each item whose text the batch has changed, the version that the last such rewrite had.
type Rewritten = Map<Text, Int>

fn apply_next(
  edit state: State,
  edit tx: Tx,
  visit: Visit,
  change: Change,
  entry: EntryStamp?,
  edit rewritten: Rewritten,
) -> Applied {
  spec outline = visit.outline()
  claim if succeeds { is_one_step(old state, state, outline, change, result) }
  claim if succeeds {
    effects.is_as_asked(
      old state,
      state,
      outline,
      change,
      delivery_of(change, entry, old rewritten),
    )
  }

  claim if succeeds {
    every id: Text {
      if rewritten.has(id) {
        (old rewritten).has(id) or effects.is_reworded(old state, state, (outline, id))
      }
    }
  }

  if targets.has_deleted_target(state, visit, change) {
    fail error.conflict("An earlier change deletes what it's about.", code: "deleted_in_batch")
  }

  var delivery = Delivery { entry }
  if change is :rewrite(rewrite) {
    delivery.version_in_batch = rewritten.get(rewrite.item)
    if rewrite.text != visit.item(state, rewrite.item).text {
      rewritten[rewrite.item] = rewrite.text_version
    }
  }

  editing.apply(edit state, edit tx, visit, change, delivery)
}
