// Applies or gathers a batch. It's one change to the store, so if any part of it fails, nothing is
// saved.
import error
import json { Json }
import server/http { Request, Response, SignedIn }
import server/saved_state { Tx }
import server/verbs { Verbs }
import ./access { Visit }
import ./batch { Batch, Body, Line, blame }
import ./change { Change }
import ./editing { Applied, Receipt }
import ./item { Entry }
import ./state { database, State }
import ./targets

pub fn add_routes(edit router: http.Router<Text>) {
  router.write("POST /outlines/:outline/batches", submit)
}

fn submit(caller: SignedIn<Text>, request: Request, outline: Str, body: Body) -> Response {
  sent = body.read()
  database.write(request, caller, (state, tx) => {
    visit = access.enter(state, tx.user_id, outline, :change)
    match apply_or_gather(edit state, edit tx, visit, sent) {
      :applied(results) => http.json_of(200, results)
      :gathered(recovery) => http.json_of(202, Receipt { recovery })
    }
  })
}

type Outcome = applied(Results) | gathered(Text)

fn apply_or_gather(edit state: State, edit tx: Tx, visit: Visit, sent: Batch) -> Outcome {
  if first_late(state, visit, sent) is none {
    return :applied(apply(edit state, edit tx, visit, sent, entry: none))
  }

  :gathered(editing.gather(edit state, edit tx, visit, :batch(sent)))
}

// The position of the first change that would be gathered if it were sent alone. It looks at them
// all, since a 404 for a later one comes first.
pub fn first_late(state: State, visit: Visit, sent: Batch) -> Int? {
  var first: Int? = none
  for index, step in sent.steps {
    is_late = blame(index, () => targets.step_has_deleted_target(state, visit, step))
    if is_late and first is none { first = index }
  }

  first
}

pub data Results { results: List<Applied> }
pub Results is Json

// `entry` is none unless the batch comes from the recovery list.
pub fn apply(edit state: State, edit tx: Tx, visit: Visit, sent: Batch, entry: Entry?) -> Results {
  var results = List<Applied>(), lines = Map<Text, Line>(), drafts = Drafts()
  for index, step in sent.steps {
    change = batch.resolve(step.change.value, lines)
    applied = blame(index, () => apply_next(edit state, edit tx, visit, change, entry, edit drafts))
    if step.name() is some(name) {
      appearance = applied.appearance else panic("only an add or a mirror gives a name")
      lines[name] = Line { item: applied.item, appearance }
    }

    results.push(applied)
  }

  Results { results }
}

// For each item whose text the batch has changed, the version that the last such rewrite had.
type Drafts = Map<Text, Int>

fn apply_next(
  edit state: State,
  edit tx: Tx,
  visit: Visit,
  change: Change,
  entry: Entry?,
  edit drafts: Drafts,
) -> Applied {
  if targets.has_deleted_target(state, visit, change) {
    fail error.conflict("An earlier change deletes what it's about.", code: "deleted_in_batch")
  }

  var is_retyped = false
  if change is :rewrite(rewrite) and rewrite.text != visit.item(state, rewrite.item).text {
    is_retyped = drafts.get(rewrite.item) == rewrite.text_version
    drafts[rewrite.item] = rewrite.text_version
  }

  editing.apply(edit state, edit tx, visit, change, entry, is_retyped)
}
