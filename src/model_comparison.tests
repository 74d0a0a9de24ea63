// Takes random steps of every kind on both the server and the model in src/model.tests, and
// compares them after each one. A step may name anything that ever existed, as one from a stale
// copy would.
import json
import random { Rng }
import server/scenarios { Reply, kill, move_clock, start }
import ./branches { BranchView, ChildView, ItemView }
import ./model { Beside, Model, Sent, Step, Thing }
import ./progress { Progress }
import ./requests
import ./scenes { Plan, start_plan, with_server }
import ./structure { Spot }

// Every run ends by emptying the trash. Unless it empties often, the trash piles up until then.
table Run               | seeds: Int | empties_often: Bool | has_batches: Bool | removes_branches: Bool {
  changes               | 40         | false               | false             | false
  emptyings             | 20         | true                | false             | false
  batches_and_emptyings | 20         | true                | true              | false
  batches               | 20         | false               | true              | false
  batches_and_removals  | 40         | false               | true              | true
}

const last_turn = 150
const restart_turn = 100

test "the server agrees with the model" with scenarios {
  set_time_limit(5m)
  runs = Run.all.flat_map(run => List.filled(Size(run.seeds), run))
  seed = each(0..runs.size)
  var rng = random.new(u64(seed))
  with_server(() => {
    var both = start_both()
    for turn in 0..=last_turn {
      both.take_turn(edit rng, runs[seed], is_last: turn == last_turn)

      // No order may rest on the clock, which can stand still or go back.
      if turn % 10 == 0 { move_clock([1h, -30s, -10m][turn / 10 % 3]) }

      if turn == restart_turn {
        kill()
        start([])
      }

      both.expect_same_branch(0)
      both.expect_same_branch(rng.below(both.ids.items.size))
    }
  })
}

// ## Taking a turn

// One outline, on the server and in the model. `entries` has the server's id for each entry of the
// model's recovery list.
data Both { ann: Plan, model: Model, ids: Ids, entries: List<Text> = [] }

fn start_both() -> Both {
  ann = start_plan("ann")
  model = Model { things: [Thing { text: "Plan of ann", is_task: false }] }
  Both { ann, model, ids: Ids { items: [ann.root] } }
}

type Action = restore | apply_entry | restore_elsewhere | remove_branch | send

// Half of the draws are for an editor's change or batch.
const actions: List<Action> = [
  :restore,
  :apply_entry,
  :restore_elsewhere,
  :remove_branch,
  :send,
  :send,
  :send,
  :send,
]

// An action that has nothing to work on gives way to sending.
fn Both.take_turn(edit self, edit rng: Rng, run: Run, is_last: Bool) {
  action = actions[rng.below(actions.size)]
  if is_last or (run.empties_often and rng.below(20) == 0) { return @empty_trash() }

  match action {
    :restore => if rng.choice(@model.trash()) is some(line) { return @restore(line.number) }
    :apply_entry => if not @entries.is_empty() { return @apply_entry(rng.below(@entries.size)) }
    :restore_elsewhere => {
      // This may also pick a line that was removed.
      if rng.below(2) == 0 and rng.choice(@model.lines.filter(it => it.is_deleted)) is some(line) {
        parent = rng.below(@ids.items.size)
        return @restore_to(line.number, parent, draw_beside(edit rng, @ids))
      }
    }
    :remove_branch => if run.removes_branches and rng.choice(@model.trash()) is some(line) {
      // Any line may be asked for, even one that the trash doesn't list.
      _ = @try_removal(:branch(rng.below(@ids.lines.size)))
      return @force_removal(:branch(line.number))
    }
    :send => {}
  }

  if run.has_batches and rng.below(2) == 0 {
    @send(draw_batch(edit rng, @ids, @model))
  } else {
    @send(draw_likely_step(edit rng, @ids, @model))
  }
}

fn Both.send(edit self, step: Step) {
  reply = @ids.send(@ann, step)
  expect reply.status() == @model.send("ann", step)
  @expect_same_fault(step, reply)
  if reply.status() == 200 { @ids.record(step, reply) }
  if reply.status() == 202 { @entries.push(reply.text_at("recovery")) }
}

fn Both.apply_entry(edit self, at: Int) {
  step = @model.recovery[at].step
  reply = @ann.apply(@entries[at])
  expect reply.status() == @model.apply(at)
  expect reply.contains(`"error":"gone"`) == @model.names_something_gone(step)
  @expect_same_fault(step, reply)
  if reply.status() == 200 {
    @ids.record(step, reply)
    _ = @entries.remove(at)
  }
}

fn Both.restore(edit self, line: Int) {
  expect @ann.restore(@ids.lines[line]).status() == @model.restore(line)
}

fn Both.restore_to(edit self, line: Int, parent: Int, beside: Beside) {
  reply = @ann.restore(@ids.lines[line], @ids.items[parent], @ids.spot(beside))
  expect reply.status() == @model.restore_to(line, parent, beside)
}

fn Both.empty_trash(edit self) {
  @expect_same_lists()
  @force_removal(:whole_trash)
}

type Removal = whole_trash | branch(line: Int)

// Returns the status that both gave.
fn Both.try_removal(edit self, removal: Removal) -> Int {
  (status, expected) = match removal {
    :whole_trash => (@ann.empty_trash().status(), @model.empty_trash())
    :branch(line) => (@ann.remove_for_good(@ids.lines[line]).status(), @model.remove_for_good(line))
  }

  expect status == expected
  expected
}

// Ann dismisses just the entries that are in the way, and tries again after each.
fn Both.force_removal(edit self, removal: Removal) {
  while @try_removal(removal) == 409 {
    at = @model.recovery.find_where(entry => match removal {
      :whole_trash => @model.holds_up_emptying(entry)
      :branch(line) => @model.holds_up_removing(entry, line)
    }) else panic("only an entry holds up a removal of what the trash lists")

    expect @ann.dismiss(@entries.remove(at)).status() == 204
    _ = @model.recovery.remove(at)
  }

  @expect_same_lists()
  for item in 0..@ids.items.size { @expect_same_branch(item) }
}

// ## Comparing

fn Both.expect_same_fault(self, step: Step, reply: Reply) {
  if step is :batch(_) and reply.status() >= 400 {
    expect reply.text_at("field") == "changes[{@model.at_fault}]"
  }
}

fn Both.expect_same_branch(self, top: Int) {
  reply = @ann.get("/items/{@ids.items[top]}")
  expect reply.status() == if @model.things[top].is_gone { 404 } else { 200 }
  if @model.things[top].is_gone { return }

  branch = json.decode<BranchView>(reply.body)
  numbers = Set.of([top] + @model.below(top))
  expect branch.deleted == not @model.shows(top)
  expect branch.items[0].id == @ids.items[top] and branch.items.size == numbers.size
  for number in numbers {
    thing = @model.things[number]
    tasks = Set.of(@model.below(number).filter(each => @model.things[each].is_task))
    expect branch.items.has(ItemView {
      id: @ids.items[number],
      text: thing.text,
      text_version: thing.version,
      status: if thing.is_done { :done } else if thing.is_task { :open } else { :heading },
      progress: Progress {
        done: tasks.count(each => @model.things[each].is_done),
        total: tasks.size,
      },
      children: @model.children(number).map(line => ChildView {
        appearance: @ids.lines[line.number],
        item: @ids.items[line.item],
        collapsed: line.is_collapsed,
      }),
    })
  }
}

fn Both.expect_same_lists(self) {
  expect @ann.listed("recovery", "id") == @entries

  // The latest is first. Those that one step deleted may come in any order.
  listed = @ann.listed("trash", "appearance")
  deleted_in = Map.of(@model.trash(), line => (@ids.lines[line.number], line.deleted_in))
  expect listed.sorted() == deleted_in.keys().sorted()
  expect listed.map(id => deleted_in[id]).reversed().is_sorted()
}

// ## Drawing a step

fn draw_beside(edit rng: Rng, ids: Ids) -> Beside {
  other = rng.below(ids.lines.size)
  match rng.below(3) {
    0 => :nothing
    1 => :before(other)
    else => :after(other)
  }
}

fn draw_step(edit rng: Rng, ids: Ids) -> Step {
  if ids.lines.size < 4 { return :add(rng.below(ids.items.size), :nothing, true) }

  (item, parent) = (rng.below(ids.items.size), rng.below(ids.items.size))
  (line, other) = (rng.below(ids.lines.size), rng.below(ids.lines.size))
  beside = draw_beside(edit rng, ids)
  is_on = rng.below(4) > 0
  match rng.below(16) {
    0 | 1 => :add(parent, beside, is_on)
    2..=4 => :mirror(item, parent, beside)
    5 | 6 => :move(line, parent, beside)
    7 => :indent(line, other)
    8 => :outdent(line, other)
    9 => :collapse(line, is_on)
    10 => :rewrite(item, "text {rng.below(3)}", 1 + rng.below(2))
    11 | 12 => :complete(item, is_on)
    13 => :convert(item, is_on)
    14 => :delete(line)
    else => if is_on { :delete(line) } else { :delete_everywhere(item) }
  }
}

// Once much has been removed for good, most steps would otherwise name some of it.
fn draw_likely_step(edit rng: Rng, ids: Ids, model: Model) -> Step {
  for _ in 0..3 {
    step = draw_step(edit rng, ids)
    if not model.names_something_gone(step) { return step }
  }

  draw_step(edit rng, ids)
}

// Most of its steps are about what's live, or about its own lines, so that many batches are
// applied.
fn draw_batch(edit rng: Rng, ids: Ids, model: Model) -> Step {
  var steps = List<Step>(), names = List<Int>()
  for at in 0..1 + rng.below(6) {
    var step = draw_step(edit rng, ids)
    for _ in 0..rng.below(20) {
      if model.status_alone("ann", step) != 200 { step = draw_step(edit rng, ids) }
    }

    if steps.last() is some(:rewrite(item, _, version)) and rng.below(3) > 0 {
      step = :rewrite(item, "text {rng.below(3)}", version + rng.below(4) / 3)
    } else if rng.choice(names) is some(name) {
      (as_item, as_line) = (rng.below(3), rng.below(3))
      step = step.renumber(
        item => if item % 3 == as_item { name } else { item },
        line => if line % 3 == as_line { name } else { line },
      )
    }

    if step is :add(_, _, _) | :mirror(_, _, _) { names.push(-1 - at) }
    steps.push(step)
  }

  :batch(steps)
}

// ## Sending a step to the server

// The server's id for each of the model's numbers.
data Ids { items: List<Text>, lines: List<Text> = [] }

fn Ids.item(self, number: Int) -> Text {
  if number < 0 { "${-1 - number}" } else { @items[number] }
}

fn Ids.line(self, number: Int) -> Text {
  if number < 0 { "${-1 - number}" } else { @lines[number] }
}

fn Ids.spot(self, beside: Beside) -> Spot {
  match beside {
    :nothing => :last
    :before(line) => :before(@line(line))
    :after(line) => :after(@line(line))
  }
}

fn Ids.change(self, step: Step) -> Text {
  match step {
    :add(parent, beside, is_task) => requests.add("new", @item(parent), @spot(beside), is_task)
    :mirror(item, parent, beside) => requests.mirror(@item(item), @item(parent), @spot(beside))
    :move(line, parent, beside) => requests.move(@line(line), @item(parent), @spot(beside))
    :indent(line, under) => requests.indent(@line(line), @line(under))
    :outdent(line, out_of) => requests.outdent(@line(line), @line(out_of))
    :collapse(line, is_on) => requests.collapse(@line(line), is_on)
    :rewrite(item, text, version) => requests.rewrite(@item(item), text, version)
    :complete(item, is_on) => requests.complete(@item(item), is_on)
    :convert(item, is_on) => requests.convert(@item(item), is_on)
    :delete(line) => requests.delete(@line(line))
    :delete_everywhere(item) => requests.delete_everywhere(@item(item))
    :batch(_) => panic("a batch isn't one change")
  }
}

// In a batch, each new line's `ref` is its step's position.
fn Ids.send(self, plan: Plan, step: Step) -> Reply {
  :batch(steps) = step else return plan.send(@change(step))
  plan.batch(List.filled_by(steps.size, at => {
    change = @change(steps[at])
    is_named = steps[at] is :add(_, _, _) | :mirror(_, _, _)
    if is_named { requests.named("{at}", change) } else { change }
  }))
}

// Notes the ids that a step has made. `path` is where its result is in the reply.
fn Ids.record(edit self, step: Step, reply: Reply, path: Str = "") {
  if step is :add(_, _, _) { @items.push(reply.text_at("{path}item")) }
  if step is :add(_, _, _) | :mirror(_, _, _) { @lines.push(reply.text_at("{path}appearance")) }
  if step is :batch(steps) {
    for at, part in steps { @record(part, reply, "results.{at}.") }
  }
}
