// Takes random steps on both the server and the model, and compares them after each one. A step may
// name anything that ever existed, as one from a stale copy would.
import random { Rng }
import server/scenarios { Reply, kill, move_clock, start }
import ./model { Beside, Model, Step, Thing }
import ./requests
import ./scenes { Plan, start_plan, with_server }
import ./structure { Spot }

// The server's id for each of the model's numbers.
data Ids { items: List<Text>, lines: List<Text> = [] }

fn draw_beside(edit rng: Rng, ids: Ids) -> Beside {
  other = rng.below(ids.lines.size)
  match rng.below(3) {
    0 => :nothing
    1 => :before(other)
    else => :after(other)
  }
}

fn draw_step(edit rng: Rng, ids: Ids) -> Step {
  if ids.lines.size < 4 { return :add(rng.below(ids.items.size), :nothing, true) }

  (item, parent) = (rng.below(ids.items.size), rng.below(ids.items.size))
  (line, other) = (rng.below(ids.lines.size), rng.below(ids.lines.size))
  beside = draw_beside(edit rng, ids)
  is_on = rng.below(4) > 0
  match rng.below(16) {
    0 | 1 => :add(parent, beside, is_on)
    2..=4 => :mirror(item, parent, beside)
    5 | 6 => :move(line, parent, beside)
    7 => :indent(line, other)
    8 => :outdent(line, other)
    9 => :collapse(line, is_on)
    10 => :rewrite(item, "text {rng.below(3)}", 1 + rng.below(2))
    11 | 12 => :complete(item, is_on)
    13 => :convert(item, is_on)
    14 => :delete(line)
    else => if is_on { :delete(line) } else { :delete_everywhere(item) }
  }
}

// Once the trash has been emptied, most steps would otherwise name something that it removed.
fn draw_likely_step(edit rng: Rng, ids: Ids, model: Model) -> Step {
  for _ in 0..3 {
    step = draw_step(edit rng, ids)
    if not model.names_something_gone(step) { return step }
  }

  draw_step(edit rng, ids)
}

// Most of its steps are about what's live, or about its own lines, so that many batches are
// applied.
fn draw_batch(edit rng: Rng, ids: Ids, model: Model) -> Step {
  var steps = List<Step>(), names = List<Int>()
  for at in 0..1 + rng.below(6) {
    var step = draw_step(edit rng, ids)
    for _ in 0..rng.below(20) {
      if model.status_alone("ann", step) != 200 { step = draw_step(edit rng, ids) }
    }

    if steps.last() is some(:rewrite(item, _, version)) and rng.below(3) > 0 {
      step = :rewrite(item, "text {rng.below(3)}", version + rng.below(4) / 3)
    } else if rng.choice(names) is some(name) {
      (as_item, as_line) = (rng.below(3), rng.below(3))
      step = step.renumber(
        item => if item % 3 == as_item { name } else { item },
        line => if line % 3 == as_line { name } else { line },
      )
    }

    if step is :add(_, _, _) | :mirror(_, _, _) { names.push(-1 - at) }
    steps.push(step)
  }

  :batch(steps)
}

fn Ids.item(self, number: Int) -> Text {
  if number < 0 { "${-1 - number}" } else { @items[number] }
}

fn Ids.line(self, number: Int) -> Text {
  if number < 0 { "${-1 - number}" } else { @lines[number] }
}

fn Ids.spot(self, beside: Beside) -> Spot {
  match beside {
    :nothing => :last
    :before(line) => :before(@line(line))
    :after(line) => :after(@line(line))
  }
}

fn Ids.change(self, step: Step) -> Text {
  match step {
    :add(parent, beside, is_task) => requests.add("new", @item(parent), @spot(beside), is_task)
    :mirror(item, parent, beside) => requests.mirror(@item(item), @item(parent), @spot(beside))
    :move(line, parent, beside) => requests.move(@line(line), @item(parent), @spot(beside))
    :indent(line, under) => requests.indent(@line(line), @line(under))
    :outdent(line, out_of) => requests.outdent(@line(line), @line(out_of))
    :collapse(line, is_on) => requests.collapse(@line(line), is_on)
    :rewrite(item, text, version) => requests.rewrite(@item(item), text, version)
    :complete(item, is_on) => requests.complete(@item(item), is_on)
    :convert(item, is_on) => requests.convert(@item(item), is_on)
    :delete(line) => requests.delete(@line(line))
    :delete_everywhere(item) => requests.delete_everywhere(@item(item))
    :batch(_) => panic("a batch isn't one change")
  }
}

// In a batch, each new line's `ref` is its step's position.
fn Ids.send(self, plan: Plan, step: Step) -> Reply {
  :batch(steps) = step else return plan.send(@change(step))
  plan.batch(List.filled_by(steps.size, at => {
    change = @change(steps[at])
    is_named = steps[at] is :add(_, _, _) | :mirror(_, _, _)
    if is_named { requests.named("{at}", change) } else { change }
  }))
}

// Notes the ids that a step has made. `path` is where its result is in the reply.
fn Ids.record(edit self, step: Step, reply: Reply, path: Str = "") {
  if step is :add(_, _, _) { @items.push(reply.text_at("{path}item")) }
  if step is :add(_, _, _) | :mirror(_, _, _) { @lines.push(reply.text_at("{path}appearance")) }
  if step is :batch(steps) {
    for at, part in steps { @record(part, reply, "results.{at}.") }
  }
}

fn expect_same_fault(model: Model, step: Step, reply: Reply) {
  if step is :batch(_) and reply.status() >= 400 {
    expect reply.text_at("field") == "changes[{model.at_fault}]"
  }
}

fn expect_same(plan: Plan, ids: Ids, model: Model, top: Int) {
  reply = plan.get("/items/{ids.items[top]}")
  expect reply.status() == if model.things[top].is_gone { 404 } else { 200 }
  if model.things[top].is_gone { return }

  branch = json.decode<BranchView>(reply.body)
  numbers = Set.of([top] + model.below(top))
  expect branch.deleted == not model.shows(top)
  expect branch.items[0].id == ids.items[top] and branch.items.size == numbers.size
  for number in numbers {
    thing = model.things[number]
    tasks = Set.of(model.below(number).filter(each => model.things[each].is_task))
    expect branch.items.has(ItemView {
      id: ids.items[number],
      text: thing.text,
      text_version: thing.version,
      status: if thing.is_done { :done } else if thing.is_task { :open } else { :heading },
      progress: Progress {
        done: tasks.count(each => model.things[each].is_done),
        total: tasks.size,
      },
      children: model.children(number).map(line => ChildView {
        appearance: ids.lines[line.number],
        item: ids.items[line.item],
        collapsed: line.is_collapsed,
      }),
    })
  }
}

fn expect_same_lists(plan: Plan, ids: Ids, model: Model, gathered: [Text]) {
  expect plan.listed("recovery", "id") == gathered

  // The latest is first. Those that one step deleted may come in any order.
  listed = plan.listed("trash", "appearance")
  deleted_in = Map.of(model.trash(), line => (ids.lines[line.number], line.deleted_in))
  expect listed.sorted() == deleted_in.keys().sorted()
  expect listed.map(id => deleted_in[id]).reversed().is_sorted()
}

test "the server agrees with the model" with scenarios {
  set_time_limit(5m)
  seed = each(0..140)
  var rng = random.new(u64(seed))

  // The other runs let the trash pile up until the end.
  empties_often = 40 <= seed < 80
  has_batches = seed >= 60
  removes_branches = seed >= 100
  with_server(() => {
    ann = start_plan("ann")
    var model = Model { things: [Thing { text: "Plan of ann", is_task: false }] }
    var ids = Ids { items: [ann.root] }, gathered = List<Text>()
    for turn in 0..=150 {
      choice = rng.below(8)
      if turn == 150 or (empties_often and rng.below(20) == 0) {
        expect_same_lists(ann, ids, model, gathered)

        // Ann dismisses just the entries that are in the way, and tries again after each.
        loop {
          expect ann.empty_trash().status() == model.empty_trash()
          at = model.recovery.find_where(entry => model.holds_up_emptying(entry)) else break
          expect ann.dismiss(gathered.remove(at)).status() == 204
          _ = model.recovery.remove(at)
        }

        expect_same_lists(ann, ids, model, gathered)
        for item in 0..ids.items.size { expect_same(ann, ids, model, item) }
      } else if removes_branches and choice == 3 and rng.choice(model.trash()) is some(line) {
        // Any line may be asked for, even one that the trash doesn't list.
        other = rng.below(ids.lines.size)
        expect ann.remove_for_good(ids.lines[other]).status() == model.remove_for_good(other)

        loop {
          status = ann.remove_for_good(ids.lines[line.number]).status()
          expect status == model.remove_for_good(line.number)
          if status != 409 { break }
          at = model.recovery.find_where(entry => model.holds_up_removing(entry, line.number))
            else panic("only an entry holds up a listed line")
          expect ann.dismiss(gathered.remove(at)).status() == 204
          _ = model.recovery.remove(at)
        }

        expect_same_lists(ann, ids, model, gathered)
        for item in 0..ids.items.size { expect_same(ann, ids, model, item) }
      } else if choice == 0 and rng.choice(model.trash()) is some(line) {
        expect ann.restore(ids.lines[line.number]).status() == model.restore(line.number)
      } else if choice == 1 and not gathered.is_empty() {
        at = rng.below(gathered.size)
        step = model.recovery[at].step
        reply = ann.apply(gathered[at])
        expect reply.status() == model.apply(at)
        expect reply.contains(`"error":"gone"`) == model.names_something_gone(step)
        expect_same_fault(model, step, reply)
        if reply.status() == 200 {
          ids.record(step, reply)
          _ = gathered.remove(at)
        }
      } else if choice == 2
          and rng.below(2) == 0
          and rng.choice(model.lines.filter(line => line.is_deleted)) is some(line) {
        (parent, beside) = (rng.below(ids.items.size), draw_beside(edit rng, ids))
        expect ann.restore(ids.lines[line.number], ids.items[parent], ids.spot(beside)).status()
          == model.restore_to(line.number, parent, beside)
      } else {
        is_batch = has_batches and rng.below(2) == 0
        step = if is_batch {
          draw_batch(edit rng, ids, model)
        } else {
          draw_likely_step(edit rng, ids, model)
        }

        reply = ids.send(ann, step)
        expect reply.status() == model.send("ann", step)
        expect_same_fault(model, step, reply)
        if reply.status() == 200 { ids.record(step, reply) }
        if reply.status() == 202 { gathered.push(reply.text_at("recovery")) }
      }

      // No order may rest on the clock, which can stand still or go back.
      if turn % 10 == 0 { move_clock([1h, -30s, -10m][turn / 10 % 3]) }

      if turn == 100 {
        kill()
        start([])
      }

      expect_same(ann, ids, model, 0)
      expect_same(ann, ids, model, rng.below(ids.items.size))
    }
  })
}
