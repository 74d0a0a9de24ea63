// A slow, plain outline, written from the spec and the README. It calls nothing of the server's.
// Items and appearances are numbered in the order that they were made, and item 0 is the root.

// What was removed for good stays here as `is_gone`, so that the numbers don't change.
// `written_by` is the step that last changed its text.
pub data Thing {
  text: Text,
  version: Int = 1,
  written_by: Sent? = none,
  is_task: Bool,
  is_done: Bool = false,
  is_gone: Bool = false,
}

// `deleted_in` is the number of the step that put it in the trash.
pub data Line {
  number: Int,
  parent: Int,
  item: Int,
  is_collapsed: Bool = false,
  is_deleted: Bool = false,
  deleted_in: Int = 0,
  is_gone: Bool = false,
}

// `lines` is in reading order, among those with the same parent. `at_fault` is the place of the
// change that the latest refused batch was refused for.
pub data Model {
  things: List<Thing>,
  lines: List<Line> = [],
  recovery: List<Sent> = [],
  steps: Int = 0,
  at_fault: Int = 0,
}

// A step, with who sent it and how many came before. The steps of a batch have the batch's number.
pub data Sent { number: Int, by: Text, step: Step, was_gathered: Bool = false }

pub type Beside = nothing | before(Int) | after(Int)

// In a batch, -1 stands for the item or the line that its first step made, -2 for its second's, and
// so on.
pub type Step =
  | add(parent: Int, beside: Beside, is_task: Bool)
  | mirror(item: Int, parent: Int, beside: Beside)
  | move(line: Int, parent: Int, beside: Beside)
  | indent(line: Int, under: Int)
  | outdent(line: Int, out_of: Int)
  | collapse(line: Int, is_on: Bool)
  | rewrite(item: Int, text: Text, version: Int)
  | complete(item: Int, is_on: Bool)
  | convert(item: Int, is_on: Bool)
  | delete(line: Int)
  | delete_everywhere(item: Int)
  | batch(List<Step>)

pub inline fn Step.renumber(self, item_for: fn(Int) -> Int, line_for: fn(Int) -> Int) -> Step {
  match self {
    :add(parent, beside, is_task) => :add(item_for(parent), beside.renumber(line_for), is_task)
    :mirror(item, parent, beside) =>
      :mirror(item_for(item), item_for(parent), beside.renumber(line_for))
    :move(line, parent, beside) =>
      :move(line_for(line), item_for(parent), beside.renumber(line_for))
    :indent(line, under) => :indent(line_for(line), line_for(under))
    :outdent(line, out_of) => :outdent(line_for(line), line_for(out_of))
    :collapse(line, is_on) => :collapse(line_for(line), is_on)
    :rewrite(item, text, version) => :rewrite(item_for(item), text, version)
    :complete(item, is_on) => :complete(item_for(item), is_on)
    :convert(item, is_on) => :convert(item_for(item), is_on)
    :delete(line) => :delete(line_for(line))
    :delete_everywhere(item) => :delete_everywhere(item_for(item))
    :batch(_) => panic("a batch isn't part of another")
  }
}

inline fn Beside.renumber(self, line_for: fn(Int) -> Int) -> Beside {
  match self {
    :nothing => :nothing
    :before(line) => :before(line_for(line))
    :after(line) => :after(line_for(line))
  }
}

// The items and the lines that a step names. A neighbor doesn't count, and nor does a batch's own
// line.
fn Step.named(self) -> (List<Int>, List<Int>) {
  match self {
    :mirror(item, parent, _) => ([item, parent], [])
    :move(line, parent, _) => ([parent], [line])
    :indent(line, other) | :outdent(line, other) => ([], [line, other])
    :collapse(line, _) | :delete(line) => ([], [line])
    :add(item, _, _)
      | :rewrite(item, _, _)
      | :complete(item, _)
      | :convert(item, _)
      | :delete_everywhere(item) => ([item], [])
    :batch(steps) => (
      steps.flat_map(step => step.named().0).filter(item => item >= 0),
      steps.flat_map(step => step.named().1).filter(line => line >= 0),
    )
  }
}

// Follows every path, so an item is listed once for each.
pub fn Model.below(self, item: Int) -> List<Int> {
  var found = List<Int>()
  for line in @children(item) { found += [line.item] + @below(line.item) }
  found
}

pub fn Model.children(self, item: Int) -> List<Line> {
  @lines.filter(line => line.parent == item and not line.is_deleted)
}

pub fn Model.shows(self, item: Int) -> Bool { item == 0 or @below(0).has(item) }

fn Model.index_of(self, number: Int) -> Int {
  @lines.find_where(line => line.number == number) else panic("no such line")
}

fn Model.line(self, number: Int) -> Line { @lines[@index_of(number)] }

fn Model.shows_line(self, number: Int) -> Bool {
  not @line(number).is_deleted and @shows(@line(number).parent)
}

pub fn Model.trash(self) -> List<Line> {
  @lines.filter(line => line.is_deleted and not line.is_gone)
}

fn Line.delete(edit self, step: Int) {
  if not @is_deleted { self = Line { ..self, is_deleted: true, deleted_in: step } }
}

fn Model.is_under(self, number: Int, parent: Int) -> Bool {
  @line(number).parent == parent and not @line(number).is_gone
}

fn Model.put(edit self, line: Line, beside: Beside) -> Int {
  if not @shows(line.parent) { return 202 }
  if line.item == line.parent or @below(line.item).has(line.parent) { return 409 }

  at = match beside {
    :before(other) if @is_under(other, line.parent) => @index_of(other)
    :after(other) if @is_under(other, line.parent) => @index_of(other) + 1
    else => @lines.size
  }

  for edit each in @lines {
    if each.number == line.number { each.number = -1 }
  }

  @lines.insert(at, line)
  @lines.retain(each => each.number != -1)
  200
}

fn Model.move(edit self, number: Int, parent: Int, beside: Beside) -> Int {
  if @shows_line(number) { @put(Line { ..@line(number), parent }, beside) } else { 202 }
}

// Whether emptying the trash would remove something that an entry names.
pub fn Model.holds_up_emptying(self, entry: Sent) -> Bool {
  (items, lines) = entry.step.named()
  items.any(item => not @shows(item) and not @things[item].is_gone)
    or lines.any(line => not @shows_line(line) and not @line(line).is_gone)
}

// The items and the lines that go if that line is removed for good.
fn Model.removed_with(self, number: Int) -> (List<Int>, List<Int>) {
  others = @lines.filter(line => not line.is_gone and line.number != number)

  // That's everything beneath it, even what was deleted from there earlier.
  var items: List<Int> = [@line(number).item]
  while others.first_where(line => items.has(line.parent) and not items.has(line.item))
      is some(inner) {
    items.push(inner.item)
  }

  // But an item exists for as long as any line names it.
  while others.first_where(line => items.has(line.item) and not items.has(line.parent))
      is some(outer) {
    items.retain(item => item != outer.item)
  }

  (items, [number] + others.filter(line => items.has(line.parent)).map(line => line.number))
}

pub fn Model.holds_up_removing(self, entry: Sent, number: Int) -> Bool {
  (items, lines) = @removed_with(number)
  (named_items, named_lines) = entry.step.named()
  named_items.any(item => items.has(item)) or named_lines.any(line => lines.has(line))
}

// This and those below return the status that the server should answer with.
pub fn Model.empty_trash(edit self) -> Int {
  if @recovery.any(entry => @holds_up_emptying(entry)) { return 409 }

  was = copy self
  for edit line in @lines {
    if not was.shows_line(line.number) { line = Line { ..line, is_deleted: true, is_gone: true } }
  }

  for item in 0..@things.size { @things[item].is_gone = not was.shows(item) }
  204
}

pub fn Model.remove_for_good(edit self, number: Int) -> Int {
  if @line(number).is_gone { return 404 }
  if not @line(number).is_deleted { return 409 }
  if @recovery.any(entry => @holds_up_removing(entry, number)) { return 409 }

  (items, lines) = @removed_with(number)
  for item in items { @things[item].is_gone = true }
  for edit line in @lines {
    if lines.has(line.number) { line = Line { ..line, is_deleted: true, is_gone: true } }
  }

  204
}

pub fn Model.restore(edit self, number: Int) -> Int {
  @restore_to(number, @line(number).parent, :before(number))
}

pub fn Model.restore_to(edit self, number: Int, parent: Int, beside: Beside) -> Int {
  line = @line(number)
  if line.is_gone { return 404 }
  if not line.is_deleted { return 409 }
  if @things[parent].is_gone { return 404 }
  if not @shows(parent) { return 409 }
  @put(Line { ..line, parent, is_deleted: false }, beside)
}

pub fn Model.names_something_gone(self, step: Step) -> Bool {
  (items, lines) = step.named()
  items.any(item => @things[item].is_gone) or lines.any(line => @line(line).is_gone)
}

pub fn Model.send(edit self, by: Str, step: Step) -> Int {
  sent = Sent { number: @steps, by, step }
  status = @perform(sent)
  if status == 202 { @recovery.push(Sent { ..sent, was_gathered: true }) }
  status
}

// Applies the entry at that place in the recovery list.
pub fn Model.apply(edit self, at: Int) -> Int {
  if @recovery[at].step is :batch(steps)
      and steps.find_where(step => @names_something_gone(:batch([step]))) is some(gone) {
    @at_fault = gone
  }

  if @names_something_gone(@recovery[at].step) { return 409 }

  status = @perform(@recovery[at])
  if status == 200 { _ = @recovery.remove(at) }
  if status == 202 { 409 } else { status }
}

// Whether both are rewrites that one person made from one copy, in one batch or else in two entries
// of which this is the later.
fn Sent.follows(self, other: Sent?) -> Bool {
  first = other else return false
  :rewrite(_, _, first_version) = first.step else return false
  :rewrite(_, _, version) = @step else return false
  if first.number == @number { return first_version == version }

  (first.was_gathered, @was_gathered, first.by, first_version) == (true, true, @by, version)
    and first.number < @number
}

fn Model.perform(edit self, sent: Sent) -> Int {
  step = sent.step
  @steps += 1
  if step is :batch(steps) { return @perform_batch(sent, steps) }

  if @names_something_gone(step) {
    return if step is :delete(_) | :delete_everywhere(_) { 404 } else { 202 }
  }

  match step {
    :add(parent, beside, is_task) => {
      if not @shows(parent) { return 202 }
      @things.push(Thing { text: "new", is_task })
      return @put(Line { number: @lines.size, parent, item: @things.size - 1 }, beside)
    }
    :mirror(item, parent, beside) => {
      return if @shows(item) {
        @put(Line { number: @lines.size, parent, item }, beside)
      } else {
        202
      }
    }
    :move(line, parent, beside) => return @move(line, parent, beside)
    :indent(line, under) => {
      return if @shows_line(under) { @move(line, @line(under).item, :nothing) } else { 202 }
    }
    :outdent(line, out_of) => {
      return if @shows_line(out_of) {
        @move(line, @line(out_of).parent, :after(out_of))
      } else {
        202
      }
    }
    :collapse(line, is_on) => {
      if not @shows_line(line) { return 202 }
      @lines[@index_of(line)].is_collapsed = is_on
    }
    :rewrite(item, text, version) => {
      if not @shows(item) { return 202 }
      thing = @things[item]
      if text == thing.text { return 200 }
      if version != thing.version and not sent.follows(thing.written_by) { return 409 }
      @things[item] = Thing { ..thing, text, version: thing.version + 1, written_by: sent }
    }
    :complete(item, is_on) => {
      if not @shows(item) { return 202 }
      if not @things[item].is_task { return 409 }
      @things[item].is_done = is_on
    }
    :convert(item, is_on) => {
      if not @shows(item) { return 202 }
      @things[item] = Thing {
        ..@things[item],
        is_task: is_on,
        is_done: is_on and @things[item].is_done,
      }
    }
    :delete(line) => {
      if not @line(line).is_deleted and not @shows_line(line) { return 202 }
      @lines[@index_of(line)].delete(@steps)
    }
    :delete_everywhere(item) => {
      if item == 0 { return 409 }
      if not @shows(item) and @lines.any(line => line.item == item and not line.is_deleted) {
        return 202
      }

      for edit line in @lines {
        if line.item == item { line.delete(@steps) }
      }
    }
    :batch(_) => panic("that was done above")
  }

  200
}

// What a step of a batch would get alone, if the lines that its batch makes were live.
pub fn Model.status_alone(self, by: Str, step: Step) -> Int {
  var trial = copy self
  _ = trial.send(by, :add(0, :nothing, true))
  alone = step.renumber(
    item => if item < 0 { @things.size } else { item },
    line => if line < 0 { @lines.size } else { line },
  )
  trial.send(by, alone)
}

fn Model.perform_batch(edit self, sent: Sent, steps: [Step]) -> Int {
  alone = steps.map(step => @status_alone(sent.by, step))
  for status in [404, 202] {
    @at_fault = alone.find(status) else continue
    return status
  }

  // `newest` has the number of the newest line after each step.
  var trial = copy self, newest = List<Int>()
  for at, step in steps {
    real = step.renumber(
      item => if item < 0 { trial.line(newest[-1 - item]).item } else { item },
      line => if line < 0 { newest[-1 - line] } else { line },
    )
    if trial.perform(Sent { ..sent, step: real }) != 200 {
      @at_fault = at
      return 409
    }

    newest.push(trial.lines.size - 1)
  }

  self = trial
  200
}
