// Keeps part of the server's memory free. The store only refuses additions at 75% of the limit,
// where there's no longer room to read a large outline or to remove one.
import error
import serving
import server/http { Request, Response, SignedIn }
import server/saved_state
import ./access
import ./state { database, State }

type Level = ample | full | overfull

// This is just under half, past which the store keeps no long reply for a repeat of its key.
const full_percent = 49

// The same rows take a few percent more memory after a restart, and this leaves room for that. It
// has to stay well short of 70%, where reading and removing a large outline begin to fail.
const overfull_percent = 55

fn measure() -> Level {
  if not serving.lasts_past(full_percent, 0) { return :ample }
  if serving.lasts_past(overfull_percent, 0) { :overfull } else { :full }
}

fn refusal() -> error.Error {
  failure = error.new_with_cause(507, "memory is full", :no_memory, code: "memory")
  error.with_client_message(failure, "there's no room to save it")
}

// The library saves an account itself, so that doesn't go through `write`.
pub fn check_for_new_account() {
  if measure() == :overfull { fail refusal() }
}

// This is `database.write`, but it refuses a change that there's no room for. It does that last, so
// that a repeat still gets its first reply, and the route's own refusals come first.
pub inline fn write(
  request: Request,
  caller: SignedIn<Text>,
  work: saved_state.Edit<State, Response>,
) -> Response {
  level = measure()
  has_key = request.header("idempotency-key") is not none
  database.write(request, caller, (state, tx) => {
    before = copy state
    reply = work(edit state, edit tx)
    if not fits(level, has_key, before, state, tx.user_id) { fail refusal() }

    state.most_rows = max(state.most_rows, max(count_rows(before), count_rows(state)))
    reply
  })
}

fn fits(level: Level, has_key: Bool, before: State, after: State, member: Str) -> Bool {
  match level {
    :ample => true

    // What a removal frees can be used again at once. The measure may not show it, since the same
    // rows take a few percent more memory after a restart.
    :full => count_rows(before) < before.most_rows or not adds(before, after, member)

    // A write that adds nothing else still stores its key.
    :overfull => not adds(before, after, member) and (not has_key or takes_away(before, after))
  }
}

fn adds(before: State, after: State, member: Str) -> Bool {
  count_rows(after) > count_rows(before) or lengthens_text(before, after, member)
}

// Whether a change removes something, or puts a line in the trash so that it can be removed.
fn takes_away(before: State, after: State) -> Bool {
  count_rows(after) < count_rows(before)
    or not after.structure.appearances.all_changes(
      before.structure.appearances,
      (_, old_row, row) => old_row?.deletion is not none or row?.deletion is none,
    )
}

// A new table won't compile until it's listed here. `removals` only grows as larger rows go.
fn count_rows(state: State) -> Int {
  State { outlines, roles, items, structure, recovery, removals: _, most_rows: _ } = state
  outlines.size() + roles.size() + items.size() + structure.appearances.size() + recovery.size()
}

fn lengthens_text(before: State, after: State, member: Str) -> Bool {
  not after.items.all_changes(before.items, ((outline, _), old_row, row) => {
    (some(was), some(now)) = (old_row, row) else return true
    visit = access.enter(before, member, outline, :view) catch _ {
      panic("only its team edits an outline")
    }

    visit.open(now).text.size <= visit.open(was).text.size
  })
}
