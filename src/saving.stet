// How a route saves, unless it applies an editor's change.
import server/http { Request, Response, SignedIn }
import server/saved_state
import ./effects
import ./room
import ./state { State }

// This is `room.write`, for a route that has to prove that it alters no text and puts nothing
// in the trash.
pub inline fn write(
  request: Request,
  caller: SignedIn<Text>,
  work: saved_state.Edit<State, Response>,
) -> Response {
  room.write(request, caller, (state, tx) => run_without_edits(edit state, edit tx, work))
}

inline fn run_without_edits(
  edit state: State,
  edit tx: saved_state.Tx,
  work: saved_state.Edit<State, Response>,
) -> Response {
  spec was = state
  reply = work(edit state, edit tx)
  holds(proof_only(effects.rewords_and_trashes_nothing(was, state)))
  reply
}

// This is how to claim something partway through a function. `write` can't claim it of every
// `work`, but it's inlined, so each route has to prove this of its own. The body is empty on
// purpose.
fn holds(fact: ProofOnly<Bool>) {
  proved require fact
}
