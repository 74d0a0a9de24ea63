// The routes for the trash, which lists the deleted appearances.
import error
import json { Json }
import server/http { Request, Response, SignedIn }
import server/verbs { Verbs }
import ./access { Visit }
import ./change { Place, Target }
import ./editing { Applied }
import ./paging { Page, Wanted }
import ./saving
import ./state { database, Key, State }
import ./structure { Appearance }
import ./sweep
import ./targets

pub fn add_routes(edit router: http.Router<Text>) {
  router.read("GET /outlines/:outline/trash", list)
  router.write("POST /outlines/:outline/trash/:appearance/restore", restore)
  router.write("DELETE /outlines/:outline/trash", empty)
  router.write("DELETE /outlines/:outline/trash/:appearance", remove_branch)
}

data TrashView is Json {
  appearance: Text,
  item: Text,
  text: Text,
  parent: Text,
  by: Text,
  at: Moment,
}

// The latest deletion is first.
fn list(caller: SignedIn<Text>, request: Request, outline: Str, wanted: Wanted) -> Page<TrashView> {
  database.read(request, state => {
    visit = access.enter(state, caller.id, outline, :view)
    rows = state.structure.appearances.all_by(it => it.trash).under(outline).reversed()
    Page.of(
      rows.page(wanted.from, wanted.limit, ((_, id), Appearance { parent, item, deletion, .. }) => {
        deleted = deletion else panic("the index has only deleted appearances")
        text = visit.item(state, item).text
        TrashView { appearance: id, item, text, parent, by: deleted.by, at: deleted.at }
      })
    )
  })
}

// Without `to`, a branch goes back to where it was.
data Restore is Json { to: Place? = none }

fn restore(
  caller: SignedIn<Text>,
  request: Request,
  outline: Str,
  appearance: Str,
  body: Restore,
) -> Response {
  saving.write(request, caller, (state, tx) => {
    visit = access.enter(state, tx.user_id, outline, :manage)
    deleted = listed_appearance(state, visit, appearance)
    to = body.to else Place { parent: deleted.parent, after: appearance }
    if targets.is_deleted(state, visit, :item(to.parent)) {
      fail error.conflict("Restore its parent first, or say where it goes.", code: "parent_deleted")
    }

    restored = Appearance { ..deleted, parent: to.parent, deletion: none }
    state.structure.place(visit.key(appearance), restored, to.spot())
    http.json_of(200, Applied { item: deleted.item, appearance })
  })
}

// An appearance that's only inside a deleted branch isn't listed.
fn listed_appearance(state: State, visit: Visit, id: Str) -> Appearance {
  appearance = visit.appearance(state, id)
  if not appearance.is_in_trash() {
    fail error.conflict("That isn't in the trash.", code: "not_in_trash")
  }

  appearance
}

fn empty(caller: SignedIn<Text>, request: Request, outline: Str) -> Response {
  saving.write(request, caller, (state, tx) => {
    visit = access.enter(state, tx.user_id, outline, :manage)
    sweep.remove_for_good(edit state, visit, :whole_trash)
    http.empty(204)
  })
}

fn remove_branch(
  caller: SignedIn<Text>,
  request: Request,
  outline: Str,
  appearance: Str,
) -> Response {
  saving.write(request, caller, (state, tx) => {
    claim succeeds
      == ((old state).roles.row((outline, old tx.user_id)) == :owner
        and sweep.covers_only_trash(old state, outline, :branch(appearance))
        and not sweep.is_held_up(old state, outline, :branch(appearance)))

    // That line goes, with just what the root led to only through it.
    claim if succeeds {
      every target: Target {
        state.is_stored(outline, target)
          == ((old state).is_stored(outline, target)
            and sweep.stays(old state, outline, :branch(appearance), target))
      }
    }

    // This doesn't rest on `stays`. An item that's left loses no other line, even one in the trash.
    claim if succeeds {
      every key: Key {
        if key != (outline, appearance)
            and (old state).structure.appearances.row(key) is some(row)
            and state.is_stored(key.0, :item(row.parent)) {
          state.structure.appearances.row(key) == row
        }
      }
    }

    visit = access.enter(state, tx.user_id, outline, :manage)
    _ = listed_appearance(state, visit, appearance)
    sweep.remove_for_good(edit state, visit, :branch(appearance))
    http.empty(204)
  })
}
