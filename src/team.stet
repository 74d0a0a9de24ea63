// The routes for an outline's team.
import error
import json { Json }
import server/http { Request, Response, SignedIn }
import server/members { Members }
import server/verbs { Verbs }
import ./access
import ./saving
import ./state { database, Role }

pub fn add_routes(edit router: http.Router<Text>) {
  router.read("GET /outlines/:outline/members", list)
  router.write("POST /outlines/:outline/members", set_role)
  router.write("DELETE /outlines/:outline/members/:member", remove)
}

pub fn name_of(accounts: Members, member: Str) -> Text {
  accounts.get(member)?.name else panic("an account is never removed")
}

data MemberView is Json { id: Text, name: Text, role: Role }
data TeamView is Json { members: List<MemberView> }

fn list(caller: SignedIn<Text>, request: Request, outline: Str) -> TeamView {
  roles = database.read(request, state => {
    _ = access.enter(state, caller.id, outline, :view)
    state.roles.all().under(outline).to_list()
  })

  accounts = database.members()
  TeamView {
    members: roles.map((((_, id), role)) => MemberView { id, name: name_of(accounts, id), role }),
  }
}

data NewRole is Json { name: Text, role: Role }

// Adds someone to the team, or gives them another role.
fn set_role(caller: SignedIn<Text>, request: Request, outline: Str, new: NewRole) -> Response {
  saving.write(request, caller, (state, tx) => {
    _ = access.enter(state, tx.user_id, outline, :manage)

    // A name with an @ counts as an unconfirmed address, which `by_name` wouldn't find.
    member = tx.members.any_by_name(new.name) else fail error.not_found("Nobody has that name.")
    state.roles.put((outline, member.id), new.role)
    http.json_of(200, MemberView { id: member.id, name: member.name, role: new.role })
  })
}

fn remove(caller: SignedIn<Text>, request: Request, outline: Str, member: Str) -> Response {
  saving.write(request, caller, (state, tx) => {
    _ = access.enter(state, tx.user_id, outline, access.action_to_remove(tx.user_id, member))
    _ = error.found(state.roles.get((outline, member)))
    state.roles.remove((outline, member))
    http.empty(204)
  })
}
