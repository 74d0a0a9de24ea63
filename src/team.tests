import json
import server/scenarios { Reply, anonymous, kill, start }
import ./scenes { Plan, sign_up, start_plan, with_server }

with scenarios

test "only the team sees an outline, and only an owner manages it" {
  with_server(() => {
    ann = start_plan("ann")
    stranger = Plan { ..ann, client: sign_up("eve") }
    expect stranger.get("/members").status() == 404
    expect stranger.set_role("eve", "owner").status() == 404
    expect stranger.client.get("/outlines").int_at("entries.size") == 0

    bo = ann.invite("bo", each("editor", "viewer"))
    expect bo.client.get("/outlines").text_at("entries.0.title") == "Plan of ann"
    expect bo.get("/members").int_at("members.size") == 2
    expect bo.set_role("bo", "owner").status() == 403
    expect bo.remove_member(ann.set_role("ann", "owner").text_at("id")).status() == 403
    expect bo.remove_outline().status() == 403
    expect ann.set_role("nobody", "editor").status() == 404

    expect ann.remove_outline().status() == 204
    expect bo.client.get("/outlines").int_at("entries.size") == 0
  })
}

test "anyone may leave, apart from the last owner" {
  with_server(() => {
    ann = start_plan("ann")
    ann_id = ann.get("/members").text_at("members.0.id")
    expect ann.remove_member(ann_id).status() == 409
    expect ann.set_role("ann", "editor").status() == 409

    bo = ann.invite("bo", "owner")
    expect ann.set_role("ann", "viewer").status() == 200
    expect ann.remove_member(ann_id).status() == 204
    expect ann.get("/members").status() == 404
    expect bo.get("/members").int_at("members.size") == 1
  })
}

test "someone whose name is an email address can be put on a team" {
  with_server(() => {
    ann = start_plan("ann")
    one = ann.add("One", ann.root)
    bo = Plan { ..ann, client: sign_up("bo@example.com") }
    added = ann.set_role("BO@Example.com", "editor")
    expect added.status() == 200 and added.text_at("name") == "bo@example.com"
    expect bo.complete(one.item).status() == 200

    expect ann.set_role("bo@example.com", "viewer").status() == 200
    expect bo.complete(one.item, done: false).status() == 403
    expect ann.set_role("nobody@example.com", "editor").status() == 404
  })
}

test "a stored account with an @ is found without logging in again" {
  with_server(() => {
    (ann, cy) = (start_plan("ann"), start_plan("Cy @ Acme"))
    expect cy.set_role("ann", "owner").status() == 200

    kill()
    start([])
    expect Plan { ..cy, client: ann.client }.set_role("Cy @ Acme", "viewer").status() == 200
    expect ann.set_role("Cy @ Acme", "editor").status() == 200
  })
}

table Piece | joined: Str | typed: Str {
  word      | "bo"        | "BO"
  at        | "@"         | "@"
  domain    | "@mail.com" | "@Mail.com"
  space     | " "         | " "
  tag       | "+1"        | "+1"
  accent    | "é"         | "E\u{301}"
}

fn send_name(path: Str, name: Str) -> Reply {
  body = json.object().put("name", name).put("password", "a long password").finish()
  anonymous().post(path, body)
}

test "an owner finds just the account that a name logs in to" (pieces: List<Piece>, pad: Bool) {
  with_server(() => {
    ann = start_plan("ann")
    name = pieces.first_items(5).map(it => it.joined).join("")
    typed = pieces.first_items(5).map(it => it.typed).join("") + if pad { " " } else { "" }
    has_joined = send_name("/join", name).status() == 200
    for spelling in [name, typed] {
      added = ann.set_role(spelling, "editor")
      if has_joined {
        expect added.text_at("id") == send_name("/login", spelling).text_at("id")
      } else {
        expect added.status() == 404
      }
    }
  })
}
