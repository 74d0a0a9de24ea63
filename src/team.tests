import server/scenarios
import ./scenes { Plan, sign_up, start_plan, with_server }

with scenarios

test "only the team sees an outline, and only an owner manages it" {
  with_server(() => {
    ann = start_plan("ann")
    stranger = Plan { ..ann, client: sign_up("eve") }
    expect stranger.get("/members").status() == 404
    expect stranger.set_role("eve", "owner").status() == 404
    expect stranger.client.get("/outlines").int_at("entries.size") == 0

    bo = ann.invite("bo", each("editor", "viewer"))
    expect bo.client.get("/outlines").text_at("entries.0.title") == "Plan of ann"
    expect bo.get("/members").int_at("members.size") == 2
    expect bo.set_role("bo", "owner").status() == 403
    expect bo.delete("/members/{ann.set_role("ann", "owner").text_at("id")}").status() == 403
    expect bo.delete("").status() == 403
    expect ann.set_role("nobody", "editor").status() == 404

    expect ann.delete("").status() == 204
    expect bo.client.get("/outlines").int_at("entries.size") == 0
  })
}

test "anyone may leave, apart from the last owner" {
  with_server(() => {
    ann = start_plan("ann")
    ann_id = ann.get("/members").text_at("members.0.id")
    expect ann.delete("/members/{ann_id}").status() == 409
    expect ann.set_role("ann", "editor").status() == 409

    bo = ann.invite("bo", "owner")
    expect ann.set_role("ann", "viewer").status() == 200
    expect ann.delete("/members/{ann_id}").status() == 204
    expect ann.get("/members").status() == 404
    expect bo.get("/members").int_at("members.size") == 1
  })
}
