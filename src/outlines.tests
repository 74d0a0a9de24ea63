import server/scenarios
import ./scenes { Plan, new_outline, sign_up, start_plan, with_server }

with scenarios

test "outlines are listed in pages, oldest first, under their roots' texts" {
  with_server(() => {
    ann = sign_up("ann")
    plans = ["A", "B", "C"].map(title => Plan {
      client: ann,
      root: new_outline(ann, title).text_at("id"),
    })

    expect plans[1].rewrite(plans[1].root, "Launch", 1).status() == 200

    first = ann.get("/outlines?limit=2")
    expect first.int_at("entries.size") == 2
    expect first.text_at("entries.0.title") == "A" and first.text_at("entries.1.title") == "Launch"
    second = ann.get("/outlines?limit=2&from={first.text_at("next")}")
    expect second.int_at("entries.size") == 1 and second.text_at("entries.0.title") == "C"
    expect second.json_at("next") == "null"

    for list in ["/outlines", "{plans[0].path()}/trash", "{plans[0].path()}/recovery"] {
      for limit in [0, 201] { expect ann.get("{list}?limit={limit}").status() == 400 }
    }
  })
}

test "an outline counts toward its starter's 100 until it's removed, even once they've left" {
  with_server(() => {
    cy = start_plan("cy")
    for _ in 1..100 { expect new_outline(cy.client, "More").status() == 201 }
    cy_id = cy.get("/members").text_at("members.0.id")
    ann = cy.invite("ann", "owner")
    expect cy.remove_member(cy_id).status() == 204
    expect new_outline(cy.client, "More").status() == 409

    expect ann.remove_outline().status() == 204
    expect new_outline(cy.client, "More").status() == 201
    expect new_outline(cy.client, "More").status() == 409
  })
}
