// These tests run the real server on a simulated network, disk and clock.
import server/scenarios { TestClient, anonymous, as_user }

fn with_server(scene: fn()) { scenarios.run(main, scene) }

fn sign_up(name: Str) -> TestClient {
  as_user(name).with_login(anonymous().post("/join", "name={name}&password={name}+password", :form))
}

test "someone who is signed in can start an outline" with scenarios {
  with_server(() => {
    expect anonymous().post("/outlines", `{"title":"Plan"}`).status() == 401
    created = sign_up("ann").post("/outlines", `{"title":"Plan"}`)
    expect created.status() == 201 and created.text_at("title") == "Plan"
  })
}
