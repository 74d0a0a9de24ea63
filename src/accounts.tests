import server/scenarios { Reply, anonymous, as_user, kill, start }
import ./scenes { start_plan, with_server }

with scenarios

fn send_login(path: Str, name: Str, password: Str) -> Reply {
  anonymous().post(path, "name={name}&password={password}", :form)
}

test "logging out ends just that token, and a name's case doesn't matter" {
  with_server(() => {
    first = start_plan("ann").client
    second = as_user("ann").with_login(send_login("/login", "ANN", "ann+password"))
    expect second.get("/outlines").status() == 200
    expect second.post("/logout", "").status() == 204
    for _ in 0..2 {
      expect second.get("/outlines").status() == 401 and first.get("/outlines").status() == 200
      kill()
      start([])
    }

    expect send_login("/login", "ann", "wrong+password").status() == 401
    expect send_login("/join", "ANN", "another+password").status() == 409
  })
}
