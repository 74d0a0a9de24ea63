// Helpers for the tests that run the real server on a simulated network, disk and clock.
import json
import server/scenarios { Reply, TestClient, anonymous, as_user }
import ./main

pub fn with_server(scene: fn()) { scenarios.run(main.main, scene) }

pub fn sign_up(name: Str) -> TestClient {
  as_user(name).with_login(anonymous().post("/join", "name={name}&password={name}+password", :form))
}

// An outline, as one person uses it.
pub data Plan { client: TestClient, root: Text }

pub fn start_plan(name: Str) -> Plan {
  client = sign_up(name)
  body = json.object().put("title", "Plan of {name}").finish()
  Plan { client, root: client.post("/outlines", body).text_at("id") }
}

pub fn Plan.path(self) -> Text { "/outlines/{@root}" }

pub fn Plan.get(self, path: Str) -> Reply { @client.get(@path() + path) }

pub fn Plan.post(self, path: Str, body: Str) -> Reply { @client.post(@path() + path, body) }

pub fn Plan.delete(self, path: Str) -> Reply { @client.delete(@path() + path) }

pub fn Plan.set_role(self, name: Str, role: Str) -> Reply {
  @post("/members", json.object().put("name", name).put("role", role).finish())
}

// Returns the same outline as a new member uses it.
pub fn Plan.invite(self, name: Str, role: Str) -> Plan {
  client = sign_up(name)
  expect @set_role(name, role).status() == 200
  Plan { client, root: @root }
}
