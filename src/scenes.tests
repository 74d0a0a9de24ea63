// Helpers for the tests that run the real server on a simulated network, disk and clock.
import json
import server/scenarios { Reply, TestClient, anonymous, as_user }
import ./branches { BranchView }
import ./main
import ./requests
import ./structure { Spot }

pub fn with_server(scene: fn()) { scenarios.run(main.main, scene) }

pub fn sign_up(name: Str) -> TestClient {
  as_user(name).with_login(anonymous().post("/join", "name={name}&password={name}+password", :form))
}

pub fn new_outline(client: TestClient, title: Str) -> Reply {
  client.post("/outlines", json.object().put("title", title).finish())
}

// An outline, as one person uses it.
pub data Plan { client: TestClient, root: Text }

pub fn start_plan(name: Str) -> Plan {
  client = sign_up(name)
  Plan { client, root: new_outline(client, "Plan of {name}").text_at("id") }
}

pub fn Plan.path(self) -> Text { "/outlines/{@root}" }

pub fn Plan.get(self, path: Str) -> Reply { @client.get(@path() + path) }

pub fn Plan.post(self, path: Str, body: Str) -> Reply { @client.post(@path() + path, body) }

// In a helper's name, "delete" puts a line in the trash, and "remove" is for good.
fn Plan.remove_at(self, path: Str) -> Reply { @client.delete(@path() + path) }

pub fn Plan.remove_outline(self) -> Reply { @remove_at("") }

// Returns the same outline, for writes under that idempotency key.
pub fn Plan.with_key(self, key: Str) -> Plan {
  Plan { ..self, client: @client.with_header("idempotency-key", key) }
}

// ## The team

pub fn Plan.set_role(self, name: Str, role: Str) -> Reply {
  @post("/members", json.object().put("name", name).put("role", role).finish())
}

pub fn Plan.remove_member(self, id: Str) -> Reply { @remove_at("/members/{id}") }

// Returns the same outline as a new member uses it.
pub fn Plan.invite(self, name: Str, role: Str) -> Plan {
  client = sign_up(name)
  expect @set_role(name, role).status() == 200
  Plan { client, root: @root }
}

// ## Changes

pub fn Plan.send(self, change: Str) -> Reply { @post("/changes", change) }

pub fn Plan.batch(self, changes: [Text]) -> Reply {
  @post("/batches", json.object().raw_list("changes", changes).finish())
}

pub data Placed { item: Text, appearance: Text }

// Sends a change to an appearance, which has to be applied.
pub fn Plan.applied(self, change: Str) -> Placed {
  reply = @send(change)
  expect reply.status() == 200
  placed_in(reply)
}

// `path` is where a change's result is in the reply, such as "results.0." for a batch's first.
pub fn placed_in(reply: Reply, path: Str = "") -> Placed {
  Placed { item: reply.text_at("{path}item"), appearance: reply.text_at("{path}appearance") }
}

// These are short for sending the commonest changes. src/requests.tests has them all.
pub fn Plan.add(self, text: Str, parent: Str, spot: Spot = :last, task: Bool? = none) -> Placed {
  @applied(requests.add(text, parent, spot, task))
}

pub fn Plan.mirror(self, item: Str, parent: Str, spot: Spot = :last) -> Placed {
  @applied(requests.mirror(item, parent, spot))
}

pub fn Plan.move(self, appearance: Str, parent: Str) -> Reply {
  @send(requests.move(appearance, parent))
}

pub fn Plan.rewrite(self, item: Str, text: Str, version: Int) -> Reply {
  @send(requests.rewrite(item, text, version))
}

pub fn Plan.complete(self, item: Str, done: Bool = true) -> Reply {
  @send(requests.complete(item, done))
}

pub fn Plan.convert(self, item: Str, task: Bool) -> Reply { @send(requests.convert(item, task)) }

pub fn Plan.delete(self, appearance: Str) -> Reply { @send(requests.delete(appearance)) }

pub fn Plan.delete_everywhere(self, item: Str) -> Reply { @send(requests.delete_everywhere(item)) }

// ## The trash and the recovery list

pub fn Plan.restore(self, appearance: Str, under: Str? = none, spot: Spot = :last) -> Reply {
  @post("/trash/{appearance}/restore", requests.restore(under, spot))
}

pub fn Plan.remove_for_good(self, appearance: Str) -> Reply { @remove_at("/trash/{appearance}") }

pub fn Plan.empty_trash(self) -> Reply { @remove_at("/trash") }

// The entry's id, for a change that has to be gathered.
pub fn entry_of(reply: Reply) -> Text {
  expect reply.status() == 202
  reply.text_at("recovery")
}

pub fn Plan.apply(self, entry: Str) -> Reply { @post("/recovery/{entry}/apply", "") }

pub fn Plan.dismiss(self, entry: Str) -> Reply { @remove_at("/recovery/{entry}") }

// ## Reading

// The values of one field in the entries of the trash or the recovery list.
pub fn Plan.listed(self, list: Str, field: Str) -> List<Text> {
  reply = @get("/{list}?limit=200")
  List.filled_by(Size(reply.int_at("entries.size")), at => reply.text_at("entries.{at}.{field}"))
}

// The outline as a reader would see it, such as "a(b c) d".
pub fn Plan.drawing(self) -> Text { draw(json.decode<BranchView>(@get("").body), @root) }

fn draw(branch: BranchView, parent: Str) -> Text {
  top = branch.items.first_where(item => item.id == parent) else panic("the branch lacks an item")
  var drawn = List<Text>()
  for child in top.children {
    item =
      branch.items.first_where(each => each.id == child.item) else panic("the branch lacks an item")
    drawn.push(
      if item.children.is_empty() { item.text } else { "{item.text}({draw(branch, item.id)})" }
    )
  }

  drawn.join(" ")
}

pub fn Plan.text_and_version(self, item: Str) -> (Text, Int) {
  reply = @get("/items/{item}")
  (reply.text_at("items.0.text"), reply.int_at("items.0.text_version"))
}

// The code of a reply that has to be a 409.
pub fn conflict(reply: Reply) -> Text {
  expect reply.status() == 409
  reply.text_at("error")
}

// The status, code and field of an error, as in "409 stale_text changes[1]".
pub fn refusal(reply: Reply) -> Text {
  "{reply.status()} {reply.text_at("error")} {reply.text_at("field")}"
}

// An item's progress, as in "1 of 4".
pub fn Plan.progress(self, item: Str) -> Text {
  reply = @get("/items/{item}")
  "{reply.int_at("items.0.progress.done")} of {reply.int_at("items.0.progress.total")}"
}

// ## Outlines to start from

// Ann owns an outline that Bo edits. It has the headings Site and People, and the task Pictures is
// under Site.
pub data Website { ann: Plan, bo: Plan, site: Placed, people: Placed, pictures: Placed }

pub fn start_website() -> Website {
  ann = start_plan("ann")
  site = ann.add("Site", ann.root, task: false)
  people = ann.add("People", ann.root, task: false)
  Website {
    ann,
    bo: ann.invite("bo", "editor"),
    site,
    people,
    pictures: ann.add("Pictures", site.item),
  }
}

// The same outline, once Ann has deleted Site.
pub fn start_with_site_deleted() -> Website {
  website = start_website()
  expect website.ann.delete(website.site.appearance).status() == 200
  website
}
