// Helpers for the tests that run the real server on a simulated network, disk and clock.
import json
import server/scenarios { Reply, TestClient, anonymous, as_user }
import ./main

pub fn with_server(scene: fn()) {
  scenarios.run(main.main, settings: ["ADMIN_NAME=root", "ADMIN_PASSWORD=root password"], scene)
}

// Kills the server, and starts it again with these settings added to the earlier ones.
pub fn restart(settings: [Text] = []) {
  scenarios.kill()
  scenarios.start(settings)
}

pub fn log_in(name: Str) -> TestClient {
  as_user(name)
    .with_login(anonymous().post("/login", "name={name}&password={name}+password", :form))
}

// Returns a refusal's status and code, as in "409 cycle".
pub fn refusal(reply: Reply) -> Text { "{reply.status()} {reply.text_at("error")}" }

pub fn user_form(name: Str, role: Str, customer: Str? = none) -> Text {
  form = json.object().put("name", name).put("password", "{name} password").put("role", role)
  if customer is some(employer) { form.put("customer", employer).finish() } else { form.finish() }
}

// Adds a user, and logs them in.
pub fn add_user(admin: TestClient, name: Str, role: Str, customer: Str? = none) -> TestClient {
  expect admin.post("/users", user_form(name, role, customer)).status() == 201
  log_in(name)
}

// Mail in the EU needs "auth", and one of "db-a" and "db-b". In the US it needs "auth" and "db-us".
// Ann works for acme, which uses the first, and Bo for bolt, which uses the second. Eve is an
// engineer.
pub data World { root: TestClient, eve: TestClient, ann: TestClient, bo: TestClient }

// Scenes begin just after 09:00 on this day.
pub fn today(time: Str) -> Text { "2027-03-01T{time}:00.000Z" }

pub fn with_world(scene: fn(World)) { with_server(() => scene(set_up_world())) }

pub fn set_up_world(acme_since: Str = "2027-01-01T00:00:00Z") -> World {
  root = log_in("root")
  for (path, body) in [
    ("/components/auth", `{"needs":[]}`),
    ("/components/db-a", `{"needs":[]}`),
    ("/components/db-b", `{"needs":[]}`),
    ("/components/db-us", `{"needs":[]}`),
    ("/components/storage", `{"needs":[{"one_of":["db-a","db-b"]}]}`),
    ("/products/mail/regions/eu", `{"needs":[{"all_of":["auth","storage"]}]}`),
    ("/products/mail/regions/us", `{"needs":[{"all_of":["auth","db-us"]}]}`),
    ("/customers/acme", `{"uses":[{"product":"mail","region":"eu"}],"since":"SINCE"}`),
    (
      "/customers/bolt",
      `{"uses":[{"product":"mail","region":"us"}],"since":"2027-01-01T00:00:00Z"}`,
    ),
  ] {
    expect root.put(path, body.replace("SINCE", acme_since)).status() == 200
  }

  World {
    root,
    eve: add_user(root, "eve", "engineer"),
    ann: add_user(root, "ann", "customer", "acme"),
    bo: add_user(root, "bo", "customer", "bolt"),
  }
}

// Opens an incident, and returns its id.
pub fn World.open(self, component: Str, level: Str, started: Str) -> Text {
  form = json.object()
    .put("title", "Trouble")
    .put("message", "Looking")
    .put("started_at", today(started))
    .object("components", json.object().put(component, level))
  @eve.post("/incidents", form.finish()).text_at("id")
}

pub fn World.resolve(self, id: Str, time: Str) {
  form = json.object().put("message", "Fixed").put("resolved_at", today(time))
  expect @eve.post("/incidents/{id}/resolution", form.finish()).status() == 200
}

pub fn World.correct(self, id: Str, started: Str) {
  form = json.object().put("message", "Corrected").put("started_at", today(started))
  expect @eve.post("/incidents/{id}/corrections", form.finish()).status() == 200
}

// What a summary gives of each entry, after its kind.
pub type Detail =
  | affected  // as in "opened mail/eu=down" or "maintenance_announced chat mail"
  | times     // for an incident, as in "resolved 10:00-11:00"

// A line for each entry in the customer's feed.
pub fn summary(
  client: TestClient,
  customer: Str,
  detail: Detail = :affected,
  after: Int = 0,
) -> List<Text> {
  reply = client.get("/customers/{customer}/feed?after={after}")
  List.filled_by(reply.int_at("entries.size"), i => {
    entry = "entries.{i}"
    reply.text_at("{entry}.kind") + match detail {
      :affected => affected_in(reply, entry)
      :times =>
        " {time_of_day(reply, "{entry}.started_at")}-{time_of_day(reply, "{entry}.resolved_at")}"
    }
  })
}

fn affected_in(reply: Reply, entry: Str) -> Text {
  is_window = reply.text_at("{entry}.kind").starts_with("maintenance")
  List
    .filled_by(reply.int_at("{entry}.affected.size"), i => {
      path = "{entry}.affected.{i}"
      product = reply.text_at("{path}.product")
      if is_window { return " {product}" }
      " {product}/{reply.text_at("{path}.region")}={reply.text_at("{path}.status")}"
    })
    .join("")
}

// The hour and minute of a time in a reply, or "" if it's null.
pub fn time_of_day(reply: Reply, path: Str) -> Text {
  if reply.json_at(path) == "null" { "" } else { reply.text_at(path)[11..16] }
}
