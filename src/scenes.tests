// The one kit for tests that run the real server, on a simulated network, disk and clock. A helper
// goes here once two files need it. One that sends a request takes the client who sends it first,
// and its times as `at` reads them.
import json
import time
import server/scenarios { Reply, TestClient, anonymous, as_user }
import ./main

// The server and its clock. It starts with no data, just after 09:00 on 1 March 2027.

pub fn with_server(scene: fn()) {
  scenarios.run(main.main, settings: ["ADMIN_NAME=root", "ADMIN_PASSWORD=root password"], scene)
}

// Kills the server, and starts it again with these settings added to the earlier ones.
pub fn restart(settings: [Text] = []) {
  scenarios.kill()
  scenarios.start(settings)
}

// Reads "02:00" as on 10 April, "05-01T01:00" as in 2027, and anything longer as RFC 3339.
pub fn at(text: Str) -> Moment {
  whole: Text = match text.size {
    5 => "2027-04-10T{text}:00Z"
    11 => "2027-{text}:00Z"
    else => text
  }

  time.parse(whole) else panic("that isn't a time")
}

// The same time, as the server writes it.
pub fn timestamp(text: Str) -> Text { "{at(text)}" }

// Users.

pub fn log_in(name: Str) -> TestClient {
  as_user(name)
    .with_login(anonymous().post("/login", "name={name}&password={name}+password", :form))
}

// Moves the clock to that time, and returns a user who has just logged in. Their next request may
// arrive a millisecond later.
pub fn user_at(name: Str, when: Str) -> TestClient {
  scenarios.move_clock(at(when) - 1m - Clock.now())
  user = log_in(name)

  // The clock only moves by whole milliseconds.
  scenarios.move_clock(at(when) - Clock.now().round_down(1ms))
  expect Clock.now().round_down(1ms) == at(when)
  user
}

pub fn user_form(name: Str, role: Str, customer: Str? = none) -> Text {
  form = json.object().put("name", name).put("password", "{name} password").put("role", role)
  if customer is some(employer) { form.put("customer", employer).finish() } else { form.finish() }
}

// Adds a user, and logs them in.
pub fn add_user(admin: TestClient, name: Str, role: Str, customer: Str? = none) -> TestClient {
  expect admin.post("/users", user_form(name, role, customer)).status() == 201
  log_in(name)
}

// Links and customers.

pub const mail = `{"product":"mail","region":"eu"}`
pub const chat = `{"product":"chat","region":"eu"}`
pub const either_db = `{"needs":[{"one_of":["db-a","db-b"]}]}`

pub fn put(root: TestClient, path: Str, body: Str) { expect root.put(path, body).status() == 200 }

pub fn put_customer(root: TestClient, name: Str, uses: Str, since: Str? = none) {
  rest: Text = if since is some(text) { ",\"since\":\"{at(text)}\"" } else { "" }
  put(root, "/customers/{name}", "\{\"uses\":[{uses}]{rest}}")
}

// The two worlds that most scenes start from.

// Root is the owner, and Eve is an engineer. Ann works for acme, and Bo for bolt.
pub data World { root: TestClient, eve: TestClient, ann: TestClient, bo: TestClient }

fn add_people(root: TestClient) -> World {
  World {
    root,
    eve: add_user(root, "eve", "engineer"),
    ann: add_user(root, "ann", "customer", "acme"),
    bo: add_user(root, "bo", "customer", "bolt"),
  }
}

// The scene begins just after 09:00 on 10 April, so it can post incidents for that morning.
pub fn with_two_regions(scene: fn(World)) {
  with_server(() => {
    scenarios.move_clock(at("09:00") - at("03-01T09:00"))
    scene(set_up_two_regions())
  })
}

// Mail in the EU needs "auth" and "storage", which needs one of "db-a" and "db-b". In the US it
// needs "auth" and "db-us". Acme uses the first, and bolt the second.
pub fn set_up_two_regions(acme_since: Str = "01-01T00:00") -> World {
  root = log_in("root")
  for name in ["auth", "db-a", "db-b", "db-us"] { put(root, "/components/{name}", `{"needs":[]}`) }
  put(root, "/components/storage", either_db)
  put(root, "/products/mail/regions/eu", `{"needs":[{"all_of":["auth","storage"]}]}`)
  put(root, "/products/mail/regions/us", `{"needs":[{"all_of":["auth","db-us"]}]}`)
  put_customer(root, "acme", mail, acme_since)
  put_customer(root, "bolt", `{"product":"mail","region":"us"}`, "01-01T00:00")
  add_people(root)
}

// Mail needs one of "db-a" and "db-b", and chat needs "web". Acme uses both, and bolt only mail.
// The scene begins on 1 March, so it can announce a window for 10 April.
pub fn with_two_products(scene: fn(World)) {
  with_server(() => {
    root = log_in("root")
    for name in ["db-a", "db-b", "web"] { put(root, "/components/{name}", `{"needs":[]}`) }
    put(root, "/products/mail/regions/eu", either_db)
    put(root, "/products/chat/regions/eu", `{"needs":[{"all_of":["web"]}]}`)
    put_customer(root, "acme", "{mail},{chat}", "2026-01-01T00:00:00Z")
    put_customer(root, "bolt", mail, "2026-01-01T00:00:00Z")
    scene(add_people(root))
  })
}

// Incidents.

pub fn incident_form(components: [Str], level: Str, started: Str, title: Str = "Trouble") -> Text {
  var damage = json.object()
  for name in components { damage = damage.put(name, level) }
  json.object()
    .put("title", title)
    .put("message", "Looking")
    .put("started_at", at(started))
    .object("components", damage)
    .finish()
}

// Opens an incident that has these components at one level, and returns its id.
pub fn open(
  eve: TestClient,
  components: [Str],
  level: Str,
  started: Str,
  title: Str = "Trouble",
) -> Text {
  eve.post("/incidents", incident_form(components, level, started, title)).text_at("id")
}

pub fn resolve(eve: TestClient, id: Str, end: Str) {
  form = json.object().put("message", "Fixed").put("resolved_at", at(end))
  expect eve.post("/incidents/{id}/resolution", form.finish()).status() == 200
}

// Opens an incident and resolves it, and returns its id.
pub fn report(
  eve: TestClient,
  components: [Str],
  level: Str,
  started: Str,
  end: Str,
  title: Str = "Trouble",
) -> Text {
  id = open(eve, components, level, started, title)
  resolve(eve, id, end)
  id
}

pub fn try_to_correct(eve: TestClient, id: Str, start: Str? = none, end: Str? = none) -> Reply {
  var form = json.object().put("message", "Corrected")
  if start is some(text) { form = form.put("started_at", at(text)) }
  if end is some(text) { form = form.put("resolved_at", at(text)) }
  eve.post("/incidents/{id}/corrections", form.finish())
}

pub fn correct(eve: TestClient, id: Str, start: Str? = none, end: Str? = none) {
  expect try_to_correct(eve, id, start, end).status() == 200
}

// Maintenance windows.

pub fn window_form(components: [Str], from: Str = "02:00", until: Str = "04:00") -> Text {
  json.object()
    .put("title", "Upgrade")
    .put("message", "Planned work")
    .put("components", components.map(name => Text(name)))
    .put("from", at(from))
    .put("until", at(until))
    .finish()
}

// Announces a window, and returns its id.
pub fn announce(
  eve: TestClient,
  components: [Str],
  from: Str = "02:00",
  until: Str = "04:00",
) -> Text {
  eve.post("/maintenance", window_form(components, from, until)).text_at("id")
}

pub fn extension_form(until: Str) -> Text {
  json.object().put("message", "Running long").put("until", at(until)).finish()
}

pub fn prolong(eve: TestClient, id: Str, until: Str) -> Reply {
  eve.post("/maintenance/{id}/extension", extension_form(until))
}

pub fn call_off(eve: TestClient, id: Str) -> Reply {
  eve.post("/maintenance/{id}/cancellation", `{"message":"Called off"}`)
}

// Replies.

// Returns a refusal's status and code, as in "409 cycle".
pub fn refusal(reply: Reply) -> Text { "{reply.status()} {reply.text_at("error")}" }

// What a summary gives of each entry, after its kind.
pub type Detail =
  | affected  // as in "opened mail/eu=down" or "maintenance_announced chat mail"
  | times     // for an incident, as in "resolved 10:00-11:00"

// A line for each entry in the customer's feed.
pub fn summary(
  client: TestClient,
  customer: Str,
  detail: Detail = :affected,
  after: Int = 0,
) -> List<Text> {
  reply = client.get("/customers/{customer}/feed?after={after}")
  List.filled_by(reply.int_at("entries.size"), i => {
    entry = "entries.{i}"
    reply.text_at("{entry}.kind") + match detail {
      :affected => affected_in(reply, entry)
      :times =>
        " {time_of_day(reply, "{entry}.started_at")}-{time_of_day(reply, "{entry}.resolved_at")}"
    }
  })
}

fn affected_in(reply: Reply, entry: Str) -> Text {
  is_window = reply.text_at("{entry}.kind").starts_with("maintenance")
  List
    .filled_by(reply.int_at("{entry}.affected.size"), i => {
      path = "{entry}.affected.{i}"
      product = reply.text_at("{path}.product")
      if is_window { return " {product}" }
      " {product}/{reply.text_at("{path}.region")}={reply.text_at("{path}.status")}"
    })
    .join("")
}

// The hour and minute of a time in a reply, or "" if it's null.
pub fn time_of_day(reply: Reply, path: Str) -> Text {
  if reply.json_at(path) == "null" { "" } else { reply.text_at(path)[11..16] }
}
