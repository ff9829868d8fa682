// The scene for the tests of maintenance and statements. It begins on 1 March 2027, and the work is
// on 10 April.
import json
import time
import server/scenarios { Reply, TestClient }
import ./scenes { add_user, log_in, with_server }

pub const mail = `{"product":"mail","region":"eu"}`
pub const chat = `{"product":"chat","region":"eu"}`
pub const either_db = `{"needs":[{"one_of":["db-a","db-b"]}]}`

// Reads "02:00" as on 10 April, "05-01T01:00" as in 2027, and anything longer as RFC 3339.
pub fn at(text: Str) -> Moment {
  whole: Text = match text.size {
    5 => "2027-04-10T{text}:00Z"
    11 => "2027-{text}:00Z"
    else => text
  }

  time.parse(whole) else panic("that isn't a time")
}

pub fn put(root: TestClient, path: Str, body: Str) { expect root.put(path, body).status() == 200 }

pub fn put_customer(root: TestClient, name: Str, uses: Str, since: Str? = none) {
  rest: Text = if since is some(text) { ",\"since\":\"{at(text)}\"" } else { "" }
  put(root, "/customers/{name}", "\{\"uses\":[{uses}]{rest}}")
}

// Mail needs one of "db-a" and "db-b", and chat needs "web". Acme uses both, and bolt only mail.
// Ann works for acme and Bo for bolt, and Eve is an engineer. The scene is given Eve.
pub fn with_engineer(scene: fn(TestClient)) {
  with_server(() => {
    root = log_in("root")
    for name in ["db-a", "db-b", "web"] { put(root, "/components/{name}", `{"needs":[]}`) }
    put(root, "/products/mail/regions/eu", either_db)
    put(root, "/products/chat/regions/eu", `{"needs":[{"all_of":["web"]}]}`)
    put_customer(root, "acme", "{mail},{chat}", "2026-01-01T00:00:00Z")
    put_customer(root, "bolt", mail, "2026-01-01T00:00:00Z")
    _ = add_user(root, "ann", "customer", "acme")
    _ = add_user(root, "bo", "customer", "bolt")
    scene(add_user(root, "eve", "engineer"))
  })
}

pub fn window_form(components: [Str], from: Str = "02:00", until: Str = "04:00") -> Text {
  json.object()
    .put("title", "Upgrade")
    .put("message", "Planned work")
    .put("components", components.map(name => Text(name)))
    .put("from", at(from))
    .put("until", at(until))
    .finish()
}

// Announces a window, and returns its id.
pub fn announce(
  eve: TestClient,
  components: [Str],
  from: Str = "02:00",
  until: Str = "04:00",
) -> Text {
  eve.post("/maintenance", window_form(components, from, until)).text_at("id")
}

pub fn extension_form(until: Str) -> Text {
  json.object().put("message", "Running long").put("until", at(until)).finish()
}

pub fn prolong(eve: TestClient, id: Str, until: Str) -> Reply {
  eve.post("/maintenance/{id}/extension", extension_form(until))
}

pub fn call_off(eve: TestClient, id: Str) -> Reply {
  eve.post("/maintenance/{id}/cancellation", `{"message":"Called off"}`)
}

// Moves the clock to that time, and returns a user who has just logged in. Their next request may
// arrive a millisecond later.
pub fn user_at(name: Str, when: Str) -> TestClient {
  scenarios.move_clock(at(when) - 1m - Clock.now())
  user = log_in(name)

  // The clock only moves by whole milliseconds.
  scenarios.move_clock(at(when) - Clock.now().round_down(1ms))
  expect Clock.now().round_down(1ms) == at(when)
  user
}
