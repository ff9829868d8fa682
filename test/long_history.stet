// Runs the built server with thousands of past incidents, and dates one more back across them all.
// That's too much for one correction, so this checks the way round it that NOTES.md gives.
import error
import exec
import json
import web
import ./harness { Customer, Links, Need, Offering, Opening, check, put, resolve, timed }

const product_count = 300
const incident_count = 5_000
const correction_count = 5
const spacing = 2m  // Each old incident lasts for the first minute of that.

// Every product needs "main" or "spare", and acme uses as many of them as a customer can.
fn set_up(api: web.Client, since: Moment) {
  for each in ["main", "spare"] { put(api, "/components/{each}", `{"needs":[]}`) }
  links = json.encode(Links { needs: [Need.one_of(["main", "spare"])] })
  for i in 0..product_count { put(api, "/products/p{i}/regions/eu", links) }

  uses = List.filled_by(100, i => Offering { product: "p{i}", region: "eu" })
  put(api, "/customers/acme", json.encode(Customer { uses, since }))
}

fn open(api: web.Client, down: Str, started_at: Moment) -> Text {
  components = Map<Text, Text>.of_pairs([(down, "down")])
  opening = Opening { title: "Trouble", message: "Looking", components, started_at }
  api.post_json<json.Tree>("/incidents", json.encode(opening)).at("id").text()
}

// Returns the reply's status.
fn correct(api: web.Client, id: Str, started_at: Moment) -> Int {
  body = json.object().put("message", "Earlier").put("started_at", started_at).finish()
  request = web.Request { method: "POST", body: :bytes("application/json", body.bytes) }
  api.send("/incidents/{id}/corrections", request).status() else panic("the server didn't reply")
}

fn expect_number(what: Str, found: Int, expected: Int) {
  if found != expected { fail error.other("{what} is {found}, and not {expected}") }
}

fn count_entries(api: web.Client) -> Int {
  var count = 0, after = 0
  loop {
    page = api.get_json<json.Tree>("/customers/acme/feed?limit=200&after={after}")
    for entry in page.at("entries").items() { (count, after) = (count + 1, entry.at("id").int()) }
    if not page.at("has_more").bool() { return count }
  }
}

fn main() {
  server = harness.start()
  api = harness.log_in()
  end = Clock.now().round_down(1m) - 1h
  began = end - spacing * incident_count
  set_up(api, began)

  timed("old incidents", () => {
    for i in 0..incident_count {
      started_at = began + spacing * i
      resolve(api, open(api, "main", started_at), started_at + 1m)
    }
  })

  // The refused correction saves nothing.
  id = open(api, "spare", end)
  timed("one correction", () => expect_number("its status", correct(api, id, began), 413))
  check(api, "/customers/acme/downtime", "minutes", "0")
  expect_number("the feed's size", count_entries(api), 0)

  // Each smaller one has an entry of its own, and one for each old incident that it uncovers.
  for done in 1..=correction_count {
    uncovered = incident_count * done / correction_count
    timed("a smaller correction", () => {
      expect_number("its status", correct(api, id, end - spacing * uncovered), 200)
    })

    check(api, "/customers/acme/downtime", "minutes", "{uncovered}")
    expect_number("the feed's size", count_entries(api), uncovered + done)
  }

  if exec.stop(server, :term, 30s) is not :exited(0) { panic("the server didn't stop cleanly") }
}
