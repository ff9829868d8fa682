// Runs the built server with thousands of past incidents, and then makes each kind of request that
// can reach back across them all.
import error
import json
import web
import ./harness {
  Customer, Links, Need, Offering, check, correct, entry_ids, open, put, resolve, timed,
}

// It's 1 January 2026, so that one statement has all of the old incidents.
const began = Moment.from_seconds(1_767_225_600)
const product_count = 300
const spacing = 2m  // Each old incident lasts for the first minute of that.

// Every product needs "main" or "spare", and acme uses as many of them as a customer can.
fn set_up(api: web.Client, since: Moment) {
  for each in ["main", "spare"] { put(api, "/components/{each}", `{"needs":[]}`) }
  links = json.encode(Links { needs: [Need.one_of(["main", "spare"])] })
  for i in 0..product_count { put(api, "/products/p{i}/regions/eu", links) }
  add_customer(api, "acme", since)
}

fn add_customer(api: web.Client, name: Str, since: Moment) {
  uses = List.filled_by(100, i => Offering { product: "p{i}", region: "eu" })
  put(api, "/customers/{name}", json.encode(Customer { uses, since }))
}

fn update(api: web.Client, id: Str, down: Str, since: Moment) {
  form = json.object()
    .put("message", "Wider")
    .put("since", since)
    .object("components", json.object().put(down, "down"))
  _ = api.post_json<json.Tree>("/incidents/{id}/updates", form.finish())
}

fn expect_number(what: Str, found: Int, expected: Int) {
  if found != expected { fail error.other("{what} is {found}, and not {expected}") }
}

// slow/long_history.stet has more.
fn main() { run(incident_count: 3_000) }

pub fn run(incident_count: Int) {
  server = harness.start()
  api = harness.log_in()
  end = began + spacing * incident_count
  set_up(api, began)

  timed("old incidents", () => {
    for i in 0..incident_count {
      started_at = began + spacing * i
      resolve(api, open(api, ["main"], started_at), started_at + 1m)
    }
  })

  id = open(api, ["spare"], end)
  check(api, "/customers/acme/downtime", "minutes", "0")
  expect_number("the feed's size", entry_ids(api, "acme").size, 0)

  // Each correction has an entry of its own, and one for each old incident that it uncovers.
  for done, uncovered in [incident_count / 8, incident_count] {
    timed("a correction", () => correct(api, id, "started_at", end - spacing * uncovered))
    check(api, "/customers/acme/downtime", "minutes", "{uncovered}")
    expect_number("the feed's size", entry_ids(api, "acme").size, uncovered + done + 1)
  }

  // A statement lists each outage of each product.
  harness.check_unplanned(api, "acme", began, end, 1m * incident_count * 100)

  timed("a customer who's dated back", () => add_customer(api, "bolt", began))
  expect_number("their feed's size", entry_ids(api, "bolt").size, incident_count + 1)

  // This one turns out to have had "main" down all along.
  other = open(api, ["spare"], began)
  timed("an update that's dated back", () => update(api, other, "main", began))
  resolve(api, other, end)
  check(api, "/customers/bolt/downtime", "minutes", "{2 * incident_count}")
  timed("its timeline", () => {
    phases = api.get_json<json.Tree>("/customers/bolt/incidents/{other}").at("affected").items()
    expect_number("the count of phases", phases.count(), 100)
  })

  // It's withdrawn by its end, which leaves the old incidents' minutes, and then brought back.
  for (resolved_at, minutes) in [(began, incident_count), (end, 2 * incident_count)] {
    timed("a corrected end", () => correct(api, other, "resolved_at", resolved_at))
    check(api, "/customers/bolt/downtime", "minutes", "{minutes}")
  }

  harness.stop(server)
}
