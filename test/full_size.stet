// Runs the built server with all the products and customers that it can have, through outages that
// reach every customer, and then kills it. It prints how long each part takes.
import json
import tasks
import web
import ./harness { Customer, Links, Need, Offering, check, correct, put, resolve, start, timed }

const product_count = 1_000
const customer_count = 10_000
const list_size = 100  // The most that a component can need, or a customer can use.
const open_incidents = 10
const window_count = 50
const extension_count = 20

// Names are as long as they can be.
fn name(number: Int) -> Text { number.zero_pad(64) }

// Needs the components just before `end`, so everything depends on component 0. That one needs
// "main" or "spare".
fn links_before(end: Int) -> Text {
  names = List.filled_by(min(end, list_size), i => name(end - 1 - i))
  need = if end % 2 == 0 { Need.all_of(names) } else { Need.one_of(names) }
  json.encode(Links { needs: if end == 0 { [Need.one_of(["main", "spare"])] } else { [need] } })
}

fn set_up(api: web.Client, component_count: Int, since: Moment) {
  timed("components", () => {
    for each in ["main", "spare"] { put(api, "/components/{each}", `{"needs":[]}`) }
    for i in 0..component_count { put(api, "/components/{name(i)}", links_before(i)) }
  })

  timed("products", () => {
    for i in 0..product_count {
      put(
        api,
        "/products/{name(i)}/regions/{name(0)}",
        links_before(component_count - i % component_count),
      )
    }
  })

  timed("customers", () => {
    _ = tasks.map_index(
      8,
      first => for i in first..customer_count by 8 {
        uses = List.filled_by(list_size, n => Offering {
          product: name((i + n) % product_count),
          region: name(0),
        })

        put(api, "/customers/{name(i)}", json.encode(Customer { uses, since }))
      },
    )
  })
}

fn open_longest(api: web.Client, down: [Text], started_at: Moment) -> Text {
  harness.open(api, down, started_at, title: "t".repeat(200), message: "m".repeat(10_000))
}

// The most work for one post: the last alternative fails, and so every customer is shown all of the
// incidents that it was covering.
fn uncover_many(api: web.Client, began: Moment) {
  var ids = List<Text>()
  for _ in 0..open_incidents { ids.push(open_longest(api, ["main"], began)) }
  timed("uncovering", () => ids.push(open_longest(api, ["spare"], began)))
  for id in ids { resolve(api, id, began + 5m) }
  check(api, "/customers/{name(0)}/downtime", "minutes", "5")
}

// The same by a later end, which brings an old failure of the last alternative over the others.
fn uncover_by_end(api: web.Client, began: Moment) {
  spare = open_longest(api, ["spare"], began)
  resolve(api, spare, began + 1m)
  for _ in 0..open_incidents {
    resolve(api, open_longest(api, ["main"], began + 1m), began + 5m)
  }

  timed("uncovering by an end", () => correct(api, spare, "resolved_at", began + 3m))
  check(api, "/customers/{name(0)}/incidents/{spare}", "message", `"Corrected"`)
  from: Text = "{began}"
  check(api, "/customers/{name(0)}/downtime?from={from}", "minutes", "2")
}

// The most news for one link: it leaves "main" with no cover, so every customer is told of every
// window.
fn uncover_windows(api: web.Client) {
  from = Clock.now() + 48h
  form = json.object()
    .put("title", "t".repeat(200))
    .put("message", "m".repeat(10_000))
    .put("components", [Text("main")])
    .put("from", from)
    .put("until", from + 1h)
    .finish()
  timed(
    "all the windows",
    () => for _ in 0..window_count { _ = api.post_json<json.Tree>("/maintenance", form) },
  )

  var after = Clock.now().micros() - 1_000
  for (needed, kind) in [("main", "maintenance_announced"), ("spare", "maintenance_changed")] {
    links = json.encode(Links { needs: [Need.all_of([needed])] })
    timed("relinking under the windows", () => put(api, "/components/{name(0)}", links))

    var count = 0
    timed("reading their entries", () => {
      page = api.get_json<json.Tree>(
        "/customers/{name(customer_count - 1)}/feed?limit=200&after={after}"
      )
      for entry in page.at("entries").items() {
        after = entry.at("id").int()
        if entry.at("kind").text() == kind { count += 1 }
      }
    })

    if count != window_count { panic("a customer wasn't told of every window") }
  }
}

// Extends a window that every customer was told of, over and over, with the longest message.
fn extend_often(api: web.Client) {
  id = api.get_json<json.Tree>("/maintenance?limit=1").at("items").item(0).at("id").text()
  (after, until) = (Clock.now().micros() - 1_000, Clock.now() + 72h)
  timed(
    "all the extensions",
    () => for i in 0..extension_count {
      form = json.object().put("message", "m".repeat(10_000)).put("until", until + 1s * i)
      _ = api.post_json<json.Tree>("/maintenance/{id}/extension", form.finish())
    },
  )

  timed("reading the extensions", () => {
    page = api.get_json<json.Tree>("/customers/{name(customer_count - 1)}/feed?after={after}")
    var count = 0
    for entry in page.at("entries").items() {
      if entry.at("kind").text() == "maintenance_extended" { count += 1 }
    }

    if count != extension_count { panic("a customer wasn't told of each extension once") }
  })
}

// slow/full_size.stet fills the quota of components too.
fn main() { run(component_count: 700) }

pub fn run(component_count: Int) {
  var server = start()
  api = harness.log_in()

  began = Clock.now().round_down(1m) - 2h
  set_up(api, component_count, began - 24h)

  uncover_many(api, began)
  uncover_by_end(api, began + 10m)

  var ids = List<Text>()
  for i in 0..open_incidents {
    // That's about a full body.
    down = List.filled_by(700, n => name(n))
    timed("opening", () => ids.push(open_longest(api, down, began + 1m * i)))
  }

  last = name(customer_count - 1)
  check(api, "/customers/{last}/status", "status", `"down"`)
  timed("relinking", () => put(api, "/components/{name(component_count - 1)}", links_before(0)))
  timed("correcting", () => correct(api, ids[open_incidents - 1], "started_at", began - 30m))

  for id in ids { timed("resolving", () => resolve(api, id, began + 1h)) }

  harness.restart(edit server)
  check(api, "/customers/{last}/status", "status", `"operational"`)
  check(api, "/customers/{last}/downtime", "minutes", "90")
  check(api, "/customers/{last}/incidents/{ids[0]}", "message", `"Fixed"`)
  check(api, "/customers/{last}/feed?limit={2 * open_incidents}", "has_more", "true")
  check(api, "/customers/{last}/feed?limit=200", "has_more", "false")
  harness.check_unplanned(api, last, began - 30m, began + 1h, 90m * list_size)
  uncover_windows(api)
  extend_often(api)
  harness.stop(server)
}
