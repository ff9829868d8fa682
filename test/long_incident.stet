// Runs the built server with one incident that thousands of others uncover in turn, so that a
// customer has as many outages as README.md allows for. Every one of their reads has to succeed.
import error
import json { Json }
import tasks
import web
import ./harness { Customer, Links, Need, Offering, check, open, put, resolve, timed }

// It's 1 January 2026, so that one statement has all of the outages.
const began = Moment.from_seconds(1_767_225_600)
const product_count = 100
const outage_count = 8_000
const spacing = 2m  // Each outage lasts for the first minute of that.

// Every product needs "db-a" or "db-b", and acme uses them all. Names are as long as they can be.
fn set_up(api: web.Client) {
  for each in ["db-a", "db-b"] { put(api, "/components/{each}", `{"needs":[]}`) }
  links = json.encode(Links { needs: [Need.one_of(["db-a", "db-b"])] })
  uses =
    List.filled_by(product_count, i => Offering { product: i.zero_pad(64), region: "r".repeat(64) })
  for used in uses {
    put(api, "/products/{used.product}/regions/{used.region}", links)
  }

  put(api, "/customers/acme", json.encode(Customer { uses, since: began }))
}

data Phase is Json { status: Text, from: Moment, until: Moment }
data Timeline is Json { affected: List<Phase> }

fn check_timeline(api: web.Client, id: Str) {
  request = web.Request { max_body: 1 << 30, timeout: 60s }
  phases =
    json.decode<Timeline>(api.request("/customers/acme/incidents/{id}", request).body).affected
  if phases.size != outage_count * product_count {
    fail error.other("the timeline has {phases.size} phases")
  }

  for i, phase in phases {
    from = began + spacing * (i / product_count)
    if phase != (Phase { status: "down", from, until: from + 1m }) {
      fail error.other("phase {i} is wrong")
    }
  }
}

// Each route that a customer reads. Add a case for each new one.
type Read = status | downtime | feed | timeline | statement

fn Read.check(self, api: web.Client, id: Str) {
  match self {
    :status => check(api, "/customers/acme/status", "status", `"operational"`)
    :downtime => check(api, "/customers/acme/downtime", "minutes", "{outage_count}")
    :feed => check(api, "/customers/acme/feed?limit=200", "has_more", "true")
    :timeline => timed("reading the timeline", () => check_timeline(api, id))
    :statement =>
      harness.check_unplanned(api, "acme", began, began, 1m * outage_count * product_count)
  }
}

fn main() {
  server = harness.start()
  api = harness.log_in()
  set_up(api)
  id = open(api, ["db-a"], began)
  timed(
    "outages",
    () => for i in 0..outage_count {
      started_at = began + spacing * i
      resolve(api, open(api, ["db-b"], started_at), started_at + 1m)
    },
  )

  // A busy server is stricter with a request that holds its core, so they're all made at once.
  _ = tasks.map_index(Read.all.size, i => Read.all[i].check(api, id))
  harness.stop(server)
}
