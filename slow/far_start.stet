// Runs the built server with every product and customer that it can have, and then dates two
// incidents back before 3,000 others that share their products. Neither may hold up writes for
// long.
import error
import json
import web
import /test/harness {
  Customer, Links, Need, Offering, check, correct, open, put, resolve, timed, timed_within,
}

const began = Moment.from_seconds(1_704_067_200)  // 1 January 2024
const region_count = 10
const product_count = 100
const customer_count = 10_000
const incident_count = 3_000

// Each product in a region needs that region's component. A customer uses all of one region's.
fn set_up(api: web.Client) {
  for n in 0..region_count {
    put(api, "/components/c{n}", `{"needs":[]}`)
    links = json.encode(Links { needs: [Need.all_of(["c{n}"])] })
    for p in 0..product_count { put(api, "/products/p{p}/regions/r{n}", links) }
  }

  for i in 0..customer_count {
    uses = List.filled_by(product_count, p => Offering {
      product: "p{p}",
      region: "r{i % region_count}",
    })

    put(api, "/customers/{i}", json.encode(Customer { uses, since: began }))
  }
}

// The customer's entries after that id have to be just the one correction.
fn check_corrected(api: web.Client, customer: Int, after: Int) {
  page = api.get_json<json.Tree>("/customers/{customer}/feed?after={after}")
  var kinds = List<Text>()
  for entry in page.at("entries").items() { kinds.push(entry.at("kind").text()) }
  if kinds != ["corrected"] {
    fail error.other("customer {customer} got {kinds.size} entries, or the wrong one")
  }
}

fn main() {
  server = harness.start()
  api = harness.log_in()
  timed("products and customers", () => set_up(api))
  timed(
    "old incidents",
    () => for i in 0..incident_count {
      started_at = began + 3h * i
      resolve(api, open(api, ["c{i % region_count}"], started_at), started_at + 10m)
    },
  )

  everything = List.filled_by(region_count, n => Text("c{n}"))
  id = open(api, everything, Clock.now() - 1m, level: "slow")
  after = harness.last_entry(api, "0")
  timed_within(5s, "a correction", () => correct(api, id, "started_at", began))
  for i in 0..customer_count { check_corrected(api, i, after) }
  for i in 0..region_count { check(api, "/customers/{i}/downtime", "minutes", "3000") }

  timed_within(5s, "an opening", () => _ = open(api, everything, began, level: "slow"))
  harness.stop(server)
}
