// Runs the built server with customers who are added after 500 incidents, and dated back before
// them. Their polls have to be quick.
import error
import json
import tasks
import web
import /test/harness { Customer, Links, Need, Offering, open, put, resolve, timed, timed_within }

const began = Moment.from_seconds(1_767_225_600)  // 1 January 2026
const incident_count = 500
const customer_count = 9_990
const poller_count = 50

// Adds a user for the customer. Returns them, and the id of the last entry in their feed.
fn add_poller(api: web.Client, name: Str) -> (web.Client, Int) {
  form = json.object()
    .put("name", name)
    .put("password", "a long password")
    .put("role", "customer")
    .put("customer", name)
  _ = api.post_json<json.Tree>("/users", form.finish())
  user = harness.log_in(name)
  after = harness.last_entry(user, name)
  (user, after)
}

fn poll(user: web.Client, name: Str, after: Int, expected: [Text]) {
  page = user.get_json<json.Tree>("/customers/{name}/feed?after={after}")
  var found = List<Text>()
  for entry in page.at("entries").items() { found.push(entry.at("incident").text()) }
  if found != expected {
    fail error.other("a poll got {found.size} entries, or the wrong one")
  }
}

fn main() {
  var server = harness.start()
  api = harness.log_in()
  put(api, "/components/web", `{"needs":[]}`)
  put(api, "/products/chat/regions/eu", json.encode(Links { needs: [Need.all_of(["web"])] }))
  for i in 0..incident_count {
    started_at = began + 12h * i
    resolve(api, open(api, ["web"], started_at), started_at + 10m)
  }

  chat_user = Customer { uses: [Offering { product: "chat", region: "eu" }], since: began }
  timed("customers who are dated back", () => {
    for i in 0..customer_count { put(api, "/customers/c{i}", json.encode(chat_user)) }
    put(api, "/customers/idle", json.encode(Customer { uses: [], since: began }))
  })

  var pollers = List<(web.Client, Int)>()
  for i in 0..poller_count { pollers.push(add_poller(api, "c{i}")) }
  id = open(api, ["web"], Clock.now() - 1m)

  harness.restart(edit server)
  timed_within(1s, "all the polls", () => {
    _ = tasks.map_index(poller_count, i => poll(pollers[i].0, "c{i}", pollers[i].1, [id]))
  })

  timed_within(100ms, "an empty feed", () => poll(api, "idle", 0, []))
  harness.stop(server)
}
