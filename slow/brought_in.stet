// Runs the built server with customers who are added after 500 incidents, and dated back before
// them. Their polls have to be quick.
import error
import exec
import json
import tasks
import web
import /test/harness { Customer, Links, Need, Offering, Opening, put, resolve, timed, timed_within }

const began = Moment.from_seconds(1_767_225_600)  // 1 January 2026
const incident_count = 500
const customer_count = 9_990
const poller_count = 50

fn open(api: web.Client, started_at: Moment) -> Text {
  components = Map<Text, Text>.of_pairs([("web", "down")])
  opening = Opening { title: "Trouble", message: "Looking", components, started_at }
  api.post_json<json.Tree>("/incidents", json.encode(opening)).at("id").text()
}

// Adds a user for the customer. Returns them, and the id of the last entry in their feed.
fn add_poller(api: web.Client, name: Str) -> (web.Client, Int) {
  form = json.object()
    .put("name", name)
    .put("password", "a long password")
    .put("role", "customer")
    .put("customer", name)
  _ = api.post_json<json.Tree>("/users", form.finish())
  user = harness.log_in(name)
  after = harness.last_entry(user, name)
  (user, after)
}

fn poll(user: web.Client, name: Str, after: Int, expected: [Text]) {
  page = user.get_json<json.Tree>("/customers/{name}/feed?after={after}")
  var found = List<Text>()
  for entry in page.at("entries").items() { found.push(entry.at("incident").text()) }
  if found != expected {
    fail error.other("a poll got {found.size} entries, or the wrong one")
  }
}

fn main() {
  var server = harness.start()
  api = harness.log_in()
  put(api, "/components/web", `{"needs":[]}`)
  put(api, "/products/chat/regions/eu", json.encode(Links { needs: [Need.all_of(["web"])] }))
  for i in 0..incident_count {
    started_at = began + 12h * i
    resolve(api, open(api, started_at), started_at + 10m)
  }

  chat_user = Customer { uses: [Offering { product: "chat", region: "eu" }], since: began }
  timed("customers who are dated back", () => {
    for i in 0..customer_count { put(api, "/customers/c{i}", json.encode(chat_user)) }
    put(api, "/customers/idle", json.encode(Customer { uses: [], since: began }))
  })

  var pollers = List<(web.Client, Int)>()
  for i in 0..poller_count { pollers.push(add_poller(api, "c{i}")) }
  id = open(api, Clock.now() - 1m)

  _ = exec.stop(server, :kill, 0s)
  timed("restarting", () => server = harness.start())
  timed_within(1s, "all the polls", () => {
    _ = tasks.map_index(poller_count, i => poll(pollers[i].0, "c{i}", pollers[i].1, [id]))
  })

  timed_within(100ms, "an empty feed", () => poll(api, "idle", 0, []))
  if exec.stop(server, :term, 30s) is not :exited(0) { panic("the server didn't stop cleanly") }
}
