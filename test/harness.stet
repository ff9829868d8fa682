// What the scripts share. Each is given the program's path in PROGRAM, a free port in PORT, and
// that port's address in URL.
import error
import exec
import json { Json }
import settings
import web

pub data Offering is Json { product: Text, region: Text }
pub type Need = all_of(List<Text>) | one_of(List<Text>)
pub data Links is Json { needs: List<Need> }
pub data Customer is Json { uses: List<Offering>, since: Moment }

pub fn start() -> exec.Child {
  program = settings.program("PROGRAM") else panic("PROGRAM isn't set")
  options = exec.Start {
    output: :pipe,
    env: [
      exec.Variable { name: "ADMIN_NAME", value: "root" },
      exec.Variable { name: "ADMIN_PASSWORD", value: "a long password" },
    ],
    overrides: exec.any_environment(),
  }

  :started(server) = exec.start(program, options) else panic("the server didn't start")
  if Exec.stream(server, :output)?.next() is none { panic("the server didn't start") }
  server
}

pub fn stop(server: exec.Child) {
  if exec.stop(server, :term, 30s) is not :exited(0) { panic("the server didn't stop cleanly") }
}

// Kills the server, and starts it again on the same data.
pub fn restart(edit server: exec.Child) {
  _ = exec.stop(server, :kill, 0s)
  timed("restarting", () => server = start())
}

pub fn timed<E>(part: Str, work: fn() fails E) {
  began = Clock.monotonic()
  work()
  Console.print("{part}: {(Clock.monotonic() - began).ms()} ms")
}

// This is for slow/, since the gate runs its scripts side by side.
pub fn timed_within<E>(limit: Duration, part: Str, work: fn() fails E) {
  began = Clock.monotonic()
  timed(part, work)
  if Clock.monotonic() - began > limit { fail error.other("{part} took over {limit}") }
}

pub fn put(api: web.Client, path: Url, body: Str) {
  _ = api.request(path, web.Request { method: "PUT", body: :bytes("application/json", body.bytes) })
}

data Opening is Json { title: Text, message: Text, components: Map<Text, Text>, started_at: Moment }

// Opens an incident that has these components at one level, and returns its id.
pub fn open(
  api: web.Client,
  names: [Text],
  started_at: Moment,
  level: Str = "down",
  title: Str = "Trouble",
  message: Str = "Looking",
) -> Text {
  components = Map.of(names, name => (copy name, Text(level)))
  opening = Opening { title, message, components, started_at }
  api.post_json<json.Tree>("/incidents", json.encode(opening)).at("id").text()
}

pub fn resolve(api: web.Client, id: Str, time: Moment) {
  form = json.object().put("message", "Fixed").put("resolved_at", time)
  _ = api.post_json<json.Tree>("/incidents/{id}/resolution", form.finish())
}

pub fn correct(api: web.Client, id: Str, field: Str, time: Moment) {
  form = json.object().put("message", "Corrected").put(field, time)
  _ = api.post_json<json.Tree>("/incidents/{id}/corrections", form.finish())
}

pub fn check(api: web.Client, path: Url, field: Str, expected: Str) {
  timed("reading {field}", () => {
    found = api.get_json<json.Tree>(path).at(field).json()
    if found != expected { fail error.other("{field} is {found}, and not {expected}") }
  })
}

// The id of each entry in a customer's feed.
pub fn entry_ids(api: web.Client, name: Str) -> List<Int> {
  var ids = List<Int>()
  loop {
    after = ids.last() else 0
    page = api.get_json<json.Tree>("/customers/{name}/feed?limit=200&after={after}")
    for entry in page.at("entries").items() { ids.push(entry.at("id").int()) }
    if not page.at("has_more").bool() { return ids }
  }
}

// What a client who has read the whole feed passes as `after`.
pub fn last_entry(api: web.Client, name: Str) -> Int { entry_ids(api, name).last() else 0 }

data Uptime is Json { unplanned_seconds: Int }
data Statement is Json { products: List<Uptime> }

// Adds up every product's unplanned time in the statements for the months of these two times.
pub fn check_unplanned(
  api: web.Client,
  name: Str,
  from: Moment,
  until: Moment,
  expected: Duration,
) {
  var seconds = 0
  for month in Set.of([from, until].map(time => Text("{time}"[..7]))) {
    timed("reading a statement", () => {
      reply = api.request("/customers/{name}/statements/{month}", web.Request {
        max_body: 1 << 30,
        timeout: 60s,
      })

      seconds += json.decode<Statement>(reply.body).products.sum(each => each.unplanned_seconds)
    })
  }

  if seconds != expected.seconds() {
    fail error.other("{seconds} s are unplanned, and not {expected}")
  }
}

pub fn log_in(name: Str = "root") -> web.Client {
  url = settings.url("URL") else panic("URL isn't set")
  var api = web.Client { site: web.site(url) }
  form = json.object().put("name", name).put("password", "a long password")
  login = api.post_json<json.Tree>("/login", form.finish())
  api.auth = web.bearer_from_secret(login.at("token").text(), url)
  api
}
