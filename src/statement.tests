import server/scenarios { TestClient }
import ./catalog { Name, Need }
import ./health { Health }
import ./incident { Incident }
import ./maintenance
import ./posts
import ./scenes { announce, at, prolong, refusal, report, restart, user_at, with_two_products }
import ./state { empty_state }
import ./window { Window }

with scenarios

// The seconds used, planned and unplanned, as in "chat 2592000 0 0 100.000".
fn totals(each: ProductUptime) -> Text {
  "{each.product} {each.used_seconds} {each.planned_seconds} {each.unplanned_seconds} {each.uptime}"
}

fn expect_outages(product: ProductUptime, expected: [(Str, Str, Bool)]) {
  expect product.outages.map(outage => (outage.from, outage.until, outage.planned))
    == expected.map(((from, until, planned)) => (at(from), at(until), planned))
}

fn acme_in_april(client: TestClient) -> Statement {
  reply = client.get("/customers/acme/statements/2027-04")
  json.try_decode<Statement>(reply.body) else panic("that isn't a statement")
}

test "overlapping incidents make one outage, and slow time makes none" {
  with_two_products(_ => {
    eve = user_at("eve", "05-02T00:00")
    a = report(eve, ["db-a"], "down", "10:00", "12:00", title: "A")
    b = report(eve, ["db-b"], "down", "11:30", "12:30", title: "B")
    c = report(eve, ["db-a", "db-b"], "down", "12:00", "12:15", title: "C")
    _ = report(eve, ["web"], "slow", "00:00", "04-11T00:00", title: "D")

    sent = scenes.log_in("ann").get("/customers/acme/statements/2027-04").body
    expect sent.replace(a, "a").replace(b, "b").replace(c, "c")
      == `{"month":"2027-04","from":"2027-04-01T00:00:00.000Z","until":"2027-05-01T00:00:00.000Z",`
        + `"products":[{"product":"chat","region":"eu","used_seconds":2592000,"planned_seconds":0,`
        + `"unplanned_seconds":0,"uptime":"100.000","outages":[]},`
        + `{"product":"mail","region":"eu","used_seconds":2592000,"planned_seconds":0,`
        + `"unplanned_seconds":2700,"uptime":"99.895","outages":[`
        + `{"from":"2027-04-10T11:30:00.000Z","until":"2027-04-10T12:15:00.000Z","planned":false,`
        + `"incidents":[{"id":"a","title":"A"},{"id":"b","title":"B"},{"id":"c","title":"C"}]}]}]}`
  })
}

test "work that overruns its window is planned only inside it, and follows a correction" {
  with_two_products(world => {
    _ = announce(world.eve, ["web"])
    expect user_at("ann", "02:15").get("/customers/acme/status").text_at("status") == "operational"

    eve = user_at("eve", "05-02T00:00")
    id = report(eve, ["web"], "down", "02:30", "04:30")
    first = acme_in_april(eve)
    expect totals(first.products[0]) == "chat 2592000 5400 1800 99.930"
    expect_outages(first.products[0], [("02:30", "04:00", true), ("04:00", "04:30", false)])
    expect eve.get("/customers/acme/downtime").int_at("minutes") == 120

    _ = eve.post(
      "/incidents/{id}/corrections",
      `{"message":"Earlier","started_at":"2027-04-10T01:45:00Z"}`,
    )
    (corrected, feed) = (acme_in_april(eve), eve.get("/customers/acme/feed"))
    expect totals(corrected.products[0]) == "chat 2592000 7200 2700 99.895"
    expect_outages(corrected.products[0], [
      ("01:45", "02:00", false),
      ("02:00", "04:00", true),
      ("04:00", "04:30", false),
    ])

    restart()
    expect acme_in_april(eve) == corrected and eve.get("/customers/acme/feed").body == feed.body
  })
}

test "the time that an extension adds is planned" {
  with_two_products(world => {
    id = announce(world.eve, ["web"])
    _ = prolong(user_at("eve", "03:30"), id, "05:00")
    eve = user_at("eve", "05-02T00:00")
    _ = report(eve, ["web"], "down", "02:00", "04:45")
    (sent, feed) = (acme_in_april(eve), eve.get("/customers/acme/feed"))
    expect totals(sent.products[0]) == "chat 2592000 9900 0 100.000"
    expect_outages(sent.products[0], [("02:00", "04:45", true)])

    restart()
    expect acme_in_april(eve) == sent and eve.get("/customers/acme/feed").body == feed.body
  })
}

test "work that overruns two extensions is planned up to the second one's end" {
  with_two_products(world => {
    id = announce(world.eve, ["web"])
    _ = prolong(user_at("eve", "03:30"), id, "05:00")
    _ = prolong(user_at("eve", "04:50"), id, "05:30")
    eve = user_at("eve", "05-02T00:00")
    _ = report(eve, ["web"], "down", "02:00", "06:00")
    sent = acme_in_april(eve)
    expect totals(sent.products[0]) == "chat 2592000 12600 1800 99.930"
    expect_outages(sent.products[0], [("02:00", "05:30", true), ("05:30", "06:00", false)])
    expect eve.get("/customers/acme/downtime").int_at("minutes") == 240
  })
}

test "after a late extension, downtime is planned for old and new customers" {
  with_two_products(world => {
    id = announce(world.eve, ["web"])
    scenes.put_customer(user_at("root", "04:10"), "cove", scenes.chat)
    _ = prolong(user_at("eve", "04:20"), id, "06:00")
    eve = user_at("eve", "05-02T00:00")
    _ = report(eve, ["web"], "down", "04:30", "05:30")
    for name in ["acme", "cove"] {
      sent = eve.get("/customers/{name}/statements/2027-04")
      expect sent.int_at("products.0.planned_seconds") == 3_600
      expect sent.text_at("products.0.uptime") == "100.000"
    }
  })
}

test "a late extension leaves a finished month alone" {
  with_two_products(world => {
    id = announce(world.eve, ["web"], "04-30T22:00", "04-30T23:30")
    eve = user_at("eve", "05-01T00:10")
    _ = report(eve, ["web"], "down", "04-30T22:00", "05-01T00:10")
    settled = acme_in_april(eve)
    expect totals(settled.products[0]) == "chat 2592000 5400 1800 99.930"
    expect prolong(eve, id, "05-01T02:00").status() == 200
    expect acme_in_april(eve) == settled
  })
}

test "two windows that each take one replica leave the outage unplanned" {
  with_two_products(world => {
    for replica in ["db-a", "db-b"] { _ = announce(world.eve, [replica]) }
    eve = user_at("eve", "05-02T00:00")
    _ = report(eve, ["db-a", "db-b"], "down", "02:00", "03:00")
    expect totals(acme_in_april(eve).products[1]) == "mail 2592000 0 3600 99.861"
  })
}

test "links, uses and a cancellation leave a finished month alone, though its window goes on" {
  with_two_products(world => {
    id = announce(world.eve, ["web", "db-a"], "04-30T23:00", "05-03T00:00")
    root = user_at("root", "05-01T00:00")
    _ = report(root, ["web", "db-a", "db-b"], "down", "04-30T22:00", "05-01T00:00")
    settled = acme_in_april(root)
    expect settled.products.map(totals)
      == ["chat 2592000 3600 3600 99.861", "mail 2592000 0 7200 99.722"]

    scenes.put(root, "/products/mail/regions/eu", `{"needs":[{"all_of":["db-a"]}]}`)
    scenes.put(root, "/products/chat/regions/eu", `{"needs":[]}`)
    scenes.put_customer(root, "acme", scenes.mail)
    expect scenes.call_off(root, id).status() == 200
    expect acme_in_april(root) == settled
  })
}

test "a month has to be well formed and to have begun, and the account has to be the caller's" {
  with_two_products(_ => {
    ann = user_at("ann", "05-01T01:00")
    for month in ["2025-12", "0000-01"] {
      expect ann.get("/customers/acme/statements/{month}").json_at("products") == "[]"
    }

    for month in ["2027-13", "2027-00", "2027-4", "2027-04-01", "+027-04", "2027-+4", "april"] {
      expect refusal(ann.get("/customers/acme/statements/{month}")) == "400 bad_request"
    }

    for month in ["2027-06", "9999-12"] {
      expect refusal(ann.get("/customers/acme/statements/{month}")) == "400 in_future"
    }

    expect ann.get("/customers/acme/statements/2027-05").is_time_near("until", 0s)
    expect ann.get("/customers/acme/statements/2024-02").text_at("until")
      == "2024-03-01T00:00:00.000Z"

    bo = scenes.log_in("bo")
    for month in ["2027-04", "2027-06", "2027-13"] {
      refused = bo.get("/customers/acme/statements/{month}")
      expect refused.status() == 404
      expect refused.body == bo.get("/customers/nobody/statements/{month}").body
    }
  })
}

// The rest need a change or a read at an exact instant, which a request can't be given.

const chat = Offering { product: "chat", region: "eu" }

// Acme uses chat, which has a window from 02:00 to 04:00, and goes down at `down_from`.
fn with_chat_down(down_from: Str) -> State {
  var state = empty_state()
  march = at("03-01T09:00")
  catalog.put_component(edit state, march, "web", [])
  catalog.put_offering(edit state, march, chat, [Need.all_of(["web"])])
  _ = customers.put(edit state, march, "acme", [chat], at("2026-01-01T00:00:00Z"))
  window = Window {
    title: "Upgrade",
    message: "Work",
    components: ["web"],
    from: at("02:00"),
    until: at("04:00"),
  }

  maintenance.schedule(edit state, march, "window", window, 24)

  (now, damage) = (at(down_from), Map<Name, Health>.of_pairs([("web", :down)]))
  posts.open(edit state, now, "work", Incident(now, "Work", "Under way", damage, now))
  state
}

fn statement_of(
  state: State,
  name: Str,
  month: Str = "2027-04",
  now: Str = "05-01T01:00",
) -> Statement {
  customer = state.customers.get(name) else panic("it was added")
  of(state, access.fake_account(name, customer), month, at(now))
}

test "downtime after a cancellation is unplanned" {
  var state = with_chat_down("02:00")
  _ = maintenance.cancel(edit state, at("03:00"), "window", "Called off")
  _ = posts.revise(edit state, at("04:00"), "work", :resolution(at("04:00")), "Done")

  sent = statement_of(state, "acme")
  expect totals(sent.products[0]) == "chat 2592000 3600 3600 99.861"
  expect_outages(sent.products[0], [("02:00", "03:00", true), ("03:00", "04:00", false)])
}

test "a cancellation in the added time ends the planned time" {
  var state = with_chat_down("02:00")
  _ = maintenance.extend(edit state, at("03:30"), "window", at("06:00"), "Running long")
  _ = maintenance.cancel(edit state, at("05:00"), "window", "Called off")
  _ = posts.revise(edit state, at("05:30"), "work", :resolution(at("05:30")), "Done")

  sent = statement_of(state, "acme")
  expect totals(sent.products[0]) == "chat 2592000 10800 1800 99.930"
  expect_outages(sent.products[0], [("02:00", "05:00", true), ("05:00", "05:30", false)])
}

// Nobody had been told of that time, so rule 9 in NOTES.md decides this.
test "downtime between a window's end and a late extension is unplanned" {
  var state = with_chat_down("02:00")
  _ = maintenance.extend(edit state, at("04:20"), "window", at("06:00"), "Running long")
  _ = posts.revise(edit state, at("05:00"), "work", :resolution(at("05:00")), "Done")
  expect_outages(statement_of(state, "acme").products[0], [
    ("02:00", "04:00", true),
    ("04:00", "04:20", false),
    ("04:20", "05:00", true),
  ])
}

test "downtime before a customer was told is unplanned, even if they're dated back" {
  var state = with_chat_down("02:00")
  _ = customers.put(edit state, at("03:00"), "cove", [chat], at("04-01T00:00"))
  _ = posts.revise(edit state, at("04:00"), "work", :resolution(at("04:00")), "Done")
  notices = state.notices.size()
  _ = customers.put(edit state, at("04-16T00:00"), "cove", [], none)
  expect state.notices.size() == notices

  sent = statement_of(state, "cove")
  expect totals(sent.products[0]) == "chat 1296000 3600 3600 99.722"
  expect_outages(sent.products[0], [("02:00", "03:00", false), ("03:00", "04:00", true)])
  expect totals(statement_of(state, "acme").products[0]) == "chat 2592000 7200 0 100.000"
}

test "an open outage is cut at the month's end, and counted up to now" {
  state = with_chat_down("04-30T23:00")
  finished = statement_of(state, "acme")
  expect totals(finished.products[0]) == "chat 2592000 0 3600 99.861"
  expect_outages(finished.products[0], [("04-30T23:00", "05-01T00:00", false)])

  current = statement_of(state, "acme", "2027-05")
  expect current.until == at("05-01T01:00")
    and totals(current.products[0]) == "chat 3600 0 3600 0.000"
  expect_outages(current.products[0], [("05-01T00:00", "05-01T01:00", false)])
  expect statement_of(state, "acme", "2027-05", "05-01T00:00").products.is_empty()
}

test "uptime goes by the exact times, and not by the rounded seconds" {
  state = with_chat_down("2027-04-30T23:59:59.999999Z")
  expect totals(statement_of(state, "acme").products[0]) == "chat 2592000 0 0 99.999"

  just_begun = statement_of(state, "acme", "2027-05", "2027-05-01T00:00:00.000001Z")
  expect totals(just_begun.products[0]) == "chat 0 0 0 0.000"
}
