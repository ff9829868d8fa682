// Who is told of a window.
import json
import tasks
import server/scenarios { TestClient }
import ./scenes {
  announce, call_off, chat, either_db, log_in, mail, prolong, put, put_customer, summary, user_at,
  with_two_products,
}

with scenarios

const only_db_a = `{"needs":[{"all_of":["db-a"]}]}`

// The hour and minute of each entry's `until`.
fn ends(client: TestClient, customer: Str) -> List<Text> {
  reply = client.get("/customers/{customer}/feed")
  List.filled_by(reply.int_at("entries.size"), i => scenes.time_of_day(reply, "entries.{i}.until"))
}

test "a window and its cancellation go to those whose products it would take down" {
  with_two_products(world => {
    id = announce(world.eve, ["web", "db-a"])
    cancelled_at = call_off(world.eve, id).text_at("cancelled_at")
    expect summary(world.eve, "acme") == ["maintenance_announced chat", "maintenance_cancelled"]
    expect summary(world.eve, "bolt") == []

    feed = world.ann.get("/customers/acme/feed")
    expect feed.json_at("entries.0")
      == json.object()
        .put("id", feed.int_at("entries.0.id"))
        .put("kind", "maintenance_announced")
        .put("posted_at", feed.text_at("entries.0.posted_at"))
        .put("maintenance", id)
        .put("title", "Upgrade")
        .put("message", "Planned work")
        .put("from", "2027-04-10T02:00:00.000Z")
        .put("until", "2027-04-10T04:00:00.000Z")
        .put("affected", [Offering { product: "chat", region: "eu" }])
        .finish()
    expect feed.text_at("entries.1.message") == "Called off"
    expect feed.text_at("entries.1.posted_at") == cancelled_at
    expect world.ann.get("/customers/acme/incidents/{id}").status() == 404
  })
}

test "each window is judged alone, whatever other windows and incidents say" {
  with_two_products(world => {
    _ = world.eve.post(
      "/incidents",
      `{"title":"Trouble","message":"Looking","components":{"db-b":"down"}}`,
    )
    for replica in ["db-a", "db-b"] { _ = announce(world.eve, [replica]) }
    expect summary(world.eve, "acme") == [] and summary(world.eve, "bolt") == []
  })
}

test "a changed link announces a window and takes it back, and the cancellation still follows" {
  with_two_products(world => {
    id = announce(world.eve, ["db-a"])
    for links in [only_db_a, only_db_a, either_db] {
      put(world.root, "/products/mail/regions/eu", links)
    }

    _ = call_off(world.eve, id)
    for name in ["acme", "bolt"] {
      expect summary(world.eve, name)
        == ["maintenance_announced mail", "maintenance_changed", "maintenance_cancelled"]
    }
  })
}

test "a component's link is a change to one customer, and the first that another hears" {
  with_two_products(world => {
    _ = announce(world.eve, ["web", "db-a"])
    put(world.root, "/components/db-b", only_db_a)
    expect summary(world.eve, "acme")
      == ["maintenance_announced chat", "maintenance_changed chat mail"]
    expect summary(world.eve, "bolt") == ["maintenance_announced mail"]
  })
}

test "a change of uses is news only if it alters the customer's list" {
  with_two_products(world => {
    _ = announce(world.eve, ["web"])
    for uses in [Text(chat), "{chat},{mail}", mail, "", chat] {
      put_customer(world.root, "bolt", uses)
    }

    put_customer(world.root, "cove", chat, since: "01-01T00:00")
    expect summary(world.eve, "bolt")
      == ["maintenance_announced chat", "maintenance_changed", "maintenance_changed chat"]
    for name in ["acme", "cove"] {
      expect summary(world.eve, name) == ["maintenance_announced chat"]
    }
  })
}

test "a window that has ended sends nothing more" {
  is_cancelled = each(false, true)
  with_two_products(world => {
    id = announce(world.eve, ["web", "db-a"])
    if is_cancelled { _ = call_off(world.eve, id) }
    root = user_at("root", if is_cancelled { "01:00" } else { "04:00" })
    before = root.get("/customers/acme/feed").body
    put(root, "/products/mail/regions/eu", only_db_a)
    put_customer(root, "acme", "")
    put_customer(root, "cove", chat, since: "01-01T00:00")
    expect root.get("/customers/acme/feed").body == before
    expect summary(root, "bolt") == [] and summary(root, "cove") == []
  })
}

test "windows and incidents are paged in one order" {
  with_two_products(world => {
    id = announce(world.eve, ["web"])
    slow = `{"title":"Trouble","message":"Looking","components":{"web":"slow"}}`
    incident = world.eve.post("/incidents", slow).text_at("id")
    _ = call_off(world.eve, id)
    _ = world.eve.post("/incidents/{incident}/resolution", `{"message":"Fixed"}`)

    var after = 0
    for kind in ["maintenance_announced", "opened", "maintenance_cancelled", "resolved"] {
      page = world.eve.get("/customers/acme/feed?limit=1&after={after}")
      expect page.int_at("entries.size") == 1 and page.text_at("entries.0.kind") == kind
      expect page.json_at("has_more") == "{kind != "resolved"}"
      after = page.int_at("entries.0.id")
    }
  })
}

test "a window, a link and a new customer at once tell each customer once" {
  with_two_products(world => {
    _ = simulate(only: [], () => tasks.map_index(3, step => match step {
      0 => _ = announce(world.eve, ["db-a"])
      1 => put(world.root, "/products/mail/regions/eu", only_db_a)
      else => put_customer(world.root, "cove", mail, since: "01-01T00:00")
    }))

    for name in ["bolt", "cove"] {
      expect summary(world.eve, name) == ["maintenance_announced mail"]
    }
  })
}

test "whatever fails, a window is saved with its entry, and a retry repeats neither" {
  set_time_limit(5m)
  with_two_products(world => {
    (once, form) = (world.eve.with_header("idempotency-key", "key"), scenes.window_form(["web"]))
    reply = simulate(() => once.post("/maintenance", form))
    saved = world.eve.get("/maintenance").int_at("items.size")
    expect summary(world.eve, "acme").size == saved
      and (saved == 1 or reply.end is not :status(201))

    expect once.post("/maintenance", form).status() == 201
    expect summary(world.eve, "acme") == ["maintenance_announced chat"]
  })
}

test "an extension goes to those who were told, and leaves their earlier entries as they were" {
  with_two_products(world => {
    id = announce(world.eve, ["web"])
    announced = world.eve.get("/customers/acme/feed").json_at("entries.0")
    eve = user_at("eve", "03:30")
    _ = prolong(eve, id, "05:00")

    feed = log_in("ann").get("/customers/acme/feed")
    expect feed.int_at("entries.size") == 2 and feed.json_at("entries.0") == announced
    expect feed.json_at("entries.1")
      == json.object()
        .put("id", feed.int_at("entries.1.id"))
        .put("kind", "maintenance_extended")
        .put("posted_at", feed.text_at("entries.1.posted_at"))
        .put("maintenance", id)
        .put("title", "Upgrade")
        .put("message", "Running long")
        .put("from", "2027-04-10T02:00:00.000Z")
        .put("until", "2027-04-10T05:00:00.000Z")
        .put("affected", [Offering { product: "chat", region: "eu" }])
        .finish()
    expect feed.is_time_near("entries.1.posted_at", 0s) and summary(eve, "bolt") == []
  })
}

test "each entry has the `until` of its time, and a cancelled window can't be extended" {
  with_two_products(world => {
    id = announce(world.eve, ["web"])
    _ = prolong(user_at("eve", "03:30"), id, "05:00")
    root = user_at("root", "04:50")
    put_customer(root, "bolt", chat)
    _ = prolong(root, id, "06:00")
    expect call_off(user_at("eve", "05:00"), id).status() == 200

    eve = user_at("eve", "05:10")
    expect scenes.refusal(prolong(eve, id, "07:00")) == "409 ended"
    expect ends(eve, "acme") == ["04:00", "05:00", "06:00", "06:00"]
    expect ends(eve, "bolt") == ["05:00", "06:00", "06:00"]
    expect summary(eve, "bolt")
      == ["maintenance_announced chat", "maintenance_extended chat", "maintenance_cancelled"]
  })
}

test "those who were told hear of an extension even if nothing of theirs is affected" {
  with_two_products(world => {
    id = announce(world.eve, ["db-a"])
    for links in [only_db_a, either_db] { put(world.root, "/products/mail/regions/eu", links) }
    _ = prolong(world.eve, id, "05:00")
    for name in ["acme", "bolt"] {
      expect summary(world.eve, name)
        == ["maintenance_announced mail", "maintenance_changed", "maintenance_extended"]
      expect ends(world.eve, name) == ["04:00", "04:00", "05:00"]
    }
  })
}

test "a late extension announces the window to a customer who was added after its end" {
  with_two_products(world => {
    id = announce(world.eve, ["web"])
    root = user_at("root", "04:10")
    put_customer(root, "cove", chat)
    expect summary(root, "cove") == []

    eve = user_at("root", "04:20")
    expect prolong(eve, id, "06:00").status() == 200
    put_customer(eve, "dune", chat, since: "01-01T00:00")
    expect summary(eve, "acme") == ["maintenance_announced chat", "maintenance_extended chat"]
    for name in ["cove", "dune"] {
      expect summary(eve, name) == ["maintenance_announced chat"] and ends(eve, name) == ["06:00"]
      expect eve.get("/customers/{name}/feed").text_at("entries.0.message") == "Planned work"
    }

    _ = prolong(eve, id, "07:00")
    _ = call_off(eve, id)
    expect summary(eve, "cove")
      == ["maintenance_announced chat", "maintenance_extended chat", "maintenance_cancelled"]
  })
}

test "a late extension goes by the present links, and gives each customer one entry" {
  with_two_products(world => {
    id = announce(world.eve, ["web", "db-a"])
    root = user_at("root", "04:10")
    put(root, "/products/mail/regions/eu", only_db_a)
    put(root, "/products/chat/regions/eu", `{"needs":[]}`)
    put_customer(root, "cove", chat)
    _ = prolong(root, id, "06:00")
    expect summary(root, "acme") == ["maintenance_announced chat", "maintenance_extended mail"]
    expect summary(root, "bolt") == ["maintenance_announced mail"]
    expect summary(root, "cove") == []

    put(root, "/products/mail/regions/eu", either_db)
    expect summary(root, "bolt") == ["maintenance_announced mail", "maintenance_changed"]
  })
}

test "of three extensions and a cancellation at once, each that's accepted is told once" {
  with_two_products(world => {
    (id, asked) = (announce(world.eve, ["web"]), ["05:00", "05:00", "06:00"])
    statuses = simulate(only: [], () => tasks.map_index(4, i => {
      if i < 3 {
        prolong(world.eve, id, asked[i]).status()
      } else {
        call_off(world.eve, id).status()
      }
    }))

    var told: List<Text> = ["04:00"]
    for i, until in asked {
      if statuses[i] == 200 { told.push(until) }
    }

    expect Set.of(told).size == told.size
    last = told[told.size - 1]
    expect ends(world.eve, "acme") == told + [last]
    expect summary(world.eve, "acme").last() == "maintenance_cancelled"
    expect world.eve.get("/maintenance").text_at("items.0.until") == "{scenes.at(last)}"
  })
}

test "whatever fails, an extension is saved with its entry, and a retry repeats neither" {
  set_time_limit(5m)
  with_two_products(world => {
    (once, id) = (world.eve.with_header("idempotency-key", "key"), announce(world.eve, ["web"]))
    reply = simulate(() => prolong(once, id, "05:00"))
    is_saved = world.eve.get("/maintenance").text_at("items.0.until") == "{scenes.at("05:00")}"
    expect ends(world.eve, "acme").size == (if is_saved { 2 } else { 1 })
    expect is_saved or reply.end is not :status(200)

    expect prolong(once, id, "05:00").status() == 200
    expect ends(world.eve, "acme") == ["04:00", "05:00"]
  })
}
