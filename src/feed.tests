import time
import server/scenarios { TestClient }
import ./scenes { correct, open, report, resolve, summary, timestamp, with_two_regions }

with scenarios

test "each customer's feed has only their own products" {
  with_two_regions(world => {
    id = open(world.eve, ["db-us"], "slow", "08:00")
    _ = world.eve.post(
      "/incidents/{id}/updates",
      `{"message":"Spreading","components":{"auth":"down"}}`,
    )
    resolve(world.eve, id, "09:00")
    expect summary(world.bo, "bolt") == ["opened mail/us=slow", "updated mail/us=down", "resolved"]
    expect summary(world.ann, "acme") == ["updated mail/eu=down", "resolved"]
  })
}

test "nobody hears of a failure that's covered" {
  with_two_regions(world => {
    _ = report(world.eve, ["db-a"], "down", "08:00", "08:30")
    expect summary(world.ann, "acme") == []
  })
}

test "someone whom an incident no longer touches still gets its resolution and correction" {
  with_two_regions(world => {
    id = open(world.eve, ["db-us"], "down", "08:00")
    retraction = `{"message":"False alarm","components":{},"since":"2027-04-10T08:00:00Z"}`
    _ = world.eve.post("/incidents/{id}/updates", retraction)
    _ = world.root.put("/customers/bolt", `{"uses":[]}`)
    resolve(world.eve, id, "08:30")
    correct(world.eve, id, "08:30")
    expect summary(world.bo, "bolt") == ["opened mail/us=down", "updated", "resolved", "corrected"]
    expect world.bo.get("/customers/bolt/feed").text_at("entries.3.started_at")
      == timestamp("08:30")
  })
}

test "a client carries on from the last entry that it saw" {
  with_two_regions(world => {
    _ = report(world.eve, ["auth"], "down", "08:00", "08:30")
    first = world.ann.get("/customers/acme/feed?limit=1")
    expect first.text_at("entries.0.kind") == "opened" and first.json_at("has_more") == "true"

    rest = world.ann.get("/customers/acme/feed?limit=1&after={first.int_at("entries.0.id")}")
    expect rest.text_at("entries.0.kind") == "resolved" and rest.json_at("has_more") == "false"
  })
}

test "a page's limit is from 1 to 200" {
  with_two_regions(world => {
    expect [0, 1, 200, 201].map(
      limit => world.ann.get("/customers/acme/feed?limit={limit}").status()
    ) == [400, 200, 200, 400]
  })
}

test "a covered failure is shown once its cover fails, and is then followed to its end" {
  with_two_regions(world => {
    first = open(world.eve, ["db-a"], "down", "08:00")
    _ = report(world.eve, ["db-b"], "down", "08:10", "08:20")
    resolve(world.eve, first, "08:30")
    expect summary(world.ann, "acme") == [
      "opened mail/eu=down",
      "impact_changed mail/eu=down",
      "resolved",
      "impact_changed",
      "resolved",
    ]
    expect world.ann.get("/customers/acme/feed").text_at("entries.4.incident") == first
  })
}

test "a correction that makes two old incidents overlap shows both, as resolved" {
  with_two_regions(world => {
    _ = report(world.eve, ["db-a"], "down", "08:00", "08:10")
    second = report(world.eve, ["db-b"], "down", "08:10", "08:30")
    expect summary(world.ann, "acme") == []

    correct(world.eve, second, "08:05")
    expect summary(world.ann, "acme") == ["corrected", "impact_changed"]
    expect world.ann.get("/customers/acme/feed").text_at("entries.1.resolved_at")
      == timestamp("08:10")
  })
}

test "a changed link is news only to the customers whose status it changes" {
  with_two_regions(world => {
    _ = open(world.eve, ["auth"], "down", "08:00")
    _ = world.root.put("/products/mail/regions/us", `{"needs":[{"all_of":["db-us"]}]}`)
    _ = world.root.put("/components/db-us", `{"needs":[{"all_of":["auth"]}]}`)
    expect summary(world.bo, "bolt")
      == ["opened mail/us=down", "impact_changed", "impact_changed mail/us=down"]
    expect summary(world.ann, "acme") == ["opened mail/eu=down"]
  })
}

test "a customer who takes up a product during its outage is told, and so is one who drops it" {
  with_two_regions(world => {
    id = open(world.eve, ["db-us"], "down", "08:00")
    for _ in 0..2 {
      _ = world.root.put("/customers/acme", `{"uses":[{"product":"mail","region":"us"}]}`)
    }

    _ = world.root.put("/customers/bolt", `{"uses":[]}`)
    resolve(world.eve, id, "09:00")
    expect summary(world.ann, "acme") == ["impact_changed mail/us=down", "resolved"]
    expect summary(world.bo, "bolt") == ["opened mail/us=down", "impact_changed", "resolved"]
  })
}

test "a backdated update reaches someone who used the product then, and has since dropped it" {
  with_two_regions(world => {
    id = open(world.eve, ["db-a"], "down", "08:00")
    _ = world.root.put("/customers/bolt", `{"uses":[]}`)
    wider = `{"message":"Wider","components":{"db-us":"down"},"since":"2027-04-10T08:30:00Z"}`
    _ = world.eve.post("/incidents/{id}/updates", wider)
    expect summary(world.bo, "bolt") == ["updated"]
  })
}

test "a start before the year 0 can't put an unreadable time in a feed" {
  with_two_regions(world => {
    id = open(world.eve, ["auth"], "down", "08:00")
    slip = `{"message":"Earlier","started_at":"0000-01-01T00:00:00+01:00"}`
    _ = world.eve.post("/incidents/{id}/corrections", slip)
    correct(world.eve, id, "07:00")

    feed = world.ann.get("/customers/acme/feed")
    for i in 0..feed.int_at("entries.size") {
      expect time.parse(feed.text_at("entries.{i}.started_at")) is not none
    }
  })
}
