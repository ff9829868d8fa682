import server/scenarios
import ./scenes { World, correct, open, report, timestamp, with_two_regions }

with scenarios

fn acme_minutes(world: World, query: Str = "") -> Int {
  world.ann.get("/customers/acme/downtime?{query}").int_at("minutes")
}

test "overlapping incidents count each minute once, and slow time isn't counted" {
  with_two_regions(world => {
    _ = report(world.eve, ["auth"], "down", "08:00", "08:30")
    _ = report(world.eve, ["storage"], "down", "08:20", "08:40")
    _ = report(world.eve, ["auth"], "down", "08:05", "08:10")
    _ = report(world.eve, ["auth"], "slow", "07:00", "08:50")
    expect acme_minutes(world) == 40
    expect world.bo.get("/customers/bolt/downtime").int_at("seconds") == 30 * 60
  })
}

test "a minute counts once even if two products are down in it" {
  with_two_regions(world => {
    uses = `[{"product":"mail","region":"us"},{"product":"mail","region":"eu"}]`
    _ = world.root.put("/customers/both", "\{\"uses\":{uses},\"since\":\"{timestamp("08:10")}\"}")
    _ = report(world.eve, ["auth"], "down", "08:00", "08:30")
    _ = report(world.eve, ["db-us"], "down", "08:30", "08:35")

    reply = world.eve.get("/customers/both/downtime")
    expect ["minutes", "products.0.minutes", "products.1.minutes"].map(path => reply.int_at(path))
      == [25, 20, 25]
  })
}

test "correcting a start time revises the total, in either direction" {
  with_two_regions(world => {
    _ = report(world.eve, ["db-a"], "down", "08:00", "08:30")
    second = report(world.eve, ["db-b"], "down", "08:20", "08:50")
    expect acme_minutes(world) == 10

    correct(world.eve, second, "07:00")
    expect acme_minutes(world) == 30

    correct(world.eve, second, "08:30")
    expect acme_minutes(world) == 0
  })
}

test "new links and new products don't change the past" {
  with_two_regions(world => {
    id = report(world.eve, ["db-us"], "down", "08:00", "08:30")
    _ = world.root.put("/products/mail/regions/us", `{"needs":[{"one_of":["db-us","db-a"]}]}`)
    _ = world.root.put("/customers/acme", `{"uses":[{"product":"mail","region":"us"}]}`)
    _ = world.root.put("/customers/bolt", `{"uses":[]}`)
    correct(world.eve, id, "07:50")
    expect world.bo.get("/customers/bolt/downtime").int_at("minutes") == 40
    expect acme_minutes(world) == 0
  })
}

test "a period counts only its own part of an incident, and nothing after now" {
  with_two_regions(world => {
    _ = open(world.eve, ["auth"], "down", "08:00")
    expect acme_minutes(world, "from={timestamp("08:10")}&until={timestamp("08:25")}") == 15
    expect acme_minutes(world, "until=2020-01-01T00:00:00Z") == 0
    expect acme_minutes(world, "from=9999-01-01T00:00:00Z") == 0
    expect acme_minutes(world, "from=0001-01-01T00:00:00Z&until=9999-01-01T00:00:00Z") == 60

    scenarios.wait(1h)
    expect acme_minutes(world) == 120

    backward = "from={timestamp("08:25")}&until={timestamp("08:10")}"
    expect world.ann.get("/customers/acme/downtime?{backward}").status() == 400
  })
}
