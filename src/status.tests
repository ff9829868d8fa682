import server/scenarios
import ./scenes { open, report, timestamp, with_two_regions }

with scenarios

test "a customer is down only once no alternative works" {
  with_two_regions(world => {
    first = open(world.eve, ["db-a"], "down", "08:00")
    expect world.ann.get("/customers/acme/status").json_at("products")
      == `[{"product":"mail","region":"eu","status":"operational","incidents":[]}]`

    second = open(world.eve, ["db-b"], "slow", "08:10")
    expect world.ann.get("/customers/acme/status").text_at("status") == "slow"

    _ = world.eve.post(
      "/incidents/{second}/updates",
      `{"message":"Worse","components":{"db-b":"down"}}`,
    )
    reply = world.ann.get("/customers/acme/status")
    expect reply.text_at("status") == "down"
    expect reply.json_at("products.0.incidents") == "[\"{first}\",\"{second}\"]"
    expect world.bo.get("/customers/bolt/status").text_at("status") == "operational"

    _ = world.eve.post("/incidents/{first}/resolution", `{"message":"Fixed"}`)
    expect world.ann.get("/customers/acme/status").text_at("status") == "operational"
  })
}

test "staff can see an account, and another customer can't tell that it exists" {
  with_two_regions(world => {
    expect world.eve.get("/customers/acme/status").status() == 200
    refused = world.bo.get("/customers/acme/status")
    expect refused.status() == 404
    expect refused.body == world.bo.get("/customers/nobody/status").body
  })
}

test "setting the clock back doesn't reopen an incident, or take back its downtime" {
  with_two_regions(world => {
    id = report(world.eve, ["auth"], "down", "08:00", "08:50")
    scenarios.move_clock(-30m)
    expect world.ann.get("/customers/acme/status").text_at("status") == "operational"
    expect world.ann.get("/customers/acme/downtime").int_at("minutes") == 50
    timeline = world.ann.get("/customers/acme/incidents/{id}")
    expect timeline.text_at("affected.0.until") == timestamp("08:50")
  })
}
