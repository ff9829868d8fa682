import server/scenarios
import ./scenes { correct, open, timestamp, with_two_regions }

with scenarios

test "a timeline has the customer's own phases, and follows a correction" {
  with_two_regions(world => {
    id = open(world.eve, ["auth"], "slow", "08:00")
    worse = `{"message":"Worse","components":{"auth":"down"},"since":"2027-04-10T08:10:00Z"}`
    _ = world.eve.post("/incidents/{id}/updates", worse)
    correct(world.eve, id, "07:45")

    reply = world.ann.get("/customers/acme/incidents/{id}")
    expect reply.int_at("affected.size") == 2
    expect ["status", "from", "until"].map(field => reply.text_at("affected.0.{field}"))
      == ["slow", timestamp("07:45"), timestamp("08:10")]
    expect reply.json_at("affected.1")
      == `{"product":"mail","region":"eu","status":"down","from":"2027-04-10T08:10:00.000Z","until":null}`
  })
}

test "a customer can't look up an incident that they weren't shown" {
  with_two_regions(world => {
    id = open(world.eve, ["db-us"], "down", "08:00")
    expect world.ann.get("/customers/acme/incidents/{id}").status() == 404
  })
}
