import tasks
import server/scenarios
import ./scenes { add_user, log_in, refusal, with_server, with_two_products }

with scenarios

const outage = `{"title":"Outage","message":"Looking","components":{"db":"down"}}`

fn engineer_with_a_db() -> scenarios.TestClient {
  root = log_in("root")
  _ = root.put("/components/db", `{"needs":[]}`)
  add_user(root, "eve", "engineer")
}

test "an engineer opens, updates, resolves and corrects an incident" {
  with_server(() => {
    eve = engineer_with_a_db()
    path = "/incidents/{eve.post("/incidents", outage).text_at("id")}"
    _ = eve.post("{path}/updates", `{"message":"Better","components":{"db":"slow"}}`)
    _ = eve.post("{path}/updates", `{"message":"No news"}`)
    _ = eve.post("{path}/resolution", `{"message":"Fixed"}`)
    _ = eve.post(
      "{path}/corrections",
      `{"message":"Earlier","started_at":"2027-03-01T09:00:00+01:00"}`,
    )

    listed = eve.get("/incidents")
    expect listed.json_at("items.0.components") == `{"db":"slow"}`
    expect listed.text_at("items.0.started_at") == "2027-03-01T08:00:00.000Z"
    expect listed.is_time_near("items.0.resolved_at", 0s)
  })
}

test "incidents are listed newest first, with their last components wherever the end is" {
  with_two_products(world => {
    ids = List.filled_by(2, _ => scenes.open(world.eve, ["web"], "down", "2026-06-01T10:00:00Z"))
    eased = `{"message":"Better","components":{"web":"slow"},"since":"2026-06-01T10:30:00Z"}`
    expect world.eve.post("/incidents/{ids[0]}/updates", eased).status() == 200
    scenes.resolve(world.eve, ids[0], "2026-06-01T11:00:00Z")
    scenes.correct(world.eve, ids[0], end: "2026-06-01T10:15:00Z")

    first = world.eve.get("/incidents?limit=1")
    second = world.eve.get("/incidents?limit=1&cursor={first.text_at("next")}")
    expect first.text_at("items.0.id") == ids[1] and second.text_at("items.0.id") == ids[0]
    expect second.json_at("next") == "null"
    expect second.json_at("items.0.components") == `{"web":"slow"}`
    expect world.ann.get("/customers/acme/incidents/{ids[0]}").json_at("affected")
      == `[{"product":"chat","region":"eu","status":"down",`
        + `"from":"2026-06-01T10:00:00.000Z","until":"2026-06-01T10:15:00.000Z"}]`
  })
}

test "a title can have 200 bytes and a message 10,000, but no more" {
  with_server(() => {
    eve = engineer_with_a_db()
    for (short, longest) in [("Outage", "é".repeat(100)), ("Looking", "m".repeat(10_000))] {
      expect eve.post("/incidents", outage.replace(short, longest)).status() == 201
      expect eve.post("/incidents", outage.replace(short, "{longest}x")).status() == 400
    }
  })
}

test "a post has to name components that exist, as slow or down" {
  with_server(() => {
    eve = engineer_with_a_db()
    expect refusal(eve.post("/incidents", outage.replace("db", "dv"))) == "400 unknown_component"
    expect eve.post("/incidents", outage.replace("down", "operational")).status() == 400
    expect eve.post("/incidents/nothing/updates", `{"message":"News"}`).status() == 404

    updates = "/incidents/{eve.post("/incidents", outage).text_at("id")}/updates"
    expect refusal(eve.post(updates, `{"message":"News","components":{"dv":"slow"}}`))
      == "400 unknown_component"
    expect eve.post(updates, `{"message":"News","since":"2027-03-01T09:00:00Z"}`).status() == 400
  })
}

test "when two engineers resolve an incident at once, only one succeeds" {
  with_server(() => {
    engineers = [engineer_with_a_db(), log_in("root")]
    path = "/incidents/{engineers[0].post("/incidents", outage).text_at("id")}/resolution"
    statuses = simulate(only: [], () => {
      tasks.map_index(2, i => engineers[i].post(path, `{"message":"Fixed"}`).status())
    })

    expect statuses.sorted() == [200, 409]
  })
}

test "an incident can start at the time on the engineer's clock, to the microsecond" {
  with_server(() => {
    eve = engineer_with_a_db()

    // Only some of these arrive in the millisecond that they're sent.
    for _ in 0..10 {
      form = scenes.incident_form(["db"], "down", "{Clock.now()}")
      expect eve.post("/incidents", form).status() == 201
    }
  })
}
