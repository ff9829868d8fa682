// Tests of the whole server: who can reach what, and what survives races and failures.
import json
import tasks
import server/access_test
import server/request_search
import server/scenarios { Reply }
import ./scenes { World, add_user, log_in, open, timestamp, with_server, with_two_regions }

with scenarios

test "two engineers who each report one replica at once leave the customer told of both" {
  with_two_regions(world => {
    replicas = ["db-a", "db-b"]
    ids = simulate(
      only: [],
      () => tasks.map_index(2, i => open(world.eve, [replicas[i]], "down", "08:00")),
    )
    feed = world.ann.get("/customers/acme/feed")
    expect feed.int_at("entries.size") == 2 and ids.all(id => feed.contains(id))
    expect world.ann.get("/customers/acme/downtime").int_at("minutes") == 60
  })
}

fn send_once(world: World, id: Str, step: Int) -> Reply {
  eve = world.eve.with_header("idempotency-key", "key-{step}")
  if step == 0 {
    eve.post(
      "/incidents/{id}/resolution",
      `{"message":"Fixed","resolved_at":"2027-04-10T08:30:00Z"}`,
    )
  } else {
    eve.post(
      "/incidents/{id}/corrections",
      `{"message":"Earlier","started_at":"2027-04-10T07:45:00Z"}`,
    )
  }
}

test "whatever fails, an acknowledged post is in the feed, and a retry doesn't repeat it" {
  set_time_limit(5m)
  with_two_regions(world => {
    id = open(world.eve, ["auth"], "down", "08:00")
    replies = simulate(() => tasks.map_index(2, step => send_once(world, id, step)))
    saved = world.ann.get("/customers/acme/feed")
    for step, message in ["Fixed", "Earlier"] {
      if replies[step].end is :status(200) { expect saved.contains(message) }
    }

    for step in 0..2 { expect send_once(world, id, step).status() == 200 }
    expect world.ann.get("/customers/acme/feed").int_at("entries.size") == 3
    expect world.ann.get("/customers/acme/downtime").int_at("minutes") == 45
  })
}

// A customer with a component, a product and incidents that are theirs alone.
fn set_up_customer(name: Str) -> access_test.Customer {
  root = log_in("root")
  for (path, body) in [
    ("/components/NAME-a", `{"needs":[]}`),
    ("/components/NAME-b", `{"needs":[]}`),
    (
      "/components/NAME",
      `{"needs":[{"all_of":["NAME-a","NAME-b"]},{"one_of":["NAME-a","NAME-b"]}]}`,
    ),
    ("/products/NAME/regions/eu", `{"needs":[{"all_of":["NAME"]}]}`),
    ("/customers/NAME", `{"uses":[{"product":"NAME","region":"eu"}]}`),
  ] {
    expect root.put(path.replace("NAME", name), body.replace("NAME", name)).status() == 200
  }

  engineer = add_user(root, "{name}-engineer", "engineer")
  same_password =
    `{"password":"NAME password","new_password":"NAME password"}`.replace("NAME", name)
  expect add_user(root, name, "customer", name).post("/password", same_password).status() == 200
  spare_id = root.post("/users", scenes.user_form("{name}-spare", "customer", name)).text_at("id")
  (user, spare) = (log_in(name), log_in("{name}-spare"))

  outage = json.object()
    .put("title", name)
    .put("message", name)
    .put("started_at", scenes.at("03-01T08:30"))
    .object("components", json.object().put("{name}-a", "down").put("{name}-b", "slow"))
    .finish()
  path = "/incidents/{engineer.post("/incidents", outage).text_at("id")}"
  for (action, body) in [
    ("updates", `{"message":"NAME","components":{"NAME":"slow"}}`),
    ("corrections", `{"message":"NAME","started_at":"2027-03-01T08:00:00Z"}`),
    ("resolution", `{"message":"NAME"}`),
    ("corrections", json.object().put("message", name).put("resolved_at", Clock.now()).finish()),
  ] {
    expect engineer.post("{path}/{action}", body.replace("NAME", name)).status() == 200
  }

  _ = engineer.post("/incidents", outage)

  work = scenes.window_form(["{name}-a", "{name}-b"])
    .replace("Upgrade", name)
    .replace("Planned work", name)
  window = "/maintenance/{engineer.post("/maintenance", work).text_at("id")}"
  for (action, body) in [
    ("extension", `{"message":"NAME","until":"2027-04-10T05:00:00Z"}`),
    ("cancellation", `{"message":"NAME"}`),
  ] {
    expect engineer.post("{window}/{action}", body.replace("NAME", name)).status() == 200
  }

  expect engineer.post("/maintenance", work).status() == 201
  expect user.get("/customers/{name}/statements/2027-03").status() == 200
  access_test.Customer {
    people: [user],
    staff: [root, engineer],
    staff_only: [
      "/components/*",
      "/products/*",
      "/incidents/*",
      "/maintenance/*",
      "/users/*",
      "GET /customers",
      "PUT /customers/:name",
    ],
    refused: [(engineer, "PUT /*"), (engineer, "/users/*")],
    leavers: [(spare, root.new_request("DELETE", "/users/{spare_id}", ""))],
  }
}

test "each route keeps customers apart" {
  set_time_limit(5m)
  access_test.run(with_server, set_up_customer)
}

test "no sequence of requests breaks a rule or causes a panic" (seed: request_search.Seed) {
  set_time_limit(5m)
  request_search.run(with_server, seed, set_up_customer)
}
