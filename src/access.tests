// This plays a scene in two worlds that differ only in another customer's account. A customer and a
// stranger have to be sent the same bytes in both, by every route.
import server/scenarios { anonymous }
import server/two_worlds
import ./scenes { World, correct, open, report, timestamp, with_server }

with scenarios

type Secret = existence | products | since | change_during_outage | user

const in_eu = `{"product":"mail","region":"eu"}`
const in_asia = `{"product":"mail","region":"asia"}`

fn account(uses: Str, since: Str = "03-01T06:00") -> Text {
  "\{\"uses\":[{uses}],\"since\":\"{timestamp(since)}\"}"
}

// Mail in Asia needs "auth", and one of "db-c" and "db-d". Cy works for cove, which uses it.
fn add_cove(root: scenarios.TestClient) -> scenarios.TestClient {
  for (path, body) in [
    ("/components/db-c", `{"needs":[]}`),
    ("/components/db-d", `{"needs":[]}`),
    ("/products/mail/regions/asia", `{"needs":[{"all_of":["auth"]},{"one_of":["db-c","db-d"]}]}`),
    ("/customers/cove", account(in_asia)),
  ] {
    expect root.put(path, body).status() == 200
  }

  scenes.add_user(root, "cy", "customer", "cove")
}

// One correction uncovers an old incident in the EU, and then one in Asia. The first of those gets
// a bulletin only if zeta used mail in the EU at that time, since acme didn't.
fn uncover_both_regions(world: World) {
  for replica in ["db-a", "db-c"] {
    _ = report(world.eve, [replica], "down", "03-01T07:00", "03-01T07:10")
  }

  others = `{"title":"Trouble","message":"Looking","components":{"db-b":"down","db-d":"down"}}`
  correct(world.eve, world.eve.post("/incidents", others).text_at("id"), "03-01T07:05")
}

// Zeta may be told of either window, and a link then widens the one that cove hadn't heard of.
fn widen_a_window(world: World, everywhere: Str) {
  _ = scenes.announce(world.eve, ["storage", "db-c"])
  scenes.put(world.root, "/components/db-d", `{"needs":[{"all_of":["db-c"]}]}`)
  expect scenes.prolong(world.eve, everywhere, "05:00").status() == 200
  expect scenes.call_off(world.eve, everywhere).status() == 200
}

const staff_writes: List<Text> = [
  "POST /users",
  "DELETE /users/:id",
  "PUT /components/:name",
  "PUT /products/:product/regions/:region",
  "PUT /customers/:name",
  "POST /incidents",
  "POST /incidents/:id/updates",
  "POST /incidents/:id/resolution",
  "POST /incidents/:id/corrections",
  "POST /maintenance",
  "POST /maintenance/:id/extension",
  "POST /maintenance/:id/cancellation",
]

test "a customer's replies don't depend on another customer's account" {
  set_time_limit(10m)
  secret = each(Secret.all)

  // Each write takes two more runs, so those that only staff may make are tried with one secret.
  untried = if secret is :existence { [] } else { copy staff_writes }
  two_worlds.run(with_server, except: untried, scene: worlds => {
    world = scenes.set_up_two_regions(acme_since: "03-01T08:00")
    (root, cy) = (world.root, add_cove(world.root))
    outsiders = [cy, anonymous()]
    if secret is :change_during_outage | :user { _ = root.put("/customers/zeta", account(in_eu)) }
    _ = open(world.eve, ["auth"], "slow", "03-01T08:00")
    window = scenes.announce(world.eve, ["auth"])

    _ = match secret {
      :existence =>
        worlds.secretly(root, outsiders, () => root.put("/customers/zeta", account(in_eu)))
      :products => worlds.secretly_either(
        root,
        outsiders,
        () => root.put("/customers/zeta", account(in_eu)),
        () => root.put("/customers/zeta", account(in_asia)),
      )
      :since => worlds.secretly_either(
        root,
        outsiders,
        () => root.put("/customers/zeta", account(in_eu)),
        () => root.put("/customers/zeta", account(in_eu, "03-01T08:30")),
      )
      :change_during_outage =>
        worlds.secretly(root, outsiders, () => root.put("/customers/zeta", account(in_asia)))
      :user => worlds.secretly(
        root,
        outsiders,
        () => root.post("/users", scenes.user_form("zoe", "customer", "zeta")),
      )
    }

    uncover_both_regions(world)
    expect cy.get("/customers/cove/feed").int_at("entries.size") == 4
    widen_a_window(world, window)
    expect cy.get("/customers/cove/feed").int_at("entries.size") == 7
    _ = cy.post("/password", `{"password":"zoe password","new_password":"a new password"}`)
    for name in ["cove", "zeta"] {
      worlds.also_get(
        ["status", "downtime", "feed", "feed?limit=1", "statements/2027-03"].map(
          view => "/customers/{name}/{view}"
        )
      )
    }
  })
}
