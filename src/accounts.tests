import server/scenarios
import ./scenes { refusal, restart, user_form, with_server, with_two_products }

with scenarios

test "each role can do only its own work" {
  with_server(() => {
    root = scenes.log_in("root")
    _ = root.put("/customers/acme", `{"uses":[]}`)
    users = [
      scenes.add_user(root, "ann", "customer", "acme"),
      scenes.add_user(root, "eve", "engineer"),
      scenes.add_user(root, "ada", "admin"),
    ]

    expect users.map(user => user.get("/components").status()) == [403, 200, 200]
    expect users.map(user => user.get("/customers").status()) == [403, 200, 200]
    expect users.map(user => user.get("/users").status()) == [403, 403, 200]
    expect users.map(user => user.put("/components/db", `{"needs":[]}`).status()) == [403, 403, 200]
    expect users.map(user => user.post("/users", user_form("bo", "admin")).status())
      == [403, 403, 201]
    expect users.map(user => user.post("/users", user_form("cy", "owner")).status())
      == [403, 403, 400]
  })
}

test "nobody can add a second owner" {
  with_server(() => {
    root = scenes.log_in("root")
    for caller in [root, scenes.add_user(root, "ada", "admin")] {
      for form in [user_form("cy", "owner"), user_form("cy", "owner", "acme")] {
        expect refusal(caller.post("/users", form)) == "400 one_owner"
      }
    }

    stranger = scenarios.anonymous()
    expect stranger.post("/users", user_form("cy", "owner")).status() == 401
    expect root.get("/users").int_at("items.size") == 2
    expect stranger.post("/login", "name=cy&password=cy+password", :form).status() == 401

    added = root.post("/users", user_form("cy", "admin"))
    expect added.status() == 201
    expect root.delete("/users/{added.text_at("id")}").status() == 204
  })
}

test "the owner can remove a user of any role that can be given" {
  with_server(() => {
    root = scenes.log_in("root")
    _ = root.put("/customers/acme", `{"uses":[]}`)
    for role in Role.all {
      employer: Str? = if role is :customer { "acme" } else { none }
      added = root.post("/users", user_form("cy", role.name, employer))
      if added.status() == 201 {
        expect root.delete("/users/{added.text_at("id")}").status() == 204
      }

      expect root.get("/users").int_at("items.size") == 1
    }
  })
}

test "a restart with a new ADMIN_NAME adds an administrator whom the owner can remove" {
  with_server(() => {
    restart(["ADMIN_NAME=ada", "ADMIN_PASSWORD=ada password"])
    root = scenes.log_in("root")
    listed = root.get("/users")
    expect [0, 1].map(i => listed.text_at("items.{i}.role")) == ["owner", "admin"]
    expect root.delete("/users/{listed.text_at("items.1.id")}").status() == 204

    // The same settings don't bring them back.
    restart(["ADMIN_NAME=ada", "ADMIN_PASSWORD=ada password"])
    expect root.get("/users").int_at("items.size") == 1
  })
}

test "a customer's user needs a customer that exists, and staff have none" {
  with_server(() => {
    root = scenes.log_in("root")
    _ = root.put("/customers/acme", `{"uses":[]}`)
    expect root.post("/users", user_form("ann", "customer")).status() == 400
    expect root.post("/users", user_form("ann", "engineer", "acme")).status() == 400
    expect refusal(root.post("/users", user_form("ann", "customer", "z"))) == "400 unknown_customer"
    expect root.get("/users").int_at("items.size") == 1

    _ = scenes.add_user(root, "ann", "customer", "acme")
    expect root.get("/users").text_at("items.1.customer") == "acme"
  })
}

test "the owner can remove an administrator, who is then shut out" {
  with_server(() => {
    root = scenes.log_in("root")
    ada = scenes.add_user(root, "ada", "admin")
    listed = root.get("/users")
    expect refusal(ada.delete("/users/{listed.text_at("items.0.id")}")) == "403 outranked"
    expect root.delete("/users/{listed.text_at("items.1.id")}").status() == 204
    expect ada.get("/users").status() == 401
  })
}

test "a new password ends the old sessions" {
  with_server(() => {
    eve = scenes.add_user(scenes.log_in("root"), "eve", "engineer")
    changed = eve.post("/password", `{"password":"eve password","new_password":"only eve knows"}`)
    expect eve.get("/components").status() == 401
    expect scenarios.as_user("eve").with_login(changed).get("/components").status() == 200
  })
}

test "logging out ends just that session, for good" {
  with_two_products(world => {
    second = scenes.log_in("ann")
    expect world.ann.post("/logout", "").status() == 204
    for is_restarted in [false, true] {
      if is_restarted { restart() }

      expect [world.ann, second].map(ann => ann.get("/customers/acme/status").status())
        == [401, 200]
    }
  })
}

test "a name that's used again for another customer gets none of the old user's access" {
  with_two_products(world => {
    listed = world.root.get("/users")
    expect listed.text_at("items.2.name") == "ann"
    expect world.root.delete("/users/{listed.text_at("items.2.id")}").status() == 204

    new_ann = scenes.add_user(world.root, "ann", "customer", "bolt")
    paths: List<Text> = ["/customers/bolt/status", "/customers/acme/status"]
    expect paths.map(path => new_ann.get(path).status()) == [200, 404]
    expect paths.map(path => world.ann.get(path).status()) == [401, 401]
  })
}
