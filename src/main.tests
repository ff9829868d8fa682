// These tests run the real server on a simulated network, disk and clock.
import server/scenarios { TestClient, anonymous, as_user }

with scenarios

fn with_server(scene: fn()) {
  scenarios.run(main, settings: ["ADMIN_NAME=root", "ADMIN_PASSWORD=root password"], scene)
}

fn log_in(name: Str) -> TestClient {
  as_user(name)
    .with_login(anonymous().post("/login", "name={name}&password={name}+password", :form))
}

test "the first administrator can record a component, and a stranger can't" {
  with_server(() => {
    expect log_in("root").put("/components/db", `{"needs":[]}`).status() == 204
    expect anonymous().put("/components/db", `{"needs":[]}`).status() == 401
  })
}
