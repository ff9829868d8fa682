// Helpers for the tests that run the real server on a simulated network, disk and clock.
import json
import server/scenarios { Reply, TestClient, anonymous, as_user }
import ./main

pub fn with_server(scene: fn()) {
  scenarios.run(main.main, settings: ["ADMIN_NAME=root", "ADMIN_PASSWORD=root password"], scene)
}

pub fn log_in(name: Str) -> TestClient {
  as_user(name)
    .with_login(anonymous().post("/login", "name={name}&password={name}+password", :form))
}

// Returns a refusal's status and code, as in "409 cycle".
pub fn refusal(reply: Reply) -> Text { "{reply.status()} {reply.text_at("error")}" }

pub fn user_form(name: Str, role: Str, customer: Str? = none) -> Text {
  form = json.object().put("name", name).put("password", "{name} password").put("role", role)
  if customer is some(employer) { form.put("customer", employer).finish() } else { form.finish() }
}

// Adds a user, and logs them in.
pub fn add_user(admin: TestClient, name: Str, role: Str, customer: Str? = none) -> TestClient {
  expect admin.post("/users", user_form(name, role, customer)).status() == 201
  log_in(name)
}
