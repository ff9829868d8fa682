import server/scenarios { TestClient }
import ./scenes { add_user, log_in, refusal, user_form, with_server }

with scenarios

// Each user's name and role, as in "root owner", in the order that they were added.
fn roles(admin: TestClient) -> List<Text> {
  listed = admin.get("/users")
  List.filled_by(listed.int_at("items.size"), i => {
    "{listed.text_at("items.{i}.name")} {listed.text_at("items.{i}.role")}"
  })
}

fn restart(settings: [Text]) {
  scenarios.kill()
  scenarios.start(settings)
}

test "OWNER_NAME replaces the owner, who can then be shut out" {
  with_server(() => {
    root = log_in("root")
    settings: List<Text> = ["ADMIN_NAME=ada", "ADMIN_PASSWORD=ada password", "OWNER_NAME=ada"]
    restart(settings)
    ada = log_in("ada")
    expect roles(ada) == ["root admin", "ada owner"]

    listed = ada.get("/users")
    expect refusal(root.delete("/users/{listed.text_at("items.1.id")}")) == "403 outranked"
    expect ada.delete("/users/{listed.text_at("items.0.id")}").status() == 204
    expect root.get("/users").status() == 401

    for later in [settings, ["OWNER_NAME="]] {
      restart(later)
      expect roles(ada) == ["ada owner"]
      expect refusal(ada.post("/users", user_form("cy", "owner"))) == "400 one_owner"
    }
  })
}

test "the server won't start with an OWNER_NAME that isn't an administrator's" {
  with_server(() => {
    root = log_in("root")
    _ = root.put("/customers/acme", `{"uses":[]}`)
    _ = add_user(root, "ada", "admin")
    _ = add_user(root, "eve", "engineer")
    _ = add_user(root, "ann", "customer", "acme")

    for name in ["eve", "ann", "nobody"] {
      scenarios.kill()
      since = scenarios.checkpoint()
      scenarios.start(["OWNER_NAME={name}"])
      expect since.exit_codes() == [2] and since.was_logged("OWNER_NAME")

      scenarios.start(["OWNER_NAME="])
      expect roles(root) == ["root owner", "ada admin", "eve engineer", "ann customer"]
    }
  })
}
