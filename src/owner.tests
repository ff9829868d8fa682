import settings
import server/members
import server/saved_state
import server/scenarios { TestClient }
import ./access { Role }
import ./main
import ./state { database }
import ./scenes { add_user, log_in, refusal, restart, user_form, with_server }

with scenarios

// Each user's name and role, as in "root owner", in the order that they were added.
fn roles(admin: TestClient) -> List<Text> {
  listed = admin.get("/users")
  List.filled_by(listed.int_at("items.size"), i => {
    "{listed.text_at("items.{i}.name")} {listed.text_at("items.{i}.role")}"
  })
}

test "OWNER_NAME replaces the owner, who can then be shut out" {
  with_server(() => {
    root = log_in("root")
    settings: List<Text> = ["ADMIN_NAME=ada", "ADMIN_PASSWORD=ada password", "OWNER_NAME=ada"]
    restart(settings)
    ada = log_in("ada")
    expect roles(ada) == ["root admin", "ada owner"]

    listed = ada.get("/users")
    expect refusal(root.delete("/users/{listed.text_at("items.1.id")}")) == "403 outranked"
    expect ada.delete("/users/{listed.text_at("items.0.id")}").status() == 204
    expect root.get("/users").status() == 401

    for later in [settings, ["OWNER_NAME="]] {
      restart(later)
      expect roles(ada) == ["ada owner"]
      expect refusal(ada.post("/users", user_form("cy", "owner"))) == "400 one_owner"
    }
  })
}

test "the server won't start with an OWNER_NAME that isn't an administrator's" {
  with_server(() => {
    root = log_in("root")
    _ = root.put("/customers/acme", `{"uses":[]}`)
    _ = add_user(root, "ada", "admin")
    _ = add_user(root, "eve", "engineer")
    _ = add_user(root, "ann", "customer", "acme")

    for name in ["eve", "ann", "nobody"] {
      scenarios.kill()
      since = scenarios.checkpoint()
      scenarios.start(["OWNER_NAME={name}"])
      expect since.exit_codes() == [2] and since.was_logged("OWNER_NAME")

      scenarios.start(["OWNER_NAME="])
      expect roles(root) == ["root owner", "ada admin", "eve engineer", "ann customer"]
    }
  })
}

test "a user who's added in a refused start stays, and OWNER_NAME can name them in capitals" {
  with_server(() => {
    root = log_in("root")
    scenarios.kill()
    since = scenarios.checkpoint()
    scenarios.start(["ADMIN_NAME=ada", "ADMIN_PASSWORD=ada password", "OWNER_NAME=nobody"])
    expect since.exit_codes() == [2]

    scenarios.start(["ADMIN_NAME=", "ADMIN_PASSWORD=", "OWNER_NAME="])
    expect roles(root) == ["root owner", "ada admin"]
    restart(["OWNER_NAME=ADA"])
    expect roles(root) == ["root admin", "ada owner"]
  })
}

// An early release did this for each ADMIN_NAME.
fn add_extra_owner() {
  with saved_state.Store = database.open() {
    members.add_admin_from_env("EXTRA_OWNER", "ADMIN_PASSWORD", database, Role.owner.rank)
  }
}

fn either_release() -> u8 {
  if not settings.has("EXTRA_OWNER") { return main.main() }

  add_extra_owner() catch _ { return 1 }
  0
}

// What someone who has the owner's password can do to keep hold of the service.
type Abuse = change_password | add_accomplice | remove_everyone

// Who is named as the new owner.
table Heir  | user: Str {
  newcomer  | "zoe"
  admin     | "ada"
  owner     | "root"
  old_extra | "oli"
}

test "whatever the owner has done, a restart leaves one owner who can remove everyone else" {
  (abuse, heir) = (each(Abuse.all), each(Heir.all))
  first_settings = ["ADMIN_NAME=root", "ADMIN_PASSWORD=root password"]
  scenarios.run(either_release, settings: first_settings, () => {
    var thief = log_in("root")
    for name in ["oli", "ola"] {
      scenarios.start(["EXTRA_OWNER={name}", "ADMIN_PASSWORD={name} password"])
    }

    scenarios.start(["EXTRA_OWNER="])
    _ = add_user(thief, "ada", "admin")
    _ = add_user(thief, "eve", "engineer")
    expect roles(thief) == ["root owner", "oli owner", "ola owner", "ada admin", "eve engineer"]

    match abuse {
      :change_password => {
        form = `{"password":"root password","new_password":"only the thief knows"}`
        thief = scenarios.as_user("root").with_login(thief.post("/password", form))
      }
      :add_accomplice => _ = add_user(thief, "mal", "admin")
      :remove_everyone => remove_others(thief, if heir is :admin { "ada" } else { "root" })
    }

    before = roles(thief) + ["zoe admin"]
    restart(["ADMIN_NAME=zoe", "ADMIN_PASSWORD=zoe password", "OWNER_NAME={heir.user}"])
    owner = if heir is :owner { thief } else { log_in(heir.user) }
    expect roles(owner) == before.map(line => {
      if line.starts_with("{heir.user} ") {
        "{heir.user} owner"
      } else {
        line.replace("owner", "admin")
      }
    })

    remove_others(owner, heir.user)
    expect roles(owner) == ["{heir.user} owner"]
    expect thief.get("/users").status() == if heir is :owner { 200 } else { 401 }
  })
}

// Tries to remove each user but one.
fn remove_others(admin: TestClient, kept: Str) {
  listed = admin.get("/users")
  for i in 0..listed.int_at("items.size") {
    if listed.text_at("items.{i}.name") != kept {
      _ = admin.delete("/users/{listed.text_at("items.{i}.id")}")
    }
  }
}
