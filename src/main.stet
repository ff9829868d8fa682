// A status service, which turns engineers' incident posts into a separate account for each
// customer. NOTES.md lists what must never happen, and README.md says what stops each of those.

import cores
import net
import settings
import system
import server/auth
import server/config
import server/http
import server/members
import server/saved_state
import ./access { Role }
import ./accounts
import ./catalog_routes
import ./customer_routes
import ./incident_routes
import ./maintenance_routes { Policy }
import ./owner
import ./privacy
import ./state { database }

fn add_routes(edit router: http.Router<Text>) {
  accounts.add_routes(edit router)

  // One post can show many incidents to every customer, which can take more than the usual second.
  router.with(http.Options { cpu: 20s }, staff => {
    catalog_routes.add_routes(edit staff)
    incident_routes.add_routes(edit staff)
    maintenance_routes.add_routes(edit staff)
  })

  customer_routes.add_routes(edit router)
  router.health("/healthz", () => true)
}

fn sign_in(request: http.SignInRequest) -> auth.SignIn<Text> {
  members.identify_caller(request, database.members())
}

// HOSTS lists the names that the server answers to, and DATA is the folder for its data.
pub fn main() {
  system.private_file_modes()  // so that this machine's other users can't read what it saves
  host = settings.host("HOST") else "127.0.0.1"
  port = settings.port("PORT") else 8080
  policy = Policy { lead_hours: settings.int("NOTICE_HOURS", 0) else 24 }
  owner_name = settings.text("OWNER_NAME")

  http_config = http.Config {
    max_body: 65_536,
    staff_role: Role.admin.rank,
    logged_params: ["id", "name", "product", "region", "month"],
  }

  // Check the settings first, since opening the data may upgrade it, and that can't be undone.
  http_config.validate(host)
  with saved_state.Store = database.open(), settings.Given = settings.give(policy) {
    // Each new name in this setting adds a user, and only the first may be the owner.
    role = if database.members().list(limit: 1).items.is_empty() { Role.owner } else { Role.admin }
    members.add_admin_from_env("ADMIN_NAME", "ADMIN_PASSWORD", database, role.rank)
    if owner_name is some(name) { owner.hand_over(name) }
    serve(host, port, http_config)
  }
}

fn serve(host: net.Host, port: net.Port, http_config: http.Config) {
  // No route gives a role that the owner doesn't outrank, or acts on a user without outranking
  // them.
  claim before members.set_role(_, _, role, _, _) { role < Role.owner.rank }
  claim members.allowed_by_app never called

  cores.each(config.core_count(port), _ => {
    http.serve(
      host,
      port,
      http_config,
      sign_in,
      http.coded_errors,
      add_routes,
      store: database.upkeep(),
    )
  })
}
