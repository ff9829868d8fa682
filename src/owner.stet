// Replacing the owner. It's for whoever runs the server, so only `main` may call it.
import settings
import server/members
import server/rules
import ./access { Role }
import ./state { database }

// Makes an administrator or an owner the only owner. Any other owner becomes an administrator.
pub fn hand_over(name: Str) {
  database.change(rules.no_caller(), (_, tx) => {
    heir = tx.members.by_name(name) else fail not_an_administrator()
    if heir.role < Role.admin.rank { fail not_an_administrator() }

    tx.allow_when_full()  // Whoever has the owner's account can fill the store.
    for member in tx.members.list().items {
      role = if member.id == heir.id { Role.owner.rank } else { min(member.role, Role.admin.rank) }
      if role != member.role {
        members.set_role(edit tx, member.id, role, members.allowed_by_app(), database)
      }
    }
  })
}

fn not_an_administrator() -> settings.Invalid {
  settings.invalid("OWNER_NAME", "isn't the name of an administrator or an owner")
}
