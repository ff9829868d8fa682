// Users, whom administrators add and remove, and logging in and out.
import error
import json { Json }
import server/account
import server/http { Anyone, NoLimit, Request, Response, SignedIn }
import server/members
import server/verbs { Verbs }
import ./access { Admin, Role }
import ./catalog { Name }
import ./paging { Page, Wanted }
import ./state { database }

pub fn add_routes(edit router: http.Router<Text>) {
  router.write("POST /logout", log_out)
  router.read("GET /users", list_users)
  router.write("DELETE /users/:id", remove_user)

  // These hash a password, so they get a longer time limit.
  router.with(members.slow, group => {
    group.write("POST /login", log_in)
    group.write("POST /password", change_password)
    group.write("POST /users", add_user)
  })
}

// server/members limits the rate of this itself.
fn log_in(_: Anyone<NoLimit>, request: Request) -> Response {
  members.log_in_by_name(request, database)
}

fn log_out(caller: SignedIn<Text>, request: Request) -> Response {
  members.log_out(request, caller, database)
}

data Passwords is Json { password: account.Password, new_password: account.Password }

fn change_password(caller: SignedIn<Text>, request: Request, form: Passwords) -> Response {
  members.new_password(request, caller, form.password, form.new_password, database, (_, member) => {
    http.json_of(200, member)
  })
}

data NewUser is Json { name: Text, password: Text, role: Role, customer: Name? = none }
data UserView is Json { id: Text, name: Text, role: Role, customer: Text? }

fn add_user(admin: Admin, request: Request, new: NewUser) -> Response {
  // Nobody outranks an owner, so a second one could never be removed.
  error.check(new.role is not :owner, "there can be only one owner", code: "one_owner")
  error.check(
    (new.role is :customer) == (new.customer is not none),
    "give a `customer` for the customer role, and for no other",
  )

  password = members.hash_password(new.password, database)
  database.write(request, admin, (state, tx) => {
    member = members.add_account(edit tx, new.name, password, database)
    prove new.role.rank < Role.owner.rank
    members.set_role(edit tx, member.id, new.role.rank, members.as_staff(admin), database)
    if new.customer is some(customer) {
      error.check(
        state.customers.has(customer),
        "there's no such customer",
        code: "unknown_customer",
      )
      state.employers.insert(member.id, customer)
    }

    http.json_of(201, UserView {
      id: member.id,
      name: member.name,
      role: new.role,
      customer: new.customer,
    })
  })
}

fn list_users(_: Admin, request: Request, wanted: Wanted) -> Page<UserView> {
  page = database.members().list(wanted.cursor, wanted.limit)
  database.read(request, state => {
    items = page.items.map(member => UserView {
      id: member.id,
      name: member.name,
      role: access.role_with_rank(member.role),
      customer: state.employers.get(member.id),
    })

    Page { items, next: page.next }
  })
}

fn remove_user(admin: Admin, request: Request, id: Str) -> Response {
  database.write(request, admin, (state, tx) => {
    members.remove_account(edit tx, id, members.as_staff(admin), database)
    state.employers.remove(id)
    http.empty(204)
  })
}
