// Who may do what. Handlers don't test the caller themselves.
import error
import json { Json }
import server/http
import server/verbs
import ./customers { Customer }
import ./state { State }

const engineer_rank = 1

// A higher rank includes the lower ones. Ranks are saved with the accounts, so don't renumber them.
// The owner is the first administrator, or whoever OWNER_NAME last named. They outrank the others
// and so can remove them.
pub table Role | rank: Int {
  customer     | 0
  engineer     | engineer_rank
  admin        | 2
  owner        | 3
}

pub Role is Json

pub fn role_with_rank(rank: Int) -> Role {
  Role.all.first_where(role => role.rank == rank) else panic("only a Role's rank is ever saved")
}

// main.stet sets the library's staff role to an administrator's rank.
pub type Admin = http.Staff<Text>

pub type Engineer = verbs.HasRole<Text, engineer_rank>

// A customer's account that the caller may see. Only `account_for` makes one.
pub check Account { pub readonly name: Text, pub readonly customer: Customer }

// Staff may see any account. Another customer gets 404, as if it didn't exist.
pub fn account_for(state: State, caller: http.SignedIn<Text>, name: Str) -> Account {
  spec works_there = state.employers.row(caller.id) is some(employer) and employer == name
  claim succeeds == (state.customers.row(name) is not none and (caller.role >= 1 or works_there))
  claim if succeeds {
    result.name == name and state.customers.row(name) == some(result.customer)
  }

  is_own = state.employers.get(caller.id) is some(employer) and employer == name
  if not is_own and caller.role < engineer_rank { fail error.not_found() }
  Account { name, customer: state.customers.get(name) else fail error.not_found() }
}
