// Who may do what. Handlers don't test the caller themselves.
import json { Json }
import server/http
import server/verbs

const engineer_rank = 1

// A higher rank includes the lower ones. Ranks are saved with the accounts, so don't renumber them.
// The owner is the first administrator, who outranks the others and so can remove them.
pub table Role | rank: Int {
  customer     | 0
  engineer     | engineer_rank
  admin        | 2
  owner        | 3
}

pub Role is Json

pub fn role_with_rank(rank: Int) -> Role {
  Role.all.first_where(role => role.rank == rank) else panic("only a Role's rank is ever saved")
}

// main.stet sets the library's staff role to an administrator's rank.
pub type Admin = http.Staff<Text>

pub type Engineer = verbs.HasRole<Text, engineer_rank>
