// Who may do what. Handlers don't test the caller themselves.
import server/http
import server/verbs

const engineer_rank = 1

// A higher rank includes the lower ones. Ranks are saved with the accounts, so don't renumber them.
// The owner is the first administrator, who outranks the others and so can remove them.
pub table Role | rank: Int {
  customer     | 0
  engineer     | engineer_rank
  admin        | 2
  owner        | 3
}

// main.stet sets the library's staff role to an administrator's rank.
pub type Admin = http.Staff<Text>

pub type Engineer = verbs.HasRole<Text, engineer_rank>
