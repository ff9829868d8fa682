// The routes by which a customer reads their own account.
import server/http { Request, SignedIn }
import server/verbs { Verbs }
import ./access
import ./state { database }
import ./status { Status }

pub fn add_routes(edit router: http.Router<Text>) {
  router.read("GET /customers/:name/status", show_status)
}

fn show_status(caller: SignedIn<Text>, request: Request, name: Str) -> Status {
  clock = Clock.now()
  database.read(request, state => {
    status.of(state, access.account_for(state, caller, name).customer, state.now(clock))
  })
}
