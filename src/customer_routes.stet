// The routes by which a customer reads their own account.
import error
import server/http { Request, SignedIn }
import server/verbs { Verbs }
import ./access
import ./downtime { Downtime }
import ./feed { Feed }
import ./paging { PageSize }
import ./spans { Span }
import ./state { database }
import ./status { Status }
import ./timeline { Timeline }

pub fn add_routes(edit router: http.Router<Text>) {
  router.read("GET /customers/:name/status", show_status)
  router.read("GET /customers/:name/downtime", show_downtime)
  router.read("GET /customers/:name/feed", show_feed)
  router.read("GET /customers/:name/incidents/:id", show_timeline)
}

fn show_status(caller: SignedIn<Text>, request: Request, name: Str) -> Status {
  clock = Clock.now()
  database.read(request, state => {
    status.of(state, access.account_for(state, caller, name).customer, state.now(clock))
  })
}

data Period is http.Query { from: Moment? = none, until: Moment? = none }

fn show_downtime(caller: SignedIn<Text>, request: Request, name: Str, period: Period) -> Downtime {
  if period.from is some(from) and period.until is some(until) {
    error.check(from <= until, "`from` can't be after `until`")
  }

  clock = Clock.now()
  database.read(request, state => {
    account = access.account_for(state, caller, name)

    // A period such as "this month" is counted up to now.
    until = min(period.until else spans.latest, state.now(clock))
    from = min(period.from else account.customer.since, until)
    downtime.of(state, account.customer, Span { from, until })
  })
}

data Place is http.Query { after: Int = 0, limit: PageSize = 50 }

fn show_feed(caller: SignedIn<Text>, request: Request, name: Str, place: Place) -> Feed {
  database.read(request, state => {
    feed.page(state, access.account_for(state, caller, name), place.after, place.limit)
  })
}

fn show_timeline(caller: SignedIn<Text>, request: Request, name: Str, id: Str) -> Timeline {
  clock = Clock.now()
  database.read(request, state => {
    timeline.of(state, access.account_for(state, caller, name), id, state.now(clock))
  })
}
