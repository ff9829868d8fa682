// The routes by which a customer reads their own account.
import error
import server/http { Request, Response, SignedIn }
import server/verbs { Verbs }
import ./access
import ./downtime { Downtime }
import ./feed { Feed }
import ./paging { PageSize }
import ./spans { Span, Stated }
import ./state { State, database }
import ./statement { Statement }
import ./status { Status }
import ./timeline { Timeline }

pub fn add_routes(edit router: http.Router<Text>) {
  router.read("GET /customers/:name/status", show_status)
  router.read("GET /customers/:name/downtime", show_downtime)
  router.read("GET /customers/:name/feed", show_feed)

  // These aren't paged, and have an item for each time that each product was affected. So their
  // JSON is written inside the read, where other requests get their turns.
  router.with(http.Options { memory: 1 << 30 }, group => {
    group.read("GET /customers/:name/incidents/:id", show_timeline)
    group.read("GET /customers/:name/statements/:month", show_statement)
  })
}

fn show_status(caller: SignedIn<Text>, request: Request, name: Str) -> Status {
  clock = Clock.now()
  database.read(request, state => status_for(state, caller, name, clock))
}

pub data Period is http.Query { from: Stated? = none, until: Stated? = none }

fn show_downtime(caller: SignedIn<Text>, request: Request, name: Str, period: Period) -> Downtime {
  if period.from is some(from) and period.until is some(until) {
    error.check(from <= until, "`from` can't be after `until`")
  }

  clock = Clock.now()
  database.read(request, state => downtime_for(state, caller, name, period, clock))
}

pub data Place is http.Query { after: Int = 0, limit: PageSize = 50 }

fn show_feed(caller: SignedIn<Text>, request: Request, name: Str, place: Place) -> Feed {
  database.read(request, state => feed_for(state, caller, name, place))
}

fn show_timeline(caller: SignedIn<Text>, request: Request, name: Str, id: Str) -> Response {
  clock = Clock.now()
  database.read(request, state => http.json_of(200, timeline_for(state, caller, name, id, clock)))
}

fn show_statement(caller: SignedIn<Text>, request: Request, name: Str, month: Str) -> Response {
  clock = Clock.now()
  database.read(
    request,
    state => http.json_of(200, statement_for(state, caller, name, month, clock)),
  )
}

// privacy.stet proves that these replies don't depend on another customer's account. So whatever
// reads the stored data goes here, and not in a handler.

pub fn status_for(state: State, caller: SignedIn<Text>, name: Str, clock: Moment) -> Status {
  account = access.account_for(state, caller, name)
  status.of(state.records(), account.customer, state.now(clock))
}

pub fn downtime_for(
  state: State,
  caller: SignedIn<Text>,
  name: Str,
  period: Period,
  clock: Moment,
) -> Downtime {
  account = access.account_for(state, caller, name)

  // A period such as "this month" is counted up to now.
  until = min(period.until else spans.latest, state.now(clock))
  from = min(period.from else account.customer.since, until)
  downtime.of(state.records(), account.customer, Span { from, until })
}

pub fn feed_for(state: State, caller: SignedIn<Text>, name: Str, place: Place) -> Feed {
  feed.page(state, access.account_for(state, caller, name), place.after, place.limit)
}

pub fn timeline_for(
  state: State,
  caller: SignedIn<Text>,
  name: Str,
  id: Str,
  clock: Moment,
) -> Timeline {
  timeline.of(state, access.account_for(state, caller, name), id, state.now(clock))
}

pub fn statement_for(
  state: State,
  caller: SignedIn<Text>,
  name: Str,
  month: Str,
  clock: Moment,
) -> Statement {
  statement.of(state, access.account_for(state, caller, name), month, state.now(clock))
}
