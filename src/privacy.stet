// Proves that no reply about a customer's account depends on another customer's rows. Nothing calls
// this code. What a change to those rows does to later bulletins is tested, in access.tests.
import error
import server/http { SignedIn }
import ./customer_routes { Period, Place }
import ./customers { Customer }
import ./downtime { Downtime }
import ./feed { Feed }
import ./state { State }
import ./statement { Statement }
import ./status { Status }
import ./timeline { Timeline }

// Each route by which a customer's user reads stored data. Add a case for each new one.
pub type Get = status | downtime(Period) | feed(Place) | timeline(id: Text) | statement(month: Text)

// Each kind of row that makes up an account. None removes the row.
pub type Edit =
  | account(Customer?)
  | shown(incident: Text, first: Int?)
  | user(id: Text, is_employed: Bool)

type Outcome =
  | status(Status)
  | downtime(Downtime)
  | feed(Feed)
  | timeline(Timeline)
  | statement(Statement)
  | refused(error.Error)

fn outcome_of(state: State, caller: SignedIn<Text>, name: Str, get: Get, clock: Moment) -> Outcome {
  reply_to(state, caller, name, get, clock) catch refusal { :refused(refusal) }
}

fn reply_to(state: State, caller: SignedIn<Text>, name: Str, get: Get, clock: Moment) -> Outcome {
  match get {
    :status => :status(customer_routes.status_for(state, caller, name, clock))
    :downtime(period) => :downtime(customer_routes.downtime_for(state, caller, name, period, clock))
    :feed(place) => :feed(customer_routes.feed_for(state, caller, name, place))
    :timeline(id) => :timeline(customer_routes.timeline_for(state, caller, name, id, clock))
    :statement(month) =>
      :statement(customer_routes.statement_for(state, caller, name, month, clock))
  }
}

// Editing the rows of the customer `other` makes no difference to a reply or a refusal about any
// `name`, unless the caller is staff or works for `other`.
pub fn other_account_changes_no_reply(
  edit state: State,
  caller: SignedIn<Text>,
  name: Str,
  get: Get,
  clock: Moment,
  other: Str,
  change: Edit,
) -> ProofOnly<Bool> fails nothing {
  claim result

  // This doesn't call access.stet, or a mistake there would change the rule along with the code.
  works_there = state.employers.get(caller.id) is some(employer) and employer == other
  if caller.role > 0 or works_there { return proof_only(true) }

  // A feed reads `shown` in a loop, which a proof of two runs can't follow. So that's only tested.
  if get is :feed(_) and change is :shown(_, _) { return proof_only(true) }

  before = outcome_of(state, caller, name, get, clock)
  match change {
    :account(some(customer)) => state.customers.put(other, customer)
    :account(none) => state.customers.remove(other)
    :shown(incident, some(first)) => state.shown.put((other, incident), first)
    :shown(incident, none) => state.shown.remove((other, incident))
    :user(id, _) if id == caller.id => {}
    :user(id, true) => state.employers.put(id, other)
    :user(id, false) => state.employers.remove(id)
  }

  after = outcome_of(state, caller, name, get, clock)
  proof_only(identical(before, after))
}
