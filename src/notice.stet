// What feeds say about maintenance windows. Like a bulletin, a notice is saved once, however many
// customers get it, and never edited.
import json { Json }
import ./access { Account }
import ./catalog { Offering }
import ./state { State }

pub type Cause =
  // The window began or stopped affecting these offerings, as it was posted or a link changed.
  | new_reach(Set<Offering>)
  // This customer began or stopped using something that the window affects.
  | new_uses(Text)
  | cancellation(message: Text)

// There can be one for each window and customer, so this has no copy of the window or its reach.
pub data Notice { window: Text, cause: Cause, posted_at: Moment }

pub type Kind = maintenance_announced | maintenance_changed | maintenance_cancelled

// A notice as one customer is sent it.
pub data Entry is Json {
  id: Int,
  kind: Kind,
  posted_at: Moment,
  maintenance: Text,
  title: Text,
  message: Text,
  from: Moment,
  until: Moment,
  affected: List<Offering>,
}

// Those of the offerings that the window affected at `time`.
pub fn affected(state: State, id: Str, offerings: [Offering], time: Moment) -> List<Offering> {
  offerings.filter(
    offering => state.reach.read((id, offering), history => history.at(time)) == true
  )
}

// Whether the notice with this number is in the customer's feed.
pub fn Notice.is_for(self, state: State, account: Account, number: Int) -> Bool {
  is_news = match @cause {
    :new_reach(changed) => account.customer.uses.at(@posted_at).any(used => changed.has(used))
    :new_uses(name) => name == account.name
    :cancellation(_) => true
  }

  // A customer who's dated back doesn't get the notices from before they were added.
  is_news and state.shown.get((account.name, @window)) is some(first) and first <= number
}

// The products that the notice lists for a customer who gets it.
pub fn Notice.listed(self, state: State, account: Account) -> List<Offering> {
  if @cause is :cancellation(_) { return [] }
  affected(state, @window, account.customer.uses.at(@posted_at), @posted_at)
}

pub fn Notice.entry_for(self, state: State, account: Account, number: Int) -> Entry {
  window = state.windows.get(@window) else panic("windows are never removed")
  is_first = state.shown.get((account.name, @window)) == number
  (kind, message): (Kind, Text) = match @cause {
    :cancellation(reason) => (:maintenance_cancelled, reason)
    else => (if is_first { :maintenance_announced } else { :maintenance_changed }, window.message)
  }

  Entry {
    id: number,
    kind,
    posted_at: @posted_at,
    maintenance: @window,
    title: window.title,
    message,
    from: window.from,
    until: window.until,
    affected: @listed(state, account),
  }
}
