// What feeds say about maintenance windows. Like a bulletin, a notice is saved once, however many
// customers get it, and never edited.
import json { Json }
import ./access { Account }
import ./catalog { Offering }
import ./state { State }

pub type Cause =
  // The window began or stopped affecting these offerings, as it was posted or a link changed.
  | new_reach(Set<Offering>)
  // This customer began or stopped using something that the window affects.
  | new_uses(Text)
  | cancellation(message: Text)

// There can be one for each window and customer, so this has no copy of the window or its reach.
pub data Notice { window: Text, cause: Cause, posted_at: Moment }

pub type Kind = maintenance_announced | maintenance_changed | maintenance_cancelled

// A notice as one customer is sent it.
pub data Entry is Json {
  id: Int,
  kind: Kind,
  posted_at: Moment,
  maintenance: Text,
  title: Text,
  message: Text,
  from: Moment,
  until: Moment,
  affected: List<Offering>,
}

// Those of the offerings that the window affected at `time`.
pub fn affected(state: State, id: Str, offerings: [Offering], time: Moment) -> List<Offering> {
  offerings.filter(
    offering => state.reach.read((id, offering), history => history.at(time)) == true
  )
}

// Whether the notice with this number is in the customer's feed. This is worked out, and not saved,
// since one link can tell every customer of every window, which is too much for one change.
pub fn Notice.is_for(self, state: State, account: Account, number: Int) -> Bool {
  if @cause is :cancellation(_) { return was_told(state, account, @window, number) }
  @alters_list(account)
}

fn Notice.alters_list(self, account: Account) -> Bool {
  match @cause {
    // A customer who's dated back doesn't get the notices from before they were added.
    :new_reach(changed) => account.customer.added_at <= @posted_at
      and account.customer.uses.at(@posted_at).any(used => changed.has(used))
    :new_uses(name) => name == account.name
    :cancellation(_) => false
  }
}

// Whether the customer has an entry for the window with a number below `before`.
fn was_told(state: State, account: Account, id: Text, before: Int) -> Bool {
  candidates(state, account, id).any(number => {
    number < before and state.notices.read(number, notice => notice.alters_list(account)) == true
  })
}

// The numbers of the window's notices, less those that are about another customer's uses.
pub fn candidates(state: State, account: Account, id: Text) -> List<Int> {
  state.notices.all_with_key(it => it.audience, (id, "")).keys()
    + state.notices.all_with_key(it => it.audience, (id, account.name)).keys()
}

// The products that the notice lists for a customer who gets it.
pub fn Notice.listed(self, state: State, account: Account) -> List<Offering> {
  if @cause is :cancellation(_) { return [] }
  affected(state, @window, account.customer.uses.at(@posted_at), @posted_at)
}

pub fn Notice.entry_for(self, state: State, account: Account, number: Int) -> Entry {
  window = state.windows.get(@window) else panic("windows are never removed")
  is_first = not was_told(state, account, @window, number)
  (kind, message): (Kind, Text) = match @cause {
    :cancellation(reason) => (:maintenance_cancelled, reason)
    else => (if is_first { :maintenance_announced } else { :maintenance_changed }, window.message)
  }

  Entry {
    id: number,
    kind,
    posted_at: @posted_at,
    maintenance: @window,
    title: window.title,
    message,
    from: window.from,
    until: window.until,
    affected: @listed(state, account),
  }
}
