// What feeds say about maintenance windows. Like a bulletin, a notice is saved once, however many
// customers get it, and never edited.
import json { Json }
import ./access { Account }
import ./catalog { Offering }
import ./state { State, anyone }
import ./window { Window }

pub type NoticeCause =
  // The window began or stopped affecting these offerings, as it was posted or a link changed.
  | new_reach(Set<Offering>)
  // This customer began or stopped using something that the window affects.
  | new_uses(Text)
  | cancellation(message: Text)
  | extension(message: Text)

// There can be one for each window and customer, so this has no copy of the window or its reach.
pub data Notice {
  window: Text,
  cause: NoticeCause,
  posted_at: Moment,
  extended_until: Moment? = none,  // The window's, as it was at `posted_at`.
}

// The only customer that it can be for, or else `anyone`.
pub fn Notice.addressee(self) -> Text {
  if @cause is :new_uses(name) { name } else { anyone }
}

// The end that the notice gives for its window. A later extension doesn't change it.
pub fn Notice.until(self, window: Window) -> Moment { @extended_until else window.until }

pub type Kind =
  | maintenance_announced
  | maintenance_changed
  | maintenance_extended
  | maintenance_cancelled

// A notice as one customer is sent it.
pub data Entry is Json {
  id: Int,
  kind: Kind,
  posted_at: Moment,
  maintenance: Text,
  title: Text,
  message: Text,
  from: Moment,
  until: Moment,
  affected: List<Offering>,
}

// Whether the notice with this number is in the customer's feed.
pub spec fn is_in_feed(state: State, account: Account, number: Int) -> Bool {
  state.notices.row(number) is some(notice)
    and (notice.would_announce(state, account)
      or (notice.cause is :cancellation(_) | :extension(_)
        and has_heard(state, account, notice.window, number)))
}

spec fn has_heard(state: State, account: Account, id: Text, before: Int) -> Bool {
  any number: Int { number < before and announces(state, account, id, number) }
}

spec fn announces(state: State, account: Account, id: Text, number: Int) -> Bool {
  state.notices.row(number) is some(notice)
    and notice.window == id
    and notice.would_announce(state, account)
}

// Whether the customer gets the notice even if they haven't heard of its window.
spec fn Notice.would_announce(self, state: State, account: Account) -> Bool {
  was_there = account.customer.added_at <= @posted_at
  match @cause {
    :new_reach(changed) => was_there
      and any used in account.customer.uses.at(@posted_at) { changed.has(used) }
    :new_uses(name) => name == account.name
    :cancellation(_) => false
    :extension(_) => was_there and any offering: Offering { @lists(state, account, offering) }
  }
}

// Rule 4: whoever has any entry for a window gets each later extension of it, and as an extension.
pub proof fn hears_of_each_extension(state: State, account: Account, told: Int, number: Int) {
  require told < number and is_in_feed(state, account, told)
  require state.notices.row(number) is some(notice)
    and notice.cause is :extension(_)
    and state.notices.row(told)?.window == notice.window
  claim is_in_feed(state, account, number)
  claim every entry: Entry {
    if entry.id == number and is_faithful(state, account, entry) {
      entry.kind is :maintenance_extended
    }
  }
}

spec fn affects(state: State, id: Text, offering: Offering, time: Moment) -> Bool {
  state.reach.row((id, offering)) is some(history) and history.at(time)
}

// Whether the customer's entry for this notice has the offering.
pub spec fn Notice.lists(self, state: State, account: Account, offering: Offering) -> Bool {
  @cause is not :cancellation(_)
    and account.customer.uses.at(@posted_at).has(offering)
    and affects(state, @window, offering, @posted_at)
}

// Whether the entry says what the notice with its number does, and gives its window's times as
// they were then.
pub spec fn is_faithful(state: State, account: Account, entry: Entry) -> Bool {
  state.notices.row(entry.id) is some(notice)
    and state.windows.row(notice.window) is some(window)
    and entry.maintenance == notice.window
    and entry.posted_at == notice.posted_at
    and entry.from == window.from
    and entry.until == (notice.extended_until else window.until)
    and (entry.kind is :maintenance_cancelled) == (notice.cause is :cancellation(_))
    and (entry.kind is :maintenance_extended)
      == (notice.cause is :extension(_) and has_heard(state, account, notice.window, entry.id))
    and (entry.kind is :maintenance_announced)
      == not has_heard(state, account, notice.window, entry.id)
    and every offering: Offering {
      entry.affected.has(offering) == notice.lists(state, account, offering)
    }
}

// Those of the offerings that the window affected at `time`.
pub fn affected(state: State, id: Text, offerings: [Offering], time: Moment) -> List<Offering> {
  claim every offering: Offering {
    result.has(offering) == (offerings.has(offering) and affects(state, id, offering, time))
  }

  offerings.filter(
    offering => state.reach.read((id, offering), history => history.at(time)) == true
  )
}

// Whether the notice with this number is in the customer's feed. This is worked out, and not saved,
// since one link can tell every customer of every window, which is too much for one change.
pub fn Notice.is_for(
  self,
  state: State,
  account: Account,
  number: Int,
  edit firsts: Firsts,
) -> Bool {
  proved require are_right(firsts, state, account)
  claim are_right(firsts, state, account)
  claim if identical(state.notices.row(number), some(self)) {
    result == is_in_feed(state, account, number)
  }

  if @cause is :new_reach(_) | :new_uses(_) { return @can_announce(state, account) }
  first_entry(state, account, @window, edit firsts) is some(first) and first <= number
}

fn Notice.can_announce(self, state: State, account: Account) -> Bool {
  claim result == @would_announce(state, account)

  match @cause {
    // A customer who's dated back doesn't get the notices from before they were added.
    :new_reach(changed) => account.customer.added_at <= @posted_at
      and account.customer.uses.at(@posted_at).any(used => changed.has(used))
    :new_uses(name) => name == account.name
    :cancellation(_) => false
    // Links and uses may have changed between the window's end and a late extension.
    :extension(_) =>
      account.customer.added_at <= @posted_at and not @listed(state, account).is_empty()
  }
}

// By window, the number of one customer's first entry for it, or none if they have none. A window
// can have any number of extensions, so a read looks for that only once.
pub type Firsts = Map<Text, Int?>

pub spec fn are_right(firsts: Firsts, state: State, account: Account) -> Bool {
  every id: Text {
    if firsts.get(id) is some(first) { is_first_entry(state, account, id, first) }
  }
}

spec fn is_first_entry(state: State, account: Account, id: Text, first: Int?) -> Bool {
  (if first is some(number) { announces(state, account, id, number) } else { true })
    and every other: Int {
      if announces(state, account, id, other) { first is some(number) and number <= other }
    }
}

fn first_entry(state: State, account: Account, id: Text, edit firsts: Firsts) -> Int? {
  proved require are_right(firsts, state, account)
  claim are_right(firsts, state, account) and is_first_entry(state, account, id, result)

  if firsts.get(id) is some(known) { return known }

  first = find_first_entry(state, account, id)
  firsts[id] = first
  first
}

fn find_first_entry(state: State, account: Account, id: Text) -> Int? {
  claim is_first_entry(state, account, id, result)

  for number in candidates(state, account, id).sorted() {
    if state.notices.read(number, notice => notice.can_announce(state, account)) == true {
      return number
    }
  }

  none
}

// The numbers of the window's notices, less those that are about another customer's uses.
pub fn candidates(state: State, account: Account, id: Text) -> List<Int> {
  claim every number in result {
    state.notices.row(number) is some(notice) and notice.window == id
  }

  claim every number: Int {
    if state.notices.row(number) is some(notice) and notice.window == id {
      result.has(number) or (notice.cause is :new_uses(name) and name != account.name)
    }
  }

  state.notices.all_with_key(it => it.window_and_addressee, (id, anyone)).keys()
    + state.notices.all_with_key(it => it.window_and_addressee, (id, account.name)).keys()
}

// The products that the notice lists for a customer who gets it.
pub fn Notice.listed(self, state: State, account: Account) -> List<Offering> {
  claim every offering: Offering { result.has(offering) == @lists(state, account, offering) }

  if @cause is :cancellation(_) { return [] }
  affected(state, @window, account.customer.uses.at(@posted_at), @posted_at)
}

pub fn Notice.entry_for(
  self,
  state: State,
  account: Account,
  number: Int,
  edit firsts: Firsts,
) -> Entry {
  proved require are_right(firsts, state, account)
  claim are_right(firsts, state, account) and result.id == number
  claim if identical(state.notices.row(number), some(self)) and is_in_feed(state, account, number) {
    is_faithful(state, account, result)
  }

  window = state.windows.get(@window) else panic("windows are never removed")
  is_first = first_entry(state, account, @window, edit firsts) == number
  (kind, message): (Kind, Text) = match @cause {
    :cancellation(reason) => (:maintenance_cancelled, reason)
    :extension(reason) if not is_first => (:maintenance_extended, reason)
    else => (if is_first { :maintenance_announced } else { :maintenance_changed }, window.message)
  }

  Entry {
    id: number,
    kind,
    posted_at: @posted_at,
    maintenance: @window,
    title: window.title,
    message,
    from: window.from,
    until: @until(window),
    affected: @listed(state, account),
  }
}
