// A customer's feed: the bulletins and notices for them, cut down to the products that they used.
import json { Json }
import ./access { Account }
import ./bulletin { Bulletin, Kind }
import ./health { Health }
import ./notice { Firsts }
import ./paging { PageSize }
import ./state { State, anyone }

pub data Affected { product: Text, region: Text, status: Health }

pub data Entry {
  id: Int,
  incident: Text,
  kind: Kind,
  posted_at: Moment,
  title: Text,
  message: Text,
  started_at: Moment,
  resolved_at: Moment?,
  affected: List<Affected>,
}

pub Entry is Json { writes_null = true }

pub type Item = incident(Entry) | maintenance(notice.Entry)

// An item is sent as just its entry. `tag = :untagged` can't do that for two objects.
pub Item is StandIn {
  fn stand_in(self) -> json.RawJson {
    match self {
      :incident(entry) => json.encode_raw(entry)
      :maintenance(entry) => json.encode_raw(entry)
    }
  }

  fn from_stand_in(take raw: json.RawJson) -> Item? {
    if json.try_decode<Entry>(raw.text()) is some(entry) { return :incident(entry) }

    // allow(mass-assignment): No route reads an entry, and an Offering is only a key.
    :maintenance(try json.try_decode<notice.Entry>(raw.text()))
  }
}

pub fn Item.id(self) -> Int {
  match self {
    :incident(entry) => entry.id
    :maintenance(entry) => entry.id
  }
}

pub data Feed is Json { entries: List<Item>, has_more: Bool }

// Returns the oldest entries whose ids come after `after`. Entries are only ever added at the end,
// so a client that asks again from the last id that it saw misses none.
pub fn page(state: State, account: Account, after: Int, limit: PageSize) -> Feed {
  // Each entry is a bulletin or a notice that's for this customer, and they come once each, in
  // order.
  claim every item in result.entries { item.id() > after and is_theirs(state, account, item) }
  claim every j in 0..result.entries.size {
    every i in 0..j { result.entries[i].id() < result.entries[j].id() }
  }

  // None is left out, except those after the last entry of a full page that says there are more.
  claim result.entries.size <= limit and (result.entries.size == limit or not result.has_more)
  claim every number: Int {
    if number > after and is_for(state, account, number) {
      result.entries.any(item => item.id() == number)
        or (result.has_more and result.entries.all(item => item.id() < number))
    }
  }

  var entries = List<Item>(), firsts = Firsts()
  var bulletin_at = next_bulletin(state, account, after)
  var notice_at = next_notice(state, account, after, edit firsts)
  loop {
    invariant if bulletin_at is some(next) {
      next > after
        and has_bulletin(state, account, next)
        and every item in entries { item.id() < next }
    }

    invariant if notice_at is some(next) {
      next > after
        and notice.is_in_feed(state, account, next)
        and every item in entries { item.id() < next }
    }

    invariant every other: Int {
      if other > after and has_bulletin(state, account, other) {
        (bulletin_at is some(next) and next <= other) or entries.any(item => item.id() == other)
      }
    }

    invariant every other: Int {
      if other > after and notice.is_in_feed(state, account, other) {
        (notice_at is some(next) and next <= other) or entries.any(item => item.id() == other)
      }
    }

    number = earlier(bulletin_at, notice_at) else return Feed { entries, has_more: false }
    if entries.size == limit { return Feed { entries, has_more: true } }

    if bulletin_at == number {
      saved = state.bulletins.get(number) else panic("it was just found")
      entries.push(:incident(entry_for(account, number, saved)))
      bulletin_at = next_bulletin(state, account, number)
    } else {
      saved = state.notices.get(number) else panic("it was just found")
      entries.push(:maintenance(saved.entry_for(state, account, number, edit firsts)))
    }

    if notice_at == number { notice_at = next_notice(state, account, number, edit firsts) }
  }
}

fn earlier(a: Int?, b: Int?) -> Int? {
  if (a, b) is (some(one), some(other)) { min(one, other) } else { a else b }
}

// This and `next_notice` never look at what's addressed to another customer, since there can be an
// entry for each pair of a customer and an incident or a window.
fn next_bulletin(state: State, account: Account, after: Int) -> Int? {
  claim if result is some(next) { next > after and has_bulletin(state, account, next) }
  claim every number: Int {
    if number > after and has_bulletin(state, account, number) {
      result is some(next) and next <= number
    }
  }

  own = next_bulletin_to(account.name, state, account, after, none)
  next_bulletin_to(anyone, state, account, after, own) else own
}

// The first of the customer's bulletins between those numbers that has this addressee.
fn next_bulletin_to(
  addressee: Text,
  state: State,
  account: Account,
  after: Int,
  before: Int?,
) -> Int? {
  claim if result is some(next) {
    is_between(after, next, before) and has_bulletin(state, account, next)
  }

  claim every number: Int {
    if is_between(after, number, before)
        and has_bulletin(state, account, number)
        and state.bulletins.row(number)?.addressee() == addressee {
      result is some(next) and next <= number
    }
  }

  for row in state.bulletins
      .all_with_key(it => it.addressee, addressee)
      .after(after)
      .before(before) {
    invariant every number: Int {
      if is_between(after, number, before)
          and has_bulletin(state, account, number)
          and state.bulletins.row(number)?.addressee() == addressee {
        _rest.rows_left().has(number)
      }
    }

    // Most of those for anyone may not concern this customer, so this doesn't copy them.
    if row.read(bulletin => includes(state, account, row.key(), bulletin)) { return row.key() }
  }

  none
}

spec fn is_between(after: Int, number: Int, before: Int?) -> Bool {
  after < number and (if before is some(end) { number < end } else { true })
}

fn next_notice(state: State, account: Account, after: Int, edit firsts: Firsts) -> Int? {
  proved require notice.are_right(firsts, state, account)
  claim notice.are_right(firsts, state, account)
  claim if result is some(next) { next > after and notice.is_in_feed(state, account, next) }
  claim every number: Int {
    if number > after and notice.is_in_feed(state, account, number) {
      result is some(next) and next <= number
    }
  }

  own = next_notice_to(account.name, state, account, after, none, edit firsts)
  next_notice_to(anyone, state, account, after, own, edit firsts) else own
}

fn next_notice_to(
  addressee: Text,
  state: State,
  account: Account,
  after: Int,
  before: Int?,
  edit firsts: Firsts,
) -> Int? {
  proved require notice.are_right(firsts, state, account)
  claim notice.are_right(firsts, state, account)
  claim if result is some(next) {
    is_between(after, next, before) and notice.is_in_feed(state, account, next)
  }

  claim every number: Int {
    if is_between(after, number, before)
        and notice.is_in_feed(state, account, number)
        and state.notices.row(number)?.addressee() == addressee {
      result is some(next) and next <= number
    }
  }

  for row in state.notices.all_with_key(it => it.addressee, addressee).after(after).before(before) {
    invariant every number: Int {
      if is_between(after, number, before)
          and notice.is_in_feed(state, account, number)
          and state.notices.row(number)?.addressee() == addressee {
        _rest.rows_left().has(number)
      }
    }

    if row.read(saved => saved.is_for(state, account, row.key(), edit firsts)) { return row.key() }
  }

  none
}

spec fn has_bulletin(state: State, account: Account, number: Int) -> Bool {
  state.bulletins.row(number) is some(bulletin) and includes(state, account, number, bulletin)
}

spec fn is_for(state: State, account: Account, number: Int) -> Bool {
  has_bulletin(state, account, number) or notice.is_in_feed(state, account, number)
}

spec fn is_theirs(state: State, account: Account, item: Item) -> Bool {
  match item {
    :incident(entry) => has_bulletin(state, account, entry.id) and is_faithful(state, entry)
    :maintenance(entry) =>
      notice.is_in_feed(state, account, entry.id) and notice.is_faithful(state, account, entry)
  }
}

// Whether the entry says of its incident what the bulletin with its number does.
spec fn is_faithful(state: State, entry: Entry) -> Bool {
  state.bulletins.row(entry.id) is some(bulletin)
    and entry.incident == bulletin.incident
    and (if bulletin.cause is :post(kind) {
      entry.kind == kind
    } else {
      entry.kind is :impact_changed
    })
    and entry.posted_at == bulletin.posted_at
    and entry.title == bulletin.title
    and entry.message == bulletin.message
    and entry.started_at == bulletin.started_at
    and entry.resolved_at == bulletin.resolved_at
}

fn includes(state: State, account: Account, number: Int, bulletin: Bulletin) -> Bool {
  spec first_shown = state.shown.row((account.name, bulletin.incident))
  spec was_shown = first_shown is some(earlier) and earlier <= number

  // Whoever was shown an incident gets each later post, whether or not it still touches them.
  claim if was_shown and bulletin.cause is :post(_) { result }
  claim if result { was_shown }

  // They get the bulletin that first showed it to them, and none about someone else's products.
  // `publish.add_bulletin` never makes one that's both.
  claim if bulletin.cause is :new_uses(name) and name != account.name {
    not result
  } else {
    result or first_shown != some(number)
  }

  first = state.shown.get((account.name, bulletin.incident)) else return false
  if number < first { return false }

  match bulletin.cause {
    :post(_) => true
    :knock_on(changed) =>
      number == first or account.customer.uses.at(bulletin.posted_at).any(used => changed.has(used))
    :new_uses(name) => name == account.name
  }
}

fn entry_for(account: Account, number: Int, bulletin: Bulletin) -> Entry {
  Bulletin { incident, cause, posted_at, title, message, started_at, resolved_at, effects } =
    bulletin
  affected = account.customer.uses.at(posted_at).filter_map(offering => {
    Affected {
      product: offering.product,
      region: offering.region,
      status: try effects.get(offering),
    }
  })

  Entry {
    id: number,
    incident,
    kind: cause.kind(),
    posted_at,
    title,
    message,
    started_at,
    resolved_at,
    affected,
  }
}
