// Pages of a customer's feed, which puts their bulletins and notices in one order. bulletin.stet
// and notice.stet say who gets each, and what its entry says.
import json { Json }
import ./access { Account }
import ./bulletin
import ./notice { Firsts }
import ./paging { PageSize }
import ./state { State, anyone }

pub type Item = incident(bulletin.Entry) | maintenance(notice.Entry)

// An item is sent as just its entry. `tag = :untagged` can't do that for two objects.
pub Item is StandIn {
  fn stand_in(self) -> json.RawJson {
    match self {
      :incident(entry) => json.encode_raw(entry)
      :maintenance(entry) => json.encode_raw(entry)
    }
  }

  fn from_stand_in(take raw: json.RawJson) -> Item? {
    if json.try_decode<bulletin.Entry>(raw.text()) is some(entry) { return :incident(entry) }

    // allow(mass-assignment): No route reads an entry, and an Offering is only a key.
    :maintenance(try json.try_decode<notice.Entry>(raw.text()))
  }
}

pub fn Item.id(self) -> Int {
  match self {
    :incident(entry) => entry.id
    :maintenance(entry) => entry.id
  }
}

pub data Feed is Json { entries: List<Item>, has_more: Bool }

// Returns the oldest entries whose ids come after `after`. Entries are only ever added at the end,
// so a client that asks again from the last id that it saw misses none.
pub fn page(state: State, account: Account, after: Int, limit: PageSize) -> Feed {
  // Each entry is a bulletin or a notice that's for this customer, and they come once each, in
  // order.
  claim every item in result.entries { item.id() > after and is_theirs(state, account, item) }
  claim every j in 0..result.entries.size {
    every i in 0..j { result.entries[i].id() < result.entries[j].id() }
  }

  // None is left out, except those after the last entry of a full page that says there are more.
  claim result.entries.size <= limit and (result.entries.size == limit or not result.has_more)
  claim every number: Int {
    if number > after and is_in_feed(state, account, number) {
      result.entries.any(item => item.id() == number)
        or (result.has_more and result.entries.all(item => item.id() < number))
    }
  }

  var entries = List<Item>(), firsts = Firsts()
  var bulletin_at = Source.bulletins.next(state, account, after, edit firsts)
  var notice_at = Source.notices.next(state, account, after, edit firsts)
  loop {
    invariant if bulletin_at is some(next) {
      next > after
        and bulletin.is_in_feed(state, account, next)
        and every item in entries { item.id() < next }
    }

    invariant if notice_at is some(next) {
      next > after
        and notice.is_in_feed(state, account, next)
        and every item in entries { item.id() < next }
    }

    invariant every other: Int {
      if other > after and bulletin.is_in_feed(state, account, other) {
        (bulletin_at is some(next) and next <= other) or entries.any(item => item.id() == other)
      }
    }

    invariant every other: Int {
      if other > after and notice.is_in_feed(state, account, other) {
        (notice_at is some(next) and next <= other) or entries.any(item => item.id() == other)
      }
    }

    number = earlier(bulletin_at, notice_at) else return Feed { entries, has_more: false }
    if entries.size == limit { return Feed { entries, has_more: true } }

    if bulletin_at == number {
      saved = state.bulletins.get(number) else panic("it was just found")
      entries.push(:incident(saved.entry_for(account, number)))
      bulletin_at = Source.bulletins.next(state, account, number, edit firsts)
    } else {
      saved = state.notices.get(number) else panic("it was just found")
      entries.push(:maintenance(saved.entry_for(state, account, number, edit firsts)))
    }

    if notice_at == number {
      notice_at = Source.notices.next(state, account, number, edit firsts)
    }
  }
}

fn earlier(a: Int?, b: Int?) -> Int? {
  if (a, b) is (some(one), some(other)) { min(one, other) } else { a else b }
}

// The two tables that a feed is made from.
type Source = bulletins | notices

// Whether the row with this number is in the customer's feed.
spec fn Source.has(self, state: State, account: Account, number: Int) -> Bool {
  match self {
    :bulletins => bulletin.is_in_feed(state, account, number)
    :notices => notice.is_in_feed(state, account, number)
  }
}

// The same, if it also has this addressee.
spec fn Source.has_to(self, addressee: Text, state: State, account: Account, number: Int) -> Bool {
  @has(state, account, number) and match self {
    :bulletins => state.bulletins.row(number)?.addressee() == addressee
    :notices => state.notices.row(number)?.addressee() == addressee
  }
}

// The first of the customer's rows after that number. This never looks at what's addressed to
// another customer, since there can be a row for each pair of a customer and an incident or a
// window.
fn Source.next(self, state: State, account: Account, after: Int, edit firsts: Firsts) -> Int? {
  proved require notice.are_right(firsts, state, account)
  claim notice.are_right(firsts, state, account)
  claim if result is some(next) { next > after and @has(state, account, next) }
  claim every number: Int {
    if number > after and @has(state, account, number) { result is some(next) and next <= number }
  }

  own = @next_to(account.name, state, account, after, none, edit firsts)
  @next_to(anyone, state, account, after, own, edit firsts) else own
}

// The first of the customer's rows between those numbers that has this addressee.
fn Source.next_to(
  self,
  addressee: Text,
  state: State,
  account: Account,
  after: Int,
  before: Int?,
  edit firsts: Firsts,
) -> Int? {
  proved require notice.are_right(firsts, state, account)
  claim notice.are_right(firsts, state, account)
  claim if result is some(next) {
    is_between(after, next, before) and @has(state, account, next)
  }

  claim every number: Int {
    if is_between(after, number, before) and @has_to(addressee, state, account, number) {
      result is some(next) and next <= number
    }
  }

  // Each table's rows have their own type, so each needs a loop. Most of those for anyone may not
  // concern this customer, so neither copies them.
  match self {
    :bulletins => {
      rows = state.bulletins.all_with_key(it => it.addressee, addressee)
      for row in rows.after(after).before(before) {
        invariant every number: Int {
          if is_between(after, number, before) and @has_to(addressee, state, account, number) {
            _rest.rows_left().has(number)
          }
        }

        if row.read(saved => saved.is_for(state, account, row.key())) { return row.key() }
      }
    }
    :notices => {
      rows = state.notices.all_with_key(it => it.addressee, addressee)
      for row in rows.after(after).before(before) {
        invariant every number: Int {
          if is_between(after, number, before) and @has_to(addressee, state, account, number) {
            _rest.rows_left().has(number)
          }
        }

        if row.read(saved => saved.is_for(state, account, row.key(), edit firsts)) {
          return row.key()
        }
      }
    }
  }

  none
}

spec fn is_between(after: Int, number: Int, before: Int?) -> Bool {
  after < number and (if before is some(end) { number < end } else { true })
}

spec fn is_in_feed(state: State, account: Account, number: Int) -> Bool {
  bulletin.is_in_feed(state, account, number) or notice.is_in_feed(state, account, number)
}

spec fn is_theirs(state: State, account: Account, item: Item) -> Bool {
  match item {
    :incident(entry) =>
      bulletin.is_in_feed(state, account, entry.id) and bulletin.is_faithful(state, entry)
    :maintenance(entry) =>
      notice.is_in_feed(state, account, entry.id) and notice.is_faithful(state, account, entry)
  }
}
