// A customer's feed: the bulletins that are for them, cut down to the products that they used.
import json { Json }
import ./access { Account }
import ./bulletin { Bulletin, Kind }
import ./health { Health }
import ./paging { PageSize }
import ./state { State }

pub data Affected { product: Text, region: Text, status: Health }

pub data Entry {
  id: Int,
  incident: Text,
  kind: Kind,
  posted_at: Moment,
  title: Text,
  message: Text,
  started_at: Moment,
  resolved_at: Moment?,
  affected: List<Affected>,
}

pub Entry is Json { writes_null = true }

pub data Feed is Json { entries: List<Entry>, has_more: Bool }

// Returns the oldest entries whose ids come after `after`. Entries are only ever added at the end,
// so a client that asks again from the last id that it saw misses none.
pub fn page(state: State, account: Account, after: Int, limit: PageSize) -> Feed {
  // Each entry is a bulletin that's for this customer, and they come once each, in order.
  claim every entry in result.entries {
    entry.id > after and is_for(state, account, entry.id) and is_faithful(state, entry)
  }

  claim every j in 0..result.entries.size {
    every i in 0..j { result.entries[i].id < result.entries[j].id }
  }

  // None is left out, except those after the last entry of a full page that says there are more.
  claim result.entries.size <= limit and (result.entries.size == limit or not result.has_more)
  claim every number: Int {
    if number > after and is_for(state, account, number) {
      result.entries.any(entry => entry.id == number)
        or (result.has_more and result.entries.all(entry => entry.id < number))
    }
  }

  var entries = List<Entry>()
  for row in state.bulletins.all().after(after) {
    invariant every number: Int {
      if number > after and is_for(state, account, number) {
        _rest.rows_left().has(number) or entries.any(entry => entry.id == number)
      }
    }

    invariant every entry in entries {
      every number: Int {
        if _rest.rows_left().has(number) { entry.id < number }
      }
    }

    // Most bulletins may be for others, so this doesn't copy them.
    if not row.read(bulletin => includes(state, account, row.key(), bulletin)) { continue }
    if entries.size == limit { return Feed { entries, has_more: true } }
    entries.push(entry_for(account, row.key(), row.value()))
  }

  Feed { entries, has_more: false }
}

spec fn is_for(state: State, account: Account, number: Int) -> Bool {
  state.bulletins.row(number) is some(bulletin) and includes(state, account, number, bulletin)
}

// Whether the entry says of its incident what the bulletin with its number does.
spec fn is_faithful(state: State, entry: Entry) -> Bool {
  state.bulletins.row(entry.id) is some(bulletin)
    and entry.incident == bulletin.incident
    and (if bulletin.cause is :post(kind) {
      entry.kind == kind
    } else {
      entry.kind is :impact_changed
    })
    and entry.posted_at == bulletin.posted_at
    and entry.title == bulletin.title
    and entry.message == bulletin.message
    and entry.started_at == bulletin.started_at
    and entry.resolved_at == bulletin.resolved_at
}

fn includes(state: State, account: Account, number: Int, bulletin: Bulletin) -> Bool {
  spec first_shown = state.shown.row((account.name, bulletin.incident))
  spec was_shown = first_shown is some(earlier) and earlier <= number

  // Whoever was shown an incident gets each later post, whether or not it still touches them.
  claim if was_shown and bulletin.cause is :post(_) { result }
  claim if result { was_shown }

  // They get the bulletin that first showed it to them, and no other about someone else's products.
  claim if first_shown == some(number) { result }
  claim if bulletin.cause is :new_uses(name) and name != account.name and result {
    first_shown == some(number)
  }

  first = state.shown.get((account.name, bulletin.incident)) else return false
  if number <= first { return number == first }

  match bulletin.cause {
    :post(_) => true
    :knock_on(changed) =>
      account.customer.uses.at(bulletin.posted_at).any(used => changed.has(used))
    :new_uses(name) => name == account.name
  }
}

fn entry_for(account: Account, number: Int, bulletin: Bulletin) -> Entry {
  Bulletin { incident, cause, posted_at, title, message, started_at, resolved_at, effects } =
    bulletin
  affected = account.customer.uses.at(posted_at).filter_map(offering => {
    Affected {
      product: offering.product,
      region: offering.region,
      status: try effects.get(offering),
    }
  })

  Entry {
    id: number,
    incident,
    kind: cause.kind(),
    posted_at,
    title,
    message,
    started_at,
    resolved_at,
    affected,
  }
}
