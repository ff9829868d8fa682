// A customer's feed: the bulletins that are for them, cut down to the products that they used.
import json { Json }
import ./access { Account }
import ./bulletin { Bulletin, Kind }
import ./health { Health }
import ./state { State }

pub data Affected { product: Text, region: Text, status: Health }

pub data Entry {
  id: Int,
  incident: Text,
  kind: Kind,
  posted_at: Moment,
  title: Text,
  message: Text,
  started_at: Moment,
  resolved_at: Moment?,
  affected: List<Affected>,
}

pub Entry is Json { writes_null = true }

pub data Feed is Json { entries: List<Entry>, has_more: Bool }

// Returns the oldest entries whose ids come after `after`. Entries are only ever added at the end,
// so a client that asks again from the last id that it saw misses none.
pub fn page(state: State, account: Account, after: Int, limit: Int) -> Feed {
  var entries = List<Entry>()
  for row in state.bulletins.all().after(after) {
    if not includes(state, account, row.key(), row.value()) { continue }
    if entries.size == limit { return Feed { entries, has_more: true } }
    entries.push(entry_for(account, row.key(), row.value()))
  }

  Feed { entries, has_more: false }
}

fn includes(state: State, account: Account, number: Int, bulletin: Bulletin) -> Bool {
  spec first_shown = state.shown.row((account.name, bulletin.incident))
  spec was_shown = first_shown is some(earlier) and earlier <= number

  // Whoever was shown an incident gets each later post, whether or not it still touches them.
  claim if was_shown and bulletin.cause is :post(_) { result }
  claim if result { was_shown }

  first = state.shown.get((account.name, bulletin.incident)) else return false
  if number <= first { return number == first }

  match bulletin.cause {
    :post(_) => true
    :knock_on(changed) =>
      account.customer.uses.at(bulletin.posted_at).any(used => changed.has(used))
    :new_uses(name) => name == account.name
  }
}

fn entry_for(account: Account, number: Int, bulletin: Bulletin) -> Entry {
  Bulletin { incident, cause, posted_at, title, message, started_at, resolved_at, effects } =
    bulletin
  affected = account.customer.uses.at(posted_at).filter_map(offering => {
    Affected {
      product: offering.product,
      region: offering.region,
      status: try effects.get(offering),
    }
  })

  Entry {
    id: number,
    incident,
    kind: cause.kind(),
    posted_at,
    title,
    message,
    started_at,
    resolved_at,
    affected,
  }
}
