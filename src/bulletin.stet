// What feeds say about incidents. A bulletin is saved once, however many customers get it, and
// never edited. notice.stet is the same for maintenance windows.
import json { Json }
import ./access { Account }
import ./catalog { Offering }
import ./health { Health }
import ./state { State, anyone }

// The offerings that one incident is making slow or down.
pub type Effects = Map<Offering, Health>

pub type Kind = opened | updated | resolved | corrected | impact_changed
pub Kind is Json

pub type BulletinCause =
  | post(Kind)
  // Another incident or a changed link altered this incident's effect on these offerings.
  | knock_on(Set<Offering>)
  // This customer began or stopped using something that the incident affects.
  | new_uses(Text)

pub fn BulletinCause.kind(self) -> Kind {
  match self {
    :post(kind) => kind
    :knock_on(_) | :new_uses(_) => :impact_changed
  }
}

// The incident's details and effects are as they were at `posted_at`.
pub data Bulletin {
  incident: Text,
  cause: BulletinCause,
  posted_at: Moment,
  title: Text,
  message: Text,
  started_at: Moment,
  resolved_at: Moment?,
  effects: Effects,
}

// The only customer that it can be for, or else `anyone`.
pub fn Bulletin.addressee(self) -> Text {
  if @cause is :new_uses(name) { name } else { anyone }
}

pub data Affected { product: Text, region: Text, status: Health }

// A bulletin as one customer is sent it.
pub data Entry {
  id: Int,
  incident: Text,
  kind: Kind,
  posted_at: Moment,
  title: Text,
  message: Text,
  started_at: Moment,
  resolved_at: Moment?,
  affected: List<Affected>,
}

pub Entry is Json { writes_null = true }

// Whether the bulletin with this number is in the customer's feed.
pub spec fn is_in_feed(state: State, account: Account, number: Int) -> Bool {
  state.bulletins.row(number) is some(bulletin) and bulletin.is_for(state, account, number)
}

// Whether the entry says of its incident what the bulletin with its number does.
pub spec fn is_faithful(state: State, entry: Entry) -> Bool {
  state.bulletins.row(entry.id) is some(bulletin)
    and entry.incident == bulletin.incident
    and (if bulletin.cause is :post(kind) {
      entry.kind == kind
    } else {
      entry.kind is :impact_changed
    })
    and entry.posted_at == bulletin.posted_at
    and entry.title == bulletin.title
    and entry.message == bulletin.message
    and entry.started_at == bulletin.started_at
    and entry.resolved_at == bulletin.resolved_at
}

// Whether the customer gets this bulletin, which is saved under `number`.
pub fn Bulletin.is_for(self, state: State, account: Account, number: Int) -> Bool {
  spec first_shown = state.shown.row((account.name, @incident))
  spec was_shown = first_shown is some(earlier) and earlier <= number

  // Whoever was shown an incident gets each later post, whether or not it still touches them.
  claim if was_shown and @cause is :post(_) { result }
  claim if result { was_shown }

  // They get the bulletin that first showed it to them, and none about someone else's products.
  // `publish.add_bulletin` never makes one that's both.
  claim if @cause is :new_uses(name) and name != account.name {
    not result
  } else {
    result or first_shown != some(number)
  }

  first = state.shown.get((account.name, @incident)) else return false
  if number < first { return false }

  match @cause {
    :post(_) => true
    :knock_on(changed) =>
      number == first or account.customer.uses.at(@posted_at).any(used => changed.has(used))
    :new_uses(name) => name == account.name
  }
}

pub fn Bulletin.entry_for(self, account: Account, number: Int) -> Entry {
  Bulletin { incident, cause, posted_at, title, message, started_at, resolved_at, effects } = self
  affected = account.customer.uses.at(posted_at).filter_map(offering => {
    Affected {
      product: offering.product,
      region: offering.region,
      status: try effects.get(offering),
    }
  })

  Entry {
    id: number,
    incident,
    kind: cause.kind(),
    posted_at,
    title,
    message,
    started_at,
    resolved_at,
    affected,
  }
}
