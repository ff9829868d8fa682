// What feeds are made of. A bulletin is saved once, however many customers get it, and never
// edited.
import json { Json }
import ./catalog { Offering }
import ./health { Health }
import ./state { anyone }

// The offerings that one incident is making slow or down.
pub type Effects = Map<Offering, Health>

pub type Kind = opened | updated | resolved | corrected | impact_changed
pub Kind is Json

pub type Cause =
  | post(Kind)
  // Another incident or a changed link altered this incident's effect on these offerings.
  | knock_on(Set<Offering>)
  // This customer began or stopped using something that the incident affects.
  | new_uses(Text)

pub fn Cause.kind(self) -> Kind {
  match self {
    :post(kind) => kind
    :knock_on(_) | :new_uses(_) => :impact_changed
  }
}

// The incident's details and effects are as they were at `posted_at`.
pub data Bulletin {
  incident: Text,
  cause: Cause,
  posted_at: Moment,
  title: Text,
  message: Text,
  started_at: Moment,
  resolved_at: Moment?,
  effects: Effects,
}

// The only customer that it can be for, or else `anyone`.
pub fn Bulletin.addressee(self) -> Text {
  if @cause is :new_uses(name) { name } else { anyone }
}
