// What feeds are made of. A bulletin is saved once, however many customers get it, and never
// edited.
import json { Json }
import ./catalog { Offering }
import ./health { Health }

// The offerings that one incident is making slow or down.
pub type Effects = Map<Offering, Health>

pub type Kind = opened | updated | resolved | corrected
pub Kind is Json

// The incident's details and effects are as they were at `posted_at`.
pub data Bulletin {
  incident: Text,
  kind: Kind,
  posted_at: Moment,
  title: Text,
  message: Text,
  started_at: Moment,
  resolved_at: Moment?,
  effects: Effects,
}
