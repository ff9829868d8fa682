// What administrators record about the systems that are being reported on.
import error
import graph
import json { Json }
import ./history { History }
import ./maintenance
import ./publish
import ./state { State }

const name_bytes = ascii_set("abcdefghijklmnopqrstuvwxyz0123456789-_")

// Names have one spelling, so that "DB" and "db" can't be two components.
pub type Name = Text
  where 1 <= it.size <= 64 and it.bytes.all(byte => name_bytes.has(byte)),
    "must be 1 to 64 lower-case letters, digits, hyphens or underscores"

pub type Names = List<Name> where not it.is_empty(), "must name a component"

pub type Need = all_of(Names) | one_of(Names)
pub Need is Json

pub fn Need.names(self) -> [Name] {
  match self {
    :all_of(names) | :one_of(names) => names
  }
}

pub fn names_in(needs: [Need]) -> List<Name> { needs.flat_map(need => copy need.names()) }

// This doesn't call `names_in`, since a proof can't follow a row whose `where` builds a list.
pub type Needs = List<Need>
  where it.sum(need => need.names().size) <= 100, "can name at most 100 components"

// Adds a component, or replaces its needs from `now` on.
//
// A component's first needs also hold for the time before it was recorded, so that an incident can
// be dated earlier. That can't make a cycle in the past, since they only name older components.
pub fn put_component(edit state: State, now: Moment, name: Name, needs: Needs) {
  needed = names_in(needs)
  for other in needed { check_component(state, other) }
  if graph.reachable(needed, other => names_in(links_of(state, other).current())).has(name) {
    fail error.conflict("a component can't need itself, even through others", code: "cycle")
  }

  change_links(edit state, now, changed => {
    if not changed.components.update(name, links => links.set(now, needs)) {
      changed.components.insert(name, History { first: needs })
    }
  })
}

pub fn check_component(state: State, name: Str) {
  if not state.components.has(name) {
    fail error.with_field(error.bad_request("isn't a component", code: "unknown_component"), name)
  }
}

// This is for a name that came from the stored data.
pub fn links_of(state: State, component: Str) -> History<Needs> {
  state.components.get(component) else panic("components are never removed")
}

// A product in one region. It's what a customer uses, and it needs components as a component does.
pub data Offering { product: Name, region: Name }
pub Offering is Ordered, Json

// Adds an offering, or replaces its needs from `now` on.
pub fn put_offering(edit state: State, now: Moment, offering: Offering, needs: Needs) {
  for name in names_in(needs) { check_component(state, name) }

  change_links(edit state, now, changed => {
    if not changed.offerings.update(offering, links => links.set(now, needs)) {
      changed.offerings.insert(offering, History { first: needs })
    }
  })
}

pub fn check_offering(state: State, offering: Offering) {
  if not state.offerings.has(offering) {
    unknown = error.bad_request("isn't a product in that region", code: "unknown_product")
    fail error.with_field(unknown, "{offering.product}/{offering.region}")
  }
}

// Every change of links goes through this, since it can alter what incidents and windows do.
fn change_links(edit state: State, now: Moment, save: fn(edit State)) {
  before = state.records()
  save(edit state)
  publish.after_change(before, edit state, now)
  maintenance.after_new_links(edit state, now)
}
