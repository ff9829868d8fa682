// What the recorded links and incidents mean. Claims elsewhere tie the code's answers to this. It
// goes by names and looks at one instant, with none of the code's numbering or stepping.
part proofs/meaning

import ./catalog { Name, Need, Offering }
import ./health { Health }
import ./incident { Damage, Incident }
import ./spans { Span }
import ./state { Records }

// The groups of components that some needs ask for. Any one member of a group is enough.
pub spec fn groups_in(needs: [Need]) -> [[Name]] {
  claim every group in result { group.size > 0 }

  needs.flat_map(need => groups_for(need))
}

pub spec fn groups_for(need: Need) -> [[Name]] {
  match need {
    :all_of(names) => names.map(name => [name])
    :one_of(names) => [names]
  }
}

pub spec fn component_groups(records: Records, time: Moment, name: Name) -> [[Name]] {
  if records.components.row(name) is some(links) { groups_in(links.at(time)) } else { [] }
}

pub spec fn offering_groups(records: Records, time: Moment, offering: Offering) -> [[Name]] {
  if records.offerings.row(offering) is some(links) { groups_in(links.at(time)) } else { [] }
}

pub spec fn is_under_way(incident: Incident, time: Moment) -> Bool {
  incident.started_at <= time < (incident.resolved_at else spans.latest)
}

pub spec fn lists(damage: Damage, name: Name, level: Health) -> Bool {
  damage.get(name) is some(listed) and listed.is_as_bad_as(level)
}

// Whether the incident says that the component itself was at least as bad as `level`.
pub spec fn damages(records: Records, time: Moment, id: Text, name: Name, level: Health) -> Bool {
  records.incidents.row(id) is some(incident)
    and is_under_way(incident, time)
    and lists(incident.damage.at(time), name, level)
}

// How many links to follow. It's only there so that the definitions end, since no chain without a
// cycle could be this long.
pub const far = 1 << 56

// A component is that bad if an incident says so, or if every member of one of its groups is.
pub spec fn is_bad(records: Records, time: Moment, name: Name, level: Health, depth: Int) -> Bool {
  decreases depth

  (any id: Text { damages(records, time, id, name, level) })
    or (depth > 0 and any group in component_groups(records, time, name) {
      every other in group { is_bad(records, time, other, level, depth - 1) }
    })
}

// An incident has a part in that if it says so, or has a part in a member of such a group.
pub spec fn has_part(
  records: Records,
  time: Moment,
  id: Text,
  name: Name,
  level: Health,
  depth: Int,
) -> Bool {
  decreases depth

  damages(records, time, id, name, level)
    or (depth > 0 and any group in component_groups(records, time, name) {
      (every other in group { is_bad(records, time, other, level, depth - 1) })
        and any other in group { has_part(records, time, id, other, level, depth - 1) }
    })
}

// Whether an offering is slow or worse, or down. Nothing is "operational or worse" here.
pub spec fn is_affected(records: Records, time: Moment, offering: Offering, level: Health) -> Bool {
  opaque
  level is not :operational and any group in offering_groups(records, time, offering) {
    every name in group { is_bad(records, time, name, level, far) }
  }
}

// Whether one incident has a part in that.
pub spec fn reaches(
  records: Records,
  time: Moment,
  id: Text,
  offering: Offering,
  level: Health,
) -> Bool {
  opaque
  level is not :operational and any group in offering_groups(records, time, offering) {
    (every name in group { is_bad(records, time, name, level, far) })
      and any name in group { has_part(records, time, id, name, level, far) }
  }
}

// Whether `effect` is exactly how badly the incident affects the offering.
pub spec fn is_effect(
  records: Records,
  time: Moment,
  id: Text,
  offering: Offering,
  effect: Health,
) -> Bool {
  every level: Health {
    reaches(records, time, id, offering, level)
      == (level is not :operational and effect.is_as_bad_as(level))
  }
}

// Whether a component would be down if just the `failed` ones were, whatever incidents say.
pub spec fn would_fail(
  records: Records,
  time: Moment,
  failed: [Name],
  name: Name,
  depth: Int,
) -> Bool {
  decreases depth

  failed.has(name)
    or (depth > 0 and any group in component_groups(records, time, name) {
      every other in group { would_fail(records, time, failed, other, depth - 1) }
    })
}

// Whether a maintenance window for those components affects the offering.
pub spec fn would_take_down(
  records: Records,
  time: Moment,
  failed: [Name],
  offering: Offering,
) -> Bool {
  any group in offering_groups(records, time, offering) {
    every name in group { would_fail(records, time, failed, name, far) }
  }
}

// Whether these are all of the incidents that are under way in `span`, and none changes during it.
pub spec fn are_steady(records: Records, active: [(Text, Incident)], span: Span) -> Bool {
  (every (id, incident) in active {
    identical(records.incidents.row(id), some(incident))
      and incident.started_at <= span.from
      and span.until <= (incident.resolved_at else spans.latest)
      and incident.damage.is_steady(span)
  })
    and every id: Text {
      if records.incidents.row(id) is some(incident)
          and not incident.span().overlap(span).is_empty() {
        any each in active { each.0 == id }
      }
    }
}
