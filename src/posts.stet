// Saving what engineers post.
import error
import ./bulletin { Kind }
import ./catalog
import ./incident { Damage, Incident, Message, Revision }
import ./publish { Post }
import ./spans { Span }
import ./state { State }

pub fn open(edit state: State, now: Moment, id: Str, incident: Incident) {
  check_damage(state, incident.damage.first)
  before = state.records()
  state.incidents.insert(id, incident)
  revised: List<Span> = [Span { from: incident.started_at, until: now }]
  publish.after_change(before, edit state, now, Post { incident: id, kind: :opened, revised })
}

// Whether an opening or a correction ever gave the incident a start before `time`.
spec fn had_start_before(state: State, id: Str, time: Moment) -> Bool {
  any number: Int {
    state.bulletins.row(number) is some(bulletin)
      and bulletin.incident == id
      and bulletin.cause is :post(:opened | :corrected)
      and bulletin.started_at < time
  }
}

pub fn revise(
  edit state: State,
  now: Moment,
  id: Str,
  revision: Revision,
  message: Message,
) -> Incident {
  spec was = old state.incidents.row(id)
  claim if succeeds { identical(state.incidents.row(id), some(result)) }

  // An update holds from its `since` on, and leaves the time before that as it was. Only one from
  // the earliest start that the incident has had replaces it all.
  claim if succeeds and was is some(earlier) and revision is :damage(components, since) {
    every time: Moment {
      if time < since and (earlier.started_at < since or had_start_before(old state, id, since)) {
        identical(result.damage.at(time), earlier.damage.at(time))
      } else {
        result.damage.at(time) == components
      }
    }
  }

  // So moving a start or an end, and then moving it back, loses nothing.
  claim if succeeds and was is some(earlier) and revision is not :damage(_, _) {
    identical(result.damage, earlier.damage)
  }

  var incident = error.found(state.incidents.get(id))
  if revision is :damage(components, _) { check_damage(state, components) }

  old_span = incident.span()
  incident.revise(now, revision, message, earliest_start(state, id, incident))

  // Time that's taken away from an incident can't reach anyone new.
  (kind, revised): (Kind, List<Span>) = match revision {
    :message_only => (Kind.updated, [])
    :damage(_, since) => (Kind.updated, [Span { from: since, until: now }])
    :resolution(_) => (Kind.resolved, [])
    :correction(_, _) => (Kind.corrected, incident.span().without(old_span))
  }

  before = state.records()
  state.incidents.put(id, incident)
  publish.after_change(before, edit state, now, Post { incident: id, kind, revised })
  incident
}

// An incident only has its present start, but its bulletins have every other.
fn earliest_start(state: State, id: Text, incident: Incident) -> Moment {
  claim every time: Moment {
    (result < time) == (incident.started_at < time or had_start_before(state, id, time))
  }

  var earliest = incident.started_at
  for row in state.bulletins.all_with_key(it => it.starts, id) {
    invariant earliest == incident.started_at or had_start_before(state, id, earliest + 1us)
    invariant every number: Int {
      if state.bulletins.row(number) is some(bulletin)
          and bulletin.incident == id
          and bulletin.cause is :post(:opened | :corrected) {
        _rest.rows_left().has(number) or earliest <= bulletin.started_at
      }
    }

    earliest = min(earliest, row.read(bulletin => bulletin.started_at))
  }

  earliest
}

fn check_damage(state: State, damage: Damage) {
  for name, _ in damage { catalog.check_component(state, name) }
}
