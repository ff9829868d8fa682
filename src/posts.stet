// Saving what engineers post.
import error
import ./bulletin { Kind }
import ./catalog
import ./incident { Damage, Incident, Message, Revision }
import ./publish { Post }
import ./spans { Span }
import ./state { State }

pub fn open(edit state: State, now: Moment, id: Str, incident: Incident) {
  check_damage(state, incident.damage.first)
  before = state.records()
  state.incidents.insert(id, incident)
  revised: List<Span> = [Span { from: incident.started_at, until: now }]
  publish.after_change(before, edit state, now, Post { incident: id, kind: :opened, revised })
}

pub fn revise(
  edit state: State,
  now: Moment,
  id: Str,
  revision: Revision,
  message: Message,
) -> Incident {
  var incident = error.found(state.incidents.get(id))
  if revision is :damage(components, _) { check_damage(state, components) }

  old_span = incident.span()
  incident.revise(now, revision, message)

  // Time that's taken away from an incident can't reach anyone new.
  (kind, revised): (Kind, List<Span>) = match revision {
    :message_only => (Kind.updated, [])
    :damage(_, since) => (Kind.updated, [Span { from: since, until: now }])
    :resolution(_) => (Kind.resolved, [])
    :correction(_, _) => (Kind.corrected, incident.span().without(old_span))
  }

  before = state.records()
  state.incidents.put(id, incident)
  publish.after_change(before, edit state, now, Post { incident: id, kind, revised })
  incident
}

fn check_damage(state: State, damage: Damage) {
  for name, _ in damage { catalog.check_component(state, name) }
}
