// Saving what engineers post.
import error
import ./catalog
import ./incident { Damage, Incident, Message, Revision }
import ./state { State }

pub fn open(edit state: State, id: Str, incident: Incident) {
  check_damage(state, incident.damage.first)
  state.incidents.insert(id, incident)
}

pub fn revise(
  edit state: State,
  now: Moment,
  id: Str,
  revision: Revision,
  message: Message,
) -> Incident {
  var incident = error.found(state.incidents.get(id))
  if revision is :damage(components, _) { check_damage(state, components) }
  incident.revise(now, revision, message)
  state.incidents.put(id, incident)
  incident
}

fn check_damage(state: State, damage: Damage) {
  for name, _ in damage { catalog.check_component(state, name) }
}
