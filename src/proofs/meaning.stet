// What follows from the definitions alone.
part of meaning

// An incident does no harm before it starts or after it's resolved.
pub proof fn only_under_way(
  state: State,
  time: Moment,
  id: Text,
  offering: Offering,
  level: Health,
) {
  claim if reaches(state, time, id, offering, level) {
    state.incidents.row(id) is some(incident) and is_under_way(incident, time)
  }

  prove every name: Name {
    if has_part(state, time, id, name, level, far) {
      state.incidents.row(id) is some(incident) and is_under_way(incident, time)
    }
  } by {
    part_needs_damage(state, time, id, name, level, far)
  }
}

proof fn part_needs_damage(
  state: State,
  time: Moment,
  id: Text,
  name: Name,
  level: Health,
  depth: Int,
) {
  claim if has_part(state, time, id, name, level, depth) {
    state.incidents.row(id) is some(incident) and is_under_way(incident, time)
  }

  decreases depth

  if depth > 0 {
    prove every other: Name {
      if has_part(state, time, id, other, level, depth - 1) {
        state.incidents.row(id) is some(incident) and is_under_way(incident, time)
      }
    } by {
      part_needs_damage(state, time, id, other, level, depth - 1)
    }
  }
}

// The harm that incidents do adds up to all the harm that there is: an offering is affected just
// when some incident reaches it.
pub proof fn harm_has_a_cause(state: State, time: Moment, offering: Offering, level: Health) {
  claim is_affected(state, time, offering, level)
    == any id: Text { reaches(state, time, id, offering, level) }

  prove every name: Name {
    if is_bad(state, time, name, level, far) {
      any id: Text { has_part(state, time, id, name, level, far) }
    }
  } by {
    damage_has_a_cause(state, time, name, level, far)
  }
}

proof fn damage_has_a_cause(state: State, time: Moment, name: Name, level: Health, depth: Int) {
  claim if is_bad(state, time, name, level, depth) {
    any id: Text { has_part(state, time, id, name, level, depth) }
  }

  decreases depth

  prove every id: Text {
    if damages(state, time, id, name, level) { has_part(state, time, id, name, level, depth) }
  }

  if depth > 0 {
    prove every other: Name {
      if is_bad(state, time, other, level, depth - 1) {
        any id: Text { has_part(state, time, id, other, level, depth - 1) }
      }
    } by {
      damage_has_a_cause(state, time, other, level, depth - 1)
    }

    // Whatever has a part in the first member of a failed group has a part in this component.
    prove every group in component_groups(state, time, name) {
      if every other in group { is_bad(state, time, other, level, depth - 1) } {
        every id: Text {
          if has_part(state, time, id, group[0], level, depth - 1) {
            has_part(state, time, id, name, level, depth)
          }
        }
      }
    }
  }
}
