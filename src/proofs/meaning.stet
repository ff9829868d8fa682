// What follows from the definitions alone.
part of meaning

// An incident does no harm before it starts or after it's resolved.
pub proof fn only_under_way(
  records: Records,
  time: Moment,
  id: Text,
  offering: Offering,
  level: Health,
) {
  claim if reaches(records, time, id, offering, level) {
    records.incidents.row(id) is some(incident) and is_under_way(incident, time)
  }

  prove every name: Name {
    if has_part(records, time, id, name, level, far) {
      records.incidents.row(id) is some(incident) and is_under_way(incident, time)
    }
  } by {
    part_needs_damage(records, time, id, name, level, far)
  }
}

proof fn part_needs_damage(
  records: Records,
  time: Moment,
  id: Text,
  name: Name,
  level: Health,
  depth: Int,
) {
  claim if has_part(records, time, id, name, level, depth) {
    records.incidents.row(id) is some(incident) and is_under_way(incident, time)
  }

  decreases depth

  if depth > 0 {
    prove every other: Name {
      if has_part(records, time, id, other, level, depth - 1) {
        records.incidents.row(id) is some(incident) and is_under_way(incident, time)
      }
    } by {
      part_needs_damage(records, time, id, other, level, depth - 1)
    }
  }
}

// The harm that incidents do adds up to all the harm that there is: an offering is affected just
// when some incident reaches it.
pub proof fn harm_has_a_cause(records: Records, time: Moment, offering: Offering, level: Health) {
  claim is_affected(records, time, offering, level)
    == any id: Text { reaches(records, time, id, offering, level) }

  prove every name: Name {
    if is_bad(records, time, name, level, far) {
      any id: Text { has_part(records, time, id, name, level, far) }
    }
  } by {
    damage_has_a_cause(records, time, name, level, far)
  }
}

proof fn damage_has_a_cause(records: Records, time: Moment, name: Name, level: Health, depth: Int) {
  claim if is_bad(records, time, name, level, depth) {
    any id: Text { has_part(records, time, id, name, level, depth) }
  }

  decreases depth

  if depth > 0 {
    prove every other: Name {
      if is_bad(records, time, other, level, depth - 1) {
        any id: Text { has_part(records, time, id, other, level, depth - 1) }
      }
    } by {
      damage_has_a_cause(records, time, other, level, depth - 1)
    }

    // Whatever has a part in the first member of a failed group has a part in this component.
    prove every group in component_groups(records, time, name) {
      if every other in group { is_bad(records, time, other, level, depth - 1) } {
        every id: Text {
          if has_part(records, time, id, group[0], level, depth - 1) {
            has_part(records, time, id, name, level, depth)
          }
        }
      }
    }
  }
}
