// Why a Wiring's numbers give the answers that meaning.stet defines by name.
part of wiring

// Whether the choice is the group, with a number in place of each name.
spec fn stands_for(choice: [Size], group: [Name], numbers: Map<Name, Size>) -> Bool {
  choice.size == group.size
    and every k in 0..group.size { numbers.get(group[k]) == some(choice[k]) }
}

spec fn stand_for(choices: [Choice], groups: [[Name]], numbers: Map<Name, Size>) -> Bool {
  choices.size == groups.size
    and every j in 0..groups.size { stands_for(choices[j], groups[j], numbers) }
}

// Whether the choices are what the links say at `time`, and those don't change before `until`.
spec fn is_read(
  choices: [Choice],
  row: History<Needs>?,
  numbers: Map<Name, Size>,
  time: Moment,
  until: Moment,
) -> Bool {
  row is some(links)
    and until <= links.next_change(time)
    and stand_for(choices, meaning.groups_in(links.at(time)), numbers)
}

// Whether this is the network that the recorded links describe, from `@from` up to `@until`.
pub spec fn Wiring.is_from(self, records: Records, offerings: [Offering]) -> Bool {
  @first_offering + offerings.size == @network.needs.size
    and (every name, node in @positions {
      node < @first_offering
        and is_read(@network.needs[node], records.components.row(name), @positions, @from, @until)
    })
    and (every name, node in @positions {
      every other, place in @positions { place != node or other == name }
    })
    and every i, offering in offerings {
      is_read(
        @network.needs[@first_offering + i],
        records.offerings.row(offering),
        @positions,
        @from,
        @until,
      )
    }
}

spec fn Search.has_read(self, choices: [Choice], row: History<Needs>?) -> Bool {
  is_read(choices, row, @numbers, @time, @until)
}

// Whether this is `earlier`, after reading some more links.
spec fn Search.follows(self, earlier: Search) -> Bool {
  @time == earlier.time
    and @until <= earlier.until
    and earlier.names.is_prefix_of(@names)
    and every name: Name {
      if earlier.numbers.get(name) is some(number) { @numbers.get(name) == some(number) }
    }
}

// Whether `order` has the numbers below `count`, and no others.
spec fn is_arrangement(order: [u32], count: Int) -> Bool {
  (every number in order { number < count }) and every number in 0..count {
    any other in order { other == number }
  }
}

spec fn is_renumbered(moved: [Choice], choices: [Choice], new_numbers: [Size]) -> Bool {
  moved.size == choices.size and every j in 0..choices.size {
    moved[j].size == choices[j].size
      and every k in 0..choices[j].size { new_numbers.get(choices[j][k]) == some(moved[j][k]) }
  }
}

proof fn renumbering_keeps_names(
  search: Search,
  positions: Map<Name, Size>,
  new_numbers: [Size],
  choices: [Choice],
  moved: [Choice],
  row: History<Needs>?,
) {
  require search.has_read(choices, row), is_renumbered(moved, choices, new_numbers)
  require new_numbers.size == search.names.size
  require every number, name in search.names { positions.get(name) == some(new_numbers[number]) }
  claim is_read(moved, row, positions, search.time, search.until)
}

spec fn Wiring.has_own_places(self) -> Bool {
  @first_offering <= @network.needs.size
    and (every _, node in @positions { node < @first_offering })
    and (every name, node in @positions {
      every other, place in @positions { place != node or other == name }
    })
}

spec fn Wiring.is_by_node(self, levels: [Health], damage: Damage) -> Bool {
  levels.size == @network.needs.size
    and (every name, node in @positions {
      node < levels.size and levels[node] == (damage.get(name) else :operational)
    })
    and every node in @first_offering..levels.size { levels[node] is :operational }
}

spec fn is_worst(worst: [Health], lists: [List<Health>]) -> Bool {
  every node in 0..worst.size {
    every level: Health {
      worst[node].is_as_bad_as(level)
        == (level is :operational
          or any levels in lists { node < levels.size and levels[node].is_as_bad_as(level) })
    }
  }
}

// What's worked out for one incident at one time, by node.
data Spread {
  records: Records,
  time: Moment,
  id: Text,
  all_damage: List<Health>,
  overall: List<Health>,
  damage: List<Health>,
  share: List<Health>,
}

spec fn Wiring.has_links(self, records: Records, time: Moment) -> Bool {
  every name, node in @positions {
    node < @network.needs.size
      and stand_for(@network.needs[node], meaning.component_groups(records, time, name), @positions)
  }
}

spec fn Wiring.has_damage(
  self,
  records: Records,
  time: Moment,
  id: Text,
  all_damage: [Health],
  damage: [Health],
) -> Bool {
  damage.size == @network.needs.size
    and all_damage.size == damage.size
    and (every node in @first_offering..damage.size { damage[node] is :operational })
    and every name, node in @positions {
      node < damage.size and every level: Health {
        if level is not :operational {
          damage[node].is_as_bad_as(level) == meaning.damages(records, time, id, name, level)
            and all_damage[node].is_as_bad_as(level)
              == any other: Text { meaning.damages(records, time, other, name, level) }
        }
      }
    }
}

spec fn Wiring.has_spread(self, spread: Spread) -> Bool {
  @has_links(spread.records, spread.time)
    and @has_damage(spread.records, spread.time, spread.id, spread.all_damage, spread.damage)
    and spread.overall.size == @network.needs.size
    and spread.share.size == @network.needs.size
    and (every node, answer in spread.overall {
      health.is_health(
        answer,
        spread.all_damage[node],
        @network.needs[node],
        spread.overall[..node],
      )
    })
    and every node, answer in spread.share {
      health.is_share(
        answer,
        spread.damage[node],
        @network.needs[node],
        spread.overall,
        spread.share[..node],
      )
    }
}

// The links that were read at `wiring.from` are still those of any time before `wiring.until`.
proof fn links_hold(wiring: Wiring, records: Records, offerings: [Offering], time: Moment) {
  require wiring.is_from(records, offerings), wiring.from <= time < wiring.until
  claim wiring.has_links(records, time)
  claim every i, offering in offerings {
    stand_for(
      wiring.network.needs[wiring.first_offering + i],
      meaning.offering_groups(records, time, offering),
      wiring.positions,
    )
  }
}

// Likewise, the damage at the start of a steady span is that of any time in it.
proof fn damage_holds(
  wiring: Wiring,
  records: Records,
  active: [(Text, Incident)],
  span: Span,
  time: Moment,
  by_incident: [List<Health>],
  combined: [Health],
  which: Size,
) {
  require meaning.are_steady(records, active, span), span.covers(time), which < active.size
  require by_incident.size == active.size,
    combined.size == wiring.network.needs.size,
    is_worst(combined, by_incident)
  require every i in 0..active.size {
    wiring.is_by_node(by_incident[i], active[i].1.damage.at(span.from))
  }

  claim wiring.has_damage(records, time, active[which].0, combined, by_incident[which])
}

// Whether the numbers and the names say the same of one alternative that `node` needs.
spec fn member_agrees(
  spread: Spread,
  other: Size,
  name: Name,
  node: Size,
  level: Health,
  depth: Int,
) -> Bool {
  other < node
    and other < spread.overall.size
    and other < spread.share.size
    and spread.overall[other].is_as_bad_as(level)
      == meaning.is_bad(spread.records, spread.time, name, level, depth)
    and spread.share[other].is_as_bad_as(level)
      == meaning.has_part(spread.records, spread.time, spread.id, name, level, depth)
}

// The same for a whole group of alternatives.
spec fn agrees(
  spread: Spread,
  choice: Choice,
  group: [Name],
  node: Size,
  level: Health,
  depth: Int,
) -> Bool {
  0 < node < spread.overall.size
    and node < spread.share.size
    and health.is_exhausted(choice, spread.overall[..node], level)
      == health.is_exhausted(choice, spread.overall, level)
    and health.is_exhausted(choice, spread.overall, level) == (every name in group {
      meaning.is_bad(spread.records, spread.time, name, level, depth)
    })
    and health.is_touched(choice, spread.share[..node], level) == any name in group {
      meaning.has_part(spread.records, spread.time, spread.id, name, level, depth)
    }
}

proof fn group_agrees(
  spread: Spread,
  choice: Choice,
  group: [Name],
  node: Size,
  level: Health,
  depth: Int,
) {
  require choice.size == group.size, node < spread.overall.size, node < spread.share.size
  require every k in 0..group.size {
    member_agrees(spread, choice[k], group[k], node, level, depth)
  }

  claim agrees(spread, choice, group, node, level, depth)
}

// This goes by induction on the node, since all that it needs comes before it. So no chain of links
// from it is longer than its number, and any greater depth gives the same answer.
proof fn component_is_right(
  wiring: Wiring,
  spread: Spread,
  name: Name,
  node: Size,
  level: Health,
  depth: Int,
) {
  require wiring.has_spread(spread), wiring.positions.get(name) == some(node)
  require level is not :operational, node <= depth
  claim spread.overall[node].is_as_bad_as(level)
    == meaning.is_bad(spread.records, spread.time, name, level, depth)
  claim spread.share[node].is_as_bad_as(level)
    == meaning.has_part(spread.records, spread.time, spread.id, name, level, depth)
  decreases node

  groups = meaning.component_groups(spread.records, spread.time, name)
  choices = wiring.network.needs[node]
  prove every j in 0..groups.size {
    agrees(spread, choices[j], groups[j], node, level, depth - 1)
  } by {
    prove every k in 0..groups[j].size {
      member_agrees(spread, choices[j][k], groups[j][k], node, level, depth - 1)
    } by {
      component_is_right(wiring, spread, groups[j][k], choices[j][k], level, depth - 1)
    }

    group_agrees(spread, choices[j], groups[j], node, level, depth - 1)
  }
}

proof fn offering_is_right(wiring: Wiring, spread: Spread, offerings: [Offering], index: Size) {
  require wiring.has_spread(spread),
    index < offerings.size,
    wiring.first_offering + index < wiring.network.needs.size
  require stand_for(
    wiring.network.needs[wiring.first_offering + index],
    meaning.offering_groups(spread.records, spread.time, offerings[index]),
    wiring.positions,
  )
  claim meaning.is_effect(
    spread.records,
    spread.time,
    spread.id,
    offerings[index],
    spread.share[wiring.first_offering + index],
  )

  node = wiring.first_offering + index
  groups = meaning.offering_groups(spread.records, spread.time, offerings[index])
  choices = wiring.network.needs[node]
  prove every level: Health {
    if level is not :operational {
      spread.share[node].is_as_bad_as(level)
        == meaning.reaches(spread.records, spread.time, spread.id, offerings[index], level)
    }
  } by {
    prove every j in 0..groups.size {
      agrees(spread, choices[j], groups[j], node, level, meaning.far)
    } by {
      prove every k in 0..groups[j].size {
        member_agrees(spread, choices[j][k], groups[j][k], node, level, meaning.far)
      } by {
        component_is_right(wiring, spread, groups[j][k], choices[j][k], level, meaning.far)
      }
    }
  }
}

// What's worked out for one maintenance window, by node.
data Trial { records: Records, failed: List<Name>, damage: List<Health>, overall: List<Health> }

spec fn Wiring.has_trial(self, trial: Trial) -> Bool {
  @has_links(trial.records, @from)
    and trial.damage.size == @network.needs.size
    and trial.overall.size == @network.needs.size
    and (every node in @first_offering..trial.damage.size { trial.damage[node] is :operational })
    and (every name, node in @positions {
      node < trial.damage.size and (trial.damage[node] is :down) == trial.failed.has(name)
    })
    and every node, answer in trial.overall {
      health.is_health(answer, trial.damage[node], @network.needs[node], trial.overall[..node])
    }
}

// This goes by the same induction as `component_is_right`.
proof fn component_would_fail(wiring: Wiring, trial: Trial, name: Name, node: Size, depth: Int) {
  require wiring.has_trial(trial), wiring.positions.get(name) == some(node), node <= depth
  claim trial.overall[node].is_as_bad_as(:down)
    == meaning.would_fail(trial.records, wiring.from, trial.failed, name, depth)
  decreases node

  groups = meaning.component_groups(trial.records, wiring.from, name)
  choices = wiring.network.needs[node]
  prove every j in 0..groups.size {
    health.is_exhausted(choices[j], trial.overall[..node], :down) == every other in groups[j] {
      meaning.would_fail(trial.records, wiring.from, trial.failed, other, depth - 1)
    }
  } by {
    prove every k in 0..groups[j].size {
      choices[j][k] < node
        and trial.overall[choices[j][k]].is_as_bad_as(:down)
          == meaning.would_fail(trial.records, wiring.from, trial.failed, groups[j][k], depth - 1)
    } by {
      component_would_fail(wiring, trial, groups[j][k], choices[j][k], depth - 1)
    }
  }
}

proof fn offering_would_fail(wiring: Wiring, trial: Trial, offerings: [Offering], index: Size) {
  require wiring.is_from(trial.records, offerings), wiring.has_trial(trial), index < offerings.size
  claim trial.overall[wiring.first_offering + index].is_as_bad_as(:down)
    == meaning.would_take_down(trial.records, wiring.from, trial.failed, offerings[index])

  node = wiring.first_offering + index
  groups = meaning.offering_groups(trial.records, wiring.from, offerings[index])
  choices = wiring.network.needs[node]
  prove every j in 0..groups.size {
    health.is_exhausted(choices[j], trial.overall[..node], :down) == every other in groups[j] {
      meaning.would_fail(trial.records, wiring.from, trial.failed, other, meaning.far)
    }
  } by {
    prove every k in 0..groups[j].size {
      choices[j][k] < node
        and trial.overall[choices[j][k]].is_as_bad_as(:down)
          == meaning.would_fail(trial.records, wiring.from, trial.failed, groups[j][k], meaning.far)
    } by {
      component_would_fail(wiring, trial, groups[j][k], choices[j][k], meaning.far)
    }
  }
}
