// The links behind some offerings as they were at one time, in the form that health.stet works on.
part proofs/wiring

import graph
import ./catalog { Name, Need, Needs, Offering }
import ./health { Choice, Health, Network }
import ./history { History }
import ./incident { Damage, Incident }
import ./meaning
import ./spans { Span }
import ./state { Records }

// The network's nodes are the components that the offerings depend on, and then the offerings.
pub type Wiring {
  network: Network,
  positions: Map<Name, Size>,
  first_offering: Size,
  pub readonly from: Moment,
  pub readonly until: Moment,  // When one of these links next changes.
}

pub fn Wiring.new(records: Records, offerings: [Offering], time: Moment) -> Wiring {
  claim result.from == time and result.is_from(records, offerings)

  var search = Search { time }, offering_needs = List<List<Choice>>()
  for done, offering in offerings {
    invariant search.time == time and offering_needs.size == done
    invariant every i in 0..done {
      search.has_read(offering_needs[i], records.offerings.row(offerings[i]))
    }

    choices = records.offerings.read(offering, links => search.choices_in(links))
    offering_needs.push(choices else panic("offerings are never removed"))
  }

  var component_needs = List<List<Choice>>()
  while component_needs.size < search.names.size {
    invariant search.time == time and component_needs.size <= search.names.size
    invariant every i in 0..offerings.size {
      search.has_read(offering_needs[i], records.offerings.row(offerings[i]))
    }

    invariant every i in 0..component_needs.size {
      search.has_read(component_needs[i], records.components.row(search.names[i]))
    }

    name = copy search.names[component_needs.size]
    choices = records.components.read(name, links => search.choices_in(links))
    component_needs.push(choices else panic("components are never removed"))
  }

  order = dependency_order(component_needs)
  (positions, new_numbers) = search.places_in(order)
  var nodes = List<List<Choice>>()
  for done, number in order {
    invariant nodes.size == done
    invariant every i in 0..done {
      is_renumbered(nodes[i], component_needs[order[i]], new_numbers)
    }

    nodes.push(renumbered(component_needs[number], new_numbers))
  }

  for done, choices in offering_needs {
    invariant nodes.size == order.size + done
    invariant every i in 0..order.size {
      is_renumbered(nodes[i], component_needs[order[i]], new_numbers)
    }

    invariant every i in 0..done {
      is_renumbered(nodes[order.size + i], offering_needs[i], new_numbers)
    }

    nodes.push(renumbered(choices, new_numbers))
  }

  prove every i, offering in offerings {
    is_read(nodes[order.size + i], records.offerings.row(offering), positions, time, search.until)
  } by {
    renumbering_keeps_names(
      search,
      positions,
      new_numbers,
      offering_needs[i],
      nodes[order.size + i],
      records.offerings.row(offering),
    )
  }

  prove every name, node in positions {
    node < order.size
      and is_read(nodes[node], records.components.row(name), positions, time, search.until)
  } by {
    renumbering_keeps_names(
      search,
      positions,
      new_numbers,
      component_needs[order[node]],
      nodes[node],
      records.components.row(name),
    )
  }

  Wiring {
    network: Network { needs: nodes },
    positions,
    first_offering: order.size,
    from: time,
    until: search.until,
  }
}

// Returns how badly each of the incidents affects each offering, in the order that those were
// given. The records and the offerings are the ones that this was made from.
pub fn Wiring.effects(
  self,
  active: [(Text, Incident)],
  span: Span,
  records: ProofOnly<Records>,
  offerings: ProofOnly<List<Offering>>,
) -> List<List<Health>> {
  proved require @is_from(records, offerings) and @from <= span.from and span.until <= @until
  proved require meaning.are_steady(records, active, span)
  claim result.size == active.size
  claim every levels in result { levels.size == offerings.size }
  claim every which in 0..active.size {
    every index in 0..offerings.size {
      every time: Moment {
        if span.covers(time) {
          meaning.is_effect(records, time, active[which].0, offerings[index], result[which][index])
        }
      }
    }
  }

  by_incident = active.map(((_, incident)) => @by_node(incident.damage.at(span.from)))
  combined = worst_by_node(by_incident, @network.needs.size)
  overall = @network.health(combined)
  var effects = List<List<Health>>()
  for which, levels in by_incident {
    share = @network.share(levels, overall)
    prove every index in 0..offerings.size {
      every time: Moment {
        if span.covers(time) {
          meaning.is_effect(
            records,
            time,
            active[which].0,
            offerings[index],
            share[@first_offering + index],
          )
        }
      }
    } by {
      links_hold(self, records, offerings, time)
      damage_holds(self, records, active, span, time, by_incident, combined, which)
      offering_is_right(
        self,
        Spread {
          records,
          time,
          id: active[which].0,
          all_damage: combined,
          overall,
          damage: levels,
          share,
        },
        offerings,
        index,
      )
    }

    effects.push(copy share[@first_offering..])
  }

  effects
}

// Returns how each offering would be if just the `failed` components were down.
pub fn Wiring.health_without(
  self,
  failed: [Name],
  records: ProofOnly<Records>,
  offerings: ProofOnly<List<Offering>>,
) -> List<Health> {
  proved require @is_from(records, offerings)
  claim result.size == offerings.size
  claim every i, offering in offerings {
    (result[i] is :down) == meaning.would_take_down(records, @from, failed, offering)
  }

  damage = @by_node(Map.of(failed, name => (copy name, Health.down)))
  overall = @network.health(damage)
  prove every i, offering in offerings {
    (overall[@first_offering + i] is :down)
      == meaning.would_take_down(records, @from, failed, offering)
  } by {
    offering_would_fail(self, Trial { records, failed, damage, overall }, offerings, i)
  }

  copy overall[@first_offering..]
}

fn Wiring.by_node(self, damage: Damage) -> List<Health> {
  claim if @has_own_places() { @is_by_node(result, damage) }

  var levels = List.filled(@network.needs.size, Health.operational)
  for name, level in damage {
    invariant if @has_own_places() {
      (every other, node in @positions {
        levels[node]
          == if _rest.has(other) { :operational } else { damage.get(other) else :operational }
      }) and every node in @first_offering..levels.size { levels[node] is :operational }
    }

    if @positions.get(name) is some(node) { levels[node] = level }
  }

  levels
}

fn worst_by_node(by_incident: [List<Health>], node_count: Size) -> List<Health> {
  claim result.size == node_count and is_worst(result, by_incident)

  var worst = List.filled(node_count, Health.operational)
  for levels in by_incident {
    for node, level in levels { worst[node] = health.worse(worst[node], level) }
  }

  worst
}

// Numbers components in the order that they're met, and notes when the links that it reads change.
type Search {
  time: Moment,
  until: Moment = spans.latest,
  names: List<Name> = [],
  numbers: Map<Name, Size> = Map(),
}
  claim every number, name in @names { @numbers.get(name) == some(number) }
  claim every name, number in @numbers { number < @names.size and @names[number] == name }

fn Search.choices_in(edit self, links: History<Needs>) -> List<Choice> {
  claim @follows(old self) and @has_read(result, links)

  @until = min(@until, links.next_change(@time))
  var choices = List<Choice>()
  needs = links.at(@time)
  for done, need in needs {
    invariant stand_for(choices, meaning.groups_in(needs[..done]), @numbers)

    choices.append(@choices_for(need))
  }

  choices
}

fn Search.choices_for(edit self, need: Need) -> List<Choice> {
  claim @follows(old self) and stand_for(result, meaning.groups_for(need), @numbers)

  numbers = @numbers_of(need.names())
  match need {
    :all_of(_) => numbers.map(number => Choice([number]))
    :one_of(_) => [numbers]
  }
}

fn Search.numbers_of(edit self, names: [Name]) -> List<Size> {
  claim @follows(old self) and stands_for(result, names, @numbers)

  var found = List<Size>()
  for name in names { found.push(@number_of(name)) }

  found
}

fn Search.number_of(edit self, name: Name) -> Size {
  claim @follows(old self) and @numbers.get(name) == some(result)

  if @numbers.get(name) is some(number) { return number }

  @numbers[name] = @names.size
  @names.push(name)
  @names.size - 1
}

// Returns each component's place in `order`, both by its name and by its number.
fn Search.places_in(self, order: [u32]) -> (Map<Name, Size>, List<Size>) {
  proved require is_arrangement(order, @names.size)
  claim result.1.size == @names.size
  claim every number, name in @names { result.0.get(name) == some(result.1[number]) }
  claim every name, place in result.0 { place < order.size and @names[order[place]] == name }

  var by_name = Map<Name, Size>(), by_number = List.filled(@names.size, Size(0))
  for done, number in order {
    invariant every i in 0..done { by_name.get(@names[order[i]]) == some(by_number[order[i]]) }

    by_name[@names[number]] = done
    by_number[number] = done
  }

  (by_name, by_number)
}

// Returns the components' numbers, each after those of the components that it needs. A Network
// checks that as it's made.
fn dependency_order(component_needs: [List<Choice>]) -> List<u32> {
  claim is_arrangement(result, component_needs.size)

  links = graph.Graph.of(component_needs, (edges, choices) => {
    for choice in choices {
      for number in choice { edges.add(number) }
    }
  })

  links.reverse_toposort() catch _ { panic("cycles are refused when links are recorded") }
}

fn renumbered(choices: [Choice], new_numbers: [Size]) -> List<Choice> {
  claim is_renumbered(result, choices, new_numbers)

  choices.map(choice => Choice(choice.map(number => new_numbers[number])))
}
