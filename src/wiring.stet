// The links behind some offerings as they were at one time, in the form that health.stet works on.
import graph
import ./catalog { Name, Need, Needs, Offering }
import ./health { Choice, Health, Network }
import ./history { History }
import ./incident { Damage }
import ./spans
import ./state { State }

// The network's nodes are the components that the offerings depend on, and then the offerings.
pub type Wiring {
  network: Network,
  positions: Map<Name, Size>,
  pub readonly until: Moment,  // When one of these links next changes.
}

pub fn Wiring.new(state: State, offerings: [Offering], time: Moment) -> Wiring {
  var until = spans.latest
  offering_needs = offerings.map(offering => {
    state.offerings.read(offering, links => needs_at(links, time, edit until))
      else panic("offerings are never removed")
  })

  var found = Map<Name, Needs>()
  _ = graph.reachable(offering_needs.flat_map(needs => catalog.names_in(needs)), name => {
    needs = state.components.read(name, links => needs_at(links, time, edit until))
      else panic("components are never removed")
    found[name] = needs
    catalog.names_in(needs)
  })

  components = found.entry_list()
  var positions = Map<Name, Size>(), nodes = List<List<Choice>>()
  for index in dependency_order(components) {
    positions[components[index].key] = nodes.size
    nodes.push(choices_for(components[index].value, positions))
  }

  for needs in offering_needs { nodes.push(choices_for(needs, positions)) }
  Wiring { network: Network { needs: nodes }, positions, until }
}

// Given the damage of each incident that's under way, returns how badly each one affects each
// offering, in the order that those were given.
pub fn Wiring.effects(self, damages: [Damage]) -> List<List<Health>> {
  by_incident = damages.map(damage => @by_node(damage))
  var combined = List.filled(@network.needs.size, Health.operational)
  for levels in by_incident {
    for node, level in levels { combined[node] = health.worse(combined[node], level) }
  }

  overall = @network.health(combined)
  by_incident.map(levels => copy @network.share(levels, overall)[@positions.size..])
}

fn Wiring.by_node(self, damage: Damage) -> List<Health> {
  var levels = List.filled(@network.needs.size, Health.operational)
  for name, level in damage {
    if @positions.get(name) is some(node) { levels[node] = level }
  }

  levels
}

// Also brings `until` forward to the time when these needs change.
fn needs_at(links: History<Needs>, time: Moment, edit until: Moment) -> Needs {
  until = min(until, links.next_change(time))
  links.at(time)
}

// Returns the components' indexes, each after those of the components that it needs.
fn dependency_order(components: [MapEntry<Name, Needs>]) -> List<u32> {
  var indexes = Map<Name, Size>()
  for index, component in components { indexes[component.key] = index }
  links = graph.Graph.of(components, (edges, component) => {
    for need in component.value {
      for name in need.names() { edges.add(number_of(name, indexes)) }
    }
  })

  links.reverse_toposort() catch _ { panic("cycles are refused when links are recorded") }
}

fn choices_for(needs: [Need], positions: Map<Name, Size>) -> List<Choice> {
  var choices = List<Choice>()
  for need in needs {
    match need {
      :all_of(names) => for name in names { choices.push([number_of(name, positions)]) }
      :one_of(names) => choices.push(names.map(name => number_of(name, positions)))
    }
  }

  choices
}

fn number_of(name: Name, numbers: Map<Name, Size>) -> Size {
  numbers.get(name) else panic("a component is numbered before those that need it")
}
