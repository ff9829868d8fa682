// The links behind some offerings as they were at one time, in the form that health.stet works on.
import graph
import ./catalog { Name, Needs, Offering }
import ./health { Choice, Health, Network }
import ./history { History }
import ./incident { Damage }
import ./spans
import ./state { State }

// The network's nodes are the components that the offerings depend on, and then the offerings.
pub type Wiring {
  network: Network,
  positions: Map<Name, Size>,
  pub readonly until: Moment,  // When one of these links next changes.
}

pub fn Wiring.new(state: State, offerings: [Offering], time: Moment) -> Wiring {
  var search = Search { time }
  offering_needs = offerings.map(offering => {
    state.offerings.read(offering, links => search.choices_in(links))
      else panic("offerings are never removed")
  })

  var component_needs = List<List<Choice>>()
  while component_needs.size < search.names.size {
    name = copy search.names[component_needs.size]
    choices = state.components.read(name, links => search.choices_in(links))
    component_needs.push(choices else panic("components are never removed"))
  }

  var positions = Map<Name, Size>(), nodes = List<List<Choice>>()
  var new_numbers = List.filled(component_needs.size, Size(0))
  for number in dependency_order(component_needs) {
    positions[search.names[number]] = nodes.size
    new_numbers[number] = nodes.size
    nodes.push(renumbered(component_needs[number], new_numbers))
  }

  for choices in offering_needs { nodes.push(renumbered(choices, new_numbers)) }
  Wiring { network: Network { needs: nodes }, positions, until: search.until }
}

// Given the damage of each incident that's under way, returns how badly each one affects each
// offering, in the order that those were given.
pub fn Wiring.effects(self, damages: [Damage]) -> List<List<Health>> {
  by_incident = damages.map(damage => @by_node(damage))
  var combined = List.filled(@network.needs.size, Health.operational)
  for levels in by_incident {
    for node, level in levels { combined[node] = health.worse(combined[node], level) }
  }

  overall = @network.health(combined)
  by_incident.map(levels => copy @network.share(levels, overall)[@positions.size..])
}

fn Wiring.by_node(self, damage: Damage) -> List<Health> {
  var levels = List.filled(@network.needs.size, Health.operational)
  for name, level in damage {
    if @positions.get(name) is some(node) { levels[node] = level }
  }

  levels
}

// Numbers components in the order that they're met, and notes when the links that it reads change.
type Search {
  time: Moment,
  until: Moment = spans.latest,
  names: List<Name> = [],
  numbers: Map<Name, Size> = Map(),
}

fn Search.choices_in(edit self, links: History<Needs>) -> List<Choice> {
  @until = min(@until, links.next_change(@time))
  var choices = List<Choice>()
  for need in links.at(@time) {
    match need {
      :all_of(names) => for name in names { choices.push([@number_of(name)]) }
      :one_of(names) => choices.push(names.map(name => @number_of(name)))
    }
  }

  choices
}

fn Search.number_of(edit self, name: Name) -> Size {
  if @numbers.get(name) is some(number) { return number }

  @numbers[name] = @names.size
  @names.push(name)
  @names.size - 1
}

// Returns the components' numbers, each after those of the components that it needs.
fn dependency_order(component_needs: [List<Choice>]) -> List<u32> {
  links = graph.Graph.of(component_needs, (edges, choices) => {
    for choice in choices {
      for number in choice { edges.add(number) }
    }
  })

  links.reverse_toposort() catch _ { panic("cycles are refused when links are recorded") }
}

fn renumbered(choices: [Choice], new_numbers: [Size]) -> List<Choice> {
  choices.map(choice => Choice(choice.map(number => new_numbers[number])))
}
