// How damage spreads through the links between components, at one instant.
import json { Json }

// From best to worst.
pub type Health = operational | slow | down
pub Health is Json

pub fn Health.is_as_bad_as(self, level: Health) -> Bool {
  claim result == (self == level or self is :down or level is :operational)

  Int(self) >= Int(level)
}

pub fn worse(a: Health, b: Health) -> Health {
  if a.is_as_bad_as(b) { a } else { b }
}

fn better(a: Health, b: Health) -> Health {
  if a.is_as_bad_as(b) { b } else { a }
}

// The positions of some nodes, any one of which is enough. To need all of several nodes is to have
// a choice for each, with nothing else in it.
pub type Choice = List<Size> where not it.is_empty()

// The choices that each node needs. A node comes after all of the nodes that it needs.
pub data Network { needs: List<List<Choice>> }
  where every node, choices in needs {
    every choice in choices {
      every other in choice { other < node }
    }
  }

// Whether every alternative is at least as bad as `level`.
pub spec fn is_exhausted(choice: Choice, health: [Health], level: Health) -> Bool {
  every node in choice { node < health.size and health[node].is_as_bad_as(level) }
}

pub spec fn is_touched(choice: Choice, share: [Health], level: Health) -> Bool {
  any node in choice { node < share.size and share[node].is_as_bad_as(level) }
}

// A node is as bad as some level just if it's damaged that badly, or one of its choices has no
// better alternative.
pub spec fn is_health(answer: Health, damage: Health, choices: [Choice], health: [Health]) -> Bool {
  every level: Health {
    answer.is_as_bad_as(level)
      == (damage.is_as_bad_as(level)
        or any choice in choices { is_exhausted(choice, health, level) })
  }
}

// An incident has a share in that just if it did the damage, or has a share in such a choice.
pub spec fn is_share(
  answer: Health,
  damage: Health,
  choices: [Choice],
  health: [Health],
  share: [Health],
) -> Bool {
  every level: Health {
    answer.is_as_bad_as(level)
      == (damage.is_as_bad_as(level) or any choice in choices {
        is_exhausted(choice, health, level) and is_touched(choice, share, level)
      })
  }
}

// Returns each node's health, given the worst that any incident says of each.
pub fn Network.health(self, damage: [Health]) -> List<Health> {
  require damage.size == @needs.size
  claim result.size == @needs.size
  claim every node, answer in result {
    is_health(answer, damage[node], @needs[node], result[..node])
  }

  var health = List<Health>()
  for next, choices in @needs { health.push(node_health(damage[next], choices, health)) }

  health
}

// Returns how badly one incident affects each node, given the damage that it does itself and the
// health that all of the incidents leave. If two incidents each take out one of two replicas, both
// have a share in the outage. One whose damage is covered has no share in anything beyond it.
pub fn Network.share(self, damage: [Health], health: [Health]) -> List<Health> {
  require damage.size == @needs.size, health.size == @needs.size
  claim result.size == @needs.size
  claim every node, answer in result {
    is_share(answer, damage[node], @needs[node], health, result[..node])
  }

  var share = List<Health>()
  for next, choices in @needs { share.push(node_share(damage[next], choices, health, share)) }

  share
}

fn node_health(damage: Health, choices: [Choice], health: [Health]) -> Health {
  claim is_health(result, damage, choices, health)

  var worst = damage
  for choice in choices { worst = worse(worst, best_of(choice, health)) }

  worst
}

fn node_share(damage: Health, choices: [Choice], health: [Health], share: [Health]) -> Health {
  claim is_share(result, damage, choices, health, share)

  var worst = damage
  for choice in choices {
    worst = worse(worst, better(best_of(choice, health), worst_of(choice, share)))
  }

  worst
}

fn best_of(choice: Choice, health: [Health]) -> Health {
  claim every level: Health {
    result.is_as_bad_as(level) == is_exhausted(choice, health, level)
  }

  var best = Health.down
  for node in choice { best = better(best, health[node]) }
  best
}

fn worst_of(choice: Choice, health: [Health]) -> Health {
  claim every level: Health {
    result.is_as_bad_as(level) == is_touched(choice, health, level)
  }

  var worst = Health.operational
  for node in choice {
    invariant worst is :operational
      or any earlier in choice { earlier < health.size and health[earlier] == worst }

    worst = worse(worst, health[node])
  }

  worst
}
