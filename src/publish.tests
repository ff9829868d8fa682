// This runs random histories on the real state and on a model, and compares all that customers see
// after each step. The model has a row for every minute, and calls none of the real code.
import error
import random { Rng }
import ./access
import ./catalog { Name, Need }
import ./downtime
import ./feed { Entry }
import ./health { Health }
import ./incident { Damage, Incident, Revision }
import ./posts
import ./state { empty_state }
import ./status

const component_count = 4
const node_count = 7  // The nodes after the components are products.
const customer_count = 3
const first_minute = 5
const minute_count = 30
const down = 2  // A level is 0 if operational, and 1 if slow.

data ModelNeed { is_one_enough: Bool, components: List<Int> }

// `levels` is by minute, and then by node.
data ModelIncident { start: Int, end: Int, levels: List<List<Int>> }

data Model {
  needs: List<List<List<ModelNeed>>>,  // By minute and node.
  uses: List<List<List<Int>>>,         // By minute and customer.
  incidents: List<ModelIncident> = [],
  customers: Int = 0,
}

fn ModelIncident.level(self, minute: Int, node: Int) -> Int {
  if @start <= minute < @end { @levels[minute][node] } else { 0 }
}

fn Model.is_bad(self, minute: Int, node: Int, level: Int) -> Bool {
  @incidents.any(each => each.level(minute, node) >= level)
    or @needs[minute][node].any(need => @is_unmet(minute, need, level))
}

fn Model.is_unmet(self, minute: Int, need: ModelNeed, level: Int) -> Bool {
  working = need.components.count(other => not @is_bad(minute, other, level))
  if need.is_one_enough { working == 0 } else { working < need.components.size }
}

// Whether a chain of unmet needs leads from the node to something that the incident names.
fn Model.is_to_blame(self, which: Int, minute: Int, node: Int, level: Int) -> Bool {
  @incidents[which].level(minute, node) >= level or @needs[minute][node].any(need => {
    @is_unmet(minute, need, level)
      and need.components.any(other => @is_to_blame(which, minute, other, level))
  })
}

fn Model.affected(self, which: Int, minute: Int, customer: Int) -> List<(Text, Int)> {
  @uses[minute][customer].filter_map(node => {
    level = [1, down].count(each => @is_to_blame(which, minute, node, each))
    if level > 0 { ("n{node}", Int(level)) } else { none }
  })
}

fn Model.leads_to(self, minute: Int, node: Int, goal: Int) -> Bool {
  node == goal
    or @needs[minute][node].any(
      need => need.components.any(other => @leads_to(minute, other, goal))
    )
}

fn time_of(minute: Int) -> Moment { Moment.from_seconds(60 * minute) }

fn offering_of(node: Int) -> Offering { Offering { product: "n{node}", region: "eu" } }

fn damage_of(levels: [Int]) -> Damage {
  var damage = Map<Name, Health>()
  for node, level in levels {
    if level > 0 { damage["n{node}"] = Health.all[level] }
  }

  damage
}

type Run {
  rng: Rng,
  model: Model,
  state: State = empty_state(),
  feeds: List<List<Entry>> = List.filled(customer_count, List<Entry>()),  // As they were last read.
}

fn Run.relink(edit self, minute: Int, node: Int) {
  var needs = List<ModelNeed>()
  for _ in 0..@rng.below(2) + (if node < component_count { 0 } else { 1 }) {
    components = [@rng.below(component_count), @rng.below(component_count)]
    needs.push(ModelNeed {
      is_one_enough: @rng.below(3) > 0,
      components: components.map(n => Int(n)),
    })
  }

  sent = needs.map(need => {
    names = need.components.map(other => Name.of("n{other}") else panic("it's a name"))
    if need.is_one_enough { Need.one_of(names) } else { Need.all_of(names) }
  })

  now = time_of(minute)
  if node >= component_count {
    catalog.put_offering(edit @state, now, offering_of(node), sent)
  } else if needs.any(need => need.components.any(other => @model.leads_to(minute, other, node))) {
    expect catalog.put_component(edit @state, now, "n{node}", sent) fails error.Error {
      status: 409,
      ..,
    }

    return
  } else {
    catalog.put_component(edit @state, now, "n{node}", sent)
  }

  for later in minute..minute_count { @model.needs[later][node] = needs }
}

fn Run.put_customer(edit self, minute: Int) {
  customer = min(@rng.below(customer_count), @model.customers)
  is_new = customer == @model.customers
  from = if is_new { @between(1, minute) } else { minute }
  var nodes = List<Int>()
  for node in component_count..node_count {
    if @rng.below(2) == 0 { nodes.push(node) }
  }

  since = if is_new { some(time_of(from)) } else { none }
  _ = customers.put(edit @state, time_of(minute), "c{customer}", nodes.map(offering_of), since)
  for later in from..minute_count { @model.uses[later][customer] = nodes }
  if is_new { @model.customers += 1 }
}

fn Run.between(edit self, first: Int, last: Int) -> Int { first + @rng.below(last - first + 1) }

// Returns the incident that was posted about, and the kind of post.
fn Run.post(edit self, minute: Int) -> (Int, Kind) {
  var levels = List.filled(node_count, 0)
  for _ in 0..2 {
    levels[@rng.below(component_count)] = [0, 1, down, down][@rng.below(4)]
  }

  (now, which) = (time_of(minute), @rng.below(@model.incidents.size + 1))
  if which == @model.incidents.size {
    start = @between(minute - 4, minute)
    @model.incidents.push(ModelIncident {
      start,
      end: minute_count,
      levels: List.filled(minute_count, levels),
    })

    posts.open(
      edit @state,
      now,
      "{which}",
      Incident(now, "Trouble", "Looking", damage_of(levels), time_of(start)),
    )
    return (which, :opened)
  }

  var revised = copy @model.incidents[which]
  during = @between(revised.start, minute)
  (kind, revision) = match if revised.end <= minute { 0 } else { @rng.below(4) } {
    0 => {
      revised.start = @between(1, min(revised.end, minute))
      (Kind.corrected, Revision.new_start(time_of(revised.start)))
    }
    1 => {
      revised.end = during
      (Kind.resolved, Revision.resolution(time_of(during)))
    }
    2 => {
      from = if during == revised.start { 0 } else { during }
      for later in from..minute_count { revised.levels[later] = levels }
      (Kind.updated, Revision.damage(damage_of(levels), time_of(during)))
    }
    else => (Kind.updated, Revision.message_only)
  }

  @model.incidents[which] = revised
  _ = posts.revise(edit @state, now, "{which}", revision, "News")
  (which, kind)
}

fn Run.check_status_and_downtime(self, minute: Int, customer: Int, stored: Customer) {
  shown = status.of(@state, stored, time_of(minute))
  levels = @model.uses[minute][customer].map(
    node => Int([1, down].count(level => @model.is_bad(minute, node, level)))
  )
  expect shown.products.map(product => Int(product.status)) == levels
  expect Int(shown.status) == (levels.max() else 0)

  var total = 0, by_product = Map<Text, Int>()
  for past in 0..minute {
    nodes = @model.uses[past][customer].filter(node => @model.is_bad(past, node, down))
    if not nodes.is_empty() { total += 1 }
    for node in nodes { by_product.increment("n{node}") }
  }

  counted = downtime.of(@state, stored, Span { from: time_of(0), until: time_of(minute) })
  expect counted.seconds == 60 * total and counted.minutes == total
  expect Map.of(
    counted.products.filter(each => each.seconds > 0),
    each => (each.product, each.minutes),
  ) == by_product
}

fn Run.check_feed(edit self, minute: Int, customer: Int, stored: Customer, posted: (Int, Kind)?) {
  seen = copy @feeds[customer]
  entries = feed.page(@state, access.fake_account("c{customer}", stored), 0, 200).entries
  expect entries.first_items(seen.size) == seen

  for which, modeled in @model.incidents {
    affected = @model.affected(which, minute, customer)
    post_kind = if posted is some((about, kind)) and about == which { some(kind) } else { none }
    is_due = if seen.last_where(entry => entry.incident == "{which}") is some(last) {
      post_kind is not none or affected_in(last) != affected
    } else {
      List
        .filled_by(minute + 1, past => @model.affected(which, past, customer))
        .any(each => not each.is_empty())
    }

    added = entries[seen.size..].filter(entry => entry.incident == "{which}")
    expect added.size == if is_due { 1 } else { 0 }
    for entry in added {
      expect entry.kind == (post_kind else :impact_changed) and affected_in(entry) == affected
      expect entry.started_at == time_of(modeled.start)
      expect (entry.resolved_at else time_of(minute_count)) == time_of(modeled.end)
    }
  }

  @feeds[customer] = entries
}

fn affected_in(entry: Entry) -> List<(Text, Int)> {
  entry.affected.map(each => (each.product, Int(each.status)))
}

test "statuses, totals and feeds agree with a minute-by-minute model" (seed: u64) {
  model = Model {
    needs: List.filled(minute_count, List.filled(node_count, List<ModelNeed>())),
    uses: List.filled(minute_count, List.filled(customer_count, List<Int>())),
  }

  var run = Run { rng: random.new(seed), model }
  for node in 0..component_count {
    catalog.put_component(edit run.state, time_of(0), "n{node}", [])
  }

  for node in 0..node_count { run.relink(0, node) }

  for minute in first_minute..minute_count {
    var posted: (Int, Kind)? = none
    match if minute == first_minute { 0 } else { run.rng.below(6) } {
      0 => run.put_customer(minute)
      1 => {
        node = run.rng.below(node_count)
        run.relink(minute, node)
      }
      else => posted = run.post(minute)
    }

    for customer in 0..run.model.customers {
      stored = run.state.customers.get("c{customer}") else panic("it was added")
      run.check_status_and_downtime(minute, customer, stored)
      run.check_feed(minute, customer, stored, posted)
    }
  }
}
