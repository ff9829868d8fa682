// Draws random histories, and takes each of their steps in both the real state and the model.
import error
import random { Rng }
import /src/bulletin { Kind }
import /src/catalog { Name, Need }
import /src/customers
import /src/feed { Item }
import /src/health { Health }
import /src/history { History }
import /src/incident { Damage, Incident, Revision }
import /src/maintenance
import /src/posts
import /src/state { State, empty_state }
import /src/sweep
import /src/window { Window }
import ./model {
  Model, ModelEntry, ModelIncident, ModelNeed, ModelWindow, component_count, customer_count, down,
  node_count, offering_of, slot_count,
}

pub const first_slot = 5
const slot_lengths = [1us, 1us, 1us, 400ms, 999_999us, 1s, 59s, 1m, 1m + 1us, 7h]

pub data Run {
  rng: Rng,
  model: Model,
  state: State = empty_state(),
  feeds: List<List<Item>> = List.filled(customer_count, List<Item>()),  // As they were last read.
}

pub fn Run.new(seed: u64) -> Run {
  var rng = random.new(seed), times: List<Moment> = [Moment.from_seconds(1_800_000_000) + 123_456us]
  for slot in 0..slot_count {
    times.push(times[slot] + slot_lengths[rng.below(slot_lengths.size)])
  }

  model = Model {
    times,
    needs: List.filled(slot_count, List.filled(node_count, List<ModelNeed>())),
    uses: List.filled(slot_count, List.filled(customer_count, List<Int>())),
  }

  Run { rng, model }
}

// Records the first links, and cuts the time into parts at that many places.
pub fn Run.set_up(edit self, cuts: Int) {
  for _ in 0..cuts { @add_cut() }

  // The last component and the last offering are left for later, when incidents have a past.
  for node in 0..component_count - 1 { @put_component(0, node) }
  for index in 0..node_count - component_count - 1 { @put_offering(0, index) }
}

// Saves enough withdrawn incidents at one time that a period is cut into parts there.
fn Run.add_cut(edit self) {
  time = @draw_time(slot_count)
  for _ in 0..sweep.ends_per_part {
    @state.incidents.insert("withdrawn-{@state.incidents.size()}", Incident {
      title: "Nothing",
      message: "Withdrawn",
      started_at: time,
      resolved_at: time,
      damage: History { first: Map() },
    })
  }
}

type Step =
  | put_customer
  | put_component
  | put_offering
  | post
  | schedule
  | schedule_short
  | cancel
  | extend

// Each mix has the steps of those before it, and more.
pub type Mix = incidents | windows | extensions

// A step is drawn by its place in this list. So a new one goes in a new mix, at the end, or the
// fixed histories would change.
fn Mix.steps(self) -> List<Step> {
  shares: List<(Mix, Step, Size)> = [
    (:incidents, :put_customer, 2),
    (:incidents, :put_component, 1),
    (:incidents, :put_offering, 1),
    (:incidents, :post, 6),
    (:windows, :put_customer, 1),
    (:windows, :put_offering, 1),
    (:windows, :schedule, 3),
    (:windows, :cancel, 1),
    (:extensions, :schedule_short, 3),
    (:extensions, :extend, 6),
  ]

  shares
    .filter(((mix, _, _)) => Int(mix) <= Int(self))
    .flat_map(((_, step, count)) => List.filled(count, step))
}

// Takes a step in both the real state and the model. If it's a post, this returns what `post` does.
pub fn Run.take_step(edit self, slot: Int, mix: Mix) -> (Int, Kind)? {
  steps = mix.steps()
  var posted: (Int, Kind)? = none
  match if slot == first_slot { Step.put_customer } else { steps[@rng.below(steps.size)] } {
    :put_customer => @put_customer(slot)
    :put_component => @put_component(slot, min(@rng.below(component_count), @model.components))
    :put_offering => @put_offering(slot, @rng.below(node_count - component_count))
    :post => posted = @post(slot)
    :schedule => @schedule(slot)
    :schedule_short => @schedule(slot, longest: 2)
    :cancel => @cancel(slot)
    :extend => @extend(slot)
  }

  @model.send_lists(slot)
  posted
}

pub fn Run.between(edit self, first: Int, last: Int) -> Int { first + @rng.below(last - first + 1) }

// Returns a time up to the start of `last_slot`, which is often at or just after a slot's start.
pub fn Run.draw_time(edit self, last_slot: Int) -> Moment {
  offset = [0us, 0us, 1us, 500ms, 30s][@rng.below(5)]
  min(@model.times[@between(0, last_slot)] + offset, @model.times[last_slot])
}

fn Run.draw_needs(edit self, count: Int) -> List<ModelNeed> {
  var needs = List<ModelNeed>()
  for _ in 0..count {
    var need = ModelNeed { is_one_enough: @rng.below(3) > 0, components: [] }
    for _ in 0..[1, 2, 2, 2, 3][@rng.below(5)] {
      need.components.push(@rng.below(@model.components))
    }

    needs.push(need)
  }

  needs
}

fn real_needs(needs: [ModelNeed]) -> List<Need> {
  needs.map(need => {
    names = need.components.map(other => Name.of("n{other}") else panic("it's a name"))
    if need.is_one_enough { Need.one_of(names) } else { Need.all_of(names) }
  })
}

// This adds the component if it's the next one.
fn Run.put_component(edit self, slot: Int, node: Int) {
  needs = @draw_needs(if @model.components == 0 { 0 } else { [0, 0, 1, 1, 2][@rng.below(5)] })
  now = @model.times[slot]
  if needs.any(need => need.components.any(other => @model.leads_to(slot, other, node))) {
    expect catalog.put_component(edit @state, now, "n{node}", real_needs(needs)) fails error.Error {
      status: 409,
      ..,
    }

    return
  }

  catalog.put_component(edit @state, now, "n{node}", real_needs(needs))
  is_new = node == @model.components
  for later in (if is_new { 0 } else { slot })..slot_count { @model.needs[later][node] = needs }
  if is_new { @model.components += 1 }
}

// This adds the offering if it's the next one.
fn Run.put_offering(edit self, slot: Int, index: Int) {
  needs = @draw_needs([0, 1, 1, 1, 1, 2, 2][@rng.below(7)])
  (node, is_new) = (component_count + index, index == @model.offerings)
  catalog.put_offering(edit @state, @model.times[slot], offering_of(node), real_needs(needs))
  for later in (if is_new { 0 } else { slot })..slot_count { @model.needs[later][node] = needs }
  if is_new { @model.offerings += 1 }
}

fn Run.put_customer(edit self, slot: Int) {
  customer = min(@rng.below(customer_count), @model.customers)
  is_new = customer == @model.customers
  from = if is_new { @between(1, slot) } else { slot }
  var nodes = List<Int>()
  for index in 0..@model.offerings {
    if @rng.below(2) == 0 { nodes.push(component_count + index) }
  }

  var sent = nodes.map(offering_of)
  @rng.shuffle(edit sent)
  since = if is_new { some(@model.times[from]) } else { none }
  _ = customers.put(edit @state, @model.times[slot], "c{customer}", sent, since)
  for later in from..slot_count { @model.uses[later][customer] = nodes }
  if is_new { @model.customers += 1 }
}

// Moves the start, the end or both. An open incident has only a start to move.
fn Run.draw_correction(edit self, edit revised: ModelIncident, slot: Int) -> Revision {
  match if revised.end > slot { 0 } else { @rng.below(3) } {
    0 => {
      revised.start = @between(1, min(revised.end, slot))
      :correction(@model.times[revised.start], none)
    }
    1 => {
      revised.end = @between(revised.start, slot)
      :correction(none, @model.times[revised.end])
    }
    else => {
      revised.start = @between(1, slot)
      revised.end = @between(revised.start, slot)
      :correction(@model.times[revised.start], @model.times[revised.end])
    }
  }
}

fn damage_of(levels: [Int]) -> Damage {
  var damage = Map<Name, Health>()
  for node, level in levels {
    if level > 0 { damage["n{node}"] = Health.all[level] }
  }

  damage
}

// Returns the incident that was posted about, and the kind of post.
fn Run.post(edit self, slot: Int) -> (Int, Kind) {
  var levels = List.filled(node_count, 0)
  for _ in 0..2 {
    levels[@rng.below(@model.components)] = [0, 1, down, down][@rng.below(4)]
  }

  (times, message) = (copy @model.times, "News {slot}")
  (now, which) = (times[slot], @rng.below(@model.incidents.size + 1))
  if which == @model.incidents.size {
    start = @between(slot - 4, slot)
    @model.incidents.push(ModelIncident {
      start,
      end: slot_count,
      earliest_start: start,
      levels: List.filled(slot_count, levels),
      message,
    })

    incident = Incident(now, "Trouble {which}", message, damage_of(levels), times[start])
    posts.open(edit @state, now, "{which}", incident)
    return (which, :opened)
  }

  var revised = ModelIncident { ..@model.incidents[which], message }
  during = @between(revised.start, slot)
  (kind, revision) = match if revised.end <= slot { 0 } else { @rng.below(7) } {
    0 | 1 => (Kind.corrected, @draw_correction(edit revised, slot))
    2 | 3 => {
      revised.end = during
      (Kind.resolved, Revision.resolution(times[during]))
    }
    4 | 5 => {
      from = if during == revised.earliest_start { 0 } else { during }
      for later in from..slot_count { revised.levels[later] = levels }
      (Kind.updated, Revision.damage(damage_of(levels), times[during]))
    }
    else => (Kind.updated, Revision.message_only)
  }

  revised.earliest_start = min(revised.earliest_start, revised.start)
  @model.incidents[which] = revised
  _ = posts.revise(edit @state, now, "{which}", revision, message)
  (which, kind)
}

fn Run.schedule(edit self, slot: Int, longest: Int = slot_count) {
  from = min(@between(slot, slot + 3), slot_count - 1)
  until = @between(from + 1, min(from + longest, slot_count))
  var components = List<Int>()
  for _ in 0..@between(1, 3) { components.push(@rng.below(@model.components)) }

  id = "w{@model.windows.size}"
  window = Window {
    title: id,
    message: "Planned",
    components: components.map(node => Name.of("n{node}") else panic("it's a name")),
    from: @model.times[from],
    until: @model.times[until],
  }

  maintenance.schedule(edit @state, @model.times[slot], id, window, 0)
  @model.windows.push(ModelWindow { from, until, components })
}

fn Run.cancel(edit self, slot: Int) {
  if @model.windows.is_empty() { return }

  (now, which) = (@model.times[slot], @rng.below(@model.windows.size))
  if @model.windows[which].has_ended(slot) {
    expect maintenance.cancel(edit @state, now, "w{which}", "Off") fails error.Error {
      status: 409,
      ..,
    }

    return
  }

  _ = maintenance.cancel(edit @state, now, "w{which}", "Off")
  @model.windows[which].is_cancelled = true
  until = @model.windows[which].until
  for edit entries in @model.windows[which].entries {
    if not entries.is_empty() {
      entries.push(ModelEntry { slot, kind: :maintenance_cancelled, nodes: [], until })
    }
  }
}

// Those whom it newly affects are left to `send_lists`.
fn Run.extend(edit self, slot: Int) {
  if @model.windows.is_empty() { return }

  (now, which) = (@model.times[slot], @rng.below(@model.windows.size))
  (was, id) = (@model.windows[which].until, "w{which}")
  until = min(@between(max(was, slot) - 1, max(was, slot) + 5), slot_count)
  end = @model.times[until]
  if @model.windows[which].is_cancelled or @model.times[was] + 1h <= now {
    expect maintenance.extend(edit @state, now, id, end, "Longer") fails error.Error {
      status: 409,
      ..,
    }

    return
  }

  if until <= was or until <= slot {
    expect maintenance.extend(edit @state, now, id, end, "Longer") fails error.Error {
      status: 400,
      ..,
    }

    return
  }

  _ = maintenance.extend(edit @state, now, id, end, "Longer")
  @model.windows[which].until = until
  for customer in 0..@model.customers {
    nodes = @model.list_for(slot, which, customer)
    edit entries = @model.windows[which].entries[customer]
    if not entries.is_empty() {
      entries.push(ModelEntry { slot, kind: :maintenance_extended, nodes, until })
    }
  }
}
