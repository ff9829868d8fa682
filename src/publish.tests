// This runs random histories on the real state and on a model, and compares all that customers see
// after each step. The model cuts time into slots of uneven length, and has a row for every one.
// It calls none of the real code.
import error
import random { Rng }
import ./access { Account }
import ./catalog { Name, Need }
import ./downtime
import ./feed { Entry, Item }
import ./health { Health }
import ./history { History }
import ./incident { Damage, Incident, Revision }
import ./maintenance
import ./notice
import ./paging { PageSize }
import ./posts
import ./state { empty_state }
import ./statement { Outage, ProductUptime }
import ./status
import ./timeline
import ./window { Window }
import ./customers

const component_count = 5
const node_count = 9  // The nodes after the components are two products, each in two regions.
const customer_count = 3
const first_slot = 5
const slot_count = 30
const slot_lengths = [1us, 1us, 1us, 400ms, 999_999us, 1s, 59s, 1m, 1m + 1us, 7h]
const down = 2  // A level is 0 if operational, and 1 if slow.

data ModelNeed { is_one_enough: Bool, components: List<Int> }

data ModelIncident {
  start: Int,
  end: Int,
  earliest_start: Int,
  levels: List<List<Int>>,  // By slot and node.
  message: Text,
}

data ModelEntry { slot: Int, kind: notice.Kind, nodes: List<Int>, until: Int }

data ModelWindow {
  from: Int,
  until: Int,
  components: List<Int>,
  is_cancelled: Bool = false,
  // By customer.
  entries: List<List<ModelEntry>> = List.filled(customer_count, List<ModelEntry>()),
}

data Model {
  times: List<Moment>,                 // When each slot begins, and when the last one ends.
  needs: List<List<List<ModelNeed>>>,  // By slot and node.
  uses: List<List<List<Int>>>,         // By slot and customer.
  incidents: List<ModelIncident> = [],
  windows: List<ModelWindow> = [],
  // How many of each have been recorded so far.
  components: Int = 0,
  offerings: Int = 0,
  customers: Int = 0,
}

fn ModelIncident.level(self, slot: Int, node: Int) -> Int {
  if @start <= slot < @end { @levels[slot][node] } else { 0 }
}

fn Model.is_bad(self, slot: Int, node: Int, level: Int) -> Bool {
  @incidents.any(each => each.level(slot, node) >= level)
    or @needs[slot][node].any(need => @is_unmet(slot, need, level))
}

fn Model.is_unmet(self, slot: Int, need: ModelNeed, level: Int) -> Bool {
  working = need.components.count(other => not @is_bad(slot, other, level))
  if need.is_one_enough { working == 0 } else { working < need.components.size }
}

// Whether a chain of unmet needs leads from the node to something that the incident names.
fn Model.is_to_blame(self, which: Int, slot: Int, node: Int, level: Int) -> Bool {
  @incidents[which].level(slot, node) >= level or @needs[slot][node].any(need => {
    need.components.any(other => @is_to_blame(which, slot, other, level))
      and @is_unmet(slot, need, level)
  })
}

// How badly the incident affects a customer through one offering.
fn Model.effect(self, which: Int, slot: Int, customer: Int, node: Int) -> Int {
  if not @uses[slot][customer].has(node) or not @is_to_blame(which, slot, node, 1) { return 0 }
  if @is_to_blame(which, slot, node, down) { down } else { 1 }
}

fn Model.affected(self, which: Int, slot: Int, customer: Int) -> List<(Text, Int)> {
  @uses[slot][customer].filter_map(node => {
    level = @effect(which, slot, customer, node)
    if level > 0 { (label_of(node), level) } else { none }
  })
}

// The start, offering, level and end of each run of slots in which the effect stays the same.
fn Model.phases(self, which: Int, now: Int, customer: Int) -> List<(Moment, Text, Int, Moment?)> {
  var phases = List<(Moment, Text, Int, Moment?)>()
  for node in component_count..node_count {
    levels = List.filled_by(now + 1, slot => @effect(which, slot, customer, node))
    for from, level in levels {
      if level == 0 or (from > 0 and levels[from - 1] == level) { continue }
      length = levels[from..].find_where(later => later != level)
      phases.push((@times[from], label_of(node), level, length.map(slots => @times[from + slots])))
    }
  }

  phases.sorted_by(phase => phase.0)
}

// The incident's title, latest message, start and end.
fn Model.details(self, which: Int) -> (Text, Text, Moment, Moment?) {
  incident = @incidents[which]
  resolved_at = if incident.end < slot_count { some(@times[incident.end]) } else { none }
  ("Trouble {which}", incident.message, @times[incident.start], resolved_at)
}

fn Model.leads_to(self, slot: Int, node: Int, goal: Int) -> Bool {
  node == goal
    or @needs[slot][node].any(need => need.components.any(other => @leads_to(slot, other, goal)))
}

fn ModelWindow.has_ended(self, slot: Int) -> Bool { @is_cancelled or @until <= slot }

fn Model.would_fail(self, slot: Int, node: Int, failed: [Int]) -> Bool {
  failed.has(node) or @needs[slot][node].any(need => {
    lost = need.components.count(other => @would_fail(slot, other, failed))
    if need.is_one_enough { lost == need.components.size } else { lost > 0 }
  })
}

fn Model.list_for(self, slot: Int, which: Int, customer: Int) -> List<Int> {
  @uses[slot][customer].filter(node => @would_fail(slot, node, @windows[which].components))
}

// Gives an entry to each customer whose list for a window isn't the one that they last got.
fn Model.send_lists(edit self, slot: Int) {
  for which in 0..@windows.size {
    if @windows[which].has_ended(slot) { continue }

    for customer in 0..@customers {
      (nodes, until) = (@list_for(slot, which, customer), @windows[which].until)
      edit entries = @windows[which].entries[customer]
      if nodes == (entries.last()?.nodes else []) { continue }

      kind: notice.Kind = if entries.is_empty() {
        :maintenance_announced
      } else {
        :maintenance_changed
      }

      entries.push(ModelEntry { slot, kind, nodes, until })
    }
  }
}

fn Model.is_planned(self, slot: Int, customer: Int, node: Int) -> Bool {
  @windows.any(window => {
    latest = window.entries[customer].last_where(entry => entry.slot <= slot)
    latest is some(entry) and window.from <= slot < entry.until and entry.nodes.has(node)
  })
}

// Returns none if the customer didn't use the offering in the period.
fn Model.uptime(self, period: Span, customer: Int, node: Int) -> ProductUptime? {
  var used = 0, planned_micros = 0, unplanned_micros = 0, outages = List<Outage>()
  for slot in 0..slot_count {
    (from, until) = (max(@times[slot], period.from), min(@times[slot + 1], period.until))
    if until <= from or not @uses[slot][customer].has(node) { continue }

    length = (until - from).micros()
    used += length
    if not @is_bad(slot, node, down) { continue }

    planned = @is_planned(slot, customer, node)
    if planned { planned_micros += length } else { unplanned_micros += length }
    if outages.last()?.until != from or outages.last()?.planned != planned {
      outages.push(Outage { from, until, planned, incidents: [] })
    }

    edit outage = outages[outages.size - 1]
    outage.until = until
    for which in 0..@incidents.size {
      if @effect(which, slot, customer, node) == down {
        _ = outage.incidents.push_unique(Frozen.of(statement.Cause {
          id: "{which}",
          title: "Trouble {which}",
        }))
      }
    }

    outage.incidents.sort_by(cause => cause.id[..])
  }

  if used == 0 { return none }

  thousandths = 100_000 - (100_000 * unplanned_micros).ceil_div(used)
  ProductUptime {
    product: offering_of(node).product,
    region: offering_of(node).region,
    used_seconds: used / 1_000_000,
    planned_seconds: planned_micros / 1_000_000,
    unplanned_seconds: unplanned_micros / 1_000_000,
    uptime: (F64(thousandths) / 1_000.0).to_fixed(3),
    outages,
  }
}

fn offering_of(node: Int) -> Offering {
  index = node - component_count
  Offering { product: "p{index / 2}", region: "r{index % 2}" }
}

fn label_of(node: Int) -> Text { "{offering_of(node).product}/{offering_of(node).region}" }

fn damage_of(levels: [Int]) -> Damage {
  var damage = Map<Name, Health>()
  for node, level in levels {
    if level > 0 { damage["n{node}"] = Health.all[level] }
  }

  damage
}

type Run {
  rng: Rng,
  model: Model,
  state: State = empty_state(),
  feeds: List<List<Item>> = List.filled(customer_count, List<Item>()),  // As they were last read.
}

fn Run.between(edit self, first: Int, last: Int) -> Int { first + @rng.below(last - first + 1) }

fn Run.draw_needs(edit self, count: Int) -> List<ModelNeed> {
  var needs = List<ModelNeed>()
  for _ in 0..count {
    var need = ModelNeed { is_one_enough: @rng.below(3) > 0, components: [] }
    for _ in 0..[1, 2, 2, 2, 3][@rng.below(5)] {
      need.components.push(@rng.below(@model.components))
    }

    needs.push(need)
  }

  needs
}

fn real_needs(needs: [ModelNeed]) -> List<Need> {
  needs.map(need => {
    names = need.components.map(other => Name.of("n{other}") else panic("it's a name"))
    if need.is_one_enough { Need.one_of(names) } else { Need.all_of(names) }
  })
}

// This adds the component if it's the next one.
fn Run.put_component(edit self, slot: Int, node: Int) {
  needs = @draw_needs(if @model.components == 0 { 0 } else { [0, 0, 1, 1, 2][@rng.below(5)] })
  now = @model.times[slot]
  if needs.any(need => need.components.any(other => @model.leads_to(slot, other, node))) {
    expect catalog.put_component(edit @state, now, "n{node}", real_needs(needs)) fails error.Error {
      status: 409,
      ..,
    }

    return
  }

  catalog.put_component(edit @state, now, "n{node}", real_needs(needs))
  is_new = node == @model.components
  for later in (if is_new { 0 } else { slot })..slot_count { @model.needs[later][node] = needs }
  if is_new { @model.components += 1 }
}

// This adds the offering if it's the next one.
fn Run.put_offering(edit self, slot: Int, index: Int) {
  needs = @draw_needs([0, 1, 1, 1, 1, 2, 2][@rng.below(7)])
  (node, is_new) = (component_count + index, index == @model.offerings)
  catalog.put_offering(edit @state, @model.times[slot], offering_of(node), real_needs(needs))
  for later in (if is_new { 0 } else { slot })..slot_count { @model.needs[later][node] = needs }
  if is_new { @model.offerings += 1 }
}

fn Run.put_customer(edit self, slot: Int) {
  customer = min(@rng.below(customer_count), @model.customers)
  is_new = customer == @model.customers
  from = if is_new { @between(1, slot) } else { slot }
  var nodes = List<Int>()
  for index in 0..@model.offerings {
    if @rng.below(2) == 0 { nodes.push(component_count + index) }
  }

  var sent = nodes.map(offering_of)
  @rng.shuffle(edit sent)
  since = if is_new { some(@model.times[from]) } else { none }
  _ = customers.put(edit @state, @model.times[slot], "c{customer}", sent, since)
  for later in from..slot_count { @model.uses[later][customer] = nodes }
  if is_new { @model.customers += 1 }
}

// Moves the start, the end or both. An open incident has only a start to move.
fn Run.draw_correction(edit self, edit revised: ModelIncident, slot: Int) -> Revision {
  match if revised.end > slot { 0 } else { @rng.below(3) } {
    0 => {
      revised.start = @between(1, min(revised.end, slot))
      :correction(@model.times[revised.start], none)
    }
    1 => {
      revised.end = @between(revised.start, slot)
      :correction(none, @model.times[revised.end])
    }
    else => {
      revised.start = @between(1, slot)
      revised.end = @between(revised.start, slot)
      :correction(@model.times[revised.start], @model.times[revised.end])
    }
  }
}

// Returns the incident that was posted about, and the kind of post.
fn Run.post(edit self, slot: Int) -> (Int, Kind) {
  var levels = List.filled(node_count, 0)
  for _ in 0..2 {
    levels[@rng.below(@model.components)] = [0, 1, down, down][@rng.below(4)]
  }

  (times, message) = (copy @model.times, "News {slot}")
  (now, which) = (times[slot], @rng.below(@model.incidents.size + 1))
  if which == @model.incidents.size {
    start = @between(slot - 4, slot)
    @model.incidents.push(ModelIncident {
      start,
      end: slot_count,
      earliest_start: start,
      levels: List.filled(slot_count, levels),
      message,
    })

    incident = Incident(now, "Trouble {which}", message, damage_of(levels), times[start])
    posts.open(edit @state, now, "{which}", incident)
    return (which, :opened)
  }

  var revised = ModelIncident { ..@model.incidents[which], message }
  during = @between(revised.start, slot)
  (kind, revision) = match if revised.end <= slot { 0 } else { @rng.below(7) } {
    0 | 1 => (Kind.corrected, @draw_correction(edit revised, slot))
    2 | 3 => {
      revised.end = during
      (Kind.resolved, Revision.resolution(times[during]))
    }
    4 | 5 => {
      from = if during == revised.earliest_start { 0 } else { during }
      for later in from..slot_count { revised.levels[later] = levels }
      (Kind.updated, Revision.damage(damage_of(levels), times[during]))
    }
    else => (Kind.updated, Revision.message_only)
  }

  revised.earliest_start = min(revised.earliest_start, revised.start)
  @model.incidents[which] = revised
  _ = posts.revise(edit @state, now, "{which}", revision, message)
  (which, kind)
}

fn Run.schedule(edit self, slot: Int, longest: Int = slot_count) {
  from = min(@between(slot, slot + 3), slot_count - 1)
  until = @between(from + 1, min(from + longest, slot_count))
  var components = List<Int>()
  for _ in 0..@between(1, 3) { components.push(@rng.below(@model.components)) }

  id = "w{@model.windows.size}"
  window = Window {
    title: id,
    message: "Planned",
    components: components.map(node => Name.of("n{node}") else panic("it's a name")),
    from: @model.times[from],
    until: @model.times[until],
  }

  maintenance.schedule(edit @state, @model.times[slot], id, window, 0)
  @model.windows.push(ModelWindow { from, until, components })
}

fn Run.cancel(edit self, slot: Int) {
  if @model.windows.is_empty() { return }

  (now, which) = (@model.times[slot], @rng.below(@model.windows.size))
  if @model.windows[which].has_ended(slot) {
    expect maintenance.cancel(edit @state, now, "w{which}", "Off") fails error.Error {
      status: 409,
      ..,
    }

    return
  }

  _ = maintenance.cancel(edit @state, now, "w{which}", "Off")
  @model.windows[which].is_cancelled = true
  until = @model.windows[which].until
  for edit entries in @model.windows[which].entries {
    if not entries.is_empty() {
      entries.push(ModelEntry { slot, kind: :maintenance_cancelled, nodes: [], until })
    }
  }
}

// Those whom it newly affects are left to `send_lists`.
fn Run.extend(edit self, slot: Int) {
  if @model.windows.is_empty() { return }

  (now, which) = (@model.times[slot], @rng.below(@model.windows.size))
  (was, id) = (@model.windows[which].until, "w{which}")
  until = min(@between(max(was, slot) - 1, max(was, slot) + 5), slot_count)
  end = @model.times[until]
  if @model.windows[which].is_cancelled or @model.times[was] + 1h <= now {
    expect maintenance.extend(edit @state, now, id, end, "Longer") fails error.Error {
      status: 409,
      ..,
    }

    return
  }

  if until <= was or until <= slot {
    expect maintenance.extend(edit @state, now, id, end, "Longer") fails error.Error {
      status: 400,
      ..,
    }

    return
  }

  _ = maintenance.extend(edit @state, now, id, end, "Longer")
  @model.windows[which].until = until
  for customer in 0..@model.customers {
    nodes = @model.list_for(slot, which, customer)
    edit entries = @model.windows[which].entries[customer]
    if not entries.is_empty() {
      entries.push(ModelEntry { slot, kind: :maintenance_extended, nodes, until })
    }
  }
}

// `check_feed` has just read the feed.
fn Run.check_notices(self, customer: Int) {
  expect @feeds[customer].map(item => item.id()).is_sorted()
  for which, window in @model.windows {
    sent = @feeds[customer].filter_map(item => {
      if item is :maintenance(entry) and entry.maintenance == "w{which}" {
        copy entry
      } else {
        none
      }
    })

    expect sent.size == window.entries[customer].size
    for i, modeled in window.entries[customer] {
      expect sent[i] == notice.Entry {
        id: sent[i].id,
        kind: modeled.kind,
        posted_at: @model.times[modeled.slot],
        maintenance: "w{which}",
        title: "w{which}",
        message: match modeled.kind {
          :maintenance_cancelled => "Off"
          :maintenance_extended => "Longer"
          else => "Planned"
        },
        from: @model.times[window.from],
        until: @model.times[modeled.until],
        affected: modeled.nodes.map(offering_of),
      }
    }
  }
}

fn Run.check_status(self, slot: Int, customer: Int, account: Account) {
  shown = status.of(@state.records(), account.customer, @model.times[slot])
  expected = @model.uses[slot][customer].map(node => {
    level = Int([1, down].count(each => @model.is_bad(slot, node, each)))
    var causes = List<Text>()
    for which in 0..@model.incidents.size {
      if @model.effect(which, slot, customer, node) > 0 { causes.push("{which}") }
    }

    (label_of(node), level, causes.sorted())
  })

  expect shown.products.map(
    each => ("{each.product}/{each.region}", Int(each.status), copy each.incidents)
  ) == expected
  expect Int(shown.status) == (expected.map(each => each.1).max() else 0)
}

// Returns a time up to the start of `last_slot`, which is often at or just after a slot's start.
fn Run.draw_time(edit self, last_slot: Int) -> Moment {
  offset = [0us, 0us, 1us, 500ms, 30s][@rng.below(5)]
  min(@model.times[@between(0, last_slot)] + offset, @model.times[last_slot])
}

fn Run.check_downtime(self, period: Span, customer: Int, account: Account) {
  var total = 0, by_offering = Map<Text, Int>()
  for slot in 0..slot_count {
    (from, until) =
      (max(@model.times[slot], period.from), min(@model.times[slot + 1], period.until))
    if until <= from { continue }

    var is_any_down = false
    for node in @model.uses[slot][customer] {
      is_down = @model.is_bad(slot, node, down)
      by_offering.get_or_insert(label_of(node), 0) += if is_down {
        (until - from).micros()
      } else {
        0
      }

      is_any_down = is_any_down or is_down
    }

    if is_any_down { total += (until - from).micros() }
  }

  counted = downtime.of(@state.records(), account.customer, period)
  expect (counted.seconds, counted.minutes) == (total / 1_000_000, total / 60_000_000)
  expect counted.products.map(each => ("{each.product}/{each.region}", each.seconds, each.minutes))
    == by_offering
      .map((label, micros) => (copy label, micros / 1_000_000, micros / 60_000_000))
      .sorted()
}

fn Run.check_statement(self, period: Span, customer: Int, account: Account) {
  nodes = List.filled_by(node_count - component_count, i => component_count + i)
  expect statement.products(@state, account, period)
    == nodes.filter_map(node => @model.uptime(period, customer, node))
}

// Reads on from the last entry that was seen, in small pages.
fn Run.new_entries(edit self, seen: [Item], account: Account) -> List<Item> {
  var added = List<Item>(), after = seen.last()?.id() else 0
  loop {
    limit = PageSize(@between(1, 2))
    page = feed.page(@state, account, after, limit)
    expect added.is_empty() or not page.entries.is_empty()
    added.extend(page.entries)
    if not page.has_more { return added }
    after = added.last()?.id() else panic("a page that has more is full")
  }
}

fn Run.check_feed(edit self, slot: Int, customer: Int, account: Account, posted: (Int, Kind)?) {
  seen = copy @feeds[customer]
  added = @new_entries(seen, account)
  @feeds[customer] = feed.page(@state, account, 0, 200).entries
  expect @feeds[customer] == seen + added

  for which in 0..@model.incidents.size {
    affected = @model.affected(which, slot, customer)
    post_kind = if posted is some((about, kind)) and about == which { some(kind) } else { none }
    last = feed.incident_entries(seen).last_where(entry => entry.incident == "{which}")
    is_due = if last is some(entry) {
      post_kind is not none or affected_in(entry) != affected
    } else {
      not @model.phases(which, slot, customer).is_empty()
    }

    about_it = feed.incident_entries(added).filter(entry => entry.incident == "{which}")
    expect about_it.size == if is_due { 1 } else { 0 }
    for entry in about_it {
      expect entry.kind == (post_kind else :impact_changed) and affected_in(entry) == affected
      expect (entry.title, entry.message, entry.started_at, entry.resolved_at)
        == @model.details(which)
      expect entry.posted_at == @model.times[slot]
    }
  }
}

// `check_feed` has just checked which incidents the customer has been shown.
fn Run.check_timelines(self, slot: Int, customer: Int, account: Account) {
  (now, entries) = (@model.times[slot], feed.incident_entries(@feeds[customer]))
  for which in 0..@model.incidents.size {
    if not entries.any(entry => entry.incident == "{which}") {
      expect timeline.of(@state, account, "{which}", now) fails error.Error { status: 404, .. }
      continue
    }

    // Phases that start together may come in any order.
    course = timeline.of(@state, account, "{which}", now)
    sent = course.affected.map(
      each => (each.from, "{each.product}/{each.region}", Int(each.status), each.until)
    )
    expect sent.map(each => each.0).is_sorted()
    expect sent.sorted_by(each => (each.0, each.1[..])) == @model.phases(which, slot, customer)
    expect (course.title, course.message, course.started_at, course.resolved_at)
      == @model.details(which)
  }
}

fn affected_in(entry: Entry) -> List<(Text, Int)> {
  entry.affected.map(each => ("{each.product}/{each.region}", Int(each.status)))
}

fn Run.new(seed: u64) -> Run {
  var rng = random.new(seed), times: List<Moment> = [Moment.from_seconds(1_800_000_000) + 123_456us]
  for slot in 0..slot_count {
    times.push(times[slot] + slot_lengths[rng.below(slot_lengths.size)])
  }

  model = Model {
    times,
    needs: List.filled(slot_count, List.filled(node_count, List<ModelNeed>())),
    uses: List.filled(slot_count, List.filled(customer_count, List<Int>())),
  }

  Run { rng, model }
}

// Saves enough withdrawn incidents at one time that a window is cut into parts there.
fn Run.add_cut(edit self) {
  time = @draw_time(slot_count)
  for _ in 0..sweep.ends_per_part {
    @state.incidents.insert("withdrawn-{@state.incidents.size()}", Incident {
      title: "Nothing",
      message: "Withdrawn",
      started_at: time,
      resolved_at: time,
      damage: History { first: Map() },
    })
  }
}

type Step =
  | put_customer
  | put_component
  | put_offering
  | post
  | schedule
  | schedule_short
  | cancel
  | extend

// Each mix has the steps of those before it, and more.
type Mix = incidents | windows | extensions

// A step is drawn by its place in this list. So a new one goes in a new mix, at the end, or the
// fixed histories would change.
fn Mix.steps(self) -> List<Step> {
  shares: List<(Mix, Step, Size)> = [
    (:incidents, :put_customer, 2),
    (:incidents, :put_component, 1),
    (:incidents, :put_offering, 1),
    (:incidents, :post, 6),
    (:windows, :put_customer, 1),
    (:windows, :put_offering, 1),
    (:windows, :schedule, 3),
    (:windows, :cancel, 1),
    (:extensions, :schedule_short, 3),
    (:extensions, :extend, 6),
  ]

  shares
    .filter(((mix, _, _)) => Int(mix) <= Int(self))
    .flat_map(((_, step, count)) => List.filled(count, step))
}

// Takes a step in both the real state and the model. If it's a post, this returns what `post` does.
fn Run.take_step(edit self, slot: Int, mix: Mix) -> (Int, Kind)? {
  steps = mix.steps()
  var posted: (Int, Kind)? = none
  match if slot == first_slot { Step.put_customer } else { steps[@rng.below(steps.size)] } {
    :put_customer => @put_customer(slot)
    :put_component => @put_component(slot, min(@rng.below(component_count), @model.components))
    :put_offering => @put_offering(slot, @rng.below(node_count - component_count))
    :post => posted = @post(slot)
    :schedule => @schedule(slot)
    :schedule_short => @schedule(slot, longest: 2)
    :cancel => @cancel(slot)
    :extend => @extend(slot)
  }

  @model.send_lists(slot)
  posted
}

// Records the first links, and cuts the time into parts at that many places.
fn Run.set_up(edit self, cuts: Int) {
  for _ in 0..cuts { @add_cut() }

  // The last component and the last offering are left for later, when incidents have a past.
  for node in 0..component_count - 1 { @put_component(0, node) }
  for index in 0..node_count - component_count - 1 { @put_offering(0, index) }
}

// This draws pages and periods from the run's own numbers, so another draw here would change the
// fixed histories.
fn Run.check_customer(edit self, slot: Int, customer: Int, posted: (Int, Kind)?) {
  stored = @state.customers.get("c{customer}") else panic("it was added")
  account = access.fake_account("c{customer}", stored)
  @check_status(slot, customer, account)
  @check_feed(slot, customer, account, posted)
  @check_notices(customer)
  @check_timelines(slot, customer, account)

  (one, other) = (@draw_time(slot), @draw_time(slot))
  for period in [
    Span { from: min(one, other), until: max(one, other) },
    Span { from: @model.times[0], until: @model.times[slot] },
  ] {
    @check_downtime(period, customer, account)
    @check_statement(period, customer, account)
  }
}

fn compare_one_history(seed: u64, cuts: Int = 0, mix: Mix = :incidents) {
  var run = Run(seed)
  run.set_up(cuts)
  for slot in first_slot..slot_count {
    posted = run.take_step(slot, mix)
    for customer in 0..run.model.customers { run.check_customer(slot, customer, posted) }
  }
}

// A quick run gives a slow test only a few generated inputs, but makes every choice of an `each`.
test "all that customers see agrees with the model, in 1,500 fixed histories" {
  compare_one_history(u64(each(0..1_500)))
}

test "all that customers see agrees with the model, in 100 histories that are cut into parts" {
  compare_one_history(u64(each(1_500..1_600)), cuts: 8)
}

test "all that customers see agrees with the model, in 1,000 fixed histories with windows" {
  seed = each(1_600..2_600)
  compare_one_history(u64(seed), cuts: if seed % 50 == 0 { 8 } else { 0 }, mix: :windows)
}

test "all that customers see agrees with the model, in 1,000 fixed histories with extensions" {
  compare_one_history(u64(each(2_600..3_600)), mix: :extensions)
}

test "all that customers see agrees with the model, in new histories" (seed: u64) {
  for mix in Mix.all { compare_one_history(seed, mix: mix) }
}
