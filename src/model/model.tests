// A slow, plain model of all that customers see. It cuts time into slots of uneven length, and has
// a row for every one. It uses the real code's types, and has to call none of its functions.
import /src/catalog { Offering }
import /src/notice
import /src/spans { Span }
import /src/statement { Outage, ProductUptime }

pub const component_count = 5
pub const node_count = 9  // The nodes after the components are two products, each in two regions.
pub const customer_count = 3
pub const slot_count = 30
pub const down = 2  // A level is 0 if operational, and 1 if slow.

pub data ModelNeed { is_one_enough: Bool, components: List<Int> }

pub data ModelIncident {
  start: Int,
  end: Int,
  earliest_start: Int,
  levels: List<List<Int>>,  // By slot and node.
  message: Text,
}

pub data ModelEntry { slot: Int, kind: notice.Kind, nodes: List<Int>, until: Int }

pub data ModelWindow {
  from: Int,
  until: Int,
  components: List<Int>,
  is_cancelled: Bool = false,
  // By customer.
  entries: List<List<ModelEntry>> = List.filled(customer_count, List<ModelEntry>()),
}

pub data Model {
  times: List<Moment>,                 // When each slot begins, and when the last one ends.
  needs: List<List<List<ModelNeed>>>,  // By slot and node.
  uses: List<List<List<Int>>>,         // By slot and customer.
  incidents: List<ModelIncident> = [],
  windows: List<ModelWindow> = [],
  // How many of each have been recorded so far.
  components: Int = 0,
  offerings: Int = 0,
  customers: Int = 0,
}

fn ModelIncident.level(self, slot: Int, node: Int) -> Int {
  if @start <= slot < @end { @levels[slot][node] } else { 0 }
}

pub fn Model.is_bad(self, slot: Int, node: Int, level: Int) -> Bool {
  @incidents.any(each => each.level(slot, node) >= level)
    or @needs[slot][node].any(need => @is_unmet(slot, need, level))
}

fn Model.is_unmet(self, slot: Int, need: ModelNeed, level: Int) -> Bool {
  working = need.components.count(other => not @is_bad(slot, other, level))
  if need.is_one_enough { working == 0 } else { working < need.components.size }
}

// Whether a chain of unmet needs leads from the node to something that the incident names.
fn Model.is_to_blame(self, which: Int, slot: Int, node: Int, level: Int) -> Bool {
  @incidents[which].level(slot, node) >= level or @needs[slot][node].any(need => {
    need.components.any(other => @is_to_blame(which, slot, other, level))
      and @is_unmet(slot, need, level)
  })
}

// How badly the incident affects a customer through one offering.
pub fn Model.effect(self, which: Int, slot: Int, customer: Int, node: Int) -> Int {
  if not @uses[slot][customer].has(node) or not @is_to_blame(which, slot, node, 1) { return 0 }
  if @is_to_blame(which, slot, node, down) { down } else { 1 }
}

pub fn Model.affected(self, which: Int, slot: Int, customer: Int) -> List<(Text, Int)> {
  @uses[slot][customer].filter_map(node => {
    level = @effect(which, slot, customer, node)
    if level > 0 { (label_of(node), level) } else { none }
  })
}

// The start, offering, level and end of each run of slots in which the effect stays the same.
pub fn Model.phases(
  self,
  which: Int,
  now: Int,
  customer: Int,
) -> List<(Moment, Text, Int, Moment?)> {
  var phases = List<(Moment, Text, Int, Moment?)>()
  for node in component_count..node_count {
    levels = List.filled_by(now + 1, slot => @effect(which, slot, customer, node))
    for from, level in levels {
      if level == 0 or (from > 0 and levels[from - 1] == level) { continue }
      length = levels[from..].find_where(later => later != level)
      phases.push((@times[from], label_of(node), level, length.map(slots => @times[from + slots])))
    }
  }

  phases.sorted_by(phase => phase.0)
}

// The incident's title, latest message, start and end.
pub fn Model.details(self, which: Int) -> (Text, Text, Moment, Moment?) {
  incident = @incidents[which]
  resolved_at = if incident.end < slot_count { some(@times[incident.end]) } else { none }
  ("Trouble {which}", incident.message, @times[incident.start], resolved_at)
}

pub fn Model.leads_to(self, slot: Int, node: Int, goal: Int) -> Bool {
  node == goal
    or @needs[slot][node].any(need => need.components.any(other => @leads_to(slot, other, goal)))
}

pub fn ModelWindow.has_ended(self, slot: Int) -> Bool { @is_cancelled or @until <= slot }

fn Model.would_fail(self, slot: Int, node: Int, failed: [Int]) -> Bool {
  failed.has(node) or @needs[slot][node].any(need => {
    lost = need.components.count(other => @would_fail(slot, other, failed))
    if need.is_one_enough { lost == need.components.size } else { lost > 0 }
  })
}

pub fn Model.list_for(self, slot: Int, which: Int, customer: Int) -> List<Int> {
  @uses[slot][customer].filter(node => @would_fail(slot, node, @windows[which].components))
}

// Gives an entry to each customer whose list for a window isn't the one that they last got.
pub fn Model.send_lists(edit self, slot: Int) {
  for which in 0..@windows.size {
    if @windows[which].has_ended(slot) { continue }

    for customer in 0..@customers {
      (nodes, until) = (@list_for(slot, which, customer), @windows[which].until)
      edit entries = @windows[which].entries[customer]
      if nodes == (entries.last()?.nodes else []) { continue }

      kind: notice.Kind = if entries.is_empty() {
        :maintenance_announced
      } else {
        :maintenance_changed
      }

      entries.push(ModelEntry { slot, kind, nodes, until })
    }
  }
}

fn Model.is_planned(self, slot: Int, customer: Int, node: Int) -> Bool {
  @windows.any(window => {
    latest = window.entries[customer].last_where(entry => entry.slot <= slot)
    latest is some(entry) and window.from <= slot < entry.until and entry.nodes.has(node)
  })
}

// Returns none if the customer didn't use the offering in the period.
pub fn Model.uptime(self, period: Span, customer: Int, node: Int) -> ProductUptime? {
  var used = 0, planned_micros = 0, unplanned_micros = 0, outages = List<Outage>()
  for slot in 0..slot_count {
    (from, until) = (max(@times[slot], period.from), min(@times[slot + 1], period.until))
    if until <= from or not @uses[slot][customer].has(node) { continue }

    length = (until - from).micros()
    used += length
    if not @is_bad(slot, node, down) { continue }

    planned = @is_planned(slot, customer, node)
    if planned { planned_micros += length } else { unplanned_micros += length }
    if outages.last()?.until != from or outages.last()?.planned != planned {
      outages.push(Outage { from, until, planned, incidents: [] })
    }

    edit outage = outages[outages.size - 1]
    outage.until = until
    for which in 0..@incidents.size {
      if @effect(which, slot, customer, node) == down {
        _ = outage.incidents.push_unique(Frozen.of(statement.NamedIncident {
          id: "{which}",
          title: "Trouble {which}",
        }))
      }
    }

    outage.incidents.sort_by(incident => incident.id[..])
  }

  if used == 0 { return none }

  thousandths = 100_000 - (100_000 * unplanned_micros).ceil_div(used)
  ProductUptime {
    product: offering_of(node).product,
    region: offering_of(node).region,
    used_seconds: used / 1_000_000,
    planned_seconds: planned_micros / 1_000_000,
    unplanned_seconds: unplanned_micros / 1_000_000,
    uptime: (F64(thousandths) / 1_000.0).to_fixed(3),
    outages,
  }
}

pub fn offering_of(node: Int) -> Offering {
  index = node - component_count
  Offering { product: "p{index / 2}", region: "r{index % 2}" }
}

pub fn label_of(node: Int) -> Text { "{offering_of(node).product}/{offering_of(node).region}" }
