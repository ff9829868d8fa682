// What incidents did to offerings over time. Statuses, totals and feeds all come from this. It's
// worked out afresh from the incidents and the links, so there's nothing for a correction to miss.
import ./catalog { Offering }
import ./customers { Customer }
import ./health { Health }
import ./incident { Incident }
import ./spans { Span }
import ./state { State }
import ./wiring { Wiring }

// A time when an offering was slow or down.
pub data Stretch { level: Health, span: Span }

// One incident's stretches, in order, for each offering that has any.
pub type Footprint = Map<Offering, List<Stretch>>

// The footprint of each incident that has one, by the incident's id.
pub type Impact = Map<Text, Footprint>

// This steps from each time that an incident or a link changes to the next.
pub fn on_offerings(state: State, offerings: [Offering], window: Span) -> Impact {
  var impact = Impact(), waiting = incidents_in(state, window), active = List<(Text, Incident)>()
  waiting.sort_by(((_, incident)) => -incident.started_at.micros())

  var time = window.from
  while time < window.until {
    // Skip ahead while nothing is going on, since the links of that time don't matter.
    if active.is_empty() { time = max(time, (waiting.last() else break).1.started_at) }

    wiring = Wiring(state, offerings, time)
    wired_until = min(wiring.until, window.until)
    while time < wired_until {
      while waiting.last() is some((_, next)) and next.started_at <= time {
        active.push(waiting.remove(waiting.size - 1))
      }

      var until =
        min(wired_until, waiting.last().map(((_, next)) => next.started_at) else spans.latest)
      for (_, incident) in active { until = min(until, incident.next_change(time)) }

      add_effects(edit impact, wiring, offerings, active, Span { from: time, until })
      time = until
      active.retain(((_, incident)) => incident.span().covers(time))
    }
  }

  impact
}

// The same for one customer, counting each offering only while they used it.
pub fn on_customer(state: State, customer: Customer, window: Span) -> Impact {
  usage = customer.usage(window)
  as_customer = window.overlap(Span { from: customer.since, until: spans.latest })
  var impact = Impact()
  for id, footprint in on_offerings(state, usage.keys(), as_customer) {
    for offering, stretches in footprint {
      for used in usage.get(offering) else panic("only these offerings were asked about") {
        for stretch in stretches {
          add(edit impact, id, offering, stretch.level, stretch.span.overlap(used))
        }
      }
    }
  }

  impact
}

fn incidents_in(state: State, window: Span) -> List<(Text, Incident)> {
  var found = state.incidents.all_by(it => it.ends).after(window.from).to_list()
  found.retain(((_, incident)) => not incident.span().overlap(window).is_empty())
  found
}

// Nothing may change during `span`.
fn add_effects(
  edit impact: Impact,
  wiring: Wiring,
  offerings: [Offering],
  active: [(Text, Incident)],
  span: Span,
) {
  if active.is_empty() { return }

  effects = wiring.effects(active.map(((_, incident)) => copy incident.damage.at(span.from)))
  for which, levels in effects {
    for index, level in levels {
      add(edit impact, active[which].0, offerings[index], level, span)
    }
  }
}

// Adds a stretch after the others, or makes the last one longer.
fn add(edit impact: Impact, id: Str, offering: Offering, level: Health, span: Span) {
  if level is :operational or span.is_empty() { return }

  edit stretches = impact.get_or_insert(id, Footprint()).get_or_insert(offering, [])
  if edit stretches.last() is some(last) and last.level == level and last.span.until == span.from {
    last.span.until = span.until
  } else {
    stretches.push(Stretch { level, span })
  }
}
