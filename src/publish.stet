// Saving bulletins, and deciding which customers are shown each incident. This happens in the same
// change as its cause, so a crash can't leave a post without its bulletin.
import ./bulletin { Bulletin, Effects, Kind }
import ./customers { Customer }
import ./impact { Footprint }
import ./spans { Span }
import ./state { State }

// Call this once the post is saved. `revised` is the past time in which it may have added damage.
pub fn post(edit state: State, now: Moment, id: Str, kind: Kind, revised: Span) {
  offerings = state.offerings.all().keys()
  past = impact.on_offerings(state, offerings, revised).get(id) else Footprint()
  present = impact.on_offerings(state, offerings, spans.instant(now)).get(id) else Footprint()

  var newcomers = List<Text>()
  for row in state.customers.all() {
    if state.shown.has((row.key(), id)) { continue }
    if touches(past, row.value(), revised) or touches(present, row.value(), spans.instant(now)) {
      newcomers.push(row.key())
    }
  }

  add_bulletin(edit state, now, id, kind, effects_of(present), newcomers)
}

// Whether an incident reached something while the customer was using it, within `window`.
fn touches(footprint: Footprint, customer: Customer, window: Span) -> Bool {
  for used in customer.uses.steady_spans(window) {
    for offering in customer.uses.at(used.from) {
      stretches = footprint.get(offering) else continue
      if stretches.any(stretch => not stretch.span.overlap(used).is_empty()) { return true }
    }
  }

  false
}

// The footprint has to be of one instant.
fn effects_of(footprint: Footprint) -> Effects {
  var effects = Effects()
  for offering, stretches in footprint { effects[offering] = stretches[0].level }
  effects
}

// `newcomers` are the customers for whom this is the first that they hear of the incident.
fn add_bulletin(
  edit state: State,
  now: Moment,
  id: Str,
  kind: Kind,
  effects: Effects,
  newcomers: [Text],
) {
  incident = state.incidents.get(id) else panic("incidents are never removed")

  // Clients keep this number as their place in the feed. A counter would give out the same ones
  // again after a restore from a backup, and they'd skip those bulletins.
  number = state.tick(now).micros()
  state.bulletins.insert(number, Bulletin {
    incident: id,
    kind,
    posted_at: now,
    title: incident.title,
    message: incident.message,
    started_at: incident.started_at,
    resolved_at: incident.resolved_at,
    effects,
  })

  for name in newcomers { state.shown.insert((name, id), number) }
}
