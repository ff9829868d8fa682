// Saving bulletins, and deciding which customers are shown each incident. This happens in the same
// change as its cause, so a crash can't leave a post without its bulletin.
import ./bulletin { Bulletin, Cause, Effects, Kind }
import ./catalog { Offering }
import ./customers { Customer }
import ./impact { Footprint, Impact }
import ./spans { Span }
import ./state { Records, State }

// `revised` is the past time in which the post may have added damage.
pub data Post { incident: Text, kind: Kind, revised: Span }

// Call this after saving a post or changing a link. Either can alter what any incident does, as
// when the last replica fails and an earlier failure is no longer covered.
pub fn after_change(before: Records, edit state: State, now: Moment, post: Post? = none) {
  claim state.extends_feeds(old state)

  offerings = state.offerings.all().keys()
  (instant, revised) = (spans.instant(now), post?.revised else Span { from: now, until: now })
  previous = impact.on_offerings(before, before.offerings.all().keys(), instant)
  present = impact.on_offerings(state.records(), offerings, instant)
  past = impact.on_offerings(state.records(), offerings, revised)

  // The post comes first, since it explains the rest.
  var ids = Set<Text>()
  if post is some(posted) { _ = ids.add(posted.incident) }
  ids.extend((previous.keys() + present.keys() + past.keys()).sorted())

  var drafts = List<Draft>()
  for id in ids {
    effects = effects_of(present, id)
    changed = differences(effects_of(previous, id), effects)
    own_kind = if post is some(posted) and posted.incident == id { some(posted.kind) } else { none }
    drafts.push(Draft {
      id,
      is_news: own_kind is not none or not changed.is_empty(),
      may_reach_more: past.has(id) or changed.any(offering => effects.has(offering)),
      cause: if own_kind is some(kind) { :post(kind) } else { :knock_on(changed) },
      effects,
    })
  }

  if drafts.any(draft => draft.may_reach_more) {
    // Reading a customer is the costly part, so this is the outer loop.
    for row in state.customers.all() {
      (name, customer) = (row.key(), row.value())
      for edit draft in drafts {
        if not draft.may_reach_more or state.shown.has((name, draft.id)) { continue }
        if touches(past, draft.id, customer, revised)
            or touches(present, draft.id, customer, instant) {
          draft.newcomers.push(name)
        }
      }
    }
  }

  for draft in drafts {
    if draft.is_news or not draft.newcomers.is_empty() {
      add_bulletin(edit state, now, draft.id, draft.cause, draft.effects, draft.newcomers)
    } else {
      // Use up its number anyway, or the next one would show whether any customer was a newcomer.
      _ = state.tick(now)
    }
  }
}

// A bulletin that's saved if it's news to those who know of the incident, or shows it to anyone
// new.
data Draft {
  id: Text,
  is_news: Bool,
  may_reach_more: Bool,
  cause: Cause,
  effects: Effects,
  newcomers: List<Text> = [],
}

// Call this after saving a customer, who until now used `old_uses`. The change holds from `since`.
pub fn after_new_uses(
  edit state: State,
  now: Moment,
  name: Str,
  old_uses: [Offering],
  since: Moment,
) {
  claim state.extends_feeds(old state)

  customer = state.customers.get(name) else panic("the customer was just saved")
  new_uses = customer.uses.current()
  present =
    impact.on_offerings(state.records(), Set.of(old_uses + new_uses).keys(), spans.instant(now))
  suffered = impact.on_customer(state.records(), customer, Span {
    from: since,
    until: spans.instant(now).until,
  })

  for id in Set.of((present.keys() + suffered.keys()).sorted()) {
    effects = effects_of(present, id)
    if not state.shown.has((name, id)) {
      if suffered.has(id) {
        add_bulletin(edit state, now, id, :new_uses(name), effects, [name])
      }
    } else if effects.any((offering, _) => old_uses.has(offering) != new_uses.has(offering)) {
      add_bulletin(edit state, now, id, :new_uses(name), effects, [])
    }
  }
}

// Whether an incident reached something while the customer was using it, within `window`.
fn touches(in_window: Impact, id: Str, customer: Customer, window: Span) -> Bool {
  footprint = in_window.get(id) else return false
  for used in customer.uses.steady_spans(window) {
    for offering in customer.uses.at(used.from) {
      stretches = footprint.get(offering) else continue
      if stretches.any(stretch => not stretch.span.overlap(used).is_empty()) { return true }
    }
  }

  false
}

// The impact has to be that of one instant.
fn effects_of(at_instant: Impact, id: Str) -> Effects {
  var effects = Effects()
  for offering, stretches in at_instant.get(id) else return effects {
    effects[offering] = stretches[0].level
  }

  effects
}

fn differences(a: Effects, b: Effects) -> Set<Offering> {
  Set.of((a.keys() + b.keys()).filter(offering => a.get(offering) != b.get(offering)))
}

// `newcomers` are the customers for whom this is the first that they hear of the incident.
fn add_bulletin(
  edit state: State,
  now: Moment,
  id: Str,
  cause: Cause,
  effects: Effects,
  newcomers: [Text],
) {
  claim state.extends_feeds(old state)

  incident = state.incidents.get(id) else panic("incidents are never removed")

  // Clients keep this number as their place in the feed. A counter would give out the same ones
  // again after a restore from a backup, and they'd skip those bulletins.
  number = state.tick(now).micros()
  state.bulletins.insert(number, Bulletin {
    incident: id,
    cause,
    posted_at: now,
    title: incident.title,
    message: incident.message,
    started_at: incident.started_at,
    resolved_at: incident.resolved_at,
    effects,
  })

  for name in newcomers { state.shown.insert((name, id), number) }
}
