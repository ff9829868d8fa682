// Saving bulletins, and deciding which customers are shown each incident. This happens in the same
// change as its cause, so a crash can't leave a post without its bulletin.
import ./bulletin { Bulletin, BulletinCause, Effects, Kind }
import ./catalog { Offering }
import ./gains { Gains }
import ./impact { Impact }
import ./spans { Span }
import ./state { Records, State }
import ./sweep

// `revised` is the past time in which the post may have added damage.
pub data Post { incident: Text, kind: Kind, revised: List<Span> }

// The impact at the instant of a change, without it and with it.
data Shift { previous: Impact, present: Impact }

// Call this after saving a post or changing a link. Either can alter what any incident does, as
// when the last replica fails and an earlier failure is no longer covered.
pub fn after_change(before: Records, edit state: State, now: Moment, post: Post? = none) {
  claim state.extends_feeds(old state)

  (after, offerings) = (state.records(), state.offerings.all().keys())
  shift = shift_at(before, after, offerings, now)
  newcomers = gains_from(before, after, offerings, shift, post).newcomers(state)
  announce(edit state, now, shift, newcomers, post)
}

fn shift_at(before: Records, after: Records, offerings: [Offering], now: Moment) -> Shift {
  Shift {
    previous: impact.on_offerings(before, before.offerings.all().keys(), spans.instant(now)),
    present: impact.on_offerings(after, offerings, spans.instant(now)),
  }
}

// Where the change has spread incidents, both now and in the time that a post revised.
fn gains_from(
  before: Records,
  after: Records,
  offerings: [Offering],
  shift: Shift,
  post: Post?,
) -> Gains {
  var gains = Gains()
  gains.add(shift.previous, shift.present, _ => true)

  posted = post else return gains
  for part in posted.revised.flat_map(span => sweep.parts(after, span)) {
    past = impact.on_offerings(after, offerings, part)

    // The post can only have uncovered an incident on an offering that it reaches itself.
    own = past.get(posted.incident) else continue
    gains.add(impact.on_offerings(before, own.keys(), part), past, offering => own.has(offering))
  }

  gains
}

// Saves a bulletin for the post, and one for each other incident that has new effects or newcomers.
fn announce(
  edit state: State,
  now: Moment,
  shift: Shift,
  newcomers: Map<Text, List<Text>>,
  post: Post?,
) {
  claim state.extends_feeds(old state)

  // The post comes first, since it explains the rest.
  var ids = Set<Text>()
  if post is some(posted) { _ = ids.add(posted.incident) }
  ids.extend((shift.previous.keys() + shift.present.keys() + newcomers.keys()).sorted())
  for id in ids {
    effects = effects_of(shift.present, id)
    changed = differences(effects_of(shift.previous, id), effects)
    first_told = newcomers.get(id) else []
    if post is some(posted) and posted.incident == id {
      add_bulletin(edit state, now, id, :post(posted.kind), effects, first_told)
    } else if not changed.is_empty() or not first_told.is_empty() {
      add_bulletin(edit state, now, id, :knock_on(changed), effects, first_told)
    } else {
      // Use up its number anyway, or the next one would show whether any customer was a newcomer.
      _ = state.tick(now)
    }
  }
}

// Call this after saving a customer, who until now used `old_uses`. The change holds from `since`.
pub fn after_new_uses(
  edit state: State,
  now: Moment,
  name: Str,
  old_uses: [Offering],
  since: Moment,
) {
  claim state.extends_feeds(old state)

  customer = state.customers.get(name) else panic("the customer was just saved")
  new_uses = customer.uses.current()
  present =
    impact.on_offerings(state.records(), Set.of(old_uses + new_uses).keys(), spans.instant(now))
  var suffered = Set<Text>()
  for part in sweep.parts(state.records(), Span { from: since, until: spans.instant(now).until }) {
    suffered.extend(impact.on_customer(state.records(), customer, part).keys())
  }

  for id in Set.of((present.keys() + suffered.keys()).sorted()) {
    effects = effects_of(present, id)
    if not state.shown.has((name, id)) {
      if suffered.has(id) {
        add_bulletin(edit state, now, id, :new_uses(name), effects, [name])
      }
    } else if effects.any((offering, _) => old_uses.has(offering) != new_uses.has(offering)) {
      add_bulletin(edit state, now, id, :new_uses(name), effects, [])
    }
  }
}

// The impact has to be that of one instant.
fn effects_of(at_instant: Impact, id: Str) -> Effects {
  var effects = Effects()
  for offering, stretches in at_instant.get(id) else return effects {
    effects[offering] = stretches[0].level
  }

  effects
}

fn differences(a: Effects, b: Effects) -> Set<Offering> {
  Set.of((a.keys() + b.keys()).filter(offering => a.get(offering) != b.get(offering)))
}

// `newcomers` are the customers for whom this is the first that they hear of the incident.
fn add_bulletin(
  edit state: State,
  now: Moment,
  id: Str,
  cause: BulletinCause,
  effects: Effects,
  newcomers: [Text],
) {
  // A feed doesn't look at the bulletins about another customer's uses.
  proved require if cause is :new_uses(name) {
    every newcomer in newcomers { newcomer == name }
  }

  claim state.extends_feeds(old state)

  incident = state.incidents.get(id) else panic("incidents are never removed")

  // Clients keep this number as their place in the feed. A counter would give out the same ones
  // again after a restore from a backup, and they'd skip those bulletins.
  number = state.tick(now).micros()
  state.bulletins.insert(number, Bulletin {
    incident: id,
    cause,
    posted_at: now,
    title: incident.title,
    message: incident.message,
    started_at: incident.started_at,
    resolved_at: incident.resolved_at,
    effects,
  })

  for name in newcomers { state.shown.insert((name, id), number) }
}
