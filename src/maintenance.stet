// Saving maintenance windows, and their notices. Each is saved in the same change as its cause.
import error
import ./catalog { Offering }
import ./history { History }
import ./incident { Message }
import ./notice { NoticeCause, Notice }
import ./state { State }
import ./window { Window }
import ./wiring { Wiring }

pub fn schedule(edit state: State, now: Moment, id: Str, window: Window, lead_hours: Int) {
  for name in window.components { catalog.check_component(state, name) }
  error.check(window.from < window.until, "`until` has to be after `from`")
  window.check_lead_time(now, lead_hours)
  state.windows.insert(id, window)
  judge(edit state, now, [id])
}

pub fn cancel(edit state: State, now: Moment, id: Str, message: Message) -> Window {
  var window = error.found(state.windows.get(id))
  window.cancel(now)
  state.windows.put(id, window)
  add_notice(edit state, now, id, :cancellation(message))
  window
}

pub fn extend(edit state: State, now: Moment, id: Str, until: Moment, message: Message) -> Window {
  var window = error.found(state.windows.get(id))
  window.extend(now, until)
  state.windows.put(id, window)

  // If it had ended, it has missed any changes to the links since. The one notice covers those too.
  _ = update_reach(edit state, now, [id])
  add_notice(edit state, now, id, :extension(message))
  window
}

// Call this after changing a link.
pub fn after_new_links(edit state: State, now: Moment) {
  judge(edit state, now, state.windows_after(now))
}

// Call this after saving a customer, who until now used `old_uses`.
pub fn after_new_uses(edit state: State, now: Moment, name: Str, old_uses: [Offering]) {
  claim state.extends_feeds(old state)

  customer = state.customers.get(name) else panic("the customer was just saved")
  for id in state.windows_after(now) {
    affected = notice.affected(state, id, customer.uses.current(), now)
    if affected != notice.affected(state, id, old_uses, now) {
      add_notice(edit state, now, id, :new_uses(name))
    }
  }
}

// Announces any difference in what each of these windows would take down.
fn judge(edit state: State, now: Moment, ids: [Text]) {
  claim state.extends_feeds(old state)

  for (id, changed) in update_reach(edit state, now, ids) {
    // Whether there's a notice mustn't depend on any customer, since it uses up a number.
    if not changed.is_empty() { add_notice(edit state, now, id, :new_reach(changed)) }
  }
}

// Records what each of these windows would take down by itself, and returns what's new for each.
fn update_reach(edit state: State, now: Moment, ids: [Text]) -> List<(Text, Set<Offering>)> {
  if ids.is_empty() { return [] }

  var news = List<(Text, Set<Offering>)>()
  (records, offerings) = (state.records(), state.offerings.all().keys())
  wiring = Wiring(records, offerings, now)
  for id in ids {
    window = state.windows.get(id) else panic("windows are never removed")
    var changed = Set<Offering>()
    for i, level in wiring.health_without(
      window.components,
      proof_only(records),
      proof_only(offerings),
    ) {
      if set_reach(edit state, now, id, offerings[i], level is :down) {
        _ = changed.add(offerings[i])
      }
    }

    news.push((id, changed))
  }

  news
}

// Records whether the window affects the offering from `now` on, and returns whether that's new.
fn set_reach(edit state: State, now: Moment, id: Str, offering: Offering, affects: Bool) -> Bool {
  var history = state.reach.get((id, offering)) else History { first: false }
  if history.at(now) == affects { return false }

  history.set(now, affects)
  state.reach.put((id, offering), history)
  true
}

fn add_notice(edit state: State, now: Moment, id: Str, cause: NoticeCause) {
  claim state.extends_feeds(old state)

  window = state.windows.get(id) else panic("windows are never removed")
  added = Notice { window: id, cause, posted_at: now, extended_until: window.extended_until }

  // Bulletins are numbered by the same ticks, so a feed has one order.
  number = state.tick(now).micros()
  state.notices.insert(number, added)
}
