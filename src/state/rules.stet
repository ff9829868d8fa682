// The rules that every change to the stored data has to follow, by subject.
//
// Every rule is checked on each change, and a change that breaks one isn't saved. A `keeps_rule`
// with its `proved require` is also proved of every route, so use that where you can. A
// `guard_rule` is only checked, for one of these reasons:
// - An honest request can go over a quota, so that has a `message` for its 409.
// - The caller's role is tested by the router, which the proof of a change doesn't see.
// - The three rules on announcing and dating what's saved have no proof yet.
part of state

pub State is saved_state.Stored {
  keeps_members = true

  fn rules(before: State, after: State, edit tx: Tx) {
    // A new table won't compile until it's listed here, so give it rules then.
    State {
      components: _,
      offerings: _,
      customers: _,
      employers: _,
      incidents: _,
      bulletins: _,
      shown: _,
      windows: _,
      reach: _,
      notices: _,
      last_tick: _,
    } = after

    // This rule has to stay here. Only a function with a `proved require` of its own passes those
    // of the functions that it calls on to the routes.
    kept_time =
      tx.keeps_rule("the service's time never goes back", after.last_tick >= before.last_tick)
    proved require kept_time

    // A clock that's set back doesn't make earlier changes any less past.
    present = max(tx.now, before.last_tick + 1us)
    history_rules(before, after, edit tx)
    incident_rules(before, after, edit tx)
    feed_rules(before, after, edit tx)
    setup_rules(before, after, present, edit tx)
    window_rules(before, after, present, edit tx)
  }
}

// The histories of links, uses and damage.
fn history_rules(before: State, after: State, edit tx: Tx) {
  State { components, offerings, incidents, .. } = after

  kept_order = tx.keeps_rule(
    "a history's changes are in order of time",
    components.all_changes(before.components, (_, was, now) => keeps_order(was, now))
      and offerings.all_changes(before.offerings, (_, was, now) => keeps_order(was, now))
      and after.customers.all_changes(
        before.customers,
        (_, was, now) => keeps_order(was?.uses, now?.uses),
      )
      and incidents.all_changes(
        before.incidents,
        (_, was, now) => keeps_order(was?.damage, now?.damage),
      ),
  )
  proved require kept_order
}

// A proof starts from any rows at all, so this has to allow for one that was already out of order.
fn keeps_order<T>(was: History<T>?, now: History<T>?) -> Bool {
  now?.is_in_order() != false or was?.is_in_order() == false
}

fn incident_rules(before: State, after: State, edit tx: Tx) {
  State { incidents, bulletins, .. } = after

  is_staff = tx.role >= Role.engineer.rank
  tx.guard_rule(
    "only staff change incidents",
    incidents.all_changes(before.incidents, (_, _, _) => is_staff),
  )

  // Bulletins are numbered by the tick, so these are the ones that this change added.
  announced = bulletins.all().after(before.last_tick.micros()).values()
  is_announced = incidents.all_changes(before.incidents, (id, _, changed) => {
    changed is some(incident) and announced.any(bulletin => {
      bulletin.incident == id
        and bulletin.cause is :post(_)
        and bulletin.started_at == incident.started_at
        and bulletin.resolved_at == incident.resolved_at
    })
  })

  tx.guard_rule("every change to an incident is announced", is_announced)
}

// What's saved for customers' feeds, about both incidents and windows.
fn feed_rules(before: State, after: State, edit tx: Tx) {
  State { bulletins, shown, reach, notices, .. } = after

  is_staff = tx.role >= Role.engineer.rank
  tx.guard_rule(
    "only staff add to feeds",
    bulletins.all_changes(before.bulletins, (_, _, _) => is_staff)
      and notices.all_changes(before.notices, (_, _, _) => is_staff)
      and reach.all_changes(before.reach, (_, _, _) => is_staff)
      and shown.all_changes(before.shown, (_, _, _) => is_staff),
  )

  kept_shown = tx.keeps_rule(
    "what customers were shown is never taken back",
    bulletins.all_old_rows(before.bulletins, _ => false)
      and notices.all_old_rows(before.notices, _ => false)
      and shown.all_old_rows(before.shown, _ => false),
  )
  proved require kept_shown

  // An entry that came in behind a client's place in its feed would never be fetched.
  (earlier, latest) = (before.last_tick.micros(), after.last_tick.micros())
  kept_end = tx.keeps_rule(
    "a feed only grows at its end",
    bulletins.all_changes(before.bulletins, (number, _, _) => earlier < number <= latest)
      and notices.all_changes(before.notices, (number, _, _) => earlier < number <= latest)
      and shown.all_changes(
        before.shown,
        (_, _, first) => first is some(number) and earlier < number <= latest,
      ),
  )
  proved require kept_end
}

// What administrators record: components, products, customers and whom each user works for.
fn setup_rules(before: State, after: State, present: Moment, edit tx: Tx) {
  State { components, offerings, employers, .. } = after

  is_setup_unchanged = components.all_changes(before.components, (_, _, _) => false)
    and offerings.all_changes(before.offerings, (_, _, _) => false)
    and after.customers.all_changes(before.customers, (_, _, _) => false)
    and employers.all_changes(before.employers, (_, _, _) => false)
  tx.guard_rule(
    "only administrators change the setup",
    tx.role >= Role.admin.rank or is_setup_unchanged,
  )

  kept_setup = tx.keeps_rule(
    "components, products and customers are never removed",
    components.all_changes(before.components, (_, _, links) => links is not none)
      and offerings.all_changes(before.offerings, (_, _, links) => links is not none)
      and after.customers.all_changes(before.customers, (_, _, customer) => customer is not none),
  )
  proved require kept_setup

  kept_links = tx.keeps_rule(
    "past links are never rewritten",
    components.all_changes(before.components, (_, was, now) => keeps_past(was, now, present))
      and offerings.all_changes(before.offerings, (_, was, now) => keeps_past(was, now, present)),
  )
  proved require kept_links

  kept_uses = tx.keeps_rule(
    "a customer's `since` and past uses are never rewritten",
    after.customers.all_changes(before.customers, (_, was, now) => {
      (was is none or now is none or (now?.since == was?.since and now?.added_at == was?.added_at))
        and keeps_past(was?.uses, now?.uses, present)
    }),
  )
  proved require kept_uses

  // Posting an incident takes time in proportion to the setup. These quotas refuse an
  // administrator on a quiet day, so that an engineer isn't refused during an outage.
  tx.guard_rule(
    "the quota of components",
    components.size() <= 2_000,
    message: "There can be at most 2,000 components.",
  )
  tx.guard_rule(
    "the quota of offerings",
    offerings.size() <= 1_000,
    message: "There can be at most 1,000 pairs of a product and a region.",
  )
  tx.guard_rule(
    "the quota of customers",
    after.customers.size() <= 10_000,
    message: "There can be at most 10,000 customers.",
  )
}

// Whether a row's history has the same record of all time before `present`. A new row has no past.
fn keeps_past<T: Equal + Copy>(was: History<T>?, now: History<T>?, present: Moment) -> Bool {
  (some(earlier), some(later)) = (was, now) else return true
  later.first == earlier.first
    and later.changes.filter(change => change.since < present)
      == earlier.changes.filter(change => change.since < present)
}

fn window_rules(before: State, after: State, present: Moment, edit tx: Tx) {
  State { windows, reach, notices, .. } = after

  is_staff = tx.role >= Role.engineer.rank
  tx.guard_rule(
    "only staff change windows",
    windows.all_changes(before.windows, (_, _, _) => is_staff),
  )

  kept_windows = tx.keeps_rule(
    "a window is only extended, or cancelled before it ends",
    windows.all_changes(before.windows, (_, was, now) => keeps_window(was, now, present)),
  )
  proved require kept_windows

  // Otherwise an old entry could change, or past downtime become planned.
  tx.guard_rule(
    "nothing about a window is dated back",
    notices.all_changes(
      before.notices,
      (_, _, added) => added is some(notice) and present <= notice.posted_at,
    )
      and reach.all_changes(before.reach, (_, was, now) => {
        now is not none and keeps_past(some(copy was else History { first: false }), now, present)
      }),
  )

  // Notices are numbered by the tick, so these are the ones that this change added.
  noticed = notices.all().after(before.last_tick.micros()).values()
  tx.guard_rule(
    "each extension has exactly one notice",
    windows.all_changes(before.windows, (id, was, now) => {
      told = noticed.filter(notice => notice.window == id and notice.cause is :extension(_))
      now?.extended_until == was?.extended_until
        or (told is [only] and only.extended_until == now?.extended_until)
    }),
  )

  tx.guard_rule(
    "the quota of windows",
    after.windows_after(present).size <= 50,
    message: "There can be at most 50 maintenance windows that haven't ended.",
  )
}

// Whether a window is new or as it was, but for an extension, or a cancellation that isn't dated
// before `present`.
fn keeps_window(was: Window?, now: Window?, present: Moment) -> Bool {
  earlier = was else return true
  later = now else return false
  later == earlier
    or (later == Window { ..earlier, extended_until: later.extended_until }
      and earlier.cancelled_at is none
      and present < earlier.present_until() + 1h
      and max(present, earlier.present_until()) < later.present_until())
    or (later == Window { ..earlier, cancelled_at: later.cancelled_at }
      and later.cancelled_at is some(time)
      and present <= time < earlier.span().until)
}
