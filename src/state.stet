// The stored data, and the rules that every change to it has to follow.
import server/saved_state { Tx }
import server/store
import ./access { Role }
import ./bulletin { Bulletin }
import ./catalog { Needs, Offering }
import ./customers { Customer }
import ./history { History }
import ./incident { Incident }

pub data IncidentIndexes { ends: store.Index<Moment> }

pub IncidentIndexes is store.Indexes<Text, Incident> {
  fn add_keys(edit self, _id: Text, incident: Incident) { @ends.add(incident.span().until) }
}

pub type State {
  pub components: store.Table<Text, History<Needs>> = store.Table(),
  pub offerings: store.Table<Offering, History<Needs>> = store.Table(),
  pub customers: store.Table<Text, Customer> = store.Table(),
  // The customer that each user works for, by the user's id. Staff have no row.
  pub employers: store.Table<Text, Text> = store.Table(),
  pub incidents: store.Table<Text, Incident, store.InMemory, IncidentIndexes> = store.Table(),
  pub bulletins: store.Table<Int, Bulletin> = store.Table(),
  // By customer and incident, the number of the bulletin that first showed it to them.
  pub shown: store.Table<(Text, Text), Int> = store.Table(),
  last_tick: Moment = Moment.epoch(),
}

pub State is store.Tables

pub const database = saved_state.Database<State>.new()

// The service's time, given the machine's. It never goes back, so a clock that's set back can't
// reopen an incident or put a change before an earlier one.
pub fn State.now(self, clock: Moment) -> Moment { max(clock, @last_tick) }

// Returns a time for a change, which is later than that of every change before it.
pub fn State.tick(edit self, clock: Moment) -> Moment {
  @last_tick = max(clock, @last_tick + 1us)
  @last_tick
}

pub State is saved_state.Stored {
  keeps_members = true

  // This runs after every change. If a rule is broken, nothing is saved.
  fn rules(before: State, after: State, edit tx: Tx) {
    // A new table won't compile until it's listed here.
    State {
      components,
      offerings,
      customers: _,
      employers,
      incidents,
      bulletins,
      shown,
      last_tick: _,
    } = after

    is_setup_unchanged = components.all_changes(before.components, (_, _, _) => false)
      and offerings.all_changes(before.offerings, (_, _, _) => false)
      and after.customers.all_changes(before.customers, (_, _, _) => false)
      and employers.all_changes(before.employers, (_, _, _) => false)
    tx.guard_rule(
      "only administrators change the setup",
      tx.role >= Role.admin.rank or is_setup_unchanged,
    )

    tx.guard_rule(
      "only staff change incidents",
      incidents.all_changes(before.incidents, (_, _, _) => tx.role >= Role.engineer.rank),
    )

    tx.guard_rule(
      "what customers were shown is never taken back",
      bulletins.all_old_rows(before.bulletins, _ => false)
        and shown.all_old_rows(before.shown, _ => false),
    )

    // Bulletins are numbered by the tick, so these are the ones that this change added.
    announced = bulletins.all().after(before.last_tick.micros()).values()
    is_announced = incidents.all_changes(before.incidents, (id, _, changed) => {
      changed is some(incident) and announced.any(bulletin => {
        bulletin.incident == id
          and bulletin.cause is :post(_)
          and bulletin.started_at == incident.started_at
          and bulletin.resolved_at == incident.resolved_at
      })
    })

    tx.guard_rule("every change to an incident is announced", is_announced)

    // Posting an incident takes time in proportion to the setup. These quotas refuse an
    // administrator on a quiet day, so that an engineer isn't refused during an outage.
    tx.guard_rule(
      "the quota of components",
      components.size() <= 2_000,
      message: "There can be at most 2,000 components.",
    )
    tx.guard_rule(
      "the quota of offerings",
      offerings.size() <= 1_000,
      message: "There can be at most 1,000 pairs of a product and a region.",
    )
    tx.guard_rule(
      "the quota of customers",
      after.customers.size() <= 10_000,
      message: "There can be at most 10,000 customers.",
    )
  }
}
