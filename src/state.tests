// These tests break each rule in `State.rules` on purpose. The routes never do, so nothing else
// would notice if a rule were weakened or removed.
import ./posts

// Returns the rule that someone in this role would break by making this edit, if any.
fn broken_rule(before: State, role: Role, make_edit: fn(edit State)) -> Text? {
  var after = copy before, tx = saved_state.fake_tx("someone", Moment.epoch(), role.rank)
  make_edit(edit after)
  saved_state.run_rules(before, after, edit tx)
  tx.broken_rule.map(broken => "{broken.text()}")
}

table Setup  | quota: Int {
  components | 2_000
  offerings  | 1_000
  customers  | 10_000
}

fn add_row(edit state: State, setup: Setup, name: Str) {
  match setup {
    :components => state.components.put(name, History { first: [] })
    :offerings =>
      state.offerings.put(Offering { product: name, region: "eu" }, History { first: [] })
    :customers =>
      state.customers.put(name, Customer { since: Moment.epoch(), uses: History { first: [] } })
  }
}

test "only administrators change the setup" {
  (role, setup) = (each(Role.all), each(Setup.all))
  broken = broken_rule(State {}, role, state => add_row(edit state, setup, "a"))
  expect (broken is none) == (role is :admin | :owner)
}

test "a quota can be reached, but not passed" {
  (setup, extra) = (each(Setup.all), each(0, 1))
  broken = broken_rule(State {}, :admin, state => {
    for i in 0..setup.quota + extra { add_row(edit state, setup, "n{i}") }
  })

  expect (broken is none) == (extra == 0)
}

test "a user can't join a customer by themselves" {
  expect broken_rule(State {}, :customer, state => state.employers.put("someone", "acme"))
    == "only administrators change the setup"
}

fn open_incident(edit state: State) {
  incident = Incident {
    title: "Outage",
    message: "Looking",
    started_at: Moment.epoch(),
    damage: History { first: Map() },
  }

  posts.open(edit state, Moment.epoch(), "1", incident) catch _ { panic("it names no component") }
}

test "only staff change incidents" {
  role = each(Role.all)
  expect (broken_rule(State {}, role, open_incident) is none) == (role is not :customer)
}

test "what customers were shown is never taken back" {
  var before = State {}
  open_incident(edit before)
  before.shown.put(("acme", "1"), 1)
  rule = "what customers were shown is never taken back"
  expect broken_rule(before, :owner, state => state.shown.remove(("acme", "1"))) == rule
  expect broken_rule(before, :owner, state => state.shown.put(("acme", "1"), 2)) == rule
  expect broken_rule(before, :owner, state => state.bulletins.remove(1)) == rule
}

test "an incident can't be resolved or removed quietly" {
  var before = State {}
  open_incident(edit before)
  rule = "every change to an incident is announced"
  expect broken_rule(before, :owner, state => state.incidents.remove("1")) == rule
  expect broken_rule(before, :owner, state => {
    _ = state.incidents.update("1", incident => { incident.resolved_at = Moment.epoch() })
  }) == rule
}

test "the service's time doesn't go back with the machine's" {
  var state = State {}
  noon = Moment.epoch() + 12h
  expect state.tick(noon) == noon
  expect state.now(noon - 1h) == noon
  expect state.tick(noon - 1h) == noon + 1us
}
