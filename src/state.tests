// These tests break each rule in `State.rules` on purpose. The routes never do, so nothing else
// would notice if a rule were weakened or removed.
import ./catalog { Need }
import ./history { Change }
import ./posts

// Returns the rule that someone in this role would break by making this edit, if any.
fn broken_rule(before: State, role: Role, make_edit: fn(edit State)) -> Text? {
  var after = copy before, tx = saved_state.fake_tx("someone", Moment.epoch(), role.rank)
  make_edit(edit after)
  saved_state.run_rules(before, after, edit tx)
  tx.broken_rule.map(broken => "{broken.text()}")
}

table Setup  | quota: Int {
  components | 2_000
  offerings  | 1_000
  customers  | 10_000
}

fn add_row(edit state: State, setup: Setup, name: Str) {
  match setup {
    :components => state.components.put(name, History { first: [] })
    :offerings =>
      state.offerings.put(Offering { product: name, region: "eu" }, History { first: [] })
    :customers =>
      state.customers.put(name, Customer { since: Moment.epoch(), uses: History { first: [] } })
  }
}

test "only administrators change the setup" {
  (role, setup) = (each(Role.all), each(Setup.all))
  broken = broken_rule(State {}, role, state => add_row(edit state, setup, "a"))
  expect (broken is none) == (role is :admin | :owner)
}

test "a quota can be reached, but not passed" {
  (setup, extra) = (each(Setup.all), each(0, 1))
  broken = broken_rule(State {}, :admin, state => {
    for i in 0..setup.quota + extra { add_row(edit state, setup, "n{i}") }
  })

  expect (broken is none) == (extra == 0)
}

test "a user can't join a customer by themselves" {
  expect broken_rule(State {}, :customer, state => state.employers.put("someone", "acme"))
    == "only administrators change the setup"
}

test "components, products and customers are never removed" {
  setup = each(Setup.all)
  var before = State {}
  add_row(edit before, setup, "a")
  broken = broken_rule(before, :owner, state => match setup {
    :components => state.components.remove("a")
    :offerings => state.offerings.remove(Offering { product: "a", region: "eu" })
    :customers => state.customers.remove("a")
  })

  expect broken == "components, products and customers are never removed"
}

fn hour(n: Int) -> Moment { Moment.epoch() + 1h * n }

const mail = Offering { product: "mail", region: "eu" }

// Returns a history that starts with `values[0]`, and goes to the other value at each of the hours.
fn by_turns<T: Copy + Owned>(values: [T], hours: [Int]) -> History<T> {
  var history = History { first: copy values[0] }
  for turn, n in hours {
    history.changes.push(Change { since: hour(n), value: values[1 - turn % 2] })
  }

  history
}

fn put_history(edit state: State, setup: Setup, hours: [Int], is_swapped: Bool = false) {
  var needs: List<Needs> = [[], [Need.all_of(["db"])]], uses: List<List<Offering>> = [[], [mail]]
  if is_swapped {
    needs.reverse()
    uses.reverse()
  }

  match setup {
    :components => state.components.put("a", by_turns(needs, hours))
    :offerings => state.offerings.put(mail, by_turns(needs, hours))
    :customers =>
      state.customers.put("a", Customer { since: hour(-9), uses: by_turns(uses, hours) })
  }
}

// The machine's clock is at hour 0 in `broken_rule`.
test "a history can change from now on, but not before now or the last change" {
  (setup, is_clock_set_back) = (each(Setup.all), each(false, true))
  var before = State { last_tick: hour(if is_clock_set_back { 1 } else { -2 }) }
  put_history(edit before, setup, [-3, -2])
  rule = if setup is :customers {
    "a customer's `since` and past uses are never rewritten"
  } else {
    "past links are never rewritten"
  }

  for n in -1..=2 {
    broken = broken_rule(before, :owner, state => put_history(edit state, setup, [-3, -2, n]))
    is_past = n < if is_clock_set_back { 2 } else { 0 }
    expect if is_past { broken == rule } else { broken is none }
  }

  expect broken_rule(before, :owner, state => put_history(edit state, setup, [-3])) == rule
  expect broken_rule(before, :owner, state => put_history(edit state, setup, [-4, -2])) == rule

  // With no changes, only the first value differs.
  put_history(edit before, setup, [])
  expect broken_rule(before, :owner, state => put_history(edit state, setup, [], is_swapped: true))
    == rule
}

test "a customer's `since` is never moved" {
  var before = State {}
  put_history(edit before, :customers, [-3])
  moved = hour(each(-10, -8))
  expect broken_rule(before, :owner, state => {
    _ = state.customers.update("a", customer => { customer.since = moved })
  }) == "a customer's `since` and past uses are never rewritten"
}

test "the time that a customer was added is never moved" {
  var before = State {}
  put_history(edit before, :customers, [-3])
  expect broken_rule(before, :owner, state => {
    _ = state.customers.update("a", customer => { customer.added_at = hour(-1) })
  }) == "a customer's `since` and past uses are never rewritten"
}

test "a history's changes are in order of time" {
  (setup, second) = (each(Setup.all), each(1, 2))
  expect broken_rule(State {}, :owner, state => put_history(edit state, setup, [2, second]))
    == "a history's changes are in order of time"
}

test "no change puts the service's time back" {
  expect broken_rule(State { last_tick: hour(1) }, :owner, state => state.last_tick = hour(0))
    == "the service's time never goes back"
}

fn open_incident(edit state: State) {
  incident = Incident {
    title: "Outage",
    message: "Looking",
    started_at: Moment.epoch(),
    damage: History { first: Map() },
  }

  posts.open(edit state, Moment.epoch(), "1", incident) catch _ { panic("it names no component") }
}

test "only staff change incidents" {
  role = each(Role.all)
  expect (broken_rule(State {}, role, open_incident) is none) == (role is not :customer)
}

test "only staff add to feeds" {
  var before = State {}
  open_incident(edit before)
  bulletin = before.bulletins.get(1) else panic("it's the first tick")
  (role, is_bulletin) = (each(Role.all), each(false, true))
  broken = broken_rule(before, role, state => {
    number = state.tick(Moment.epoch()).micros()
    if is_bulletin {
      state.bulletins.put(number, bulletin)
    } else {
      state.shown.put(("acme", "1"), number)
    }
  })

  expect (broken is none) == (role is not :customer)
}

test "what customers were shown is never taken back" {
  var before = State {}
  open_incident(edit before)
  before.shown.put(("acme", "1"), 1)
  rule = "what customers were shown is never taken back"
  expect broken_rule(before, :owner, state => state.shown.remove(("acme", "1"))) == rule
  expect broken_rule(before, :owner, state => state.shown.put(("acme", "1"), 2)) == rule
  expect broken_rule(before, :owner, state => state.bulletins.remove(1)) == rule
}

test "an incident's damage is in order of time" {
  var before = State {}
  open_incident(edit before)
  expect broken_rule(before, :owner, state => {
    _ = state.incidents.update("1", incident => {
      incident.damage = by_turns([copy incident.damage.first, copy incident.damage.first], [2, 1])
    })
  }) == "a history's changes are in order of time"
}

test "a feed only grows at its end" {
  var before = State {}
  open_incident(edit before)
  bulletin = before.bulletins.get(1) else panic("it's the first tick")
  before.last_tick += 9us

  // The change below takes the tick from 10 to 12.
  (number, is_bulletin) = (each(10..=13), each(false, true))
  broken = broken_rule(before, :owner, state => {
    state.last_tick += 2us
    if is_bulletin {
      state.bulletins.put(number, bulletin)
    } else {
      state.shown.put(("acme", "1"), number)
    }
  })

  expect if number is 11..=12 { broken is none } else { broken == "a feed only grows at its end" }
}

test "an incident can't be resolved or removed quietly" {
  var before = State {}
  open_incident(edit before)
  rule = "every change to an incident is announced"
  expect broken_rule(before, :owner, state => state.incidents.remove("1")) == rule
  expect broken_rule(before, :owner, state => {
    _ = state.incidents.update("1", incident => { incident.resolved_at = Moment.epoch() })
  }) == rule
}

fn window_until(n: Int) -> Window {
  Window { title: "Upgrade", message: "Work", components: ["db"], from: hour(-2), until: hour(n) }
}

test "only staff change windows" {
  role = each(Role.all)
  broken = broken_rule(State {}, role, state => state.windows.put("1", window_until(2)))
  expect (broken is none) == (role is not :customer)
}

test "a window isn't edited or removed, and can be cancelled from now up to its end" {
  var before = State { last_tick: hour(-3) }
  before.windows.put("1", window_until(2))
  rule = "a window is only extended, or cancelled before it ends"
  expect broken_rule(before, :owner, state => state.windows.remove("1")) == rule
  expect broken_rule(before, :owner, state => state.windows.put("1", window_until(3))) == rule
  for n in -1..=2 {
    cancelled = Window { ..window_until(2), cancelled_at: hour(n) }
    broken = broken_rule(before, :owner, state => state.windows.put("1", cancelled))
    expect if n is 0..=1 { broken is none } else { broken == rule }

    edited = Window { ..cancelled, message: "Other" }
    expect broken_rule(before, :owner, state => state.windows.put("1", edited)) == rule
  }

  before.windows.put("1", Window { ..window_until(2), cancelled_at: hour(-3) })
  expect broken_rule(before, :owner, state => state.windows.put("1", window_until(2))) == rule
}

fn notice_at(n: Int) -> Notice {
  Notice { window: "1", cause: :new_uses("acme"), posted_at: hour(n) }
}

fn add_notice(edit state: State, notice: Notice) {
  number = state.tick(hour(0)).micros()
  state.notices.put(number, notice)
}

// Saves window "1" with a new end, and a notice of each of the `told` ends.
fn put_extension(edit state: State, window: Window, until: Int, told: [Int]) {
  state.windows.put("1", Window { ..window, extended_until: hour(until) })
  for n in told {
    add_notice(edit state, Notice {
      ..notice_at(0),
      cause: :extension("Late"),
      extended_until: hour(n),
    })
  }
}

test "an extension never shortens a window, edits it or brings back a cancelled one" {
  var before = State { last_tick: hour(-3) }
  window = Window { ..window_until(2), extended_until: hour(4) }
  before.windows.put("1", window)
  rule = "a window is only extended, or cancelled before it ends"
  expect broken_rule(before, :owner, state => put_extension(edit state, window, 5, [5])) is none
  expect broken_rule(before, :owner, state => put_extension(edit state, window, 3, [3])) == rule
  expect broken_rule(before, :owner, state => state.windows.put("1", window_until(2))) == rule

  edited = Window { ..window, message: "Other" }
  expect broken_rule(before, :owner, state => put_extension(edit state, edited, 5, [5])) == rule

  cancelled = Window { ..window, cancelled_at: hour(-3) }
  before.windows.put("1", cancelled)
  for saved in [window, cancelled] {
    expect broken_rule(before, :owner, state => put_extension(edit state, saved, 5, [5])) == rule
  }
}

test "a window is extended only to a time that's ahead, and within an hour of its end" {
  (ended_ago, until) = (each(1h - 1us, 1h), each(0, 1))
  var before = State { last_tick: hour(-3) }
  window = Window { ..window_until(0), until: hour(0) - ended_ago }
  before.windows.put("1", window)
  broken = broken_rule(before, :owner, state => put_extension(edit state, window, until, [until]))
  expect (broken is none) == (ended_ago < 1h and until > 0)
}

test "a window can't be extended quietly, or with two notices or a wrong one" {
  var before = State { last_tick: hour(-3) }
  before.windows.put("1", window_until(2))
  for told in [List<Int>(), [3, 3], [4]] {
    expect broken_rule(before, :owner, state => put_extension(edit state, window_until(2), 3, told))
      == "each extension has exactly one notice"
  }
}

test "only staff add notices, or change what a window affects" {
  (role, is_notice) = (each(Role.all), each(false, true))
  broken = broken_rule(State { last_tick: hour(-1) }, role, state => {
    if is_notice {
      add_notice(edit state, notice_at(0))
    } else {
      state.reach.put(("1", mail), by_turns([false, true], [0]))
    }
  })

  expect (broken is none) == (role is not :customer)
}

test "a notice is never edited or removed, or added behind another" {
  var before = State { last_tick: hour(-1) }
  add_notice(edit before, notice_at(0))
  rule = "what customers were shown is never taken back"
  expect broken_rule(before, :owner, state => state.notices.remove(0)) == rule
  expect broken_rule(before, :owner, state => state.notices.put(0, notice_at(1))) == rule
  expect broken_rule(before, :owner, state => state.notices.put(-1, notice_at(1)))
    == "a feed only grows at its end"
}

test "nothing about a window is dated back" {
  var before = State { last_tick: hour(-3) }
  before.reach.put(("1", mail), by_turns([false, true], [-3]))
  rule = "nothing about a window is dated back"
  expect broken_rule(before, :owner, state => add_notice(edit state, notice_at(-1))) == rule
  expect broken_rule(before, :owner, state => state.reach.remove(("1", mail))) == rule
  for id in ["1", "2"] {
    history = by_turns([false, true], [-3, -1])
    expect broken_rule(before, :owner, state => state.reach.put((id, mail), history)) == rule
  }
}

test "the service's time doesn't go back with the machine's" {
  var state = State {}
  noon = Moment.epoch() + 12h
  expect state.tick(noon) == noon
  expect state.now(noon - 1h) == noon
  expect state.tick(noon - 1h) == noon + 1us
}
