// Nothing is ever deleted, so what a request costs mustn't follow from all that has happened.
import tasks
import ./access
import ./catalog { Name, Need, Offering }
import ./customers
import ./downtime
import ./feed
import ./health { Health }
import ./history { History }
import ./incident { Damage, Incident }
import ./maintenance
import ./posts
import ./spans { Span }
import ./state { State, empty_state }
import ./statement
import ./timeline
import ./window { Window }

const began = Moment.from_seconds(1_800_000_000)

fn product(number: Int) -> Offering { Offering { product: "p{number}", region: "eu" } }

fn down(component: Name) -> Damage { Map<Name, Health>.of_pairs([(component, :down)]) }

// Every product needs "main" or "spare". Acme uses up to 100 of them, and idle uses none.
fn set_up(product_count: Int) -> State {
  var state = empty_state()
  for name in ["main", "spare"] { catalog.put_component(edit state, began, name, []) }
  for i in 0..product_count {
    catalog.put_offering(edit state, began, product(i), [Need.one_of(["main", "spare"])])
  }

  uses = List.filled_by(min(product_count, 100), product)
  _ = customers.put(edit state, began, "acme", uses, none)
  _ = customers.put(edit state, began, "idle", [], none)
  state
}

fn open(edit state: State, now: Moment, id: Str, component: Name, started_at: Moment) {
  posts.open(edit state, now, id, Incident(now, "Trouble", "Looking", down(component), started_at))
}

fn account(state: State, name: Str) -> access.Account {
  access.fake_account(name, state.customers.get(name) else panic("it was added"))
}

// A quiet customer's place never moves, so each poll passes over every bulletin since. Copying them
// is what takes the time, and a limit on memory shows that on any machine.
test "a feed doesn't copy the bulletins that it passes over" {
  var state = set_up(1_000)
  for component in ["main", "spare"] { open(edit state, began + 1s, component, component, began) }

  page = tasks.isolated(
    limits: tasks.Limits { memory: 64 << 10 },
    () => feed.page(state, account(state, "idle"), 0, 50),
  )
  expect page.entries.is_empty()
}

// Each way that a change to one customer saves entries for them alone.
type Arrival = added | dated_back | changed_uses

// What those entries are about.
type News = incidents | windows

fn add_news(edit state: State, now: Moment, news: News, id: Str) {
  match news {
    :incidents => open(edit state, now, id, "main", began)
    :windows => maintenance.schedule(
      edit state,
      now,
      id,
      Window {
        title: "Upgrade",
        message: "Work",
        components: ["main", "spare"],
        from: began + 24h,
        until: began + 25h,
      },
      0,
    )
  }
}

// Passing over the others' entries would take several times this limit.
test "whatever is saved for other customers, each page of a feed stays the same and as cheap" {
  (arrival, news) = (each(Arrival.all), each(News.all))
  var state = set_up(1)
  now = began + 1h
  if news is :incidents { open(edit state, now, "long", "spare", began) }
  for i in 0..20 { add_news(edit state, now, news, "n{i}") }

  // Acme's entries are everyone's, early's are its own, and idle has none.
  _ = customers.put(edit state, now, "early", [product(0)], began)
  (name, after) = (each("acme", "early", "idle"), each(0, state.last_tick.micros()))
  expected = feed.page(state, account(state, name), after, 50)

  saved = state.bulletins.size() + state.notices.size()
  for i in 0..500 {
    if arrival is :changed_uses { _ = customers.put(edit state, now + 1s, "c{i}", [], none) }
    since = if arrival is :dated_back { some(began) } else { none }
    _ = customers.put(edit state, now + 2s, "c{i}", [product(0)], since)
  }

  expect state.bulletins.size() + state.notices.size() >= saved + 10_000
  tasks.isolated(limits: tasks.Limits { cpu: :total(2ms) }, () => {
    expect feed.page(state, account(state, name), after, 50) == expected
  })
}

// The test above has no resolved incidents, and no entry to find behind those of other customers.
test "a poll isn't held up by customers who were dated back" {
  var state = set_up(1)
  add_old_incidents(edit state, 100, "main")
  now = began + 2h
  open(edit state, now, "long", "spare", began)
  after = state.last_tick.micros()
  for i in 0..200 {
    _ = customers.put(edit state, now, "c{i}", [product(0)], began)
  }

  _ = posts.revise(edit state, now, "long", :message_only, "Still looking")

  tasks.isolated(limits: tasks.Limits { cpu: :total(2ms) }, () => {
    expect feed.page(state, account(state, "acme"), after, 50).entries.size == 1
    expect feed.page(state, account(state, "idle"), 0, 50).entries.is_empty()
  })
}

// Saves one incident for each minute from `began`, which lasts for the first half of it. Nobody is
// shown them, so they should reach no customer.
fn add_old_incidents(edit state: State, count: Int, component: Name) {
  for i in 0..count {
    started_at = began + 1m * i
    state.incidents.insert("old-{i}", Incident {
      title: "Trouble",
      message: "Fixed",
      started_at,
      resolved_at: started_at + 30s,
      damage: History { first: down(component) },
    })
  }
}

// Each post that can add damage to the past. Add a case for each new one.
type Backdating = opening | update | earlier_start | later_end

// Posts that "long" has had the component down since `began`. `prepare` comes first.
fn Backdating.post(self, edit state: State, now: Moment, component: Name) {
  match self {
    :opening => open(edit state, now, "long", component, began)
    :update => _ = posts.revise(edit state, now, "long", :damage(down(component), began), "Wider")
    :earlier_start => _ = posts.revise(edit state, now, "long", :correction(began, none), "Earlier")
    :later_end => _ = posts.revise(edit state, now, "long", :correction(none, now), "Later")
  }
}

fn Backdating.prepare(self, edit state: State, now: Moment, component: Name) {
  match self {
    :opening => {}
    :update => posts.open(edit state, now, "long", Incident(now, "Odd", "Looking", Map(), began))
    :earlier_start => open(edit state, now, "long", component, now)
    :later_end => state.incidents.insert("long", Incident {
      ..Incident(now, "Trouble", "Withdrawn", down(component), began),
      resolved_at: began,
    })
  }
}

// Each request that can reach back in time.
type Lookback = post(Backdating) | new_customer | total | course | statement

const old_count = 2_000

fn look_back(edit state: State, lookback: Lookback, now: Moment) {
  match lookback {
    :post(backdating) => backdating.post(edit state, now, "spare")
    :new_customer => {
      _ = customers.put(edit state, now, "late", List.filled_by(100, product), began)
      expect state.shown.count_under("late") == old_count + 1
    }
    :total => {
      period = Span { from: began, until: now }
      total = downtime.of(state.records(), account(state, "acme").customer, period)
      expect total.seconds == 30 * old_count
    }
    :course => {
      phases = timeline.of(state, account(state, "acme"), "both", now).affected
      expect phases.size == 100 and phases.all(phase => phase.from == began and phase.until is none)
    }
    :statement => {
      products = statement.of(state, account(state, "acme"), "2027-01", now).products
      expect products.size == 100 and products.all(each => each.uptime == "100.000")
    }
  }

  expect state.shown.count_under("acme") == old_count + 1
}

// All that the old incidents did to the products would take several times this limit.
test "no request holds all of a long history's impact at once" {
  set_time_limit(120s)
  lookback = each(
    Backdating.all.map(one => Lookback.post(one)) + [:new_customer, :total, :course, :statement]
  )
  var before = set_up(100)
  add_old_incidents(edit before, old_count, "main")
  now = began + 1m * old_count
  match lookback {
    :post(backdating) => backdating.prepare(edit before, now, "spare")
    :new_customer | :total => open(edit before, now, "long", "spare", began)
    // The old incidents only make the products slow, or the reply itself would list them all.
    :statement => {
      slow = Map<Name, Health>.of_pairs([("spare", :slow)])
      posts.open(edit before, now, "long", Incident(now, "Trouble", "Looking", slow, began))
    }
    :course => {
      both = Map<Name, Health>.of_pairs([("main", :down), ("spare", :down)])
      posts.open(edit before, now, "both", Incident(now, "Outage", "Looking", both, began))
    }
  }

  tasks.isolated(limits: tasks.Limits { memory: 24 << 20 }, () => {
    var state = copy before
    look_back(edit state, lookback, now + 1s)
  })
}

// Looking at each old incident for each customer would take several times this limit.
test "a post isn't held up by old incidents that it has nothing to do with" {
  set_time_limit(120s)
  var before = set_up(100)
  for name in ["old", "new"] {
    catalog.put_component(edit before, began, name, [])
    unused = Offering { product: name, region: "eu" }
    catalog.put_offering(edit before, began, unused, [Need.all_of([name])])
  }

  customer = account(before, "acme").customer
  for i in 0..1_000 { before.customers.insert("c{i}", customer) }
  add_old_incidents(edit before, old_count, "old")
  now = began + 1m * old_count
  backdating = each(Backdating.all)
  backdating.prepare(edit before, now, "new")

  tasks.isolated(limits: tasks.Limits { cpu: :total(500ms) }, () => {
    var state = copy before
    backdating.post(edit state, now + 1s, "new")
    expect state.shown.size() == 0
  })
}

// Adds 1,000 customers, who each use 100 other products that need just "spare".
fn add_bystanders(edit state: State) {
  uses = List.filled_by(100, i => Offering { product: "p{i}", region: "us" })
  for used in uses {
    catalog.put_offering(edit state, began, used, [Need.all_of(["spare"])])
  }

  customer = customers.put(edit state, began, "c0", uses, none)
  for i in 1..1_000 { state.customers.insert("c{i}", customer) }
}

// What a post does to the old incidents on the products that it reaches.
type Meeting = leaves_alone | uncovers

// Looking at each old incident for each customer would take several times this limit.
test "no backdated post costs its customers times the old incidents that it meets" {
  set_time_limit(120s)
  (backdating, meeting) = (each(Backdating.all), each(Meeting.all))
  var before = set_up(10)
  add_bystanders(edit before)
  if meeting is :leaves_alone {
    for i in 0..10 {
      catalog.put_offering(edit before, began, product(i), [Need.all_of(["main", "spare"])])
    }

    for i in 0..1_000 { before.shown.insert(("acme", "old-{i}"), 0) }
  }

  add_old_incidents(edit before, 1_000, "main")
  now = began + 1m * 1_000
  backdating.prepare(edit before, now, "spare")

  tasks.isolated(limits: tasks.Limits { cpu: :total(500ms) }, () => {
    var state = copy before
    backdating.post(edit state, now + 1s, "spare")

    // Acme knows of every incident, and each bystander of just the one.
    expect state.shown.count_under("acme") == 1_001 and state.shown.size() == 2_001
  })
}

// A copy of each window's message or products would take 100 MB more.
test "a new customer or product saves little for each window" {
  var before = set_up(999)
  window = Window {
    title: "Upgrade",
    message: "m".repeat(10_000),
    components: ["main", "spare"],
    from: began + 24h,
    until: began + 25h,
  }

  for i in 0..50 { maintenance.schedule(edit before, began, "w{i}", window, 24) }

  tasks.isolated(limits: tasks.Limits { memory: 32 << 20 }, () => {
    var state = copy before
    catalog.put_offering(edit state, began + 1s, product(999), [Need.all_of(["main"])])
    for i in 0..200 {
      _ = customers.put(edit state, began + 2s, "c{i}", List.filled_by(100, product), none)
    }

    expect feed.page(state, account(state, "c199"), 0, 200).entries.size == 50
  })
}

// Going over a window's earlier notices for each extension would take many times this limit.
test "a feed or a statement goes over a window's extensions only once" {
  set_time_limit(120s)
  var state = set_up(100)

  // Acme is told of "both", and never of "one".
  one = Window {
    title: "Upgrade",
    message: "Work",
    components: ["main"],
    from: began,
    until: began + 1h,
  }

  maintenance.schedule(edit state, began, "one", one, 0)
  maintenance.schedule(
    edit state,
    began,
    "both",
    Window { ..one, components: ["main", "spare"] },
    0,
  )
  for i in 1..=old_count {
    for id in ["one", "both"] {
      _ = maintenance.extend(edit state, began + 1s * i, id, one.until + 1s * i, "Longer")
    }
  }

  tasks.isolated(limits: tasks.Limits { cpu: :total(3s) }, () => {
    acme = account(state, "acme")
    expect feed.page(state, acme, 0, 200).entries.size == 200
    expect statement.of(state, acme, "2027-01", began + 2h).products.size == 100
  })
}
