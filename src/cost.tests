// Nothing is ever deleted, so what a request costs mustn't follow from all that has happened.
import tasks
import ./access
import ./catalog { Name, Need, Offering }
import ./customers
import ./feed
import ./health { Health }
import ./incident { Damage, Incident }
import ./posts
import ./state { State, empty_state }

const began = Moment.from_seconds(1_800_000_000)

fn product(number: Int) -> Offering { Offering { product: "p{number}", region: "eu" } }

fn down(component: Name) -> Damage { Map<Name, Health>.of_pairs([(component, :down)]) }

// Every product needs "main" or "spare". Acme uses up to 100 of them, and idle uses none.
fn set_up(product_count: Int) -> State {
  var state = empty_state()
  for name in ["main", "spare"] { catalog.put_component(edit state, began, name, []) }
  for i in 0..product_count {
    catalog.put_offering(edit state, began, product(i), [Need.one_of(["main", "spare"])])
  }

  uses = List.filled_by(min(product_count, 100), product)
  _ = customers.put(edit state, began, "acme", uses, none)
  _ = customers.put(edit state, began, "idle", [], none)
  state
}

fn open(edit state: State, now: Moment, id: Str, component: Name, started_at: Moment) {
  posts.open(edit state, now, id, Incident(now, "Trouble", "Looking", down(component), started_at))
}

fn account(state: State, name: Str) -> access.Account {
  access.fake_account(name, state.customers.get(name) else panic("it was added"))
}

// A quiet customer's place never moves, so each poll passes over every bulletin since. Copying them
// is what takes the time, and a limit on memory shows that on any machine.
test "a feed doesn't copy the bulletins that it passes over" {
  var state = set_up(1_000)
  for component in ["main", "spare"] { open(edit state, began + 1s, component, component, began) }

  page = tasks.isolated(
    limits: tasks.Limits { memory: 64 << 10 },
    () => feed.page(state, account(state, "idle"), 0, 50),
  )
  expect page.entries.is_empty()
}
