import tasks
import server/scenarios { anonymous }
import ./catalog { Need }
import ./scenes { log_in, refusal, with_server }

with scenarios

const nothing = `{"needs":[]}`

fn needing(name: Str) -> Text { `{"needs":[{"one_of":["NAME"]}]}`.replace("NAME", name) }

test "the first administrator can record a component, and a stranger can't" {
  with_server(() => {
    expect log_in("root").put("/components/db", nothing).status() == 200
    expect anonymous().put("/components/db", nothing).status() == 401
  })
}

test "components are listed in pages, with their latest needs" {
  with_server(() => {
    root = log_in("root")
    for name in ["api", "db"] { _ = root.put("/components/{name}", nothing) }
    _ = root.put("/components/api", needing("db"))

    page = root.get("/components?limit=1")
    expect page.json_at("items") == `[{"name":"api","needs":[{"one_of":["db"]}]}]`
    expect root.get("/components?cursor={page.text_at("next")}").body
      == `{"items":[{"name":"db","needs":[]}],"next":null}`
  })
}

test "a bad name, an unknown component, an empty choice and a cycle are refused" {
  with_server(() => {
    root = log_in("root")
    _ = root.put("/components/a", nothing)
    _ = root.put("/components/b", needing("a"))
    _ = root.put("/components/c", needing("b"))

    expect root.put("/components/A", nothing).status() == 404
    expect refusal(root.put("/components/a", needing("z"))) == "400 unknown_component"
    expect root.put("/components/a", `{"needs":[{"one_of":[]}]}`).status() == 400
    expect refusal(root.put("/components/a", needing("a"))) == "409 cycle"
    expect refusal(root.put("/components/a", needing("c"))) == "409 cycle"
  })
}

test "needs can name 100 components in all, but no more" {
  with_server(() => {
    root = log_in("root")
    _ = root.put("/components/a", nothing)
    statuses = [40, 41].map(count => {
      needs = [Need.all_of(List.filled(60, Name("a"))), Need.one_of(List.filled(count, Name("a")))]
      root.put("/components/b", json.object().put("needs", needs).finish()).status()
    })

    expect statuses == [200, 400]
  })
}

test "two requests at once can't each add half of a cycle" {
  with_server(() => {
    root = log_in("root")
    names = ["a", "b"]
    for name in names { _ = root.put("/components/{name}", nothing) }
    statuses = simulate(only: [], () => {
      tasks.map_index(2, i => root.put("/components/{names[i]}", needing(names[1 - i])).status())
    })

    expect statuses.sorted() == [200, 409]
  })
}

const in_eu = `{"product":"mail","region":"eu"}`
const in_us = `{"product":"mail","region":"us"}`

test "a product has its own needs in each region" {
  with_server(() => {
    root = log_in("root")
    _ = root.put("/components/db", nothing)
    expect root.put("/products/mail/regions/eu", needing("db")).status() == 200
    expect root.put("/products/mail/regions/us", nothing).status() == 200
    expect refusal(root.put("/products/mail/regions/us", needing("z"))) == "400 unknown_component"

    listed = root.get("/products")
    expect listed.json_at("items.0.needs") == `[{"one_of":["db"]}]`
    expect listed.json_at("items.1") == `{"product":"mail","region":"us","needs":[]}`
  })
}

test "a customer uses products that exist, each once" {
  with_server(() => {
    root = log_in("root")
    _ = root.put("/products/mail/regions/eu", nothing)
    expect refusal(root.put("/customers/acme", "\{\"uses\":[{in_us}]}")) == "400 unknown_product"
    expect root.put("/customers/acme", "\{\"uses\":[{in_eu},{in_eu}]}").status() == 200
    expect root.get("/customers").json_at("items.0.uses") == "[{in_eu}]"
  })
}

test "a customer's uses can have 100 entries, but no more" {
  with_server(() => {
    root = log_in("root")
    _ = root.put("/products/mail/regions/eu", nothing)
    statuses = [100, 101].map(count => {
      uses = List.filled(count, Text(in_eu)).join(",")
      root.put("/customers/acme", "\{\"uses\":[{uses}]}").status()
    })

    expect statuses == [200, 400]
  })
}

test "only a new customer can be dated back" {
  with_server(() => {
    root = log_in("root")
    dated = `{"uses":[],"since":"2026-01-01T00:00:00Z"}`
    expect refusal(root.put("/customers/acme", dated.replace("2026", "2099"))) == "400 in_future"
    for body in [dated, dated, `{"uses":[]}`] {
      expect root.put("/customers/acme", body).text_at("since") == "2026-01-01T00:00:00.000Z"
    }

    earlier = dated.replace("2026", "2025")
    expect refusal(root.put("/customers/acme", earlier)) == "409 since_is_fixed"
  })
}
