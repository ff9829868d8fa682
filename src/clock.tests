// What a clock that was far ahead does until it catches up. README.md lists the same things.
import server/scenarios
import ./scenes {
  announce, at, call_off, chat, mail, open, prolong, put, put_customer, refusal, report, summary,
  user_at, window_form, with_two_products,
}

with scenarios

// Saves a change on 1 March 2028, with a clock that's then put right again.
fn add_spare_a_year_ahead() {
  put(user_at("root", "2028-03-01T10:00:00Z"), "/components/spare", `{"needs":[]}`)
  scenarios.move_clock(at("03-01T10:00") - Clock.now())
}

test "windows before the service's time count as ended, and months before it as begun" {
  with_two_products(world => {
    id = announce(world.eve, ["web"])
    add_spare_a_year_ahead()

    root = user_at("root", "03-02T09:00")
    expect refusal(root.post("/maintenance", window_form(["web"]))) == "400 short_notice"
    expect refusal(call_off(root, id)) == "409 ended"
    expect refusal(prolong(root, id, "05:00")) == "409 ended"
    put_customer(root, "bolt", chat)
    expect summary(root, "bolt") == []

    december = root.get("/customers/acme/statements/2027-12")
    expect december.status() == 200 and december.text_at("products.0.uptime") == "100.000"
  })
}

test "new links, uses and customers only hold from the service's time" {
  with_two_products(_ => {
    add_spare_a_year_ahead()
    root = user_at("root", "03-02T09:00")
    put(root, "/products/chat/regions/eu", `{"needs":[{"one_of":["web","spare"]}]}`)
    put_customer(root, "acme", mail)
    for name in ["bolt", "cove"] { put_customer(root, name, chat) }

    eve = user_at("eve", "03-05T12:00")
    _ = report(eve, ["web"], "down", "03-05T10:00", "03-05T11:00")
    totals = ["acme", "bolt", "cove"].map(name => eve.get("/customers/{name}/downtime"))
    expect totals.map(total => total.int_at("minutes")) == [60, 0, 0]
  })
}

test "an open incident counts up to the service's time, which a post gets if it gives none" {
  with_two_products(_ => {
    add_spare_a_year_ahead()
    eve = user_at("eve", "03-01T12:00")
    id = open(eve, ["web"], "down", "03-01T10:00")
    expect eve.get("/customers/acme/downtime").int_at("minutes") == 366 * 24 * 60

    resolved = eve.post("/incidents/{id}/resolution", `{"message":"Fixed"}`)
    expect resolved.text_at("resolved_at").starts_with("2028-03-01T10:00")
    expect scenes.try_to_correct(eve, id, end: "12-01T00:00").status() == 200
  })
}
