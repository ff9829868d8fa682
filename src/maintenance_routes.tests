import tasks
import server/scenarios
import ./scenes {
  announce, at, call_off, log_in, prolong, refusal, user_at, window_form, with_two_products,
}

with scenarios

test "an engineer announces, lists and cancels windows" {
  with_two_products(world => {
    posted = world.eve.post("/maintenance", window_form(["web", "db-a"]))
    id = posted.text_at("id")
    expect posted.status() == 201
    expect posted.body.replace(id, "ID")
      == `{"id":"ID","title":"Upgrade","message":"Planned work","components":["web","db-a"],`
        + `"from":"2027-04-10T02:00:00.000Z","until":"2027-04-10T04:00:00.000Z","cancelled_at":null}`

    newer = announce(world.eve, ["db-b"])
    cancelled = call_off(world.eve, id)
    expect cancelled.status() == 200 and cancelled.is_time_near("cancelled_at", 0s)
    expect cancelled.body.replace(cancelled.json_at("cancelled_at"), "null") == posted.body
    expect call_off(world.eve, "nothing").status() == 404

    first = world.eve.get("/maintenance?limit=1")
    second = world.eve.get("/maintenance?limit=1&cursor={first.text_at("next")}")
    expect first.text_at("items.0.id") == newer
    expect second.json_at("items.0") == cancelled.body and second.json_at("next") == "null"
  })
}

test "a window's texts, components and times are checked before its notice" {
  with_two_products(world => {
    (from, until) = ("03-01T10:00", "03-01T11:00")
    soon = window_form(["web"], from, until)
    for form in [
      soon.replace("Upgrade", " "),
      soon.replace("Upgrade", "t".repeat(201)),
      soon.replace("Planned work", ""),
      soon.replace("web", "Web"),
      window_form([], from, until),
      window_form(["web"], from, from),
      window_form(["web"], from: "03-01T11:00", until: "03-01T10:00"),
    ] {
      expect refusal(world.eve.post("/maintenance", form)) == "400 bad_request"
    }

    expect refusal(world.eve.post("/maintenance", soon.replace("web", "wev")))
      == "400 unknown_component"
    expect refusal(world.eve.post("/maintenance", soon)) == "400 short_notice"
    expect world.eve.get("/maintenance").int_at("items.size") == 0

    path = "/maintenance/{announce(world.eve, ["web"])}/cancellation"
    expect refusal(world.eve.post(path, `{"message":" "}`)) == "400 bad_request"
  })
}

fn beginning_in(ahead: Duration) -> Text { window_form(["web"], "{Clock.now() + ahead}") }

test "NOTICE_HOURS is 24 by default, and only governs new windows" {
  with_two_products(world => {
    expect refusal(world.eve.post("/maintenance", beginning_in(23h))) == "400 short_notice"
    expect world.eve.get("/maintenance").int_at("items.size") == 0
    expect world.eve.get("/customers/acme/feed").int_at("entries.size") == 0
    expect world.eve.post("/maintenance", beginning_in(24h + 1s)).status() == 201

    scenarios.start(["NOTICE_HOURS=0"])
    soon = world.eve.post("/maintenance", beginning_in(23h))
    expect soon.status() == 201
    expect refusal(world.eve.post("/maintenance", beginning_in(-1m))) == "400 short_notice"

    scenarios.start(["NOTICE_HOURS={Int.max_value()}"])
    expect refusal(world.eve.post("/maintenance", window_form(["web"]))) == "400 short_notice"
    expect call_off(world.eve, soon.text_at("id")).status() == 200
  })
}

test "the server won't start unless NOTICE_HOURS is a whole number from 0" {
  scenes.with_server(() => {
    scenarios.kill()
    for hours in ["-1", "1.5"] {
      since = scenarios.checkpoint()
      scenarios.start(["NOTICE_HOURS={hours}"])
      expect since.exit_codes() == [2] and since.was_logged("NOTICE_HOURS")
    }
  })
}

test "a customer's user can't post, prolong, cancel or list windows" {
  with_two_products(world => {
    expect world.ann.post("/maintenance", window_form(["web"])).status() == 403
    expect prolong(world.ann, announce(world.eve, ["web"]), "05:00").status() == 403
    expect call_off(world.ann, announce(world.eve, ["web"])).status() == 403
    expect world.ann.get("/maintenance").status() == 403
  })
}

test "a window leaves the quota when it's cancelled, or at its `until`" {
  with_two_products(world => {
    ids = List.filled_by(50, _ => announce(world.eve, ["web"]))
    later = window_form(["web"], "04-20T02:00", "04-20T04:00")
    expect world.eve.post("/maintenance", later).status() == 409
    expect call_off(world.eve, ids[0]).status() == 200
    expect world.eve.post("/maintenance", later).status() == 201
    expect user_at("eve", "03:58").post("/maintenance", later).status() == 409

    at_the_end = user_at("eve", "04:00")
    expect at_the_end.post("/maintenance", later).status() == 201
    expect refusal(call_off(at_the_end, ids[1])) == "409 ended"
  })
}

test "when two engineers cancel a window at once, only one succeeds" {
  with_two_products(world => {
    (engineers, id) = ([world.eve, world.root], announce(world.eve, ["web"]))
    statuses =
      simulate(only: [], () => tasks.map_index(2, i => call_off(engineers[i], id).status()))
    expect statuses.sorted() == [200, 409]
  })
}

test "an extension needs no notice, and changes only the window's `until`" {
  with_two_products(world => {
    posted = world.eve.post("/maintenance", window_form(["web"]))
    eve = user_at("eve", "03:30")
    extended = prolong(eve, posted.text_at("id"), "05:00")
    expect extended.status() == 200
    expect extended.body == posted.body.replace("T04:00", "T05:00")
    expect eve.get("/maintenance").json_at("items.0") == extended.body
  })
}

test "a refused extension gets the first reason that applies, and saves nothing" {
  with_two_products(world => {
    (id, cancelled) = (announce(world.eve, ["web"]), announce(world.eve, ["web"]))
    _ = call_off(world.eve, cancelled)
    paths: List<Text> = ["/maintenance", "/customers/acme/feed", "/customers/bolt/feed"]
    before = paths.map(path => copy world.eve.get(path).body)

    eve = user_at("eve", "03:00")
    for form in [
      `{"message":"","until":"2027-04-10T05:00:00Z"}`,
      `{"until":"2027-04-10T05:00:00Z"}`,
      `{"message":"Running long","until":"soon"}`,
      `{"message":"Running long"}`,
    ] {
      for window in [id, cancelled, "nothing"] {
        expect refusal(eve.post("/maintenance/{window}/extension", form)) == "400 bad_request"
      }
    }

    for until in ["04:00", "03:30"] {
      expect prolong(eve, "nothing", until).status() == 404
      expect refusal(prolong(eve, cancelled, until)) == "409 ended"
      expect refusal(prolong(eve, id, until)) == "400 not_later"
    }

    expect refusal(prolong(user_at("eve", "04:20"), id, "04:10")) == "400 not_later"

    too_late = user_at("eve", "05:00")
    for until in ["06:00", "03:30"] { expect refusal(prolong(too_late, id, until)) == "409 ended" }
    expect paths.map(path => copy too_late.get(path).body) == before
  })
}

test "a window that has ended can't come back into a full quota" {
  with_two_products(world => {
    id = announce(world.eve, ["web"])
    earlier = user_at("eve", "04:05")
    others = List.filled_by(50, _ => announce(earlier, ["web"], "04-17T02:00", "04-17T04:00"))

    eve = user_at("eve", "04:10")
    paths: List<Text> = ["/maintenance?limit=200", "/customers/acme/feed?limit=200"]
    before = paths.map(path => copy eve.get(path).body)
    refused = prolong(eve, id, "05:00")
    expect refused.status() == 409
    expect refused.body
      == eve.post("/maintenance", window_form(["web"], "04-17T02:00", "04-17T04:00")).body
    expect refusal(prolong(eve, id, "04:05")) == "400 not_later"
    expect paths.map(path => copy eve.get(path).body) == before
    expect prolong(eve, others[0], "04-17T05:00").status() == 200
  })
}
