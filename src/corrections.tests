// What a customer sees when an engineer corrects an incident's start, its end or both.
import json
import tasks
import server/scenarios { Reply }
import ./bulletin { Entry }
import ./feed { Feed }
import ./scenes {
  World, correct, log_in, open, refusal, report, resolve, restart, summary, timestamp,
  try_to_correct, with_two_products, with_two_regions,
}
import ./timeline { Timeline }

with scenarios

// Runs the scene just after 19:00.
fn in_the_evening(scene: fn(World)) {
  with_two_regions(world => {
    scenarios.move_clock(10h)
    scene(world)
  })
}

// With both of these down, so is acme.
const databases: List<Str> = ["db-a", "db-b"]

fn minutes(world: World) -> Int { world.ann.get("/customers/acme/downtime").int_at("minutes") }

fn entries(world: World, after: Int = 0) -> List<Entry> {
  reply = world.ann.get("/customers/acme/feed?after={after}")
  feed.incident_entries(json.try_decode<Feed>(reply.body)?.entries else panic("that isn't a feed"))
}

// A corrected start, with updates in between.

type Step = update(level: Text, since: Text) | start(Text)

fn june_1(time: Str) -> Text { "2026-06-01T{time}:00Z" }

// Opens an incident with web at that level from 10:00, takes the steps, and resolves it at 12:00.
// Then it expects acme's phases, each as in "down 10:00", its minutes, and chat's uptime in June.
fn expect_course(level: Str, steps: [Step], phases: [Text], minutes: Int, uptime: Str) {
  restart_before = each(0..=steps.size + 1)  // The last is never reached.
  with_two_products(world => {
    id = open(world.eve, ["web"], level, june_1("10:00"))

    var posts = steps.map(step => match step {
      :update(new_level, since) => (
        "updates",
        json.object()
          .put("since", june_1(since))
          .object("components", json.object().put("web", new_level)),
      )
      :start(time) => ("corrections", json.object().put("started_at", june_1(time)))
    })

    posts.push(("resolution", json.object().put("resolved_at", june_1("12:00"))))
    for i, (action, form) in posts {
      if i == restart_before { restart() }

      body = form.put("message", "News").finish()
      expect world.eve.post("/incidents/{id}/{action}", body).status() == 200
    }

    course = json.try_decode<Timeline>(world.ann.get("/customers/acme/incidents/{id}").body)
      else panic("that isn't a timeline")
    expect course.affected.map(phase => "{phase.status.name} " + "{phase.from}"[11..16]) == phases
    expect world.ann.get("/customers/acme/downtime").int_at("minutes") == minutes
    june = world.ann.get("/customers/acme/statements/2026-06")
    expect ["product", "uptime"].map(field => june.text_at("products.0.{field}"))
      == ["chat", uptime]
  })
}

test "an update from a later start loses none of the downtime before it" {
  steps: List<Step> = [
    :update("slow", "10:30"),
    :start("11:00"),
    :update("slow", "11:00"),
    :start("10:00"),
  ]
  expect_course("down", steps, ["down 10:00", "slow 10:30"], 30, "99.930")
}

test "an update from a later start invents no downtime before it" {
  steps: List<Step> = [:start("11:00"), :update("down", "11:00"), :start("09:00")]
  expect_course("slow", steps, ["slow 09:00", "down 11:00"], 60, "99.861")
}

test "an update from the earliest start replaces the first list of components" {
  expect_course("slow", [:update("down", "10:00"), :start("09:00")], ["down 09:00"], 180, "99.583")
}

test "an update from the first start leaves the time of an earlier one alone" {
  steps: List<Step> = [:start("09:00"), :start("10:00"), :update("down", "10:00"), :start("09:00")]
  expect_course("slow", steps, ["slow 09:00", "down 10:00"], 120, "99.722")
}

// A corrected end.

test "a wrong end is corrected for good, and earlier entries stay as they were sent" {
  in_the_evening(world => {
    id = report(world.eve, databases, "down", "10:00", "18:00")
    expect minutes(world) == 480
    correct(world.eve, id, end: "11:00")

    for is_restarted in [false, true] {
      if is_restarted { restart() }

      expect minutes(world) == 60
      timeline = world.ann.get("/customers/acme/incidents/{id}")
      expect timeline.int_at("affected.size") == 1
      expect ["resolved_at", "affected.0.until"].all(
        path => timeline.text_at(path) == timestamp("11:00")
      )
      expect summary(world.ann, "acme", :times)
        == ["opened 10:00-", "resolved 10:00-18:00", "corrected 10:00-11:00"]
    }

    for action in ["updates", "resolution"] {
      reply = world.eve.post("/incidents/{id}/{action}", `{"message":"Again"}`)
      expect refusal(reply) == "409 already_resolved"
    }
  })
}

test "a later end shows both incidents that now overlap, and its undoing is sent too" {
  in_the_evening(world => {
    first = report(world.eve, ["db-a"], "down", "10:00", "11:00")
    second = report(world.eve, ["db-b"], "down", "11:30", "12:30")
    expect minutes(world) == 0 and entries(world).is_empty()

    correct(world.eve, first, end: "12:00")
    expect minutes(world) == 30
    expect summary(world.ann, "acme", :times)
      == ["corrected 10:00-12:00", "impact_changed 11:30-12:30"]

    correct(world.eve, first, end: "11:00")
    expect minutes(world) == 0
    expect summary(world.ann, "acme", :times, after: entries(world)[1].id)
      == ["corrected 10:00-11:00"]
    expect entries(world).map(entry => copy entry.incident) == [first, second, first]
  })
}

test "a later end brings back what the updates said" {
  in_the_evening(world => {
    id = open(world.eve, databases, "down", "10:00")
    eased = `{"message":"One is back","components":{"db-a":"down"},"since":"2027-04-10T10:40:00Z"}`
    _ = world.eve.post("/incidents/{id}/updates", eased)
    resolve(world.eve, id, "11:00")
    expect minutes(world) == 40

    for (end, total) in [("10:20", 20), ("10:00", 0), ("12:00", 40)] {
      correct(world.eve, id, end: end)
      expect minutes(world) == total
    }
  })
}

test "an end that was saved while the clock was far ahead can be corrected" {
  with_two_regions(world => {
    scenarios.move_clock(2h)
    id = open(world.eve, databases, "down", "10:00")
    jump = 24h * 20
    scenarios.move_clock(jump)
    expect world.eve.post("/incidents/{id}/resolution", `{"message":"Fixed"}`).status() == 200
    expect minutes(world) == 28_860

    scenarios.move_clock(-jump)
    resolved = entries(world)[1].id
    correct(world.eve, id, end: "11:00")
    expect minutes(world) == 60
    expect summary(world.ann, "acme", :times, after: resolved) == ["corrected 10:00-11:00"]

    // The rest of README.md's remedy is to give each post its time.
    scenarios.move_clock(1h)
    _ = report(world.eve, databases, "down", "11:30", "11:45")
    expect minutes(world) == 75
  })
}

// Both times, in one correction or in two at once.

test "one correction moves an incident wholly past its old end" {
  in_the_evening(world => {
    id = report(world.eve, databases, "down", "10:00", "11:00")
    _ = report(world.eve, databases, "down", "14:15", "15:00")
    expect minutes(world) == 105

    correct(world.eve, id, "14:00", "14:30")
    expect summary(world.ann, "acme", :times)[4..] == ["corrected 14:00-14:30"]
    expect minutes(world) == 60
  })
}

test "a bad correction gets the first refusal that applies, and saves nothing" {
  in_the_evening(world => {
    id = report(world.eve, databases, "down", "10:00", "11:00")
    path = "/incidents/{id}/corrections"
    expect try_to_correct(world.eve, id).status() == 400
    expect world.eve.post(path, `{"message":"Reopen","resolved_at":null}`).status() == 400
    far_ahead = `{"message":"Later","resolved_at":"2999-01-01T00:00:00Z"}`
    expect refusal(world.eve.post(path, far_ahead)) == "400 in_future"
    expect refusal(try_to_correct(world.eve, id, "23:00", "10:30")) == "400 in_future"
    expect refusal(try_to_correct(world.eve, id, start: "23:00")) == "400 in_future"
    expect refusal(try_to_correct(world.eve, id, end: "09:59")) == "409 before_start"
    expect refusal(try_to_correct(world.eve, id, "10:30", "10:15")) == "409 before_start"
    expect refusal(try_to_correct(world.eve, id, "11:01", "11:00")) == "409 before_start"
    expect refusal(try_to_correct(world.eve, id, start: "11:01")) == "409 after_resolution"
    expect minutes(world) == 60 and entries(world).size == 2

    ongoing = open(world.eve, databases, "down", "12:00")
    expect refusal(try_to_correct(world.eve, ongoing, end: "23:00")) == "400 in_future"
    expect refusal(try_to_correct(world.eve, ongoing, "23:00", "12:30")) == "400 in_future"
    expect refusal(try_to_correct(world.eve, ongoing, "11:30", "12:30")) == "409 not_resolved"
    expect refusal(try_to_correct(world.eve, ongoing, end: "11:00")) == "409 not_resolved"
    timeline = world.ann.get("/customers/acme/incidents/{ongoing}")
    expect timeline.text_at("started_at") == timestamp("12:00") and entries(world).size == 3
  })
}

// Corrects the start and the end in two requests at the same time, and returns their statuses.
fn race(world: World, id: Str, start: Str, end: Str) -> List<Int> {
  simulate(only: [], () => tasks.map_index(2, i => {
    reply = if i == 0 {
      try_to_correct(world.eve, id, start: start)
    } else {
      try_to_correct(world.eve, id, end: end)
    }

    reply.status()
  }))
}

test "when the start and the end are corrected at once, neither is lost" {
  with_two_regions(world => {
    id = report(world.eve, databases, "down", "07:00", "08:00")
    expect race(world, id, "07:10", "07:30") == [200, 200]
    expect minutes(world) == 20
      and summary(world.ann, "acme", :times)[3..] == ["corrected 07:10-07:30"]
  })
}

test "two corrections at once can't put the end before the start" {
  with_two_regions(world => {
    id = report(world.eve, databases, "down", "07:00", "08:00")
    expect race(world, id, "07:40", "07:20").sorted() == [200, 409]
    expect minutes(world) == 20 and entries(world).size == 3
  })
}
