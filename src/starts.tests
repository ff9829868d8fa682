// What a customer sees when an incident is updated between corrections of its start.
import json
import server/scenarios
import ./scenes { log_in, open, restart, with_two_products }
import ./timeline { Timeline }

with scenarios

type Step = update(level: Text, since: Text) | start(Text)

fn june_1(time: Str) -> Text { "2026-06-01T{time}:00Z" }

// Opens an incident with web at that level from 10:00, takes the steps, and resolves it at 12:00.
// Then it expects acme's phases, each as in "down 10:00", its minutes, and chat's uptime in June.
fn expect_course(level: Str, steps: [Step], phases: [Text], minutes: Int, uptime: Str) {
  restart_before = each(0..=steps.size + 1)  // The last is never reached.
  with_two_products(world => {
    id = open(world.eve, ["web"], level, june_1("10:00"))

    var posts = steps.map(step => match step {
      :update(new_level, since) => (
        "updates",
        json.object()
          .put("since", june_1(since))
          .object("components", json.object().put("web", new_level)),
      )
      :start(time) => ("corrections", json.object().put("started_at", june_1(time)))
    })

    posts.push(("resolution", json.object().put("resolved_at", june_1("12:00"))))
    for i, (action, form) in posts {
      if i == restart_before { restart() }

      body = form.put("message", "News").finish()
      expect world.eve.post("/incidents/{id}/{action}", body).status() == 200
    }

    course = json.try_decode<Timeline>(world.ann.get("/customers/acme/incidents/{id}").body)
      else panic("that isn't a timeline")
    expect course.affected.map(phase => "{phase.status.name} " + "{phase.from}"[11..16]) == phases
    expect world.ann.get("/customers/acme/downtime").int_at("minutes") == minutes
    june = world.ann.get("/customers/acme/statements/2026-06")
    expect ["product", "uptime"].map(field => june.text_at("products.0.{field}"))
      == ["chat", uptime]
  })
}

test "an update from a later start loses none of the downtime before it" {
  steps: List<Step> = [
    :update("slow", "10:30"),
    :start("11:00"),
    :update("slow", "11:00"),
    :start("10:00"),
  ]
  expect_course("down", steps, ["down 10:00", "slow 10:30"], 30, "99.930")
}

test "an update from a later start invents no downtime before it" {
  steps: List<Step> = [:start("11:00"), :update("down", "11:00"), :start("09:00")]
  expect_course("slow", steps, ["slow 09:00", "down 11:00"], 60, "99.861")
}

test "an update from the earliest start replaces the first list of components" {
  expect_course("slow", [:update("down", "10:00"), :start("09:00")], ["down 09:00"], 180, "99.583")
}

test "an update from the first start leaves the time of an earlier one alone" {
  steps: List<Step> = [:start("09:00"), :start("10:00"), :update("down", "10:00"), :start("09:00")]
  expect_course("slow", steps, ["slow 09:00", "down 10:00"], 120, "99.722")
}
