// What has to hold of every time that a request can state.
import json
import time
import server/scenarios { Reply }
import ./scenes { World, open, resolve, with_two_regions }

with scenarios

// Add a case for each new one.
table Field  | key: Str {
  opening    | "started_at"
  update     | "since"
  resolution | "resolved_at"
  correction | "started_at"
  new_end    | "resolved_at"
  both_times | "resolved_at"
  customer   | "since"
}

const earliest = "0000-01-01T00:00:00Z"

// Returns the id of an incident that can take this field.
fn subject_for(world: World, field: Field, component: Str) -> Text {
  id = open(world.eve, [component], "down", "08:00")
  if field is :new_end | :both_times { resolve(world.eve, id, "08:30") }
  id
}

// `subject` is an incident's id, which also serves as a new customer's name.
fn send(world: World, field: Field, subject: Str, text: Str) -> Reply {
  form = json.object().put(field.key, text)
  if field is :customer {
    return world.root.put("/customers/{subject}", form.put("uses", List<Text>()).finish())
  }

  plain = form.put("message", "News")
  damage = json.object().put("auth", "down")
  (path, body) = match field {
    :opening => (Text("/incidents"), plain.put("title", "Trouble").object("components", damage))
    :update => ("/incidents/{subject}/updates", plain.object("components", damage))
    :resolution => ("/incidents/{subject}/resolution", plain)
    :both_times => ("/incidents/{subject}/corrections", plain.put("started_at", earliest))
    else => ("/incidents/{subject}/corrections", plain)
  }

  world.eve.post(path, body.finish())
}

test "a time is taken as soon as it has come, and not before" {
  field = each(Field.all)
  with_two_regions(world => {
    // Only some of these arrive in the millisecond that they're sent.
    for _ in 0..10 {
      subject = subject_for(world, field, "db-a")
      early = send(world, field, subject, "{Clock.now() + 5ms}")
      expect scenes.refusal(early) == "400 in_future"

      now = "{Clock.now()}"
      reply = send(world, field, subject, now)
      expect reply.status() is 200 | 201
      expect field is :update or reply.text_at(field.key) == now
    }
  })
}

// The first and the last time that can be written, in each direction from UTC, and a longer year.
const extremes: List<Text> = [
  "0000-01-01T00:00:00+23:59",
  "0000-01-01T00:00:00+00:01",
  "0000-01-01T00:00:00Z",
  "0000-01-01T00:00:00-23:59",
  "9999-12-31T23:59:59+23:59",
  "9999-12-31T23:59:59-23:59",
  "-002027-03-01T08:00:00Z",
]

fn expect_readable(reply: Reply) {
  for text in reply.body.split('"') {
    if text.ends_with("Z") and text.contains(":") { expect time.parse(text) is not none }
  }
}

test "whatever time is stated, only RFC 3339 is sent" {
  text = each(extremes)
  with_two_regions(world => {
    for field in Field.all {
      expect_readable(send(world, field, subject_for(world, field, "auth"), text))
    }

    expect_readable(world.ann.get("/customers/acme/feed"))
    for end in ["from", "until"] {
      expect_readable(world.ann.get("/customers/acme/downtime?{end}={text.replace("+", "%2B")}"))
    }
  })
}

test "whatever time a window is given, only RFC 3339 is sent" {
  scenes.with_server(() => {
    world = scenes.set_up_two_regions()
    form = scenes.window_form(["auth"])
    for text in extremes {
      with_end = form.replace("{scenes.at("04:00")}", text)
      reply = world.eve.post("/maintenance", with_end)
      expect reply.status() == if text == "9999-12-31T23:59:59+23:59" { 201 } else { 400 }
      expect_readable(reply)

      with_both = with_end.replace("{scenes.at("02:00")}", text.replace("59:59", "59:58"))
      expect_readable(world.eve.post("/maintenance", with_both))

      extension = scenes.extension_form("04:00").replace("{scenes.at("04:00")}", text)
      path = "/maintenance/{scenes.announce(world.eve, ["auth"])}/extension"
      extended = world.eve.post(path, extension)
      expect extended.status() == if text == "9999-12-31T23:59:59+23:59" { 200 } else { 400 }
      expect_readable(extended)
    }

    expect_readable(world.eve.get("/maintenance"))
    expect_readable(world.ann.get("/customers/acme/feed"))
  })
}

test "the first time that RFC 3339 can write is taken" {
  with_two_regions(world => {
    subject = open(world.eve, ["auth"], "down", "08:00")
    for field in [
      Field.opening,
      :correction,
      :update,
      :resolution,
      :new_end,
      :both_times,
      :customer,
    ] {
      expect send(world, field, subject, earliest).status() is 200 | 201
    }
  })
}
