// What has to hold of every time that staff can send.
import json
import server/scenarios { Reply }
import ./scenes { World, with_world }

with scenarios

// Add a case for each new one.
table Field  | key: Str {
  opening    | "started_at"
  update     | "since"
  resolution | "resolved_at"
  correction | "started_at"
  customer   | "since"
}

// `subject` is an open incident's id, which also serves as a new customer's name.
fn send(world: World, field: Field, subject: Str, time: Str) -> Reply {
  form = json.object().put(field.key, time)
  if field is :customer {
    return world.root.put("/customers/{subject}", form.put("uses", List<Text>()).finish())
  }

  plain = form.put("message", "News")
  damage = json.object().put("auth", "down")
  (path, body) = match field {
    :opening => (Text("/incidents"), plain.put("title", "Trouble").object("components", damage))
    :update => ("/incidents/{subject}/updates", plain.object("components", damage))
    :resolution => ("/incidents/{subject}/resolution", plain)
    else => ("/incidents/{subject}/corrections", plain)
  }

  world.eve.post(path, body.finish())
}

test "a time is taken as soon as it has come, and not before" {
  field = each(Field.all)
  with_world(world => {
    // Only some of these arrive in the millisecond that they're sent.
    for _ in 0..10 {
      subject = world.open("db-a", "down", "08:00")
      early = send(world, field, subject, "{Clock.now() + 5ms}")
      expect scenes.refusal(early) == "400 in_future"

      now = "{Clock.now()}"
      reply = send(world, field, subject, now)
      expect reply.status() is 200 | 201
      expect field is :update or reply.text_at(field.key) == now
    }
  })
}
