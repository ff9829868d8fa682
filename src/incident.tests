fn minute(n: Int) -> Moment { Moment.from_seconds(60 * n) }

fn db_is(level: Health) -> Damage { Map<Name, Health>.of_pairs([("db", level)]) }

// It started at minute 10, and is revised at minute 60.
fn revised(revisions: [Revision]) -> Incident {
  var incident = Incident(minute(60), "Outage", "Looking", db_is(:down), minute(10))
  var earliest_start = incident.started_at
  for revision in revisions {
    incident.revise(minute(60), revision, "News", earliest_start)
    earliest_start = min(earliest_start, incident.started_at)
  }

  incident
}

test "no time can be in the future" {
  expect Incident(minute(60), "Outage", "Looking", db_is(:down), minute(61)) fails error.Error {
    status: 400,
    ..,
  }

  revision = each(
    Revision.resolution(minute(61)),
    Revision.correction(minute(61), none),
    Revision.damage(db_is(:slow), minute(61)),
  )
  expect revised([revision]) fails error.Error { status: 400, .. }
}

test "an incident can take no time, but can't end before it starts" {
  expect revised([:resolution(minute(10))]).span().is_empty()
  expect revised([:resolution(minute(20)), :correction(minute(20), none)]).span().is_empty()
  expect revised([:resolution(minute(9))]) fails error.Error { status: 409, .. }
  expect revised([:damage(db_is(:slow), minute(9))]) fails error.Error { status: 409, .. }
  expect revised([:resolution(minute(20)), :correction(minute(21), none)]) fails error.Error {
    status: 409,
    ..,
  }
}

test "a resolved incident can only be corrected" {
  revision = each(
    Revision.message_only,
    Revision.resolution(minute(30)),
    Revision.damage(db_is(:slow), minute(15)),
  )
  expect revised([:resolution(minute(20)), revision]) fails error.Error { status: 409, .. }
  expect revised([:resolution(minute(20)), :correction(minute(5), none)]).started_at == minute(5)
}

test "a correction can be undone" {
  eased = Revision.damage(db_is(:slow), minute(20))
  expect revised([eased, :correction(minute(30), none), :correction(minute(10), none)])
    == revised([eased])
}

test "an earlier start doesn't revive damage that was replaced from the start" {
  incident = revised([:damage(db_is(:slow), minute(10)), :correction(minute(5), none)])
  expect incident.damage.at(minute(5)) == db_is(:slow)
}

test "a corrected end can be undone" {
  (eased, ended) = (Revision.damage(db_is(:slow), minute(20)), Revision.resolution(minute(30)))
  slip = Revision.correction(none, minute(each(10, 15, 20, 60)))
  expect revised([eased, ended, slip, :correction(none, minute(30))]) == revised([eased, ended])
}

test "two times are judged together, so an incident can move wholly past either of its ends" {
  (from, until) = each((minute(1), minute(5)), (minute(30), minute(40)), (minute(60), minute(60)))
  expect revised([:resolution(minute(20)), :correction(from, until)]).span() == Span { from, until }
}
